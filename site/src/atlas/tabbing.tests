// Going through a zoomed map by keyboard.
import random
import test_tabs { BoundingBox, BrowserTab, css, open_blank_tab, wait }

with test_tabs

fn holds(outer: BoundingBox, inner: BoundingBox) -> Bool {
  outer.x <= inner.x
    and inner.x + inner.width <= outer.x + outer.width
    and outer.y <= inner.y
    and inner.y + inner.height <= outer.y + outer.height
}

// This is in whole pixels from the frame's corner, so it stays the same when the window scrolls.
fn map_in_frame(tab: BrowserTab) -> BoundingBox {
  (map, frame) = (tab.bounding_box(css(".map")), tab.bounding_box(css(".zoomable-frame")))
  BoundingBox {
    x: (map.x - frame.x).round(),
    y: (map.y - frame.y).round(),
    width: map.width.round(),
    height: map.height.round(),
  }
}

fn is_in_view(tab: BrowserTab, name: Str) -> Bool {
  box = tab.bounding_box(css(".name", text: name))
  holds(tab.bounding_box(css(".zoomable-frame")), box)
    and not tab.bounding_box(css(".chronicle")).overlaps(box)
}

fn zoom_in_twice(tab: BrowserTab) {
  tab.visit("/?country=4242")
  tab.resize(1280, 800)
  tab.click("Zoom in")
  tab.click("Zoom in")
  wait(1s)
}

test "each name is in view while its district has the focus, by Tab and by Shift and Tab" {
  set_time_limit(120s)
  tab = open_blank_tab()
  zoom_in_twice(tab)
  (names, width) = (tab.texts(css(".name")), map_in_frame(tab).width)
  expect names.size == 44 and names[0] == "Quenia" and names[43] == "Pelia"

  tab.focus(css(".zoomable-frame"))
  for (key, order) in [("tab", names), ("shift+tab", names[..43].reversed())] {
    for name in order {
      tab.press(key)
      expect tab.is_focused(name) and is_in_view(tab, name)
      expect map_in_frame(tab).width == width
    }
  }
}

// Norwen is in the bottom left corner of the frame, and its name is below that.
test "a click or a tap on a district that's partly out of view pins it, and the map stays still" {
  is_touched = each(false, true)
  tab = open_blank_tab()
  if is_touched { tab.add_touch_screen() }
  zoom_in_twice(tab)
  (before, frame) = (map_in_frame(tab), css(".zoomable-frame"))
  expect not is_in_view(tab, "Norwen")

  // It makes no difference if she was using the keyboard just before.
  if each(false, true) { tab.press_in("Kirwen", "enter") }

  if is_touched {
    tab.finger_down(frame, 50.0, 390.0)
    tab.finger_up()
  } else {
    tab.point_at(frame, 50.0, 390.0)
    tab.pointer_down()
    tab.pointer_up()
  }

  wait(1s)
  expect tab.is_enabled("She woke in Norwen") and map_in_frame(tab) == before
}

// She pans and zooms at random between presses. The smaller windows have to scroll as well.
test "at any zoom, the map moves just when the keyboard reaches a name that's out of view" {
  set_time_limit(120s)
  (number, width, height) = each((7, 1280, 800), (23, 900, 420), (2865, 360, 640), (12, 800, 400))
  tab = open_blank_tab()
  tab.resize(width, height)
  tab.visit("/?country={number}")
  names = tab.texts(css(".name"))
  window = BoundingBox { x: 0.0, y: 0.0, width: F64(width), height: F64(height) }

  var rng = random.new(number)
  keys: List<Text> = ["+", "+", "+", "-", "left", "right", "up", "down"]
  tab.press_in(css(".zoomable-frame"), "+")
  for name in names {
    tab.press(keys[rng.below(keys.size)])
    wait(500ms)
    (was_in_view, before) = (is_in_view(tab, name), map_in_frame(tab))
    tab.press("tab")
    after = map_in_frame(tab)

    expect tab.is_focused(name) and is_in_view(tab, name)
    expect holds(window, tab.bounding_box(css(".name", text: name)))
    expect after.width == before.width and (after == before) == was_in_view
    expect after.x <= 0.0 and after.y <= 0.0
  }
}
