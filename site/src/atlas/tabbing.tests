// Going through a zoomed map by keyboard.
import test_tabs { BoundingBox, BrowserTab, css, open_blank_tab, wait }

with test_tabs

fn holds(outer: BoundingBox, inner: BoundingBox) -> Bool {
  outer.x <= inner.x
    and inner.x + inner.width <= outer.x + outer.width
    and outer.y <= inner.y
    and inner.y + inner.height <= outer.y + outer.height
}

fn map_box(tab: BrowserTab) -> BoundingBox { tab.bounding_box(css(".map")) }

fn is_in_view(tab: BrowserTab, name: Str) -> Bool {
  box = tab.bounding_box(css(".name", text: name))
  holds(tab.bounding_box(css(".zoomable-frame")), box)
    and not tab.bounding_box(css(".chronicle")).overlaps(box)
}

fn zoom_in_twice(tab: BrowserTab) {
  tab.visit("/?country=4242")
  tab.resize(1280, 800)
  tab.click("Zoom in")
  tab.click("Zoom in")
  wait(1s)
}

test "each name is in view while its district has the focus, by Tab and by Shift and Tab" {
  set_time_limit(120s)
  tab = open_blank_tab()
  zoom_in_twice(tab)
  (names, width) = (tab.texts(css(".name")), map_box(tab).width)
  expect names.size == 44 and names[0] == "Quenia" and names[43] == "Pelia"

  tab.focus(css(".zoomable-frame"))
  for (key, order) in [("tab", names), ("shift+tab", names[..43].reversed())] {
    for name in order {
      tab.press(key)
      expect tab.is_focused(name) and is_in_view(tab, name)
      expect (map_box(tab).width - width).abs() < 0.01
    }
  }
}

// Norwen is in the bottom left corner of the frame, and its name is below that.
test "a click or a tap on a district that's partly out of view pins it, and the map stays still" {
  is_touched = each(false, true)
  tab = open_blank_tab()
  if is_touched { tab.add_touch_screen() }
  zoom_in_twice(tab)
  (before, frame) = (map_box(tab), css(".zoomable-frame"))
  expect not is_in_view(tab, "Norwen")

  if is_touched {
    tab.finger_down(frame, 50.0, 390.0)
    tab.finger_up()
  } else {
    tab.point_at(frame, 50.0, 390.0)
    tab.pointer_down()
    tab.pointer_up()
  }

  wait(1s)
  expect tab.is_enabled("She woke in Norwen") and map_box(tab) == before
}
