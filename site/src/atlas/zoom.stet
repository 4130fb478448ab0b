// Zooming the map, and keeping the district that has the keyboard's focus in view.
import page { Rect }
import extra/zoomable { Zoom, Zoomable }
import ../game

var zoom = Zoom()

task show_the_whole_map {
  restart on game.stage

  @zoom = Zoom()
}

pub view ZoomFrame(children: view()) {
  <Zoomable class="zoom-frame" label="The map" zoom={edit @zoom} most={4.0}>children()</Zoomable>
}

// A district calls this as it takes the focus, with the id of its name.
pub action follow_keyboard(name_id: Text) {
  restart if running

  if @zoom.scale == 1.0 or not is_keyboard_focus() { return }
  if not is_in_view(name_id) { move_toward(name_id) }

  // A short window may not have room for the whole frame.
  await next_draw()
  Window.scroll_into_view(name_id)
}

// A click or a tap gives a district the focus too, but then it doesn't match `:focus-visible`.
fn is_keyboard_focus() -> Bool { page.rect(".district:focus-visible") is not none }

// The page is measured, since the size of a name depends on the font.
fn box_of(selector: Str) -> Rect { page.rect(selector) else panic("the map has no {selector}") }

fn holds(outer: Rect, inner: Rect) -> Bool {
  outer.x <= inner.x
    and inner.x + inner.width <= outer.x + outer.width
    and outer.y <= inner.y
    and inner.y + inner.height <= outer.y + outer.height
}

fn is_in_view(name_id: Str) -> Bool {
  name = box_of("#{name_id}")
  holds(box_of(".zoomable-frame"), name) and not name.overlaps(box_of(".chronicle"))
}

fn move_toward(name_id: Str) {
  (name, map) = (box_of("#{name_id}"), box_of(".map"))
  across = (name.x + name.width / 2.0 - map.x) / map.width
  down = (name.y + name.height / 2.0 - map.y) / map.height

  // The map has to go on filling its frame.
  edge = 0.5 / @zoom.scale
  @zoom = Zoom(@zoom.scale, across.clamp(edge, 1.0 - edge), down.clamp(edge, 1.0 - edge))
}
