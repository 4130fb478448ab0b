// Keeps the name of the district that has the keyboard's focus in view. It measures the page, since
// the size of a name depends on the font.
import page { Rect }
import extra/zoomable { Zoom }

fn box_of(selector: Str) -> Rect { page.rect(selector) else panic("the map has no {selector}") }

fn holds(outer: Rect, inner: Rect) -> Bool {
  outer.x <= inner.x
    and inner.x + inner.width <= outer.x + outer.width
    and outer.y <= inner.y
    and inner.y + inner.height <= outer.y + outer.height
}

// A click or a tap gives a district the focus too, but then it doesn't match `:focus-visible`.
pub fn is_keyboard_focus() -> Bool { page.rect(".district:focus-visible") is not none }

// The zoom that brings this name toward the middle, unless it's in view already.
pub fn showing(name_id: Str, zoom: Zoom) -> Zoom {
  (name, map) = (box_of("#{name_id}"), box_of(".map"))
  if holds(box_of(".zoomable-frame"), name) and not name.overlaps(box_of(".chronicle")) {
    return zoom
  }

  across = (name.x + name.width / 2.0 - map.x) / map.width
  down = (name.y + name.height / 2.0 - map.y) / map.height

  // The map has to go on filling its frame.
  edge = 0.5 / zoom.scale
  Zoom(zoom.scale, across.clamp(edge, 1.0 - edge), down.clamp(edge, 1.0 - edge))
}
