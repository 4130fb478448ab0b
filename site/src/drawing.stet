// Points, and the text of SVG paths through them.
import vectors

pub type Point = vectors.Vec2<F64>

pub fn point(x: F64, y: F64) -> Point { vectors.vec2(x, y) }

pub fn pair(at: Point) -> Text { "{at.x.to_fixed(1)} {at.y.to_fixed(1)}" }

pub fn line_through(points: [Point]) -> Text { "M" + points.map(pair).join("L") }

pub fn moved_to(at: Point) -> Text { "translate({pair(at)})" }

expect line_through([point(1.0, 2.04), point(-3.5, 4.0)]) == "M1.0 2.0L-3.5 4.0"
