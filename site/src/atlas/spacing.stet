// Keeps the map's peaks and names out of each other's way.
import ../drawing { Point, point }

pub data Bounds { low: Point, high: Point }

pub const below_the_symbol = point(0.0, 17.0)
const above_the_symbol = point(0.0, -10.0)
const to_the_middle = point(0.0, -4.0)  // From a name's baseline.
const half_a_letter = 3.4               // A little over the average, since fonts differ.

// How far the middle of a name keeps from a border, since fonts differ and clicks land on pixels.
const clearance = 4.0

// Where each of a border's four peaks may stand along its line. The usual place is first.
const peak_places: List<List<Int>> = [[1, 2], [4, 3, 5], [8, 7, 9], [11, 10]]

// `at` is the middle of the name's baseline.
pub fn name_bounds(name: Str, at: Point) -> Bounds {
  reach = half_a_letter * F64(name.size)
  Bounds { low: at + point(-reach, -11.0), high: at + point(reach, 3.0) }
}

pub fn peak_bounds(at: Point) -> Bounds {
  Bounds { low: at + point(-9.0, -9.0), high: at + point(9.0, 5.0) }
}

// The area that it shares with the others.
pub fn crowding(bounds: Bounds, others: [Bounds]) -> F64 {
  others.sum(other => {
    shared = bounds.high.min(other.high) - bounds.low.max(other.low)
    max(shared.x, 0.0) * max(shared.y, 0.0)
  })
}

// A peak slides along its border to clear the names.
pub fn place_peaks(border: [Point], names: [Bounds]) -> List<Point> {
  peak_places.map(places => {
    places.map(i => border[i]).min_by(at => crowding(peak_bounds(at), names))
      else panic("a peak has no place")
  })
}

// A line that runs east from a point inside crosses the outline an odd number of times.
fn is_inside(at: Point, outline: [Point]) -> Bool {
  var crossings = 0
  for i, from in outline {
    to = outline[(i + 1) % outline.size]
    if (from.y > at.y) == (to.y > at.y) { continue }
    if from.mix(to, (at.y - from.y) / (to.y - from.y)).x > at.x { crossings += 1 }
  }

  crossings % 2 == 1
}

fn distance_to_line(at: Point, from: Point, to: Point) -> F64 {
  way = to - from
  share = if from == to { 0.0 } else { ((at - from).dot(way) / way.dot(way)).clamp(0.0, 1.0) }
  (from.mix(to, share) - at).length()
}

// How far a point is inside an outline. It's negative for one that's outside.
fn depth(at: Point, outline: [Point]) -> F64 {
  var nearest = (outline[0] - at).length()
  for i, from in outline {
    nearest = min(nearest, distance_to_line(at, from, outline[(i + 1) % outline.size]))
  }

  if is_inside(at, outline) { nearest } else { -nearest }
}

// Where a name goes, from its crossroads. If it's crowded, it moves aside, or else above.
pub fn place_name(name: Str, crossroads: Point, outline: [Point], obstacles: [Bounds]) -> Point {
  shifts = [below_the_symbol, above_the_symbol].flat_map(
    row => [0.0, 4.0, -4.0, 8.0, -8.0, 12.0, -12.0].map(aside => row + point(aside, 0.0))
  )

  // The middle of the name has to stay well inside its own district. In a very shallow one, it
  // closes in on its symbol, and at worst covers it.
  for reach in [1.0, 0.8, 0.6] {
    places = shifts
      .map(shift => shift * reach)
      .map(shift => (crowding(name_bounds(name, crossroads + shift), obstacles), shift))
    for (_, shift) in places.sorted_by(place => place.0) {
      if depth(crossroads + shift + to_the_middle, outline) >= clearance { return shift }
    }
  }

  to_the_middle * -1.0
}
