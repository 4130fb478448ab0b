// Bends the grid of districts into something that looks surveyed. This gives only shapes: which
// borders are rivers, ranges or coast comes from the records.
import random
import extra/perlin
import ../drawing { Point, line_through, point }
import ../rules/grid { Bearing, Cell }
import ../rules/records { Border, Country }
import ../rules/scenes { Spot }
import ./spacing { below_the_symbol, name_bounds, peak_bounds, place_name, place_peaks }

pub const width = 710
pub const height = 580
const cell_size = 68.0
const margin = point(49.0, 52.0)
const pieces = 12  // How many straight lines a border or a road is drawn with.

// `name_shift` leads from the center to the name.
pub data Region { key cell: Cell, outline: Text, center: Point, name_shift: Point }

pub data Chart {
  regions: List<Region>,
  coast: Text,
  roads: Text,
  rivers: List<Text>,
  peaks: List<Point>,
  compass_rose: Point,
}

// The regions are in the same order as the country's districts.
pub fn survey(country: Country) -> Chart {
  centers = country.cells().map(cell => warp(country, middle(country, cell)))

  // This has each name, in its usual place until it's been placed, and then each peak.
  var taken = List.filled_by(centers.size, i => {
    name_bounds(country.districts[i].name, centers[i] + below_the_symbol)
  })

  peaks = lines_of(country, :mountains).flat_map(line => place_peaks(line, taken))
  taken.append(peaks.map(peak_bounds))

  var regions = List<Region>()
  for i, district in country.districts {
    (cell, center) = (district.cell, centers[i])
    outline = Bearing.all.flat_map(side => border_line(country, cell, side))
    _ = taken.remove(i)
    name_shift = place_name(district.name, center, outline, taken)
    taken.insert(i, name_bounds(district.name, center + name_shift))
    regions.push(Region { cell, outline: line_through(outline) + "Z", center, name_shift })
  }

  Chart {
    regions,
    coast: lines_of(country, :shore).map(line => line_through(line)).join(""),
    roads: all_roads(country),
    rivers: lines_of(country, :river).map(line => line_through(line)),
    peaks: peaks.sorted_by(it => it.y),
    compass_rose: emptiest_corner(regions),
  }
}

// The top left corner is kept for a button.
fn emptiest_corner(regions: [Region]) -> Point {
  (right, bottom) = (F64(width) - 36.0, F64(height) - 36.0)
  corners = [point(right, 50.0), point(36.0, bottom), point(right, bottom)]
  corners.max_by(corner => regions.map(it => (it.center - corner).length()).min() else 0.0)
    else panic("there are three to choose from")
}

pub fn locate(country: Country, home: Cell, spot: Spot) -> Point {
  cell = home.plus(spot.offset)
  match spot.stretch {
    :crossroads => warp(country, middle(country, cell))
    :lane(side) => along_lane(country, cell, side, 1.0)
    :border(side) => along_lane(country, cell, side, 2.0)
  }
}

// The place on the map that's a number of miles along the lane from a district's crossroads.
fn along_lane(country: Country, cell: Cell, side: Bearing, miles: F64) -> Point {
  warp(country, middle(country, cell).mix(on_border(country, cell, side, 0.5), miles / 2.0))
}

fn all_roads(country: Country) -> Text {
  var roads = ""
  for cell in country.cells() {
    for side in Bearing.all {
      roads += line_through(List.filled_by(5, i => along_lane(country, cell, side, F64(i) / 2.0)))
    }
  }

  roads
}

// Each border of one kind, once.
fn lines_of(country: Country, border: Border) -> List<List<Point>> {
  sides: List<Bearing> = if border == :shore { Bearing.all } else { [:east, :south] }
  country.districts.flat_map(district => {
    matching = sides.filter(side => district.borders.toward(side) == border)
    matching.map(side => border_line(country, district.cell, side))
  })
}

fn border_line(country: Country, cell: Cell, side: Bearing) -> List<Point> {
  List.filled_by(
    pieces + 1,
    i => warp(country, on_border(country, cell, side, F64(i) / F64(pieces))),
  )
}

// A share of the way along a border, going clockwise. A coast bows out to sea.
fn on_border(country: Country, cell: Cell, side: Bearing, share: F64) -> Point {
  corners = corners_of(cell)
  (from, to) = (corners[Int(side)], corners[(Int(side) + 1) % 4])
  straight = place_corner(country, from).mix(place_corner(country, to), share)
  if country.district(cell.next(side)) is not none { return straight }
  straight + point(F64(side.across), F64(side.down)) * (0.36 * share * (1.0 - share))
}

// These go clockwise from the northwest. A corner has the numbers of the cell to its southeast.
fn corners_of(cell: Cell) -> List<Cell> {
  [cell, cell.next(:east), cell.next(:east).next(:south), cell.next(:south)]
}

fn middle(country: Country, cell: Cell) -> Point {
  corners = corners_of(cell).map(corner => place_corner(country, corner))
  (corners[0] + corners[1] + corners[2] + corners[3]) * 0.25
}

// A corner is nudged at random, and on the coast it's also moved to round off a cape or a bay.
fn place_corner(country: Country, corner: Cell) -> Point {
  var landward = point(0.0, 0.0), land = 0
  for (across, down) in [(0, 0), (-1, 0), (0, -1), (-1, -1)] {
    if country.district(Cell(corner.column + across, corner.row + down)) is none { continue }
    landward += point(F64(across) + 0.5, F64(down) + 0.5)
    land += 1
  }

  rounding = if land == 1 { 0.2 } else if land == 3 { -0.16 } else { 0.0 }
  var rng = random.stream(country.number, corner.row * 100 + corner.column)
  nudge = point(rng.float() - 0.5, rng.float() - 0.5) * 0.3
  point(F64(corner.column), F64(corner.row)) + landward * rounding + nudge
}

// From grid units to the map's. Everything is warped alike, so neighbors still meet.
fn warp(country: Country, at: Point) -> Point {
  noise = perlin.Noise { grid_spacing: 4.0, seed: u64.wrap(country.number), octaves: 5 }
  drift = point(noise.sample(at.x, at.y), noise.sample(at.x + 40.0, at.y + 40.0))
  (at + drift * 0.38) * cell_size + margin
}
