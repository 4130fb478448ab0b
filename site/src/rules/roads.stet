// Where the roads run and what stands beside them, said again in miles for the claims about a walk.
// It uses none of the code that walks, so that one slip can't change both.
import ./grid { Bearing, Cell, Offset }
import ./records { Country, District, Place }
import ./scenes { Scene, Sight, Spot, lies_at }

// A point, in miles from the crossroads where she woke.
pub spec data Position { east: Int, south: Int }

// Crossroads are four miles apart, with a lane one mile out and a border two.
pub spec fn position(spot: Spot) -> Position {
  crossroads = Position { east: 4 * spot.offset.east, south: 4 * spot.offset.south }
  match spot.stretch {
    :crossroads => crossroads
    :lane(side) => a_mile_on(crossroads, side)
    :border(side) => a_mile_on(a_mile_on(crossroads, side), side)
  }
}

pub spec fn a_mile_on(from: Position, bearing: Bearing) -> Position {
  match bearing {
    :north => Position { ..from, south: from.south - 1 }
    :east => Position { ..from, east: from.east + 1 }
    :south => Position { ..from, south: from.south + 1 }
    :west => Position { ..from, east: from.east - 1 }
  }
}

// A road runs for two miles each way from every district's crossroads.
pub spec fn is_on_a_road(at: Position, country: Country, home: Cell) -> Bool {
  any district in country.districts {
    east = at.east - 4 * (district.cell.column - home.column)
    south = at.south - 4 * (district.cell.row - home.row)
    (east == 0 and -2 <= south <= 2) or (south == 0 and -2 <= east <= 2)
  }
}

// This is for a point on a road. The shore is a border too.
pub spec fn is_crossroads_or_border(at: Position) -> Bool { at.east % 2 == 0 and at.south % 2 == 0 }

pub spec fn position_after(moves: [Bearing]) -> Position {
  if moves.is_empty() { return Position { east: 0, south: 0 } }
  a_mile_on(position_after(moves[..moves.size - 1]), moves[moves.size - 1])
}

// Whether there's a road for the whole of a walk.
pub spec fn keeps_to_roads(moves: [Bearing], country: Country, home: Cell) -> Bool {
  is_on_a_road(position_after(moves), country, home)
    and (moves.is_empty() or keeps_to_roads(moves[..moves.size - 1], country, home))
}

pub proof fn begins_on_roads(moves: [Bearing], miles: Int, country: Country, home: Cell) {
  require 0 <= miles <= moves.size
  claim if keeps_to_roads(moves, country, home) { keeps_to_roads(moves[..miles], country, home) }

  if miles < moves.size {
    begins_on_roads(moves[..moves.size - 1], miles, country, home)
  }
}

proof fn alternates(moves: [Bearing]) {
  spec at = position_after(moves)
  claim ((at.east + at.south) % 2 == 0) == (moves.size % 2 == 0)

  if not moves.is_empty() { alternates(moves[..moves.size - 1]) }
}

// She's at a crossroads or a border after every even mile, and a road that leaves one runs on for
// two miles.
pub proof fn runs_two_miles(moves: [Bearing], bearing: Bearing, country: Country, home: Cell) {
  require keeps_to_roads(moves + [bearing], country, home)
  claim is_crossroads_or_border(position_after(moves)) == (moves.size % 2 == 0)
  claim is_crossroads_or_border(position_after(moves + [bearing])) == (moves.size % 2 == 1)
  claim if moves.size % 2 == 0 { keeps_to_roads(moves + [bearing] + [bearing], country, home) }

  alternates(moves)
}

pub spec fn is_on_land(offset: Offset, country: Country, home: Cell) -> Bool {
  any district in country.districts { lies_at(district, home, offset) }
}

// A border that faces home belongs to the district beyond it, if there is one.
pub spec fn is_named_from_near_side(spot: Spot, country: Country, home: Cell) -> Bool {
  :border(side) = spot.stretch else return true
  faces_home = side.across * spot.offset.east + side.down * spot.offset.south < 0
  not (faces_home and is_on_a_road(a_mile_on(position(spot), side), country, home))
}

// Whether a scene lists all that the records put at its spot, and nothing else.
pub spec fn is_full_view(scene: Scene, country: Country, home: Cell) -> Bool {
  any district in country.districts {
    lies_at(district, home, scene.spot.offset) and is_view_in(scene, district)
  }
}

spec fn is_view_in(scene: Scene, district: District) -> Bool {
  scene.village_stem == district.village_stem and match scene.spot.stretch {
    :crossroads => is_view_of(scene.sights, district.crossroads, district)
    :lane(side) => is_view_of(scene.sights, district.lanes.toward(side), district)
    :border(side) => scene.sights == [:border(side, district.borders.toward(side))]
  }
}

spec fn is_view_of(sights: [Sight], place: Place, district: District) -> Bool {
  (roof, crop) = (Sight.custom(:roof(district.roof)), Sight.custom(:crop(district.crop)))
  (fence, name) = (Sight.custom(:fence(district.fence)), Sight.custom(:ending(district.ending)))
  match place {
    :cottage => sights == [roof]
    :field => sights == [crop]
    :pasture => sights == [fence]
    :farm => sights == [roof, crop, fence]
    :village => sights == [roof, name]
  }
}
