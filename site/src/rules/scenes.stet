// What the traveler sees as she walks. The roads are cut into miles, and each mile is one scene.
import json { Json }
import ./customs { Custom, Topic }
import ./grid { Bearing, Cell, Offset }
import ./records { Border, Country, District, Place, has_one_record_per_cell }
import ./roads {
  a_mile_on, begins_on_roads, is_full_view, is_named_from_near_side, is_on_a_road, is_on_land,
  keeps_to_roads, position, position_after,
}

pub type Stretch = crossroads | lane(Bearing) | border(Bearing)

// Where she is, as far as she can tell.
pub data Spot { offset: Offset = Offset {}, stretch: Stretch = :crossroads }

pub type Sight = custom(Custom) | border(Bearing, Border)
pub Sight is Json

// The scenery is drawn from `sights`, and the notebook copies the same list. A scene doesn't say
// which district it's in, so a picture of it can't give away anything else.
pub data Scene { spot: Spot, sights: List<Sight>, village_stem: Text } where not sights.is_empty()

// Whether the atlas says that this can be seen in the district.
pub fn has_sight(district: District, sight: Sight) -> Bool {
  // A district has just these eight sights.
  claim result
    == (sight == :custom(:roof(district.roof))
      or sight == :custom(:crop(district.crop))
      or sight == :custom(:fence(district.fence))
      or sight == :custom(:ending(district.ending))
      or sight == :border(:north, district.borders.north)
      or sight == :border(:east, district.borders.east)
      or sight == :border(:south, district.borders.south)
      or sight == :border(:west, district.borders.west))

  match sight {
    :custom(custom) => district.keeps(custom)
    :border(side, border) => district.borders.toward(side) == border
  }
}

pub spec fn lies_at(district: District, home: Cell, offset: Offset) -> Bool {
  district.cell.column == home.column + offset.east and district.cell.row == home.row + offset.south
}

// Whether someone who woke at `home` could have seen this in the district at `offset`.
pub fn could_see(country: Country, home: Cell, offset: Offset, sight: Sight) -> Bool {
  spec is_recorded = any district in country.districts {
    lies_at(district, home, offset) and has_sight(district, sight)
  }

  claim if result { is_recorded }
  claim if is_recorded and has_one_record_per_cell(country) { result }

  cell = home.checked_plus(offset) else return false
  district = country.district(cell) else return false
  has_sight(district, sight)
}

pub spec fn agrees_with_atlas(scene: Scene, country: Country, home: Cell) -> Bool {
  every sight in scene.sights { could_see(country, home, scene.spot.offset, sight) }
}

fn topics_at(place: Place) -> List<Topic> {
  match place {
    :cottage => [:roofs]
    :pasture => [:fences]
    :field => [:crops]
    :farm => [:roofs, :crops, :fences]
    :village => [:roofs, :names]
  }
}

fn sights_on(district: District, stretch: Stretch) -> List<Sight> {
  claim not result.is_empty()
  claim every sight in result { has_sight(district, sight) }

  place = match stretch {
    :crossroads => district.crossroads
    :lane(side) => district.lanes.toward(side)
    :border(side) => return [:border(side, district.borders.toward(side))]
  }

  topics_at(place).map(topic => Sight.custom(district.custom(topic)))
}

// This is none if the spot is in the water.
fn scene_at(country: Country, home: Cell, spot: Spot) -> Scene? {
  claim if result is some(scene) { agrees_with_atlas(scene, country, home) }

  district = try country.district(home.plus(spot.offset))
  Scene { spot, sights: sights_on(district, spot.stretch), village_stem: district.village_stem }
}

// The spot that's a mile away, if the road runs in that direction.
fn Spot.next(self, bearing: Bearing) -> Spot? {
  back = bearing.opposite()
  match @stretch {
    :crossroads => Spot { ..self, stretch: :lane(bearing) }
    :lane(side) if side == bearing => Spot { ..self, stretch: :border(side) }
    :lane(side) if side == back => Spot { ..self, stretch: :crossroads }
    :border(side) if side == bearing => Spot { offset: @offset.next(side), stretch: :lane(back) }
    :border(side) if side == back => Spot { ..self, stretch: :lane(side) }
    else => none
  }
}

// How many miles east and south of the first crossroads this is.
pub fn Spot.miles(self) -> (Int, Int) {
  (east, south) = (@offset.east * 4, @offset.south * 4)
  match @stretch {
    :crossroads => (east, south)
    :lane(side) => (east + side.across, south + side.down)
    :border(side) => (east + 2 * side.across, south + 2 * side.down)
  }
}

// The scene that's a mile away, unless there's no road that way or it ends at the water.
pub fn next_scene(country: Country, home: Cell, from: Spot, bearing: Bearing) -> Scene? {
  spec ahead = a_mile_on(position(from), bearing)
  claim if result is some(scene) { agrees_with_atlas(scene, country, home) }
  claim if result is some(scene) { position(scene.spot) == ahead }
  claim if result is none and is_on_land(from.offset, country, home) {
    not is_on_a_road(ahead, country, home)
  }

  spot = try from.next(bearing)

  // Two districts share a border. She names it from the one nearer home, so that it's the same
  // clue whichever way she crosses it.
  if spot.stretch is :border(side) and spot.offset.next(side).distance() < spot.offset.distance() {
    nearer = Spot { offset: spot.offset.next(side), stretch: :border(side.opposite()) }
    if scene_at(country, home, nearer) is some(scene) { return scene }
  }

  scene_at(country, home, spot)
}

// Every scene of a walk, from the one that she wakes to. It stops at a move that can't be made.
pub fn walk(country: Country, home: Cell, moves: [Bearing]) -> List<Scene> {
  claim every scene in result { agrees_with_atlas(scene, country, home) }
  claim every scene in result { is_full_view(scene, country, home) }
  claim every scene in result { is_named_from_near_side(scene.spot, country, home) }

  // She wakes at her own crossroads, unless `home` is in the water.
  claim result.is_empty() == not country.cells().has(home)
  claim if result.size > 0 {
    result[0].spot == Spot { offset: Offset { east: 0, south: 0 }, stretch: :crossroads }
  }

  // Each move takes her a mile in its direction, along a road.
  claim result.size <= moves.size + 1
  claim every mile in 1..result.size {
    position(result[mile].spot) == a_mile_on(position(result[mile - 1].spot), moves[mile - 1])
  }

  claim every scene in result { is_on_a_road(position(scene.spot), country, home) }

  // She stops early only where the next move has no road.
  claim (result.size > moves.size) == keeps_to_roads(moves, country, home)
  claim if 0 < result.size <= moves.size {
    last = result.size - 1
    not is_on_a_road(a_mile_on(position(result[last].spot), moves[last]), country, home)
  }

  var here = scene_at(country, home, Spot {}) else return []
  var scenes: List<Scene> = [here]
  for miles, bearing in moves {
    invariant scenes.size == miles + 1 and scenes[miles].spot == here.spot
    invariant position(here.spot) == position_after(moves[..miles])
    invariant keeps_to_roads(moves[..miles], country, home)
    invariant is_on_land(here.spot.offset, country, home)
    invariant every mile in 1..scenes.size {
      position(scenes[mile].spot) == a_mile_on(position(scenes[mile - 1].spot), moves[mile - 1])
    }

    proof begins_on_roads(moves, miles + 1, country, home)
    here = next_scene(country, home, here.spot, bearing) else break
    scenes.push(here)
  }

  scenes
}

// She can sketch a district's border without ever getting past it.
pub fn has_entered(scenes: [Scene], offset: Offset) -> Bool {
  scenes.any(scene => scene.spot.offset == offset and scene.spot.stretch is not :border(_))
}

// A place is the same spot however she comes to it, so one border never makes two clues.
pub proof fn has_one_name(country: Country, home: Cell, moves: [Bearing], a: Scene, b: Scene) {
  require walk(country, home, moves).has(a) and walk(country, home, moves).has(b)
  claim if position(a.spot) == position(b.spot) { a.spot == b.spot }
}
