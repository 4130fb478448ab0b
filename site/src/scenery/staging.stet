// Decides what stands where in the picture of a scene. The view is always to the north.
import random { Rng }
import ../drawing { Point, point }
import ../rules/customs { Crop, Custom, Fence, Roof, Topic }
import ../rules/scenes { Scene, Stretch }
import ./borders { is_dry }
import ./rows { tile_width }

pub const width = 960.0
pub const height = 520.0
const middle = width / 2.0
const horizon = 262.0

// These are the same all over the country, and so are never clues.
pub type Ornament = oak | poplar | sheep | flowers | grass | washing | signpost

pub type Thing =
  | house(Roof)
  | crop_row(Crop, tiles: Int)
  | fence_row(Fence, tiles: Int)
  | sign(Text)
  | ornament(Ornament)

pub data Prop { thing: Thing, at: Point, scale: F64, variety: Size }

pub fn runs_north(stretch: Stretch) -> Bool {
  stretch is :crossroads | :lane(:north | :south) | :border(:north | :south)
}

pub fn runs_east(stretch: Stretch) -> Bool { stretch is :crossroads or not runs_north(stretch) }

// `side` is 1 or -1, and mirrors a layout so that no two farms look quite alike.
type Stage { rng: Rng, side: F64, has_north_road: Bool, props: List<Prop> = [] }

// The props from back to front. The same scene and seed always give the same ones.
pub fn props_for(scene: Scene, seed: Int) -> List<Prop> {
  (east, south) = scene.spot.miles()
  var rng = random.stream(seed, (east + 100) * 200 + south + 100)
  side = if rng.chance(0.5) { 1.0 } else { -1.0 }
  var stage = Stage { rng, side, has_north_road: runs_north(scene.spot.stretch) }

  topics =
    scene.sights.filter_map(sight => if sight is :custom(custom) { custom.topic() } else { none })
  for sight in scene.sights {
    if sight is :custom(custom) { stage.show_custom(custom, topics, scene.village_stem) }
  }

  if scene.spot.stretch is :crossroads { stage.put(:ornament(:signpost), -118.0, 442.0) }
  stage.scatter(:oak, 16, 266.0, 282.0)
  stage.scatter(:poplar, 7, 266.0, 282.0)
  stage.scatter(:grass, 26, 330.0, 436.0)
  stage.scatter(:flowers, 6, 434.0, 438.0)
  stage.scatter(:grass, 10, 500.0, 522.0)
  stage.scatter(:flowers, 10, 506.0, 524.0)
  if scene.sights is [:border(bearing, border)] {
    if border == :open { stage.put(:ornament(:oak), 310.0, 350.0, size: 2.0) }
    stage.props.retain(prop => is_dry(prop.at, bearing, border))
  }

  stage.props.sorted_by(prop => prop.at.y)
}

// How large things look at this height in the picture.
pub fn perspective(y: F64) -> F64 { (y - 232.0) / 200.0 }

// How far from the middle something has to be, to keep off the road that runs north.
fn verge(y: F64) -> F64 { 14.0 + (y - horizon) * 0.42 }

// `topics` has all that share the scene.
fn Stage.show_custom(edit self, custom: Custom, topics: [Topic], village_stem: Str) {
  is_alone = topics.size == 1
  match custom {
    :roof(roof) if topics.has(:names) => @build_village(roof)
    :roof(roof) => @build_house(roof, is_alone)
    :crop(crop) => @sow(crop, is_alone)
    :fence(fence) => @enclose(fence, is_alone)
    :ending(ending) => @put(:sign("{village_stem}{ending.name}"), 200.0, 440.0)
  }
}

fn Stage.build_house(edit self, roof: Roof, has_garden: Bool) {
  @put(:ornament(:oak), 420.0, 372.0, size: 1.5)
  @put(:house(roof), 250.0, 392.0, size: 1.65)
  if has_garden {
    @put(:ornament(:washing), -260.0, 400.0, size: 1.2)
    @put(:ornament(:oak), -400.0, 384.0, size: 1.6)
    @put(:ornament(:poplar), -150.0, 330.0, size: 1.3)
    @put(:ornament(:poplar), -195.0, 338.0, size: 1.4)
  }
}

fn Stage.build_village(edit self, roof: Roof) {
  @put(:ornament(:poplar), -250.0, 318.0, size: 1.7)
  @put(:ornament(:oak), 280.0, 322.0, size: 1.8)
  for (across, y) in [
    (-95.0, 312.0), (135.0, 334.0), (-170.0, 362.0), (350.0, 384.0), (-355.0, 408.0),
  ] {
    @put(:house(roof), across, y, size: 1.3)
  }
}

fn Stage.sow(edit self, crop: Crop, fills_the_view: Bool) {
  var y = 416.0
  while y > 288.0 {
    spans = if fills_the_view { @spans_across(y) } else { [span_beside_road(y, -@side)] }
    for (left, tiles) in spans { @put_at(:crop_row(crop, tiles), point(left, y)) }
    y -= 27.0 * perspective(y)
  }

  if fills_the_view { @put(:ornament(:oak), 330.0, 286.0, size: 2.6) }
}

fn Stage.enclose(edit self, fence: Fence, has_flock: Bool) {
  for (left, tiles) in @spans_across(432.0) {
    @put_at(:fence_row(fence, tiles), point(left, 432.0))
  }

  if has_flock {
    @put(:ornament(:oak), 320.0, 346.0, size: 2.1)
    @put(:ornament(:oak), -290.0, 304.0, size: 1.7)
    @scatter(:sheep, 11, 300.0, 376.0)
  }
}

// A span is the left end of a row, and how many tiles it has. This one reaches the picture's edge.
fn span_beside_road(y: F64, side: F64) -> (F64, Int) {
  tile = F64(tile_width) * perspective(y)
  tiles = ((middle - verge(y)) / tile).ceil()
  left = if side > 0.0 { middle + verge(y) } else { middle - verge(y) - tiles * tile }
  (left, tiles.to_int_clamped())
}

fn Stage.spans_across(self, y: F64) -> List<(F64, Int)> {
  if @has_north_road { return [span_beside_road(y, -1.0), span_beside_road(y, 1.0)] }
  tile = F64(tile_width) * perspective(y)
  half = (middle / tile).ceil()
  [(middle - half * tile, 2 * half.to_int_clamped())]
}

fn Stage.scatter(edit self, ornament: Ornament, count: Int, far: F64, near: F64) {
  for _ in 0..count {
    x = width * @rng.float()
    y = far + (near - far) * @rng.float()
    size = 0.8 + 0.4 * @rng.float()
    if @has_north_road and (x - middle).abs() < verge(y) + 12.0 { continue }
    @put_at(:ornament(ornament), point(x, y), size: size)
  }
}

// `across` is measured from the middle of the picture.
fn Stage.put(edit self, take thing: Thing, across: F64, y: F64, size: F64 = 1.0) {
  @put_at(thing, point(middle + across * @side, y), size: size)
}

fn Stage.put_at(edit self, take thing: Thing, at: Point, size: F64 = 1.0) {
  variety = @rng.below(12)
  @props.push(Prop { thing, at, scale: size * perspective(at.y), variety })
}
