import ./clues { noted }
import ./records { Border }
import ./samples { arn, bel, cor, dun, tiny_country }
import ./scenes { Sight }

fn day_in_arn(acts: [Act]) -> Day {
  var day = Day()
  for act in acts { day.apply(act, tiny_country(), arn) }
  day
}

fn pacing(miles: Size) -> List<Act> {
  List.filled_by(miles, mile => Act.step(if mile % 2 == 0 { :east } else { :west }))
}

fn left_by(acts: [Act]) -> List<Cell> { day_in_arn(acts).districts_left(tiny_country()) }

// A tick on the page for the district that's so many to the east.
fn tick(custom: Custom, east: Int = 0) -> Act {
  :tick(Clue { offset: Offset { east }, sight: :custom(custom) })
}

fn tick_border(side: Bearing, border: Border) -> Act {
  :tick(Clue { offset: Offset {}, sight: :border(side, border) })
}

test "a step off the road costs nothing, and nightfall ends the walk" {
  expect day_in_arn([:step(:east), :step(:north), :step(:east)]).moves == [:east, :east]
  expect day_in_arn(pacing(20)).moves.size == 12
}

test "she hurries two miles from a crossroads or a border, and one from a lane" {
  expect day_in_arn([:hurry(:east)]).moves == [:east, :east]
  expect day_in_arn([:hurry(:east), :hurry(:east)]).moves == [:east, :east, :east, :east]
  expect day_in_arn([:step(:east), :hurry(:east)]).moves == [:east, :east]
  expect day_in_arn([:step(:east), :hurry(:west)]).moves == [:east, :west]
}

test "she can't hurry off the road, into the water, after dark or after the guess" {
  expect day_in_arn([:step(:east), :hurry(:north)]).moves == [:east]
  expect day_in_arn([:hurry(:west), :hurry(:west)]).moves == [:west, :west]
  expect day_in_arn(pacing(each(10, 11, 12)) + [:hurry(:east)]).moves.size == 12
  expect day_in_arn([:declare(arn), :hurry(:east)]).moves.is_empty()
}

fn sketches_in_arn(acts: [Act]) -> List<Sight> {
  noted(day_in_arn(acts).scenes(tiny_country(), arn)).map(clue => clue.sight)
}

test "she doesn't sketch a field that she hurries past, until she stops there" {
  (roof, river) = (Sight.custom(:roof(:steep)), Sight.border(:east, :river))
  wheat = Sight.custom(:crop(:wheat))
  expect sketches_in_arn([:hurry(:east), :hurry(:west)]) == [roof, river]
  expect sketches_in_arn([:hurry(:east), :step(:west)]) == [roof, river, wheat]
  expect sketches_in_arn([:step(:east), :step(:east), :hurry(:west)]) == [roof, wheat, river]
}

fn missed_going_east(acts: [Act]) -> List<Int> {
  day_in_arn(acts).missed_miles([:east, :east, :east], tiny_country(), arn)
}

test "a mile is missed if she hurried past it either way, and didn't stop before or after" {
  expect missed_going_east([]) == [] and missed_going_east([:hurry(:south)]) == []
  expect missed_going_east([:hurry(:east), :hurry(:east), :hurry(:west)]) == [1, 3]
  expect missed_going_east([:hurry(:east), :step(:west)]) == []
  expect missed_going_east([:step(:east), :step(:east), :hurry(:west), :hurry(:east)]) == []
}

test "hurrying is walking until she's off the lane, and seeing only where she stops" (
  presses: List<(Bearing, Bool)>,
) {
  country = tiny_country()
  var day = Day(), slow = Day(), stops = walk(country, arn, []), miles: List<Size> = [0]
  for (bearing, is_hurrying) in presses {
    day.apply(if is_hurrying { :hurry(bearing) } else { :step(bearing) }, country, arn)
    while slow.can_step(bearing, country, arn) {
      slow.apply(:step(bearing), country, arn)
      here = walk(country, arn, slow.moves)[slow.moves.size]
      if is_hurrying and here.spot.stretch is :lane(_) { continue }
      stops.push(here)
      miles.push(slow.moves.size)
      break
    }

    expect day.moves == slow.moves and day.is_possible(country, arn)
    expect day.scenes(country, arn) == stops
    expect day.stops(country, arn).map(stop => stop.mile) == miles
  }
}

test "a saved day can only have hurried past a lane that she went straight through" {
  for mile in [Int.min_value(), -1, 0, 1, 2, 3, 5, Int.max_value()] {
    day = Day { moves: [:east, :east, :east], hurried_past: [mile] }
    expect day.is_possible(tiny_country(), arn) == (mile == 1)
  }

  expect not Day { moves: [:east, :west], hurried_past: [1] }.is_possible(tiny_country(), arn)
}

test "a guess needs a pin on land" {
  expect day_in_arn([:pin(Cell(1, 1))]).pin is none
  expect not day_in_arn([:pin(bel), :declare(Cell(1, 1))]).is_over
  expect day_in_arn([:pin(cor), :declare(bel), :pin(arn)]).pin == bel
}

test "points" {
  expect day_in_arn(pacing(5) + [:pin(arn)]).points(arn) == 100
  expect day_in_arn(pacing(6) + [:pin(arn)]).points(arn) == 95
  expect day_in_arn(pacing(12) + [:pin(arn)]).points(arn) == 65
  expect day_in_arn([:pin(bel)]).points(arn) == 25
  expect day_in_arn([:pin(cor)]).points(arn) == 0
}

test "ticks combine across topics, and replace each other within one" {
  (steep, bell, wheat) = (tick(:roof(:steep)), tick(:roof(:bell)), tick(:crop(:wheat)))
  expect left_by([steep, wheat]) == [arn, bel]
  expect left_by([steep, wheat, bell]) == [dun]
  expect left_by([steep, wheat, steep]) == [arn, bel, dun]
}

test "pencil marks can be rubbed out" {
  expect left_by([:cross_out(arn), :cross_out(cor), :cross_out(arn)]) == [arn, bel, dun]
  expect left_by([:cross_out(arn), tick(:roof(:bell)), :rub_out]).size == 4
  expect left_by([tick(:crop(:hops), east: 1), tick_border(:east, :river), :rub_out]).size == 4
}

test "a rival replaces a tick on its own page alone" {
  wheat_here = tick(:crop(:wheat))
  expect left_by([wheat_here, tick(:crop(:hops), east: 1)]) == [bel]
  expect left_by([wheat_here, tick(:crop(:hops), east: 1), tick(:crop(:wheat), east: 1)]) == [arn]
}

test "a tick for a page that would lie in the sea is false" {
  expect left_by([tick(:fence(:hedge), east: 1)]) == [arn, bel]
  far = each(3, Int.max_value(), Int.min_value())
  expect left_by([tick(:fence(:hedge), east: far)]).is_empty()
}

test "each side of a page has its own tick" {
  (north, west) = (tick_border(:north, :shore), tick_border(:west, :shore))
  expect left_by([north, west]) == [arn]
  expect left_by([north, west, north]) == [arn, dun]
}
