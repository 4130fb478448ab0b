import ./samples { arn, bel, tiny_country }

fn sights_along(home: Cell, moves: [Bearing]) -> List<List<Sight>> {
  walk(tiny_country(), home, moves).map(scene => scene.sights)
}

test "the customs change when she crosses a border" {
  expect sights_along(arn, [:south, :south, :south, :south]) == [
    [:custom(:roof(:steep))],
    [:custom(:roof(:steep)), :custom(:crop(:wheat)), :custom(:fence(:hedge))],
    [:border(:south, :mountains)],
    [:custom(:roof(:bell)), :custom(:ending(:wick))],
    [:custom(:roof(:bell))],
  ]
}

test "she can't leave the road, or walk into the water" {
  expect sights_along(arn, [:east, :north, :east]).size == 2
  expect sights_along(arn, [:west, :west, :west]).size == 3
  expect sights_along(arn, [:west, :west, :east]).size == 4
  expect sights_along(Cell(9, 9), [:west]).is_empty()
}

test "a border is the same scene on the way back" {
  scenes = walk(tiny_country(), bel, [:west, :west, :west, :east])
  expect scenes[2].sights == [:border(:west, :river)]
  expect scenes[4] == scenes[2]
}

test "each move takes her one mile in its direction" (moves: List<Bearing>) {
  var spot = Spot {}
  for bearing in moves {
    scene = next_scene(tiny_country(), bel, spot, bearing) else continue
    (east, south) = spot.miles()
    expect scene.spot.miles() == (east + bearing.across, south + bearing.down)
    spot = scene.spot
  }
}
