import ./samples { arn, bel, cor, dun, tiny_country }

fn narrowing(home: Cell, moves: [Bearing]) -> List<List<Cell>> {
  country = tiny_country()
  review(country, walk(country, home, moves)).map(step => step.remaining)
}

expect candidates(tiny_country(), []) == [arn, bel, cor, dun]

test "each clue narrows what the ones before it left" {
  // She sees a roof, a crop, a fence and the pass. The farm's roof is nothing new.
  expect narrowing(arn, [:south, :south]) == [[arn, bel, cor], [arn, bel], [arn, bel], [arn]]
}

test "what she didn't walk far enough to see isn't used" {
  expect narrowing(arn, []) == [[arn, bel, cor]]
}

test "pacing up and down adds nothing" {
  expect narrowing(arn, [:east, :west, :east, :west]) == narrowing(arn, [:east])
}

test "a sight beyond a border is a clue about the neighbor" {
  hops_to_the_east = Clue { offset: Offset { east: 1 }, sight: :custom(:crop(:hops)) }
  expect candidates(tiny_country(), [hops_to_the_east]) == [bel]
}

test "the same custom in another district is another clue" {
  clues = noted(walk(tiny_country(), arn, [:east, :east, :east, :east]))
  roofs = clues.filter(clue => clue.sight == :custom(:roof(:steep)))
  expect roofs.map(clue => clue.offset.east) == [0, 1]
}
