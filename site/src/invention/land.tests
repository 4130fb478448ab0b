import graph

fn land_of(seed: u32) -> Land {
  var rng = random.new(seed)
  raise_land(edit rng)
}

test "every district can be reached from every other" (seed: u32) {
  land = land_of(seed)
  reached = graph.reachable([land.cells[0]], cell => land.cells.filter(it => it.is_beside(cell)))
  expect reached.size == 44 and land.cells.size == 44
  expect land.cells.all(cell => 0 <= cell.column < columns and 0 <= cell.row < rows)
}

test "there are mountains and rivers, and they have land on both sides" (seed: u32) {
  land = land_of(seed)
  expect land.barriers.values().has(:mountains) and land.barriers.values().has(:river)
  for (a, b), border in land.barriers {
    expect a.is_beside(b) and land.cells.has(a) and land.barriers.get((b, a)) == border
  }
}
