import random
import ./land { raise_land }

// Two customs are born at the ends of a row of six districts, which has this after its second.
fn along_a_row(barrier: Border) -> List<(Int, Int)> {
  var land = Land { cells: List.filled_by(6, column => Cell(column, 0)) }
  land.divide(Cell(1, 0), Cell(2, 0), barrier)
  spread(land, [Cell(0, 0), Cell(5, 0)]).map(arrival => (arrival.rival, arrival.years))
}

test "rivals meet halfway in open country, but at a river or a range if there is one" {
  expect along_a_row(:open) == [(0, 0), (0, 10), (0, 20), (1, 20), (1, 10), (1, 0)]
  expect along_a_row(:river) == [(0, 0), (0, 10), (1, 30), (1, 20), (1, 10), (1, 0)]
  expect along_a_row(:mountains) == along_a_row(:river)
}

// A slow model, which lets one custom creep from neighbor to neighbor.
fn years_from(land: Land, birthplace: Cell) -> Map<Cell, Int> {
  var years = Map<Cell, Int>(), year = 0
  years[birthplace] = 0
  while years.size < land.cells.size {
    year += 10
    for cell, arrived in copy years {
      for side in Bearing.all {
        delay = match land.border(cell, side) {
          :open => 10
          :river => 30
          :mountains => 60
          :shore => continue
        }

        if arrived + delay == year and not years.has(cell.next(side)) {
          years[cell.next(side)] = year
        }
      }
    }
  }

  years
}

test "each district keeps a custom that no rival got there before" (seed: u32) {
  var rng = random.new(seed)
  land = raise_land(edit rng)
  birthplaces = rng.sample(land.cells, 3)
  models = birthplaces.map(cell => years_from(land, cell))
  for i, arrival in spread(land, birthplaces) {
    years = models.map(model => model.get(land.cells[i]) else panic("it never arrived"))
    expect arrival.years == years[arrival.rival] and years.min() == arrival.years
  }
}
