// Rival customs set out from their birthplaces in the same year, and each district keeps whichever
// reaches it first.
import graph
import ../rules/grid { Bearing, Cell }
import ../rules/records { Border }
import ./land { Land }

table years_to_cross(border: Border) -> u32? {
  :open      => 10
  :river     => 30
  :mountains => 60
  :shore     => none
}

// `rival` is a position in the list of birthplaces.
pub data Arrival { rival: Int, years: Int }

// What reached each of the land's cells first, in the order of those cells.
pub fn spread(land: Land, birthplaces: [Cell]) -> List<Arrival> {
  var roads = List<(Int, Int)>(), delays = List<u32>()
  for from, cell in land.cells {
    for side in Bearing.all {
      delays.push(years_to_cross(land.border(cell, side)) else continue)
      roads.push((from, position(land, cell.next(side))))
    }
  }

  network = graph.Network.from_edges(land.cells.size, roads) else panic("a road leads nowhere")
  sources = birthplaces.map(cell => position(land, cell))

  // allow(slow-guard): It looks once at each of a few birthplaces.
  paths = network.shortest_paths(sources, delays)
  nearest = paths.starts()

  List.filled_by(land.cells.size, i => {
    (some(source), some(years)) = (nearest[i], paths.cost(i)) else panic("a district is cut off")
    Arrival { rival: sources.find(Int(source)) else panic("it isn't a birthplace"), years }
  })
}

fn position(land: Land, cell: Cell) -> Int { land.cells.find(cell) else panic("it's at sea") }
