// A country that's small enough to work out answers by hand.
//
//     Arn  ~river~  Bel    Cor          Arn and Bel keep the same four customs.
//     ^^^                               Cor differs from them in its crop,
//     Dun                               and Dun in its roofs.
import ./grid { Cell }
import ./records { Country, District, Sides }

pub const arn = Cell(0, 0)
pub const bel = Cell(1, 0)
pub const cor = Cell(2, 0)
pub const dun = Cell(0, 1)

pub fn tiny_country() -> Country {
  first = District {
    cell: arn,
    name: "Arn",
    roof: :steep,
    crop: :wheat,
    fence: :hedge,
    ending: :wick,
    village_stem: "Tam",
    crossroads: :cottage,
    lanes: Sides { north: :village, east: :field, south: :farm, west: :pasture },
    borders: Sides { north: :shore, east: :river, south: :mountains, west: :shore },
  }

  second = District {
    ..first,
    cell: bel,
    name: "Bel",
    borders: Sides { north: :shore, east: :open, south: :shore, west: :river },
  }

  third = District {
    ..first,
    cell: cor,
    name: "Cor",
    crop: :hops,
    borders: Sides { north: :shore, east: :shore, south: :shore, west: :open },
  }

  fourth = District {
    ..first,
    cell: dun,
    name: "Dun",
    roof: :bell,
    borders: Sides { north: :mountains, east: :shore, south: :shore, west: :shore },
  }

  Country { number: 0, name: "Tiny", districts: [first, second, third, fourth], histories: [] }
}
