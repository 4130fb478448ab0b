// The regional records. The scenery and the atlas are both drawn from these, and nothing else
// says what a district is like.
import json { Json }
import ./customs { Crop, Custom, Ending, Fence, Roof, Topic }
import ./grid { Bearing, Cell }

// What the road meets at the edge of a district.
pub type Border = open | river | mountains | shore
pub Border is Json

// What stands beside a stretch of road.
pub type Place = cottage | pasture | field | farm | village

// One value for each point of the compass.
pub data Sides<T> { north: T, east: T, south: T, west: T }

pub fn Sides.by<T>(value: fn(Bearing) -> T) -> Sides<T> {
  Sides { north: value(:north), east: value(:east), south: value(:south), west: value(:west) }
}

pub fn Sides.toward<T: Copy>(self, bearing: Bearing) -> T {
  claim if bearing == :north { identical(result, @north) }
  claim if bearing == :east { identical(result, @east) }
  claim if bearing == :south { identical(result, @south) }
  claim if bearing == :west { identical(result, @west) }

  match bearing {
    :north => @north
    :east => @east
    :south => @south
    :west => @west
  }
}

// A district has a crossroads in its middle, and a lane from there to each of its borders.
pub data District {
  key cell: Cell,
  name: Text,
  roof: Roof,
  crop: Crop,
  fence: Fence,
  ending: Ending,
  village_stem: Text,
  crossroads: Place,
  lanes: Sides<Place>,
  borders: Sides<Border>,
}

pub fn District.custom(self, topic: Topic) -> Custom {
  claim result.topic() == topic

  match topic {
    :roofs => :roof(@roof)
    :crops => :crop(@crop)
    :fences => :fence(@fence)
    :names => :ending(@ending)
  }
}

pub fn District.keeps(self, custom: Custom) -> Bool {
  claim result
    == (custom == :roof(@roof)
      or custom == :crop(@crop)
      or custom == :fence(@fence)
      or custom == :ending(@ending))

  @custom(custom.topic()) == custom
}

// Where a custom was born, and how many years it took to reach each district that keeps it.
pub data History { key custom: Custom, birthplace: Cell, years: Map<Cell, Int> }

pub data Country { number: Int, name: Text, districts: List<District>, histories: List<History> }

pub spec fn has_one_record_per_cell(country: Country) -> Bool {
  country.districts.all_distinct(district => district.cell)
}

// This is none where there's only water.
pub fn Country.district(self, cell: Cell) -> read District? {
  claim (result is none) == every district in @districts { district.cell != cell }
  claim if result is some(found) { found.cell == cell and @districts.has(found) }

  @districts.first_where(district => district.cell == cell)
}

pub fn Country.cells(self) -> List<Cell> {
  claim result.size == @districts.size
  claim every i in 0..result.size { result[i] == @districts[i].cell }

  @districts.map(district => district.cell)
}

pub fn Country.name_of(self, cell: Cell) -> Text { @district(cell)?.name else "the sea" }
