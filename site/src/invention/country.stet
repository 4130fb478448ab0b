// Invents a country. The same number always gives the same one.
import random { Rng }
import ../rules/customs { Crop, Custom, Ending, Fence, Roof }
import ../rules/grid { Cell }
import ../rules/records { Country, District, History, Place, Sides }
import ./land { Land, raise_land }
import ./names
import ./spread { spread }

const rivals_per_topic = 4

pub fn invent(number: Int) -> Country {
  var rng = random.new(number), histories = List<History>()
  land = raise_land(edit rng)
  roofs = settle(land, Roof.all, it => Custom.roof(it), edit histories, edit rng)
  crops = settle(land, Crop.all, it => Custom.crop(it), edit histories, edit rng)
  fences = settle(land, Fence.all, it => Custom.fence(it), edit histories, edit rng)
  endings = settle(land, Ending.all, it => Custom.ending(it), edit histories, edit rng)
  district_names = names.district_names(land.cells.size, edit rng)
  village_stems = names.village_names(land.cells.size, edit rng)

  districts = List.filled_by(land.cells.size, i => {
    (crossroads, lanes) = lay_out(edit rng)
    District {
      cell: land.cells[i],
      name: district_names[i],
      roof: roofs[i],
      crop: crops[i],
      fence: fences[i],
      ending: endings[i],
      village_stem: village_stems[i],
      crossroads,
      lanes,
      borders: Sides.by(side => land.border(land.cells[i], side)),
    }
  })

  Country { number, name: names.country_name(edit rng), districts, histories }
}

// Has a few of the styles compete for the land, and returns the one that each cell ends up with.
fn settle<T: Copy + Owned>(
  land: Land,
  styles: [T],
  as_custom: fn(T) -> Custom,
  edit histories: List<History>,
  edit rng: Rng,
) -> List<T> {
  rivals = rng.sample(styles, rivals_per_topic)
  birthplaces = choose_birthplaces(land, edit rng)
  arrivals = spread(land, birthplaces)

  for rival, birthplace in birthplaces {
    var years = Map<Cell, Int>()
    for i, arrival in arrivals {
      if arrival.rival == rival { years[land.cells[i]] = arrival.years }
    }

    histories.push(History { custom: as_custom(rivals[rival]), birthplace, years })
  }

  arrivals.map(arrival => rivals[arrival.rival])
}

// They're kept a little apart, so that no custom is hemmed in at birth.
fn choose_birthplaces(land: Land, edit rng: Rng) -> List<Cell> {
  var chosen = List<Cell>()
  for cell in rng.sample(land.cells, land.cells.size) {
    if chosen.size < rivals_per_topic and chosen.all(it => it.distance_to(cell) >= 3) {
      chosen.push(cell)
    }
  }

  chosen
}

// Every district has one place of each kind. The farm and the village show the most, so they're
// never at the crossroads, where she wakes.
fn lay_out(edit rng: Rng) -> (Place, Sides<Place>) {
  var places: List<Place> = [:cottage, :pasture, :field]
  crossroads = places.remove(rng.below(places.size))
  places.extend([:farm, :village])
  rng.shuffle(edit places)
  (crossroads, Sides.by(side => places[Int(side)]))
}
