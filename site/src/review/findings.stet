// What the review has to say.
import ../rules/clues { Deduction }
import ../rules/grid { Bearing, Cell }
import ../rules/records { Country }

pub fn effect_of_clue(country: Country, before: [Cell], after: [Cell]) -> Text {
  left = if after is [only] { "only {country.name_of(only)}" } else { "{after.size}" }
  if after.size == before.size { return "That rules out no more, and still leaves {left}." }
  "That rules out {(before.size - after.size).with_noun("district", "districts")}, and leaves {left}."
}

// Whether the guess followed from what she saw.
pub fn judgment(country: Country, deductions: [Deduction], pin: Cell) -> Text {
  name = country.name_of(pin)
  if deductions.find_where(it => not it.remaining.has(pin)) is some(index) {
    return "Clue {index + 1} ruled out {name}."
  }

  others = deductions[deductions.size - 1].remaining.size - 1
  if others == 0 { return "Only {name} fits all that she saw." }
  if others == 1 {
    return "{name} fits all that she saw, but so does 1 other district."
  }

  "{name} fits all that she saw, but so do {others} other districts."
}

pub fn shortest_way(telling_walk: [Bearing]) -> Text {
  if telling_walk.is_empty() { return "She could have told without taking a step." }
  directions = telling_walk.map(bearing => Text(bearing.name)).join(", ")
  "It can be settled in {telling_walk.size.with_noun("mile", "miles")}: {directions}."
}
