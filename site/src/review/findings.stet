// What the review has to say.
import ../rules/clues { Deduction }
import ../rules/day { Day }
import ../rules/grid { Bearing, Cell }
import ../rules/marking { Marking, false_ticks }
import ../rules/records { Country }
import ../rules/scenes { Sight }
import ../rules/starts { Start }
import ../wording { sight_label, whereabouts }

pub fn effect_of_clue(country: Country, before: [Cell], after: [Cell]) -> Text {
  left = if after is [only] { "only {country.name_of(only)}" } else { "{after.size}" }
  if after.size == before.size { return "That rules out no more, and still leaves {left}." }
  "That rules out {(before.size - after.size).with_noun("district", "districts")}, and leaves {left}."
}

// The paragraph that opens the review. `deciding_mile` is where her clues first left one district.
pub fn judgment(
  day: Day,
  country: Country,
  start: Start,
  deductions: [Deduction],
  deciding_mile: Size?,
) -> Text {
  pin = day.pin else panic("a day ended without a pin")
  missed = day.missed_miles(start.telling_walk, country, start.home)

  var sentences: List<Text> = [fit_of_guess(country, deductions, pin)]
  if deciding_mile is some(mile) { sentences.push(seen_enough(mile)) }
  sentences.push(shortest_way(start.telling_walk))
  if never_saw(missed) is some(sentence) { sentences.push(sentence) }
  sentences.join(" ")
}

// Whether the guess followed from what she saw.
fn fit_of_guess(country: Country, deductions: [Deduction], pin: Cell) -> Text {
  name = country.name_of(pin)
  if deductions.find_where(it => not it.remaining.has(pin)) is some(index) {
    return "Clue {index + 1} ruled out {name}."
  }

  others = deductions[deductions.size - 1].remaining.size - 1
  if others == 0 { return "Only {name} fits all that she saw." }
  if others == 1 {
    return "{name} fits all that she saw, but so does 1 other district."
  }

  "{name} fits all that she saw, but so do {others} other districts."
}

fn seen_enough(miles: Size) -> Text {
  if miles == 0 { return "She had seen enough as soon as she woke." }
  "She had seen enough after {miles.with_noun("mile", "miles")}."
}

fn shortest_way(telling_walk: [Bearing]) -> Text {
  if telling_walk.is_empty() { return "She could have told without taking a step." }
  directions = telling_walk.map(bearing => Text(bearing.name)).join(", ")
  "It can be settled in {telling_walk.size.with_noun("mile", "miles")}: {directions}."
}

// This follows `shortest_way`, and doesn't say what was there.
fn never_saw(miles: [Int]) -> Text? {
  last = try miles.last()
  if miles.size == 1 {
    return "She hurried past mile {last} of that walk, and never saw it."
  }

  others = miles[..miles.size - 1].map(mile => "{mile}").join(", ")
  "She hurried past miles {others} and {last} of that walk, and never saw them."
}

pub fn comment_on(ticked: Sight, marking: Marking) -> Text {
  match marking {
    :right => "{sight_label(ticked)}, right."
    :mistaken(sketched) => "{sight_label(ticked)}, mistaken. She sketched {sight_label(sketched)}."
    :unseen => "{sight_label(ticked)}, unseen. Nothing on that page says either way."
  }
}

// Names the marks that ruled out the district where she woke, if any did.
pub fn blame(day: Day, country: Country, home: Cell) -> Text? {
  var marks = false_ticks(day, country, home)
    .map(tick => "tick for {sight_label(tick.sight)} ({whereabouts(tick.offset)})")
  if day.crossed_out.has(home) { marks.push("cross") }

  last = try marks.pop()
  listed = if marks.is_empty() { last } else { "{marks.join(", her ")} and her {last}" }
  "Her {listed} ruled out {country.name_of(home)}, where she woke."
}
