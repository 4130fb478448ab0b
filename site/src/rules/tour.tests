import ./clues { Clue }
import ./customs { Custom }
import ./grid { Bearing, Offset }
import ./samples { arn, bel, tiny_country }

fn guess(edit tour: Tour) { tour.today.apply(:declare(arn), tiny_country(), arn) }

test "a morning can't be skipped, and there's none after the last" {
  var tour = Tour { country: 1 }
  tour.sleep(2)
  expect tour.finished_days().is_empty()

  guess(edit tour)
  tour.sleep(2)
  tour.sleep(2)
  expect tour.past.size == 1 and tour.today == Day()

  guess(edit tour)
  tour.sleep(2)
  expect tour.past.size == 1 and tour.finished_days().size == 2
}

test "the journal forgets the tour that has gone longest unplayed" {
  var journal = Journal {}
  for country in 1..=50 { journal.record(Tour { country }) }
  journal.record(Tour { country: 1 })
  journal.record(Tour { country: 51 })
  countries = journal.tours.map(tour => tour.country)
  expect countries.size == 50 and countries[0] == 3 and countries[48..] == [1, 51]
}

test "a journal that was saved with too many tours is cut down to the latest 50" {
  var journal = Journal { tours: List.filled_by(60, i => Tour { country: i + 1 }) }
  journal.record(Tour { country: 3 })
  countries = journal.tours.map(tour => tour.country)
  expect countries.size == 50 and countries[0] == 12 and countries[48..] == [60, 3]
}

// The claims say nothing about a call that panics, so this looks for one.
test "whatever was saved, the tour can be scored, played to its end and saved again" (
  past: List<Day>,
  today: Day,
  acts: List<Act>,
) {
  country = tiny_country()
  starts = [arn, bel].map(home => Start { home, telling_walk: [] })
  var journal = Journal { tours: [Tour { country: 1, past, today }] }
  for _ in starts {
    tour = journal.resume(1, country, starts)
    if not tour.today.is_over and tour.today.moves.size < 12 {
      expect Bearing.all.any(way => tour.today.can_step(way, country, starts[tour.past.size].home))
    }

    for act in acts + [:declare(arn)] {
      journal.play(act, journal.resume(1, country, starts), 1, country, starts)
    }

    journal.sleep(journal.resume(1, country, starts), 1, country, starts)
  }

  days = journal.resume(1, country, starts).finished_days()
  expect days.size == 2 and days.all(day => 0 <= day.points(arn) <= 100)
  expect days.all(day => day.districts_left(country).size <= 4)
  expect json.try_decode<Journal>(json.encode(journal)) == journal
}

// Each of these breaks a rule of a day's type, or of one inside it.
const unreadable_days: List<Text> = [
  `{"moves":[` + List.filled(13, Text(`"east"`)).join(",") + "]}",
  `{"moves":["up"]}`,
  `{"is_over":true}`,
  `{"ticked":[{"roof":"flat"}]}`,
  `{"page_ticks":[{"offset":{"south":1},"sight":{"border":["up","river"]}}]}`,
  `{"crossed_out":[{"column":1}]}`,
  `{"pin":{"column":1e40,"row":0}}`,
  "null",
  "[]",
]

const unreadable_tours: List<Text> = [
  `{}`,
  `{"country":0}`,
  `{"country":"Cardmark"}`,
  `{"country":7,"past":3}`,
  "null",
]

fn journal_text(earlier: [Tour], middle: Str, later: [Tour]) -> Text {
  tours = earlier.map(it => json.encode(it)) + [Text(middle)] + later.map(it => json.encode(it))
  `{"tours":[` + tours.join(",") + "]}"
}

test "a day that can't be read is blank, and all else in the journal is as it was saved" (
  earlier: List<Tour>,
  tour: Tour,
  later: List<Tour>,
  choice: u8,
  damage: u8,
) {
  var days = tour.past + [tour.today]
  var texts = days.map(day => json.encode(day))
  (morning, last) = (choice % days.size, days.size - 1)
  days[morning] = Day()
  texts[morning] = unreadable_days[damage % unreadable_days.size]

  damaged = `{"country":`
    + "{tour.country}"
    + `,"past":[`
    + texts[..last].join(",")
    + `],"today":`
    + texts[last]
    + "}"
  mended = Tour { ..tour, past: days[..last].list(), today: days[last] }
  expect read_journal(journal_text(earlier, damaged, later))?.tours == earlier + [mended] + later
}

test "a tour that can't be read is left out, and the others are as they were saved" (
  earlier: List<Tour>,
  later: List<Tour>,
  damage: u8,
) {
  damaged = unreadable_tours[damage % unreadable_tours.size]
  expect read_journal(journal_text(earlier, damaged, later))?.tours == earlier + later
}

test "a sound journal is read as it was saved" (journal: Journal) {
  expect read_journal(json.encode(journal)) == journal
}

fn ticks_after(take day: Day, act: Act) -> List<Clue> {
  day.apply(act, tiny_country(), arn)
  day.ticks()
}

test "ticks that were saved before there were pages are for where she woke, even beside damage" {
  tour = `{"country":7,"today":{"ticked":[{"roof":"bell"},{"crop":"hops"}]}}`
  journal = read_journal(`{"tours":[` + tour + each("", ",null") + "]}") else panic("it's unread")
  customs: List<Custom> = [:roof(:bell), :crop(:hops), :roof(:steep)]
  [bell, hops, steep] =
    customs.map(it => Clue { offset: Offset {}, sight: :custom(it) }) else panic("there are three")

  day = journal.tours[0].today
  expect day.ticks() == [bell, hops]
  expect ticks_after(day, :tick(steep)) == [hops, steep]
  expect ticks_after(day, :tick(hops)) == [bell] and ticks_after(day, :rub_out).is_empty()
}
