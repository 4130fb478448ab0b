import ./samples { arn, tiny_country }

fn guess(edit tour: Tour) { tour.today.apply(:declare(arn), tiny_country(), arn) }

test "a morning can't be skipped, and there's none after the last" {
  var tour = Tour { country: 1 }
  tour.sleep(2)
  expect tour.finished_days().is_empty()

  guess(edit tour)
  tour.sleep(2)
  tour.sleep(2)
  expect tour.past.size == 1 and tour.today == Day()

  guess(edit tour)
  tour.sleep(2)
  expect tour.past.size == 1 and tour.finished_days().size == 2
}

test "the journal forgets the tour that has gone longest unplayed" {
  var journal = Journal {}
  for country in 1..=50 { journal.record(Tour { country }) }
  journal.record(Tour { country: 1 })
  journal.record(Tour { country: 51 })
  countries = journal.tours.map(tour => tour.country)
  expect countries.size == 50 and countries[0] == 3 and countries[48..] == [1, 51]
}

test "a journal that was saved with too many tours is cut down to the latest 50" {
  var journal = Journal { tours: List.filled_by(60, i => Tour { country: i + 1 }) }
  journal.record(Tour { country: 3 })
  countries = journal.tours.map(tour => tour.country)
  expect countries.size == 50 and countries[0] == 12 and countries[48..] == [60, 3]
}
