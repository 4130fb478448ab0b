// Checks that each country that an address can name has five different places to wake in, which is
// what the proofs leave open. It takes four minutes on four cores, so the gate leaves it out. Run
// it after any change to site/src/invention/ or to the scenes:
//
//     stet build slow/every_country.stet && tmp/every_country
import parallel
import ../site/src/invention/country { invent }
import ../site/src/rules/clues { candidates, noted }
import ../site/src/rules/grid { Bearing }
import ../site/src/rules/records { Country }
import ../site/src/rules/scenes { walk }
import ../site/src/rules/starts { choose_starts }
import ../site/src/rules/tour { largest_number }

// `choose_starts` is proved to miss no fair district, so any five of them settle the matter. Nearly
// always there are five that a walk to the border gives away, and those are much quicker to find.
fn has_five_starts(country: Country) -> Bool {
  var fair = 0
  for home in country.cells() {
    if Bearing.all.any(
      way => candidates(country, noted(walk(country, home, [way, way]))) == [home]
    ) {
      fair += 1
      if fair == 5 { return true }
    }
  }

  choose_starts(country).size == 5
}

fn is_playable(country: Country) -> Bool {
  Set.of(country.cells()).size == country.districts.size and has_five_starts(country)
}

fn main() -> u8 {
  verdicts = parallel.filled_by(largest_number, i => is_playable(invent(i + 1)))
  for i, verdict in verdicts {
    if not verdict {
      Console.print("Country {i + 1} hasn't five different places to wake in.")
    }
  }

  Console.print("{verdicts.count(it => it)} of {largest_number} countries can be played.")
  if verdicts.has(false) { 1 } else { 0 }
}
