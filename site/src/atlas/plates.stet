// The atlas has a plate for each topic, on which each custom has its own tint and symbol.
import ../rules/customs { Custom, Topic }
import ../rules/records { Country, History }

// These let a plate be read without telling its colors apart.
pub const symbols: List<Text> = [
  "M-3.5 0a3.5 3.5 0 1 0 7 0a3.5 3.5 0 1 0 -7 0",
  "M0 -4.4L4.2 3H-4.2Z",
  "M-3 -3H3V3H-3Z",
  "M0 -4.6L3.8 0L0 4.6L-3.8 0Z",
]

pub fn legend(country: Country, topic: Topic) -> List<History> {
  country.histories.filter(history => history.custom.topic() == topic)
}

// A custom's position in its plate's legend.
pub fn tint(country: Country, custom: Custom) -> Int {
  legend(country, custom.topic()).find_where(it => it.custom == custom)
    else panic("a custom has no history")
}
