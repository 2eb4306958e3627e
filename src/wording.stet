// Numbers as a reader sees them.
import ./counting { Tally }
import ./shares { Share }

// Has at least two significant digits, so that a rare element's share isn't shown as 0%.
pub fn percent(fraction: F64) -> Text {
  value = 100.0 * fraction
  var places = 0
  while value > 0.0 and value * 10.0.powi(places) < 10.0 { places += 1 }
  "{value.round_to(places).without_exponent()}%"
}

pub fn distance(meters: Int) -> Text {
  if meters < 1000 { "{meters} m" } else { "{F64(meters) / 1000.0} km" }
}

pub fn counted(count: Int, noun: Str) -> Text {
  "{count.with_commas()} {noun}{if count == 1 { "" } else { "s" }}"
}

pub fn tally(found: Tally) -> Text {
  share = percent(Share.of(found).fraction())
  "{found.matches.with_commas()} of {counted(found.names, "name")} ({share})"
}

expect [0.0, 0.000_012_3, 0.05, 0.0567, 0.234, 1.0].map(each => percent(each))
  == ["0%", "0.0012%", "5%", "5.7%", "23%", "100%"]

expect [800, 1200, 15_000].map(each => distance(each)) == ["800 m", "1.2 km", "15 km"]
expect tally(Tally { names: 4000, matches: 1000 }) == "1,000 of 4,000 names (25%)"
expect tally(Tally { names: 1, matches: 0 }) == "0 of 1 name (0%)"
