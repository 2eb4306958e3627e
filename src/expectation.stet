// The share of an element that's expected of some names, which is the average of their kinds'
// shares.
//
// Exact averages would need huge denominators, so these count in units of a billionth of 1 / n,
// where the survey has n names. They round down, so that a share that's exactly on a threshold
// still reaches it. With only one kind, nothing is rounded, and they're all the survey's share.
import ./counting { Tally, count_at }
import ./decks { Deck }
import ./shares { Share }
import ./sizing { Evidence }

const precision = 1_000_000_000

// `units` is how many units make a whole. For each cell, `sums` adds up its names' kinds' shares,
// in those units, and `shares` has what its shown share is compared with.
pub data Expectation { units: Int, sums: List<i128>, shares: List<Share> }

// So many names, and the sum of their kinds' shares.
data Mix { names: Size, sum: i128 }

fn sums_by_cell(by_kind: [Deck], cells: Size, units: Int) -> List<i128> {
  var sums = List.filled(cells, i128(0))
  for deck in by_kind {
    if deck.homes.is_empty() { continue }
    share = i128(deck.matches) * units / deck.homes.size
    for home in deck.homes { sums[home] += share }
  }

  sums
}

fn mix_at(tallies: [Tally], sums: [i128], positions: [Size]) -> Mix {
  Mix {
    names: positions.sum(position => tallies[position].names),
    sum: positions.sum(position => sums[position]),
  }
}

// A sparse hexagon borrows as many names as it does for its shown share, from the same sources.
fn top_up(own: Mix, nearby: Mix, survey: Tally, evidence: Evidence) -> Share {
  borrowed = max(0, min(evidence - own.names, nearby.names))
  short = max(0, evidence - own.names - borrowed)
  lenders = max(nearby.names, 1)
  sum = (own.sum + i128(short) * survey.matches * precision) * lenders + borrowed * nearby.sum
  Share {
    part: Int(sum / (i128(own.names + borrowed + short) * lenders)),
    whole: survey.names * precision,
  }
}

pub fn Expectation.new(
  by_kind: [Deck],
  tallies: [Tally],
  neighbors: [List<Size>],
  evidence: Evidence,
) -> Expectation {
  survey = counting.total(tallies)
  units = survey.names * precision
  sums = sums_by_cell(by_kind, tallies.size, units)
  topped_up = List.filled_by(tallies.size, cell => {
    own = Mix { names: tallies[cell].names, sum: sums[cell] }
    top_up(own, mix_at(tallies, sums, neighbors[cell]), survey, evidence)
  })

  Expectation { units, sums, shares: topped_up }
}

pub spec fn sum_at(sums: [i128], positions: [Size]) -> Int {
  positions.sum(position => sums.get(position) else 0)
}

// The share is the average of so many kinds' shares, rounded down to a unit.
pub spec fn is_average(share: Share, sum: Int, names: Int, units: Int) -> Bool {
  share.whole == units and share.part * names <= sum < (share.part + 1) * names
}

// The share that's expected of the cells' own names.
pub fn Expectation.share_at(self, tallies: [Tally], positions: [Size]) -> Share {
  claim is_average(result, sum_at(@sums, positions), count_at(tallies, positions).names, @units)

  mix = mix_at(tallies, @sums, positions)
  Share { part: Int(mix.sum / mix.names), whole: @units }
}
