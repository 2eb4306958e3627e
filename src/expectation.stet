// The share of an element that's expected of some names, which is the average of their kinds'
// shares.
//
// Exact averages would need huge denominators, so these count in units of a billionth of 1 / n,
// where the survey has n names. They round down, so that a share that's exactly on a threshold
// still reaches it. With only one kind, nothing is rounded, and they're all the survey's share.
import ./counting { Count, Tally, count_all, count_at }
import ./decks { Deck }
import ./shares { Share }
import ./sizing { Evidence }

const precision = 1_000_000_000

// `units` is how many units make 100%. For each cell, `sums` adds up its names' kinds' shares,
// in those units, `shares` has what its shown share is compared with, and `certain` counts its
// names whose kind always has the element.
pub data Expectation { units: Int, sums: List<i128>, shares: List<Share>, certain: List<Size> }

// So many names, and the sum of their kinds' shares.
data Mix { names: Size, sum: i128 }

// A kind's share in whole units.
pub spec fn in_units(matches: Int, names: Int, units: Int) -> Int {
  matches * units / max(names, 1)
}

pub spec fn sum_in(cell: Int, by_kind: [Deck], units: Int) -> Int {
  by_kind.sum(deck => deck.names_in(cell) * in_units(deck.matches, deck.homes.size, units))
}

fn sums_by_cell(by_kind: [Deck], cells: Size, units: Int) -> List<i128> {
  claim result.size == cells
  claim every cell, sum in result { sum == sum_in(cell, by_kind, units) }

  var sums = List.filled(cells, i128(0))
  for done, deck in by_kind {
    invariant every cell, sum in sums { sum == sum_in(cell, by_kind[..done], units) }

    if deck.homes.is_empty() { continue }
    share = i128(deck.matches) * units / deck.homes.size
    for added, home in deck.homes {
      invariant every cell, sum in sums {
        sum
          == sum_in(cell, by_kind[..done], units)
            + deck.homes[..added].count(each => each == cell) * share
      }

      sums[home] += share
    }
  }

  sums
}

// How many of the cell's names are of a kind that always has the element.
pub spec fn certain_in(cell: Int, by_kind: [Deck]) -> Int {
  by_kind.sum(deck => if deck.matches == deck.homes.size { deck.names_in(cell) } else { 0 })
}

fn certain_by_cell(by_kind: [Deck], cells: Size) -> List<Size> {
  claim result.size == cells
  claim every cell, count in result { count == certain_in(cell, by_kind) }

  var certain = List<Size>.filled(cells, 0)
  for done, deck in by_kind {
    invariant every cell, count in certain { count == certain_in(cell, by_kind[..done]) }

    if deck.matches != deck.homes.size { continue }
    for added, home in deck.homes {
      invariant every cell, count in certain {
        count == certain_in(cell, by_kind[..done]) + deck.homes[..added].count(each => each == cell)
      }

      certain[home] += 1
    }
  }

  certain
}

// The share is the average of so many kinds' shares, rounded down to a unit.
pub spec fn is_average(share: Share, sum: Int, names: Int, units: Int) -> Bool {
  share.denominator == units and share.numerator * names <= sum < (share.numerator + 1) * names
}

fn average(sum: i128, names: i128, units: Int) -> Share {
  require sum >= 0, names > 0

  claim is_average(result, sum, names, units)

  Share { numerator: Int(sum / names), denominator: units }
}

pub spec fn sum_at(sums: [i128], positions: [Size]) -> Int {
  positions.sum(position => sums.get(position) else 0)
}

fn mix_at(tallies: [Tally], sums: [i128], positions: [Size]) -> Mix {
  claim result.names == count_at(tallies, positions).names and result.sum == sum_at(sums, positions)

  Mix {
    names: positions.sum(position => tallies[position].names),
    sum: positions.sum(position => sums[position]),
  }
}

// The share is the average over the hexagon's own names, those that it borrows from its neighbors
// at their expected share, and those that it's still short of at the survey's share.
pub spec fn is_topped_up_average(
  share: Share,
  names: Int,
  sum: Int,
  nearby_names: Int,
  nearby_sum: Int,
  survey: Count,
  evidence: Int,
) -> Bool {
  opaque

  borrowed = max(0, min(evidence - names, nearby_names))
  short = max(0, evidence - names - borrowed)

  // The sum and the names are both multiplied by the lenders. With none, nothing is borrowed.
  lenders = max(nearby_names, 1)
  is_average(
    share,
    (sum + short * survey.matches * 1_000_000_000) * lenders + borrowed * nearby_sum,
    (names + borrowed + short) * lenders,
    survey.names * 1_000_000_000,
  )
}

// A sparse hexagon borrows as many names as it does for its shown share, from the same sources.
fn top_up(own: Mix, nearby: Mix, survey: Tally, evidence: Evidence) -> Share {
  claim is_topped_up_average(
    result,
    own.names,
    own.sum,
    nearby.names,
    nearby.sum,
    survey.count(),
    evidence,
  )

  borrowed = max(0, min(evidence - own.names, nearby.names))
  short = max(0, evidence - own.names - borrowed)
  lenders = max(nearby.names, 1)
  sum = (own.sum + i128(short) * survey.matches * precision) * lenders + borrowed * nearby.sum
  average(sum, i128(own.names + borrowed + short) * lenders, survey.names * precision)
}

pub fn Expectation.new(
  by_kind: [Deck],
  tallies: [Tally],
  neighbors: [List<Size>],
  evidence: Evidence,
) -> Expectation {
  claim result.units == count_all(tallies).names * 1_000_000_000
  claim result.sums.size == tallies.size and result.shares.size == tallies.size
  claim every cell, sum in result.sums { sum == sum_in(cell, by_kind, result.units) }
  claim result.certain.size == tallies.size
  claim every cell, count in result.certain { count == certain_in(cell, by_kind) }
  claim every cell, own in tallies {
    cell < neighbors.size
      and is_topped_up_average(
        result.shares[cell],
        own.names,
        result.sums[cell],
        count_at(tallies, neighbors[cell]).names,
        sum_at(result.sums, neighbors[cell]),
        count_all(tallies),
        evidence,
      )
  }

  survey = counting.total(tallies)
  units = survey.names * precision
  sums = sums_by_cell(by_kind, tallies.size, units)
  topped_up = List.filled_by(tallies.size, cell => {
    own = Mix { names: tallies[cell].names, sum: sums[cell] }
    top_up(own, mix_at(tallies, sums, neighbors[cell]), survey, evidence)
  })

  Expectation { units, sums, shares: topped_up, certain: certain_by_cell(by_kind, tallies.size) }
}

// The share that's expected of the cells' own names.
pub fn Expectation.share_at(self, tallies: [Tally], positions: [Size]) -> Share {
  claim is_average(result, sum_at(@sums, positions), count_at(tallies, positions).names, @units)

  mix = mix_at(tallies, @sums, positions)
  average(mix.sum, mix.names, @units)
}

pub spec fn certain_among(certain: [Size], positions: [Size]) -> Int {
  positions.sum(position => certain.get(position) else 0)
}

// How many of the cells' names are of a kind that always has the element.
pub fn Expectation.certain_at(self, positions: [Size]) -> Int {
  claim result == certain_among(@certain, positions)

  positions.sum(position => @certain[position])
}

pub spec fn is_survey_share(share: Share, survey: Count) -> Bool {
  share.numerator * survey.names == survey.matches * share.denominator
}

// If all the names have the survey's share, so does their average, exactly.
proof fn average_is_exact(share: Share, sum: Int, names: Int, survey: Count) {
  require is_average(share, sum, names, survey.names * 1_000_000_000)
  require sum == names * (survey.matches * 1_000_000_000)

  claim is_survey_share(share, survey)
}

pub proof fn top_up_is_exact(
  share: Share,
  names: Int,
  sum: Int,
  nearby_names: Int,
  nearby_sum: Int,
  survey: Count,
  evidence: Int,
) {
  require is_topped_up_average(share, names, sum, nearby_names, nearby_sum, survey, evidence)
  require sum == names * (survey.matches * 1_000_000_000)
  require nearby_sum == nearby_names * (survey.matches * 1_000_000_000)

  claim is_survey_share(share, survey)

  borrowed = max(0, min(evidence - names, nearby_names))
  short = max(0, evidence - names - borrowed)
  lenders = max(nearby_names, 1)
  average_is_exact(
    share,
    (sum + short * survey.matches * 1_000_000_000) * lenders + borrowed * nearby_sum,
    (names + borrowed + short) * lenders,
    survey,
  )
}
