// An element's share of each hexagon's names.
//
// A sparse hexagon is topped up to `evidence` names with its neighbors' names, at their share. If
// they run out too, the rest come from the whole survey. So no share rests on just a few names, and
// a neighbor's only name never weighs more than one of the hexagon's own.
import ./counting { Count, Tally, count_all, count_at }
import ./sizing { Evidence }

// An exact fraction, so that a share that's right on a threshold is never rounded across it.
pub data Share { numerator: Int, denominator: Int }
  where 0 <= numerator <= denominator and denominator > 0

pub fn Share.of(tally: Tally) -> Share {
  require tally.names > 0

  Share { numerator: tally.matches, denominator: tally.names }
}

pub fn Share.fraction(self) -> F64 { F64(@numerator) / F64(@denominator) }

pub fn Share.is_at_least(self, other: Share) -> Bool {
  claim result == (@numerator * other.denominator >= other.numerator * @denominator)

  i128(@numerator) * other.denominator >= i128(other.numerator) * @denominator
}

// Negative if the share is below the tally's own, zero if they're equal, and positive if it's
// above.
spec fn compared(share: Share, tally: Tally) -> Int {
  share.numerator * tally.names - tally.matches * share.denominator
}

// The share is strictly between the two tallies' shares, or if those are equal, it's the same.
spec fn is_between(share: Share, from: Tally, toward: Tally) -> Bool {
  gap = toward.matches * from.names - from.matches * toward.names
  if gap > 0 {
    compared(share, from) > 0 and compared(share, toward) < 0
  } else if gap < 0 {
    compared(share, from) < 0 and compared(share, toward) > 0
  } else {
    compared(share, from) == 0
  }
}

// The share is that of the hexagon's own names, together with those that it borrows from its
// neighbors at their share, and those that it's still short of at the survey's share.
pub spec fn is_topped_up(
  share: Share,
  own: Count,
  nearby: Count,
  survey: Count,
  evidence: Int,
) -> Bool {
  opaque

  borrowed = max(0, min(evidence - own.names, nearby.names))
  short = max(0, evidence - own.names - borrowed)

  // Both sides are multiplied by the denominators. With no neighbors, nothing is borrowed.
  lenders = max(nearby.names, 1)
  matches = (own.matches * lenders + borrowed * nearby.matches) * survey.names
    + short * survey.matches * lenders
  share.numerator * (own.names + borrowed + short) * lenders * survey.names
    == matches * share.denominator
}

pub fn estimate(own: Tally, nearby: Tally, survey: Tally, evidence: Evidence) -> Share {
  require survey.names > 0

  claim is_topped_up(result, own.count(), nearby.count(), survey.count(), evidence) by {
    cases nearby.names == 0
  }

  // A hexagon that has enough names shows its own share.
  claim if own.names >= evidence { compared(result, own) == 0 }

  // A sparse one moves toward its neighbors' share, and never past it.
  claim if 0 < own.names < evidence <= own.names + nearby.names { is_between(result, own, nearby) }

  // If they're short of names too, it moves from the share of it and them together toward the
  // survey's, and never past it.
  claim if 0 < own.names + nearby.names < evidence {
    together = Tally { names: own.names + nearby.names, matches: own.matches + nearby.matches }
    is_between(result, together, survey)
  }

  // A lone name in a neighborhood lifts a share no more than 1 / evidence above the survey's.
  claim if own.matches + nearby.matches <= 1 {
    result.numerator * evidence * survey.names
      <= (survey.names + survey.matches * evidence) * result.denominator
  }

  missing = evidence - own.names
  if missing <= 0 { return Share.of(own) }
  if missing <= nearby.names {
    return Share {
      numerator: own.matches * nearby.names + missing * nearby.matches,
      denominator: evidence * nearby.names,
    }
  }

  Share {
    numerator: (own.matches + nearby.matches) * survey.names
      + (missing - nearby.names) * survey.matches,
    denominator: evidence * survey.names,
  }
}

// However few names its neighbors have, each match among them raises a sparse hexagon's share.
pub proof fn neighbors_always_count(
  own: Tally,
  fewer: Tally,
  more: Tally,
  survey: Tally,
  evidence: Evidence,
) {
  require survey.names > 0, own.names < evidence
  require fewer.names == more.names, fewer.matches < more.matches

  claim not estimate(own, fewer, survey, evidence)
    .is_at_least(estimate(own, more, survey, evidence))

  low = estimate(own, fewer, survey, evidence)
  high = estimate(own, more, survey, evidence)
  prove low.denominator == high.denominator
  missing = evidence - own.names
  weight = if missing <= fewer.names { missing } else { survey.names }
  prove high.numerator - low.numerator == weight * (more.matches - fewer.matches)
  prove low.numerator < high.numerator
}

// Returns a share for each cell.
pub fn estimate_all(tallies: [Tally], neighbors: [List<Size>], evidence: Evidence) -> List<Share> {
  require neighbors.size == tallies.size

  claim result.size == tallies.size
  claim every index, own in tallies {
    nearby = count_at(tallies, neighbors[index])
    is_topped_up(result[index], own.count(), nearby, count_all(tallies), evidence)
  }

  survey = counting.total(tallies)
  List.filled_by(
    tallies.size,
    index => estimate(
      tallies[index],
      counting.total_at(tallies, neighbors[index]),
      survey,
      evidence,
    ),
  )
}
