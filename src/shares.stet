// An element's share of each hexagon's names.
//
// A sparse hexagon is topped up to `evidence` names with its neighbors' names, at their share. If
// they run out too, the rest come from the whole survey. So no share rests on just a few names, and
// a neighbor's only name never weighs more than one of the hexagon's own.
import ./counting { Tally }
import ./sizing { Evidence }

// An exact fraction, so that a share that's right on a threshold is never rounded across it.
pub data Share { part: Int, whole: Int } where 0 <= part <= whole and whole > 0

pub fn Share.of(tally: Tally) -> Share {
  require tally.names > 0

  Share { part: tally.matches, whole: tally.names }
}

pub fn Share.fraction(self) -> F64 { F64(@part) / F64(@whole) }

pub fn Share.is_at_least(self, other: Share) -> Bool {
  claim result == (@part * other.whole >= other.part * @whole)

  i128(@part) * other.whole >= i128(other.part) * @whole
}

// Negative if the share is below the tally's own, zero if they're equal, and positive if it's
// above.
spec fn compared(share: Share, tally: Tally) -> Int {
  share.part * tally.names - tally.matches * share.whole
}

pub fn estimate(own: Tally, nearby: Tally, survey: Tally, evidence: Evidence) -> Share {
  require survey.names > 0

  // A hexagon that has enough names shows its own share.
  claim if own.names >= evidence { compared(result, own) == 0 }

  // A sparse one moves toward its neighbors' share, and never past it.
  claim if 0 < own.names < evidence <= own.names + nearby.names {
    gap = nearby.matches * own.names - own.matches * nearby.names
    if gap > 0 {
      compared(result, own) > 0 and compared(result, nearby) < 0
    } else if gap < 0 {
      compared(result, own) < 0 and compared(result, nearby) > 0
    } else {
      compared(result, own) == 0
    }
  }

  // A lone name in a neighborhood lifts a share no more than 1 / evidence above the survey's.
  claim if own.matches + nearby.matches <= 1 {
    result.part * evidence * survey.names
      <= (survey.names + survey.matches * evidence) * result.whole
  }

  missing = evidence - own.names
  if missing <= 0 { return Share.of(own) }
  if missing <= nearby.names {
    return Share {
      part: own.matches * nearby.names + missing * nearby.matches,
      whole: evidence * nearby.names,
    }
  }

  Share {
    part: (own.matches + nearby.matches) * survey.names + (missing - nearby.names) * survey.matches,
    whole: evidence * survey.names,
  }
}

// Returns a share for each cell.
pub fn estimate_all(tallies: [Tally], neighbors: [List<Size>], evidence: Evidence) -> List<Share> {
  require neighbors.size == tallies.size

  survey = counting.total(tallies)
  List.filled_by(
    tallies.size,
    index => estimate(
      tallies[index],
      counting.total_at(tallies, neighbors[index]),
      survey,
      evidence,
    ),
  )
}
