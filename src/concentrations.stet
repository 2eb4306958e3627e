// Finds the connected groups of hexagons where an element is unusually common.
//
// Among hundreds of hexagons, some always have a high share by luck. So the element is also dealt
// out at random among the survey's names, many times over, and a group has to beat the best group
// of nearly every deal. The deals keep each hexagon's number of names, which is what allows for how
// thickly it was surveyed.
import random
import ./counting { Tally }
import ./shares { Share }
import ./sizing { Evidence }

const min_matches = 3

// If chance is all there is, the real map is among the best 10 of 200 one time in 20.
const deals = 199
const max_better_deals = 9

// `cells` are positions in the list of cells.
pub data Concentration { cells: List<Size>, tally: Tally }

// A share is high from one and a half times the survey's. A common element could never get there,
// so halfway from the survey's share to all of the names is high too.
pub fn high_share(survey: Tally) -> Share {
  require survey.names > 0

  Share { part: min(3 * survey.matches, survey.matches + survey.names), whole: 2 * survey.names }
}

fn connected_groups(is_high: [Bool], neighbors: [List<Size>]) -> List<List<Size>> {
  var groups = List<List<Size>>(), is_waiting = copy is_high
  for start in 0..is_high.size {
    if not is_waiting[start] { continue }
    is_waiting[start] = false
    var group: List<Size> = [start], next = 0
    while next < group.size {
      for neighbor in neighbors[group[next]] {
        if is_waiting[neighbor] {
          is_waiting[neighbor] = false
          group.push(neighbor)
        }
      }

      next += 1
    }

    groups.push(group)
  }

  groups
}

// This judges a group by its own names, and not by any that its sparse hexagons borrowed.
fn has_enough_matches(group: Tally, survey: Tally) -> Bool {
  claim if result {
    group.matches >= 3 and group.matches * survey.names > survey.matches * group.names
  }

  group.matches >= min_matches
    and survey.matches < survey.names
    and survey.matches > 0
    and Share.of(group).is_at_least(high_share(survey))
}

fn candidates(
  tallies: [Tally],
  neighbors: [List<Size>],
  evidence: Evidence,
) -> List<Concentration> {
  survey = counting.total(tallies)
  threshold = high_share(survey)
  is_high =
    shares.estimate_all(tallies, neighbors, evidence).map(share => share.is_at_least(threshold))
  connected_groups(is_high, neighbors)
    .map(cells => Concentration { cells, tally: counting.total_at(tallies, cells) })
    .filter(group => has_enough_matches(group.tally, survey))
}

// The logarithm of the probability of these matches, given their own share.
fn log_likelihood(matches: Int, names: Int) -> F64 {
  var sum = 0.0
  for count in [matches, names - matches] {
    if count > 0 { sum += F64(count) * (F64(count) / F64(names)).ln() }
  }

  sum
}

// Kulldorff's scan statistic: how much better the names are explained by one share inside the group
// and another outside it, than by one share for all.
fn strength(group: Tally, survey: Tally) -> F64 {
  log_likelihood(group.matches, group.names)
    + log_likelihood(survey.matches - group.matches, survey.names - group.names)
    - log_likelihood(survey.matches, survey.names)
}

// `homes` has the position of each name's cell, in any order.
fn deal(tallies: [Tally], edit homes: [Size], edit rng: random.Rng) -> List<Tally> {
  var dealt = tallies.map(tally => Tally { names: tally.names, matches: 0 })
  for index in 0..counting.total(tallies).matches {
    homes.swap(index, index + rng.below(homes.size - index))
    dealt[homes[index]].matches += 1
  }

  dealt
}

// The strength that a group has to exceed. The seed is fixed, so a survey always gets the same map.
fn strength_of_chance(tallies: [Tally], neighbors: [List<Size>], evidence: Evidence) -> F64 {
  survey = counting.total(tallies)
  var homes = List<Size>(), rng = random.new(1), strongest = List<F64>()
  for index, tally in tallies { homes.grow_by(tally.names, index) }
  for _ in 0..deals {
    var best = 0.0
    for group in candidates(deal(tallies, edit homes, edit rng), neighbors, evidence) {
      best = max(best, strength(group.tally, survey))
    }

    strongest.push(best)
  }

  strongest.sort_by(best => -best)
  strongest[max_better_deals]
}

// Returns the strongest first.
pub fn find(tallies: [Tally], neighbors: [List<Size>], evidence: Evidence) -> List<Concentration> {
  // A concentration's tally is of the names that are really in it.
  claim every found in result {
    found.tally.names == found.cells.sum(cell => tallies[cell].names)
      and found.tally.matches == found.cells.sum(cell => tallies[cell].matches)
  }

  // One name can't make a concentration, and nor can two.
  claim every found in result { found.tally.matches >= 3 }

  // Nor can a thick survey: the element has a greater share there than it has overall.
  claim every found in result {
    found.tally.matches * tallies.sum(tally => tally.names)
      > tallies.sum(tally => tally.matches) * found.tally.names
  }

  var groups = candidates(tallies, neighbors, evidence)
  if groups.is_empty() { return groups }

  survey = counting.total(tallies)
  bar = strength_of_chance(tallies, neighbors, evidence)
  groups.retain(group => strength(group.tally, survey) > bar)
  groups.sort_by(group => -strength(group.tally, survey))
  groups
}
