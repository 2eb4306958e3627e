// Finds the connected groups of hexagons where an element is unusually common.
//
// Among hundreds of hexagons, some always have a high share by luck. So the element is also dealt
// out at random among the survey's names, many times over, and a group has to beat the best group
// of nearly every deal. The deals keep each hexagon's number of names, which is what allows for how
// thickly it was surveyed.
//
// Luck also joins high hexagons into long chains, which as a whole can be stronger than a small
// spot that luck could never make. So a group can beat the deals by its core, too.
import random
import ./counting { Count, Tally, count_all, count_at, is_mutual }
import ./shares { Share }
import ./sizing { Evidence }

const min_matches = 3

// If chance is all there is, the real map has one of the best 9 groups of 200 maps, or the best
// core, at most one time in 20.
const deals = 199
const max_better_deals = 8

// `cells` are positions in the list of cells.
pub data Concentration { cells: List<Size>, tally: Tally }

// A share is high from one and a half times the survey's. A common element could never get there,
// so halfway from the survey's share to all of the names is high too.
pub fn high_share(survey: Tally) -> Share {
  require survey.names > 0

  Share { part: min(3 * survey.matches, survey.matches + survey.names), whole: 2 * survey.names }
}

// The same rule for claims, about so many matches in so many names.
pub spec fn is_high(matches: Int, names: Int, survey: Count) -> Bool {
  2 * matches * survey.names >= 3 * survey.matches * names
    or 2 * matches * survey.names >= (survey.matches + survey.names) * names
}

pub spec fn which_are_high(shown: [Share], survey: Count) -> [Bool] {
  shown.map(share => is_high(share.part, share.whole, survey))
}

// Each cell after the first is a neighbor of an earlier one, so there's a path to it from the
// first.
pub spec fn is_connected(group: [Size], neighbors: [List<Size>]) -> Bool {
  every index in 1..group.size {
    any earlier in 0..index {
      neighbors.get(group[earlier]) is some(beside) and beside.has(group[index])
    }
  }
}

// Returns `start` and the waiting cells that can be reached from it, which then stop waiting.
fn take_group(start: Size, edit is_waiting: [Bool], neighbors: [List<Size>]) -> List<Size> {
  proved require start < is_waiting.size and is_waiting[start]

  claim result.size > 0 and result[0] == start
  claim result.all_distinct(cell => cell) and is_connected(result, neighbors)
  claim every cell in result { cell < is_waiting.size and (old is_waiting)[cell] }
  claim every cell in 0..is_waiting.size {
    is_waiting[cell] == ((old is_waiting)[cell] and not result.has(cell))
  }

  claim every cell in result {
    cell < neighbors.size and every neighbor in neighbors[cell] {
      neighbor < is_waiting.size and not is_waiting[neighbor]
    }
  }

  is_waiting[start] = false
  var group: List<Size> = [start], next = 0
  while next < group.size {
    // A cell stops waiting as it joins, so it can't join twice, and it joins beside a member.
    invariant group.all_distinct(cell => cell) and is_connected(group, neighbors)

    member = group[next]
    for side, neighbor in neighbors[member] {
      invariant every cell in group { cell < is_waiting.size and (old is_waiting)[cell] }
      invariant every cell in 0..is_waiting.size {
        is_waiting[cell] == ((old is_waiting)[cell] and not group.has(cell))
      }

      invariant every other in neighbors[member][..side] {
        other < is_waiting.size and not is_waiting[other]
      }

      if is_waiting[neighbor] {
        is_waiting[neighbor] = false
        group.push(neighbor)
      }
    }

    next += 1
  }

  group
}

// The group is one whole connected patch of the wanted cells, and lists each of its cells once.
pub spec fn is_patch(group: [Size], is_wanted: [Bool], neighbors: [List<Size>]) -> Bool {
  group.size > 0
    and group.all_distinct(cell => cell)
    and is_connected(group, neighbors)
    and every cell in group {
      cell < is_wanted.size
        and cell < neighbors.size
        and is_wanted[cell]
        and every neighbor in neighbors[cell] {
          neighbor < is_wanted.size and group.has(neighbor) == is_wanted[neighbor]
        }
    }
}

fn connected_groups(is_wanted: [Bool], neighbors: [List<Size>]) -> List<List<Size>> {
  proved require is_mutual(neighbors)

  claim every group in result { is_patch(group, is_wanted, neighbors) }
  claim every cell in 0..is_wanted.size {
    result.count(group => group.has(cell)) == Int(is_wanted[cell])
  }

  var groups = List<List<Size>>(), is_waiting = copy is_wanted
  for start in 0..is_wanted.size {
    invariant every group in groups { is_patch(group, is_wanted, neighbors) }
    invariant every cell in 0..is_wanted.size {
      groups.count(group => group.has(cell)) + Int(is_waiting[cell]) == Int(is_wanted[cell])
    }

    // No finished group is beside a waiting cell, so a later group can't touch an earlier one.
    invariant every cell in 0..is_wanted.size {
      if is_wanted[cell] and not is_waiting[cell] {
        cell < neighbors.size and every neighbor in neighbors[cell] {
          neighbor < is_wanted.size and not is_waiting[neighbor]
        }
      }
    }

    if is_waiting[start] { groups.push(take_group(start, edit is_waiting, neighbors)) }
  }

  groups
}

pub spec fn stands_out(group: Count, survey: Count) -> Bool {
  opaque

  // One name can't make a concentration, and nor can two.
  group.matches >= 3
    // Nor can a thick survey: the element has a greater share there than it has overall.
    and group.matches * survey.names > survey.matches * group.names
    and is_high(group.matches, group.names, survey)
}

// This judges a group by its own names, and not by any that its sparse hexagons borrowed.
fn has_enough_matches(group: Tally, survey: Tally) -> Bool {
  claim if result { stands_out(group.count(), survey.count()) }

  group.matches >= min_matches
    and survey.matches < survey.names
    and survey.matches > 0
    and Share.of(group).is_at_least(high_share(survey))
}

fn candidates(
  tallies: [Tally],
  neighbors: [List<Size>],
  evidence: Evidence,
) -> List<Concentration> {
  proved require is_mutual(neighbors)

  claim if shares.estimate_all(tallies, neighbors, evidence) returns shown {
    every found in result {
      is_patch(found.cells, which_are_high(shown, count_all(tallies)), neighbors)
    }
  }

  claim every cell in 0..tallies.size { result.count(found => found.cells.has(cell)) <= 1 }
  claim every found in result { found.tally.count() == count_at(tallies, found.cells) }
  claim every found in result { stands_out(found.tally.count(), count_all(tallies)) }

  survey = counting.total(tallies)
  threshold = high_share(survey)
  shown = shares.estimate_all(tallies, neighbors, evidence)
  is_wanted = shown.map(share => share.is_at_least(threshold))
  prove is_wanted == which_are_high(shown, count_all(tallies))
  groups = connected_groups(is_wanted, neighbors)
    .map(cells => Concentration { cells, tally: counting.total_at(tallies, cells) })
  prove every cell in 0..tallies.size { groups.count(found => found.cells.has(cell)) <= 1 }
  groups.filter(group => has_enough_matches(group.tally, survey))
}

// The logarithm of the probability of these matches, given their own share.
fn log_likelihood(matches: Int, names: Int) -> F64 {
  var sum = 0.0
  for count in [matches, names - matches] {
    if count > 0 { sum += F64(count) * (F64(count) / F64(names)).ln() }
  }

  sum
}

// Kulldorff's scan statistic: how much better the names are explained by one share inside the group
// and another outside it, than by one share for all.
fn strength(group: Tally, survey: Tally) -> F64 {
  log_likelihood(group.matches, group.names)
    + log_likelihood(survey.matches - group.matches, survey.names - group.names)
    - log_likelihood(survey.matches, survey.names)
}

// A core is one of the group's hexagons, alone or with those in the group that touch it. This is
// the strength of the best one that has enough matches by itself, or else 0.
fn core_strength(group: [Size], tallies: [Tally], neighbors: [List<Size>], survey: Tally) -> F64 {
  members = Set.of(group)
  var best = 0.0
  for cell in group {
    around = neighbors[cell].filter(other => members.has(other)) + [cell]
    for core in [tallies[cell], counting.total_at(tallies, around)] {
      if has_enough_matches(core, survey) { best = max(best, strength(core, survey)) }
    }
  }

  best
}

// `homes` has the position of each name's cell, in any order.
spec fn lists_every_name(homes: [Size], tallies: [Tally]) -> Bool {
  every cell, tally in tallies { homes.count_of(cell) == tally.names }
}

fn deal(tallies: [Tally], edit homes: [Size], edit rng: random.Rng) -> List<Tally> {
  proved require lists_every_name(homes, tallies)

  claim is_permutation(homes, old homes)

  // A deal is surveyed exactly as thickly as the real map, and has as many matches.
  claim result.size == tallies.size
  claim every cell, tally in tallies { result[cell].names == tally.names }
  claim result.sum(tally => tally.matches) == tallies.sum(tally => tally.matches)

  var dealt = tallies.map(tally => Tally { names: tally.names, matches: 0 })
  for index in 0..counting.total(tallies).matches {
    homes.swap(index, index + rng.below(homes.size - index))
    dealt[homes[index]].matches += 1
  }

  dealt
}

// A group has to exceed one of these strengths.
data Bar { whole: F64, core: F64 }

// The seed is fixed, so a survey always gets the same map.
fn strength_of_chance(tallies: [Tally], neighbors: [List<Size>], evidence: Evidence) -> Bar {
  proved require is_mutual(neighbors)

  survey = counting.total(tallies)
  var homes = List<Size>(), rng = random.new(1), strongest = List<F64>(), best_core = 0.0
  for index, tally in tallies {
    invariant every cell, each in tallies {
      homes.count_of(cell) == if cell < index { each.names } else { 0 }
    }

    homes.grow_by(tally.names, index)
  }

  for _ in 0..deals {
    var best = 0.0
    dealt = deal(tallies, edit homes, edit rng)
    for group in candidates(dealt, neighbors, evidence) {
      best = max(best, strength(group.tally, survey))
      best_core = max(best_core, core_strength(group.cells, dealt, neighbors, survey))
    }

    strongest.push(best)
  }

  strongest.sort_by(best => -best)
  Bar { whole: strongest[max_better_deals], core: best_core }
}

// Returns the strongest first.
pub fn find(tallies: [Tally], neighbors: [List<Size>], evidence: Evidence) -> List<Concentration> {
  proved require is_mutual(neighbors)

  // A concentration is one whole connected patch of the cells that show a high share, and it lists
  // none of them twice.
  claim if shares.estimate_all(tallies, neighbors, evidence) returns shown {
    every found in result {
      is_patch(found.cells, which_are_high(shown, count_all(tallies)), neighbors)
    }
  }

  // No cell is in two concentrations.
  claim every cell in 0..tallies.size { result.count(found => found.cells.has(cell)) <= 1 }

  // A concentration's tally is of the names that are really in it, and those alone make it one.
  claim every found in result { found.tally.count() == count_at(tallies, found.cells) }
  claim every found in result { stands_out(found.tally.count(), count_all(tallies)) }

  var groups = candidates(tallies, neighbors, evidence)
  if groups.is_empty() { return groups }

  survey = counting.total(tallies)
  bar = strength_of_chance(tallies, neighbors, evidence)
  groups.retain(
    group => strength(group.tally, survey) > bar.whole
      or core_strength(group.cells, tallies, neighbors, survey) > bar.core
  )
  groups.sort_by(group => -strength(group.tally, survey))
  groups
}
