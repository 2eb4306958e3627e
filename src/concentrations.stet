// Finds the connected groups of hexagons where an element is unusually common.
//
// Among hundreds of hexagons, some always have a high share by luck. So the element is also dealt
// out at random among the names of each kind, many times over, and a group has to beat the best
// group of nearly every deal. The deals keep each hexagon's number of names of each kind, which is
// what allows for how thickly it was surveyed.
//
// Luck also joins high hexagons into long chains, which as a whole can be stronger than a small
// spot that luck could never make, and a spot's neighbors can dilute it. So a group's cores are
// judged too, and are outlined in its place unless the whole passes and is as strong as they are.
import random
import ./counting { Count, Tally, count_at, is_mutual, lists_others_once }
import ./decks { Deck, adds_up_to }
import ./expectation { Expectation, certain_among, is_average, sum_at }
import ./shares { Share }
import ./sizing { Evidence }

const min_matches = 3

// If chance is all there is, the real map has one of the best 9 groups of 200 maps, or the best
// core, at most one time in 20.
const deals = 199
const max_better_deals = 8

// `cells` are positions in the list of cells. `expected` is the share that's expected of their
// names.
pub data Concentration { cells: List<Size>, tally: Tally, expected: Share }

// A share is high from one and a half times the expected one. A common element could never get
// there, so halfway from the expected share to all of the names is high too.
fn is_high_share(share: Share, expected: Share) -> Bool {
  claim result == is_high(share.numerator, share.denominator, expected)

  threshold = Share {
    numerator: min(3 * expected.numerator, expected.numerator + expected.denominator),
    denominator: 2 * expected.denominator,
  }

  share.is_at_least(threshold) and not expected.is_at_least(share)
}

// The same rule for claims, about so many matches in so many names.
pub spec fn is_high(matches: Int, names: Int, expected: Share) -> Bool {
  matches * expected.denominator > expected.numerator * names
    and (2 * matches * expected.denominator >= 3 * expected.numerator * names
      or 2 * matches * expected.denominator >= (expected.numerator + expected.denominator) * names)
}

pub spec fn which_are_high(shown: [Share], expected: [Share]) -> [Bool] {
  range_list(0, shown.size).map(
    cell => shown.get(cell) is some(share)
      and expected.get(cell) is some(usual)
      and is_high(share.numerator, share.denominator, usual)
  )
}

// Each cell after the first is a neighbor of an earlier one, so there's a path to it from the
// first.
pub spec fn is_connected(area: [Size], neighbors: [List<Size>]) -> Bool {
  every index in 1..area.size {
    any earlier in 0..index {
      neighbors.get(area[earlier]) is some(beside) and beside.has(area[index])
    }
  }
}

// Returns `start` and the waiting cells that can be reached from it, which then stop waiting.
fn take_group(start: Size, edit is_waiting: [Bool], neighbors: [List<Size>]) -> List<Size> {
  proved require start < is_waiting.size and is_waiting[start]

  claim result.size > 0 and result[0] == start
  claim result.all_distinct(cell => cell) and is_connected(result, neighbors)
  claim every cell in result { cell < is_waiting.size and (old is_waiting)[cell] }
  claim every cell in 0..is_waiting.size {
    is_waiting[cell] == ((old is_waiting)[cell] and not result.has(cell))
  }

  claim every cell in result {
    cell < neighbors.size and every neighbor in neighbors[cell] {
      neighbor < is_waiting.size and not is_waiting[neighbor]
    }
  }

  is_waiting[start] = false
  var group: List<Size> = [start], next = 0
  while next < group.size {
    // A cell stops waiting as it joins, so it can't join twice, and it joins beside a member.
    invariant group.all_distinct(cell => cell) and is_connected(group, neighbors)

    member = group[next]
    for side, neighbor in neighbors[member] {
      invariant every cell in group { cell < is_waiting.size and (old is_waiting)[cell] }
      invariant every cell in 0..is_waiting.size {
        is_waiting[cell] == ((old is_waiting)[cell] and not group.has(cell))
      }

      invariant every other in neighbors[member][..side] {
        other < is_waiting.size and not is_waiting[other]
      }

      if is_waiting[neighbor] {
        is_waiting[neighbor] = false
        group.push(neighbor)
      }
    }

    next += 1
  }

  group
}

// The area is connected, has only wanted cells, and lists each of them once.
pub spec fn is_area(area: [Size], is_wanted: [Bool], neighbors: [List<Size>]) -> Bool {
  area.size > 0
    and area.all_distinct(cell => cell)
    and is_connected(area, neighbors)
    and every cell in area {
      cell < is_wanted.size and cell < neighbors.size and is_wanted[cell]
    }
}

// A group is an area that leaves out no wanted neighbor.
pub spec fn is_group(group: [Size], is_wanted: [Bool], neighbors: [List<Size>]) -> Bool {
  is_area(group, is_wanted, neighbors) and every cell in group {
    every neighbor in neighbors[cell] {
      neighbor < is_wanted.size and group.has(neighbor) == is_wanted[neighbor]
    }
  }
}

// A core is one wanted cell, which comes first, alone or with all of its wanted neighbors.
pub spec fn is_core(core: [Size], is_wanted: [Bool], neighbors: [List<Size>]) -> Bool {
  is_area(core, is_wanted, neighbors)
    and (core.size == 1 or every cell, wanted in is_wanted {
      core.has(cell) == (cell == core[0] or (wanted and neighbors[core[0]].has(cell)))
    })
}

fn core_around(center: Size, is_wanted: [Bool], neighbors: [List<Size>]) -> List<Size> {
  proved require center < is_wanted.size and center < neighbors.size and is_wanted[center]
  proved require is_mutual(neighbors) and lists_others_once(neighbors)

  claim is_core(result, is_wanted, neighbors)

  [center] + neighbors[center].filter(other => is_wanted[other])
}

fn connected_groups(is_wanted: [Bool], neighbors: [List<Size>]) -> List<List<Size>> {
  proved require is_mutual(neighbors)

  claim every group in result { is_group(group, is_wanted, neighbors) }
  claim every cell in 0..is_wanted.size {
    result.count(group => group.has(cell)) == Int(is_wanted[cell])
  }

  var groups = List<List<Size>>(), is_waiting = copy is_wanted
  for start in 0..is_wanted.size {
    invariant every group in groups { is_group(group, is_wanted, neighbors) }
    invariant every cell in 0..is_wanted.size {
      groups.count(group => group.has(cell)) + Int(is_waiting[cell]) == Int(is_wanted[cell])
    }

    // No finished group is beside a waiting cell, so a later group can't touch an earlier one.
    invariant every cell in 0..is_wanted.size {
      if is_wanted[cell] and not is_waiting[cell] {
        cell < neighbors.size and every neighbor in neighbors[cell] {
          neighbor < is_wanted.size and not is_waiting[neighbor]
        }
      }
    }

    if is_waiting[start] { groups.push(take_group(start, edit is_waiting, neighbors)) }
  }

  groups
}

pub spec fn stands_out(area: Count, expected: Share) -> Bool {
  opaque

  // One name can't make a concentration, and nor can two.
  area.matches >= 3
    // Nor can a thick survey, of any kind: the element has a greater share there than is expected.
    and area.matches * expected.denominator > expected.numerator * area.names
    and is_high(area.matches, area.names, expected)
}

// A concentration is a whole group or a core of the cells that show a high share. Its tally is of
// the names that are really in it, and those alone make it one.
pub spec fn is_sound(
  found: Concentration,
  tallies: [Tally],
  expected: Expectation,
  is_wanted: [Bool],
  neighbors: [List<Size>],
) -> Bool {
  opaque

  (is_group(found.cells, is_wanted, neighbors) or is_core(found.cells, is_wanted, neighbors))
    and found.tally.count() == count_at(tallies, found.cells)
    and is_average(
      found.expected,
      sum_at(expected.sums, found.cells),
      found.tally.names,
      expected.units,
    )
    and stands_out(found.tally.count(), found.expected)
    and found.tally.matches - certain_among(expected.certain, found.cells) >= 3
}

// This judges the cells by their own names, and not by any that sparse ones borrowed. A kind
// that always has the element would match wherever it lay, so its names aren't evidence.
fn candidate(take cells: List<Size>, tallies: [Tally], expected: Expectation) -> Concentration? {
  claim if result is some(found) { stands_out(found.tally.count(), found.expected) }
  claim if result is some(found) {
    found.tally.matches - certain_among(expected.certain, cells) >= 3
  }

  tally = counting.total_at(tallies, cells)
  if tally.matches - expected.certain_at(cells) < min_matches { return none }

  usual = expected.share_at(tallies, cells)
  if is_high_share(Share.of(tally), usual) {
    Concentration { cells, tally, expected: usual }
  } else {
    none
  }
}

// The ways to outline one group: whole, or by its cores. It has only those with enough matches of
// their own.
data Candidates { whole: Concentration?, cores: List<Concentration> }

spec fn Candidates.is_sound(
  self,
  tallies: [Tally],
  expected: Expectation,
  is_wanted: [Bool],
  neighbors: [List<Size>],
) -> Bool {
  (if @whole is some(whole) { is_sound(whole, tallies, expected, is_wanted, neighbors) })
    and every core in @cores { is_sound(core, tallies, expected, is_wanted, neighbors) }
}

fn Candidates.new(
  group: [Size],
  tallies: [Tally],
  expected: Expectation,
  is_wanted: [Bool],
  neighbors: [List<Size>],
) -> Candidates {
  proved require is_group(group, is_wanted, neighbors)
  proved require is_mutual(neighbors) and lists_others_once(neighbors)

  claim result.is_sound(tallies, expected, is_wanted, neighbors)

  var cores = List<Concentration>()
  for cell in group {
    if candidate([cell], tallies, expected) is some(core) { cores.push(core) }
    around = core_around(cell, is_wanted, neighbors)
    if candidate(around, tallies, expected) is some(core) { cores.push(core) }
  }

  Candidates { whole: candidate(group, tallies, expected), cores }
}

fn candidates_by_group(
  tallies: [Tally],
  expected: Expectation,
  neighbors: [List<Size>],
  evidence: Evidence,
) -> List<Candidates> {
  proved require is_mutual(neighbors) and lists_others_once(neighbors)

  claim if shares.estimate_all(tallies, neighbors, evidence) returns shown {
    every candidates in result {
      candidates.is_sound(tallies, expected, which_are_high(shown, expected.shares), neighbors)
    }
  }

  shown = shares.estimate_all(tallies, neighbors, evidence)
  is_wanted = List.filled_by(shown.size, cell => is_high_share(shown[cell], expected.shares[cell]))
  prove is_wanted == which_are_high(shown, expected.shares)
  connected_groups(is_wanted, neighbors)
    .map(group => Candidates(group, tallies, expected, is_wanted, neighbors))
}

// The logarithm of the probability of these matches, given their own share.
fn log_likelihood(matches: Int, names: Int) -> F64 {
  var sum = 0.0
  for count in [matches, names - matches] {
    if count > 0 { sum += F64(count) * (F64(count) / F64(names)).ln() }
  }

  sum
}

// The strength of an area whose expected share is the survey's.
fn strength_against_survey(area: Tally, survey: Tally) -> F64 {
  log_likelihood(area.matches, area.names)
    + log_likelihood(survey.matches - area.matches, survey.names - area.names)
    - log_likelihood(survey.matches, survey.names)
}

// One count's part in a strength.
fn surprise(count: Int, expected: F64) -> F64 {
  if count == 0 { 0.0 } else { F64(count) * (F64(count) / expected).ln() }
}

// The strength of an area with any expected share.
fn strength_against_expected(area: Tally, expected: Share, survey: Tally) -> F64 {
  matches_outside = survey.matches - area.matches
  names_outside = survey.names - area.names
  matches = F64(area.names) * expected.fraction()
  others = F64(area.names) - matches
  inside = surprise(area.matches, matches) + surprise(area.names - area.matches, others)
  outside = surprise(matches_outside, F64(survey.matches) - matches)
    + surprise(names_outside - matches_outside, F64(survey.names - survey.matches) - others)
  inside + outside
}

// Kulldorff's scan statistic: how much better the names are explained by one share inside the area
// and another outside it, than by the expected shares.
//
// Where the survey's share is expected, the two formulas are equal on paper, but round differently.
// Areas with different counts can be exactly as strong, and then rounding picks the one to outline.
// So using the second formula everywhere would change some maps, as concentrations.tests shows.
fn strength(area: Tally, expected: Share, survey: Tally) -> F64 {
  overall = Share.of(survey)
  if expected.is_at_least(overall) and overall.is_at_least(expected) {
    strength_against_survey(area, survey)
  } else {
    strength_against_expected(area, expected, survey)
  }
}

fn Concentration.strength(self, survey: Tally) -> F64 { strength(@tally, @expected, survey) }

// The strengths that a whole group and a core have to exceed.
data Bar { whole: F64, core: F64 }

// The seed is fixed, so a survey always gets the same map.
fn strength_of_chance(
  tallies: [Tally],
  take by_kind: List<Deck>,
  expected: Expectation,
  neighbors: [List<Size>],
  evidence: Evidence,
) -> Bar {
  proved require is_mutual(neighbors) and lists_others_once(neighbors)
  proved require adds_up_to(by_kind, tallies)

  survey = counting.total(tallies)
  var rng = random.new(1), strongest = List<F64>(), best_core = 0.0
  for _ in 0..deals {
    var best = 0.0
    dealt = decks.deal(tallies, edit by_kind, edit rng)
    for candidates in candidates_by_group(dealt, expected, neighbors, evidence) {
      if candidates.whole is some(whole) { best = max(best, whole.strength(survey)) }
      for core in candidates.cores { best_core = max(best_core, core.strength(survey)) }
    }

    strongest.push(best)
  }

  strongest.sort_by(best => -best)
  Bar { whole: strongest[max_better_deals], core: best_core }
}

// The whole group if it beats chance and no core that does is stronger. Otherwise the cores that
// do, best first, which may overlap.
fn Candidates.passing(self, bar: Bar, survey: Tally) -> List<Concentration> {
  claim every found in result { @whole == found or @cores.has(found) }

  var cores = @cores.filter(core => core.strength(survey) > bar.core)
  if @whole is some(whole) {
    own = whole.strength(survey)
    if own > bar.whole and cores.all(core => core.strength(survey) <= own) { return [whole] }
  }

  // Cells are listed from north to south and west to east, so their positions settle a last tie.
  cores.sort_by(core => (-core.strength(survey), core.cells.size, core.cells.sorted()))
  cores
}

// The later area neither overlaps nor touches the earlier.
pub spec fn are_apart(earlier: [Size], later: [Size], neighbors: [List<Size>]) -> Bool {
  every cell in later {
    cell < neighbors.size
      and not earlier.has(cell)
      and every other in neighbors[cell] { not earlier.has(other) }
  }
}

pub spec fn all_apart(found: [Concentration], neighbors: [List<Size>]) -> Bool {
  every later in 0..found.size {
    every earlier in 0..later {
      are_apart(found[earlier].cells, found[later].cells, neighbors)
    }
  }
}

// Skips each one that overlaps or touches one that was kept before it.
fn keep_apart(ranked: [Concentration], neighbors: [List<Size>]) -> List<Concentration> {
  claim every found in result { ranked.has(found) }
  claim all_apart(result, neighbors)

  var kept = List<Concentration>(), taken = Set<Size>()
  for found in ranked {
    // One that's clear of the taken cells is therefore apart from all that were kept.
    invariant every each in kept {
      every cell in each.cells { taken.has(cell) }
    }

    if found.cells.any(cell => taken.has(cell) or neighbors[cell].any(other => taken.has(other))) {
      continue
    }

    taken.extend(found.cells)
    kept.push(found)
  }

  kept
}

// Returns the strongest first.
pub fn find(
  tallies: [Tally],
  take by_kind: List<Deck>,
  expected: Expectation,
  neighbors: [List<Size>],
  evidence: Evidence,
) -> List<Concentration> {
  proved require is_mutual(neighbors) and lists_others_once(neighbors)
  proved require adds_up_to(by_kind, tallies)

  claim if shares.estimate_all(tallies, neighbors, evidence) returns shown {
    every found in result {
      is_sound(found, tallies, expected, which_are_high(shown, expected.shares), neighbors)
    }
  }

  claim all_apart(result, neighbors)

  by_group = candidates_by_group(tallies, expected, neighbors, evidence)
  if by_group.all(candidates => candidates.whole is none and candidates.cores.is_empty()) {
    return []
  }

  survey = counting.total(tallies)
  bar = strength_of_chance(tallies, by_kind, expected, neighbors, evidence)
  var passing = by_group.flat_map(candidates => candidates.passing(bar, survey))
  passing.sort_by(found => -found.strength(survey))
  keep_apart(passing, neighbors)
}
