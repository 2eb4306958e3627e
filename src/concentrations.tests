import ./counting { Cell }
import ./hexagons { Hexagon }

const side = 10

// Usually ten rows of ten hexagons, in which the one at position 34 is in row 3.
fn grid(across: Size = side) -> List<List<Size>> {
  counting.find_neighbors(List.filled_by(across * across, index => Cell {
    hexagon: Hexagon { row: index / across, column: 2 * (index % across) + index / across % 2 },
    names: 1,
  }))
}

fn tally(matches: Size, names: Size) -> Tally { Tally { names, matches } }

// The names as a single kind.
fn pooled(tallies: [Tally]) -> List<Deck> {
  var homes = List<Size>()
  for cell, each in tallies { homes.grow_by(each.names, cell) }
  [Deck { homes, matches: counting.total(tallies).matches }]
}

fn find_pooled(
  tallies: [Tally],
  neighbors: [List<Size>],
  evidence: Evidence,
) -> List<Concentration> {
  by_kind = pooled(tallies)
  find(tallies, by_kind, Expectation(by_kind, tallies, neighbors, evidence), neighbors, evidence)
}

fn pooled_strength(group: Tally, survey: Tally) -> F64 { strength(group, Share.of(survey), survey) }

// The cells of each concentration, in a grid that has `usual` everywhere but at these positions.
fn found_in(usual: Tally, changes: [(Size, Tally)]) -> List<List<Size>> {
  var tallies = List.filled(side * side, usual)
  for (position, changed) in changes { tallies[position] = changed }
  find_pooled(tallies, grid(), 30).map(found => found.cells.sorted())
}

test "hexagons that touch are one concentration, and the strongest comes first" {
  high = tally(20, 40)
  expect found_in(tally(2, 40), [(11, high), (66, high), (67, high), (77, high)])
    == [[66, 67, 77], [11]]
}

test "one name isn't a concentration, however rare the element or empty its hexagon" {
  expect found_in(tally(0, 40), [(44, tally(1, each(1, 2, 30)))]).is_empty()
  expect found_in(tally(0, 1), [(44, tally(1, 1))]).is_empty()
}

test "a few names of a rare element are a concentration if they're together" {
  expect found_in(tally(0, 40), [(44, tally(3, 40))]) == [[44]]
}

test "two spots in one group are outlined apart, unless they touch" {
  (usual, link, weaker, strong) = (tally(2, 40), tally(36, 300), tally(35, 40), tally(40, 40))
  expect found_in(usual, [(42, weaker), (43, link), (44, link), (45, strong)]) == [[45], [42]]
  expect found_in(usual, [(43, link), (44, weaker), (45, strong), (46, link)]) == [[45]]
}

test "a tie goes to the core with fewer hexagons, and then to the one that's read first" {
  // The hexagon with no matches is high by what it borrows, and spoils any core that has it.
  (spoiler, elsewhere) = (tally(0, 300), tally(100, 10_000))
  (half, full) = (tally(10, 10), tally(20, 20))
  by_size =
    find_pooled([half, half, full, spoiler, elsewhere], [[1], [0, 2, 3], [1, 3], [1, 2], []], 1000)
  expect by_size.map(found => found.cells) == [[2], [0]]

  by_order = find_pooled([full, spoiler, full, elsewhere], [[2, 1], [2, 0], [1, 0], []], 1000)
  expect by_order.map(found => found.cells) == [[0]]
}

test "a thickly surveyed district with the usual share isn't a concentration" {
  expect found_in(tally(4, 40), [(44, tally(400, 4000)), (45, tally(500, 5000))]).is_empty()
}

test "a thinly surveyed district is one, though it has fewer matches than the rest" {
  thin = tally(8, 10)
  expect found_in(tally(10, 100), [(44, thin), (45, thin), (54, thin)]) == [[44, 45, 54]]
}

test "a sparse hexagon doesn't cut a concentration in two" {
  high = tally(30, 40)
  expect found_in(tally(2, 40), [(43, high), (44, tally(0, 1)), (45, high)]) == [[43, 44, 45]]
}

test "a common element can have a concentration, but not one that's in every name or none" {
  expect found_in(tally(28, 40), [(44, tally(40, 40)), (45, tally(40, 40))]) == [[44, 45]]
  expect found_in(tally(each(0, 40), 40), []).is_empty()
}

// Each of the names has the element by chance.
fn scattered(names: Size, share: F64, edit rng: random.Rng) -> Tally {
  var matches = 0
  for _ in 0..names {
    if rng.chance(share) { matches += 1 }
  }

  tally(matches, names)
}

// One match makes a hexagon high here, so chance alone joins them into long chains.
test "one hexagon with 40 times a rare element's share is found in a large survey" {
  var rng = random.new(1)
  var tallies = List.filled_by(36 * 36, _ => scattered(46, 0.011, edit rng))
  tallies[666] = tally(24, 52)
  expect find_pooled(tallies, grid(36), 30).any(found => found.cells.has(666))
}

test "a spot of three hexagons isn't buried in such a chain" {
  set_time_limit(120s)
  neighbors = grid(36)
  spot: List<Size> = [666, 667, 702]
  var rng = random.new(1)
  for _ in 0..20 {
    tallies = List.filled_by(
      36 * 36,
      cell => scattered(46, if spot.has(cell) { 0.4 } else { 0.01 }, edit rng),
    )
    strongest = find_pooled(tallies, neighbors, 30)[0].cells
    expect spot.all(cell => strongest.has(cell)) and strongest.size <= 7
  }
}

// By Chernoff's bound, chance gives so many matches, where `usual` are expected, less than once in
// 10^15 tries.
fn is_beyond_chance(matches: Int, usual: F64) -> Bool {
  F64(matches) > usual and F64(matches) * (F64(matches) / usual).ln() - F64(matches) + usual > 35.0
}

test "a spot that chance can't explain is found, whatever the survey's size and share" (seed: u32) {
  set_time_limit(120s)
  var rng = random.new(seed)
  across = rng.between(10, 36)
  neighbors = grid(across)
  share = 0.002 * 50.0.pow(rng.float())  // From 0.2% to 10%.
  var tallies = neighbors.map(_ => scattered(rng.between(15, 65), share, edit rng))

  // The spot is one hexagon, or it and those around it.
  center = rng.below(tallies.size)
  var spot: List<Size> = [center], matches = 1
  if rng.chance(0.5) { spot.extend(neighbors[center]) }
  while not is_beyond_chance(matches * spot.size, share * F64(40 * spot.size)) { matches += 1 }
  for cell in spot { tallies[cell] = tally(matches, 40) }

  expect find_pooled(tallies, neighbors, 30).any(found => spot.all(cell => found.cells.has(cell)))
}

test "a plain spot is outlined at no less than its own strength, whatever is around it" (
  seed: u32,
) {
  set_time_limit(120s)
  var rng = random.new(seed)
  neighbors = grid()
  share = 0.005 * 60.0.pow(rng.float())  // From 0.5% to 30%.
  var tallies = neighbors.map(_ => scattered(rng.between(1, 65), share, edit rng))
  center = rng.below(tallies.size)
  for cell in neighbors[center] {
    if rng.chance(0.5) { tallies[cell] = tally(0, rng.between(1, 29)) }
  }

  var matches = 1
  while not is_beyond_chance(matches, share * 100.0) { matches += 1 }
  tallies[center] = tally(matches, 100)

  survey = counting.total(tallies)
  expect find_pooled(tallies, neighbors, 30).any(
    found => found.cells.has(center)
      and found.strength(survey) >= pooled_strength(tallies[center], survey)
  )
}

test "an element that's scattered by chance is outlined on about one map in 20" {
  set_time_limit(120s)
  neighbors = grid()
  var rng = random.new(7), outlined = 0
  for map in 0..200 {
    share = [0.01, 0.05, 0.2, 0.5][map % 4]
    var tallies = List<Tally>()
    for cell in 0..side * side {
      names = 1 + rng.below(if cell < 30 { 100 } else { 30 })
      tallies.push(scattered(names, share, edit rng))
    }

    if not find_pooled(tallies, neighbors, 30).is_empty() { outlined += 1 }
  }

  // 10 are expected, and this is within 2.5 standard deviations of that.
  expect 3 <= outlined <= 17
}

test "a town is outlined no more often than chance allows, however thickly it was surveyed" {
  set_time_limit(120s)
  neighbors = grid()
  var rng = random.new(11), outlined = 0
  for _ in 0..100 {
    var tallies = List<Tally>()
    for cell in 0..side * side {
      names = if cell is 44 | 45 | 54 { 3000 } else { 1 + rng.below(40) }
      tallies.push(scattered(names, 0.003, edit rng))
    }

    if not find_pooled(tallies, neighbors, 30).is_empty() { outlined += 1 }
  }

  // At most 5 are expected, and this is within 2.5 standard deviations of that.
  expect outlined <= 10
}

// Takes each kind's tally in each cell.
fn find_by_kind(kinds: [List<Tally>], neighbors: [List<Size>]) -> List<Concentration> {
  by_kind = kinds.flat_map(kind => pooled(kind))
  tallies = List.filled_by(neighbors.size, cell => counting.total(kinds.map(kind => kind[cell])))
  find(tallies, by_kind, Expectation(by_kind, tallies, neighbors, 30), neighbors, 30)
}

// Townlands are recorded everywhere, but fields only in the first third of the grid.
fn county(spot: [Size], edit rng: random.Rng) -> List<List<Tally>> {
  townlands = List.filled_by(side * side, _ => scattered(rng.between(10, 50), 0.1, edit rng))
  fields = List.filled_by(side * side, cell => {
    names = if cell < 33 { rng.between(400, 800) } else { 0 }
    scattered(names, if spot.has(cell) { 0.03 } else { 0.01 }, edit rng)
  })

  [townlands, fields]
}

test "with no pattern within a kind, about one map in 20 is outlined, though fields are patchy" {
  set_time_limit(120s)
  neighbors = grid()
  var rng = random.new(5), outlined = 0
  for _ in 0..200 {
    if not find_by_kind(county([], edit rng), neighbors).is_empty() { outlined += 1 }
  }

  // At most 10 are expected, and this is within 2.5 standard deviations of that.
  expect outlined <= 17
}

test "nor are more outlined, whatever the kinds' sizes, shares and districts" {
  set_time_limit(120s)
  neighbors = grid(6)
  var rng = random.new(13), outlined = 0
  for _ in 0..400 {
    var kinds: List<List<Tally>> = [neighbors.map(_ => scattered(1, 0.1, edit rng))]
    for _ in 0..rng.between(1, 8) {
      share = [0.0, 0.01, 0.1, 0.4, 0.9, 1.0][rng.below(6)]
      (first, reach, most) = (rng.below(36), rng.between(1, 36), [2, 20, 100][rng.below(3)])
      kinds.push(List.filled_by(36, cell => {
        scattered(if first <= cell < first + reach { rng.below(most) } else { 0 }, share, edit rng)
      }))
    }

    if not find_by_kind(kinds, neighbors).is_empty() { outlined += 1 }
  }

  // At most 20 are expected, and this is within 2.5 standard deviations of that.
  expect outlined <= 30
}

test "a threefold spot among the fields is found, though the townlands' share is higher still" {
  set_time_limit(120s)
  neighbors = grid()
  spot: List<Size> = neighbors[15] + [15]
  var rng = random.new(5)
  for _ in 0..20 {
    expect find_by_kind(county(spot, edit rng), neighbors)[0].cells.any(cell => spot.has(cell))
  }
}

// The fields' two matches often fall beside the chapels, which would then have made a candidate.
test "a kind that always has the element isn't among the three matches in a deal either" {
  apart: List<List<Size>> = [[], []]
  by_kind = pooled([tally(5, 5), tally(0, 0)]) + pooled([tally(0, 2), tally(2, 4)])
  tallies = [tally(5, 7), tally(2, 4)]
  expected = Expectation(by_kind, tallies, apart, 2)
  bar = strength_of_chance(tallies, by_kind, expected, apart, 2)
  expect bar.whole == 0.0 and bar.core == 0.0
}

test "a deal gives every name the same chance, wherever the real matches are" {
  tallies = [tally(5, 5), tally(0, 45), tally(5, 950)]
  var rng = random.new(3), totals = [0, 0, 0]
  for _ in 0..2000 {
    var by_kind = pooled(tallies)
    for cell, dealt in decks.deal(tallies, edit by_kind, edit rng) { totals[cell] += dealt.matches }
  }

  // Each name should get 20 matches, and this allows 3 standard deviations.
  expect (totals[0] - 100).abs() <= 30 and (totals[1] - 900).abs() <= 88
}

test "the bar is the least that beats 191 of 199 deals, or for a core all of them" (seed: u32) {
  var rng = random.new(seed)
  evidence = 2 + rng.below(30)
  tallies = List.filled_by(6, _ => {
    names = 1 + rng.below(40)
    tally(rng.below(names / 2 + 1), names)
  })

  in_a_row: List<List<Size>> = [[1], [0, 2], [1, 3], [2, 4], [3, 5], [4]]
  var by_kind = pooled(tallies)
  expected = Expectation(by_kind, tallies, in_a_row, evidence)
  var dealer = random.new(1)
  var best = List<F64>()
  var cores: List<F64> = [0.0]
  survey = counting.total(tallies)
  for _ in 0..199 {
    dealt = decks.deal(tallies, edit by_kind, edit dealer)
    groups = candidates_by_group(dealt, expected, in_a_row, evidence)
    cores.append(groups.flat_map(group => group.cores.map(core => core.strength(survey))))
    strengths = groups.filter_map(group => group.whole.map(whole => whole.strength(survey)))
    best.push(strengths.max_by(each => each) else 0.0)
  }

  bar = strength_of_chance(tallies, pooled(tallies), expected, in_a_row, evidence)
  expect best.count(each => each < bar.whole) < 191 <= best.count(each => each <= bar.whole)
  expect cores.max_by(each => each) == bar.core
}

// All of the matches fall in one of the two hexagons in 2 of 20 deals, or in 2 of 252.
test "a group that only ties with chance isn't outlined" {
  apart: List<List<Size>> = [[], []]
  expect find_pooled([tally(3, 3), tally(0, 3)], apart, 2).is_empty()
  expect find_pooled([tally(5, 5), tally(0, 5)], apart, 2).map(found => found.cells) == [[0]]
}

// The expected values are half of the G statistic for each table of counts.
test "a group's strength is its log likelihood ratio" {
  expect pooled_strength(tally(20, 40), tally(50, 1000)).to_fixed(3) == "37.291"
  expect pooled_strength(tally(5, 5), tally(5, 10)).to_fixed(3) == "6.931"
  expect pooled_strength(tally(40, 800), tally(50, 1000)).abs() < 1e-9
}

// 12 ln(12 / 2.4) + 48 ln(48 / 57.6) inside, and 96 ln(96 / 105.6) + 304 ln(304 / 294.4) outside.
test "strength compares four counts with those that are expected" {
  expect strength(tally(12, 60), Share { numerator: 4, denominator: 100 }, tally(108, 460))
      .to_fixed(3)
    == "11.167"

  // Counts of 0 add nothing, which leaves 5 ln(5 / 2.5) + 15 ln(15 / 12.5).
  expect strength(tally(5, 5), Share { numerator: 1, denominator: 2 }, tally(5, 20)).to_fixed(3)
    == "6.201"
}

// Each survey has 44 matches in 92 names. In both, the first hexagon is exactly as strong alone as
// with the second, which is high by what it borrows.
test "rounding settles a tie between a group and its core, and the other formula would reverse it" {
  survey = tally(44, 92)
  neighbors: List<List<Size>> = [[1], [0], []]
  for (core, second, rest, outlined) in [
    (tally(36, 36), tally(7, 13), tally(1, 43), tally(43, 49)),
    (tally(32, 32), tally(10, 18), tally(2, 42), tally(32, 32)),
  ] {
    whole = counting.total([core, second])
    expect (pooled_strength(core, survey) - pooled_strength(whole, survey)).abs() < 1e-12
    expect find_pooled([core, second, rest], neighbors, 30).map(found => found.tally) == [outlined]

    other_prefers_core = strength_against_expected(core, Share.of(survey), survey)
      > strength_against_expected(whole, Share.of(survey), survey)
    expect other_prefers_core == (outlined == whole)
  }
}

// The strength of the group's best core, or else 0.
fn core_strength(group: [Size], tallies: [Tally], neighbors: [List<Size>], survey: Tally) -> F64 {
  is_wanted = List.filled_by(tallies.size, cell => group.has(cell))
  sums = tallies.map(each => i128(each.names) * survey.matches)
  expected = Expectation { units: survey.names, sums, shares: [], certain: tallies.map(_ => 0) }
  cores = Candidates(group, tallies, expected, is_wanted, neighbors).cores
  cores.map(core => core.strength(survey)).max_by(each => each) else 0.0
}

test "a core is a hexagon or its part of the group, and needs enough matches of its own" {
  in_a_row: List<List<Size>> = [[1], [0, 2], [1, 3], [2, 4], [3]]
  survey = tally(100, 10_000)
  even = List.filled(5, tally(4, 40))
  expect core_strength([0, 1, 2, 3, 4], even, in_a_row, survey)
    == pooled_strength(tally(12, 120), survey)
  expect core_strength([1, 2], even, in_a_row, survey) == pooled_strength(tally(8, 80), survey)

  peak = [1, 1, 20, 1, 1].map(matches => tally(matches, 40))
  expect core_strength([0, 1, 2, 3, 4], peak, in_a_row, survey)
    == pooled_strength(tally(20, 40), survey)

  // Neither a lone name nor a share that's unusually low makes a core.
  weak = [tally(1, 1), tally(0, 29), tally(3, 2000), tally(0, 29), tally(2, 2)]
  expect core_strength([0, 1, 2, 3, 4], weak, in_a_row, survey) == 0.0
}

test "the groups are the connected parts of the high cells" (seed: u32) {
  var rng = random.new(seed)
  neighbors = grid()
  is_high = List.filled_by(side * side, _ => rng.chance(0.4))
  groups = connected_groups(is_high, neighbors)
  for cell, is_wanted in is_high {
    expect groups.sum(group => group.count(each => each == cell)) == if is_wanted { 1 } else { 0 }
  }

  for group in groups {
    for index, cell in group {
      expect index == 0 or group[..index].any(earlier => neighbors[cell].has(earlier))
      expect neighbors[cell].all(neighbor => group.has(neighbor) == is_high[neighbor])
    }
  }
}
