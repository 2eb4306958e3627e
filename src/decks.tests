test "a deal keeps each kind's matches among its own names, and gives each the same chance" {
  // The first two hexagons share a kind with 2 matches, and the last two share one with 30.
  tallies = [
    Tally { names: 5, matches: 2 },
    Tally { names: 25, matches: 10 },
    Tally { names: 30, matches: 20 },
  ]
  var rng = random.new(3), totals = [0, 0, 0]
  for _ in 0..2000 {
    var decks = [
      Deck { homes: List<Size>.filled(5, 0) + List<Size>.filled(15, 1), matches: 2 },
      Deck { homes: List<Size>.filled(10, 1) + List<Size>.filled(30, 2), matches: 30 },
    ]
    dealt = deal(tallies, edit decks, edit rng)
    expect dealt[0].matches <= 2 and dealt[2].matches >= 20
    for cell, tally in dealt { totals[cell] += tally.matches }
  }

  // This allows 3 standard deviations.
  expect (totals[0] - 1000).abs() <= 80 and (totals[2] - 45_000).abs() <= 161
}
