type Names = Int where 1 <= it <= 2000

// One hexagon has a name of each kind, and another has all the rest.
test "an expected share is never above the exact one, nor a billionth below it" (
  sizes: [Names; 3],
  drawn: [Names; 3],
) {
  by_kind = List.filled_by(3, kind => Deck {
    homes: [0] + List<Size>.filled(sizes[kind], 1),
    matches: drawn[kind] % (sizes[kind] + 2),
  })

  matches = by_kind.sum(deck => deck.matches)
  here = by_kind.count(deck => deck.matches > 0)
  tallies = [
    Tally { names: 3, matches: here },
    Tally { names: sizes.sum(), matches: matches - here },
  ]
  expected = Expectation(by_kind, tallies, [[], []], 2)

  pieces = (sizes[0] + 1) * (sizes[1] + 1) * (sizes[2] + 1)
  exact = Share {
    numerator: by_kind.sum(deck => pieces / deck.homes.size * deck.matches),
    denominator: 3 * pieces,
  }

  for share in [expected.shares[0], expected.share_at(tallies, [0])] {
    expect exact.is_at_least(share) and exact.fraction() - share.fraction() < 1e-9
  }
}

test "the largest evidence, in a large survey, is topped up exactly for one kind" {
  tallies = [Tally { names: 1, matches: 1 }, Tally { names: 2_999_999, matches: 999_999 }]
  deck = Deck { homes: [0] + List<Size>.filled(2_999_999, 1), matches: 1_000_000 }
  for share in Expectation([deck], tallies, [[1], [0]], 1_000_000).shares {
    expect 3 * share.numerator == share.denominator
  }
}
