// Sorts a survey's names into a deck for each kind, so that an element can be dealt out within it.
import random
import ./counting { Cell, Tally }
import ./hexagons { Hexagon, Width }
import ./survey { Place }

// One kind's names, each as the position of its cell, and how many of them have some element.
pub data Deck { homes: List<Size>, matches: Size }

pub fn Deck.tally(self) -> Tally { Tally { names: @homes.size, matches: @matches } }

// Returns a deck for each kind, with no matches yet. Each is in the order of the cells, so that the
// order of the places makes no difference.
pub fn gather(places: [Place], cells: [Cell], width: Width) -> List<Deck> {
  positions = counting.find_positions(cells)
  var decks = List<Deck>()
  for place in places {
    decks.grow_to(place.kind + 1, Deck { homes: [], matches: 0 })
    decks[place.kind].homes.push(positions[hexagons.containing(place.point, width)])
  }

  for edit deck in decks { deck.homes.sort_by_int(home => home) }
  decks
}

// `is_match` says of each place whether its name has the element.
pub fn with_matches(take decks: List<Deck>, places: [Place], is_match: [Bool]) -> List<Deck> {
  for index, place in places {
    if is_match[index] { decks[place.kind].matches += 1 }
  }

  decks
}

// Between them, the decks have each cell's names, and the survey's matches.
pub spec fn adds_up_to(decks: [Deck], tallies: [Tally]) -> Bool {
  decks.sum(deck => deck.matches) == tallies.sum(tally => tally.matches)
    and every cell, tally in tallies { decks.sum(deck => deck.homes.count_of(cell)) == tally.names }
}

// Gives each kind's matches to names of that kind, at random.
pub fn deal(tallies: [Tally], edit decks: [Deck], edit rng: random.Rng) -> List<Tally> {
  proved require adds_up_to(decks, tallies)

  claim every kind, deck in decks {
    is_permutation(deck.homes, (old decks)[kind].homes)
      and deck.matches == (old decks)[kind].matches
  }

  // A deal is surveyed exactly as thickly as the real map, and has as many matches.
  claim result.size == tallies.size
  claim every cell, tally in tallies { result[cell].names == tally.names }
  claim result.sum(tally => tally.matches) == tallies.sum(tally => tally.matches)

  var dealt = tallies.map(tally => Tally { names: tally.names, matches: 0 })
  for edit deck in decks {
    for index in 0..deck.matches {
      deck.homes.swap(index, index + rng.below(deck.homes.size - index))
      dealt[deck.homes[index]].matches += 1
    }
  }

  dealt
}
