// Sorts a survey's names into a deck for each kind, so that an element can be dealt out within it.
import random
import ./counting { Cell, Tally }
import ./hexagons { Width }
import ./survey { Place }

// One kind's names, each as the position of its cell, and how many of them have some element.
pub data Deck { homes: List<Size>, matches: Size }

pub fn Deck.tally(self) -> Tally { Tally { names: @homes.size, matches: @matches } }

pub spec fn Deck.names_in(self, cell: Int) -> Int { @homes.count(home => home == cell) }

// There's a deck for each place's kind, and it lists the cell of each place of that kind.
pub spec fn lists_homes(decks: [Deck], places: [Place], cells: [Cell], width: Width) -> Bool {
  (every place in places { place.kind < decks.size }) and every kind, deck in decks {
    deck.homes.size == places.count(place => place.kind == kind) and every home, cell in cells {
      deck.names_in(home) == places.count(
        place => place.kind == kind and hexagons.containing(place.point, width) == cell.hexagon
      )
    }
  }
}

// Returns a deck for each kind, with no matches yet. Each is in the order of the cells, so that the
// order of the places makes no difference.
pub fn gather(places: [Place], cells: [Cell], width: Width) -> List<Deck> {
  proved require cells.all_distinct(cell => cell.hexagon)

  claim lists_homes(result, places, cells, width)
  claim every deck in result { deck.matches == 0 }

  positions = counting.find_positions(cells)
  var decks = List<Deck>()
  for done, place in places {
    invariant lists_homes(decks, places[..done], cells, width)

    decks.grow_to(place.kind + 1, Deck { homes: [], matches: 0 })
    decks[place.kind].homes.push(positions[hexagons.containing(place.point, width)])
  }

  for edit deck in decks { deck.homes.sort_by_int(home => home) }
  decks
}

// `is_match` says of each place whether its name has the element.
pub fn with_matches(take decks: List<Deck>, places: [Place], is_match: [Bool]) -> List<Deck> {
  claim result.size == decks.size
  claim every kind, deck in result {
    deck.homes == decks[kind].homes
      and deck.matches
        == decks[kind].matches + range_list(0, places.size)
          .count(index => is_match.get(index) == true and places.get(index)?.kind == kind)
  }

  for index, place in places {
    if is_match[index] { decks[place.kind].matches += 1 }
  }

  decks
}

// Between them, the decks have each cell's names, and the survey's matches.
pub spec fn adds_up_to(decks: [Deck], tallies: [Tally]) -> Bool {
  decks.sum(deck => deck.matches) == tallies.sum(tally => tally.matches)
    and every cell, tally in tallies { decks.sum(deck => deck.names_in(cell)) == tally.names }
}

// The deck has the same names and matches as before.
spec fn Deck.is_shuffle_of(self, before: Deck) -> Bool {
  is_permutation(@homes, before.homes) and @matches == before.matches
}

// Shuffles as many names to the top as there are matches, and gives each of them one.
fn Deck.deal(edit self, edit dealt: [Tally], edit rng: random.Rng) {
  claim @is_shuffle_of(old self)
  claim every cell, tally in dealt { tally.names == (old dealt)[cell].names }
  claim dealt.sum(tally => tally.matches) == (old dealt).sum(tally => tally.matches) + @matches

  // One loop that did both would wait longer for memory.
  for index in 0..@matches { @homes.swap(index, index + rng.below(@homes.size - index)) }
  for home in @homes[..@matches] { dealt[home].matches += 1 }
}

// Gives each kind's matches to names of that kind, at random.
pub fn deal(tallies: [Tally], edit decks: [Deck], edit rng: random.Rng) -> List<Tally> {
  proved require adds_up_to(decks, tallies)

  claim every kind, deck in decks { deck.is_shuffle_of((old decks)[kind]) }
  claim adds_up_to(decks, tallies)

  // A deal is surveyed exactly as thickly as the real map, and has as many matches.
  claim result.size == tallies.size
  claim every cell, tally in tallies { result[cell].names == tally.names }
  claim result.sum(tally => tally.matches) == tallies.sum(tally => tally.matches)

  var dealt = tallies.map(tally => Tally { names: tally.names, matches: 0 })
  for kind in 0..decks.size {
    invariant dealt.sum(tally => tally.matches) == (old decks)[..kind].sum(deck => deck.matches)

    decks[kind].deal(edit dealt, edit rng)
  }

  dealt
}
