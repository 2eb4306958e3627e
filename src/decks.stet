// Sorts a survey's names into a deck for each kind.
import ./counting { Cell, Tally }
import ./hexagons { Hexagon, Width }
import ./survey { Place }

// One kind's names, each as the position of its cell, and how many of them have some element.
pub data Deck { homes: List<Size>, matches: Size }

pub fn Deck.tally(self) -> Tally { Tally { names: @homes.size, matches: @matches } }

// Returns a deck for each kind, with no matches yet. Each is in the order of the cells, so that the
// order of the places makes no difference.
pub fn gather(places: [Place], cells: [Cell], width: Width) -> List<Deck> {
  positions = counting.find_positions(cells)
  var decks = List<Deck>()
  for place in places {
    decks.grow_to(place.kind + 1, Deck { homes: [], matches: 0 })
    decks[place.kind].homes.push(positions[hexagons.containing(place.point, width)])
  }

  for edit deck in decks { deck.homes.sort_by_int(home => home) }
  decks
}

// `is_match` says of each place whether its name has the element.
pub fn with_matches(take decks: List<Deck>, places: [Place], is_match: [Bool]) -> List<Deck> {
  for index, place in places {
    if is_match[index] { decks[place.kind].matches += 1 }
  }

  decks
}
