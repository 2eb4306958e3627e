// Adding up the decks, kind by kind, adds up the places. The other lemmas about kinds rest on this.
import ../atlas_specs { is_tallied }
import ../census { Census, count_kind }
import ../counting { Cell, Tally }
import ../decks { Deck, adds_up_to, lists_homes }
import ../elements { Element }
import ../hexagons { Width }
import ../survey { Place }
import ./true_shares { all_tallies_add_up }

// Each deck has its kind's names and matches.
pub spec fn are_decks_of(
  by_kind: [Deck],
  places: [Place],
  element: Element,
  cells: [Cell],
  width: Width,
) -> Bool {
  lists_homes(by_kind, places, cells, width)
    and every kind, deck in by_kind { deck.matches == count_kind(places, element, kind).matches }
}

// A sum over the decks is one over the places, if each deck's term is one over its own places.
pub proof fn sum_by_kind(
  places: [Place],
  by_kind: [Deck],
  term: fn(Deck) -> Int,
  is_counted: fn(Place) -> Bool,
  weight: fn(Int) -> Int,
) {
  require every kind, deck in by_kind {
    term(deck) == places.count(place => place.kind == kind and is_counted(place)) * weight(kind)
  }

  claim by_kind.sum(term)
    == places.sum(place => if place.kind < by_kind.size and is_counted(place) {
      weight(place.kind)
    } else {
      0
    })

  if by_kind.size > 0 {
    last = by_kind.size - 1
    sum_by_kind(places, by_kind[..last], term, is_counted, weight)
    one_more_kind(places, last, is_counted, weight)
  }
}

pub proof fn one_more_kind(
  places: [Place],
  last: Int,
  is_counted: fn(Place) -> Bool,
  weight: fn(Int) -> Int,
) {
  claim places.sum(place => if place.kind < last + 1 and is_counted(place) {
    weight(place.kind)
  } else {
    0
  })
    == places.sum(place => if place.kind < last and is_counted(place) {
      weight(place.kind)
    } else {
      0
    }) + places.count(place => place.kind == last and is_counted(place)) * weight(last)

  if places.size > 0 {
    one_more_kind(places[..places.size - 1], last, is_counted, weight)
  }
}

pub proof fn decks_add_up(
  places: [Place],
  width: Width,
  element: Element,
  cells: [Cell],
  tallies: [Tally],
  by_kind: [Deck],
) {
  spec census = Census.of(places, width, element)

  require is_tallied(census, cells, tallies)
    and are_decks_of(by_kind, places, element, cells, width)

  claim adds_up_to(by_kind, tallies)

  all_tallies_add_up(census, cells, tallies)
  sum_by_kind(places, by_kind, deck => deck.matches, place => place.has(element), _ => 1)
  prove every home, cell in cells {
    by_kind.sum(deck => deck.names_in(home)) == census.names.count_of(cell.hexagon)
  } by {
    sum_by_kind(
      places,
      by_kind,
      deck => deck.names_in(home),
      place => hexagons.containing(place.point, width) == cell.hexagon,
      _ => 1,
    )
  }
}
