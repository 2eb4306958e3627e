// Counts straight from a survey's places, with no cells or lists of neighbors in between. This is
// only for claims, which use it to say what the numbers on a map mean.
import ./counting { Count }
import ./elements { Element }
import ./hexagons { Hexagon, Width }
import ./survey { Place }

// A place's hexagon, and its kind's share of the element.
pub spec data Weight { home: Hexagon, share: Int }

// The hexagon of each place, the hexagon of each place whose name has the element, and each place's
// weight.
pub spec data Census { names: List<Hexagon>, matches: List<Hexagon>, weights: List<Weight> }

pub spec fn lies_in(place: Place, area: [Hexagon], width: Width) -> Bool {
  area.has(hexagons.containing(place.point, width))
}

pub spec fn is_one_kind(places: [Place]) -> Bool {
  every place in places { place.kind == places[0].kind }
}

pub spec fn count_kind(places: [Place], element: Element, kind: Int) -> Count {
  Count {
    names: places.count(place => place.kind == kind),
    matches: places.count(place => place.kind == kind and place.has(element)),
  }
}

// It's rounded down, in units of which a billion for each of the survey's names make 100%.
pub spec fn kind_share(places: [Place], element: Element, kind: Int) -> Int {
  count = count_kind(places, element, kind)
  count.matches * (places.size * 1_000_000_000) / max(count.names, 1)
}

pub spec fn Census.of(places: [Place], width: Width, element: Element) -> Census {
  Census {
    names: places.map(place => hexagons.containing(place.point, width)),
    matches: places
      .filter(place => place.has(element))
      .map(place => hexagons.containing(place.point, width)),
    weights: places.map(place => Weight {
      home: hexagons.containing(place.point, width),
      share: kind_share(places, element, place.kind),
    }),
  }
}

pub spec fn Census.within(self, is_inside: fn(Hexagon) -> Bool) -> Count {
  Count { names: @names.count(is_inside), matches: @matches.count(is_inside) }
}

pub spec fn Census.at(self, hexagon: Hexagon) -> Count {
  Count { names: @names.count_of(hexagon), matches: @matches.count_of(hexagon) }
}

pub spec fn Census.overall(self) -> Count { Count { names: @names.size, matches: @matches.size } }

pub spec fn Census.units(self) -> Int { @names.size * 1_000_000_000 }

// Adds up the kinds' shares of the places there.
pub spec fn Census.sum_within(self, is_inside: fn(Hexagon) -> Bool) -> Int {
  @weights.sum(weight => if is_inside(weight.home) { weight.share } else { 0 })
}

pub spec fn Census.sum_at(self, hexagon: Hexagon) -> Int { @sum_within(home => home == hexagon) }
