// Proves `has_raised_kind`: an area never stands out just for its mix of kinds, despite rounding.
import ../atlas_specs { count_kind_within, has_raised_kind }
import ../census { Census, count_kind, kind_share, lies_in }
import ../concentrations { stands_out }
import ../counting { Count }
import ../elements { Element }
import ../expectation { is_average }
import ../hexagons { Hexagon, Width }
import ../shares { Share }
import ../survey { Place }
import ./deck_sums { one_more_kind }

// Four times the share that's a quarter above this one, or a quarter of the way from it to 100%.
// That is more than rounding can add, and less than a high share needs.
spec fn ceiling(share: Int, units: Int) -> Int { min(5 * share, units + 3 * share) }

proof fn rounding_is_small(inside: Count, overall: Count, units: Int, share: Int) {
  require 0 <= inside.matches <= inside.names <= overall.names
  require 0 <= overall.matches <= overall.names and units >= 4 * overall.names
  require inside.matches * overall.names <= overall.matches * inside.names
  require share == overall.matches * units / max(overall.names, 1)

  claim inside.matches * (4 * units) <= inside.names * ceiling(share, units)

  if overall.names > 0 {
    // A share is exactly none or all, or else it's so far from both that one unit is under a
    // quarter.
    prove overall.matches == 0 or share >= 4
    prove overall.matches == overall.names or share <= units - 4  // The same near 100%.
    prove overall.matches * (4 * units) <= overall.names * ceiling(share, units)
  }
}

proof fn compare_by_kind(
  places: [Place],
  kinds: Int,
  is_match: fn(Place) -> Bool,
  weight: Int,
  is_name: fn(Place) -> Bool,
  limit: fn(Int) -> Int,
) {
  require every kind in 0..kinds {
    places.count(place => place.kind == kind and is_match(place)) * weight
      <= places.count(place => place.kind == kind and is_name(place)) * limit(kind)
  }

  decreases kinds
  claim places.sum(place => if place.kind < kinds and is_match(place) { weight } else { 0 })
    <= places.sum(place => if place.kind < kinds and is_name(place) {
      limit(place.kind)
    } else {
      0
    })

  if kinds > 0 {
    compare_by_kind(places, kinds - 1, is_match, weight, is_name, limit)
    one_more_kind(places, kinds - 1, is_match, _ => weight)
    one_more_kind(places, kinds - 1, is_name, limit)
  }
}

// If no kind is raised, the area's matches are no more than its names' ceilings allow.
proof fn matches_are_capped(
  places: [Place],
  width: Width,
  element: Element,
  area: [Hexagon],
  units: Int,
) {
  require units == places.size * 1_000_000_000 and not has_raised_kind(places, width, element, area)

  claim places.count(place => lies_in(place, area, width) and place.has(element)) * (4 * units)
    <= places.sum(place => if lies_in(place, area, width) {
      ceiling(kind_share(places, element, place.kind), units)
    } else {
      0
    })

  kinds = 1 << 57  // More than any place's.
  prove every kind in 0..kinds {
    inside = count_kind_within(places, width, element, kind, area)
    inside.matches * (4 * units) <= inside.names * ceiling(kind_share(places, element, kind), units)
  } by {
    rounding_is_small(
      count_kind_within(places, width, element, kind, area),
      count_kind(places, element, kind),
      units,
      kind_share(places, element, kind),
    )
  }

  compare_by_kind(
    places,
    kinds,
    place => lies_in(place, area, width) and place.has(element),
    4 * units,
    place => lies_in(place, area, width),
    kind => ceiling(kind_share(places, element, kind), units),
  )
  all_kinds(
    places,
    kinds,
    place => lies_in(place, area, width) and place.has(element),
    4 * units,
    place => lies_in(place, area, width),
    kind => ceiling(kind_share(places, element, kind), units),
  )
}

proof fn all_kinds(
  places: [Place],
  kinds: Int,
  is_match: fn(Place) -> Bool,
  weight: Int,
  is_name: fn(Place) -> Bool,
  limit: fn(Int) -> Int,
) {
  require every place in places { place.kind < kinds }

  claim places.sum(place => if place.kind < kinds and is_match(place) { weight } else { 0 })
    == places.count(is_match) * weight
  claim places.sum(place => if place.kind < kinds and is_name(place) {
    limit(place.kind)
  } else {
    0
  }) == places.sum(place => if is_name(place) { limit(place.kind) } else { 0 })

  if places.size > 0 {
    all_kinds(places[..places.size - 1], kinds, is_match, weight, is_name, limit)
  }
}

proof fn ceilings_add_up(
  places: [Place],
  is_name: fn(Place) -> Bool,
  share: fn(Int) -> Int,
  units: Int,
) {
  spec total =
    places.sum(place => if is_name(place) { ceiling(share(place.kind), units) } else { 0 })
  spec sum = places.sum(place => if is_name(place) { share(place.kind) } else { 0 })
  claim total <= 5 * sum and total <= places.count(is_name) * units + 3 * sum

  if places.size > 0 {
    ceilings_add_up(places[..places.size - 1], is_name, share, units)
  }
}

proof fn ceiling_is_not_high(count: Count, expected: Share, sum: Int, units: Int) {
  require 0 <= count.matches <= count.names and units >= 4 * count.names
  require is_average(expected, sum, count.names, units)
  require count.matches * (4 * units) <= 5 * sum
  require count.matches * (4 * units) <= count.names * units + 3 * sum

  claim not stands_out(count, expected)
}

pub proof fn some_kind_is_raised(
  places: [Place],
  width: Width,
  element: Element,
  area: [Hexagon],
  expected: Share,
) {
  spec census = Census.of(places, width, element)
  spec count = census.within(hexagon => area.has(hexagon))
  spec sum = census.sum_within(hexagon => area.has(hexagon))
  spec units = census.units()

  require is_average(expected, sum, count.names, units) and stands_out(count, expected)

  claim has_raised_kind(places, width, element, area)

  if not has_raised_kind(places, width, element, area) {
    matches_are_capped(places, width, element, area, units)
    ceilings_add_up(
      places,
      place => lies_in(place, area, width),
      kind => kind_share(places, element, kind),
      units,
    )
    prove count.matches == places.count(place => lies_in(place, area, width) and place.has(element))
    prove count.names == places.count(place => lies_in(place, area, width))
    prove sum == places.sum(place => if lies_in(place, area, width) {
      kind_share(places, element, place.kind)
    } else {
      0
    })

    ceiling_is_not_high(count, expected, sum, units)
  }
}
