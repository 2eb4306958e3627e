// Proves `expects_survey_share`: with only one kind, every expected share is exactly the survey's.
import ../atlas { ElementMap }
import ../atlas_specs { expects_survey_share, has_true_expectations, has_true_findings }
import ../census { Census, Weight, count_kind, is_one_kind }
import ../counting { Cell }
import ../elements { Element }
import ../expectation { is_survey_share, top_up_is_exact }
import ../hexagons { Hexagon, Width, touches }
import ../survey { Place }

proof fn equal_weights(weights: [Weight], share: Int, is_inside: fn(Hexagon) -> Bool) {
  require every weight in weights { weight.share == share }

  claim weights.sum(weight => if is_inside(weight.home) { weight.share } else { 0 })
    == weights.count(weight => is_inside(weight.home)) * share

  if weights.size > 0 { equal_weights(weights[..weights.size - 1], share, is_inside) }
}

// With only one kind, every place has the survey's share, and nothing is rounded.
proof fn one_kind_is_exact(
  places: [Place],
  width: Width,
  element: Element,
  is_inside: fn(Hexagon) -> Bool,
) {
  require is_one_kind(places)

  spec census = Census.of(places, width, element)
  claim census.sum_within(is_inside)
    == census.within(is_inside).names * (census.matches.size * 1_000_000_000)

  prove every place in places { count_kind(places, element, place.kind) == census.overall() } by {
    count_same(
      places,
      each => each.kind == place.kind and each.has(element),
      each => each.has(element),
    )
  }

  equal_weights(census.weights, census.matches.size * 1_000_000_000, is_inside)
}

pub proof fn one_kind_is_pooled(
  map: ElementMap,
  cells: [Cell],
  places: [Place],
  width: Width,
  element: Element,
  evidence: Int,
) {
  spec census = Census.of(places, width, element)

  require is_one_kind(places)
  require has_true_expectations(map, cells, census, evidence)
    and has_true_findings(map, cells, census)

  claim expects_survey_share(map, census)

  prove every index, cell in cells { is_survey_share(map.expected[index], census.overall()) } by {
    one_kind_is_exact(places, width, element, other => other == cell.hexagon)
    one_kind_is_exact(places, width, element, other => touches(cell.hexagon, other))
    top_up_is_exact(
      map.expected[index],
      census.at(cell.hexagon).names,
      census.sum_at(cell.hexagon),
      census.within(other => touches(cell.hexagon, other)).names,
      census.sum_within(other => touches(cell.hexagon, other)),
      census.overall(),
      evidence,
    )
  }

  prove every found in map.findings { is_survey_share(found.expected, census.overall()) } by {
    one_kind_is_exact(places, width, element, hexagon => found.hexagons.has(hexagon))
  }
}
