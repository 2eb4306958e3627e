import ./model
import ./samples { villages }

test "each element gets its own map of the same hexagons" {
  places = survey.parse(model.separate_places(villages())).places
  whole = build(places, elements.parse("church: kil-\nfort: rath-"), 1000, 30)
  expect whole.summary() == "80 names in 2 hexagons, 1 km wide (0 with fewer than 30 names)"
  expect whole.cells.map(cell => cell.names) == [40, 40]
  expect whole.maps.map(map => map.overall.matches) == [30, 50]
  expect whole.maps[0].shares.map(share => share.fraction()) == [0.75, 0.0]
  expect whole.maps[1].shares.map(share => share.fraction()) == [0.25, 1.0]
  expect whole.maps.map(map => map.findings.flat_map(found => found.hexagons))
    == [[whole.cells[0].hexagon], [whole.cells[1].hexagon]]
}

test "a concentration's examples are its own commonest matches" {
  west = ["Kilroe", "Kilmore", "Kilmore", "Kilduff", "Kilbeg", "Rath", "Rath", "Rath"]
  rows = west.map(name => "{name},0,0\n").join("").repeat(5)
    + "Kilbane,9000,0\n".repeat(20)
    + "Rath,9000,0\n".repeat(200)
  whole = build(
    survey.parse(model.separate_places(rows)).places,
    elements.parse("church: kil-"),
    1000,
    30,
  )
  expect whole.maps[0].findings.map(found => found.examples) == [["Kilmore", "Kilbeg", "Kilduff"]]
}
