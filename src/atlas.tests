import ./model
import ./samples { villages }

test "each element gets its own map of the same hexagons" {
  places = survey.parse(model.separate_places(villages())).places
  atlas = build(places, elements.parse("church: kil-\nfort: rath-"), 1000, 30)
  expect atlas.summary() == "80 names in 2 hexagons, 1 km wide (0 with fewer than 30 names)"
  expect atlas.cells.map(cell => cell.names) == [40, 40]
  expect atlas.maps.map(map => map.overall.matches) == [30, 50]
  expect atlas.maps[0].shares.map(share => share.fraction()) == [0.75, 0.0]
  expect atlas.maps[1].shares.map(share => share.fraction()) == [0.25, 1.0]
  expect atlas.maps.map(map => map.findings.flat_map(found => found.hexagons))
    == [[atlas.cells[0].hexagon], [atlas.cells[1].hexagon]]
}

test "a concentration's examples are its own commonest matches" {
  west = ["Kilroe", "Kilmore", "Kilmore", "Kilduff", "Kilbeg", "Rath", "Rath", "Rath"]
  rows = west.map(name => "{name},0,0\n").join("").repeat(5)
    + "Kilbane,9000,0\n".repeat(20)
    + "Rath,9000,0\n".repeat(200)
  atlas = build(
    survey.parse(model.separate_places(rows)).places,
    elements.parse("church: kil-"),
    1000,
    30,
  )
  expect atlas.maps[0].findings.map(found => found.examples) == [["Kilmore", "Kilbeg", "Kilduff"]]
}
