// What's worth telling the user, though a picture can still be drawn.
import ./atlas { Atlas }
import ./sizing { Evidence }
import ./survey { Place, Survey }
import ./wording

// These are known before there's a map, and may explain why a survey has too few names for one.
pub fn about_rows(surveyed: Survey) -> List<Text> {
  var warnings = List<Text>()
  if surveyed.broken_cells.first_line is some(line) {
    count = surveyed.broken_cells.count
    (verb, first) = if count == 1 { ("has", "") } else { ("have", " the first") }
    warnings.push(
      "{wording.counted(count, "cell")} {verb} a line break inside, and{first} starts on line {line}. "
        + "If rows are missing, look for a stray quotation mark"
    )
  }

  if surveyed.repeated_rows > 0 {
    verb = if surveyed.repeated_rows == 1 { "was" } else { "were" }
    warnings.push("{wording.counted(surveyed.repeated_rows, "repeated row")} {verb} left out")
  }

  if surveyed.at_origin >= 2 {
    warnings.push("{surveyed.at_origin.with_commas()} places are at 0, 0, which may mean unknown")
  }

  warnings
}

// The value that this fraction of the values are below.
fn quantile(values: [F64], fraction: F64) -> F64 {
  position = (fraction * F64(values.size)).to_int() else panic("that's a position")
  values.sorted_by(value => value)[position]
}

// One mistyped coordinate, or a 0,0 for "unknown", stretches the map until the rest is one hexagon.
fn stray_place(places: [Place]) -> Text? {
  positions = places.map(place => place.point.meters())
  middle_east = quantile(positions.map(position => position.0), 0.5)
  middle_north = quantile(positions.map(position => position.1), 0.5)
  distances = positions.map(((east, north)) => (east - middle_east).hypot(north - middle_north))
  furthest = try distances.find_max_by(distance => distance)
  if distances[furthest] <= 5.0 * quantile(distances, 0.9) { return none }

  meters = distances[furthest].round()
  if meters == 0.0 { return none }

  name = places[furthest].name
  kilometers = (distances[furthest] / 1000.0).round_to(1)
  distance = if meters < 1000.0 { "{meters} m" } else { "{kilometers} km" }
  "{name} is {distance} from the middle of the survey, which stretches the map. Check its coordinates"
}

fn sparse_hexagons(evidence: Evidence) -> Text {
  "over a third of the hexagons have fewer than {wording.counted(evidence, "name")}. Try a larger --width"
}

// A kind is only compared with itself, so a tiny one can show next to nothing.
fn small_kinds(places: [Place], evidence: Evidence) -> Text? {
  var sizes = Map<Size, Int>()
  for place in places { sizes.increment(place.kind) }
  if 3 * places.count(place => sizes[place.kind] < evidence) <= places.size { return none }
  "over a third of the names are in kinds with fewer than {wording.counted(evidence, "name")}"
}

// These are about what may make the map mislead: a stray place, sparse hexagons or small kinds.
pub fn about_map(places: [Place], atlas: Atlas) -> List<Text> {
  claim if atlas.cells.count(cell => cell.names < atlas.evidence) * 3 > atlas.cells.size {
    result.has(sparse_hexagons(atlas.evidence))
  }

  var warnings = List<Text>()
  if stray_place(places) is some(warning) { warnings.push(warning) }
  if not sizing.most_have_enough(atlas.cells, atlas.evidence) {
    warnings.push(sparse_hexagons(atlas.evidence))
  }

  if atlas.kinds is not none and small_kinds(places, atlas.evidence) is some(warning) {
    warnings.push(warning)
  }

  warnings
}
