// Reads a survey, which is a CSV file with a name and two coordinates in each row.
import csv
import ./elements { SearchKey }
import ./hexagons { Point }
import ./projection { Degrees, Meters }

// `point` is measured from the middle of the survey.
pub data Place { name: Text, key: SearchKey, point: Point }

// A column of coordinates. `limit` is the furthest that one may be from 0.
pub table Axis | limit: Int  | unit: Str {
  latitude     | 90          | "degrees"
  longitude    | 180         | "degrees"
  easting      | 100_000_000 | "meters"
  northing     | 100_000_000 | "meters"
}

pub type SurveyError =
  | malformed(csv.ParseError)
  | missing_columns
  | empty
  | no_name(line: Int)
  | bad_coordinate(line: Int, axis: Axis, written: Text)

pub fn SurveyError.message(self) -> Text {
  match self {
    :malformed(error) => "{error}"
    :missing_columns =>
      "the header needs name, and either latitude and longitude or easting and northing"
    :empty => "there are no places"
    :no_name(line) => "line {line}: the name is blank"
    :bad_coordinate(line, axis, written) => {
      range = "-{axis.limit.with_commas()} to {axis.limit.with_commas()} {axis.unit}"
      "line {line}: the {axis.name} \"{written}\" isn't a number from {range}"
    }
  }
}

fn standard_heading(heading: Str) -> Text {
  plain = heading.trim().lower_ascii()
  match plain {
    "lat" => "latitude"
    "lon" | "long" | "lng" => "longitude"
    else => plain
  }
}

fn cell(row: csv.Reader, heading: Str) -> Str {
  (row.get(heading) else panic("the header was checked")).trim()
}

fn coordinate(row: csv.Reader, axis: Axis, has_decimal_commas: Bool) -> F64 {
  written = cell(row, axis.name)
  number = if has_decimal_commas {
    written.replace(",", ".").to_float()
  } else {
    written.to_float()
  }

  if number is some(value) and value.abs() <= F64(axis.limit) { return value }
  fail SurveyError.bad_coordinate(row.line, axis, written)
}

// Returns the names, and where each is on a flat map.
fn read_rows(text: Str) -> (List<Text>, List<Meters>) {
  separator = csv.guess_separator(text)
  var row = csv.named_reader(text, separator)
  row.rename_columns(standard_heading)
  is_in_degrees = row.names.has("latitude") and row.names.has("longitude")
  is_in_meters = row.names.has("easting") and row.names.has("northing")
  if not (row.names.has("name") and (is_in_degrees or is_in_meters)) {
    fail SurveyError.missing_columns
  }

  has_decimal_commas = separator == ';'
  var names = List<Text>(), degrees = List<Degrees>(), meters = List<Meters>()
  while row.next() {
    // A spreadsheet may save its unused rows.
    if row.row.all(each => each.is_blank()) { continue }
    name = cell(row, "name")
    if name.is_empty() { fail SurveyError.no_name(row.line) }
    names.push(name)
    if is_in_degrees {
      degrees.push(Degrees {
        latitude: coordinate(row, :latitude, has_decimal_commas),
        longitude: coordinate(row, :longitude, has_decimal_commas),
      })
    } else {
      meters.push(Meters {
        east: coordinate(row, :easting, has_decimal_commas),
        north: coordinate(row, :northing, has_decimal_commas),
      })
    }
  }

  (names, if is_in_degrees { projection.flatten(degrees) } else { meters })
}

fn midpoint(values: [F64]) -> F64 {
  (some(low), some(high)) =
    (values.min_by(value => value), values.max_by(value => value)) else panic("a survey has places")
  (low + high) / 2.0
}

pub fn parse(text: Str) -> List<Place> {
  (names, positions) = read_rows(text) catch csv.ParseError(error) {
    fail SurveyError.malformed(error)
  }

  if names.is_empty() { fail SurveyError.empty }

  east = midpoint(positions.map(position => position.east))
  north = midpoint(positions.map(position => position.north))
  var places = List<Place>()
  for index, name in names {
    point = Point.from_meters(positions[index].east - east, positions[index].north - north)
      else panic("coordinates are within their limits")
    places.push(Place { name, key: SearchKey(name), point })
  }

  places
}
