// Reads a survey, which is a CSV file with a name and two coordinates in each row.
import csv
import ./elements { SearchKey }
import ./hexagons { Point }
import ./projection { Degrees, Meters }

// `point` is measured from the middle of the survey.
pub data Place { name: Text, key: SearchKey, point: Point }

// A column of coordinates. `limit` is the furthest that one may be from 0.
pub table Axis | limit: Int  | unit: Str {
  latitude     | 90          | "degrees"
  longitude    | 180         | "degrees"
  easting      | 100_000_000 | "meters"
  northing     | 100_000_000 | "meters"
}

pub type SurveyError =
  | malformed(csv.ParseError)
  | missing_columns
  | empty
  | no_name(line: Int)
  | bad_coordinate(line: Int, axis: Axis, written: Text)

pub fn SurveyError.message(self) -> Text {
  match self {
    :malformed(error) => "{error}"
    :missing_columns =>
      "the header needs name, and either latitude and longitude or easting and northing"
    :empty => "there are no places"
    :no_name(line) => "line {line}: the name is blank"
    :bad_coordinate(line, axis, written) => {
      range = "-{axis.limit.with_commas()} to {axis.limit.with_commas()} {axis.unit}"
      "line {line}: the {axis.name} \"{written}\" isn't a number from {range}"
    }
  }
}

fn standard_heading(heading: Str) -> Text {
  plain = heading.trim().lower_ascii()
  match plain {
    "lat" => "latitude"
    "lon" | "long" | "lng" => "longitude"
    else => plain
  }
}

// Skips blank rows, since a spreadsheet may save its unused ones.
fn next_row(edit reader: csv.Reader) -> Bool {
  while reader.next() {
    if not reader.row.all(each => each.is_blank()) { return true }
  }

  false
}

fn read_headings(edit reader: csv.Reader) -> List<Text> {
  if next_row(edit reader) { reader.row.map(heading => standard_heading(heading)) } else { [] }
}

// The headings of the columns that are used. Any others are ignored.
fn needed_headings(headings: [Text]) -> List<Text>? {
  choices: List<List<Text>> = [["name", "latitude", "longitude"], ["name", "easting", "northing"]]
  choices.first_where(needed => needed.all(heading => headings.has(heading)))
}

// Goes by the header, since blank rows or other columns can mislead a guess. If no separator gives
// it the columns, the guess only decides which mistake is reported.
fn find_separator(text: Str) -> csv.Separator {
  separators: List<csv.Separator> = [',', ';', '\t', '|']
  for separator in separators {
    var reader = csv.reader(text, separator)
    headings = read_headings(edit reader) catch _ { continue }
    if needed_headings(headings) is not none { return separator }
  }

  csv.guess_separator(text)
}

fn cell(reader: csv.Reader, headings: [Text], heading: Str) -> Str {
  column = headings.find_where(each => each == heading) else panic("the header was checked")
  reader.row[column].trim()
}

fn coordinate(reader: csv.Reader, headings: [Text], axis: Axis, has_decimal_commas: Bool) -> F64 {
  written = cell(reader, headings, axis.name)
  number = if has_decimal_commas {
    written.replace(",", ".").to_float()
  } else {
    written.to_float()
  }

  if number is some(value) and value.abs() <= F64(axis.limit) { return value }
  fail SurveyError.bad_coordinate(reader.line, axis, written)
}

// Returns the names, and where each is on a flat map.
fn read_rows(text: Str) -> (List<Text>, List<Meters>) {
  separator = find_separator(text)
  var reader = csv.reader(text, separator)
  headings = read_headings(edit reader)
  needed = needed_headings(headings) else fail SurveyError.missing_columns
  if headings.count(heading => needed.has(heading)) > needed.size {
    fail csv.ParseError { line: reader.line, kind: :duplicate_column }
  }

  is_in_degrees = needed.has("latitude")
  has_decimal_commas = separator == ';'
  var names = List<Text>(), degrees = List<Degrees>(), meters = List<Meters>()
  while next_row(edit reader) {
    if reader.row.size != headings.size {
      fail csv.ParseError { line: reader.line, kind: :wrong_cell_count }
    }

    name = cell(reader, headings, "name")
    if name.is_blank() { fail SurveyError.no_name(reader.line) }
    names.push(name)
    if is_in_degrees {
      degrees.push(Degrees {
        latitude: coordinate(reader, headings, :latitude, has_decimal_commas),
        longitude: coordinate(reader, headings, :longitude, has_decimal_commas),
      })
    } else {
      meters.push(Meters {
        east: coordinate(reader, headings, :easting, has_decimal_commas),
        north: coordinate(reader, headings, :northing, has_decimal_commas),
      })
    }
  }

  (names, if is_in_degrees { projection.flatten(degrees) } else { meters })
}

fn midpoint(values: [F64]) -> F64 {
  (some(low), some(high)) =
    (values.min_by(value => value), values.max_by(value => value)) else panic("a survey has places")
  (low + high) / 2.0
}

pub fn parse(text: Str) -> List<Place> {
  (names, positions) = read_rows(text) catch csv.ParseError(error) {
    fail SurveyError.malformed(error)
  }

  if names.is_empty() { fail SurveyError.empty }

  east = midpoint(positions.map(position => position.east))
  north = midpoint(positions.map(position => position.north))
  var places = List<Place>()
  for index, name in names {
    point = Point.from_meters(positions[index].east - east, positions[index].north - north)
      else panic("coordinates are within their limits")
    places.push(Place { name, key: SearchKey(name), point })
  }

  places
}
