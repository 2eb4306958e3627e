// Reads the rows of a survey, which is a CSV file with a name and two coordinates in each row.
import csv
import ./elements

// The coordinates are as the file has them, in degrees or meters. `kind` and `second_form` are only
// there if their columns were asked for.
pub data Row { name: Str, east: F64, north: F64, kind: Str?, second_form: Str? }

// The cells that have a line break inside. That's valid CSV, but it's also how rows are lost, when
// a lone " for "ditto" opens a cell that runs to the next one.
pub data BrokenCells { count: Size = 0, first_line: Size? = none }

// What's known of the file as a whole. The headings are as it writes them.
pub data Summary {
  is_in_degrees: Bool,
  kind_heading: Text?,
  second_heading: Text?,
  broken_cells: BrokenCells,
}

// A column of coordinates. `limit` is the furthest that one may be from 0.
pub table Axis | limit: Int  | unit: Str {
  latitude     | 90          | "degrees"
  longitude    | 180         | "degrees"
  easting      | 100_000_000 | "meters"
  northing     | 100_000_000 | "meters"
}

pub type SurveyError =
  | malformed(csv.ParseError)
  | missing_columns
  | missing_named_column(heading: Text)
  | repeated_named_column(heading: Text)
  | empty
  | no_name(line: Int)
  | bad_coordinate(line: Int, axis: Axis, written: Text)
  | unknown_position(line: Int)

pub fn SurveyError.message(self) -> Text {
  match self {
    :malformed(error) => "{error}"
    :missing_columns =>
      "the header needs name, and either latitude and longitude or easting and northing"
    :missing_named_column(heading) => "the header has no column \"{heading}\""
    :repeated_named_column(heading) => "the header has more than one column \"{heading}\""
    :empty => "there are no places"
    :no_name(line) => "line {line}: the name is blank"
    :bad_coordinate(line, axis, written) => {
      range = "-{axis.limit.with_commas()} to {axis.limit.with_commas()} {axis.unit}"
      "line {line}: the {axis.name} \"{written}\" isn't a number from {range}"
    }
    :unknown_position(line) => "line {line}: the place is at 0, 0, which usually means unknown"
  }
}

// A CSV file that's being read, and the broken cells that it has had so far.
type Sheet { reader: csv.Reader, has_decimal_commas: Bool, broken_cells: BrokenCells }

fn Sheet.new(text: Str, separator: csv.Separator) -> Sheet {
  Sheet {
    reader: csv.reader(text, separator),
    has_decimal_commas: separator == ';',
    broken_cells: BrokenCells {},
  }
}

// Skips blank rows, since a spreadsheet may save its unused ones.
fn Sheet.next_row(edit self) -> Bool {
  while @reader.next() {
    // No line break comes before a row's first such cell, so that starts on the row's own line.
    edit broken = @broken_cells
    broken.count += @reader.row.count(each => each.has('\n') or each.has('\r'))
    if broken.count > 0 and broken.first_line is none { broken.first_line = @reader.line }
    if not @reader.row.all(each => each.is_blank()) { return true }
  }

  false
}

fn standard_heading(heading: Str) -> Text {
  plain = heading.trim().lower_ascii()
  match plain {
    "lat" => "latitude"
    "lon" | "long" | "lng" => "longitude"
    else => plain
  }
}

pub fn is_for_names_or_coordinates(heading: Str) -> Bool {
  standard = standard_heading(elements.lower_case(heading))
  standard == "name" or Axis.from_name(standard) is not none
}

fn Sheet.read_headings(edit self) -> List<Text> {
  if not @next_row() { return [] }
  @reader.row.map(heading => standard_heading(heading))
}

// The headings of the columns that are used. Any others are ignored.
fn needed_headings(headings: [Text]) -> List<Text>? {
  choices: List<List<Text>> = [["name", "latitude", "longitude"], ["name", "easting", "northing"]]
  choices.first_where(needed => needed.all(heading => headings.has(heading)))
}

// Goes by the header, since blank rows or other columns can mislead a guess. If no separator gives
// it the columns, the guess only decides which mistake is reported.
fn find_separator(text: Str) -> csv.Separator {
  separators: List<csv.Separator> = [',', ';', '\t', '|']
  for separator in separators {
    var sheet = Sheet(text, separator)
    headings = sheet.read_headings() catch _ { continue }
    if needed_headings(headings) is not none { return separator }
  }

  csv.guess_separator(text)
}

// A column that an option names.
data Column { position: Size, heading: Text }

fn find_column(header: [Text], heading: Str) -> Column {
  wanted = elements.lower_case(heading)
  headings = header.map(each => elements.lower_case(each))
  position = headings.find(wanted) else fail SurveyError.missing_named_column(heading)
  if headings.count(each => each == wanted) > 1 { fail SurveyError.repeated_named_column(heading) }
  Column { position, heading: header[position].trim() }
}

type CoordinateColumns =
  | degrees(latitude: Size, longitude: Size)
  | meters(easting: Size, northing: Size)

// How many cells a row has, and the position of each that's used.
data Header {
  size: Size,
  name: Size,
  coordinates: CoordinateColumns,
  kind: Column?,
  second_form: Column?,
}

fn Sheet.read_header(edit self, kind_heading: Text?, second_heading: Text?) -> Header {
  headings = @read_headings()
  needed = needed_headings(headings) else fail SurveyError.missing_columns
  if headings.count(heading => needed.has(heading)) > needed.size {
    fail csv.ParseError { line: @reader.line, kind: :duplicate_column }
  }

  [some(name), some(first), some(second)] =
    needed.map(heading => headings.find(heading)) else panic("the header has all three")
  Header {
    size: headings.size,
    name,
    coordinates: if needed.has("latitude") {
      :degrees(latitude: first, longitude: second)
    } else {
      :meters(easting: first, northing: second)
    },
    kind: kind_heading.map(heading => find_column(@reader.row, heading)),
    second_form: second_heading.map(heading => find_column(@reader.row, heading)),
  }
}

fn Sheet.coordinate(self, column: Size, axis: Axis) -> F64 {
  written = @reader.row[column].trim()
  number = if @has_decimal_commas {
    written.replace(",", ".").to_float()
  } else {
    written.to_float()
  }

  if number is some(value) and value.abs() <= F64(axis.limit) { return value }
  fail SurveyError.bad_coordinate(@reader.line, axis, written)
}

// Returns how far east and north the current row's place is.
fn Sheet.position(self, columns: CoordinateColumns) -> (F64, F64) {
  match columns {
    :meters(easting, northing) => (@coordinate(easting, :easting), @coordinate(northing, :northing))
    :degrees(latitude, longitude) => {
      north = @coordinate(latitude, :latitude)
      east = @coordinate(longitude, :longitude)

      // A grid in meters may have its origin on land, but in degrees it's in the open sea.
      if east == 0.0 and north == 0.0 { fail SurveyError.unknown_position(@reader.line) }
      (east, north)
    }
  }
}

fn Sheet.current_row(self, header: Header) -> Row {
  cells = @reader.row
  if cells.size != header.size {
    fail csv.ParseError { line: @reader.line, kind: :wrong_cell_count }
  }

  name = cells[header.name].trim()
  if name.is_blank() { fail SurveyError.no_name(@reader.line) }
  (east, north) = @position(header.coordinates)
  Row {
    name,
    east,
    north,
    kind: if header.kind is some(column) { cells[column.position] } else { none },
    second_form: if header.second_form is some(column) { cells[column.position] } else { none },
  }
}

// Passes each row to `add`, and stops at the first mistake.
pub fn read_rows(text: Str, kind_heading: Text?, second_heading: Text?, add: fn(Row)) -> Summary {
  var sheet = Sheet(text, find_separator(text))
  header = sheet.read_header(kind_heading, second_heading)
  while sheet.next_row() { add(sheet.current_row(header)) }

  Summary {
    is_in_degrees: header.coordinates is :degrees(_, _),
    kind_heading: header.kind?.heading,
    second_heading: header.second_form?.heading,
    broken_cells: sheet.broken_cells,
  }
}
