// Reads a survey, which is a CSV file with a name and two coordinates in each row.
import csv
import unicode
import ./elements { Element, SearchKey }
import ./hexagons { Point }
import ./kinds { Kinds, Register }
import ./projection { Degrees, Meters }

// Another form of a place's name, such as its Irish one.
pub data SecondForm { written: Text, key: SearchKey }

// `point` is measured from the middle of the survey. `kind` is a position in the survey's kinds,
// and is 0 for every place if no kinds were read. There are only several `second_forms` if the
// place's rows disagree, and then they're in the order of their code points.
pub data Place {
  name: Text,
  key: SearchKey,
  point: Point,
  kind: Size = 0,
  second_forms: List<SecondForm> = [],
}

// Each form is searched by itself, so a spelling can't run from one into another.
pub fn Place.has(self, element: Element) -> Bool {
  // No match is lost, and only a second form that has the element gains one.
  claim if element.is_in(@key) { result }
  claim if not element.is_in(@key) {
    result == any form in @second_forms { element.is_in(form.key) }
  }

  element.is_in(@key) or @second_forms.any(form => element.is_in(form.key))
}

// The name if that has the element, and otherwise the first of the second forms that does.
pub fn Place.form_with(self, element: Element) -> Str? {
  claim (result is not none)
    == (element.is_in(@key) or any form in @second_forms { element.is_in(form.key) })
  claim if element.is_in(@key) { result == @name }
  claim if not element.is_in(@key) and result is some(written) {
    any form in @second_forms { form.written == written and element.is_in(form.key) }
  }

  if element.is_in(@key) { return @name }
  @second_forms.first_where(form => element.is_in(form.key))?.written
}

// The cells that have a line break inside. That's valid CSV, but it's also how rows are lost, when
// a lone " for "ditto" opens a cell that runs to the next one.
pub data BrokenCells { count: Size = 0, first_line: Size? = none }

// `repeated_rows` were left out, because another row is the same place. `at_origin` counts the
// places that the file has at exactly 0, 0. `second_heading` is that of the second forms.
pub data Survey {
  places: List<Place>,
  kinds: Kinds?,
  second_heading: Text?,
  repeated_rows: Size,
  at_origin: Size,
  broken_cells: BrokenCells,
}

// Rows are one place if they have the same words at the same coordinates. Those are as the file has
// them, in degrees or meters, and are kept as bits because a float can't be part of a Map's key.
data Identity { key: SearchKey, east_bits: u64, north_bits: u64 }

// Adding 0 turns -0 into 0, which is the same number with other bits.
fn Identity.new(name: Str, east: F64, north: F64) -> Identity {
  Identity {
    key: SearchKey(name),
    east_bits: (east + 0.0).bits(),
    north_bits: (north + 0.0).bits(),
  }
}

fn Identity.east(self) -> F64 { F64.from_bits(@east_bits) }
fn Identity.north(self) -> F64 { F64.from_bits(@north_bits) }
fn Identity.is_at_origin(self) -> Bool { @east() == 0.0 and @north() == 0.0 }

// Of all a place's rows, it has the form of the name that's first by code point, and the first
// kind, so that the order of the rows can't choose them. `kind` is a number in the register.
data Entry { name: Text, kind: Size }

// A column that an option names.
data Column { position: Size, heading: Text }

// `second_cells` has the position of each row's entry, and what the row gives as its second form.
data Rows {
  entries: Map<Identity, Entry>,
  count: Size,
  is_in_degrees: Bool,
  kind_column: Column?,
  register: Register,
  second_column: Column?,
  second_cells: List<(Size, Text)>,
  broken_cells: BrokenCells,
}

// A column of coordinates. `limit` is the furthest that one may be from 0.
pub table Axis | limit: Int  | unit: Str {
  latitude     | 90          | "degrees"
  longitude    | 180         | "degrees"
  easting      | 100_000_000 | "meters"
  northing     | 100_000_000 | "meters"
}

pub type SurveyError =
  | malformed(csv.ParseError)
  | missing_columns
  | missing_named_column(heading: Text)
  | repeated_named_column(heading: Text)
  | empty
  | no_name(line: Int)
  | bad_coordinate(line: Int, axis: Axis, written: Text)
  | unknown_position(line: Int)

pub fn SurveyError.message(self) -> Text {
  match self {
    :malformed(error) => "{error}"
    :missing_columns =>
      "the header needs name, and either latitude and longitude or easting and northing"
    :missing_named_column(heading) => "the header has no column \"{heading}\""
    :repeated_named_column(heading) => "the header has more than one column \"{heading}\""
    :empty => "there are no places"
    :no_name(line) => "line {line}: the name is blank"
    :bad_coordinate(line, axis, written) => {
      range = "-{axis.limit.with_commas()} to {axis.limit.with_commas()} {axis.unit}"
      "line {line}: the {axis.name} \"{written}\" isn't a number from {range}"
    }
    :unknown_position(line) => "line {line}: the place is at 0, 0, which usually means unknown"
  }
}

fn standard_heading(heading: Str) -> Text {
  plain = heading.trim().lower_ascii()
  match plain {
    "lat" => "latitude"
    "lon" | "long" | "lng" => "longitude"
    else => plain
  }
}

pub fn is_for_names_or_coordinates(heading: Str) -> Bool {
  standard = standard_heading(elements.lower_case(heading))
  standard == "name" or Axis.from_name(standard) is not none
}

// Skips blank rows, since a spreadsheet may save its unused ones.
fn next_row(edit reader: csv.Reader, edit broken: BrokenCells) -> Bool {
  while reader.next() {
    // No line break comes before a row's first such cell, so that starts on the row's own line.
    broken.count += reader.row.count(each => each.has('\n') or each.has('\r'))
    if broken.count > 0 and broken.first_line is none { broken.first_line = reader.line }
    if not reader.row.all(each => each.is_blank()) { return true }
  }

  false
}

fn read_headings(edit reader: csv.Reader, edit broken: BrokenCells) -> List<Text> {
  if not next_row(edit reader, edit broken) { return [] }
  reader.row.map(heading => standard_heading(heading))
}

// The headings of the columns that are used. Any others are ignored.
fn needed_headings(headings: [Text]) -> List<Text>? {
  choices: List<List<Text>> = [["name", "latitude", "longitude"], ["name", "easting", "northing"]]
  choices.first_where(needed => needed.all(heading => headings.has(heading)))
}

// Goes by the header, since blank rows or other columns can mislead a guess. If no separator gives
// it the columns, the guess only decides which mistake is reported.
fn find_separator(text: Str) -> csv.Separator {
  separators: List<csv.Separator> = [',', ';', '\t', '|']
  for separator in separators {
    var reader = csv.reader(text, separator), ignored = BrokenCells {}
    headings = read_headings(edit reader, edit ignored) catch _ { continue }
    if needed_headings(headings) is not none { return separator }
  }

  csv.guess_separator(text)
}

fn find_column(header: [Text], heading: Str) -> Column {
  wanted = elements.lower_case(heading)
  headings = header.map(each => elements.lower_case(each))
  position = headings.find(wanted) else fail SurveyError.missing_named_column(heading)
  if headings.count(each => each == wanted) > 1 { fail SurveyError.repeated_named_column(heading) }
  Column { position, heading: header[position].trim() }
}

fn cell(reader: csv.Reader, headings: [Text], heading: Str) -> Str {
  column = headings.find_where(each => each == heading) else panic("the header was checked")
  reader.row[column].trim()
}

fn coordinate(reader: csv.Reader, headings: [Text], axis: Axis, has_decimal_commas: Bool) -> F64 {
  written = cell(reader, headings, axis.name)
  number = if has_decimal_commas {
    written.replace(",", ".").to_float()
  } else {
    written.to_float()
  }

  if number is some(value) and value.abs() <= F64(axis.limit) { return value }
  fail SurveyError.bad_coordinate(reader.line, axis, written)
}

fn read_rows(text: Str, kind_heading: Text?, second_heading: Text?) -> Rows {
  separator = find_separator(text)
  var reader = csv.reader(text, separator), broken_cells = BrokenCells {}
  headings = read_headings(edit reader, edit broken_cells)
  needed = needed_headings(headings) else fail SurveyError.missing_columns
  if headings.count(heading => needed.has(heading)) > needed.size {
    fail csv.ParseError { line: reader.line, kind: :duplicate_column }
  }

  kind_column = kind_heading.map(heading => find_column(reader.row, heading))
  second_column = second_heading.map(heading => find_column(reader.row, heading))
  is_in_degrees = needed.has("latitude")
  has_decimal_commas = separator == ';'
  var entries = Map<Identity, Entry>(), register = Register(), count = 0
  var second_cells = List<(Size, Text)>()
  while next_row(edit reader, edit broken_cells) {
    if reader.row.size != headings.size {
      fail csv.ParseError { line: reader.line, kind: :wrong_cell_count }
    }

    name = cell(reader, headings, "name")
    if name.is_blank() { fail SurveyError.no_name(reader.line) }
    identity = if is_in_degrees {
      latitude = coordinate(reader, headings, :latitude, has_decimal_commas)
      longitude = coordinate(reader, headings, :longitude, has_decimal_commas)
      Identity(name, longitude, latitude)
    } else {
      easting = coordinate(reader, headings, :easting, has_decimal_commas)
      northing = coordinate(reader, headings, :northing, has_decimal_commas)
      Identity(name, easting, northing)
    }

    // A grid in meters may have its origin on land, but in degrees it's in the open sea.
    if is_in_degrees and identity.is_at_origin() { fail SurveyError.unknown_position(reader.line) }

    kind = if kind_column is some(column) { register.add(reader.row[column.position]) } else { 0 }
    position = entries.position_or_insert(identity, Entry { name, kind })
    edit entry = entries.value_at(position)
    if name < entry.name { entry.name = name }
    if kind != entry.kind and register.is_before(kind, entry.kind) { entry.kind = kind }
    if second_column is some(column) {
      second_cells.push((position, unicode.trim(reader.row[column.position])))
    }

    count += 1
  }

  Rows {
    entries,
    count,
    is_in_degrees,
    kind_column,
    register,
    second_column,
    second_cells,
    broken_cells,
  }
}

// Where each place is on a flat map.
fn Rows.positions(self) -> List<Meters> {
  if @is_in_degrees {
    projection.flatten(@entries.map((place, _) => Degrees {
      latitude: place.north(),
      longitude: place.east(),
    }))
  } else {
    @entries.map((place, _) => Meters { east: place.east(), north: place.north() })
  }
}

fn midpoint(values: [F64]) -> F64 {
  (some(low), some(high)) =
    (values.min_by(value => value), values.max_by(value => value)) else panic("a survey has places")
  (low + high) / 2.0
}

// Changes each place's kind from its number in the register to its position in the labels.
fn sort_kinds(edit places: [Place], register: Register, column: Column) -> Kinds {
  var positions = Map<Size, Size>()
  for place in places { positions[place.kind] = 0 }

  var numbers = positions.keys()
  numbers.sort_with((one, other) => register.is_before(one, other))
  for position, number in numbers { positions[number] = position }
  for edit place in places { place.kind = positions[place.kind] }
  Kinds { column: column.heading, labels: numbers.map(number => register.label(number)) }
}

// A place keeps the second forms of all its rows, so that their order can't choose one, and no
// match is lost.
fn add_second_forms(edit places: [Place], take cells: List<(Size, Text)>) {
  cells.sort()
  cells.dedup()
  for (position, written) in take cells {
    key = SearchKey(written)
    if not key.has_words() { continue }
    places[position].second_forms.push(SecondForm { written, key })
  }
}

pub fn parse(text: Str, kind_heading: Text? = none, second_heading: Text? = none) -> Survey {
  rows = read_rows(text, kind_heading, second_heading) catch csv.ParseError(error) {
    fail SurveyError.malformed(error)
  }

  if rows.entries.is_empty() { fail SurveyError.empty }

  repeated_rows = rows.count - rows.entries.size
  at_origin = rows.entries.count((place, _) => place.is_at_origin())
  positions = rows.positions()
  east = midpoint(positions.map(position => position.east))
  north = midpoint(positions.map(position => position.north))
  var places = List<Place>()
  for identity, entry in take rows.entries {
    position = positions[places.size]
    point = Point.from_meters(position.east - east, position.north - north)
      else panic("coordinates are within their limits")
    places.push(Place { name: take entry.name, key: take identity.key, point, kind: entry.kind })
  }

  add_second_forms(edit places, take rows.second_cells)
  found = rows.kind_column.map(column => sort_kinds(edit places, rows.register, column))
  Survey {
    places,
    kinds: found,
    second_heading: rows.second_column?.heading,
    repeated_rows,
    at_origin,
    broken_cells: rows.broken_cells,
  }
}
