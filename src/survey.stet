// Turns a survey's rows into places on a flat map, each of which counts once.
import csv
import unicode
import ./elements { Element, SearchKey }
import ./hexagons { Point }
import ./kinds { Kinds, Register }
import ./projection { Degrees, Meters }
import ./survey_file { BrokenCells, Row, SurveyError }

// Another form of a place's name, such as its Irish one.
pub data SecondForm { written: Text, key: SearchKey }

// `point` is measured from the middle of the survey. `kind` is a position in the survey's kinds,
// and is 0 for every place if no kinds were read. There are only several `second_forms` if the
// place's rows disagree, and then they're in the order of their code points.
pub data Place {
  name: Text,
  key: SearchKey,
  point: Point,
  kind: Size = 0,
  second_forms: List<SecondForm> = [],
}

// Each form is searched by itself, so a spelling can't run from one into another.
pub fn Place.has(self, element: Element) -> Bool {
  // No match is lost, and only a second form that has the element gains one.
  claim if element.is_in(@key) { result }
  claim if not element.is_in(@key) {
    result == any form in @second_forms { element.is_in(form.key) }
  }

  element.is_in(@key) or @second_forms.any(form => element.is_in(form.key))
}

// The name if that has the element, and otherwise the first of the second forms that does.
pub fn Place.form_with(self, element: Element) -> Str? {
  claim (result is not none)
    == (element.is_in(@key) or any form in @second_forms { element.is_in(form.key) })
  claim if element.is_in(@key) { result == @name }
  claim if not element.is_in(@key) and result is some(written) {
    any form in @second_forms { form.written == written and element.is_in(form.key) }
  }

  if element.is_in(@key) { return @name }
  @second_forms.first_where(form => element.is_in(form.key))?.written
}

// `repeated_rows` were left out, because another row is the same place. `at_origin` counts the
// places that the file has at exactly 0, 0. `second_heading` is that of the second forms.
pub data Survey {
  places: List<Place>,
  kinds: Kinds?,
  second_heading: Text?,
  repeated_rows: Size,
  at_origin: Size,
  broken_cells: BrokenCells,
}

// Rows are one place if they have the same words at the same coordinates. Those are as the file has
// them, in degrees or meters, and are kept as bits because a float can't be part of a Map's key.
data Identity { key: SearchKey, east_bits: u64, north_bits: u64 }

// Adding 0 turns -0 into 0, which is the same number with other bits.
fn Identity.new(name: Str, east: F64, north: F64) -> Identity {
  Identity {
    key: SearchKey(name),
    east_bits: (east + 0.0).bits(),
    north_bits: (north + 0.0).bits(),
  }
}

fn Identity.east(self) -> F64 { F64.from_bits(@east_bits) }
fn Identity.north(self) -> F64 { F64.from_bits(@north_bits) }
fn Identity.is_at_origin(self) -> Bool { @east() == 0.0 and @north() == 0.0 }

// Of all a place's rows, it has the form of the name that's first by code point, and the first
// kind, so that the order of the rows can't choose them. `kind_number` is from the register, or is
// 0 if no kinds were read.
data Entry { name: Text, kind_number: Size }

// The rows that have been read, with one entry for each place. `second_cells` has the position of
// each row's entry, and what the row gives as its second form.
data MergedRows {
  entries: Map<Identity, Entry> = Map(),
  count: Size = 0,
  register: Register = Register(),
  second_cells: List<(Size, Text)> = [],
}

fn MergedRows.add(edit self, row: Row) {
  kind_number = if row.kind is some(written) { @register.add(written) } else { 0 }
  identity = Identity(row.name, row.east, row.north)
  position = @entries.position_or_insert(identity, Entry { name: row.name, kind_number })
  edit entry = @entries.value_at(position)
  if row.name < entry.name { entry.name = row.name }
  if kind_number != entry.kind_number and @register.is_before(kind_number, entry.kind_number) {
    entry.kind_number = kind_number
  }

  if row.second_form is some(written) { @second_cells.push((position, unicode.trim(written))) }
  @count += 1
}

// For each kind that has a place, its number in the register and its position in the survey's
// kinds.
fn MergedRows.order_kinds(self) -> Map<Size, Size> {
  var used = Set<Size>()
  for _, entry in @entries { _ = used.add(entry.kind_number) }

  var numbers = used.keys(), order = Map<Size, Size>()
  numbers.sort_with((one, other) => @register.is_before(one, other))
  for position, number in numbers { order[number] = position }
  order
}

// Where each place is on a flat map.
fn MergedRows.positions(self, is_in_degrees: Bool) -> List<Meters> {
  if is_in_degrees {
    projection.flatten(@entries.map((place, _) => Degrees {
      latitude: place.north(),
      longitude: place.east(),
    }))
  } else {
    @entries.map((place, _) => Meters { east: place.east(), north: place.north() })
  }
}

fn midpoint(values: [F64]) -> F64 {
  (some(low), some(high)) =
    (values.min_by(value => value), values.max_by(value => value)) else panic("a survey has places")
  (low + high) / 2.0
}

// A place keeps the second forms of all its rows, so that their order can't choose one, and no
// match is lost.
fn add_second_forms(edit places: [Place], take cells: List<(Size, Text)>) {
  cells.sort()
  cells.dedup()
  for (position, written) in take cells {
    key = SearchKey(written)
    if not key.has_words() { continue }
    places[position].second_forms.push(SecondForm { written, key })
  }
}

pub fn parse(text: Str, kind_heading: Text? = none, second_heading: Text? = none) -> Survey {
  var rows = MergedRows {}
  file = survey_file.read_rows(
    text,
    kind_heading,
    second_heading,
    row => rows.add(row),
  ) catch csv.ParseError(error) {
    fail SurveyError.malformed(error)
  }

  if rows.entries.is_empty() { fail SurveyError.empty }

  repeated_rows = rows.count - rows.entries.size
  at_origin = rows.entries.count((place, _) => place.is_at_origin())
  positions = rows.positions(file.is_in_degrees)
  east = midpoint(positions.map(position => position.east))
  north = midpoint(positions.map(position => position.north))
  kind_order = rows.order_kinds()
  var places = List<Place>()
  for identity, entry in take rows.entries {
    position = positions[places.size]
    point = Point.from_meters(position.east - east, position.north - north)
      else panic("coordinates are within their limits")
    kind = kind_order[entry.kind_number]
    places.push(Place { name: take entry.name, key: take identity.key, point, kind })
  }

  add_second_forms(edit places, take rows.second_cells)
  Survey {
    places,
    kinds: file.kind_heading.map(column => Kinds {
      column,
      labels: kind_order.map((number, _) => rows.register.label(number)),
    }),
    second_heading: file.second_heading,
    repeated_rows,
    at_origin,
    broken_cells: file.broken_cells,
  }
}
