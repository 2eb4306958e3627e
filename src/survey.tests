import random

test "eastings and northings are measured from the middle" {
  places =
    parse("name,easting,northing\nKilmore,1000,5000\n\"Wood, The\",1004,5003.464\n,,\n").places
  expect places.map(place => place.name) == ["Kilmore", "Wood, The"]
  expect places[0].point == Point { east: -2000, north: -1000 }
  expect places[1].point == Point { east: 2000, north: 1000 }
}

test "columns are found by their headings, whatever the separator" {
  expected = parse("name,latitude,longitude\nA,53.5,-8\nB,54,-7.25\n")
  expect expected.places[1].point.east > 0 and expected.places[1].point.north > 0
  expect parse("\u{feff}Lng, Lat ,County,NAME\r\n-8, 53.5,,A\r\n-7.25,54,Cavan,B\r\n") == expected
  expect parse("name\tlat\tlon\nA\t53.5\t-8\nB\t54\t-7.25\n") == expected
  expect parse("name|lat|lon\nA|53.5|-8\nB|54|-7.25\n") == expected
  expect parse("\"name\";\"lat\";\"lon\"\nA;53.5;-8\nB;54;-7.25\n") == expected
  expect parse("name;lat;long\nA;53,5;-8\nB;54;-7,25\n") == expected
}

test "degrees are used if a survey has meters too" {
  expect parse("name,easting,northing,lat,lon\nA,0,0,53.5,-8\nB,9,9,54,-7.25\n")
    == parse("name,lat,lon\nA,53.5,-8\nB,54,-7.25\n")
}

test "the extreme coordinates are accepted" {
  expect parse("name,lat,lon\nA,90,180\nB,-90,-180\n").places.size == 2
  expect parse("name,easting,northing\nA,1e8,1e8\nB,-1e8,-1e8\n").places.size == 2
}

test "a place that can't be mapped is refused, and not skipped" {
  written = each("", "north", "90.1", "nan", "1e999")
  expect parse("name,lat,lon\nA,1,1\nB,{written},1\n") fails SurveyError.bad_coordinate(
    3,
    :latitude,
    written,
  )
  expect parse("name,lat,lon\n{each(" ", "\u{a0}", "\u{200b}")},1,1\n") fails SurveyError.no_name(2)
  expect parse("name,lat,lon\nA,1\n") fails SurveyError.malformed(_)
}

test "a survey needs its columns and a place" {
  expect parse(
    each("", "name,lat,northing\nA,1,1", "lat,lon\n1,1")
  ) fails SurveyError.missing_columns
  expect parse("name,lat,lon\n") fails SurveyError.empty
}

test "damaged input is read or refused" (position: u8, byte: u8) {
  var bytes = copy "name,lat,lon\n\"Dún, An\",53.5,-8\nB,54,-7.25\n".bytes
  bytes[Int(position) % bytes.size] = byte
  surveyed = parse(bytes.utf8_lossy()) catch e {
    expect not e.message().is_empty()
    return
  }

  expect not surveyed.places.is_empty()
}

test "other columns are ignored, even if they share a heading" {
  extra = each("note,Note", " , ", "easting,easting")
  expect parse("name,lat,lon,{extra}\nA,1,2,x,y\n") == parse("name,lat,lon\nA,1,2\n")
}

test "a column that's used can't be there twice, and a row needs one cell for each heading" {
  expect parse(
    "name,lat,lon,{each("Name", "latitude", "lng")}\nA,1,2,3\n"
  ) fails SurveyError.malformed(csv.ParseError { line: 1, kind: :duplicate_column })
  expect parse("name,lat,lon\n \n{each("A,1", "A,1,5,2")}\n") fails SurveyError.malformed(
    csv.ParseError { line: 3, kind: :wrong_cell_count }
  )
}

test "a blank row is skipped, however many cells it has" {
  expected = parse("name,lat,lon\nA,1,2\n")
  expect parse("name,lat,lon\nA,1,2\n{each(" ", ",", ",,,,")}\n") == expected
  expect parse(",,\nname,lat,lon\nA,1,2\n") == expected
}

type Line = Int where 0 <= it <= 3
type Cells = Int where 1 <= it <= 8

table Extra | heading: Str | cell: Str {
  note      | "note"       | "x"
  untitled  | " "          | ""
  easting   | "Easting"    | "unknown"
  listed    | "a|b|c|d|e"  | "1|2|3|4|5"
}

test "extra columns and blank rows make no difference" (
  before: List<Extra>,
  after: List<Extra>,
  blank_rows: List<(Line, Cells)>,
) {
  separator = each(",", ";", "\t")
  var lines = List<Text>()
  for index, cells in [["name", "lat", "lon"], ["A", "53.5", "-8"], ["B", "54", "-7.25"]] {
    left = before.map(extra => "{if index == 0 { extra.heading } else { extra.cell }}{separator}")
    right = after.map(extra => "{separator}{if index == 0 { extra.heading } else { extra.cell }}")
    lines.push(left.join("") + cells.join(separator) + right.join(""))
  }

  for (line, cells) in blank_rows { lines.insert(line, " " + separator.repeat(cells - 1)) }
  expect parse(lines.join("\n")) == parse("name,lat,lon\nA,53.5,-8\nB,54,-7.25\n")
}

// Reads a place of each of these kinds, and returns the labels, and each place's.
fn kinds_of(written: [Str]) -> (List<Text>, List<Text>) {
  rows = List.filled_by(written.size, index => "Bal{index},1,2,{written[index]}\n")
  surveyed = parse("name,lat,lon,type\n" + rows.join(""), "type")
  found = surveyed.kinds else panic("they were asked for")
  (found.labels, surveyed.places.map(place => found.labels[place.kind]))
}

test "kinds with the same words are one, in the form that's first by code point" {
  expect kinds_of(["holy-well", "\u{a0}Holy Well ", " holy  WELL", "Holywell", "Hóly Well"]).1
    == ["Holy Well", "Holy Well", "Holy Well", "Holywell", "Hóly Well"]
  expect kinds_of(["", " ", "?", "--", "blank"]).1
    == ["(blank)", "(blank)", "(blank)", "(blank)", "blank"]
}

test "kinds are ordered by their lower-case words, by code point, with the blank one last" {
  expect kinds_of(["?", "E\u{301}isc", "Well", "bog", "(hill)", "bogs", "bog-hole", "2nd"]).0
    == ["2nd", "bog", "bog-hole", "bogs", "(hill)", "Well", "E\u{301}isc", "(blank)"]
}

test "a repeated place takes the first of its kinds, and a kind with no place is dropped" (
  seed: u32,
) {
  var rows = [
    "A,1,2,Well", "a,1,2,hill", "A,1,2,", "B,1,2,", "B,1,2,lake", "C,1,2,HILL", "C,1,2,bog",
  ]
  var rng = random.new(seed)
  rng.shuffle(edit rows)
  surveyed = parse("name,lat,lon,type\n" + rows.join("\n"), "type")
  expect surveyed.kinds == Kinds { column: "type", labels: ["bog", "HILL", "lake"] }
  expect surveyed.places.map(place => (place.name, place.kind)).sorted()
    == [("A", 1), ("B", 2), ("C", 0)]
  expect surveyed.repeated_rows == 4
}

test "the kind's heading may be in any case, but has to be there once" {
  expect parse("\u{feff} Cineál ;name;lat;lon\nbog;A;1;2\n", each("cineál", "CINEÁL")).kinds
    == Kinds { column: "Cineál", labels: ["bog"] }
  expect parse("name,lat,lon,type\n", "Class") fails SurveyError.missing_named_column("Class")
  expect parse("name,lat,lon,type,TYPE\n", "Type") fails SurveyError.repeated_named_column("Type")
}

// Reads rows such as "A,1,2,Cill", and returns each place's name and second forms.
fn second_forms_of(rows: [Str]) -> List<(Text, List<Text>)> {
  places = parse("name,lat,lon,irish\n" + rows.join("\n"), second_heading: "irish").places
  places.map(place => (place.name, place.second_forms.map(form => form.written))).sorted()
}

test "a second form is trimmed, and a cell with no words is none" {
  expect second_forms_of(["A,1,2,\u{a0}Cill  Mhór. "]) == [("A", ["Cill  Mhór."])]
  expect second_forms_of(["A,1,2,{each("", " ", "?", "- -", "\u{200b}")}"]) == [("A", [])]
}

test "rows with different second forms are still one place, which keeps them all" (seed: u32) {
  var rows = ["A,1,2,", "a,1,2,Lios", "A,1,2,Cill", "A,1,2, Lios", "B,1,2,?", "B,1,2,Dún", "C,1,2,"]
  var rng = random.new(seed)
  rng.shuffle(edit rows)
  expect second_forms_of(rows) == [("A", ["Cill", "Lios"]), ("B", ["Dún"]), ("C", [])]
}

test "the second form's heading may be in any case, but has to be there once" {
  heading = each("béarla", "BÉARLA")
  expect parse("\u{feff} Béarla ;name;lat;lon\nB;A;1;2\n", second_heading: heading).second_heading
    == "Béarla"
  expect parse(
    "name,lat,lon,irish\n",
    second_heading: "Welsh",
  ) fails SurveyError.missing_named_column("Welsh")
  expect parse(
    "name,lat,lon,irish,IRISH\n",
    second_heading: "Irish",
  ) fails SurveyError.repeated_named_column("Irish")
}
