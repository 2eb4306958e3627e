// Rows that may be mistakes: places at 0, 0, and cells with a line break inside.
import random
import server/scenarios { CommandResult, run_command, write_file }
import ../main { complaint, map_survey, saved_map, with_tool }
import ../samples { header }

table Coordinate | text: Str   | is_zero: Bool {
  zero           | "0"         | true
  negative_zero  | "-0.00"     | true
  exponent       | "0e5"       | true
  tiny           | "0.0000001" | false
  ordinary       | "-7.5"      | false
}

fn line_break_warning(cells: Int, line: Int) -> Text {
  found = if cells == 1 {
    "1 cell has a line break inside, and starts"
  } else {
    "{cells} cells have a line break inside, and the first starts"
  }

  "hexnames: warning: {found} on line {line}. If rows are missing, look for a stray quotation mark"
}

test "0, 0 in degrees is refused" with scenarios {
  with_tool(() => {
    write_file(
      "survey",
      "name,latitude,longitude\nKilmore,53.99,-7.41\nGreenwich,51.48,0\nBallybeg,0.0,0\n",
    )
    expect run_command("survey elements --evidence 2")
      == complaint(1, "survey: line 4: the place is at 0, 0, which usually means unknown")
  })
}

test "0, 0 in meters is mapped, with a warning if several places are there" with scenarios {
  with_tool(() => {
    rows = "Kilmore,0,0\nBallybeg,0,0\nKilmore,0,0\nLisduff,400,300\nDrumard,400,0\n"
    result = map_survey(header + rows, "--evidence 2")
    expect saved_map().texts[0] == "1 of 4 names (25%)" and saved_map().outlines.is_empty()
    expect result.exit_code == 0 and result.stdout == ""
    expect result.stderr.lines() == [
      "hexnames: warning: 1 repeated row was left out",
      "hexnames: warning: 2 places are at 0, 0, which may mean unknown",
    ]
  })
}

test "however many places are at 0, 0, the user is told, and of no others" (
  first: (Coordinate, Coordinate),
  rest: List<(Coordinate, Coordinate)>,
) with scenarios {
  places = [first] + rest
  rows = List
    .filled_by(places.size, index => "Bal{index},{places[index].0.text},{places[index].1.text}\n")
    .join("")
  is_unknown = places.map(((one, other)) => one.is_zero and other.is_zero)
  with_tool(() => {
    write_file("survey", "name,lat,lon\n" + rows)
    in_degrees = run_command("survey elements --width 1000")
    if is_unknown.find(true) is some(index) {
      expect in_degrees == complaint(
        1,
        "survey: line {index + 2}: the place is at 0, 0, which usually means unknown",
      )
    } else {
      expect in_degrees.exit_code == 0 and not in_degrees.stderr.contains("0, 0")
    }

    // Listing the rows twice adds no places.
    write_file("survey", header + rows + rows)
    in_meters = run_command("survey elements --width 1000")
    expect in_meters.stdout.contains(">{places.size.with_noun("name", "names")} in ")
    unknown = is_unknown.count(each => each)
    if unknown >= 2 {
      expect in_meters.stderr.contains(
        "warning: {unknown} places are at 0, 0, which may mean unknown\n"
      )
    } else {
      expect not in_meters.stderr.contains("0, 0")
    }
  })
}

test "ditto marks that swallow rows get a warning, and the picture is as CSV has it"
    with scenarios {
  rows = """
    name,easting,northing,parish
    Kilmore,1,1,Cavan
    Gort,2,2,"
    Kilbeg,3,3,"
    Drum,4,4,"
    Kilroe,5,5,"

    """
  with_tool(() => {
    result = map_survey(rows, "--evidence 2")
    expect saved_map().texts[0] == "1 of 3 names (33%)" and saved_map().outlines.is_empty()
    expect result == CommandResult { stderr: line_break_warning(2, 3) + "\n" }
  })
}

// Cells of the header, of blank and repeated rows, and of an unused column are all drawn.
test "however many cells have line breaks, and wherever, the user is told of the first" (seed: u32)
    with scenarios {
  rows: List<[Str; 4]> = [
    ["", "", "", ""],
    ["name", "easting", "northing", "parish"],
    ["Kilmore", "1", "1", "Cavan"],
    ["", "", "", ""],
    ["Gort", "2", "2", "\"\""],
    ["Kilmore", "1", "1", ""],
    ["Drum", "3", "3", "Cavan, East"],
    ["", "", "", ""],
  ]
  var rng = random.new(seed), file = "", unbroken = "", starts = List<Int>()
  chance = [0.0, 0.03, 0.1, 0.4][rng.below(4)]
  for row in rows {
    ending = ["\n", "\r\n", "\n\n"][rng.below(3)]
    for index, cell in row {
      var inside = " "
      if rng.chance(chance) {
        starts.push(file.count("\n") + 1)
        inside = ["\n", "\r\n", "\r", "\n \n"][rng.below(4)]
      }

      after = if index == 3 { ending } else { "," }
      file.add("\"{cell}{inside}\"{after}")
      unbroken.add("\"{cell}\"{after}")
    }
  }

  // With the usual evidence, the survey is refused for having too few names.
  command = "survey elements {each("--evidence 2", "")}"
  with_tool(() => {
    write_file("survey", unbroken)
    plain = run_command(command)
    expect not plain.stderr.contains("line break")

    write_file("survey", file)
    warning = if starts.is_empty() { "" } else { line_break_warning(starts.size, starts[0]) + "\n" }
    expect run_command(command) == CommandResult { ..plain, stderr: warning + plain.stderr }
  })
}
