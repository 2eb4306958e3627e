// Runs the real main on a simulated machine. The tests here are of its options, files and exit
// codes. Those of each other topic are in command/, and share these helpers.
import random
import server/scenarios {
  CommandResult, check_all_or_nothing, read_file, run_command, start_command, write_file,
}
import ./model
import ./reader { DrawnMap, across, all_text, is_about, middle, read_maps }
import ./samples { district, header, lane, street, village, villages }
import ./command/against_model { SmallEvidence, invented, maps_of }

pub fn write_places(lines: Str) { write_file("survey", model.separate_places(lines)) }

// The machine starts with a "survey" of two villages, and "elements" that has just church.
pub fn with_tool(scene: fn()) {
  scenarios.run(main, autostart: false, files: [("elements", "church: kil-, -kirk\n")], () => {
    write_places(villages())
    scene()
  })
}

pub fn complaint(exit_code: u8, message: Str) -> CommandResult {
  CommandResult { exit_code, stderr: "hexnames: {message}\n" }
}

// Saves this survey's map of hexagons a kilometer wide, and returns what the command says.
pub fn map_survey(file: Str, options: Str = "") -> CommandResult {
  write_file("survey", file)
  run_command("survey elements --width 1000 -o map.svg {options}")
}

pub fn saved_picture() -> Text { read_file("map.svg") else panic("it wasn't saved") }
pub fn saved_text() -> Text { all_text(saved_picture()) }
pub fn saved_map() -> DrawnMap { read_maps(saved_picture())[0] }

test "the picture is printed or saved" with scenarios {
  with_tool(() => {
    printed = run_command("survey elements")
    expect printed.exit_code == 0 and printed.stdout.starts_with("<svg ")
    expect printed.stdout.contains("<title>30 of 40 names (75%)</title>")
    expect printed.stdout.count("class='outline'") == 1
    expect run_command("survey elements -o map.svg").stdout == ""
    expect read_file("map.svg") == printed.stdout
  })
}

test "each map says what was found" with scenarios {
  with_tool(() => {
    write_file("elements", "church: kil-\nany: kil-, rath-\nwood: derry-")
    picture = run_command("survey elements").stdout
    expect picture.contains(">30 of 40 names (75%), 2× the overall share<")
    expect picture.contains(">such as Kilmore<") and picture.count("class='badge'") == 2
    expect picture.count("No concentration stands out from chance.") == 1
    expect picture.count("No name has this element.") == 1
  })
}

test "each element gets its own map, however many rows they take" with scenarios {
  numbers = List.filled_by(each(1, 3, 4, 7), index => index + 1)
  with_tool(() => {
    rows = numbers.map(number => "Name{number},0,0\n".repeat(number)).join("")
    write_places(rows + "Rath,0,0\n".repeat(100 - numbers.sum()))
    write_file("elements", numbers.map(number => "e{number}: name{number}\n").join(""))
    maps = read_maps(run_command("survey elements").stdout)
    expect maps.size == numbers.size
    for index, map in maps {
      number = index + 1
      counted = "{number} of 100 names ({number}%)"
      expect map.heading == "e{number}" and map.texts[..2] == [counted, "name{number}"]
      expect map.hexagons.map(drawn => drawn.tip) == [counted]

      // The key has the survey's share above the word "overall".
      expect map.texts[4..6] == ["{number}%", "overall"]
    }
  })
}

test "the keys to size and distance agree with the map" with scenarios {
  with_tool(() => {
    write_places(villages() + "Rath,4000,0\n".repeat(20))
    picture = run_command("survey elements --width 2000").stdout
    [west, full, half] = read_maps(picture)[0].hexagons else panic("there are three villages")
    expect all_text(picture).contains("2 names 20 names 40 or more 2 km")

    [_, sample_of_20, sample_of_40] = reader.size_samples(picture) else panic("there are three")
    expect is_about(across(sample_of_20), across(half.mark))
    expect is_about(across(sample_of_40), across(full.mark))
    expect is_about(reader.bar_length(picture), middle(west.ground).distance(middle(full.ground)))
  })
}

test "the width and the evidence can be chosen" with scenarios {
  with_tool(() => {
    expect run_command("survey elements --width 9000").stdout
      .contains("<title>30 of 80 names (38%)</title>")
    expect run_command("survey elements --width 2000 --evidence 80").stdout
      .contains("<title>0 of 40 names (0%), sparse and shown as 38%</title>")
  })
}

test "the title and the labels can't break the picture" with scenarios {
  with_tool(() => {
    write_file("elements", "<b>\u{1}: kil-")
    picture = run_command("survey elements --title R&D").stdout
    expect picture.contains(">R&amp;D</text>") and picture.contains(">&lt;b&gt;\u{fffd}</text>")
  })
}

test "mistakes in the input are explained" with scenarios {
  with_tool(() => {
    write_file("bad", "name,lat,lon\nKilmore,95,0\n")
    expect run_command("bad elements")
      == complaint(1, "bad: line 2: the latitude \"95\" isn't a number from -90 to 90 degrees")
    expect run_command("survey bad") == complaint(
      1,
      "bad: line 1: expected an element and its spellings, as in church: kil-, -kirk",
    )
    expect run_command("survey elements --evidence 81") == complaint(
      1,
      "the survey has 80 names, and a hexagon needs 81. Lower --evidence, or give a --width",
    )
  })
}

test "wrong files and options are refused" with scenarios {
  with_tool(() => {
    expect run_command("x elements") == complaint(2, "\"x\": no such file or folder")
    expect run_command("survey elements -o ./survey") == complaint(2, "--out is one of the inputs")
    expect run_command("survey elements -o elements") == complaint(2, "--out is one of the inputs")
    expect read_file("survey") == model.separate_places(villages())
    expect run_command("survey elements --width 0").exit_code == 2
    expect run_command("survey elements --evidence 1").exit_code == 2
    expect run_command("survey elements -o missing/map.svg").exit_code == 3
  })
}

test "whatever fails, the saved picture is the old one or the new one" with scenarios {
  with_tool(() => {
    write_file("map.svg", "old")
    check_all_or_nothing("survey elements -o map.svg")
  })
}

test "a reader that goes away ends the tool with 141" with scenarios {
  with_tool(() => {
    process = start_command("survey elements")
    process.close_output()
    expect process.wait_for_exit(1m) == 141
  })
}

test "sparse neighbors don't cancel a concentration" with scenarios {
  sparse = [(21_000, 10_000), (19_500, 10_866), (19_500, 9134)]
  usual = [
    (23_000, 10_000),
    (17_000, 10_000),
    (21_500, 12_598),
    (18_500, 12_598),
    (21_500, 7402),
    (18_500, 7402),
  ]
  rows = village(36, 40, 20_000, 10_000)
    + sparse.map(((east, north)) => village(0, 14, east, north)).join("")
    + usual.map(((east, north)) => village(14, 53, east, north)).join("")
  with_tool(() => {
    expect map_survey(header + rows) == CommandResult {}
    map = saved_map()
    expect map.texts[0].starts_with("120 of 400 names")
    expect map.outlined() == [[4]] and map.caption_counts() == ["36 of 40"]
  })
}

test "chance neighbors don't swell a concentration" with scenarios {
  churches = List.filled(12, 1) + [20, 4, 4, 4, 4] + List.filled(8, 1)
  with_tool(() => {
    expect map_survey(header + street(churches, 30, 8000)) == CommandResult {}
    map = saved_map()
    expect map.texts[0].starts_with("56 of 750 names")
    expect map.outlined() == [[12]] and map.caption_counts() == ["20 of 30"]
  })
}

test "a broad concentration is outlined whole" with scenarios {
  churches = List.filled(10, 1) + List.filled(5, 12) + List.filled(10, 1)
  with_tool(() => {
    expect map_survey(header + street(churches, 30, 8000)) == CommandResult {}
    map = saved_map()
    expect map.texts[0].starts_with("80 of 750 names")
    expect map.outlined() == [[10, 11, 12, 13, 14]] and map.caption_counts() == ["60 of 150"]
  })
}

test "a lone name of a rare element is drawn small, and in its neighbors' color" with scenarios {
  with_tool(() => {
    thick = "Kilmore,0,0\n".repeat(10) + "Rath,0,0\n".repeat(90)
    write_places(thick + "Kilbeg,1000,0\n" + "Rath,-1000,0\n".repeat(25))
    [west, town, lone] = read_maps(run_command("survey elements --width 1000").stdout)[0].hexagons
      else panic("there are three hexagons")
    expect lone.tip == "1 of 1 name (100%), sparse and shown as 13%"
    expect [west.color, town.color, lone.color] == ["#8fb0c4", "#f3dda4", "#f3dda4"]

    full = across(town.mark)
    expect is_about(across(west.mark), full / 2.0)
    expect is_about(across(lone.mark), full / 10.0)
  })
}

test "second forms don't change the hexagons, and never lose a match" (
  seed: u32,
  evidence: SmallEvidence,
  is_by_kind: Bool,
) with scenarios {
  rows = invented(seed, evidence, is_by_kind, true)
  with_tool(() => {
    both = maps_of(rows, evidence, is_by_kind, true)
    for index, plain in maps_of(rows, evidence, is_by_kind) {
      expect both[index].hexagons.size == plain.hexagons.size
      for position, drawn in both[index].hexagons {
        before = plain.hexagons[position]
        expect drawn.ground == before.ground and drawn.mark == before.mark
        expect drawn.count().names == before.count().names
        expect drawn.count().matches >= before.count().matches
      }
    }
  })
}

test "with no second form filled in, --also changes nothing above the foot" (
  seed: u32,
  evidence: SmallEvidence,
  is_by_kind: Bool,
) with scenarios {
  var rows = invented(seed, evidence, is_by_kind, false)
  for index, edit row in rows { row.second_form = ["", " ", "?", "- -"][index % 4] }
  with_tool(() => {
    expect maps_of(rows, evidence, is_by_kind, true) == maps_of(rows, evidence, is_by_kind)
  })
}

test "a repeated place has the second forms of all its rows, in whatever order" (seed: u32)
    with scenarios {
  var rng = random.new(seed), rows = List<Text>()
  for east in 0..6 {
    for second in ["", "An Baile", "Kilbeg", "kilbeg", "Rath Kilmore", "Rathmore"] {
      rows.grow_by(1 + rng.below(2), "Newtown,{second},{east},0\n")
    }
  }

  for east in 2000..2060 { rows.push("Oldtown,,{east},0\n") }
  rng.shuffle(edit rows)
  with_tool(() => {
    write_file("survey", "name,irish,easting,northing\n" + rows.join(""))
    write_file("elements", model.elements_file())
    maps = read_maps(run_command("survey elements --also irish --width 1000 --evidence 2").stdout)
    expect maps.map(map => map.counts()) == [["6 of 6", "0 of 60"], ["6 of 6", "0 of 60"]]
    expect maps.map(map => map.texts.last()) == ["such as Kilbeg", "such as Rath Kilmore"]
  })
}

test "a place counts once if either form has the element, and goes by the one that does"
    with scenarios {
  spot = List<Text>.filled(4, "Kilmore,Cill Mhór")
    + List<Text>.filled(2, "Kilbeg,")
    + List<Text>.filled(3, "Bridechurch,Cill Bhríde")
    + List<Text>.filled(2, "Bridewell, Cill Bhríde ")
    + List<Text>.filled(1, "Maryville,Cill Mhuire")
    + List<Text>.filled(18, "Newtown,An Baile Nua")
  fields = [1000, 2000, 4000, 5000].flat_map(east => List.filled_by(30, index => {
    second = if index % 3 == 0 { "" } else { "Gort {index}" }
    "Field{index},{second},{east},500\n"
  }))

  with_tool(() => {
    file = "name,irish,easting,northing\n" + lane(spot, 3000) + fields.join("")
    write_file("elements", "church: kil-, cill\n")
    expect map_survey(file, "--also irish") == CommandResult {}
    map = saved_map()
    expect map.texts[0] == "12 of 150 names (8%)"
    expect map.counts() == ["0 of 30", "0 of 30", "12 of 30", "0 of 30", "0 of 30"]
    expect map.outlined() == [[2]] and map.texts.has("12 of 30 names (40%), 5× the overall share")
    expect map.texts.has("such as Cill Bhríde, Kilmore, Kilbeg")
    expect saved_text().ends_with("make it. The &quot;irish&quot; column was searched too.")

    expect map_survey(file) == CommandResult {}
    expect saved_map().texts[0] == "6 of 150 names (4%)" and saved_text().ends_with("make it.")
  })
}

test "a spelling can't run from one form into the other" with scenarios {
  rows = """
    name,easting,northing,Irish Form
    Baile an,1000,500,Lios Mór
    Lios Beag,1000,500,Gort an
    Fortfield,1000,500,AN LIOS
    Dunmore,3000,500,?
    Oldfort,3000,500,Dún Mór
    Gort,3000,500,
    """
  with_tool(() => {
    write_file("elements", "fort: an lios, dun-\n")
    expect map_survey(rows, "--also 'IRISH FORM' --evidence 3") == CommandResult {}
    expect saved_map().counts() == ["1 of 3", "2 of 3"] and saved_map().outlines.is_empty()
    expect saved_text().ends_with("The &quot;Irish Form&quot; column was searched too.")
  })
}

test "second forms count in their kinds' shares" with scenarios {
  rows = """
    name,irish,easting,northing,type
    Kilmore,Cill Mhór,1000,500,townland
    Bridechurch,Cill Bhríde,1000,500,townland
    Newtown,An Baile Nua,1000,500,townland
    Chapel Acre,Gort Cill,1000,500,field
    Long Acre,,1000,500,field
    Far Acre,An Gort Thall,1000,500,field
    Kilbeg,,3000,500,townland
    Church Park,Cill Bheag,3000,500,field
    Field0,Gort 0,3000,500,field
    Field1,Gort 1,3000,500,field
    Field2,Gort 2,3000,500,field
    Field3,Gort 3,3000,500,field
    """
  with_tool(() => {
    write_file("elements", "church: kil-, cill\n")
    expect map_survey(rows, "--also irish --kind type --evidence 4") == CommandResult {}
    map = saved_map()
    expect map.texts[1..3] == ["field: 2 of 8 names (25%)", "townland: 3 of 4 names (75%)"]
    expect map.counts() == ["3 of 6", "2 of 6"] and map.expected_shares() == ["50%", "33%"]
    expect map.outlines.is_empty()
  })
}

test "a second form doesn't stand in for a blank name" with scenarios {
  with_tool(() => {
    write_file(
      "survey",
      "name,irish,easting,northing\nKilmore,Cill Mhór,1000,500\n,Cill Bhríde,3000,500\n",
    )
    expect run_command("survey elements --also irish --width 1000")
      == complaint(1, "survey: line 3: the name is blank")
  })
}

test "the second forms' column has to be there once, and can't be for names, coordinates or kinds"
    with scenarios {
  rows = "Kilmore,Cill Mhór,1000,500,townland\nBridechurch,Cill Bhríde,1000,500,townland\n"
  with_tool(() => {
    write_file("survey", "name,irish,easting,northing,type\n" + rows)
    expect run_command("survey elements --also gaeilge --width 1000")
      == complaint(1, "survey: the header has no column \"gaeilge\"")
    for wrong in ["Name", "easting", "LAT", "lng", "TYPE --kind type", "cineál --kind CINEÁL"] {
      refused = run_command("survey elements --also {wrong} --width 1000")
      expect refused.exit_code == 2 and refused.stdout == "" and refused.stderr.contains("--also")
    }

    write_file("survey", "name,irish,easting,northing,Irish\n" + rows)
    expect run_command("survey elements --also irish --width 1000")
      == complaint(1, "survey: the header has more than one column \"irish\"")
  })
}

test "on a fine map, the numbers leave their hexagons in view" with scenarios {
  var rows = ""
  for row in -4..=4 {
    for column in -46..=46 {
      if (row + column) % 2 != 0 { continue }
      churches = if column == 0 and (row == 0 or row == 2) { 5 } else { 0 }
      rows.add(village(churches, 5, 50_000 + 500 * column, 50_000 + 866 * row))
    }
  }

  with_tool(() => {
    write_file("elements", "church: kil-\n")
    expect map_survey(header + rows, "--evidence 5") == CommandResult {}
    map = saved_map()
    expect map.texts[0] == "10 of 2,095 names (0.48%)"
    expect map.texts.count(text => text.starts_with("5 of 5 names (100%)")) == 2
    [[north], [south]] = map.outlined() else panic("there are two outlines of one hexagon")
    expect map.badges.map(badge => badge.number) == ["1", "2", "1", "2"]
    for drawn in [map.hexagons[north], map.hexagons[south]] {
      expect drawn.color == "#741a38"
      for badge in map.badges[..2] { expect drawn.distance(badge.center) >= badge.radius }
    }
  })
}

test "a title, a label and names in capitals are whole, and inside the margins" with scenarios {
  churches = [
    (9, "KILMACANOGUE COMMONS UPPER"),
    (8, "KILMAINHAMWOOD DEMESNE"),
    (7, "KILMOON MOUNTAIN WEST"),
  ]
  rows = [1000, 2000, 4000, 5000].map(west => district([], west, "GORT")).join("")
    + district(churches, 3000, "GORT")
  (title, label) = ("CHURCH NAMES OF MONAGHAN", "CHURCH OR MONASTERY OR HERMITAGE")
  with_tool(() => {
    write_file("elements", "{label}: kil-\n")
    expect map_survey(header + rows, "--title '{title}'") == CommandResult {}
    map = saved_map()
    expect map.heading == label and map.texts[0] == "24 of 200 names (12%)"
    expect map.outlined() == [[2]] and map.texts.has("24 of 40 names (60%), 5× the overall share")
    expect saved_text().starts_with(title)
    expect saved_text().contains("such as {churches.map(church => church.1).join(", ")}")

    lines = reader.text_lines(saved_picture()).filter(line => line.class != "label")
    expect lines.filter(line => line.start.x + line.width() > 480.0).map(line => line.text) == []
  })
}
