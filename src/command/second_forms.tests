// Searching a second form of each name, by --also.
import random
import server/scenarios { CommandResult, run_command, write_file }
import ../main { complaint, map_survey, saved_map, saved_text, with_tool }
import ../model
import ../reader { read_maps }
import ../samples { lane }
import ./against_model { SmallEvidence, invented, maps_of }

test "the second forms' column has to be there once, and can't be for names, coordinates or kinds"
    with scenarios {
  rows = "Kilmore,Cill Mhór,1000,500,townland\nBridechurch,Cill Bhríde,1000,500,townland\n"
  with_tool(() => {
    write_file("survey", "name,irish,easting,northing,type\n" + rows)
    expect run_command("survey elements --also gaeilge --width 1000")
      == complaint(1, "survey: the header has no column \"gaeilge\"")
    for wrong in ["Name", "easting", "LAT", "lng", "TYPE --kind type", "cineál --kind CINEÁL"] {
      refused = run_command("survey elements --also {wrong} --width 1000")
      expect refused.exit_code == 2 and refused.stdout == "" and refused.stderr.contains("--also")
    }

    write_file("survey", "name,irish,easting,northing,Irish\n" + rows)
    expect run_command("survey elements --also irish --width 1000")
      == complaint(1, "survey: the header has more than one column \"irish\"")
  })
}

test "a second form doesn't stand in for a blank name" with scenarios {
  with_tool(() => {
    write_file(
      "survey",
      "name,irish,easting,northing\nKilmore,Cill Mhór,1000,500\n,Cill Bhríde,3000,500\n",
    )
    expect run_command("survey elements --also irish --width 1000")
      == complaint(1, "survey: line 3: the name is blank")
  })
}

test "a place counts once if either form has the element, and goes by the one that does"
    with scenarios {
  spot = List<Text>.filled(4, "Kilmore,Cill Mhór")
    + List<Text>.filled(2, "Kilbeg,")
    + List<Text>.filled(3, "Bridechurch,Cill Bhríde")
    + List<Text>.filled(2, "Bridewell, Cill Bhríde ")
    + List<Text>.filled(1, "Maryville,Cill Mhuire")
    + List<Text>.filled(18, "Newtown,An Baile Nua")
  fields = [1000, 2000, 4000, 5000].flat_map(east => List.filled_by(30, index => {
    second = if index % 3 == 0 { "" } else { "Gort {index}" }
    "Field{index},{second},{east},500\n"
  }))

  with_tool(() => {
    file = "name,irish,easting,northing\n" + lane(spot, 3000) + fields.join("")
    write_file("elements", "church: kil-, cill\n")
    expect map_survey(file, "--also irish") == CommandResult {}
    map = saved_map()
    expect map.texts[0] == "12 of 150 names (8%)"
    expect map.counts() == ["0 of 30", "0 of 30", "12 of 30", "0 of 30", "0 of 30"]
    expect map.outlined() == [[2]] and map.texts.has("12 of 30 names (40%), 5× the overall share")
    expect map.texts.has("such as Cill Bhríde, Kilmore, Kilbeg")
    expect saved_text().ends_with("make it. The &quot;irish&quot; column was searched too.")

    expect map_survey(file) == CommandResult {}
    expect saved_map().texts[0] == "6 of 150 names (4%)" and saved_text().ends_with("make it.")
  })
}

test "a spelling can't run from one form into the other" with scenarios {
  rows = """
    name,easting,northing,Irish Form
    Baile an,1000,500,Lios Mór
    Lios Beag,1000,500,Gort an
    Fortfield,1000,500,AN LIOS
    Dunmore,3000,500,?
    Oldfort,3000,500,Dún Mór
    Gort,3000,500,
    """
  with_tool(() => {
    write_file("elements", "fort: an lios, dun-\n")
    expect map_survey(rows, "--also 'IRISH FORM' --evidence 3") == CommandResult {}
    expect saved_map().counts() == ["1 of 3", "2 of 3"] and saved_map().outlines.is_empty()
    expect saved_text().ends_with("The &quot;Irish Form&quot; column was searched too.")
  })
}

test "a repeated place has the second forms of all its rows, in whatever order" (seed: u32)
    with scenarios {
  var rng = random.new(seed), rows = List<Text>()
  for east in 0..6 {
    for second in ["", "An Baile", "Kilbeg", "kilbeg", "Rath Kilmore", "Rathmore"] {
      rows.grow_by(1 + rng.below(2), "Newtown,{second},{east},0\n")
    }
  }

  for east in 2000..2060 { rows.push("Oldtown,,{east},0\n") }
  rng.shuffle(edit rows)
  with_tool(() => {
    write_file("survey", "name,irish,easting,northing\n" + rows.join(""))
    write_file("elements", model.elements_file())
    maps = read_maps(run_command("survey elements --also irish --width 1000 --evidence 2").stdout)
    expect maps.map(map => map.counts()) == [["6 of 6", "0 of 60"], ["6 of 6", "0 of 60"]]
    expect maps.map(map => map.texts.last()) == ["such as Kilbeg", "such as Rath Kilmore"]
  })
}

test "second forms count in their kinds' shares" with scenarios {
  rows = """
    name,irish,easting,northing,type
    Kilmore,Cill Mhór,1000,500,townland
    Bridechurch,Cill Bhríde,1000,500,townland
    Newtown,An Baile Nua,1000,500,townland
    Chapel Acre,Gort Cill,1000,500,field
    Long Acre,,1000,500,field
    Far Acre,An Gort Thall,1000,500,field
    Kilbeg,,3000,500,townland
    Church Park,Cill Bheag,3000,500,field
    Field0,Gort 0,3000,500,field
    Field1,Gort 1,3000,500,field
    Field2,Gort 2,3000,500,field
    Field3,Gort 3,3000,500,field
    """
  with_tool(() => {
    write_file("elements", "church: kil-, cill\n")
    expect map_survey(rows, "--also irish --kind type --evidence 4") == CommandResult {}
    map = saved_map()
    expect map.texts[1..3] == ["field: 2 of 8 names (25%)", "townland: 3 of 4 names (75%)"]
    expect map.counts() == ["3 of 6", "2 of 6"] and map.expected_shares() == ["50%", "33%"]
    expect map.outlines.is_empty()
  })
}

test "second forms don't change the hexagons, and never lose a match" (
  seed: u32,
  evidence: SmallEvidence,
  is_by_kind: Bool,
) with scenarios {
  rows = invented(seed, evidence, is_by_kind, true)
  with_tool(() => {
    both = maps_of(rows, evidence, is_by_kind, true)
    for index, plain in maps_of(rows, evidence, is_by_kind) {
      expect both[index].hexagons.size == plain.hexagons.size
      for position, drawn in both[index].hexagons {
        before = plain.hexagons[position]
        expect drawn.ground == before.ground and drawn.mark == before.mark
        expect drawn.count().names == before.count().names
        expect drawn.count().matches >= before.count().matches
      }
    }
  })
}

test "with no second form filled in, --also changes nothing above the foot" (
  seed: u32,
  evidence: SmallEvidence,
  is_by_kind: Bool,
) with scenarios {
  var rows = invented(seed, evidence, is_by_kind, false)
  for index, edit row in rows { row.second_form = ["", " ", "?", "- -"][index % 4] }
  with_tool(() => {
    expect maps_of(rows, evidence, is_by_kind, true) == maps_of(rows, evidence, is_by_kind)
  })
}

test "a repeated row is left out, but its second form still matches" with scenarios {
  rows = """
    name,irish,easting,northing
    Newtown,An Baile Nua,1000,500
    Gort,,1200,500
    NEWTOWN,Cill Nua,1000,500
    """
  with_tool(() => {
    write_file("elements", "church: kil-, cill, -kirk\n")
    expect map_survey(rows, "--also irish --evidence 2")
      == complaint(0, "warning: 1 repeated row was left out")
    expect saved_map().counts() == ["1 of 2"] and saved_map().outlines.is_empty()
  })
}
