// Comparing each name with its own kind, by --kind.
import random
import server/scenarios { CommandResult, read_file, run_command, write_file }
import ../main { complaint, map_survey, saved_map, saved_picture, saved_text, with_tool }
import ../model
import ../reader { read_maps }
import ../samples { street, village }
import ./against_model { SmallEvidence, maps_of }

fn map_by_kind(rows: Str, options: Str = "--kind type") -> CommandResult {
  map_survey("name,easting,northing,type\n" + rows, options)
}

fn small_kinds_warning(evidence: Int) -> CommandResult {
  complaint(0, "warning: over a third of the names are in kinds with fewer than {evidence} names")
}

test "the kinds' column has to be there once, and can't be for names or coordinates"
    with scenarios {
  rows = village(1, 2, -1000, kind: "townland") + village(0, 2, 1000, kind: "field")
  with_tool(() => {
    expect map_by_kind(rows, "--kind class --evidence 2")
      == complaint(1, "survey: the header has no column \"class\"")
    for heading in ["Name", "easting", "NORTHING", "lat", "latitude", "lon", "Long", "lng"] {
      refused = map_by_kind(rows, "--kind {heading} --evidence 2")
      expect refused.exit_code == 2 and refused.stdout == "" and refused.stderr.contains("--kind")
    }

    write_file("survey", "name,lat,lon,type,Type\nKilmore,1,2,bog,bog\n")
    expect run_command("survey elements --kind type")
      == complaint(1, "survey: the header has more than one column \"type\"")
    expect read_file("map.svg") is none
  })
}

test "a kind has one form, and a repeated place has one kind" with scenarios {
  rows = """
    Kilmore,-1000,500,townland
    KILMORE,-1000,500,Holy Well
    Kilbeg,-1000,500,
    Kilbeg,-1000,500,Townland
    Toberbride,-1000,500,holy-well
    Ballybeg,1000,500, TOWNLAND\u{20}
    Drumard,1000,500,townland
    Kilroe,1000,500,?
    Gortbane,1000,500,
    """
  with_tool(() => {
    expect map_by_kind(rows, "--kind type --evidence 2")
      == complaint(0, "warning: 2 repeated rows were left out")
    map = saved_map()
    expect map.texts[..5] == [
      "3 of 7 names (43%)",
      "TOWNLAND: 1 of 3 names (33%)",
      "Holy Well: 1 of 2 names (50%)",
      "(blank): 1 of 2 names (50%)",
      "kil-, -kirk",
    ]

    // The first is at exactly 1.5 times 4/9.
    expect map.expected_shares() == ["44%", "42%"] and map.colors() == ["#f3ad5f", "#c3d3d8"]
    expect map.outlines.is_empty()
  })
}

test "by kind too, neither the rows' order nor their repeats change the picture" (seed: u32)
    with scenarios {
  lines = model.survey_file(model.with_kinds(model.invent(seed, 5), seed)).lines()
  var rng = random.new(seed), rows = lines[1..].map(line => copy line)
  for line in lines[1..] {
    if rng.chance(0.3) { rows.push(line.replace("field,", "townland,")) }
  }

  rng.shuffle(edit rows)
  with_tool(() => {
    write_file("survey", lines.join("\n"))
    plain = run_command("survey elements --width 1000 --evidence 5 --kind type")
    write_file("survey", "{lines[0]}\n{rows.join("\n")}")
    expect plain.exit_code == 0
    expect run_command("survey elements --width 1000 --evidence 5 --kind type").stdout
      == plain.stdout
  })
}

test "the five largest kinds are listed, and the rest are counted" with scenarios {
  six = village(2, 10, -1000, kind: "townland")
    + village(0, 1, -1000, kind: "rock")
    + village(0, 2, -1000, kind: "lake")
    + village(1, 2, 1000, kind: "hill")
    + village(1, 2, 1000, kind: "Well")
    + village(1, 1, 1000, kind: "bog")
  with_tool(() => {
    expect map_by_kind(six + village(0, 1, 1000, kind: "ford"), "--kind type --evidence 3")
      == small_kinds_warning(3)
    map = saved_map()
    expect map.texts[1..7] == [
      "townland: 2 of 10 names (20%)",
      "hill: 1 of 2 names (50%)",
      "lake: 0 of 2 names (0%)",
      "Well: 1 of 2 names (50%)",
      "bog: 1 of 1 name (100%)",
      "and 2 more kinds",
    ]
    expect map.expected_shares() == ["15%", "50%"] and map.colors() == ["#f3dda4", "#f3dda4"]
    expect map.outlines.is_empty()

    expect map_by_kind(six).exit_code == 0 and saved_map().texts[6] == "and 1 more kind"
    expect map_by_kind(six.replace(",rock", ",bog")).exit_code == 0
    expect saved_map().texts[6] == "kil-, -kirk"
  })
}

test "a third of the names may be in small kinds, and any more get a warning" with scenarios {
  with_tool(() => {
    third = village(3, 30, 0, kind: "townland")
      + village(1, 10, 0, kind: "hill")
      + village(1, 5, 0, kind: "bog")
    expect map_by_kind(third) == CommandResult {}
    expect map_by_kind(third + village(0, 1, 0, kind: "lake")) == small_kinds_warning(30)
    expect map_by_kind(third, "--kind type --evidence 31") == small_kinds_warning(31)
    expect not map_by_kind(third, "--evidence 50").stderr.contains("kinds")
  })
}

test "kinds don't change the hexagons, and a single kind doesn't change colors or outlines" (
  seed: u32,
  evidence: SmallEvidence,
) with scenarios {
  rows = model.invent(seed, evidence)
  with_tool(() => {
    single = maps_of(rows, evidence, true)
    mixed = maps_of(model.with_kinds(rows, seed), evidence, true)
    for index, plain in maps_of(model.with_kinds(rows, seed), evidence) {
      expect single[index].colors() == plain.colors() and single[index].outlines == plain.outlines
      expect mixed[index].hexagons.size == plain.hexagons.size
      for position, drawn in mixed[index].hexagons {
        before = plain.hexagons[position]
        expect drawn.ground == before.ground and drawn.mark == before.mark
        expect drawn.tip.starts_with("{before.tip}, ")
      }
    }
  })
}

test "a sparse hexagon's expected share is topped up as its shown share is" with scenarios {
  rows = village(3, 4, -2000, kind: "townland")
    + village(1, 18, -1000, kind: "field")
    + village(1, 2, 1000, kind: "field")
    + village(2, 6, 2000, kind: "townland")
  with_tool(() => {
    expect map_by_kind(rows, "--kind type --evidence 10").exit_code == 0
    map = saved_map()
    expect map.texts[1..3] == ["field: 2 of 20 names (10%)", "townland: 5 of 10 names (50%)"]
    expect map.hexagons[0].tip == "3 of 4 names (75%), sparse and shown as 33%, 26% expected"
    expect map.expected_shares() == ["26%", "10%", "37%", "37%"]
    expect map.colors() == ["#f3dda4", "#c3d3d8", "#c3d3d8", "#c3d3d8"]
    expect map.key_colors == model.colors.map(color => color.1) and map.texts.has("expected")
    expect map.outlines.is_empty()
  })
}

test "a district isn't outlined just because it lacks a kind" with scenarios {
  rows = street([12; 9], 30, -4000, kind: "townland") + street([1; 4], 100, -4000, kind: "field")
  with_tool(() => {
    expect map_by_kind(rows) == CommandResult {}
    map = saved_map()
    expect map.texts[1..3] == ["field: 4 of 400 names (1%)", "townland: 108 of 270 names (40%)"]
    expect map.expected_shares() == List<Text>.filled(4, "10%") + List<Text>.filled(5, "40%")
    expect map.colors() == List<Text>.filled(9, "#f3dda4") and map.outlines.is_empty()

    expect map_by_kind(rows, "") == CommandResult {}
    expect saved_map().outlined() == [[4, 5, 6, 7, 8]]
  })
}

test "a spot within one kind is outlined, though its share is below the survey's" with scenarios {
  rows =
    street([0, 0, 12, 0, 0], 60, -4000, kind: "field") + street([24; 4], 40, 1000, kind: "townland")
  with_tool(() => {
    expect map_by_kind(rows, "--kind TYPE") == CommandResult {}
    map = saved_map()
    expect map.texts[..3] == [
      "108 of 460 names (23%)",
      "field: 12 of 300 names (4%)",
      "townland: 96 of 160 names (60%)",
    ]
    expect map.expected_shares() == List<Text>.filled(5, "4%") + List<Text>.filled(4, "60%")
    expect map.colors()
      == ["#8fb0c4", "#8fb0c4", "#741a38", "#8fb0c4", "#8fb0c4"] + List<Text>.filled(4, "#f3dda4")
    expect map.outlined() == [[2]] and map.texts.has("12 of 60 names (20%), 5× the expected 4%")

    text = saved_text()
    expect text.contains("compared with the share that&#39;s expected for their kinds.")
    expect text.contains("&quot;type&quot; column gives each name&#39;s kind")
    expect not text.contains("overall")
  })
}

test "a kind that always has the element, or never, is just as expected" with scenarios {
  rows = village(30, 30, -2000, kind: "chapel") + street([0; 4], 30, -1000, kind: "field")
  with_tool(() => {
    expect map_by_kind(rows) == CommandResult {}
    map = saved_map()
    expect map.texts[1..3] == ["field: 0 of 120 names (0%)", "chapel: 30 of 30 names (100%)"]
    expect map.expected_shares() == ["100%", "0%", "0%", "0%", "0%"]
    expect map.colors() == ["#f3dda4"] + List<Text>.filled(4, "#8fb0c4") and map.outlines.is_empty()
  })
}

test "hexagons of such a kind aren't high, so they don't join two spots" with scenarios {
  (kind, churches) = each(("chapel", 30), ("lake", 0))
  rows = street([0, 0, 0, 20], 30, -4000, kind: "field")
    + village(churches, 30, 0, kind: kind)
    + street([20, 0, 0, 0], 30, 1000, kind: "field")
  with_tool(() => {
    expect map_by_kind(rows) == CommandResult {}
    expect saved_map().outlined() == [[3], [5]]
  })
}

test "a kind that always has the element is in a caption, but not among its three matches"
    with scenarios {
  chapels = List.filled_by(27, index => "Kilc{index} Holy,3000,500,chapel\n").join("")
  fields = "Kilmore Holy,3000,500,field\nKilbeg Holy,3000,500,field\nHoly Acre,3000,500,field\n"
  rows = chapels
    + fields
    + [1000, 2000, 4000, 5000].map(east => village(0, 150, east, kind: "field")).join("")
  with_tool(() => {
    write_file("elements", "church: kil-\nholy: holy\n")
    expect map_by_kind(rows) == CommandResult {}
    [church, holy] = read_maps(saved_picture()) else panic("there are two elements")
    expect church.texts[0] == "29 of 630 names (4.6%)" and church.outlines.is_empty()
    expect holy.texts[0] == "30 of 630 names (4.8%)" and holy.outlined() == [[2]]
    expect holy.texts.has("30 of 30 names (100%), 1.1× the expected 90%")
  })
}

test "a kind's names are among the three matches as soon as one of them lacks the element"
    with scenarios {
  rows = village(29, 29, 0, kind: "chapel")
    + village(1, 1, 0, kind: "field")
    + street([0; 4], 300, 1000, kind: "field")
  with_tool(() => {
    expect map_by_kind(rows) == CommandResult {} and saved_map().outlines.is_empty()
    expect map_by_kind(rows + village(0, 1, 4000, kind: "chapel")) == CommandResult {}
    expect saved_map().outlined() == [[0]]
  })
}
