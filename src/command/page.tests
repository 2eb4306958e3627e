// What the page shows: its maps, keys, numbers and text.
import server/scenarios { CommandResult, run_command, write_file }
import ../main { map_survey, saved_map, saved_picture, saved_text, with_tool, write_places }
import ../reader { across, all_text, is_about, middle, read_maps }
import ../samples { district, header, village, villages }

const small_page: Str = embed "small_page.svg"

test "each map says what was found" with scenarios {
  with_tool(() => {
    write_file("elements", "church: kil-\nany: kil-, rath-\nwood: derry-")
    picture = run_command("survey elements").stdout
    expect picture.contains(">30 of 40 names (75%), 2× the overall share<")
    expect picture.contains(">such as Kilmore<") and picture.count("class='badge'") == 2
    expect picture.count("No concentration stands out from chance.") == 1
    expect picture.count("No name has this element.") == 1
  })
}

test "each element gets its own map, however many rows they take" with scenarios {
  numbers = List.filled_by(each(1, 3, 4, 7), index => index + 1)
  with_tool(() => {
    rows = numbers.map(number => "Name{number},0,0\n".repeat(number)).join("")
    write_places(rows + "Rath,0,0\n".repeat(100 - numbers.sum()))
    write_file("elements", numbers.map(number => "e{number}: name{number}\n").join(""))
    maps = read_maps(run_command("survey elements").stdout)
    expect maps.size == numbers.size
    for index, map in maps {
      number = index + 1
      counted = "{number} of 100 names ({number}%)"
      expect map.heading == "e{number}" and map.texts[..2] == [counted, "name{number}"]
      expect map.hexagons.map(drawn => drawn.tip) == [counted]

      // The key has the survey's share above the word "overall".
      expect map.texts[4..6] == ["{number}%", "overall"]
    }
  })
}

test "a lone name of a rare element is drawn small, and in its neighbors' color" with scenarios {
  with_tool(() => {
    thick = "Kilmore,0,0\n".repeat(10) + "Rath,0,0\n".repeat(90)
    write_places(thick + "Kilbeg,1000,0\n" + "Rath,-1000,0\n".repeat(25))
    [west, town, lone] = read_maps(run_command("survey elements --width 1000").stdout)[0].hexagons
      else panic("there are three hexagons")
    expect lone.tip == "1 of 1 name (100%), sparse and shown as 13%"
    expect [west.color, town.color, lone.color] == ["#8fb0c4", "#f3dda4", "#f3dda4"]

    full = across(town.mark)
    expect is_about(across(west.mark), full / 2.0)
    expect is_about(across(lone.mark), full / 10.0)
  })
}

test "the keys to size and distance agree with the map" with scenarios {
  with_tool(() => {
    write_places(villages() + "Rath,4000,0\n".repeat(20))
    picture = run_command("survey elements --width 2000").stdout
    [west, full, half] = read_maps(picture)[0].hexagons else panic("there are three villages")
    expect all_text(picture).contains("2 names 20 names 40 or more 2 km")

    [_, sample_of_20, sample_of_40] = reader.size_samples(picture) else panic("there are three")
    expect is_about(across(sample_of_20), across(half.mark))
    expect is_about(across(sample_of_40), across(full.mark))
    expect is_about(reader.bar_length(picture), middle(west.ground).distance(middle(full.ground)))
  })
}

test "on a fine map, the numbers leave their hexagons in view" with scenarios {
  var rows = ""
  for row in -4..=4 {
    for column in -46..=46 {
      if (row + column) % 2 != 0 { continue }
      churches = if column == 0 and (row == 0 or row == 2) { 5 } else { 0 }
      rows.add(village(churches, 5, 50_000 + 500 * column, 50_000 + 866 * row))
    }
  }

  with_tool(() => {
    write_file("elements", "church: kil-\n")
    expect map_survey(header + rows, "--evidence 5") == CommandResult {}
    map = saved_map()
    expect map.texts[0] == "10 of 2,095 names (0.48%)"
    expect map.texts.count(text => text.starts_with("5 of 5 names (100%)")) == 2
    [[north], [south]] = map.outlined() else panic("there are two outlines of one hexagon")
    expect map.badges.map(badge => badge.number) == ["1", "2", "1", "2"]
    for drawn in [map.hexagons[north], map.hexagons[south]] {
      expect drawn.color == "#741a38"
      for badge in map.badges[..2] { expect drawn.distance(badge.center) >= badge.radius }
    }
  })
}

test "the title and the labels can't break the picture" with scenarios {
  with_tool(() => {
    write_file("elements", "<b>\u{1}: kil-")
    picture = run_command("survey elements --title R&D").stdout
    expect picture.contains(">R&amp;D</text>") and picture.contains(">&lt;b&gt;\u{fffd}</text>")
  })
}

test "a title, a label and names in capitals are whole, and inside the margins" with scenarios {
  churches = [
    (9, "KILMACANOGUE COMMONS UPPER"),
    (8, "KILMAINHAMWOOD DEMESNE"),
    (7, "KILMOON MOUNTAIN WEST"),
  ]
  rows = [1000, 2000, 4000, 5000].map(west => district([], west, "GORT")).join("")
    + district(churches, 3000, "GORT")
  (title, label) = ("CHURCH NAMES OF MONAGHAN", "CHURCH OR MONASTERY OR HERMITAGE")
  with_tool(() => {
    write_file("elements", "{label}: kil-\n")
    expect map_survey(header + rows, "--title '{title}'") == CommandResult {}
    map = saved_map()
    expect map.heading == label and map.texts[0] == "24 of 200 names (12%)"
    expect map.outlined() == [[2]] and map.texts.has("24 of 40 names (60%), 5× the overall share")
    expect saved_text().starts_with(title)
    expect saved_text().contains("such as {churches.map(church => church.1).join(", ")}")

    lines = reader.text_lines(saved_picture()).filter(line => line.class != "label")
    expect lines.filter(line => line.start.x + line.width() > 480.0).map(line => line.text) == []
  })
}

test "a small survey's whole picture is the same, byte for byte" with scenarios {
  rows = """
    Lng;NAME;parish;Lat
    -7,4;Kilmore;Cavan;53,9
    -7,4;Kilbeg;Cavan;53,9
    -7,4;Cill Dara;Cavan;53,9
    -7,4;Falkirk;Cavan;53,9
    -7,4;Kilroe;Cavan;53,9
    -7,3;Gort;;53,9
    -7,3;Drum;;53,9
    -7,3;Lisduff;;53,9
    -7,3;Newtown;;53,9
    -7,3;Kirkby;;53,9

    """
  with_tool(() => {
    write_file("survey", rows)
    write_file("elements", "church: kil-, cill, -kirk\n")
    expect run_command("survey elements --evidence 5") == CommandResult { stdout: small_page }
  })
}

test "a place on a border is drawn in the hexagon on its east, and counts once" with scenarios {
  rows = """
    Gort,1000,500
    Drum,1000,500
    Kilkirk Cill,1500,500
    Gort,2000,500
    Kilbeg,2500,500
    Gort,3000,500
    """
  with_tool(() => {
    write_file("elements", "church: kil-, cill, -kirk\n")
    expect map_survey(header + rows, "--evidence 2") == CommandResult {}
    expect saved_map().counts() == ["0 of 2", "1 of 2", "1 of 2"]
      and saved_map().outlines.is_empty()
  })
}
