// Which names a spelling finds, as the command counts them.
import server/scenarios { CommandResult, run_command, write_file }
import ../main { complaint, map_survey, saved_map, saved_picture, with_tool }
import ../reader { read_maps }
import ../samples { district, header, lane }

// How many of these names each element is found in. None of them may be outlined.
fn matches_among(names: [Text], list: Str) -> List<Int> {
  write_file("elements", list)
  expect map_survey(header + lane(names, 1), "--evidence 2") == CommandResult {}
  maps = read_maps(saved_picture())
  expect maps.all(map => map.outlines.is_empty())
  maps.map(map => map.hexagons.sum(drawn => drawn.count().matches))
}

test "st.- finds the saints, and doesn't outline the Stokes" with scenarios {
  rows = [1000, 2000, 4000, 5000].map(west => district([(4, "St. Mary's")], west)).join("")
    + district([(4, "St. Mary's"), (26, "Stoke")], 3000)
  with_tool(() => {
    write_file("elements", "saint: st.-\n")
    expect map_survey(header + rows) == CommandResult {}
    map = saved_map()
    expect map.texts[0] == "20 of 200 names (10%)" and map.outlines.is_empty()
    expect map.counts() == List<Text>.filled(5, "4 of 40")
  })
}

test "a period or an apostrophe ends a word, though a hyphen is beside it" with scenarios {
  names: List<Text> = [
    "Stoke", "St Ives", "St.Bees", "Oak", "O'Brien", "O’Neill", "Ross", "Wood's End", "Lyon",
    "L'Isle",
  ]
  list = "saint: st.-\ngrandson: o’-\nowner: -'s\narticle: l'-\nstart: st-\n"
  with_tool(() => { expect matches_among(names, list) == [2, 2, 1, 1, 3] })
}

test "a space beside a spelling's first or last hyphen is refused" with scenarios {
  written = each("kil -", "- kirk")
  with_tool(() => {
    write_file("elements", "fort: rath-\nchurch: {written}, -kirk\n")
    expect run_command("survey elements") == complaint(
      1,
      "elements: line 2: \"{written}\" isn't a spelling, such as cill, kil- or -kirk",
    )
  })
}

test "stræt finds Strǣt too, so the one district that writes Stræt isn't outlined" with scenarios {
  rows = [1000, 2000, 4000, 5000].map(west => district([(10, "Strǣt")], west)).join("")
    + district([(10, "Stræt")], 3000)
  with_tool(() => {
    write_file("elements", "street: stræt\n")
    expect map_survey(header + rows) == CommandResult {}
    map = saved_map()
    expect map.texts[0] == "50 of 200 names (25%)" and map.outlines.is_empty()
    expect map.counts() == List<Text>.filled(5, "10 of 40")
  })
}

test "the likes of æ, ð and ø are letters, and not accents" with scenarios {
  names: List<Text> = [
    "Ísafjörður", "Sæból", "Crèvecœur", "Kəlá", "Łódź", "Strǣt", "Stræt", "Straet", "Samsø",
    "Samso",
  ]
  list = """
    letters: -fjorður, sæbol, crevecœur, kəla, łodz
    ash: stræt
    plain: straet
    long: strǣt
    island: -ø
    """
  with_tool(() => { expect matches_among(names, list) == [5, 2, 3, 1, 1] })
}
