// Which hexagons the command outlines.
import server/scenarios { CommandResult }
import ../main { complaint, map_survey, saved_map, with_tool }
import ../samples { header, street, village }

test "sparse neighbors don't cancel a concentration" with scenarios {
  sparse = [(21_000, 10_000), (19_500, 10_866), (19_500, 9134)]
  usual = [
    (23_000, 10_000),
    (17_000, 10_000),
    (21_500, 12_598),
    (18_500, 12_598),
    (21_500, 7402),
    (18_500, 7402),
  ]
  rows = village(36, 40, 20_000, 10_000)
    + sparse.map(((east, north)) => village(0, 14, east, north)).join("")
    + usual.map(((east, north)) => village(14, 53, east, north)).join("")
  with_tool(() => {
    expect map_survey(header + rows) == CommandResult {}
    map = saved_map()
    expect map.texts[0].starts_with("120 of 400 names")
    expect map.outlined() == [[4]] and map.caption_counts() == ["36 of 40"]
  })
}

test "chance neighbors don't swell a concentration" with scenarios {
  churches = List.filled(12, 1) + [20, 4, 4, 4, 4] + List.filled(8, 1)
  with_tool(() => {
    expect map_survey(header + street(churches, 30, 8000)) == CommandResult {}
    map = saved_map()
    expect map.texts[0].starts_with("56 of 750 names")
    expect map.outlined() == [[12]] and map.caption_counts() == ["20 of 30"]
  })
}

test "a broad concentration is outlined whole" with scenarios {
  churches = List.filled(10, 1) + List.filled(5, 12) + List.filled(10, 1)
  with_tool(() => {
    expect map_survey(header + street(churches, 30, 8000)) == CommandResult {}
    map = saved_map()
    expect map.texts[0].starts_with("80 of 750 names")
    expect map.outlined() == [[10, 11, 12, 13, 14]] and map.caption_counts() == ["60 of 150"]
  })
}

test "a group is outlined whole if its best core is only equally strong" with scenarios {
  rows = street([40, 20], 40, 1000) + village(0, 40, 5000)
  with_tool(() => {
    expect map_survey(header + rows, "--evidence 80") == complaint(
      0,
      "warning: over a third of the hexagons have fewer than 80 names. Try a larger --width",
    )
    map = saved_map()
    expect map.counts() == ["40 of 40", "20 of 40", "0 of 40"] and map.outlined() == [[0, 1]]
    expect map.texts.has("60 of 80 names (75%), 1.5× the overall share")
  })
}
