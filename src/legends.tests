const frame = Frame {
  hexagon_width: 20.0,
  origin_x: 0.0,
  origin_y: 0.0,
  height: 100.0,
  full_names: 120,
}

// The text that a reader sees.
fn labels(block: Block) -> List<Text> {
  var found = List<Text>()
  for line in block.drawing.text().lines() {
    if line.strip_suffix("</text>") is some(start) and start.cut_last('>').1 is some(text) {
      found.push(text)
    }
  }

  found
}

test "the color key stops where a share would pass 100%" {
  expect labels(colors(Tally { names: 100, matches: 40 }))
    == ["20%", "0.5×", "40%", "overall", "60%", "1.5×", "80%", "2×"]
  expect labels(colors(Tally { names: 100, matches: 0 })).is_empty()
}

test "by kind, the color key has every multiple, and no percentages" {
  key = colors(Tally { names: 100, matches: 40 }, is_by_kind: true)
  expect labels(key) == ["0.5×", "expected", "1.5×", "2×", "3×", "5×"]
  expect key.drawing.text().count("<rect") == 7
}

test "the size key has round samples, and the full size" {
  expect labels(sizes(frame)) == ["10 names", "50 names", "120 or more"]
  expect labels(sizes(Frame { ..frame, full_names: 1 })) == ["1 or more"]
}

test "the scale bar agrees with the hexagons" {
  bar = scale_bar(frame, 4000)
  expect labels(bar) == ["20 km"]
  expect bar.drawing.text().contains("H100V")
}
