// Pieces of a page, and ways to put them together. Sizes are in pixels.
import markup
import ./lettering

// It's drawn from its own top left corner.
pub data Block { height: F64, drawing: Html }

pub table TextStyle | size: F64 {
  title             | 28.0
  heading           | 22.0
  body              | 13.0
  note              | 12.0
}

pub fn Block.placed(self, x: F64, y: F64) -> Html {
  "<g transform='translate({x.round_to(2)} {y.round_to(2)})'>\n{@drawing}</g>\n"
}

pub fn stacked(blocks: [Block], gap: F64) -> Block {
  var parts = List<Html>(), top = 0.0
  for index, block in blocks {
    if index > 0 { top += gap }
    parts.push(block.placed(0.0, top))
    top += block.height
  }

  Block { height: top, drawing: "{parts}" }
}

// Each block starts `step` to the right of the one before.
pub fn side_by_side(blocks: [Block], step: F64) -> Block {
  var parts = List<Html>(), height = 0.0
  for index, block in blocks {
    parts.push(block.placed(F64(index) * step, 0.0))
    height = max(height, block.height)
  }

  Block { height, drawing: "{parts}" }
}

pub fn paragraph(text: Str, style: TextStyle, width: F64) -> Block {
  var lines = List<Html>(), top = 0.0
  hundredths = (100.0 * width / style.size).floor().to_int() else panic("that's a width")
  for line in lettering.wrap(text, hundredths) {
    baseline = (top + style.size).round_to(2)
    lines.push("<text class='{style.name}' y='{baseline}' font-size='{style.size}'>{line}</text>\n")
    top += 1.4 * style.size
  }

  Block { height: top, drawing: "{lines}" }
}

test "a long paragraph wraps, and pushes down what's below it" {
  long = paragraph("one two three", :note, 60.0)
  expect long.drawing.text().count("<text") == 2
  expect stacked([long, long], 10.0).drawing.text().contains("translate(0 43.6)")
  expect side_by_side([paragraph("one", :note, 60.0), long], 70.0).height == long.height
}
