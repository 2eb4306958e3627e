// Lays the maps out on one SVG page.
import markup
import ./atlas { Atlas, ElementMap }
import ./map_drawing { Frame, map_width }

const style: Html = embed "style.html"
const margin = 36.0

// A piece of the page, which is drawn from its own top left corner.
data Block { height: F64, drawing: Html }

fn placed(block: Block, x: F64, y: F64) -> Html {
  "<g transform='translate({x.round_to(2)} {y.round_to(2)})'>\n{block.drawing}</g>\n"
}

fn stacked(blocks: [Block], gap: F64) -> Block {
  var parts = List<Html>(), top = 0.0
  for index, block in blocks {
    if index > 0 { top += gap }
    parts.push(placed(block, 0.0, top))
    top += block.height
  }

  Block { height: top, drawing: "{parts}" }
}

fn side_by_side(blocks: [Block]) -> Block {
  var parts = List<Html>(), height = 0.0
  for index, block in blocks {
    parts.push(placed(block, F64(index) * (map_width + margin), 0.0))
    height = max(height, block.height)
  }

  Block { height, drawing: "{parts}" }
}

fn panel(whole: Atlas, map: ElementMap, frame: Frame) -> Block {
  heading = Block {
    height: 24.0,
    drawing: "<text y='20' font-size='22'>{map.element.label}</text>\n",
  }

  stacked(
    [heading, Block { height: frame.height, drawing: map_drawing.draw(whole, map, frame) }],
    14.0,
  )
}

pub fn draw(whole: Atlas) -> Text {
  frame = Frame(whole.cells)
  columns = if whole.maps.size == 4 { 2 } else { min(whole.maps.size, 3) }
  panels = whole.maps.map(map => panel(whole, map, frame))
  body = stacked(panels.chunks(columns).map(row => side_by_side(row)), margin)

  width = F64(columns) * (map_width + margin) + margin
  height = (body.height + 2.0 * margin).ceil()
  svg: Html = """
    <svg xmlns='http://www.w3.org/2000/svg' width='{width}' height='{height}' viewBox='0 0 {width} {height}'>
    {style}<rect class='paper' width='{width}' height='{height}'/>
    {placed(body, margin, margin)}</svg>

    """
  svg.xml()
}
