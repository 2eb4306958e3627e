// Draws one element's hexagons and outlines.
import markup
import ./atlas { Atlas, ElementMap }
import ./blocks { Block }
import ./counting { Cell }
import ./hexagons { root_three }
import ./outlines { Spot }
import ./pins { Bounds, Pin }
import ./shares { Share }
import ./wording

// Sizes are in pixels.
pub const map_width = 440.0
const max_map_height = 540.0
const max_hexagon_width = 90.0

// It's left above the hexagons and below them.
const room_for_badges = 24.0

// How the grid is fitted onto a map. A hexagon with `full_names` names is drawn at full size.
pub data Frame { hexagon_width: F64, origin_x: F64, origin_y: F64, height: F64, full_names: Size }

// The most thickly surveyed tenth are all drawn full, or one town would shrink the rest to specks.
fn full_names(cells: [Cell]) -> Size { cells.map(cell => cell.names).sorted()[cells.size * 9 / 10] }

fn span(values: [Int]) -> (F64, F64) {
  (some(low), some(high)) = (values.min(), values.max()) else panic("an atlas has cells")
  (F64(low), F64(high))
}

pub fn Frame.new(cells: [Cell]) -> Frame {
  corners = cells.flat_map(cell => outlines.corners(cell.hexagon))
  (west, east) = span(corners.map(corner => corner.east))
  (south, north) = span(corners.map(corner => corner.north))
  tall = (north - south) / root_three
  half = min(max_hexagon_width / 2.0, min(map_width / (east - west), max_map_height / tall))
  Frame {
    hexagon_width: 2.0 * half,
    origin_x: (map_width - (west + east) * half) / 2.0,
    origin_y: north * half / root_three,
    height: tall * half,
    full_names: full_names(cells),
  }
}

fn Frame.pixel(self, spot: Spot) -> (F64, F64) {
  half = @hexagon_width / 2.0
  (@origin_x + F64(spot.east) * half, @origin_y - F64(spot.north) * half / root_three)
}

// A hexagon's area is in proportion to its names. A full one leaves a thin gap around itself.
pub fn Frame.drawn_width(self, names: Size) -> F64 {
  0.94 * @hexagon_width * (F64(min(names, @full_names)) / F64(@full_names)).sqrt()
}

fn open_path(points: [(F64, F64)]) -> Text {
  "M{points.map(((x, y)) => "{x.round_to(2)} {y.round_to(2)}").join("L")}"
}

fn closed_path(points: [(F64, F64)]) -> Text { open_path(points) + "Z" }

pub fn hexagon_path(x: F64, y: F64, width: F64) -> Text {
  half = width / 2.0
  closed_path(
    outlines.corner_steps.map(
      ((east, north)) => (x + F64(east) * half, y - F64(north) * half / root_three)
    )
  )
}

// Cool colors are below the expected share, and warm ones above. Each starts at so many halves of
// it.
pub table Shade | halves: Int | color: Literal {
  rare          | 0           | "#8fb0c4"
  lower         | 1           | "#c3d3d8"
  higher        | 2           | "#f3dda4"
  high          | 3           | "#f3ad5f"
  double        | 4           | "#e2713d"
  triple        | 6           | "#b93a32"
  fivefold      | 10          | "#741a38"
}

fn shade_of(share: Share, expected: Share) -> Shade {
  if share.numerator == 0 { return :rare }
  Shade.all.last_where(
    shade => 2 * i128(share.numerator) * expected.denominator
      >= i128(shade.halves) * expected.numerator * share.denominator
  ) else panic("the first shade starts at 0")
}

fn draw_cell(atlas: Atlas, map: ElementMap, frame: Frame, index: Size) -> Html {
  cell = atlas.cells[index]
  share = map.shares[index]
  var tip = wording.tally(map.tallies[index])
  if cell.names < atlas.evidence {
    tip += ", sparse and shown as {wording.percent(share.fraction())}"
  }

  expected = map.expected[index]
  if atlas.kinds is not none { tip += ", {wording.percent(expected.fraction())} expected" }

  (x, y) = frame.pixel(outlines.center(cell.hexagon))
  ground = hexagon_path(x, y, frame.hexagon_width)
  mark = hexagon_path(x, y, frame.drawn_width(cell.names))
  color = shade_of(share, expected).color
  "<g><title>{tip}</title><path class='ground' d='{ground}'/><path d='{mark}' fill='{color}'/></g>\n"
}

fn draw_outline(loops: [List<Spot>], frame: Frame) -> Html {
  path = loops.map(border => closed_path(border.map(corner => frame.pixel(corner)))).join("")
  "<path class='halo' d='{path}'/><path class='outline' d='{path}'/>\n"
}

// The disc with the number that ties an outline to its caption.
pub fn badge(number: Int, x: F64, y: F64) -> Html {
  center = "translate({x.round_to(2)} {y.round_to(2)})"
  inside_rim = pins.badge_radius(number) - 0.5
  "<g class='badge' transform='{center}'><circle r='{inside_rim}'/><text y='3.7'>{number}</text></g>\n"
}

fn draw_leader(pin: Pin, class: Literal) -> Html {
  "<path class='{class}' d='{open_path([pin.foot, pin.badge])}'/>\n"
}

pub fn draw(atlas: Atlas, map: ElementMap, frame: Frame) -> Block {
  placed = pins.place(
    map.findings.map(found => found.hexagons.map(each => frame.pixel(outlines.center(each)))),
    frame.hexagon_width,
    Bounds {
      left: 0.0,
      top: -room_for_badges,
      right: map_width,
      bottom: frame.height + room_for_badges,
    },
  )

  var parts = List.filled_by(atlas.cells.size, index => draw_cell(atlas, map, frame, index))
  for pin in placed.filter_map(pin => pin) { parts.push(draw_leader(pin, "leader-halo")) }
  for found in map.findings {
    parts.push(draw_outline(outlines.trace_border(found.hexagons), frame))
  }

  for index, room in placed {
    pin = room else continue
    parts.push(draw_leader(pin, "leader"))
    parts.push(badge(index + 1, pin.badge.0, pin.badge.1))
  }

  Block {
    height: frame.height + 2.0 * room_for_badges,
    drawing: Block { height: frame.height, drawing: "{parts}" }.placed(0.0, room_for_badges),
  }
}
