// Reads a finished picture back, so that a test can look at what a person would see.
import ./model { Count }

pub data Pixel { x: F64, y: F64 }

// `ground` is the whole hexagon, and `mark` is the colored one inside it.
pub data DrawnHexagon { tip: Text, ground: List<Pixel>, mark: List<Pixel>, color: Text }

pub data DrawnOutline { loops: List<List<Pixel>> }

// `radius` takes in the circle's rim. `center` is measured from `origin`, which is on the page.
pub data Badge { number: Text, origin: Pixel, center: Pixel, radius: F64 }

// A line of text other than a badge's. `start` is on the page, and on the baseline.
pub data TextLine { text: Text, class: Text, size: F64, start: Pixel }

// All that's in the column under one heading. `origin` is the map's own corner on the page, and
// `leaders` are the lines from outlines to their badges.
pub data DrawnMap {
  heading: Text,
  origin: Pixel = Pixel { x: 0.0, y: 0.0 },
  hexagons: List<DrawnHexagon> = [],
  outlines: List<DrawnOutline> = [],
  badges: List<Badge> = [],
  leaders: List<(Pixel, Pixel)> = [],
  key_colors: List<Text> = [],
  texts: List<Text> = [],
}

fn between(line: Str, start: Str, end: Str) -> Str {
  (_, some(rest)) = line.cut_text(start) else panic("a line lacks one of its parts")
  rest.cut_text(end).0
}

fn pixel(pair: Str) -> Pixel {
  [some(x), some(y)] = pair.words().map(word => word.to_float()) else panic("that isn't a pixel")
  Pixel { x, y }
}

fn number_in(line: Str, attribute: Str) -> F64 {
  between(line, " {attribute}='", "'").to_float() else panic("that isn't a number")
}

fn closed_loops(path: Str) -> List<List<Pixel>> {
  expect path.starts_with("M") and path.ends_with("Z")
  path[1..path.size - 1].split_text("ZM").map(part => part.split('L').map(pair => pixel(pair)))
}

fn shown_text(line: Str) -> Str { between(between(line, "<text", "</text>"), ">", "<") }

// The page's text on one line, however it was wrapped.
pub fn all_text(picture: Str) -> Text {
  picture.lines()
    .filter(line => line.contains("<text class="))
    .map(line => shown_text(line))
    .join(" ")
}

// Each line of the file, with the point on the page that its positions are measured from.
fn with_origins(picture: Str) -> List<(Pixel, Text)> {
  var lines = List<(Pixel, Text)>(), origins: List<Pixel> = [Pixel { x: 0.0, y: 0.0 }]
  for line in picture.lines() {
    origin = origins[origins.size - 1]
    if line.starts_with("<g transform=") {
      origins.push(origin.plus(pixel(between(line, "(", ")"))))
    } else if line.starts_with("</g>") {
      _ = origins.pop()
    } else {
      lines.push((origin, line))
    }
  }

  lines
}

pub fn text_lines(picture: Str) -> List<TextLine> {
  with_origins(picture).filter_map(((origin, line)) => {
    tag = try line.cut_text("<text class").1
    class = between(tag, "'", "'")
    x = if tag.cut('>').0.contains(" x=") { number_in(tag, "x") } else { 0.0 }
    TextLine {
      text: shown_text(line),
      class,
      size: if class == "label" { 11.0 } else { number_in(tag, "font-size") },
      start: origin.plus(Pixel { x, y: number_in(tag, "y") }),
    }
  })
}

// DejaVu Serif's widths, in thousandths of its size, from the space to the tilde.
const ascii_widths = [
  318, 402, 460, 838, 636, 950, 890, 275, 390, 390, 500, 838, 318, 338, 318, 337, 636, 636, 636,
  636, 636, 636, 636, 636, 636, 636, 337, 337, 838, 838, 838, 536, 1000, 722, 735, 765, 802, 730,
  694, 799, 872, 395, 401, 747, 664, 1024, 875, 820, 673, 820, 753, 685, 667, 843, 722, 1028, 712,
  660, 695, 390, 337, 390, 838, 500, 500, 596, 640, 560, 640, 592, 370, 640, 644, 320, 310, 606,
  320, 948, 644, 602, 640, 640, 478, 513, 402, 644, 565, 856, 564, 565, 527, 636, 337, 636, 838,
]

pub const other_widths: List<(Char, Int)> = [
  ('×', 838),
  ('Ó', 820),
  ('Æ', 1001),
  ('Œ', 1137),
  ('Ж', 1124),
  ('щ', 930),
  ('Ἢ', 1212),
  ('Ǆ', 1497),
]

// How wide the line is in DejaVu Serif, which is the wider of the page's fonts.
pub fn TextLine.width(self) -> F64 {
  thousandths = @text.replace("&#39;", "'").replace("&quot;", "\"").char_list().sum(char => {
    if char is ' '..='~' { return ascii_widths[Int(char) - 32] }
    other_widths.first_where(other => other.0 == char)?.1 else panic("its width isn't listed")
  })

  @size * F64(thousandths) / 1000.0
}

// The far corner of the page.
pub fn page_size(picture: Str) -> Pixel {
  Pixel { x: number_in(picture, "width"), y: number_in(picture, "height") }
}

fn DrawnMap.add(edit self, origin: Pixel, line: Str) {
  if line.starts_with("<g><title>") {
    @origin = origin
    @hexagons.push(DrawnHexagon {
      tip: between(line, "<title>", "</title>"),
      ground: closed_loops(between(line, "class='ground' d='", "'"))[0],
      mark: closed_loops(between(line, "<path d='", "'"))[0],
      color: between(line, "fill='", "'"),
    })
  } else if line.contains("class='outline'") {
    path = between(line, "class='outline' d='", "'")
    expect between(line, "class='halo' d='", "'") == path
    @outlines.push(DrawnOutline { loops: closed_loops(path) })
  } else if line.starts_with("<g class='badge'") {
    @badges.push(Badge {
      number: shown_text(line),
      origin,
      center: pixel(between(line, "(", ")")),
      radius: number_in(line, "r") + 0.5,
    })
  } else if line.starts_with("<path class='leader'") {
    @leaders.push((pixel(between(line, "d='M", "L")), pixel(between(line, "L", "'"))))
  } else if line.starts_with("<rect x=") {
    @key_colors.push(between(line, "fill='", "'"))
  } else if line.starts_with("<text ") {
    @texts.push(shown_text(line))
  }
}

// A part of the page belongs to the nearest heading on its left, until a rule ends that row of
// maps.
pub fn read_maps(picture: Str) -> List<DrawnMap> {
  var maps = List<DrawnMap>(), row = List<(F64, Size)>()
  for (origin, line) in with_origins(picture) {
    left = origin.x
    if line.starts_with("<rect class='rule'") {
      row.clear()
    } else if line.starts_with("<text class='heading'") {
      if row.last() is some((start, index)) and start == left {
        maps[index].heading += " {shown_text(line)}"
        continue
      }

      row.push((left, maps.size))
      maps.push(DrawnMap { heading: shown_text(line) })
    } else if row.last_where(column => column.0 <= left) is some((_, index)) {
      maps[index].add(origin, line)
    }
  }

  maps
}

pub fn size_samples(picture: Str) -> List<List<Pixel>> {
  samples = picture.lines().filter(line => line.starts_with("<path class='sample'"))
  samples.flat_map(line => closed_loops(between(line, " d='", "'")))
}

pub fn bar_length(picture: Str) -> F64 {
  path = between(picture, "<path class='bar' d='", "'")
  between(path, "H", "V").to_float() else panic("that isn't a length")
}

// The distance between a hexagon's opposite corners.
pub fn across(corners: [Pixel]) -> F64 { corners[0].distance(corners[3]) }

// The point halfway between a hexagon's opposite corners.
pub fn middle(corners: [Pixel]) -> Pixel {
  Pixel { x: (corners[0].x + corners[3].x) / 2.0, y: (corners[0].y + corners[3].y) / 2.0 }
}

pub fn Pixel.plus(self, other: Pixel) -> Pixel { Pixel { x: @x + other.x, y: @y + other.y } }

pub fn Pixel.distance(self, other: Pixel) -> F64 { (@x - other.x).hypot(@y - other.y) }

// The picture's numbers are rounded to a hundredth of a pixel.
pub fn is_about(drawn: F64, exact: F64) -> Bool { (drawn - exact).abs() < 0.05 }

// Says whether the corners are those of a regular hexagon that's this wide between its flat sides.
pub fn is_hexagon(corners: [Pixel], center: Pixel, width: F64) -> Bool {
  side = width / 3.0.sqrt()
  corners.size == 6
    and [0, 1, 2, 3, 4, 5].all(
      index => is_about(corners[index].distance(center), side)
        and is_about(corners[index].distance(corners[(index + 1) % 6]), side)
    )
}

pub fn Pixel.distance_to_stroke(self, from: Pixel, to: Pixel) -> F64 {
  (right, down) = (to.x - from.x, to.y - from.y)
  if from == to { return @distance(from) }
  along = ((@x - from.x) * right + (@y - from.y) * down) / (right * right + down * down)
  nearest = along.clamp(0.0, 1.0)
  @distance(Pixel { x: from.x + nearest * right, y: from.y + nearest * down })
}

// It's 0 for a point inside. The corners go counterclockwise, as they're drawn.
pub fn DrawnHexagon.distance(self, point: Pixel) -> F64 {
  var nearest = F64.infinity(), is_inside = true
  for index, from in @ground {
    to = @ground[(index + 1) % 6]
    nearest = min(nearest, point.distance_to_stroke(from, to))
    if (to.x - from.x) * (point.y - from.y) > (to.y - from.y) * (point.x - from.x) {
      is_inside = false
    }
  }

  if is_inside { 0.0 } else { nearest }
}

// Every straight stroke of the outline, including the one that closes each loop.
pub fn DrawnOutline.strokes(self) -> List<(Pixel, Pixel)> {
  @loops.flat_map(
    corners => List.filled_by(corners.size, at => (corners[at], corners[(at + 1) % corners.size]))
  )
}

// A line that runs east from a hexagon's center only crosses upright strokes.
pub fn DrawnOutline.encloses(self, center: Pixel) -> Bool {
  crossings =
    @strokes().count(((from, to)) => (from.y > center.y) != (to.y > center.y) and from.x > center.x)
  crossings % 2 == 1
}

pub fn DrawnHexagon.count(self) -> Count {
  [some(matches), _, some(names), ..] =
    @tip.words().map(word => word.to_int()) else panic("a tip starts another way")
  Count { matches, names }
}

// How each hexagon's tip starts.
pub fn DrawnMap.counts(self) -> List<Text> {
  @hexagons.map(drawn => "{drawn.count().matches} of {drawn.count().names}")
}

// How each hexagon's tip ends.
pub fn DrawnMap.expected_shares(self) -> List<Text> {
  @hexagons.map(drawn => {
    [.., share, "expected"] = drawn.tip.words().list() else panic("a tip ends another way")
    "{share}"
  })
}

pub fn DrawnMap.colors(self) -> List<Text> { @hexagons.map(drawn => drawn.color) }

// The positions of the hexagons in each outline.
pub fn DrawnMap.outlined(self) -> List<List<Int>> {
  positions = List.filled_by(@hexagons.size, index => index)
  @outlines.map(
    outline => positions.filter(index => outline.encloses(middle(@hexagons[index].ground)))
  )
}

// How each caption starts, on a map without kinds.
pub fn DrawnMap.caption_counts(self) -> List<Text> {
  @texts
    .filter(text => text.ends_with("the overall share"))
    .map(text => "{text.cut_text(" names").0}")
}

// The badges that are on the map, and not beside a caption.
pub fn DrawnMap.pinned_badges(self) -> List<Badge> {
  @badges.filter(badge => badge.origin == @origin)
}

// Checks that each badge on the map is off every outlined hexagon, and is joined to its own
// outline by a line that keeps off all else.
pub fn DrawnMap.expect_plain_badges(self) {
  inside =
    @outlines.map(outline => @hexagons.filter(drawn => outline.encloses(middle(drawn.ground))))
  pinned = @pinned_badges()
  for badge in pinned {
    expect inside.all(group => group.all(drawn => drawn.distance(badge.center) >= badge.radius))
  }

  expect @leaders.size == pinned.size
  for index, badge in pinned {
    own = (badge.number.to_int() else panic("that isn't a number")) - 1
    (foot, end) = @leaders[index]
    expect end == badge.center
    expect @outlines[own].strokes().any(((from, to)) => foot.distance_to_stroke(from, to) < 0.05)

    // Two lines that cross come within 2 pixels of each other at one of these points.
    steps = foot.distance(end).ceil().to_int() else panic("that isn't a length")
    points = List.filled_by(steps, step => {
      along = F64(step + 1) / F64(steps)
      Pixel { x: foot.x + along * (end.x - foot.x), y: foot.y + along * (end.y - foot.y) }
    })

    for number, group in inside {
      for drawn in group {
        if drawn.distance(end) > F64(steps) + 2.0 { continue }
        expect points.all(point => drawn.distance(point) > if number == own { 0.0 } else { 2.0 })
      }
    }

    for other, (from, to) in @leaders {
      if other == index or from.distance(foot) > F64(steps) + from.distance(to) + 2.0 { continue }
      expect to.distance_to_stroke(foot, end) > pinned[other].radius
      expect points.all(point => point.distance_to_stroke(from, to) > 2.0)
    }
  }
}
