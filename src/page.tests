// These tests draw pages from made-up findings, and look at where things land.
import random
import ./counting { Cell }
import ./elements
import ./hexagons { Hexagon, Side }
import ./reader { Pixel, TextLine, read_maps, text_lines }

// Has two maps with these outlines, on a grid that reaches from 0, 0 to `corner`.
fn outlined_atlas(areas: [List<Hexagon>], corner: Hexagon) -> Atlas {
  all = Set.of(areas.flat_map(area => area) + [Hexagon { row: 0, column: 0 }, corner]).keys()
  tally = Tally { names: 30, matches: 3 }
  share = Share.of(tally)
  maps = elements.parse("church: kil-\nfort: rath-").map(element => ElementMap {
    element,
    overall: tally,
    by_kind: [tally],
    tallies: List.filled(all.size, tally),
    shares: List.filled(all.size, share),
    expected: List.filled(all.size, share),
    findings: areas.map(area => Finding {
      hexagons: area,
      tally,
      expected: share,
      examples: ["Kilmore"],
    }),
  })

  cells = all.map(hexagon => Cell { hexagon, names: 30 })
  Atlas { width: 1000, evidence: 30, kinds: none, cells, maps }
}

// Any line is taken to be as wide as a map. A key's label is centered.
fn is_clear_of(line: TextLine, center: Pixel, radius: F64) -> Bool {
  left = if line.class == "label" { line.start.x - 55.0 } else { line.start.x }
  center.y + radius <= line.start.y - line.size
    or center.y - radius >= line.start.y + 0.3 * line.size
    or center.x + radius <= left
    or center.x - radius >= left + 440.0
}

// Checks that no number covers anything that matters, and returns those on the first map.
fn checked_numbers(areas: [List<Hexagon>], corner: Hexagon) -> List<Text> {
  picture = draw(outlined_atlas(areas, corner), "Title", none)
  (maps, lines, page) = (read_maps(picture), text_lines(picture), reader.page_size(picture))
  maps[0].expect_plain_badges()
  expect maps[0].badges.size == maps[0].pinned_badges().size + areas.size

  badges = maps.flat_map(map => map.badges)
  centers = badges.map(badge => badge.origin.plus(badge.center))
  for index, badge in badges {
    (center, radius) = (centers[index], badge.radius)
    expect radius <= center.x <= page.x - radius and radius <= center.y <= page.y - radius

    // A bold digit is 7 pixels wide.
    expect 7.0 * F64(badge.number.size) < 2.0 * radius
    for other in 0..index {
      expect center.distance(centers[other]) >= radius + badges[other].radius
    }

    expect lines.all(line => is_clear_of(line, center, radius))
  }

  maps[0].pinned_badges().map(badge => badge.number)
}

// Grows outlines that don't touch, by random walks. They start near one another, and often at an
// edge of the map.
fn scatter(edit rng: random.Rng, count: Int, corner: Hexagon) -> List<List<Hexagon>> {
  var areas = List<List<Hexagon>>(), taken = Set<Hexagon>()
  south = [0, corner.row / 2, max(corner.row - 6, 0)][rng.below(3)]
  west = [0, corner.column / 2, max(corner.column - 12, 0)][rng.below(3)]
  for _ in 0..count {
    (row, column) = (min(south + rng.below(7), corner.row), west + rng.below(13))
    var area = List<Hexagon>(), at = Hexagon { row, column: column + (row + column) % 2 }
    for _ in 0..[1, 1, 4, 20][rng.below(4)] {
      if taken.has(at) or not (0 <= at.row <= corner.row and 0 <= at.column <= corner.column) {
        break
      }

      _ = area.push_unique(at)
      at = at.neighbor(Side.all[rng.below(6)])
    }

    taken.extend(area + area.flat_map(hexagon => Side.all.map(side => hexagon.neighbor(side))))
    if not area.is_empty() { areas.push(area) }
  }

  areas
}

fn up_to(count: Int) -> List<Text> { List.filled_by(count, index => "{index + 1}") }

test "on any map, a number covers no outlined hexagon, number or text, and is joined to its outline" (
  seed: u32,
) {
  (row, column) = each((0, 8), (0, 94), (8, 14), (54, 94), (60, 0), (300, 400), (2000, 4000))
  var rng = random.new(seed)
  corner = Hexagon { row, column }
  _ = checked_numbers(scatter(edit rng, 1 + rng.below(30), corner), corner)
}

test "at the widths that the command chooses, a few outlines side by side all have their numbers" (
  seed: u32,
) {
  (row, column) = each((0, 8), (0, 94), (8, 14), (54, 94), (54, 0))
  var rng = random.new(seed)
  corner = Hexagon { row, column }
  areas = scatter(edit rng, 3, corner)
  expect checked_numbers(areas, corner) == up_to(areas.size)
}

// Outlines of one hexagon each, in every `step`th hexagon of every `step`th row.
fn lattice(rows: Int, columns: Int, step: Int) -> List<List<Hexagon>> {
  List.filled_by(rows * columns, index => [
    Hexagon { row: index / columns * step, column: index % columns * 2 * step },
  ])
}

test "numbers of three digits fit too" {
  expect checked_numbers(lattice(11, 10, 6), Hexagon { row: 62, column: 112 }) == up_to(110)
}

test "on a crowded map, a number with no room is left off, and its caption stays" {
  corner = Hexagon { row: 54, column: 94 }

  // In the map's corner, only 23 of these are on an open side.
  numbers = checked_numbers(lattice(12, 12, 2), corner)
  expect numbers[0] == "1" and 20 < numbers.size < 144

  // Of nine in the open, just the middle one is hemmed in.
  nine = lattice(3, 3, 2)
    .map(area => area.map(each => Hexagon { row: each.row + 20, column: each.column + 40 }))
  expect checked_numbers(nine, corner) == up_to(9).filter(number => number != "5")
}

test "a lone outline has its number, however fine the map" (seed: u32) {
  (row, column) = each((0, 0), (0, 94), (0, 4000), (60, 0), (300, 400), (2000, 4000))
  var rng = random.new(seed)
  corner = Hexagon { row, column }
  areas = scatter(edit rng, 1, corner)
  expect checked_numbers(areas, corner) == up_to(areas.size)
}

// Words of a few letters each, so that some are all wide, and some are longer than a line.
fn invented_words(edit rng: random.Rng) -> Text {
  alphabet = "WMHOmwaeil0.-%@".char_list() + reader.other_widths.map(other => other.0)
  words = List.filled_by(1 + rng.below(12), _ => {
    letters = rng.sample(alphabet, 1 + rng.below(3))
    length = 1 + rng.below([3, 12, 12, 150][rng.below(4)])
    List.filled_by(length, _ => "{letters[rng.below(letters.size)]}").join("")
  })

  words.join(" ")
}

test "whatever the user writes, every line stays in its column, and no letter is lost" (seed: u32) {
  var rng = random.new(seed)
  [title, label, example, kind, kind_column, second_column] =
    List.filled_by(6, _ => invented_words(edit rng)) else panic("there are six")
  spelling = "m".repeat(1 + rng.below(80))

  corner = Hexagon { row: 0, column: 8 }
  var atlas = outlined_atlas([[corner]], corner)
  edit map = atlas.maps[0]
  map.element = elements.parse("{label}: {spelling}")[0]
  map.findings[0].examples = [example]
  columns = each(1, 2, 3)
  atlas.maps = List.filled(columns, atlas.maps[0])
  atlas.kinds = Kinds { column: kind_column, labels: [kind] }

  picture = draw(atlas, title, second_column)
  lines = text_lines(picture).filter(line => line.class != "label")
  (summary, _) = atlas.summary().cut(',')
  foot = lines.find_where(line => line.text.starts_with("A hexagon")) else panic("there's a foot")
  for index, line in lines {
    // The maps are 440 pixels wide, with 40 on each side. The page's head and foot may span them.
    is_in_column = line.class != "title" and not line.text.starts_with(summary) and index < foot
    column = (line.start.x / 480.0).floor()
    right = 480.0 * if is_in_column { column + 1.0 } else { F64(columns) }
    expect line.start.x + line.width() <= right
  }

  shown = lines.map(line => line.text.replace(" ", "")).join("")
  for text in [title, label, spelling, example, kind, kind_column, second_column] {
    expect shown.contains(text.replace(" ", ""))
  }
}
