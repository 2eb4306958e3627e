// Lays the maps out on one SVG page.
import markup
import ./atlas { Atlas, ElementMap, Finding }
import ./blocks { Block, paragraph, side_by_side, stacked }
import ./counting { Tally }
import ./kinds { Kinds }
import ./legends
import ./map_drawing { Frame, map_width }
import ./pins
import ./shares { Share }
import ./wording

const style: Html = embed "style.html"
const margin = 40.0
const column_step = map_width + margin
const max_listed_kinds = 5

// A line for each of the largest kinds. Equally large ones keep their order.
fn kind_lines(found: Kinds, tallies: [Tally]) -> List<Text> {
  ranked = List.filled_by(tallies.size, kind => kind).sorted_by(kind => -tallies[kind].names)
  var lines = ranked.first_items(max_listed_kinds)
    .map(kind => "{found.labels[kind]}: {wording.tally(tallies[kind])}")
  rest = ranked.size - lines.size
  if rest > 0 { lines.push("and {wording.counted(rest, "more kind")}") }
  lines
}

fn heading(atlas: Atlas, map: ElementMap) -> Block {
  var counts: List<Text> = [wording.tally(map.overall)]
  if atlas.kinds is some(found) { counts.append(kind_lines(found, map.by_kind)) }
  spellings = map.element.spellings.map(spelling => spelling.written).join(", ")
  stacked(
    [paragraph(map.element.label, :heading, map_width)]
      + counts.map(line => paragraph(line, :body, map_width))
      + [paragraph(spellings, :note, map_width)],
    0.0,
  )
}

fn caption(number: Int, found: Finding, atlas: Atlas) -> Block {
  radius = pins.badge_radius(number)
  indent = 2.0 * radius + 8.0
  multiple = Share.of(found.tally).fraction() / found.expected.fraction()
  usual = if atlas.kinds is none {
    "overall share"
  } else {
    "expected {wording.percent(found.expected.fraction())}"
  }

  counts = "{wording.tally(found.tally)}, {multiple.round_to(1)}× the {usual}"
  text = stacked(
    [
      paragraph(counts, :body, map_width - indent),
      paragraph("such as {found.examples.join(", ")}", :note, map_width - indent),
    ],
    0.0,
  )
  badge = Block { height: 2.0 * radius, drawing: map_drawing.badge(number, radius, radius) }
  side_by_side([badge, text], indent)
}

fn captions(atlas: Atlas, map: ElementMap) -> Block {
  if map.overall.matches == 0 {
    return paragraph("No name has this element.", :body, map_width)
  }

  if map.findings.is_empty() {
    return paragraph("No concentration stands out from chance.", :body, map_width)
  }

  stacked(
    List.filled_by(map.findings.size, index => caption(index + 1, map.findings[index], atlas)),
    6.0,
  )
}

// Each part has a row of its own, so that the maps line up however long their headings are.
fn row_of_maps(atlas: Atlas, maps: [ElementMap], frame: Frame) -> Block {
  headings = side_by_side(maps.map(map => heading(atlas, map)), column_step)
  drawings = side_by_side(maps.map(map => map_drawing.draw(atlas, map, frame)), column_step)
  keys =
    side_by_side(maps.map(map => legends.colors(map.overall, atlas.kinds is not none)), column_step)
  below = side_by_side(maps.map(map => captions(atlas, map)), column_step)
  stacked([stacked([headings, drawings, keys], 2.0), below], 16.0)
}

fn header(atlas: Atlas, title: Str, width: F64) -> Block {
  stacked([paragraph(title, :title, width), paragraph(atlas.summary(), :body, width)], 2.0)
}

fn explanation(atlas: Atlas, second_heading: Text?) -> Text {
  compared = if atlas.kinds is some(found) {
    ", compared with the share that's expected for their kinds. The survey's \"{found.column}\" column gives each name's kind, "
      + "and the expected share is the average, over those names, of their kinds' shares in the whole survey. A hexagon"
  } else {
    ". One"
  }

  searched = if second_heading is some(column) {
    " The \"{column}\" column was searched too."
  } else {
    ""
  }

  "A hexagon's area shows its number of names, and its color shows the element's share of them"
    + "{compared} with fewer than {atlas.evidence.with_commas()} names is pulled toward its neighbors' share. "
    + "An outline marks connected hexagons where the share is higher than chance is likely to make it."
    + searched
}

fn footer(atlas: Atlas, second_heading: Text?, frame: Frame, columns: Int) -> Block {
  keys = stacked([legends.sizes(frame), legends.scale_bar(frame, atlas.width)], 12.0)
  notes = paragraph(
    explanation(atlas, second_heading),
    :note,
    F64(max(columns - 1, 1)) * column_step - margin,
  )
  if columns == 1 { stacked([keys, notes], 12.0) } else { side_by_side([keys, notes], column_step) }
}

fn rule(width: F64) -> Block {
  Block { height: 0.0, drawing: "<rect class='rule' width='{width}' height='1'/>\n" }
}

// `second_heading` is that of the column of second forms, if one was searched.
pub fn draw(atlas: Atlas, title: Str, second_heading: Text?) -> Text {
  frame = Frame(atlas.cells)
  columns = if atlas.maps.size == 4 { 2 } else { min(atlas.maps.size, 3) }
  inner_width = F64(columns) * column_step - margin
  var sections: List<Block> = [header(atlas, title, inner_width), rule(inner_width)]
  for maps in atlas.maps.chunks(columns) {
    sections.push(row_of_maps(atlas, maps, frame))
    sections.push(rule(inner_width))
  }

  sections.push(footer(atlas, second_heading, frame, columns))
  body = stacked(sections, 18.0)
  width = inner_width + 2.0 * margin
  height = (body.height + 2.0 * margin).ceil()
  svg: Html = """
    <svg xmlns='http://www.w3.org/2000/svg' width='{width}' height='{height}' viewBox='0 0 {width} {height}'>
    {style}<rect class='paper' width='{width}' height='{height}'/>
    {body.placed(margin, margin)}</svg>

    """
  svg.xml()
}
