// Runs the command on invented surveys, and compares its pictures with the slow model.
import server/scenarios { run_command, write_file }
import ../main { with_tool }
import ../model { Count, Counts, Row, Site, Wanted }
import ../reader { DrawnMap, DrawnOutline, Pixel, is_about, is_hexagon, middle, read_maps }
import ../wording

pub type SmallEvidence = Int where 2 <= it <= 12

pub fn invented(seed: u32, evidence: Int, is_by_kind: Bool, has_also: Bool) -> List<Row> {
  var rows = model.invent(seed, evidence)
  if is_by_kind { rows = model.with_kinds(rows, seed) }
  if has_also { model.with_second_forms(rows, seed) } else { rows }
}

// Runs the command on an invented survey, and returns its maps.
pub fn maps_of(
  rows: [Row],
  evidence: Int,
  is_by_kind: Bool = false,
  has_also: Bool = false,
) -> List<DrawnMap> {
  write_file("survey", model.survey_file(rows))
  write_file("elements", model.elements_file())
  kind = if is_by_kind { " --kind type" } else { "" }
  also = if has_also { " --also irish" } else { "" }
  maps =
    read_maps(run_command("survey elements --width 1000 --evidence {evidence}{kind}{also}").stdout)
  expect maps.map(map => map.heading) == model.wanted().map(element => "{element.label}")
  maps
}

// An invented survey always has its northwest corner, which is drawn first, and its southeast,
// which is drawn last and is seven hexagons further east.
fn DrawnMap.hexagon_width(self) -> F64 {
  (middle(@hexagons[@hexagons.size - 1].ground).x - middle(@hexagons[0].ground).x) / 7.0
}

fn DrawnMap.center_of(self, site: Site) -> Pixel {
  northwest = middle(@hexagons[0].ground)
  half = @hexagon_width() / 2.0
  Pixel {
    x: northwest.x + F64(site.column + 7) * half,
    y: northwest.y + F64(3 - site.row) * half * 3.0.sqrt(),
  }
}

fn percent(share: Count) -> Text { wording.percent(F64(share.matches) / F64(share.names)) }

// An expected share may be rounded down by a billionth, which shows if it's halfway between two
// percentages.
fn either_rounding(expected: Count) -> [F64; 2] {
  exact = F64(expected.matches) / F64(expected.names)
  [exact, max(exact - 1e-9, 0.0)]
}

fn in_words(count: Count) -> Text {
  "{count.matches} of {count.names.with_noun("name", "names")} ({percent(count)})"
}

// Returns the sites inside an outline, and checks that it runs once along each side between one of
// them and a hexagon outside, and nowhere else.
fn DrawnMap.sites_inside(self, outline: DrawnOutline) -> List<Site> {
  inside = model.sites().filter(site => outline.encloses(@center_of(site)))
  side = @hexagon_width() / 3.0.sqrt()
  var border_sides = 0
  for site in inside {
    center = @center_of(site)
    open_sides = 6 - inside.count(other => other.touches(site))
    expect open_sides == outline.strokes().count(
      ((from, to)) => is_about(from.distance(center), side) and is_about(to.distance(center), side)
    )
    border_sides += open_sides
  }

  expect outline.strokes().size == border_sides
  inside
}

// Checks the numbers and the captions against what's inside each outline, and returns that.
fn DrawnMap.captioned_groups(
  self,
  rows: [Row],
  element: Wanted,
  counts: Counts,
  is_by_kind: Bool = false,
) -> List<List<Site>> {
  groups = @outlines.map(outline => @sites_inside(outline))
  numbers = List.filled_by(groups.size, index => "{index + 1}")
  expect @badges.map(badge => badge.number) == numbers + numbers
  @expect_plain_badges()

  captions = @texts.last_items(2 * groups.size)
  for index, group in groups {
    own = counts.within(site => group.has(site))
    share = F64(own.matches) / F64(own.names)
    if is_by_kind {
      expect either_rounding(counts.expected_within(site => group.has(site))).any(
        expected => captions[2 * index]
          == "{in_words(own)}, {(share / expected).round_to(1)}× the expected {wording.percent(expected)}"
      )
    } else {
      survey = counts.within(_ => true)
      multiple = share / (F64(survey.matches) / F64(survey.names))
      expect captions[2 * index] == "{in_words(own)}, {multiple.round_to(1)}× the overall share"
    }

    names = rows.filter(row => group.has(row.site)).filter_map(row => element.example(row))
    examples = element.names
      .filter(name => names.has(name))
      .sorted_by(name => (-names.count(each => each == name), name[..]))
    expect captions[2 * index + 1] == "such as {examples.first_items(3).join(", ")}"
  }

  groups
}

test "a hexagon's area shows its names, and its color shows its pulled share" (
  seed: u32,
  evidence: SmallEvidence,
) with scenarios {
  is_by_kind = each(false, true)
  has_also = each(false, true)
  rows = invented(seed, evidence, is_by_kind, has_also)
  with_tool(() => {
    for index, map in maps_of(rows, evidence, is_by_kind, has_also) {
      counts = Counts(rows, model.wanted()[index], evidence)
      expect map.texts[0] == in_words(counts.within(_ => true))
      if is_by_kind {
        largest = counts.by_kind.entry_list().sorted_by(kind => (-kind.value.names, kind.key[..]))
        expect map.texts[1..=largest.size]
          == largest.map(kind => "{kind.key}: {in_words(kind.value)}")
      }

      expect map.key_colors == model.colors.first_items(map.key_colors.size).map(color => color.1)
      expect map.hexagons.size == counts.by_site.size

      width = map.hexagon_width()
      for position, site in counts.by_site.keys() {
        drawn = map.hexagons[position]
        expect is_hexagon(drawn.ground, map.center_of(site), width)
        expect is_hexagon(drawn.mark, map.center_of(site), 0.94 * width * counts.area(site).sqrt())

        share = counts.share(site)
        expect drawn.color == counts.color_of(site) and map.key_colors.has(drawn.color)

        own = counts.by_site[site]
        pulled = if own.names < evidence { ", sparse and shown as {percent(share)}" } else { "" }
        expect either_rounding(counts.expected_share(site)).any(expected => {
          ending = if is_by_kind { ", {wording.percent(expected)} expected" } else { "" }
          drawn.tip == in_words(own) + pulled + ending
        })
      }
    }
  })
}

test "the chosen width is the narrowest that leaves most hexagons enough names" (
  seed: u32,
  evidence: SmallEvidence,
) with scenarios {
  // Every site has at least one name, so that there are always enough in all.
  rows = model.invent(seed, evidence) + model.sites().map(site => Row { name: "Rath", site })
  with_tool(() => {
    write_file("survey", model.survey_file(rows))
    chosen = run_command("survey elements --evidence {evidence}")
    names =
      read_maps(chosen.stdout)[0].hexagons.map(drawn => drawn.tip.words().get(2)?.to_int() else 0)
    expect names.sum() == rows.size and chosen.stderr == ""
    expect 3 * names.count(count => count >= evidence) >= 2 * names.size

    // The survey is 7 km across, so 150 m is the narrowest that puts no more than 48 across it.
    for width in [
      150, 200, 250, 300, 400, 500, 600, 800, 1000, 1200, 1500, 2000, 2500, 3000, 4000, 5000, 6000,
      8000,
    ] {
      given = run_command("survey elements --evidence {evidence} --width {width}")
      if given.stderr == "" {
        expect given == chosen
        return
      }
    }

    panic("the widest holds nearly the whole survey")
  })
}

test "each outline goes around a whole group or its best cores, and its caption counts what's inside" (
  seed: u32,
  evidence: SmallEvidence,
) with scenarios {
  is_by_kind = each(false, true)
  has_also = each(false, true)
  rows = invented(seed, evidence, is_by_kind, has_also)
  with_tool(() => {
    for index, map in maps_of(rows, evidence, is_by_kind, has_also) {
      element = model.wanted()[index]
      counts = Counts(rows, element, evidence)
      outlined = map.captioned_groups(rows, element, counts, is_by_kind)

      // The model has no deals, so it tries every bar that they could set. Chance reaches 15 on far
      // fewer than one map in 20, and 20 in hardly any deal.
      groups = counts.groups()
      wholes = groups.filter_map(group => group.whole?.strength) + [0.0]
      cores = groups.flat_map(group => group.cores.map(core => core.strength)) + [0.0]
      expect wholes.any(
        whole_bar => whole_bar <= 15.0
          and cores.any(
            core_bar => core_bar <= 20.0 and model.outlines(groups, whole_bar, core_bar) == outlined
          )
      )
    }
  })
}

test "an outline leaves out a hole, and stops at a hexagon that has no names" with scenarios {
  hole = Site { row: 0, column: -4 }
  ring = model.sites().filter(site => site.touches(hole))
  long_row = model.sites().filter(site => site.row == 3 and site.column >= -3)
  gap = Site { row: 2, column: 6 }
  beyond = Site { row: 1, column: 7 }

  var rows = List<Row>()
  for site in model.sites() {
    is_high = ring.has(site) or long_row.has(site) or site == beyond
    name = if is_high { "Kilmore" } else { "Ballyduff" }
    if site != gap {
      rows.grow_by(if long_row.has(site) { 10 } else { 12 }, Row { name, site })
    }
  }

  with_tool(() => {
    map = maps_of(rows, 10)[0]
    church = model.wanted()[0]
    expect map.captioned_groups(rows, church, Counts(rows, church, 10))
      == [ring, long_row, [beyond]]
    expect map.outlines.map(outline => outline.loops.size) == [2, 1, 1]
  })
}
