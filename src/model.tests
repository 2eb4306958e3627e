// Invents small surveys, and works out slowly what their maps should show. It follows README.md,
// and must use none of the program's own code.
import random

// A hexagon's center is 500 m east for each column, and 866 m north for each row.
pub data Site { row: Int, column: Int }

pub data Row { name: Text, site: Site, kind: Text = "townland", second_form: Text = "" }

// An element, and all of the invented names that have it.
pub data Wanted { label: Str, spellings: Str, names: List<Text> }

// What a caption calls the place, if it has the element.
pub fn Wanted.example(self, row: Row) -> Text? {
  forms: List<Text> = [row.name, row.second_form.trim()]
  forms.first_where(form => @names.has(form))
}

fn Wanted.is_in(self, row: Row) -> Bool { @example(row) is not none }

pub fn wanted() -> List<Wanted> {
  [
    Wanted {
      label: "church",
      spellings: "kil-, -kirk",
      names: ["Kilmore", "Kilkirk", "Falkirk", "Rath Kilbeg"],
    },
    Wanted { label: "fort", spellings: "rath-", names: ["Rathmore", "Rath Kilbeg"] },
  ]
}

// Seven rows of hexagons, from the northwest corner to the southeast.
pub fn sites() -> List<Site> {
  var all = List<Site>()
  for row in reverse -3..4 {
    for column in -7..=7 {
      if (row + column) % 2 == 0 { all.push(Site { row, column }) }
    }
  }

  all
}

pub fn Site.touches(self, other: Site) -> Bool {
  (@column - other.column).pow(2) + 3 * (@row - other.row).pow(2) == 4
}

// Each element is common around two sites. Many hexagons are empty, or close to having just enough
// names. The first and the last always have some, which keeps the grid's center at site 0, 0.
pub fn invent(seed: u32, evidence: Int) -> List<Row> {
  var rng = random.new(seed), rows = List<Row>()
  all = sites()
  centers = wanted().map(_ => rng.sample(all, 2))
  for index, site in all {
    usual = [0, 0, 1, 1, 2, evidence - 1, evidence, evidence + 1, rng.below(3 * evidence)]
    least = if index == 0 or index == all.size - 1 { 1 } else { 0 }
    for _ in 0..max(least, usual[rng.below(usual.size)]) {
      var name = "Ballyduff"
      for number, element in wanted() {
        is_near = centers[number].any(center => center == site or center.touches(site))
        if rng.chance(if is_near { 0.8 } else { 0.06 }) {
          name = element.names[rng.below(element.names.size)]
        }
      }

      rows.push(Row { name, site })
    }
  }

  rng.shuffle(edit rows)
  rows
}

// Fields are only in the west, and seldom have an element. Chapels are all churches.
pub fn with_kinds(take rows: List<Row>, seed: u32) -> List<Row> {
  var rng = random.new(seed)
  edge = rng.between(-5, 5)
  for edit row in rows {
    if row.name == "Falkirk" and rng.chance(0.7) {
      row.kind = "chapel"
    } else if row.site.column < edge
        and rng.chance(if row.name == "Ballyduff" { 0.8 } else { 0.3 }) {
      row.kind = "field"
    }
  }

  rows
}

// Some names move to the second form, and some others get one, which may have either element.
pub fn with_second_forms(take rows: List<Row>, seed: u32) -> List<Row> {
  var rng = random.new(seed)
  forms: List<Text> = ["?", "An Baile Dubh", "Baile Beag", "Kilkirk", " Rathmore ", "Rath Kilbeg"]
  for edit row in rows {
    if rng.chance(0.4) {
      row.second_form = replace(edit row.name, "Newtown")
    } else if rng.chance(if row.name == "Ballyduff" { 0.1 } else { 0.7 }) {
      row.second_form = forms[rng.below(forms.size)]
    }
  }

  rows
}

// Takes lines such as "Kilmore,500,866". Each is moved by its own tiny fraction of a millimeter, so
// that equal lines are different places, and yet are mapped at the same point.
pub fn separate_places(lines: Str) -> Text {
  var file = "name,easting,northing\n"
  for index, line in lines.lines() { file.add("{line}.{(index + 1).zero_pad(9)}\n") }
  file
}

pub fn survey_file(rows: [Row]) -> Text {
  lines = rows.map(
    row => "{row.kind},{row.second_form},{row.name},{500 * row.site.column},{866 * row.site.row}\n"
  )
  "type,irish," + separate_places(lines.join(""))
}

pub fn elements_file() -> Text {
  wanted().map(element => "{element.label}: {element.spellings}\n").join("")
}

pub data Count { matches: Int, names: Int }

// One element's counts, in the hexagons that have names. `expected` has each one's expected
// matches, in `pieces` of a name, so that they're exact. `telling` has the site of each match whose
// kind also has a name without the element.
pub data Counts {
  by_site: Map<Site, Count>,
  by_kind: Map<Text, Count>,
  expected: Map<Site, Int>,
  pieces: Int,
  telling: List<Site>,
  evidence: Int,
}

pub fn Counts.new(rows: [Row], element: Wanted, evidence: Int) -> Counts {
  var by_kind = Map<Text, Count>(), pieces = 1
  for kind, same in rows.group_by(row => row.kind) {
    by_kind[kind] = Count { matches: same.count(row => element.is_in(row)), names: same.size }

    pieces *= same.size
  }

  var by_site = Map<Site, Count>(), expected = Map<Site, Int>()
  for site in sites() {
    here = rows.filter(row => row.site == site)
    matches = here.count(row => element.is_in(row))
    if not here.is_empty() { by_site[site] = Count { matches, names: here.size } }
    expected[site] = here.sum(row => pieces / by_kind[row.kind].names * by_kind[row.kind].matches)
  }

  lacking = Set.of(rows.filter(row => not element.is_in(row)).map(row => row.kind))
  telling = rows.filter(row => element.is_in(row) and lacking.has(row.kind)).map(row => row.site)
  Counts { by_site, by_kind, expected, pieces, telling, evidence }
}

pub fn Counts.within(self, is_inside: fn(Site) -> Bool) -> Count {
  var matches = 0, names = 0
  for site, count in @by_site {
    if is_inside(site) {
      matches += count.matches
      names += count.names
    }
  }

  Count { matches, names }
}

// The average, over the names there, of their kinds' shares.
pub fn Counts.expected_within(self, is_inside: fn(Site) -> Bool) -> Count {
  Count {
    matches: sites().filter(is_inside).sum(site => @expected[site]),
    names: @within(is_inside).names * @pieces,
  }
}

// Takes `evidence` names one at a time: the hexagon's own, then its neighbors', then the survey's.
// Each name is cut into pieces, so that the count is exact. The three shares are in `scale` pieces.
fn Counts.topped_up(self, own: Count, nearby: Count, scale: Int) -> Count {
  (own_names, nearby_names) = (own.names / scale, nearby.names / scale)
  if own_names >= @evidence { return own }

  survey = @within(_ => true)
  pieces = own_names * max(nearby_names, 1) * survey.names * scale
  var matches = 0
  for taken in 0..@evidence {
    source = if taken < own_names {
      own
    } else if taken < own_names + nearby_names {
      nearby
    } else {
      survey
    }

    matches += pieces / source.names * source.matches
  }

  Count { matches, names: pieces * @evidence }
}

// The share that a hexagon shows.
pub fn Counts.share(self, site: Site) -> Count {
  @topped_up(@by_site[site], @within(other => other.touches(site)), 1)
}

pub fn Counts.expected_share(self, site: Site) -> Count {
  own = @expected_within(other => other == site)
  @topped_up(own, @expected_within(other => other.touches(site)), @pieces)
}

// From blue to dark red. Each color starts at so many percent of the expected share.
pub const colors: List<(Int, Text)> = [
  (0, "#8fb0c4"),
  (50, "#c3d3d8"),
  (100, "#f3dda4"),
  (150, "#f3ad5f"),
  (200, "#e2713d"),
  (300, "#b93a32"),
  (500, "#741a38"),
]

pub fn Counts.color_of(self, site: Site) -> Text {
  (share, expected) = (@share(site), @expected_share(site))
  if share.matches == 0 { return colors[0].1 }
  percent = 100 * i128(share.matches) * expected.names / (i128(share.names) * expected.matches)
  colors[colors.count(color => color.0 <= percent) - 1].1
}

// A hexagon's area, as a fraction of the largest that's drawn.
pub fn Counts.area(self, site: Site) -> F64 {
  thickest_first = @by_site.values().map(count => count.names).sorted().reversed()
  full = thickest_first[thickest_first.size.ceil_div(10) - 1]
  min(F64(@by_site[site].names) / F64(full), 1.0)
}

// Greater than the expected share, and at least 1.5 times that, or halfway from it to 100%.
fn is_high(share: Count, expected: Count) -> Bool {
  seen = i128(share.matches) * expected.names
  usual = i128(expected.matches) * share.names
  all = i128(share.names) * expected.names
  seen > usual and (2 * seen >= 3 * usual or 2 * (all - seen) <= all - usual)
}

// `sites` are in reading order. `strength` is rounded, so that equal ones tie.
pub data Area { sites: List<Site>, strength: F64 }

// The whole and the cores are only here if they have three telling matches and a high share of
// their own.
pub data Candidates { whole: Area?, cores: List<Area> }

fn Counts.judged(self, area: [Site]) -> Area? {
  own = @within(site => area.has(site))
  if @telling.count(site => area.has(site)) < 3 { return none }
  if not is_high(own, @expected_within(site => area.has(site))) { return none }
  Area { sites: area, strength: @strength(area).round_to(9) }
}

pub fn Counts.groups(self) -> List<Candidates> {
  high = @by_site.keys().filter(site => is_high(@share(site), @expected_share(site)))
  var groups = List<List<Site>>()
  for start in high {
    if groups.any(group => group.has(start)) { continue }
    var group: List<Site> = [start]
    for _ in high {
      group = high.filter(site => group.any(member => member == site or member.touches(site)))
    }

    groups.push(group)
  }

  groups.map(group => {
    alone = group.filter_map(center => @judged([center]))
    with_neighbors = group.filter_map(
      center => @judged(group.filter(site => site == center or site.touches(center)))
    )
    Candidates { whole: @judged(group), cores: alone + with_neighbors }
  })
}

fn Area.meets(self, other: Area) -> Bool {
  @sites.any(site => other.sites.any(each => each == site or each.touches(site)))
}

// What's outlined, strongest first, if chance reaches these strengths for a whole and for a core.
pub fn outlines(groups: [Candidates], whole_bar: F64, core_bar: F64) -> List<List<Site>> {
  var outlined = List<Area>()
  for group in groups {
    var cores = group.cores.filter(core => core.strength > core_bar)
    if group.whole is some(whole)
        and whole.strength > whole_bar
        and not cores.any(core => core.strength > whole.strength) {
      outlined.push(whole)
      continue
    }

    while cores.min_by(
      core => (-core.strength, core.sites.size, core.sites.map(site => (-site.row, site.column)))
    ) is some(best) {
      outlined.push(best)
      cores = cores.filter(core => not core.meets(best))
    }
  }

  outlined.sorted_by(area => -area.strength).map(area => area.sites)
}

// Adds up count × ln(count / expected count), for names inside or outside the group, with or
// without the element.
fn Counts.strength(self, group: [Site]) -> F64 {
  var sum = 0.0
  for is_inside in [true, false] {
    part = @within(site => group.has(site) == is_inside)
    usual = @expected_within(site => group.has(site) == is_inside)
    for (seen, expected) in [
      (part.matches, usual.matches),
      (part.names - part.matches, usual.names - usual.matches),
    ] {
      if seen > 0 {
        sum += F64(seen) * (F64(seen * @pieces) / F64(expected)).ln()
      }
    }
  }

  sum
}
