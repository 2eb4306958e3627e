// The keys to a map's colors, sizes and distances.
import markup
import ./blocks { Block }
import ./counting { Tally }
import ./hexagons { Width }
import ./map_drawing { Frame, Shade, map_width }
import ./shares { Share }
import ./wording

fn label(text: Str, x: F64, y: F64) -> Html {
  "<text class='label' x='{x.round_to(2)}' y='{y.round_to(2)}'>{text}</text>\n"
}

// Each boundary between shades has its share above it, and its multiple of the survey's below. By
// kind, each hexagon has its own expected share, so there are only multiples, and any may be
// reached.
pub fn colors(overall: Tally, is_by_kind: Bool = false) -> Block {
  if overall.matches == 0 { return Block { height: 0.0, drawing: "" } }

  reachable =
    Shade.all.filter(shade => is_by_kind or shade.halves * overall.matches <= 2 * overall.names)
  step = map_width / F64(reachable.size)
  usual = if is_by_kind { "expected" } else { "overall" }
  var parts = List<Html>()
  for index, shade in reachable {
    x = F64(index) * step
    parts.push(
      "<rect x='{x.round_to(2)}' y='16' width='{(step - 1.0).round_to(2)}' height='10' fill='{shade.color}'/>\n"
    )
    if index == 0 { continue }
    multiple = F64(shade.halves) / 2.0
    if not is_by_kind {
      parts.push(label(wording.percent(multiple * Share.of(overall).fraction()), x, 11.0))
    }

    parts.push(label(if shade.halves == 2 { usual } else { "{multiple}×" }, x, 39.0))
  }

  Block { height: 42.0, drawing: "{parts}" }
}

// The largest 1, 2 or 5 times a power of ten that's no more than `limit`, or else 1.
fn round_down(limit: F64) -> Int {
  var power = 1
  while F64(power) * 10.0 <= limit { power *= 10 }
  [5 * power, 2 * power].first_where(round => F64(round) <= limit) else power
}

pub fn sizes(frame: Frame) -> Block {
  full = frame.full_names
  var samples: List<Int> = [round_down(F64(full) / 10.0), round_down(F64(full) / 2.0), full]
  samples.dedup()

  step = 110.0
  tall = 1.2 * frame.hexagon_width
  var parts = List<Html>()
  for index, names in samples {
    x = (F64(index) + 0.5) * step
    path = map_drawing.hexagon_path(x, tall / 2.0, frame.drawn_width(names))
    parts.push("<path class='sample' d='{path}'/>\n")
    caption = if names == full {
      "{names.with_commas()} or more"
    } else {
      wording.counted(names, "name")
    }

    parts.push(label(caption, x, tall + 14.0))
  }

  Block { height: tall + 18.0, drawing: "{parts}" }
}

pub fn scale_bar(frame: Frame, width: Width) -> Block {
  meters_per_pixel = F64(width) / frame.hexagon_width
  meters = round_down(200.0 * meters_per_pixel)
  length = (F64(meters) / meters_per_pixel).round_to(2)
  path = "M0 4V10H{length}V4"
  Block {
    height: 14.0,
    drawing: "<path class='bar' d='{path}'/><text class='note' x='{length + 8.0}' y='11' font-size='12'>{wording.distance(meters)}</text>\n",
  }
}
