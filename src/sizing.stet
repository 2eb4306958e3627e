// Chooses how wide the hexagons are.
import ./counting { Cell }
import ./hexagons { Point, Width }

// How many names a hexagon needs for its own share to be trusted. With fewer, it's sparse.
pub type Evidence = Int where 2 <= it <= 1_000_000

// Any more hexagons across a map would be too small to read.
const max_across = 48

// 1, 1.2, 1.5, 2, 2.5, 3, 4, 5, 6 and 8 times each power of ten, from a meter up.
fn round_widths() -> List<Width> {
  var widths: List<Width> = [1, 2, 3, 4, 5, 6, 8]
  for power in 0..8 {
    for step in [10, 12, 15, 20, 25, 30, 40, 50, 60, 80] { widths.push(step * 10.pow(power)) }
  }

  widths
}

// The longer side, in meters, of the box that's centered on the origin and holds all the points.
fn extent(points: [Point]) -> F64 {
  var longest = 0.0
  for point in points {
    (east, north) = point.meters()
    longest = max(longest, 2.0 * max(east.abs(), north.abs()))
  }

  longest
}

pub fn most_have_enough(cells: [Cell], evidence: Evidence) -> Bool {
  claim result == (cells.count(cell => cell.names < evidence) * 3 <= cells.size)

  3 * cells.count(cell => cell.names >= evidence) >= 2 * cells.size
}

// Returns the narrowest round width that can be read and leaves most hexagons enough names. A wider
// grid can have more sparse hexagons than a narrower one, so they're all tried in turn.
pub fn choose_width(points: [Point], evidence: Evidence) -> Width? {
  claim if result is some(width) {
    cells = counting.gather(points, width)
    cells.count(cell => cell.names < evidence) * 3 <= cells.size
  }

  narrowest = extent(points) / F64(max_across)
  for width in round_widths() {
    if F64(width) >= narrowest and most_have_enough(counting.gather(points, width), evidence) {
      return width
    }
  }

  none
}
