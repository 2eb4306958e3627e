// Finds room on a map for each outline's badge, which is the disc that shows its number. A line
// pins the badge to the outline. Sizes are in pixels, and y goes down.
import ./hexagons { root_three }

// The line runs from `foot`, on the outline, to the middle of the badge.
pub data Pin { foot: (F64, F64), badge: (F64, F64) }

// The box that the badges have to stay in.
pub data Bounds { left: F64, top: F64, right: F64, bottom: F64 }

// How far a badge may be from its outline, nearest first.
const lengths = [4, 8, 14, 20, 28, 36, 48]

// Degrees clockwise from straight up, which is best.
const directions = [
  0, 15, -15, 30, -30, 45, -45, 60, -60, 75, -75, 90, -90,
  105, -105, 120, -120, 135, -135, 150, -150, 165, -165, 180,
]

// A badge keeps twice as far from other outlines as it usually is from its own.
const gap_from_other_outlines = 8.0

// Any other two things keep this far apart, except for a line and its own outline.
const gap = 2.0

// A line is taken as a row of dots, one to a pixel. They're a little wider than its stroke of 1.2,
// but under a pixel in radius, so that the first one clears the line's own hexagon.
const dot_radius = 0.75

// Obstacles are looked up by squares of about a badge's size. This only affects speed.
const square_size = 16.0

// With its rim. A bold digit is 7 pixels wide.
pub fn badge_radius(number: Int) -> F64 { max(9.0, 3.5 * F64("{number}".size) + 2.0) }

data Disc { x: F64, y: F64, radius: F64 }

fn Disc.is_clear_of(self, other: Disc, needed_gap: F64) -> Bool {
  (across, down, least) = (@x - other.x, @y - other.y, @radius + other.radius + needed_gap)
  across * across + down * down >= least * least
}

fn Disc.is_within(self, bounds: Bounds) -> Bool {
  bounds.left + @radius <= @x <= bounds.right - @radius
    and bounds.top + @radius <= @y <= bounds.bottom - @radius
}

// The circle around one of an outline's hexagons, or with no `outline`, a piece of a pin.
data Obstacle { disc: Disc, outline: Size? }

// Each square of the map lists the obstacles that are within `reach` of it, so that a crowded map
// doesn't take time with the square of its outlines.
type Obstacles { by_square: Map<(Int, Int), List<Obstacle>>, reach: F64 }

fn square(position: F64) -> Int {
  (position / square_size).floor().to_int() else panic("it's on the page")
}

fn Obstacles.add(edit self, disc: Disc, outline: Size?) {
  reach = disc.radius + @reach
  for across in square(disc.x - reach)..=square(disc.x + reach) {
    for down in square(disc.y - reach)..=square(disc.y + reach) {
      @by_square.get_or_insert((across, down), []).push(Obstacle { disc, outline })
    }
  }
}

fn Obstacles.are_clear_of(self, disc: Disc, needed_gap: fn(Obstacle) -> F64) -> Bool {
  near = @by_square.get((square(disc.x), square(disc.y))) else return true
  near.all(obstacle => disc.is_clear_of(obstacle.disc, needed_gap(obstacle)))
}

// A way out from the middle of one of an outline's hexagons.
data Ray { hexagon: Disc, degrees: Int }

// The disc that's centered this far beyond the circle around the hexagon.
fn Ray.disc(self, beyond: F64, radius: F64) -> Disc {
  (distance, angle) = (@hexagon.radius + beyond, F64(@degrees).to_radians())
  Disc { x: @hexagon.x + distance * angle.sin(), y: @hexagon.y - distance * angle.cos(), radius }
}

fn Ray.dot(self, step: Int) -> Disc { @disc(F64(step), dot_radius) }

// Where it leaves the hexagon, which has a corner every 60 degrees.
fn Ray.foot(self) -> (F64, F64) {
  from_middle_of_side = F64(@degrees.floor_mod(60) - 30).to_radians()
  edge = @hexagon.radius * 30.0.to_radians().cos() / from_middle_of_side.cos()
  foot = @disc(edge - @hexagon.radius, 0.0)
  (foot.x, foot.y)
}

fn Obstacles.have_room(self, outline: Size, ray: Ray, length: Int, badge: Disc) -> Bool {
  has_room_for_badge = @are_clear_of(badge, obstacle => match obstacle.outline {
    some(other) if other != outline => gap_from_other_outlines
    else => gap
  })

  if not has_room_for_badge { return false }

  for step in 1..=length {
    dot = ray.dot(step)
    is_clear = @are_clear_of(dot, obstacle => if obstacle.outline == outline { 0.0 } else { gap })
    if not is_clear { return false }
  }

  true
}

// Takes the first room that there is for this outline's pin.
fn Obstacles.add_pin(edit self, outline: Size, hexagons: [Disc], bounds: Bounds) -> Pin? {
  radius = badge_radius(outline + 1)
  for length in lengths {
    for degrees in directions {
      for hexagon in hexagons {
        ray = Ray { hexagon, degrees }
        badge = ray.disc(F64(length) + radius, radius)
        if not (badge.is_within(bounds) and @have_room(outline, ray, length, badge)) { continue }

        @add(badge, none)
        for step in 1..=length { @add(ray.dot(step), none) }
        return Pin { foot: ray.foot(), badge: (badge.x, badge.y) }
      }
    }
  }

  none
}

// Takes the middles of each outline's hexagons, and returns its pin, or none if there's no room.
// Earlier outlines choose first, and each prefers its topmost hexagon.
pub fn place(outlines: [List<(F64, F64)>], hexagon_width: F64, bounds: Bounds) -> List<Pin?> {
  radius = hexagon_width / root_three
  circles = outlines.map(middles => middles
    .sorted_by(((x, y)) => (y, x))
    .map(((x, y)) => Disc { x, y, radius }))

  reach = badge_radius(outlines.size) + gap_from_other_outlines
  var obstacles = Obstacles { by_square: Map(), reach }, pins = List<Pin?>()
  for outline, hexagons in circles {
    for hexagon in hexagons { obstacles.add(hexagon, outline) }
  }

  for outline, hexagons in circles { pins.push(obstacles.add_pin(outline, hexagons, bounds)) }
  pins
}
