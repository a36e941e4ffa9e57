// How sound crosses the land: in straight lines, at one speed, and never over a ridge.
//
// It's all in whole numbers, so that no rounding can favor one direction.

pub const width = 1000
pub const height = 560

// How far sound goes in a minute.
pub const sound_speed = 4

// After this many minutes, a sound has left the map.
pub const longest_flight = 287

pub type Across = Int where 0 <= it <= width
pub type Down = Int where 0 <= it <= height
pub data Point { x: Across, y: Down }

// A straight piece of high ground.
pub data Ridge { from: Point, to: Point }

pub fn squared_distance(a: Point, b: Point) -> Int {
  claim 0 <= result <= width * width + height * height

  (a.x - b.x) * (a.x - b.x) + (a.y - b.y) * (a.y - b.y)
}

// Whether a sound that's this old has spread as far as `to`.
pub spec fn has_reached(from: Point, to: Point, minutes: Int) -> Bool {
  minutes >= 1 and (minutes * sound_speed) * (minutes * sound_speed) >= squared_distance(from, to)
}

// Whether the ring of a sound that's this old is passing `to` in this very minute.
pub fn is_passing(from: Point, to: Point, minutes: Int) -> Bool {
  claim result == (has_reached(from, to, minutes) and not has_reached(from, to, minutes - 1))

  if not (1 <= minutes <= longest_flight) { return false }
  outer = minutes * sound_speed
  inner = outer - sound_speed
  squared = squared_distance(from, to)
  squared <= outer * outer and (minutes == 1 or inner * inner < squared)
}

pub fn travel_minutes(from: Point, to: Point) -> Int {
  claim is_passing(from, to, result)

  for minutes in 1..longest_flight {
    invariant not has_reached(from, to, minutes - 1)

    if is_passing(from, to, minutes) { return minutes }
  }

  longest_flight
}

// Which side of the line from `a` to `b` a point is on: 1, -1, or 0 if it's on the line.
fn side(a: Point, b: Point, point: Point) -> Int {
  area = (b.x - a.x) * (point.y - a.y) - (b.y - a.y) * (point.x - a.x)
  area.clamp(-1, 1)
}

// A sound that only grazes a ridge's end is stopped too, so none slips between two that are joined.
fn Ridge.blocks(self, a: Point, b: Point) -> Bool {
  side(a, b, @from) * side(a, b, @to) <= 0
    and side(@from, @to, a) * side(@from, @to, b) <= 0
    and overlap((a.x, b.x), (@from.x, @to.x))
    and overlap((a.y, b.y), (@from.y, @to.y))
}

fn overlap(a: (Int, Int), b: (Int, Int)) -> Bool {
  min(a.0, a.1) <= max(b.0, b.1) and min(b.0, b.1) <= max(a.0, a.1)
}

pub fn is_clear(ridges: [Ridge], from: Point, to: Point) -> Bool {
  not ridges.any(ridge => ridge.blocks(from, to))
}

pub proof fn sound_is_the_same_both_ways(ridges: [Ridge], a: Point, b: Point, minutes: Int) {
  claim is_clear(ridges, a, b) == is_clear(ridges, b, a)
  claim is_passing(a, b, minutes) == is_passing(b, a, minutes)
}
