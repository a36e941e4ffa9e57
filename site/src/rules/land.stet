// How sound crosses the land: in straight lines, at one speed, and never over a ridge.
//
// It's all in whole numbers, so that no rounding can favor one direction.

import json { Json }

part proofs/land

pub const width = 1000
pub const height = 560

// How far sound goes in a minute.
pub const sound_speed = 4

// After this many minutes, a sound has left the map.
pub const longest_flight = 287

pub type Across = Int where 0 <= it <= width
pub type Down = Int where 0 <= it <= height
pub data Point { x: Across, y: Down }
pub Point is Json

// A straight piece of high ground.
pub data Ridge { from: Point, to: Point }
pub Ridge is Json

pub fn squared_distance(a: Point, b: Point) -> Int {
  claim 0 <= result <= width * width + height * height

  (a.x - b.x) * (a.x - b.x) + (a.y - b.y) * (a.y - b.y)
}

// Whether a sound that's this old has spread as far as `to`.
pub spec fn has_reached(from: Point, to: Point, minutes: Int) -> Bool {
  (radius, across, down) = (minutes * sound_speed, to.x - from.x, to.y - from.y)
  minutes >= 1 and radius * radius >= across * across + down * down
}

// Whether the ring of a sound that's this old is passing `to` in this very minute.
pub fn is_passing(from: Point, to: Point, minutes: Int) -> Bool {
  claim result == (has_reached(from, to, minutes) and not has_reached(from, to, minutes - 1))

  if not (1 <= minutes <= longest_flight) { return false }
  outer = minutes * sound_speed
  inner = outer - sound_speed
  squared = squared_distance(from, to)
  squared <= outer * outer and (minutes == 1 or inner * inner < squared)
}

pub fn travel_minutes(from: Point, to: Point) -> Int {
  claim is_passing(from, to, result)

  for minutes in 1..longest_flight {
    invariant not has_reached(from, to, minutes - 1)

    if is_passing(from, to, minutes) { return minutes }
  }

  longest_flight
}

// Which side of the line from `a` to `b` a point is on: 1, -1, or 0 if it's on the line.
fn side(a: Point, b: Point, point: Point) -> Int { twice_area(a, b, point).clamp(-1, 1) }

fn twice_area(a: Point, b: Point, c: Point) -> Int {
  (b.x - a.x) * (c.y - a.y) - (b.y - a.y) * (c.x - a.x)
}

// A point on a path and a point on a ridge, each given by how many of `parts` it is along its line.
// Two lines between whole-numbered ends can only meet at such a fraction, so this misses nothing.
pub spec data Meeting { along_path: Int, along_ridge: Int, parts: Int }

// Whether those two are the same point.
pub spec fn Ridge.meets_at(self, a: Point, b: Point, at: Meeting) -> Bool {
  at.parts > 0
    and 0 <= at.along_path <= at.parts
    and 0 <= at.along_ridge <= at.parts
    and a.x * at.parts + (b.x - a.x) * at.along_path
      == @from.x * at.parts + (@to.x - @from.x) * at.along_ridge
    and a.y * at.parts + (b.y - a.y) * at.along_path
      == @from.y * at.parts + (@to.y - @from.y) * at.along_ridge
}

// Whether someone who walked straight from `a` to `b` would step on this ridge.
pub spec fn Ridge.is_in_the_way(self, a: Point, b: Point) -> Bool {
  any at: Meeting { @meets_at(a, b, at) }
}

// A sound that only grazes a ridge's end is stopped too, so none slips between two that are joined.
fn Ridge.blocks(self, a: Point, b: Point) -> Bool {
  claim result == @is_in_the_way(a, b)

  proof sides_decide(self, a, b)
  side(a, b, @from) * side(a, b, @to) <= 0
    and side(@from, @to, a) * side(@from, @to, b) <= 0
    and overlap((a.x, b.x), (@from.x, @to.x))
    and overlap((a.y, b.y), (@from.y, @to.y))
}

fn overlap(a: (Int, Int), b: (Int, Int)) -> Bool {
  min(a.0, a.1) <= max(b.0, b.1) and min(b.0, b.1) <= max(a.0, a.1)
}

pub fn is_clear(ridges: [Ridge], from: Point, to: Point) -> Bool {
  claim result == every ridge in ridges { not ridge.is_in_the_way(from, to) }

  not ridges.any(ridge => ridge.blocks(from, to))
}

pub proof fn sound_is_the_same_both_ways(ridges: [Ridge], a: Point, b: Point, minutes: Int) {
  claim is_clear(ridges, a, b) == is_clear(ridges, b, a)
  claim is_passing(a, b, minutes) == is_passing(b, a, minutes)
}

// A corner of a shadow, which may be far off the map.
pub data Corner { x: Int, y: Int }

// Whether a place is inside a convex outline of four corners, or on its edge.
spec fn encloses(outline: [Corner], place: Point) -> Bool {
  [a, b, c, d] = outline else return false
  (ab, bc, cd, da) = (turn(a, b, place), turn(b, c, place), turn(c, d, place), turn(d, a, place))
  min(min(ab, bc), min(cd, da)) >= 0 or max(max(ab, bc), max(cd, da)) <= 0
}

spec fn turn(from: Corner, to: Corner, place: Point) -> Int {
  (to.x - from.x) * (place.y - from.y) - (to.y - from.y) * (place.x - from.x)
}

spec fn Ridge.is_in_line_with(self, bell: Point) -> Bool {
  (@from.x - bell.x) * (@to.y - bell.y) == (@from.y - bell.y) * (@to.x - bell.x)
}

// The outline of the ground that a ridge hides from a bell, by which the map cuts off its rings. A
// ridge that's in line with the bell gets none, since its shadow has no width.
pub fn Ridge.shadow(self, bell: Point) -> List<Corner> {
  claim result.is_empty() == @is_in_line_with(bell)
  claim result.is_empty()
    or every place: Point { encloses(result, place) == @is_in_the_way(bell, place) }

  nearness = twice_area(bell, @from, @to).abs()
  if nearness == 0 { return [] }

  // The far edge is the ridge again, at so many times its distance that it's off the map.
  far = ((@to.x - @from.x).abs() * height + (@to.y - @from.y).abs() * width) / nearness + 2
  outline: List<Corner> = [
    cast(bell, @from, 1),
    cast(bell, @from, far),
    cast(bell, @to, far),
    cast(bell, @to, 1),
  ]
  prove every place: Point { encloses(outline, place) == @is_in_the_way(bell, place) } by {
    shadow_is_exact(self, bell, far, outline, place)
  }

  outline
}

fn cast(bell: Point, end: Point, times: Int) -> Corner {
  Corner { x: bell.x + (end.x - bell.x) * times, y: bell.y + (end.y - bell.y) * times }
}
