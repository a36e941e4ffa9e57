fn at(x: Across, y: Down) -> Point { Point { x, y } }

const wall = [Ridge { from: at(500, 100), to: at(500, 300) }]

test "a sound's time is its distance over its speed, rounded up" {
  expect travel_minutes(at(0, 0), at(300, 400)) == 125
  expect travel_minutes(at(0, 0), at(401, 0)) == 101
  expect travel_minutes(at(0, 0), at(width, height)) == longest_flight
  expect travel_minutes(at(7, 7), at(7, 7)) == 1
}

test "a ridge stops what would cross it, and nothing else" {
  expect not is_clear(wall, at(400, 200), at(600, 200))
  expect is_clear(wall, at(400, 301), at(600, 301))
  expect is_clear(wall, at(300, 200), at(499, 200))
  expect is_clear([], at(400, 200), at(600, 200))
}

test "a ridge stops a sound that grazes its end, or runs along it" {
  expect not is_clear(wall, at(400, 300), at(600, 300))
  expect not is_clear(wall, at(500, 50), at(500, 350))
  expect is_clear(wall, at(500, 310), at(500, 350))
}

type Small = Int where 0 <= it <= 3

// On a grid this small, two lines can only meet at a multiple of 1/5040 of their length, or at one
// of 1/11, 1/13 or 1/17.
fn meet_when_walked(a: Point, b: Point, ridge: Ridge) -> Bool {
  (c, d) = (ridge.from, ridge.to)
  for steps in [5040, 11, 13, 17] {
    for step in 0..=steps {
      x = a.x * steps + (b.x - a.x) * step
      y = a.y * steps + (b.y - a.y) * step
      (cx, cy, dx, dy) = (c.x * steps - x, c.y * steps - y, d.x * steps - x, d.y * steps - y)
      if cx * dy == cy * dx and cx * dx + cy * dy <= 0 { return true }
    }
  }

  false
}

test "a ridge blocks just the paths on which a walker would step on it" (
  a: (Small, Small),
  b: (Small, Small),
  c: (Small, Small),
  d: (Small, Small),
) {
  (from, to) = (at(a.0, a.1), at(b.0, b.1))
  ridge = Ridge { from: at(c.0, c.1), to: at(d.0, d.1) }
  expect ridge.blocks(from, to) == meet_when_walked(from, to, ridge)
}
