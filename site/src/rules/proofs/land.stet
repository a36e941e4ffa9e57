// Two straight lines meet just if each has the other's ends on either side, and their boxes
// overlap.
part of land

// Twice the area of a triangle, which is negative if its corners go the other way round.
spec fn area(a: Point, b: Point, c: Point) -> Int {
  (b.x - a.x) * (c.y - a.y) - (b.y - a.y) * (c.x - a.x)
}

spec fn are_opposite(m: Int, n: Int) -> Bool { m <= 0 <= n or n <= 0 <= m }

spec fn straddle(a: Point, b: Point, c: Point, d: Point) -> Bool {
  are_opposite(area(a, b, c), area(a, b, d))
    and are_opposite(area(c, d, a), area(c, d, b))
    and overlap((a.x, b.x), (c.x, d.x))
    and overlap((a.y, b.y), (c.y, d.y))
}

proof fn sides_decide(ridge: Ridge, a: Point, b: Point) {
  claim ridge.is_in_the_way(a, b) == straddle(a, b, ridge.from, ridge.to)

  (c, d) = (ridge.from, ridge.to)
  prove every at: Meeting {
    if ridge.meets_at(a, b, at) { straddle(a, b, c, d) }
  } by {
    meeting_straddles(ridge, a, b, at)
  }

  if not straddle(a, b, c, d) { return }
  if area(c, d, a) != area(c, d, b) {
    crossing_meets(ridge, a, b)
  } else {
    in_line_meets(ridge, a, b)
  }
}

proof fn meeting_straddles(ridge: Ridge, a: Point, b: Point, at: Meeting) {
  require ridge.meets_at(a, b, at)
  claim straddle(a, b, ridge.from, ridge.to)

  (c, d) = (ridge.from, ridge.to)
  meeting_is_in_line(a, b, c, d, at.along_path, at.along_ridge, at.parts)
  meeting_is_in_line(c, d, a, b, at.along_ridge, at.along_path, at.parts)
}

proof fn meeting_is_in_line(a: Point, b: Point, c: Point, d: Point, s: Int, t: Int, n: Int) {
  require n > 0 and 0 <= t <= n
  require a.x * n + (b.x - a.x) * s == c.x * n + (d.x - c.x) * t
  require a.y * n + (b.y - a.y) * s == c.y * n + (d.y - c.y) * t
  claim are_opposite(area(a, b, c), area(a, b, d))

  prove area(a, b, c) * n + (area(a, b, d) - area(a, b, c)) * t == 0
}

// Lines that cross divide each other in the ratio of the areas on either side.
proof fn crossing_meets(ridge: Ridge, a: Point, b: Point) {
  require are_opposite(area(a, b, ridge.from), area(a, b, ridge.to))
  require are_opposite(area(ridge.from, ridge.to, a), area(ridge.from, ridge.to, b))
  require area(ridge.from, ridge.to, a) != area(ridge.from, ridge.to, b)
  claim ridge.is_in_the_way(a, b)

  (c, d) = (ridge.from, ridge.to)
  at = Meeting {
    along_path: area(c, d, a).abs(),
    along_ridge: area(a, b, c).abs(),
    parts: (area(c, d, a) - area(c, d, b)).abs(),
  }

  prove ridge.meets_at(a, b, at)
}

spec fn is_on(a: Point, b: Point, p: Point) -> Bool {
  area(a, b, p) == 0 and are_opposite(a.x - p.x, b.x - p.x) and are_opposite(a.y - p.y, b.y - p.y)
}

spec fn paces(a: Point, b: Point) -> Int { (b.x - a.x).abs() + (b.y - a.y).abs() }

// Lines that run along each other meet at an end of one of them.
proof fn in_line_meets(ridge: Ridge, a: Point, b: Point) {
  require straddle(a, b, ridge.from, ridge.to)
    and area(ridge.from, ridge.to, a) == area(ridge.from, ridge.to, b)
  claim ridge.is_in_the_way(a, b)

  (c, d) = (ridge.from, ridge.to)
  (path, length) = (max(paces(a, b), 1), max(paces(c, d), 1))
  one_holds_an_end(a, b, c, d)
  if is_on(a, b, c) {
    paces_along(a, b, c)
    prove ridge.meets_at(a, b, Meeting { along_path: paces(a, c), along_ridge: 0, parts: path })
  } else if is_on(a, b, d) {
    paces_along(a, b, d)
    prove ridge.meets_at(a, b, Meeting { along_path: paces(a, d), along_ridge: path, parts: path })
  } else {
    prove ridge.meets_at(a, b, Meeting { along_path: 0, along_ridge: paces(c, a), parts: length })
  }
}

proof fn one_holds_an_end(a: Point, b: Point, c: Point, d: Point) {
  require straddle(a, b, c, d) and area(c, d, a) == area(c, d, b)
  claim is_on(a, b, c) or is_on(a, b, d) or is_on(c, d, a)

  prove area(a, b, c) == 0 and area(a, b, d) == 0
}

proof fn paces_along(a: Point, b: Point, p: Point) {
  require is_on(a, b, p)
  claim paces(a, p) <= paces(a, b)
  claim (p.x - a.x) * max(paces(a, b), 1) == (b.x - a.x) * paces(a, p)
  claim (p.y - a.y) * max(paces(a, b), 1) == (b.y - a.y) * paces(a, p)
}

spec fn is_cast(corner: Corner, bell: Point, end: Point, times: Int) -> Bool {
  corner.x == bell.x + (end.x - bell.x) * times and corner.y == bell.y + (end.y - bell.y) * times
}

// Three edges of a shadow ask what `straddle` does, and the whole map is inside the fourth.
proof fn shadow_is_exact(ridge: Ridge, bell: Point, far: Int, outline: [Corner], place: Point) {
  spec (from, to) = (ridge.from, ridge.to)
  spec whole = area(bell, from, to)

  require far >= 2
    and far * whole.abs() > (to.x - from.x).abs() * height + (to.y - from.y).abs() * width
  require outline.size == 4
  require is_cast(outline[0], bell, from, 1) and is_cast(outline[1], bell, from, far)
  require is_cast(outline[2], bell, to, far) and is_cast(outline[3], bell, to, 1)

  claim encloses(outline, place) == ridge.is_in_the_way(bell, place)

  (left, right) = (area(bell, from, place), area(bell, place, to))
  prove turn(outline[0], outline[1], place) == (far - 1) * left
  prove turn(outline[1], outline[2], place) == far * (far * whole - left - right)
  prove turn(outline[2], outline[3], place) == (far - 1) * right
  prove turn(outline[3], outline[0], place) == left + right - whole

  // `straddle` is made of those same three areas.
  prove area(from, to, place) == whole - left - right and area(bell, place, from) == -left

  map_is_within(from, to, bell, place)
  keeps_sign(far - 1, left)
  keeps_sign(far - 1, right)
  keeps_sign(far, far * whole - left - right)
  sides_decide(ridge, bell, place)
  if encloses(outline, place) { crossing_meets(ridge, bell, place) }
}

proof fn map_is_within(from: Point, to: Point, a: Point, b: Point) {
  claim (area(from, to, a) - area(from, to, b)).abs()
    <= (to.x - from.x).abs() * height + (to.y - from.y).abs() * width
}

proof fn keeps_sign(times: Int, n: Int) {
  require times > 0
  claim (times * n < 0) == (n < 0) and (times * n > 0) == (n > 0)
}
