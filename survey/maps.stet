// Draws a map at random, and keeps it only if it reads as clearly as those that were drawn by hand.
import math { tau }
import random { Rng }
import /site/src/paint/buildings
import /site/src/paint/labels
import /site/src/paint/scenery
import /site/src/paint/spot { Area, Spot, polar, spot_of, xy }
import /site/src/paint/tags
import /site/src/rules/land { Point, Ridge }
import /site/src/rules/valley { Valley, Village }

// Until the villages have names, each is given room for the longest.
const longest_name = "Eightsby"
const longest_tag = "1h 07m earlier"

const letter_sizes = [
  labels.least_size,
  labels.name_size(labels.narrow_below),
  labels.greatest_size,
]

// The villages come from west to east, with no names or noons of their own yet. Up to
// `most_hidden` of them can't hear the tower.
pub fn draw(edit rng: Rng, size: Int, most_hidden: Int) -> Valley? {
  var ranges = List<List<Ridge>>()
  for _ in 0..rng.between(1, 4) {
    ranges.push(try draw_range(edit rng, ranges.flat_map(it => it)))
  }

  tower = try point_at(xy(F64(rng.between(120, 880)), F64(rng.between(110, 480))))
  var valley = Valley { tower, villages: [], ridges: ranges.flat_map(it => it) }
  mountains = scenery.rough_ground(valley).0
  if buildings.tower_area(spot_of(tower)).overlap_with(mountains) > 0.0 { return none }
  for attempt in 1..6000 {
    if valley.villages.size == size { break }

    // One badly placed village can leave no room for the rest.
    if attempt % 300 == 0 and valley.villages.size > 0 {
      _ = valley.villages.remove(rng.below(valley.villages.size))
    }

    place = try point_at(xy(F64(rng.between(110, 890)), F64(rng.between(100, 490))))
    if not is_good_site(valley, mountains, place) { continue }
    valley.villages.push(Village { name: longest_name, place, first_noon: 0 })
    fits = out_of_earshot(valley).size <= most_hidden
      and letter_sizes.all(it => are_labels_clear(valley, it) and has_room_for_tags(valley, it))
    if not fits { _ = valley.villages.pop() }
  }

  valley.villages.sort_by(it => it.place.x)
  is_good = valley.villages.size == size
    and fills_the_map(valley)
    and ranges.all(range => hides_a_bell(valley, range))
    and is_lake_clear(valley)
  if is_good { valley } else { none }
}

// The nearest point in round figures, if that's on the map.
fn point_at(spot: Spot) -> Point? {
  (x, y) = (try (spot.x / 5.0).round().to_int(), try (spot.y / 5.0).round().to_int())
  Point { x: try land.Across.of(x * 5), y: try land.Down.of(y * 5) }
}

// A line of ridges, which mostly runs in from an edge, and keeps away from the others.
fn draw_range(edit rng: Rng, others: [Ridge]) -> List<Ridge>? {
  (x, y) = (F64(rng.between(180, 820)), F64(rng.between(150, 420)))
  (start, turns) = match rng.below(7) {
    0 | 1 => (xy(x, 30.0), 0.25)
    2 | 3 => (xy(x, 545.0), 0.75)
    4 => (xy(20.0, y), 0.0)
    5 => (xy(980.0, y), 0.5)
    else => (xy(x, y), rng.float())
  }

  var from = try point_at(start), heading = turns * tau, range = List<Ridge>()
  for _ in 0..rng.between(1, 3) {
    heading += (rng.float() - 0.5) * 1.2
    to = try point_at(spot_of(from) + polar(heading, F64(rng.between(120, 200))))
    if to.y < 30 or others.any(it => gap(it, Ridge { from, to }) < 100.0) { return none }
    range.push(Ridge { from, to })
    from = to
  }

  range
}

fn distance_to(line: Ridge, point: Point) -> F64 {
  (along, offset) = (spot_of(line.to) - spot_of(line.from), spot_of(point) - spot_of(line.from))
  share = (along.x * offset.x + along.y * offset.y) / along.length().powi(2)
  (offset - along * share.clamp(0.0, 1.0)).length()
}

fn gap(a: Ridge, b: Ridge) -> F64 {
  if not land.is_clear([a], b.from, b.to) { return 0.0 }
  min(
    min(distance_to(a, b.from), distance_to(a, b.to)),
    min(distance_to(b, a.from), distance_to(b, a.to)),
  )
}

pub fn bells(valley: Valley) -> List<Point> { valley.villages.map(it => it.place) + [valley.tower] }

pub fn out_of_earshot(valley: Valley) -> List<Village> {
  valley.villages.filter(it => not valley.carries(valley.tower, it.place))
}

fn is_good_site(valley: Valley, mountains: [Area], place: Point) -> Bool {
  area = buildings.village_area(spot_of(place))
  not spot_of(place).is_within(185.0, bells(valley).map(spot_of))
    and Area { ..area, size: area.size + xy(16.0, 24.0) }.overlap_with(mountains) == 0.0
    and bells(valley).all(bell => is_plain_to_see(valley, bell, place))
    and valley.villages.all(it => is_plain_to_see(valley, place, it.place))
}

// Whether a player can tell by eye if a bell is heard at a village: its ring crosses the whole
// steeple by a path that's well clear of the ridges, or else it misses every building.
fn is_plain_to_see(valley: Valley, bell: Point, place: Point) -> Bool {
  if valley.ridges.any(it => it.shadow(bell).is_empty()) { return false }
  if not valley.carries(bell, place) {
    return outline(place, 70, 30).all(it => not land.is_clear(valley.ridges, bell, it))
  }

  valley.ridges.all(it => gap(it, Ridge { from: bell, to: place }) >= 28.0)
    and outline(place, 26, 26).all(it => land.is_clear(valley.ridges, bell, it))
}

// Points round a box that takes in a village's spire.
fn outline(place: Point, half_width: Int, below: Int) -> List<Point> {
  var points = List<Point>()
  for x in -half_width..=half_width by 4 {
    for y in [-70, below] { points.push(Point { x: place.x + x, y: place.y + y }) }
  }

  for y in -70..=below by 4 {
    for x in [-half_width, half_width] { points.push(Point { x: place.x + x, y: place.y + y }) }
  }

  points
}

fn built_areas(valley: Valley) -> List<Area> {
  valley.villages.map(it => buildings.village_area(spot_of(it.place)))
    + [buildings.tower_area(spot_of(valley.tower))]
}

// A tag soon goes, and only keeps off the steeple itself. A label stays, so the survey keeps it
// further from the sides and the tip, and lets it come nearer the foot, where there's only a door.
// Another size here would draw other maps than those of the atlas.
fn face_area(bell: Point) -> Area {
  steeple = buildings.steeple_area(spot_of(bell))
  Area { middle: steeple.middle - xy(0.0, 3.0), size: steeple.size + xy(12.0, 0.0) }
}

// No label leaves the map or covers another, and none hides a clock or the great bell.
fn are_labels_clear(valley: Valley, letter_size: F64) -> Bool {
  faces = bells(valley).map(face_area)
  areas = labels.areas(valley, letter_size)
  every i, area in areas {
    area.is_on_map(margin: 2.0) and area.overlap_with(faces) + area.overlap_with(areas[..i]) == 0.0
  }
}

// The tower's ring gives every village a tag at about the same time.
fn has_room_for_tags(valley: Valley, letter_size: F64) -> Bool {
  fixtures = tags.fixtures(valley, letter_size)
  var taken = List<Area>()
  for village in valley.villages {
    places = tags.places_round(spot_of(village.place), longest_tag, letter_size)
    best = places.first_where(it => it.overlap_with(fixtures) == 0.0) else return false
    if best.overlap_with(taken) > 0.0 { return false }
    taken.push(best)
  }

  true
}

fn fills_the_map(valley: Valley) -> Bool {
  places = bells(valley)
  places.any(it => it.x <= 260)
    and places.any(it => it.x >= 740)
    and places.any(it => it.y <= 190)
    and places.any(it => it.y >= 380)
}

fn hides_a_bell(valley: Valley, range: [Ridge]) -> Bool {
  bells(valley).any(bell => valley.villages.any(it => not land.is_clear(range, bell, it.place)))
}

fn is_lake_clear(valley: Valley) -> Bool {
  (mountains, lake) = scenery.rough_ground(valley)
  lake.overlap_with(mountains + built_areas(valley) + labels.areas(valley, labels.least_size))
    == 0.0
}
