import ./land { Point }
import ./week { Week }

// The time of each day's ring, and how far apart it leaves the noons. These came from a separate
// model of the rules, which jumps from event to event.
pub fn winning_rings(level: Level) -> (List<Int>, Int) {
  match level {
    :three_steeples => ([585, 405, 225], 15)
    :long_meadow => ([585, 555, 1005], 2)
    :three_dales => ([705, 480, 735, 780], 27)
    :the_lee => ([810, 990, 1005, 885], 17)
    :all_hours => ([1290, 1260, 1215, 1050, 1095], 22)
    :night_bell => ([915, 1170, 1305, 1350], 14)
    :seven_bells => ([780, 570, 570, 600], 25)
    else => panic("not one of the seven")
  }
}

// play.tests wins all hundred in par.
test "each of the first seven valleys is won in par, by the same rings and margin as ever" {
  level = Level.all[each(0..7)]
  (rings, spread) = winning_rings(level)
  var played = Week(level.valley())
  for time in rings {
    for _ in 0..time { played.tick() }
    expect played.ring()
    played = played.tonight()
  }

  expect played.outcome == :together and played.spread() == spread
  expect played.nightly_spreads.size == level.par
}

test "no valley comes together by itself" {
  level = Level.all[each(0..Level.all.size)]
  var played = Week(level.valley())
  for _ in 0..7 { played = played.tonight() }
  expect played.outcome == :apart
}

test "in the first seven, the tower reaches every village but those that the hints say it doesn't" {
  level = Level.all[each(0..7)]
  valley = level.valley()
  hidden = valley.villages.filter(it => not valley.carries(valley.tower, it.place))
  expect hidden.map(it => it.name).join(" ") == match level {
    :the_lee => "Ashcombe"
    :seven_bells => "Abbey Elm"
    else => ""
  }
}

test "the Night Bell's last ring is heard by only the near two, as its hint says" {
  valley = Level.night_bell.valley()
  rung_at = winning_rings(:night_bell).0[3]
  delays = valley.villages.filter_map(it => valley.delay(valley.tower, it.place))
  expect delays.map(delay => rung_at + delay <= 1440) == [true, true, false, false]
}

// The points that a village's buildings cover on the map, as paint/buildings.stet draws them.
fn steeple(place: Point) -> List<Point> { points_round(place, (-20, 20), (-64, 18)) }

fn cottages(place: Point) -> List<Point> { points_round(place, (-62, 64), (-20, 22)) }

fn points_round(place: Point, across: (Int, Int), down: (Int, Int)) -> List<Point> {
  var points = List<Point>()
  for x in across.0..=across.1 {
    for y in down.0..=down.1 { points.push(Point { x: place.x + x, y: place.y + y }) }
  }

  points
}

// To the rules a village is one point, and a player can't tell that a ring missed it by a hair.
test "a ring crosses the whole steeple where it's heard, and no building where it isn't" {
  set_time_limit(120s)
  valley = Level.all[each(0..Level.all.size)].valley()
  places = valley.villages.map(it => it.place)
  for bell in places + [valley.tower] {
    for place in places.filter(it => it != bell) {
      if valley.carries(bell, place) {
        expect steeple(place).all(point => land.is_clear(valley.ridges, bell, point))
      } else {
        buildings = steeple(place) + cottages(place)
        expect not buildings.any(point => land.is_clear(valley.ridges, bell, point))
      }
    }
  }
}
