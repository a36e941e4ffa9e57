import ./week { Week }

// The time of each day's ring, and how far apart it leaves the noons. These came from a separate
// model of the rules, which jumps from event to event.
pub fn winning_rings(level: Level) -> (List<Int>, Int) {
  match level {
    :three_steeples => ([585, 405, 225], 15)
    :long_meadow => ([585, 555, 1005], 2)
    :three_dales => ([705, 480, 735, 780], 27)
    :the_lee => ([810, 990, 1005, 885], 17)
    :all_hours => ([1290, 1260, 1215, 1050, 1095], 22)
    :night_bell => ([915, 1170, 1305, 1350], 14)
    :seven_bells => ([780, 570, 570, 600], 25)
  }
}

test "every valley can be won in par" (level: Level) {
  (rings, spread) = winning_rings(level)
  var played = Week(level.valley())
  for time in rings {
    for _ in 0..time { played.tick() }
    expect played.ring()
    played = played.tonight()
  }

  expect played.outcome == :together and played.spread() == spread
  expect played.nightly_spreads.size == level.par
}

test "no valley comes together by itself" (level: Level) {
  var played = Week(level.valley())
  for _ in 0..7 { played = played.tonight() }
  expect played.outcome == :apart
}

test "the tower reaches every village but those that the hints say it doesn't" (level: Level) {
  valley = level.valley()
  hidden = valley.villages.filter(it => not valley.carries(valley.tower, it.place))
  expect hidden.map(it => it.name).join(" ") == match level {
    :the_lee => "Ashcombe"
    :seven_bells => "Abbey Elm"
    else => ""
  }
}

test "the Night Bell's last ring is heard by only the near two, as its hint says" {
  valley = Level.night_bell.valley()
  rung_at = winning_rings(:night_bell).0[3]
  delays = valley.villages.filter_map(it => valley.delay(valley.tower, it.place))
  expect delays.map(delay => rung_at + delay <= 1440) == [true, true, false, false]
}
