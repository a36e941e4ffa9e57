import ./clock { TimeOfDay }

fn run_until(edit played: Play, minute: Int) {
  for _ in played.week.now..minute { played.tick() }
}

fn watched_to_the_end(level: Level) -> Play {
  var watched = Play(level, is_watched: true)
  run_until(edit watched, week.minutes_per_week)
  watched
}

test "in every valley, ringing at the times that were shown gives the same noons, and three stars" {
  level = Level.all[each(0..Level.all.size)]
  shown = watched_to_the_end(level)
  expect shown.week.outcome == :together and shown.days_to_win() == level.par

  var watched = Play(level, is_watched: true), played = Play(level)
  for day in 0..level.par {
    time = try shown.week.ring_on(day)
    expect time % 15 == 0
    run_until(edit played, day * minutes_per_day + time)
    expect played.ring()
    run_until(edit played, (day + 1) * minutes_per_day)
    run_until(edit watched, (day + 1) * minutes_per_day)
    expect played.week.noons == watched.week.noons
  }

  expect played.week.outcome == :together and level.stars(played.days_to_win()) == 3
}

// Steps of ten minutes get to one minute of each of these spans, wherever the clock was paused.
test "README.md's example wins Three Steeples in par, at any minute of the spans that it gives" {
  var played = Play(:three_steeples)
  for day, time in [each(580..590), each(400..410), each(220..230)] {
    run_until(edit played, day * minutes_per_day + time)
    expect played.ring()
  }

  run_until(edit played, 3 * minutes_per_day)
  expect played.week.outcome == :together and played.days_to_win() == 3
}

test "pulling the rope changes nothing in a watched week" (level: Level, waits: List<TimeOfDay>) {
  var watched = Play(level, is_watched: true)
  for minutes in waits {
    run_until(edit watched, watched.week.now + minutes)
    expect not watched.ring()
  }

  run_until(edit watched, week.minutes_per_week)
  expect watched == watched_to_the_end(level)
}

fn left_and_resumed(played: Play) -> Play? {
  Play.from_bookmark(try json.try_decode<Bookmark>(json.encode(played.bookmark())))
}

type Leg { minutes: TimeOfDay, rings: Bool }

test "a week that's left anywhere comes back the same, unless it's over" (
  level: Level,
  legs: List<Leg>,
) {
  var played = Play(level)
  for leg in legs {
    run_until(edit played, played.week.now + leg.minutes)
    if leg.rings { _ = played.ring() }
    if played.week.outcome != :undecided {
      expect left_and_resumed(played) is none
      return
    }

    expect left_and_resumed(played) == played
  }
}

test "in every valley, leaving after each ring of its way still wins in par" {
  level = Level.all[each(0..Level.all.size)]
  var played = Play(level)
  for day, time in level.way() {
    run_until(edit played, day * minutes_per_day + time)
    expect played.ring()
    played = try left_and_resumed(played)
    expect not played.can_ring()
  }

  run_until(edit played, week.minutes_per_week)
  expect played.week == watched_to_the_end(level).week
}

// Alder strikes at 11:40 on Monday, and the order of two peals is the order in which they're
// heeded.
test "a ring comes back from the edges of a day, and from the minute of a village's noon" {
  var played = Play(:three_steeples)
  for minute in each([0, 1440, 10079], [700, 2879, 2880]) {
    run_until(edit played, minute)
    expect left_and_resumed(played) == played
    expect played.ring() and left_and_resumed(played) == played
  }
}

test "a bookmark that no week under way could have left brings nothing back" {
  sound = Bookmark { valley: "three_steeples", rings: [585, 1845, 3105], now: 4319 }
  expect Play.from_bookmark(sound) is not none
  for damaged in [
    Bookmark { ..sound, valley: "nowhere" },
    Bookmark { ..sound, rings: [585, 586] },
    Bookmark { ..sound, rings: [585, 585] },
    Bookmark { ..sound, rings: [1845, 585] },
    Bookmark { ..sound, rings: [-1] },
    Bookmark { ..sound, now: 3104 },
    // This week is won on Wednesday night, and a silent one is lost on Sunday's.
    Bookmark { ..sound, now: 4320 },
    Bookmark { ..sound, now: 4321 },
    Bookmark { ..sound, rings: [], now: 10080 },
  ] {
    expect (damaged, Play.from_bookmark(damaged) is none) == (damaged, true)
  }
}

test "a bookmark with a million rings is turned down without a long search" {
  rings = List.filled_by(1_000_000, i => 20_000 + i)
  expect Play.from_bookmark(Bookmark { valley: "high_noon", rings, now: 10079 }) is none
}
