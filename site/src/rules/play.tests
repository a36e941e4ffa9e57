import ./clock { TimeOfDay }

fn run_until(edit played: Play, minute: Int) {
  for _ in played.week.now..minute { played.tick() }
}

fn watched_to_the_end(level: Level) -> Play {
  var watched = Play(level, is_watched: true)
  run_until(edit watched, week.minutes_per_week)
  watched
}

test "in every valley, ringing at the times that were shown gives the same noons, and three stars" {
  level = Level.all[each(0..Level.all.size)]
  shown = watched_to_the_end(level)
  expect shown.week.outcome == :together and shown.days_to_win() == level.par

  var watched = Play(level, is_watched: true), played = Play(level)
  for day in 0..level.par {
    time = try shown.week.ring_on(day)
    expect time % 15 == 0
    run_until(edit played, day * minutes_per_day + time)
    expect played.ring()
    run_until(edit played, (day + 1) * minutes_per_day)
    run_until(edit watched, (day + 1) * minutes_per_day)
    expect played.week.noons == watched.week.noons
  }

  expect played.week.outcome == :together and level.stars(played.days_to_win()) == 3
}

test "pulling the rope changes nothing in a watched week" (level: Level, waits: List<TimeOfDay>) {
  var watched = Play(level, is_watched: true)
  for minutes in waits {
    run_until(edit watched, watched.week.now + minutes)
    expect not watched.ring()
  }

  run_until(edit watched, week.minutes_per_week)
  expect watched == watched_to_the_end(level)
}
