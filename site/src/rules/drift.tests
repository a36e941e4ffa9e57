import ./clock { TimeOfDay }
import ./levels { Level }

fn on_the_clock(marks: [Mark]) -> List<(Int, TimeOfDay)> {
  marks.map(mark => (mark.minute, clock.time_of_day(mark.noon)))
}

test "a line runs from a village's first noon to its present one, and the ends span the spread" (
  level: Level,
  waits: List<TimeOfDay>,
) {
  var played = Week(level.valley())
  for minutes in waits {
    for _ in 0..minutes { played.tick() }
    _ = played.ring()
  }

  tonight = played.tonight()
  (low, high) = extent(played, tonight)
  var ends = List<Int>()
  for i, village in played.valley.villages {
    (before, after) = (past(played, i), future(played, tonight, i))
    expect clock.time_of_day(before[0].noon) == village.first_noon
    expect before.last() == after[0] and clock.time_of_day(after[0].noon) == played.noons[i]
    expect clock.time_of_day(after[after.size - 1].noon) == tonight.noons[i]
    expect on_the_clock(before[..before.size - 1] + after[1..]) == on_the_clock(past(tonight, i))
    expect before.all(mark => low < mark.noon < high)
    ends.push(after[0].noon)
  }

  ends.sort()
  expect ends[ends.size - 1] - ends[0] == played.spread()
}

test "the forecast stays on the chart when two rings would land in one day" {
  var played = Week(Level.three_steeples.valley())
  week.run_until(edit played, 2820)
  expect played.ring()
  week.run_until(edit played, 2880)
  expect played.ring()
  (low, high) = extent(played, played.tonight())
  expect future(played, played.tonight(), 2).all(mark => low < mark.noon < high)
}

test "a close-up spans yesterday and today, and a week that's over keeps its last two days" {
  var played = Week(Level.three_steeples.valley())
  for (minute, days) in [
    (0, (0, 0)), (1439, (0, 0)), (1440, (0, 1)), (2880, (1, 2)), (10079, (5, 6)), (10080, (5, 6)),
  ] {
    week.run_until(edit played, minute)
    expect close_up_days(played) == days
  }
}

test "a line that's cut starts at the height that it had then" {
  marks = [(0, 700), (50, 700), (50, 650), (90, 650)].map(((minute, noon)) => Mark { minute, noon })
  expect on_the_clock(since(marks, 60)) == [(60, 650), (90, 650)]
  expect since(marks, 0) == marks
}
