import ./land { Point, Ridge }
import ./valley { Village }

// From the tower it's 50 minutes to Near and 150 to Far. A ridge hides Lee from all but Far.
pub fn sample_valley(near: TimeOfDay, far: TimeOfDay, lee: TimeOfDay) -> Valley {
  Valley {
    tower: Point { x: 100, y: 100 },
    villages: [
      Village { name: "Near", place: Point { x: 300, y: 100 }, first_noon: near },
      Village { name: "Far", place: Point { x: 700, y: 100 }, first_noon: far },
      Village { name: "Lee", place: Point { x: 700, y: 420 }, first_noon: lee },
    ],
    ridges: [Ridge { from: Point { x: 0, y: 200 }, to: Point { x: 600, y: 200 } }],
  }
}

pub fn run_until(edit week: Week, minute: Int) {
  for _ in week.now..minute { week.tick() }
}

test "a ring moves each clock in the minute that it gets there, and none behind a ridge" {
  var week = Week(sample_valley(700, 800, 900))
  run_until(edit week, 400)
  expect week.ring()
  run_until(edit week, 449)
  expect week.noons == [700, 800, 900]
  week.tick()
  expect week.noons == [575, 800, 900]
  run_until(edit week, 549)
  expect week.noons == [575, 800, 900]
  run_until(edit week, 674)
  expect week.noons == [575, 675, 900]
  expect week.nudges.map(nudge => nudge.heard_at) == [450, 550]
}

test "villages ring at their own noons, and pass the time along" {
  var week = Week(sample_valley(600, 800, 900))
  run_until(edit week, minutes_per_day)

  // Far hears Near 100 minutes before its own noon, and so strikes 25 minutes sooner.
  expect week.peals.map(peal => peal.rung_at) == [600, 775, 889]
  expect week.nudges.map(nudge => (nudge.village, nudge.heard_at, nudge.after))
    == [(1, 700, 775), (2, 855, 889), (0, 875, 668), (1, 969, 823)]
  expect week.nightly_spreads == [221]
}

test "a ring just before midnight is heard the next day, which has a ring of its own" {
  var week = Week(sample_valley(200, 800, 900))
  run_until(edit week, 1439)
  expect week.ring() and not week.ring()
  week.tick()
  expect week.ring() and not week.ring()
  run_until(edit week, 1500)
  heard = week.nudges.filter(nudge => nudge.bell == :tower)
  expect heard.map(nudge => nudge.heard_at) == [1489, 1490]
  expect (week.ring_on(0), week.ring_on(1), week.ring_on(2)) == (some(1439), some(0), none)
}

test "silent days save up no rings" {
  var week = Week(sample_valley(200, 800, 900))
  run_until(edit week, 2 * minutes_per_day + 10)
  expect week.ring()
  run_until(edit week, 3 * minutes_per_day - 1)
  expect not week.ring()
}

// No village hears another, so the noons stay as they are.
fn deaf_valley(spread: TimeOfDay) -> Valley {
  var valley = sample_valley(1430, 1435, time_of_day(1430 + spread))
  valley.ridges = [
    Ridge { from: Point { x: 0, y: 200 }, to: Point { x: 1000, y: 200 } },
    Ridge { from: Point { x: 500, y: 0 }, to: Point { x: 500, y: 200 } },
  ]
  valley
}

test "noons that are 30 minutes apart are together, but not until midnight" {
  var week = Week(deaf_valley(30))
  run_until(edit week, 1439)
  expect week.outcome == :undecided
  run_until(edit week, 2000)
  expect week.outcome == :together and week.now == 1440 and not week.ring()
}

test "noons that stay 31 minutes apart lose the week, at the end of Sunday" {
  var week = Week(deaf_valley(31))
  run_until(edit week, 10079)
  expect week.outcome == :undecided
  week.tick()
  expect week.outcome == :apart and not week.ring()
  expect week.nightly_spreads == List.filled(7, 31) and week.peals.size == 21
}

test "every peal is heard once by each village that it can reach" (
  near: TimeOfDay,
  far: TimeOfDay,
  lee: TimeOfDay,
  waits: List<TimeOfDay>,
) {
  var week = Week(sample_valley(near, far, lee))
  for minutes in waits {
    run_until(edit week, week.now + minutes)
    _ = week.ring()
  }

  for i, village in week.valley.villages {
    due = week.peals.filter_map(
      peal => peal.rung_at + try week.valley.delay(peal.from, village.place)
    )
    heard = week.nudges.filter(nudge => nudge.village == i).map(nudge => Int(nudge.heard_at))
    expect heard == due.filter(minute => minute <= week.now).sorted()
  }
}
