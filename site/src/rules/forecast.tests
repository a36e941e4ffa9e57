import ./clock { TimeOfDay }
import ./land { longest_flight }
import ./levels { Level }
import ./week { minutes_per_week, run_until }

type Flight = Int where 0 <= it <= longest_flight

fn check_landings(level: Level, first_ring: Int, minutes_later: Flight) {
  var current = Week(level.valley())
  run_until(edit current, first_ring)
  expect current.ring()
  run_until(edit current, first_ring + minutes_later)

  var played = copy current
  _ = played.ring()
  run_until(edit played, current.now + longest_flight)
  for i in 0..current.noons.size {
    heard = played.nudges[current.nudges.size..].filter(it => it.village == i and it.bell == :tower)
    expect landings(current, i) == heard.map(it => Int(it.heard_at))
  }
}

test "the landings are just the minutes at which the tower is then heard, if you ring now" (
  level: Level,
  first_ring: TimeOfDay,
  minutes_later: Flight,
) {
  check_landings(level, first_ring, minutes_later)
}

test "the landings are just the minutes at which the tower is heard, as Sunday runs out" (
  level: Level,
  minutes_left: Flight,
  minutes_later: Flight,
) {
  check_landings(level, minutes_per_week - 1 - minutes_left, minutes_later)
}
