import test_tabs { BrowserTab }
import ../playing { color_on, open_game, run_to, start_between_minutes }
import ../rules/levels { Level }
import ./spot { Spot }

const ring_time = 480

// A ring's last minute short of a village, before any flash of the keeper's can be taken for it.
data Approach { minute: Int, spot: Spot, color: Text, is_heard: Bool }

// One for each of Monday's peals at each other village, whether or not a ridge is in the way.
fn approaches_in(level: Level) -> List<Approach> {
  var played = Week(level.valley())
  week.run_until(edit played, ring_time)
  expect played.ring()
  week.run_until(edit played, 1440 + longest_flight)

  var found = List<Approach>()
  for peal in played.peals.filter(it => it.rung_at < 1440) {
    for i, village in played.valley.villages {
      if peal.bell == :village(i) { continue }
      way = spot_of(village.place) - spot_of(peal.from)
      age = (way.length() / 4.0).ceil().to_int_clamped(1, longest_flight) - 1
      minute = peal.rung_at + age
      heard = played.nudges.filter(it => it.village == i and it.heard_at == minute + 1)
      spot = spot_of(peal.from) + way * (F64(age) * 4.0 / way.length())
      is_heard = heard.any(it => it.bell == peal.bell)
      found.push(Approach { minute, spot, color: bell_color(peal.bell), is_heard })
    }
  }

  found
}

// How far the map's color there is from the ring's.
fn contrast(tab: BrowserTab, approach: Approach) -> Int {
  seen = color_on(tab, "#life", approach.spot.x, approach.spot.y)
  ring = [1, 3, 5].map(at => approach.color[at..at + 2].parse_digits(16) else panic("not a color"))
  (seen.r - ring[0]).abs() + (seen.g - ring[1]).abs() + (seen.b - ring[2]).abs()
}

test "in the first seven valleys and three more, each bell's ring is seen to reach just those that hear it"
    with test_tabs {
  set_time_limit(5m)
  level = Level.all[each(1, 2, 3, 4, 5, 6, 7, 15, 42, 100) - 1]
  approaches = approaches_in(level)
  expect approaches.size >= level.valley().villages.size.pow(2)
  tab = open_game("/?valley={level.number()}")
  start_between_minutes(tab)

  // A ring fades as it goes, and the later valleys' villages hear each other from further away.
  percent_left = if level.number() <= 7 { 50 } else { 60 }
  var contrast_before = List.filled(approaches.size, 0)
  for minute in 1..1440 + longest_flight {
    if minute == ring_time {
      run_to(tab, minute)
      tab.click("Ring the bell")
    }

    for i, approach in approaches {
      if minute == approach.minute - 2 {
        run_to(tab, minute)
        contrast_before[i] = contrast(tab, approach)
      } else if minute == approach.minute {
        run_to(tab, minute)
        is_seen = contrast(tab, approach) < contrast_before[i] * percent_left / 100
        expect (minute, is_seen) == (minute, approach.is_heard)
      }
    }
  }
}
