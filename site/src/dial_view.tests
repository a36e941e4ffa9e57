import math { tau }
import test_tabs { BrowserTab, css }
import ./playing {
  finish_day, hex_at, minute_shown, open_game, play_days, read, resume_between_minutes, run_to,
  start_week, visit_valley, wait_until,
}

with test_tabs

const alder = 122.0
const brook = 96.0
const cray = 70.0

// The dial is 320 units across, with midnight at the bottom and six in the morning on the left.
fn color_at(tab: BrowserTab, hour: Int, minute: Int, radius: F64) -> Text {
  scale = tab.bounding_box(css("#dial")).width / 320.0
  turn = F64(hour * 60 + minute) / 1440.0 * tau
  hex_at(tab, "#dial", (160.0 - radius * turn.sin()) * scale, (160.0 + radius * turn.cos()) * scale)
}

test "the dial shows each noon, the time, where a ring would land and what it would do" {
  tab = open_game()
  start_week(tab)
  wait_until(tab, 480)
  expect color_at(tab, 11, 40, alder + 7.5) == "#ff7f6b"
  expect color_at(tab, 12, 50, brook + 7.5) == "#5ec2ff"
  expect color_at(tab, 17, 0, cray + 7.5) == "#c9a2ff"
  expect color_at(tab, 8, 0, 50.0) > "#c" and color_at(tab, 7, 0, 50.0) == "#11162a"
  expect color_at(tab, 9, 25, alder) == "#ffd76a" and color_at(tab, 9, 26, cray) == "#ffd76a"
  expect color_at(tab, 14, 47, cray + 6.5) > "#9" and color_at(tab, 14, 47, cray) == "#11162a"
}

test "once the bell is rung, its mark stays put until the sound gets there" {
  tab = open_game()
  start_week(tab)
  wait_until(tab, 480)
  tab.click("Ring the bell")
  wait_until(tab, 540)
  expect color_at(tab, 9, 25, alder) == "#ffd76a" and color_at(tab, 10, 25, alder) != "#ffd76a"
  wait_until(tab, 585)
  expect color_at(tab, 9, 25, alder) != "#ffd76a"
}

test "today's ring has a mark of its own while last night's is still on its way" {
  set_time_limit(120s)
  tab = open_game()
  start_week(tab)
  play_days(tab, [1410])
  wait_until(tab, 30)
  expect color_at(tab, 0, 55, alder) == "#ffd76a"
  expect color_at(tab, 1, 55, alder) == "#ffd76a"
}

fn has_diamond(tab: BrowserTab, minute: Int, radius: F64) -> Bool {
  color_at(tab, 0, minute, radius) == "#ffd76a"
}

test "a win stands with a ring still in the air, and the dial then marks no landing" {
  set_time_limit(120s)
  tab = open_game()
  visit_valley(tab, "The Night Bell")
  start_week(tab)
  play_days(tab, [915, 1170, 1305])
  wait_until(tab, 1350)
  tab.click("Ring the bell")

  // Curfew and Dusk End have the third track and the fourth, and are 2h 24m and 2h 41m away.
  landings = [(54, 70.0), (71, 44.0)]
  expect landings.all(((minute, track)) => has_diamond(tab, minute, track))
  finish_day(tab)
  expect read(tab, "#day, #spread, .result .stars") == "Thursday | 14m | ★★★"
  expect not landings.any(((minute, track)) => has_diamond(tab, minute, track))
}

// Whether Alder, Brook and Cray each have a diamond where a ring now would get to them.
fn diamonds_now(tab: BrowserTab) -> List<Bool> {
  [(85, alder), (86, brook), (86, cray)].map(
    ((delay, track)) => has_diamond(tab, minute_shown(tab) + delay, track)
  )
}

test "the dial marks a landing on the next morning, but none after Sunday's midnight" {
  set_time_limit(120s)
  tab = open_game()
  start_week(tab)
  for _ in 0..5 { finish_day(tab) }
  wait_until(tab, 23 * 60)
  expect read(tab, "#day") == "Saturday" and diamonds_now(tab) == [true, true, true]
  finish_day(tab)
  wait_until(tab, 22 * 60 + 30)
  resume_between_minutes(tab)
  run_to(tab, 22 * 60 + 34)
  expect diamonds_now(tab) == [true, true, true]
  run_to(tab, 22 * 60 + 35)
  expect diamonds_now(tab) == [true, false, false]
  run_to(tab, 22 * 60 + 36)
  expect diamonds_now(tab) == [false, false, false]
}
