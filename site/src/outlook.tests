import test_tabs
import ./playing {
  finish_day, open_game, play_days, read, resume_between_minutes, run_to, start_week,
  three_steeples_win, wait_until,
}

with test_tabs

// By hand: Alder's bell moves Brook from 12:50 to 12:46, and Brook's moves Alder to 12:09.
test "a silent day ends as the outlook said it would" {
  tab = open_game()
  start_week(tab)
  expect read(tab, ".prospect:not(.main)") == "Stay silent 4h 51m"
  finish_day(tab)
  expect read(tab, "#spread") == "4h 51m"
}

// By hand: the ring leaves 10:33, 11:08 and 14:47, and Brook's bell then moves Alder to 10:54.
test "a ring does what the outlook said it would" {
  tab = open_game()
  start_week(tab)
  wait_until(tab, 480)
  expect read(tab, ".prospect") == "Ring now 3h 53m | Stay silent 4h 51m"
  tab.click("Ring the bell")
  expect read(tab, ".prospect") == "Tonight 3h 53m"
  finish_day(tab)
  expect read(tab, "#spread") == "3h 53m"
}

test "a ring that would win is ticked" {
  set_time_limit(120s)
  tab = open_game()
  start_week(tab)
  play_days(tab, three_steeples_win[..2])
  wait_until(tab, 225)
  expect read(tab, ".wins") == "Ring now ✓ 15m"
}

test "the outlook says when a ring is too late to land today" {
  tab = open_game()
  start_week(tab)
  wait_until(tab, 1350)
  expect read(tab, ".outlook p") == "How far apart they'll be at midnight"
  tab.click("10 min")
  expect read(tab, ".outlook p") == "Some won't hear a ring until tomorrow"
}

test "on Sunday the outlook promises no tomorrow, and a ring that lands at 24:00 is in time" {
  set_time_limit(120s)
  tab = open_game()
  start_week(tab)
  for _ in 0..5 { finish_day(tab) }
  wait_until(tab, 23 * 60)
  expect read(tab, "#day, .outlook p") == "Saturday | Some won't hear a ring until tomorrow"
  finish_day(tab)
  wait_until(tab, 22 * 60 + 30)
  resume_between_minutes(tab)
  run_to(tab, 22 * 60 + 34)
  expect read(tab, "#day, .outlook p") == "Sunday | How far apart they'll be at midnight"
  run_to(tab, 22 * 60 + 35)
  expect read(tab, ".outlook p") == "Some won't hear a ring in time"
}
