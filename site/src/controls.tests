import test_tabs { css, wait }
import ./playing {
  finish_day, open_at_one, open_game, read, run_to, start_between_minutes, start_week, wait_until,
}

with test_tabs

test "nothing happens until the week is started, and then an hour takes a second" {
  tab = open_game()
  tab.press_in(css("#rope"), "enter")
  wait(5s)
  expect read(tab, "#day, #time, #spread, #rope") == "Monday | 00:00 | 5h 20m | Ring the bell"
  start_week(tab)
  wait_until(tab, 60)
  wait(3s)
  expect read(tab, "#time") == "04:00"
}

test "there's one ring a day, and a silent day doesn't add another" {
  tab = open_game()
  start_week(tab)
  finish_day(tab)
  wait_until(tab, 120)
  tab.double_click("Ring the bell")
  wait(1s)
  tab.press_in(css("#rope"), "enter")
  expect read(tab, "#day, #rope") == "Tuesday | Rung today at 02:00"
  expect tab.is_disabled(css("#rope"))
  finish_day(tab)
  expect tab.is_enabled("Ring the bell")
}

test "a paused day can be stepped through, and ringing starts it again" {
  tab = open_at_one()
  tab.click("Pause")
  wait(5s)
  tab.click("10 min")
  wait(5s)
  expect read(tab, "#time") == "01:10" and tab.is_visible("Resume")
  tab.click("Ring the bell")
  wait_until(tab, 130)
  expect read(tab, "#rope") == "Rung today at 01:10"
}

test "a step goes through midnight, which measures the noons and brings the next day's ring" {
  set_time_limit(120s)
  tab = open_game()
  start_between_minutes(tab)
  run_to(tab, 585)
  tab.click("Ring the bell")
  run_to(tab, 1435)
  tab.click("Pause")
  tab.click("10 min")
  wait(2s)
  expect read(tab, "#day, #time, #rope") == "Tuesday | 00:05 | Ring the bell"
  expect tab.is_visible("Resume") and tab.texts(css(".days li"))[0] == "Mon 09:45 2h 19m apart"
}

test "hurrying stops on the stroke of midnight" {
  tab = open_game()
  start_week(tab)
  wait_until(tab, 75)
  finish_day(tab)
  expect read(tab, "#day, #time") == "Tuesday | 00:00"
  wait(1s)
  expect read(tab, "#time") == "01:00"
}

test "a ring doesn't end a hurry, and Hurry again goes back to the usual pace" {
  tab = open_at_one()
  tab.click("Hurry")
  tab.click("Ring the bell")
  wait(1s)
  expect read(tab, "#time, #rope") == "07:00 | Rung today at 01:00"
  expect tab.attribute("Hurry", "aria-pressed") == "true"
  tab.click("Hurry")
  wait(2s)
  expect read(tab, "#time") == "09:00" and tab.is_visible("Pause")
}

test "a device that stalls doesn't lose the day, since no frame moves the clock over 15 minutes" {
  tab = open_at_one()
  tab.set_frame_rate(1)
  wait(3s)
  expect read(tab, "#day, #time") == "Monday | 01:45" and tab.is_visible("Pause")
}
