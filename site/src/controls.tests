import test_tabs { css, wait }
import ./playing { finish_day, open_game, read, start_week, wait_until }

with test_tabs

test "nothing happens until the week is started, and then an hour takes a second" {
  tab = open_game()
  tab.press_in(css("#rope"), "enter")
  wait(5s)
  expect read(tab, "#day, #time, #spread, #rope") == "Monday | 00:00 | 5h 20m | Ring the bell"
  start_week(tab)
  wait_until(tab, 60)
  wait(3s)
  expect read(tab, "#time") == "04:00"
}

test "there's one ring a day, and a silent day doesn't add another" {
  tab = open_game()
  start_week(tab)
  finish_day(tab)
  wait_until(tab, 120)
  tab.double_click("Ring the bell")
  wait(1s)
  tab.press_in(css("#rope"), "enter")
  expect read(tab, "#day, #rope") == "Tuesday | Rung today at 02:00"
  expect tab.is_disabled(css("#rope"))
  finish_day(tab)
  expect tab.is_enabled("Ring the bell")
}

test "a paused day can be stepped through, and ringing starts it again" {
  tab = open_game()
  start_week(tab)
  wait_until(tab, 60)
  tab.click("Pause")
  wait(5s)
  tab.click("10 min")
  wait(5s)
  expect read(tab, "#time") == "01:10" and tab.is_visible("Resume")
  tab.click("Ring the bell")
  wait_until(tab, 130)
  expect read(tab, "#rope") == "Rung today at 01:10"
}

test "hurrying stops on the stroke of midnight" {
  tab = open_game()
  start_week(tab)
  wait_until(tab, 75)
  finish_day(tab)
  expect read(tab, "#day, #time") == "Tuesday | 00:00"
  wait(1s)
  expect read(tab, "#time") == "01:00"
}

test "a hidden tab doesn't lose the day" {
  tab = open_game()
  start_week(tab)
  wait_until(tab, 60)
  tab.hide()
  wait(5m)
  tab.show()
  wait(1s)
  expect read(tab, "#time") == "01:00"
  tab.click("Resume")
  wait_until(tab, 90)
  expect read(tab, "#day") == "Monday"
}
