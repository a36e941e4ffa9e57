// A week whose page goes out of view, and comes back.
import test_tabs { wait }
import ./playing {
  finish_week, high_noon_win, minute_shown, open_at_one, open_game, pause_at, play_days, read,
  run_to, says_kept, start_between_minutes, start_week, wait_until,
}

with test_tabs

test "a tab that was left running comes into view paused, and spares a later week" {
  set_time_limit(4m)
  first = open_game("/?valley=100")
  start_week(first)
  wait_until(first, 60)
  first.hide()
  second = open_game()
  second.click("Resume")
  play_days(second, high_noon_win[..5])
  pause_at(second, 360)
  second.close()
  first.show()
  wait(30s)
  expect read(first, "#day, #time") == "Monday | 01:00" and first.is_visible("Resume")
  first.reload()
  expect read(first, "#day, #time, #spread") == "Saturday | 06:00 | 1h 01m"
  first.click("Resume")
  play_days(first, high_noon_win[5..])
  expect read(first, "#spread, .result .stars") == "16m | ★★★"
}

test "a week that's hidden is kept at that very minute" {
  set_time_limit(120s)
  tab = open_game()
  start_between_minutes(tab)
  run_to(tab, 67)
  tab.hide()
  expect read(open_game(), "#time") == "01:07"
}

test "hiding pauses a hurried week, which resumes at the usual pace, and a watched one too" {
  set_time_limit(4m)
  tab = open_at_one()
  tab.click("Hurry")
  wait(1s)
  hidden_at = minute_shown(tab)
  tab.hide()
  wait(5s)
  tab.show()
  wait(5s)
  expect hidden_at > 300 and minute_shown(tab) == hidden_at
  tab.click("Resume")
  wait_until(tab, hidden_at + 60)
  wait(1s)
  expect minute_shown(tab) == hidden_at + 120

  finish_week(tab)
  tab.click("Show me how")
  wait_until(tab, 60)
  tab.hide()
  tab.show()
  wait(5s)
  expect read(tab, "#time") == "01:00" and tab.is_visible("Resume") and tab.is_visible("Watching")
  expect tab.stored_keys(:local) == []
}

test "Back brings a running week back paused, and says that it was kept" {
  set_time_limit(120s)
  tab = open_at_one()
  tab.visit("/?valley=6")
  wait(5s)
  tab.back()
  expect read(tab, "#day, #time") == "Monday | 01:00" and says_kept(tab)
  wait(30s)
  expect read(tab, "#day, #time") == "Monday | 01:00" and says_kept(tab)
}

test "Back to a week that's no longer kept doesn't say that it is, and spares the one that is" {
  set_time_limit(120s)
  tab = open_game("/?valley=42")
  start_week(tab)
  wait_until(tab, 60)

  // After a reload, the page that's left is already showing the message.
  if each(false, true) { tab.reload() }
  tab.visit("/?valley=6")
  start_week(tab)
  wait_until(tab, 60)
  tab.click("Ring the bell")
  pause_at(tab, 120)
  tab.back()
  before = read(tab, "#valleys, #day, #time")
  wait(5s)
  expect read(tab, "#valleys, #day, #time") == before and before.starts_with("42. ")
  expect not says_kept(tab)
  if each(false, true) { tab.forward() } else { tab.visit("/?valley=6") }
  expect read(tab, "#day, #time, .rung") == "Monday | 02:00 | 01:00" and says_kept(tab)
}

test "Back doesn't give back a ring that was spent on the later page" {
  set_time_limit(120s)
  tab = open_at_one()
  tab.visit("/?valley=1")
  tab.click("Ring the bell")
  wait_until(tab, 120)
  tab.back()
  expect read(tab, "#time, #rope") == "02:00 | Rung today at 01:00" and says_kept(tab)
}

test "Back from a running week brings it back at that very minute, and Start over forgets it" {
  set_time_limit(120s)
  tab = open_at_one()
  tab.visit("/?valley=1")
  tab.click("Resume")
  wait_until(tab, 75)
  tab.back()
  expect read(tab, "#time") == "01:15" and says_kept(tab)
  tab.click("Start over")
  expect tab.stored_keys(:local) == []
}

test "Back leaves a watched week paused, and doesn't say that it was kept" {
  set_time_limit(4m)
  tab = open_game("/?valley=1")
  start_week(tab)
  finish_week(tab)
  tab.click("Show me how")
  wait_until(tab, 60)
  tab.visit("/?valley=6")
  tab.back()
  wait(5s)

  // A browser that loads the page again has no watched week to show.
  expect read(tab, "#time") == if tab.is_visible("Watching") { "01:00" } else { "00:00" }
  expect not says_kept(tab) and tab.stored_keys(:local) == []
}
