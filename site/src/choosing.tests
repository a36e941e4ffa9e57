// Going to the kept week's valley from within the page.
import test_tabs { css, wait }
import ./playing {
  bookmark, finish_week, is_waiting, open_at_one, open_game, open_grid, pause_at, play_days, read,
  says_kept, start_week, store_week, stored_week, three_steeples_win, visit_valley, wait_until,
}
import ./rules/levels { Level }

with test_tabs

test "choosing the kept week's valley in the grid brings it back, to be won as it would have been" {
  set_time_limit(4m)
  tab = open_game("/?valley=42")
  start_week(tab)
  play_days(tab, [1320])
  wait_until(tab, 1395)
  tab.click("Ring the bell")
  pause_at(tab, 1425)
  tab.visit("/?valley=6")
  open_grid(tab)
  tab.click(css("#valley-42"))
  wait(5s)
  expect tab.address() == "/?valley=42" and says_kept(tab)
  expect read(tab, "#day, #time, #rope") == "Tuesday | 23:45 | Rung today at 23:15"
  expect tab.texts(css(".days li"))[0] == "Mon 22:00 15h 41m apart"
  tab.click("Resume")
  wait(1s)
  play_days(tab, [1185, 1305])
  expect read(tab, "#day, #spread, .result .stars") == "Thursday | 26m | ★★★"
}

test "choosing it in the list brings it back too, and Start over then gives it up" {
  set_time_limit(120s)
  tab = open_game()
  start_week(tab)
  play_days(tab, three_steeples_win[..1])
  pause_at(tab, 60)
  tab.visit("/?valley=6")
  visit_valley(tab, "Three Steeples")
  expect read(tab, "#day, #time") == "Tuesday | 01:00" and says_kept(tab)
  expect read(tab, ".village") == "Alder noon 11:47 | Brook noon 12:05 | Cray noon 14:06"
  tab.click("Start over")
  expect is_waiting(tab)
  tab.reload()
  expect is_waiting(tab)
}

test "Next valley brings back the week that's kept there" {
  set_time_limit(120s)
  tab = open_game()
  start_week(tab)
  play_days(tab, three_steeples_win)
  store_week(tab, bookmark("long_meadow", rings: [30], now: 60))
  tab.click("Next valley")
  wait(5s)
  expect read(tab, "#valleys, #time, .rung") == "2. The Long Meadow | 01:00 | 00:30"
  expect tab.address() == "/?valley=2" and says_kept(tab)
  tab.press("p")
  wait_until(tab, 120)
}

test "a double click on the valley doesn't ring its week, though the rope is under it on a phone" {
  set_time_limit(120s)
  tab = open_game("/?valley=6")
  tab.resize(390, 800)
  rope = tab.bounding_box(css("#rope"))
  open_grid(tab)
  index = tab.bounding_boxes(css(".tiles button")).find_where(it => {
    rope.y < it.y + it.height / 2.0 < rope.y + rope.height and rope.x < it.x
  }) else panic("no valley is over the rope")

  store_week(tab, bookmark(Level.all[index].name, now: 60))
  tab.double_click(css("#valley-{index + 1}"))
  wait(1s)
  expect read(tab, "#time, #rope") == "01:00 | Ring the bell" and says_kept(tab)
}

test "every other way to a new week begins afresh, though one is kept in its valley" {
  set_time_limit(4m)
  others = bookmark("three_steeples", rings: [30], now: 60)
  tab = open_game()
  for button in ["Start over", "Play again", "Try again", "Show me how", "Your turn"] {
    if button is "Play again" | "Try again" | "Show me how" { start_week(tab) }
    if button == "Play again" { play_days(tab, three_steeples_win) }
    if button != "Start over" { finish_week(tab) }
    store_week(tab, others)
    tab.click(button)
    expect (button, read(tab, "#day, #time, .rung")) == (button, "Monday | 00:00")
    expect not says_kept(tab) and stored_week(tab) == others
  }
}

test "choosing the valley that's open doesn't take up another tab's week there" {
  tab = open_at_one()
  tab.click("Pause")
  store_week(tab, bookmark("three_steeples", rings: [30], now: 600))
  visit_valley(tab, "Three Steeples")
  expect read(tab, "#time, .rung") == "01:00" and not says_kept(tab)
}
