import test_tabs { css, role, wait }
import ./playing { finish_day, minute_shown, open_at_one, open_game, read, start_week, wait_until }

with test_tabs

test "a day can be played with the keys alone" {
  tab = open_game()
  tab.press("space")
  wait_until(tab, 60)
  tab.press("p")
  wait(1s)
  tab.key_down("right")
  tab.key_repeat("right")
  tab.key_up("right")
  tab.press("space")
  expect read(tab, "#rope") == "Rung today at 01:20"
  tab.press("h")
  wait(5s)
  expect read(tab, "#day") == "Tuesday"
}

test "a key that's held through midnight doesn't spend the next ring" {
  key = each("space", "enter")
  tab = open_at_one()
  tab.key_down(key)
  expect read(tab, "#rope") == "Rung today at 01:00"
  finish_day(tab)
  tab.focus(css("#rope"))
  tab.key_repeat(key)
  tab.key_up(key)
  expect read(tab, "#day, #rope") == "Tuesday | Ring the bell"
}

test "Space rings even after another button was clicked, and leaves that button alone" {
  tab = open_at_one()
  tab.click("Mute")
  tab.press("space")
  expect read(tab, "#rope") == "Rung today at 01:00" and tab.is_visible("Unmute")
}

test "a pause by the keys doesn't give Space to the button that was clicked" {
  tab = open_at_one()
  tab.click("Mute")
  tab.press("p")
  tab.press("space")
  expect read(tab, "#rope") == "Rung today at 01:00" and tab.is_visible("Unmute")
}

test "the list of valleys keeps its own keys" {
  tab = open_game()
  start_week(tab)
  tab.click(css("#valleys"))
  tab.press("down")
  tab.press("space")
  expect read(tab, "#valleys") == "2. The Long Meadow"
}

test "P resumes and pauses after a look at the list of valleys" {
  tab = open_at_one()
  tab.click(css("#valleys"))
  tab.press("escape")
  tab.press("p")
  wait_until(tab, 120)
  tab.press("p")
  wait(2s)
  expect read(tab, "#time") == "02:00"
}

test "the keys pause, step and hurry, whichever control has the focus" {
  set_time_limit(120s)
  tab = open_game()
  start_week(tab)
  tab.focus(css("#valleys"))
  for _ in 0..tab.count(css("button:not([tabindex='-1']), input, select, a")) {
    tab.press("p")
    expect tab.is_visible("Resume")
    before = minute_shown(tab)
    tab.press("right")
    expect minute_shown(tab) == before + 10
    tab.press("h")
    expect tab.attribute("Hurry", "aria-pressed") == "true"
    expect tab.count(css("[role=option]")) == 0
    tab.press("tab")
  }
}

test "Space presses Pause when Tab has reached it, and rings when Shift+Tab has reached the bell" {
  tab = open_at_one()
  tab.press("tab")
  tab.press("space")
  wait(2s)
  expect read(tab, "#time, #rope") == "01:00 | Ring the bell" and tab.is_visible("Resume")
  tab.press("shift+tab")
  tab.press("space")
  expect read(tab, "#rope") == "Rung today at 01:00"
}

test "Space steps ten minutes when Tab has reached that button" {
  tab = open_at_one()
  for key in ["p", "tab", "tab", "space"] { tab.press(key) }
  wait(2s)
  expect read(tab, "#time, #rope") == "01:10 | Ring the bell" and tab.is_visible("Resume")
}

test "Space opens the help when Shift+Tab has reached it, and again once it's been closed" {
  tab = open_at_one()
  for key in ["p", "shift+tab", "space"] { tab.press(key) }
  expect tab.is_visible(role(:button, "Close"))
  tab.press("escape")
  expect not tab.is_visible(role(:button, "Close"))
  tab.press("space")
  expect tab.is_visible(role(:button, "Close")) and read(tab, "#rope") == "Ring the bell"
}
