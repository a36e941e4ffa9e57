// The keys that play the game. focus.tests has whether Space rings or presses a button.
import test_tabs { css, wait }
import ./playing { minute_shown, open_at_one, open_game, read, start_week, wait_until }

with test_tabs

test "a day can be played with the keys alone" {
  tab = open_game()
  tab.press("space")
  wait_until(tab, 60)
  tab.press("p")
  wait(1s)
  tab.key_down("right")
  tab.key_repeat("right")
  tab.key_up("right")
  tab.press("space")
  expect read(tab, "#rope") == "Rung today at 01:20"
  tab.press("h")
  wait(5s)
  expect read(tab, "#day") == "Tuesday"
}

test "the list of valleys keeps its own keys" {
  tab = open_game()
  start_week(tab)
  tab.click(css("#valleys"))
  tab.press("down")
  tab.press("space")
  expect read(tab, "#valleys") == "2. The Long Meadow"
}

test "P resumes and pauses after a look at the list of valleys" {
  tab = open_at_one()
  tab.click(css("#valleys"))
  tab.press("escape")
  tab.press("p")
  wait_until(tab, 120)
  tab.press("p")
  wait(2s)
  expect read(tab, "#time") == "02:00"
}

test "the keys pause, step and hurry, whichever control has the focus" {
  set_time_limit(120s)
  tab = open_game()
  start_week(tab)
  tab.focus(css("#valleys"))
  for _ in 0..tab.count(css("button:not([tabindex='-1']), input, select, a")) {
    tab.press("p")
    expect tab.is_visible("Resume")
    before = minute_shown(tab)
    tab.press("right")
    expect minute_shown(tab) == before + 10
    tab.press("h")
    expect tab.attribute("Hurry", "aria-pressed") == "true"
    expect tab.count(css("[role=option]")) == 0
    tab.press("tab")
  }
}
