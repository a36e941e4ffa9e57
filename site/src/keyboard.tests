// The keys that play the game. focus.tests has whether Space rings or presses a button.
import test_tabs { css, wait }
import ./playing { minute_shown, open_at_one, open_game, read, start_week, wait_until }

with test_tabs

test "a day can be played with the keys alone" {
  tab = open_game()
  tab.press("space")
  wait_until(tab, 60)
  tab.press("p")
  wait(1s)
  tab.key_down("right")
  tab.key_repeat("right")
  tab.key_up("right")
  tab.press("space")
  expect read(tab, "#rope") == "Rung today at 01:20"
  tab.press("h")
  wait(5s)
  expect read(tab, "#day") == "Tuesday"
}

test "README.md's example wins Three Steeples, pressed just as it says" {
  set_time_limit(4m)
  tab = open_game("/?valley=1")
  start_week(tab)
  for earliest in [580, 400, 220] {
    wait_until(tab, earliest / 60 * 60 - 45)
    tab.press("p")
    while minute_shown(tab) < earliest { tab.press("right") }
    tab.press("space")
    day = read(tab, "#day")
    while read(tab, "#day") == day and not tab.is_visible(css(".result")) { wait(1s) }
  }

  expect read(tab, "#day, .result strong") == "Wednesday | The valley agrees. ★★★"
}

test "the list of valleys keeps its own keys" {
  tab = open_game()
  start_week(tab)
  tab.click(css("#valleys"))
  tab.press("down")
  tab.press("space")
  expect read(tab, "#valleys") == "2. The Long Meadow"
}

test "P resumes and pauses after a look at the list of valleys" {
  tab = open_at_one()
  tab.click(css("#valleys"))
  tab.press("escape")
  tab.press("p")
  wait_until(tab, 120)
  tab.press("p")
  wait(2s)
  expect read(tab, "#time") == "02:00"
}

test "the keys pause, step and hurry, whichever control has the focus" {
  set_time_limit(120s)
  tab = open_game()
  start_week(tab)
  tab.focus(css("#valleys"))
  for _ in 0..tab.count(css("button:not([tabindex='-1']), input, select, a")) {
    tab.press("p")
    expect tab.is_visible("Resume")
    before = minute_shown(tab)
    tab.press("right")
    expect minute_shown(tab) == before + 10
    tab.press("h")
    expect tab.attribute("Hurry", "aria-pressed") == "true"
    expect tab.count(css("[role=option]")) == 0
    tab.press("tab")
  }
}
