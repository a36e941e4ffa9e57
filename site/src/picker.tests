import test_tabs { css, wait }
import ./playing {
  Popup, is_open, minute_shown, open_at_one, open_game, play_days, press_beside, read, start_week,
  tab_back_to, three_steeples_win, visit_valley, wait_until,
}

with test_tabs

test "a look at the list of valleys costs no time and no ring" {
  tab = open_at_one()
  tab.click(css("#valleys"))
  wait(30s)
  expect read(tab, "#day, #time") == "Monday | 01:00"
  tab.press("escape")
  wait(2s)
  expect read(tab, "#time") == "01:00" and tab.is_visible("Resume")
  tab.press("space")
  expect read(tab, "#rope") == "Rung today at 01:00"
  wait_until(tab, 120)
}

test "choosing the valley that's being played leaves a hurried week paused, to resume at its own pace" {
  tab = open_at_one()
  tab.press("h")
  visit_valley(tab, "Three Steeples")
  wait(2s)
  expect read(tab, "#day, #time") == "Monday | 01:00"
  tab.click("Resume")
  wait_until(tab, 120)
  wait(1s)
  expect minute_shown(tab) == 180
}

test "however the list is opened, it pauses a week that's running or hurrying" {
  set_time_limit(120s)
  tab = open_at_one()
  for way in ["click", "tap", "enter", "space", "down", "up", "t"] {
    for resume in ["p", "h"] {
      if tab.is_visible("Pause") { tab.press("p") }
      tab.press("tab")
      tab_back_to(tab, "#valleys")
      tab.press(resume)
      expect tab.is_visible("Pause")
      before = read(tab, "#day, #time")
      match way {
        "click" => tab.click(css("#valleys"))
        "tap" => tab.tap(css("#valleys"))
        else => tab.press(way)
      }

      wait(1s)
      expect (way, is_open(tab, :list)) == (way, true)
      tab.press("escape")
      wait(1s)
      expect (way, read(tab, "#day, #time")) == (way, before) and tab.is_visible("Resume")
    }
  }
}

test "no key sets the week going under the help or the list, wherever in it the focus has gone" {
  set_time_limit(120s)
  popup = Popup.all[each(0..2)]
  tab = open_at_one()
  tab.click(css(popup.button))
  for place in ["first", "beside it", "next", "next", "next"] {
    if place == "beside it" { press_beside(tab, popup) }
    if place == "next" {
      tab.press(if popup == :help { "tab" } else { "down" })
    }

    // On a button, Space would close the help or choose a valley.
    for key in [
      "p",
      "h",
      "right",
      if tab.count(css("button:focus")) == 0 { "space" } else { "p" },
    ] {
      tab.press(key)
      wait(1s)
      expect is_open(tab, popup)
      expect (place, key, read(tab, "#time, #rope")) == (place, key, "01:00 | Ring the bell")
    }
  }
}

test "the week stays paused if the focus is moved out of the open list" {
  tab = open_at_one()
  tab.click(css("#valleys"))
  tab.focus("Resume")
  for key in ["p", "h", "enter", "space"] {
    tab.press(key)
    wait(1s)
    expect is_open(tab, :list) and read(tab, "#time, #rope") == "01:00 | Ring the bell"
  }
}

test "before a week and after it, opening the list changes nothing" {
  set_time_limit(120s)
  tab = open_game()
  for is_won in [false, true] {
    if is_won {
      start_week(tab)
      play_days(tab, three_steeples_win)
    }

    before = read(tab, "main")
    visit_valley(tab, "Three Steeples")
    wait(1s)
    expect read(tab, "main") == before
  }
}
