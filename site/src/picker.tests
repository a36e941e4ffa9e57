import test_tabs { css, wait }
import ./playing { minute_shown, open_at_one, read, visit_valley, wait_until }

with test_tabs

test "a look at the list of valleys costs no time and no ring" {
  tab = open_at_one()
  tab.click(css("#valleys"))
  wait(30s)
  expect read(tab, "#day, #time") == "Monday | 01:00"
  tab.press("escape")
  wait(2s)
  expect read(tab, "#time") == "01:00" and tab.is_visible("Resume")
  tab.press("space")
  expect read(tab, "#rope") == "Rung today at 01:00"
  wait_until(tab, 120)
}

test "choosing the valley that's being played leaves a hurried week paused, to resume at its own pace" {
  tab = open_at_one()
  tab.press("h")
  visit_valley(tab, "Three Steeples")
  wait(2s)
  expect read(tab, "#day, #time") == "Monday | 01:00"
  tab.click("Resume")
  wait_until(tab, 120)
  wait(1s)
  expect minute_shown(tab) == 180
}
