import test_tabs
import ./playing { open_game, read, start_week, wait_until }

with test_tabs

test "the bells can be muted while they ring, and stay muted after a reload" {
  tab = open_game()
  start_week(tab)
  tab.click("Mute")
  tab.click("Unmute")
  wait_until(tab, 60)
  tab.click("Ring the bell")
  tab.click("Mute")
  expect read(tab, "#rope") == "Rung today at 01:00"
  tab.reload()
  expect tab.is_visible("Unmute")
}
