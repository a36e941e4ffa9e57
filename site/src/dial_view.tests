import math { tau }
import test_tabs { BrowserTab, css }
import ./playing { hex_at, open_game, play_days, start_week, wait_until }

with test_tabs

const alder = 122.0
const brook = 96.0
const cray = 70.0

// The dial is 320 units across, with midnight at the bottom and six in the morning on the left.
fn color_at(tab: BrowserTab, hour: Int, minute: Int, radius: F64) -> Text {
  scale = tab.bounding_box(css("#dial")).width / 320.0
  turn = F64(hour * 60 + minute) / 1440.0 * tau
  hex_at(tab, "#dial", (160.0 - radius * turn.sin()) * scale, (160.0 + radius * turn.cos()) * scale)
}

test "the dial shows each noon, the time, where a ring would land and what it would do" {
  tab = open_game()
  start_week(tab)
  wait_until(tab, 480)
  expect color_at(tab, 11, 40, alder + 7.5) == "#ff7f6b"
  expect color_at(tab, 12, 50, brook + 7.5) == "#5ec2ff"
  expect color_at(tab, 17, 0, cray + 7.5) == "#c9a2ff"
  expect color_at(tab, 8, 0, 50.0) > "#c" and color_at(tab, 7, 0, 50.0) == "#11162a"
  expect color_at(tab, 9, 25, alder) == "#ffd76a" and color_at(tab, 9, 26, cray) == "#ffd76a"
  expect color_at(tab, 14, 47, cray + 6.5) > "#9" and color_at(tab, 14, 47, cray) == "#11162a"
}

test "once the bell is rung, its mark stays put until the sound gets there" {
  tab = open_game()
  start_week(tab)
  wait_until(tab, 480)
  tab.click("Ring the bell")
  wait_until(tab, 540)
  expect color_at(tab, 9, 25, alder) == "#ffd76a" and color_at(tab, 10, 25, alder) != "#ffd76a"
  wait_until(tab, 585)
  expect color_at(tab, 9, 25, alder) != "#ffd76a"
}

test "today's ring has a mark of its own while last night's is still on its way" {
  set_time_limit(120s)
  tab = open_game()
  start_week(tab)
  play_days(tab, [1410])
  wait_until(tab, 30)
  expect color_at(tab, 0, 55, alder) == "#ffd76a"
  expect color_at(tab, 1, 55, alder) == "#ffd76a"
}
