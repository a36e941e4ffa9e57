// Steps that the page tests share.
import test_tabs { BrowserTab, css, open_tab, wait }

// A page with few frames is quick to play through.
pub fn open_game() -> BrowserTab {
  tab = open_tab("/")
  tab.set_frame_rate(4)
  tab
}

pub fn start_week(tab: BrowserTab) { tab.click("Start the week") }

pub fn read(tab: BrowserTab, selector: Str) -> Text { tab.texts(css(selector)).join(" | ") }

pub fn minute_shown(tab: BrowserTab) -> Int {
  time = read(tab, "#time")
  (time[..2].to_int() else panic("no hour")) * 60 + (time[3..].to_int() else panic("no minute"))
}

// Lets the day run on to a time, which has to be a quarter of an hour, as each frame is.
pub fn wait_until(tab: BrowserTab, minute: Int) {
  wait(250ms * max((minute - minute_shown(tab)) / 15 - 1, 0))
  while minute_shown(tab) < minute { wait(250ms) }
  expect minute_shown(tab) == minute
}

pub fn finish_day(tab: BrowserTab) {
  tab.click("Hurry")
  while tab.is_visible(css(".pacing [aria-pressed=true]")) { wait(250ms) }
}

pub fn play_days(tab: BrowserTab, rings: [Int]) {
  for minute in rings {
    wait_until(tab, minute)
    tab.click("Ring the bell")
    finish_day(tab)
  }
}

// A canvas's color at a pixel, such as "#ffd76a".
pub fn hex_at(tab: BrowserTab, canvas: Str, x: F64, y: F64) -> Text {
  color = tab.color_at(css(canvas), x, y)
  "#{color.r.hex(2)}{color.g.hex(2)}{color.b.hex(2)}"
}

pub fn visit_valley(tab: BrowserTab, title: Str) {
  tab.click(css("#valleys"))
  tab.click(css("[role=option]", showing: title))
}
