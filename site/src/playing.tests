// Steps that the page tests share.
import test_tabs { BrowserTab, TestColor, css, open_tab, wait }

// The ring times that win these valleys in par. They're written out, and not read from the game.
pub const three_steeples_win = [585, 405, 225]
pub const high_noon_win = [420, 825, 870, 1290, 1320, 1320]

// A page with few frames is quick to play through.
pub fn open_game(address: Str = "/") -> BrowserTab {
  tab = open_tab(address)
  tab.set_frame_rate(4)
  tab
}

pub fn start_week(tab: BrowserTab) { tab.click("Start the week") }

pub fn read(tab: BrowserTab, selector: Str) -> Text { tab.texts(css(selector)).join(" | ") }

pub fn says_kept(tab: BrowserTab) -> Bool { tab.is_visible("Your week was kept") }

pub fn is_waiting(tab: BrowserTab) -> Bool {
  tab.is_visible("Start the week")
    and not says_kept(tab)
    and read(tab, "#day, #time, .rung") == "Monday | 00:00"
}

pub fn minute_shown(tab: BrowserTab) -> Int { minute_of(read(tab, "#time")) }

pub fn minute_of(time: Str) -> Int {
  (time[..2].to_int() else panic("no hour")) * 60 + (time[3..].to_int() else panic("no minute"))
}

// Lets the day run on to a time, which has to be a quarter of an hour, as each frame is.
pub fn wait_until(tab: BrowserTab, minute: Int) {
  wait(250ms * max((minute - minute_shown(tab)) / 15 - 1, 0))
  while minute_shown(tab) < minute { wait(250ms) }
  expect minute_shown(tab) == minute
}

pub fn pause_at(tab: BrowserTab, minute: Int) {
  wait_until(tab, minute)
  tab.click("Pause")
}

// Three Steeples at 01:00 on Monday, with the day running and the focus on the rope.
pub fn open_at_one() -> BrowserTab {
  tab = open_game()
  start_week(tab)
  wait_until(tab, 60)
  tab
}

// Valley 42 on Wednesday at 12:00, after two silent days.
pub fn pause_in_valley_42() -> BrowserTab {
  tab = open_game("/?valley=42")
  start_week(tab)
  for _ in 0..2 { finish_day(tab) }
  pause_at(tab, 720)
  tab
}

// Starts the week with a short frame, so that no later one ends on the very edge of a minute.
pub fn start_between_minutes(tab: BrowserTab) {
  start_week(tab)
  tab.set_frame_rate(100)
  wait(15ms)
}

// Does the same for a week that's already running.
pub fn resume_between_minutes(tab: BrowserTab) {
  tab.click("Pause")
  wait(1s)
  tab.click("Resume")
  tab.set_frame_rate(100)
  wait(15ms)
}

// After either, this runs on to any minute that's under a day away, by choosing each frame's
// length.
pub fn run_to(tab: BrowserTab, minute: Int) {
  var now = minute - (minute - minute_shown(tab)).floor_mod(1440)
  for length in [15, 12, 10, 6, 5, 4, 3, 2, 1] {
    next = minute - (minute - now) % length
    if next == now { continue }
    tab.set_frame_rate(60 / length)

    // Rounding each wait by itself would add up to an extra frame.
    wait(Duration.from_ms((next * 1000).ceil_div(60) - (now * 1000).ceil_div(60)))
    now = next
  }

  expect minute_shown(tab) == minute % 1440
}

pub fn finish_day(tab: BrowserTab) {
  tab.click("Hurry")
  while tab.is_visible(css(".pacing [aria-pressed=true]")) { wait(250ms) }
}

pub fn play_days(tab: BrowserTab, rings: [Int]) {
  for minute in rings {
    wait_until(tab, minute)
    tab.click("Ring the bell")
    finish_day(tab)
  }
}

// Hurries through the rest of a week, without ringing.
pub fn finish_week(tab: BrowserTab) {
  while not tab.is_visible(css(".result")) { finish_day(tab) }
}

// A week as browsers already hold it. It doesn't use the game's own encoder, so that a change to
// that can't go unnoticed.
pub fn bookmark(valley: Str, rings: [Int] = [], now: Int = 0) -> Text {
  minutes = rings.map(it => "{it}").join(",")
  "\{\"valley\":\"{valley}\",\"rings\":[{minutes}],\"now\":{now}}"
}

// Puts a week in the browser, as another tab would.
pub fn store_week(tab: BrowserTab, text: Str) { tab.store(:local, "week", text) }

pub fn stored_week(tab: BrowserTab) -> Text? { tab.stored(:local, "week") }

// A canvas's color at a pixel, such as "#ffd76a".
pub fn hex_at(tab: BrowserTab, canvas: Str, x: F64, y: F64) -> Text {
  color = tab.color_at(css(canvas), x, y)
  "#{color.r.hex(2)}{color.g.hex(2)}{color.b.hex(2)}"
}

// The color of one of the map's canvases, at a place that's given in the valley's own units.
pub fn color_on(tab: BrowserTab, canvas: Str, x: F64, y: F64) -> TestColor {
  scale = tab.bounding_box(css(canvas)).width / 1000.0
  tab.color_at(css(canvas), x * scale, y * scale)
}

// What can be opened over the game, with its button, and a control in it that only closes it.
pub table Popup | button: Str                        | closer: Str {
  help          | "button[aria-label='How to play']" | "dialog header button"
  list          | "#valleys"                         | "[role=option][aria-selected=true]"
}

pub fn is_open(tab: BrowserTab, popup: Popup) -> Bool { tab.is_visible(css(popup.closer)) }

// Holds the pointer's button down on the page that's behind a popup.
pub fn press_beside(tab: BrowserTab, popup: Popup) {
  match popup {
    :help => tab.point_at(css("dialog"), -20.0, 20.0)
    :list => tab.hover(css(".floating-backdrop"))
  }

  tab.pointer_down()
}

// Presses Shift+Tab until the focus gets to an element.
pub fn tab_back_to(tab: BrowserTab, selector: Str) {
  while not tab.is_focused(css(selector)) { tab.press("shift+tab") }
}

pub fn open_grid(tab: BrowserTab) {
  tab.click(css("#valleys"))
  tab.click("More valleys")
}

pub fn visit_valley(tab: BrowserTab, title: Str) {
  tab.click(css("#valleys"))
  tab.click(css("[role=option]", showing: title))
}

// Every width in steps of 20 pixels, from a small phone's to a laptop's.
pub const window_widths = List.filled_by(54, step => 320 + step * 20)
