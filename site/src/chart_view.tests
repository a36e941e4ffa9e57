import test_tabs { BrowserTab, TestColor, css, wait }
import ./playing {
  finish_day, hex_at, open_game, pause_at, play_days, read, start_week, three_steeples_win,
  visit_valley, wait_until, window_widths,
}

with test_tabs

// The chart's color at a time of the week and a noon, on an axis of twelve hours up to `top`.
fn color_at(tab: BrowserTab, minute: Int, noon: Int, top: Int = 1080) -> Text {
  frame = tab.bounding_box(css("#chart"))
  x = 44.0 + (frame.width - 50.0) * F64(minute) / 10080.0
  y = 8.0 + (frame.height - 16.0) * F64(top - noon) / 720.0
  hex_at(tab, "#chart", x, y)
}

test "a village's line steps when the sound arrives, and not when it's rung" {
  tab = open_game()
  start_week(tab)
  play_days(tab, [480])
  (alder, cray) = ("#ff7f6b", "#c9a2ff")
  expect color_at(tab, 520, 1020) == cray and color_at(tab, 620, 1020) != cray
  expect color_at(tab, 520, 887) != cray and color_at(tab, 620, 887) == cray
  expect color_at(tab, 200, 700) == alder and color_at(tab, 1200, 654) == alder
  expect color_at(tab, 480, 360) == "#ffd76a"
}

test "the dotted lines show what a ring would do" {
  tab = open_game()
  start_week(tab)
  wait_until(tab, 480)

  // Ringing now would leave Cray at 14:47. The edges of its dots are only nearly its color.
  colors = List.filled_by(8, step => color_at(tab, 1000 + step * 12, 887, top: 1200))
  expect colors.any(color => color.starts_with("#c") and color.ends_with("ff"))
}

// By the rules, the noons run from Fleet's at 11:27 to Bow's at 12:07 until Thursday's ring lands.
// A ring at 06:00 would take some of them back to 09:20, which mustn't squash the picture.
test "on Thursday in Seven Bells, Close-up has Bow above Fleet by more than the band is high" {
  set_time_limit(4m)
  tab = open_game()
  visit_valley(tab, "Seven Bells")
  start_week(tab)
  play_days(tab, [780, 570, 570])
  pause_at(tab, 360)
  tab.click("Close-up")
  expect read(tab, "#day, #spread") == "Thursday | 40m"

  // This is 03:00 on the second of the two days.
  frame = tab.bounding_box(css("#chart"))
  x = 44.0 + (frame.width - 50.0) * 27.0 / 48.0
  pixels =
    List.filled_by(frame.height.to_int_clamped(0, 999), y => tab.color_at(css("#chart"), x, F64(y)))
  bow = try pixels.find(TestColor { r: 94, g: 194, b: 255, a: 255 })
  fleet = try pixels.find(TestColor { r: 232, g: 238, b: 247, a: 255 })
  band_top = try pixels.find_where(it => it.a > 40 and it.g > it.r + 60 and it.g > it.b + 40)
  expect fleet - bow >= 30
  expect ((fleet - band_top) * 4 - (fleet - bow) * 3).abs() <= 6

  tab.click("Resume")
  play_days(tab, [600])
  expect read(tab, "#spread, .result .stars") == "25m | ★★★"
  expect read(tab, ".result button") == "Play again | Next valley"
  tab.click("Next valley")
  expect read(tab, "#valleys") == "8. Over the Hill" and tab.address() == "/?valley=8"
}

test "Close-up repaints a paused chart, and back again, and after a click on it Space still rings" {
  tab = open_game()
  start_week(tab)
  play_days(tab, [480])
  tab.click("Pause")
  for is_on in [true, false] {
    tab.click("Close-up")
    wait(1s)
    expect tab.attribute("Close-up", "aria-checked") == "{is_on}"
    expect (color_at(tab, 480, 360) == "#ffd76a") == not is_on
  }

  tab.press("space")
  expect read(tab, "#rope") == "Rung today at 00:00"
  expect tab.attribute("Close-up", "aria-checked") == "false"
}

test "each day's ring and spread are logged under the chart" {
  tab = open_game()
  expect read(tab, ".days li") == "Mon | Tue | Wed | Thu | Fri | Sat | Sun"
  start_week(tab)
  play_days(tab, [480])

  // By hand: on Tuesday, Alder's bell moves Brook to 11:20, and Brook's moves Alder to 11:11.
  finish_day(tab)
  expect read(tab, ".days li")
    == "Mon 08:00 3h 53m apart | Tue silent 3h 36m apart | Wed | Thu | Fri | Sat | Sun"
  expect read(tab, ".today") == "Wed"
}

test "the chart still fits the screen after a phone is turned on its side" {
  tab = open_game()
  for (width, height) in [(360, 740), (740, 360)] {
    tab.resize(width, height)
    wait(1s)
  }

  expect tab.bounding_box(css(".drift")).height <= 360.0
}

test "a day's spread stays under its own day in a narrow window" {
  tab = open_game()
  tab.resize(900, 700)
  start_week(tab)
  finish_day(tab)
  expect not tab.overflows_horizontally(css(".days li"))
}

test "every day's log stays in its own column, at every width" {
  set_time_limit(120s)
  tab = open_game()
  start_week(tab)
  play_days(tab, [60, 60, 60])
  tab.click("Pause")

  // No spread takes more letters than Tuesday's.
  expect read(tab, ".days .spread") == "7h 24m apart | 10h 33m apart | 9h 14m apart"
  for is_close_up in [false, true] {
    if is_close_up { tab.click("Close-up") }
    for width in window_widths {
      tab.resize(width, 800)
      expect (width, tab.overflows_horizontally(css(".days li"))) == (width, false)
    }
  }
}

test "on Thursday in Seven Bells, Close-up names its two days at its foot, above a log that's apart" {
  set_time_limit(4m)
  tab = open_game("/?valley=7")
  start_week(tab)
  play_days(tab, [780, 570, 570])
  pause_at(tab, 300)
  log = read(tab, ".days li")
  expect read(tab, ".axis b") == ""
  tab.click("Close-up")
  expect read(tab, ".axis b") == "Wednesday | Thursday" and read(tab, ".days li") == log
  for width in window_widths {
    tab.resize(width, 800)
    (frame, names) = (tab.bounding_box(css("#chart")), tab.bounding_boxes(css(".axis b")))
    half = (frame.width - 50.0) / 2.0
    for i, name in names {
      middle = frame.x + 44.0 + half * (F64(i) + 0.5)
      expect (width, (name.x + name.width / 2.0 - middle).abs() < 1.0) == (width, true)
      expect (name.y - frame.y - frame.height).abs() < 4.0
    }

    // An axis would have all its days in one row.
    days = tab.bounding_boxes(css(".days li"))
    expect (width, days.any(it => it.y != days[0].y)) == (width, true)
    expect days.all(it => it.y > names[0].y + names[0].height)
  }
}

test "a close-up names Monday alone on Monday, and the last two days once the week is over" {
  set_time_limit(120s)
  tab = open_game()
  start_week(tab)
  tab.click("Close-up")
  expect read(tab, ".axis b") == "Monday"
  play_days(tab, three_steeples_win)
  expect read(tab, ".axis b") == "Tuesday | Wednesday"
}

test "Close-up stays on from one week to the next, until a reload" {
  tab = open_game()
  start_week(tab)
  tab.click("Close-up")
  tab.click("Start over")
  expect tab.attribute("Close-up", "aria-checked") == "true"
  visit_valley(tab, "All Hours")
  expect tab.attribute("Close-up", "aria-checked") == "true" and read(tab, ".axis b") == "Monday"
  tab.reload()
  expect tab.attribute("Close-up", "aria-checked") == "false" and read(tab, ".axis b") == ""
}
