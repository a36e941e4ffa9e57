import test_tabs { BoundingBox, BrowserTab, css, open_blank_tab, wait }
import ./playing {
  finish_day, finish_week, open_game, play_days, read, run_to, start_between_minutes, start_week,
  three_steeples_win, visit_valley, wait_until, window_widths,
}

with test_tabs

fn stars_listed(tab: BrowserTab) -> Text {
  tab.click(css("#valleys"))
  stars = tab.texts(css("[role=option] .stars"))
  tab.press("escape")
  stars[..2].join(" ")
}

test "a win in par earns three stars, which outlast a reload" {
  set_time_limit(120s)
  tab = open_game()
  start_week(tab)
  play_days(tab, three_steeples_win)

  // This pixel is in the wake of Cray's ring one second into the festival, and is dark again after.
  night = tab.color_at(css("#life"), 653.0, 391.0)
  wait(1s)
  expect tab.color_at(css("#life"), 653.0, 391.0).r > night.r + 30
  wait(10s)
  expect tab.color_at(css("#life"), 653.0, 391.0) == night
  expect read(tab, "#day, #time, #spread") == "Wednesday | 24:00 | 15m"
  expect read(tab, ".result p")
    == "The valley agrees. ★★★ The noons came within 15m of each other in 3 days. Par is 3."
  tab.click("Next valley")
  expect read(tab, "#valleys, #day, #spread") == "2. The Long Meadow | Monday | 7h 30m"
  tab.reload()
  expect read(tab, "#valleys") == "2. The Long Meadow"
  expect stars_listed(tab) == "★★★ ☆☆☆"
}

test "noons that end exactly 30 minutes apart win" {
  set_time_limit(120s)
  tab = open_game()
  start_between_minutes(tab)
  for day, time in [600, 400, 220] {
    run_to(tab, day * 1440 + time)
    tab.click("Ring the bell")
    run_to(tab, day * 1440 + 1430)
  }

  tab.click("10 min")
  expect read(tab, ".days .spread") == "2h 19m apart | 1h 02m apart | 30m apart"
  expect read(tab, "#day, .result .stars") == "Wednesday | ★★★"
  expect read(tab, ".village") == "Alder noon 07:53 | Brook noon 07:55 | Cray noon 08:23"
}

test "a win that's two days over par earns one star, and offers to show the way" {
  set_time_limit(120s)
  tab = open_game()
  start_week(tab)
  for _ in 0..2 { finish_day(tab) }
  play_days(tab, three_steeples_win)
  expect read(tab, "#par, #day, #spread") == "Par 3 · Best 5 days | Friday | 11m"
  expect read(tab, ".result p")
    == "The valley agrees. ★☆☆ The noons came within 11m of each other in 5 days. Par is 3."
  expect read(tab, ".result button") == "Play again | Show me how | Next valley"
}

test "a slower win doesn't replace a quicker one" {
  set_time_limit(120s)
  tab = open_game()
  tab.store(:local, "records", `{"fewest_days":{"three_steeples":3}}`)
  start_week(tab)
  finish_day(tab)
  play_days(tab, three_steeples_win)
  expect read(tab, ".result .stars") == "★★☆"
  expect stars_listed(tab) == "★★★ ☆☆☆"
}

test "a silent week is lost on Sunday night, and can be tried again" {
  set_time_limit(120s)
  tab = open_game()
  start_week(tab)
  for _ in 0..7 { finish_day(tab) }
  expect read(tab, "#day, #time") == "Sunday | 24:00"
  expect read(tab, ".result p")
    == "Still arguing. The week ended with the noons 3h 17m apart, and they had to be within 30m."
  expect stars_listed(tab) == "☆☆☆ ☆☆☆"
  tab.click("Try again")
  expect read(tab, "#day, #time, #spread") == "Monday | 00:00 | 5h 20m"
}

test "leaving a valley while a ring is in the air leaves the ring behind" {
  tab = open_game()
  visit_valley(tab, "Seven Bells")
  start_week(tab)
  wait_until(tab, 60)
  tab.click("Ring the bell")
  tab.click("Hurry")
  visit_valley(tab, "Three Steeples")
  start_week(tab)
  wait_until(tab, 240)
  expect read(tab, "#spread, #rope") == "5h 20m | Ring the bell"
  tab.click("Start over")
  wait(2s)
  expect read(tab, "#time") == "00:00" and tab.is_focused("Start the week")
}

test "one tap too many on the step button doesn't dismiss a win" {
  set_time_limit(120s)
  tab = open_game()
  tab.resize(390, 800)
  start_week(tab)
  play_days(tab, three_steeples_win[..2])
  (step, belfry) = (tab.bounding_box("10 min"), tab.bounding_box(css(".belfry")))
  play_days(tab, three_steeples_win[2..])
  tab.point_at(css(".belfry"), step.x - belfry.x + 20.0, step.y - belfry.y + step.height - 4.0)
  tab.pointer_down()
  tab.pointer_up()
  expect read(tab, "#day, #time, .result .stars") == "Wednesday | 24:00 | ★★★"
}

// Where the game's buttons are on the page, at each width.
fn buttons_by_width(tab: BrowserTab, selector: Str) -> List<List<BoundingBox>> {
  window_widths.map(width => {
    tab.resize(width, 650)
    top = tab.bounding_box(css(".page")).y
    tab.bounding_boxes(css(selector)).map(it => BoundingBox { ..it, y: it.y - top })
  })
}

type Ending = in_par | slow | lost | watched

test "however a week ends, no new button appears where the player may still be pressing" {
  set_time_limit(4m)
  (ending, has_touch_screen) = each(
    (Ending.in_par, true),
    (Ending.slow, true),
    (Ending.lost, true),
    (Ending.lost, false),
    (Ending.watched, true),
  )
  tab = open_blank_tab()
  if has_touch_screen { tab.add_touch_screen() }
  tab.visit("/")
  tab.set_frame_rate(4)
  start_week(tab)
  before = buttons_by_width(tab, "main button:enabled")
  if ending == :slow { finish_day(tab) }
  if ending is :in_par | :slow { play_days(tab, three_steeples_win) }
  finish_week(tab)
  if ending == :watched {
    tab.click("Show me how")
    finish_week(tab)
  }

  for i, buttons in buttons_by_width(tab, "main button:enabled:not([role=switch])") {
    is_clear = buttons.all(button => not before[i].any(it => it.overlaps(button)))
    expect (window_widths[i], is_clear) == (window_widths[i], true)
  }
}
