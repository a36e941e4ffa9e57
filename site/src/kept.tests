// Leaving a week and coming back to it, in one tab. tabs.tests has what a second tab changes.
import test_tabs { css, wait }
import ./playing {
  bookmark, finish_week, high_noon_win, is_waiting, minute_shown, open_at_one, open_game, open_grid,
  pause_at, pause_in_valley_42, play_days, read, run_to, says_kept, start_between_minutes,
  start_week, store_week, stored_week, three_steeples_win, visit_valley, wait_until, window_widths,
}

with test_tabs

// When a week is kept.

test "however a week is paused, it comes back at that very minute" {
  set_time_limit(120s)
  tab = open_game()
  start_between_minutes(tab)
  run_to(tab, 67)
  way = each("Pause", "How to play", css("#valleys"), "10 min")
  tab.click(way)
  tab.reload()
  expect read(tab, "#time") == if way == "10 min" { "01:17" } else { "01:07" }
}

test "a running week comes back under ten minutes earlier, and never before its ring" {
  set_time_limit(120s)
  (minute, earliest) = each((67, 67), (69, 67), (79, 70), (1441, 1440))
  tab = open_game()
  start_between_minutes(tab)
  run_to(tab, 67)
  tab.click("Ring the bell")
  run_to(tab, minute)
  tab.reload()
  expect earliest % 1440 <= minute_shown(tab) <= minute % 1440
  expect read(tab, ".rung") == "01:07" and tab.is_disabled(css("#rope")) == (minute < 1440)
}

test "a week that's hidden is kept at that very minute" {
  set_time_limit(120s)
  tab = open_game()
  start_between_minutes(tab)
  run_to(tab, 67)
  tab.hide()
  expect read(open_game(), "#time") == "01:07"
}

test "hiding pauses a hurried week, which resumes at the usual pace, and a watched one too" {
  set_time_limit(4m)
  tab = open_at_one()
  tab.click("Hurry")
  wait(1s)
  hidden_at = minute_shown(tab)
  tab.hide()
  wait(5s)
  tab.show()
  wait(5s)
  expect hidden_at > 300 and minute_shown(tab) == hidden_at
  tab.click("Resume")
  wait_until(tab, hidden_at + 60)
  wait(1s)
  expect minute_shown(tab) == hidden_at + 120

  finish_week(tab)
  tab.click("Show me how")
  wait_until(tab, 60)
  tab.hide()
  tab.show()
  wait(5s)
  expect read(tab, "#time") == "01:00" and tab.is_visible("Resume") and tab.is_visible("Watching")
  expect tab.stored_keys(:local) == []
}

test "another valley's address leaves the kept week alone until a new one is started" {
  set_time_limit(120s)
  tab = pause_in_valley_42()
  tab.visit("/?valley=6")
  expect read(tab, "#valleys") == "6. The Night Bell" and is_waiting(tab)
  tab.visit("/?valley=42")
  expect read(tab, "#day, #time") == "Wednesday | 12:00"
  tab.visit("/?valley=6")
  start_week(tab)
  tab.visit("/?valley=42")
  expect read(tab, "#valleys") == "42. Long Shadows" and is_waiting(tab)
}

test "nothing that's done before a new week starts touches the kept one" {
  set_time_limit(120s)
  tab = open_at_one()
  tab.click("Pause")
  tab.visit(each("/?valley=6", "/?valley=abc"))
  expect is_waiting(tab)
  tab.click("Start over")
  for title in ["All Hours", "The Long Meadow", "Seven Bells"] {
    visit_valley(tab, title)
    expect is_waiting(tab)
  }

  tab.visit("/")
  expect read(tab, "#valleys, #time") == "1. Three Steeples | 01:00"
}

// When it's forgotten.

test "a running week comes back paused and stays so, and Start over forgets it" {
  set_time_limit(120s)
  tab = open_game()
  start_week(tab)
  wait_until(tab, 180)
  tab.reload()
  minute = minute_shown(tab)
  expect 170 <= minute <= 180 and tab.is_visible("Resume")
  wait(30s)
  expect read(tab, "#day") == "Monday" and minute_shown(tab) == minute and says_kept(tab)
  tab.click("Start over")
  expect is_waiting(tab)
  tab.reload()
  expect is_waiting(tab)
}

test "choosing another valley forgets the week, and so does losing it" {
  set_time_limit(120s)
  tab = open_at_one()
  if each(true, false) { visit_valley(tab, "All Hours") } else { finish_week(tab) }
  expect tab.stored_keys(:local) == []
  tab.visit("/")
  expect read(tab, "#valleys") == "1. Three Steeples" and is_waiting(tab)
}

test "a six-day week comes back on its last day, and its win forgets it" {
  set_time_limit(4m)
  tab = open_game("/?valley=100")
  start_week(tab)
  play_days(tab, high_noon_win[..5])
  pause_at(tab, 360)
  tab.reload()
  expect read(tab, "#day, #time, #spread") == "Saturday | 06:00 | 1h 01m"
  tab.click("Resume")
  play_days(tab, high_noon_win[5..])
  expect read(tab, "#spread, .result .stars") == "16m | ★★★"
  expect tab.stored_keys(:local) == ["records"]
  tab.reload()
  expect read(tab, "#par, #valleys") == "Par 6 · Best 6 days | 100. High Noon" and is_waiting(tab)
}

// Bringing it back as the page opens.

test "a week that's paused comes back after a reload, and is won as it would have been" {
  set_time_limit(120s)
  tab = open_game()
  start_week(tab)
  play_days(tab, three_steeples_win[..1])
  pause_at(tab, 60)
  expect not says_kept(tab)
  tab.reload()
  expect read(tab, "#day, #time") == "Tuesday | 01:00" and says_kept(tab)
  expect read(tab, ".village") == "Alder noon 11:47 | Brook noon 12:05 | Cray noon 14:06"
  expect read(tab, ".days li") == "Mon 09:45 2h 19m apart | Tue | Wed | Thu | Fri | Sat | Sun"
  tab.click("Resume")
  expect not says_kept(tab)
  play_days(tab, three_steeples_win[1..])
  expect read(tab, "#day, #spread, .result .stars") == "Wednesday | 15m | ★★★"
}

test "a page that's closed, and opened with no number, brings back the week in its own valley" {
  set_time_limit(120s)
  pause_in_valley_42().close()
  wait(1m)
  tab = open_game()
  expect read(tab, "#valleys, #day, #time, #spread")
    == "42. Long Shadows | Wednesday | 12:00 | 9h 58m"
  expect read(tab, ".days li")
    == "Mon silent 16h 14m apart | Tue silent 12h 09m apart | Wed | Thu | Fri | Sat | Sun"
  expect tab.is_visible("Resume") and tab.address() == "/"
}

test "a week that's started at an address that names no valley comes back after a reload" {
  set_time_limit(120s)
  tab = open_game("/?valley=abc")
  start_week(tab)
  pause_at(tab, 60)
  tab.reload()
  expect read(tab, "#time") == "01:00" and tab.address() == "/?valley=1"
}

// Bringing it back by going to its valley.

test "choosing the kept week's valley in the grid brings it back, to be won as it would have been" {
  set_time_limit(4m)
  tab = open_game("/?valley=42")
  start_week(tab)
  play_days(tab, [1320])
  wait_until(tab, 1395)
  tab.click("Ring the bell")
  pause_at(tab, 1425)
  tab.visit("/?valley=6")
  open_grid(tab)
  tab.click(css("#valley-42"))
  wait(5s)
  expect tab.address() == "/?valley=42" and says_kept(tab)
  expect read(tab, "#day, #time, #rope") == "Tuesday | 23:45 | Rung today at 23:15"
  expect tab.texts(css(".days li"))[0] == "Mon 22:00 15h 41m apart"
  tab.click("Resume")
  wait(1s)
  play_days(tab, [1185, 1305])
  expect read(tab, "#day, #spread, .result .stars") == "Thursday | 26m | ★★★"
}

test "choosing it in the list brings it back too, and Start over then gives it up" {
  set_time_limit(120s)
  tab = open_game()
  start_week(tab)
  play_days(tab, three_steeples_win[..1])
  pause_at(tab, 60)
  tab.visit("/?valley=6")
  visit_valley(tab, "Three Steeples")
  expect read(tab, "#day, #time") == "Tuesday | 01:00" and says_kept(tab)
  expect read(tab, ".village") == "Alder noon 11:47 | Brook noon 12:05 | Cray noon 14:06"
  tab.click("Start over")
  expect is_waiting(tab)
  tab.reload()
  expect is_waiting(tab)
}

test "Next valley brings back the week that's kept there" {
  set_time_limit(120s)
  tab = open_game()
  start_week(tab)
  play_days(tab, three_steeples_win)
  store_week(tab, bookmark("long_meadow", rings: [30], now: 60))
  tab.click("Next valley")
  wait(5s)
  expect read(tab, "#valleys, #time, .rung") == "2. The Long Meadow | 01:00 | 00:30"
  expect tab.address() == "/?valley=2" and says_kept(tab)
  tab.press("p")
  wait_until(tab, 120)
}

test "a double click on the valley doesn't ring its week, though the rope is under it on a phone" {
  set_time_limit(120s)
  tab = open_game("/?valley=6")
  tab.resize(390, 800)
  rope = tab.bounding_box(css("#rope"))
  open_grid(tab)
  index = tab.bounding_boxes(css(".tiles button")).find_where(it => {
    rope.y < it.y + it.height / 2.0 < rope.y + rope.height and rope.x < it.x
  }) else panic("no valley is over the rope")

  store_week(tab, bookmark(Level.all[index].name, now: 60))
  tab.double_click(css("#valley-{index + 1}"))
  wait(1s)
  expect read(tab, "#time, #rope") == "01:00 | Ring the bell" and says_kept(tab)
}

// Bringing it back by Back or Forward.

test "Back brings a running week back paused, and says that it was kept" {
  set_time_limit(120s)
  tab = open_at_one()
  tab.visit("/?valley=6")
  wait(5s)
  tab.back()
  expect read(tab, "#day, #time") == "Monday | 01:00" and says_kept(tab)
  wait(30s)
  expect read(tab, "#day, #time") == "Monday | 01:00" and says_kept(tab)
}

test "Back to a week that's no longer kept doesn't say that it is, and spares the one that is" {
  set_time_limit(120s)
  tab = open_game("/?valley=42")
  start_week(tab)
  wait_until(tab, 60)

  // After a reload, the page that's left is already showing the message.
  if each(false, true) { tab.reload() }
  tab.visit("/?valley=6")
  start_week(tab)
  wait_until(tab, 60)
  tab.click("Ring the bell")
  pause_at(tab, 120)
  tab.back()
  before = read(tab, "#valleys, #day, #time")
  wait(5s)
  expect read(tab, "#valleys, #day, #time") == before and before.starts_with("42. ")
  expect not says_kept(tab)
  if each(false, true) { tab.forward() } else { tab.visit("/?valley=6") }
  expect read(tab, "#day, #time, .rung") == "Monday | 02:00 | 01:00" and says_kept(tab)
}

test "Back doesn't give back a ring that was spent on the later page" {
  set_time_limit(120s)
  tab = open_at_one()
  tab.visit("/?valley=1")
  tab.click("Ring the bell")
  wait_until(tab, 120)
  tab.back()
  expect read(tab, "#time, #rope") == "02:00 | Rung today at 01:00" and says_kept(tab)
}

test "Back from a running week brings it back at that very minute, and Start over forgets it" {
  set_time_limit(120s)
  tab = open_at_one()
  tab.visit("/?valley=1")
  tab.click("Resume")
  wait_until(tab, 75)
  tab.back()
  expect read(tab, "#time") == "01:15" and says_kept(tab)
  tab.click("Start over")
  expect tab.stored_keys(:local) == []
}

test "Back leaves a watched week paused, and doesn't say that it was kept" {
  set_time_limit(4m)
  tab = open_game("/?valley=1")
  start_week(tab)
  finish_week(tab)
  tab.click("Show me how")
  wait_until(tab, 60)
  tab.visit("/?valley=6")
  tab.back()
  wait(5s)

  // A browser that loads the page again has no watched week to show.
  expect read(tab, "#time") == if tab.is_visible("Watching") { "01:00" } else { "00:00" }
  expect not says_kept(tab) and tab.stored_keys(:local) == []
}

// The message that it was kept.

test "the message goes for good however the clock moves again, and not for the help" {
  set_time_limit(120s)
  tab = open_at_one()
  tab.reload()
  tab.click("How to play")
  tab.press("escape")
  expect says_kept(tab)
  tab.press(each("p", "right", "h", "space"))
  wait(1s)
  tab.click("How to play")
  tab.press("escape")
  expect minute_shown(tab) > 60 and not says_kept(tab)
}

test "the message covers nothing, and no button moves when it goes, at any width" {
  set_time_limit(4m)
  tab = open_at_one()
  tab.reload()
  layouts = [true, false].map(is_shown => {
    if not is_shown { tab.click("10 min") }
    window_widths.map(width => {
      tab.resize(width, 800)
      if is_shown {
        pill = tab.bounding_box(css(".welcome"))
        others = tab.bounding_boxes(css("button, .map, .readings div"))
        expect (width, others.any(it => it.overlaps(pill))) == (width, false)
      }

      top = tab.bounding_box(css(".page")).y
      tab.bounding_boxes(css(".belfry button")).map(it => it.y - top)
    })
  })

  expect layouts[0] == layouts[1]
}

// Storage that's damaged or full.

test "a damaged week is passed over, and costs no stars" {
  set_time_limit(4m)
  tab = open_game()
  start_week(tab)
  play_days(tab, three_steeples_win)
  tab.click("Next valley")
  start_week(tab)
  pause_at(tab, 60)
  expect stored_week(tab) == bookmark("long_meadow", now: 60)
  for damaged in [
    "nonsense",
    "",
    "null",
    `{}`,
    `{"valley":"long_meadow","rings":[],"no`,
    bookmark("nowhere", now: 60),
    bookmark("long_meadow", now: -1),
    bookmark("long_meadow", now: 99999999999),
    bookmark("long_meadow", rings: [9223372036854775807], now: 60),
    bookmark("long_meadow", rings: [10, 20], now: 60),
    // These are the rings that win here, and a week that's over isn't brought back.
    bookmark("long_meadow", rings: [585, 1995, 3885], now: 4320),
  ] {
    store_week(tab, damaged)
    tab.visit("/")
    expect (damaged, read(tab, "#valleys"), is_waiting(tab))
      == (damaged, "2. The Long Meadow", true)
    open_grid(tab)
    expect read(tab, "#total") == "3 of 300"
  }

  tab.press("escape")
  start_week(tab)
  pause_at(tab, 120)
  tab.reload()
  expect read(tab, "#valleys, #time") == "2. The Long Meadow | 02:00"
}

test "a week plays on as ever when the browser won't keep it, and no older minute comes back" {
  set_time_limit(120s)
  tab = open_at_one()
  tab.set_storage_full(true)
  play_days(tab, three_steeples_win[..1])
  expect read(tab, "#day, .days .spread") == "Tuesday | 2h 19m apart"
  expect tab.count(css("[role=alert]")) == 0
  tab.reload()
  expect is_waiting(tab)
}
