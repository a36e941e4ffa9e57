// Leaving a week and coming back to it, from the page.
import test_tabs { BrowserTab, css, open_blank_tab, open_tab, wait }
import ./playing {
  bookmark, finish_week, high_noon_win, is_waiting, minute_shown, open_at_one, open_game, open_grid,
  pause_at, pause_in_valley_42, play_days, read, run_to, says_kept, start_between_minutes,
  start_week, store_week, stored_week, three_steeples_win, visit_valley, wait_until, window_widths,
}

with test_tabs

test "a week that's paused comes back after a reload, and is won as it would have been" {
  set_time_limit(120s)
  tab = open_game()
  start_week(tab)
  play_days(tab, three_steeples_win[..1])
  pause_at(tab, 60)
  expect not says_kept(tab)
  tab.reload()
  expect read(tab, "#day, #time") == "Tuesday | 01:00" and says_kept(tab)
  expect read(tab, ".village") == "Alder noon 11:47 | Brook noon 12:05 | Cray noon 14:06"
  expect read(tab, ".days li") == "Mon 09:45 2h 19m apart | Tue | Wed | Thu | Fri | Sat | Sun"
  tab.click("Resume")
  expect not says_kept(tab)
  play_days(tab, three_steeples_win[1..])
  expect read(tab, "#day, #spread, .result .stars") == "Wednesday | 15m | ★★★"
}

test "a page that's closed, and opened with no number, brings back the week in its own valley" {
  set_time_limit(120s)
  pause_in_valley_42().close()
  wait(1m)
  tab = open_game()
  expect read(tab, "#valleys, #day, #time, #spread")
    == "42. Long Shadows | Wednesday | 12:00 | 9h 58m"
  expect read(tab, ".days li")
    == "Mon silent 16h 14m apart | Tue silent 12h 09m apart | Wed | Thu | Fri | Sat | Sun"
  expect tab.is_visible("Resume") and tab.address() == "/"
}

test "another valley's address leaves the kept week alone until a new one is started" {
  set_time_limit(120s)
  tab = pause_in_valley_42()
  tab.visit("/?valley=6")
  expect read(tab, "#valleys") == "6. The Night Bell" and is_waiting(tab)
  tab.visit("/?valley=42")
  expect read(tab, "#day, #time") == "Wednesday | 12:00"
  tab.visit("/?valley=6")
  start_week(tab)
  tab.visit("/?valley=42")
  expect read(tab, "#valleys") == "42. Long Shadows" and is_waiting(tab)
}

test "a running week comes back paused and stays so, and Start over forgets it" {
  set_time_limit(120s)
  tab = open_game()
  start_week(tab)
  wait_until(tab, 180)
  tab.reload()
  minute = minute_shown(tab)
  expect 170 <= minute <= 180 and tab.is_visible("Resume")
  wait(30s)
  expect read(tab, "#day") == "Monday" and minute_shown(tab) == minute and says_kept(tab)
  tab.click("Start over")
  expect is_waiting(tab)
  tab.reload()
  expect is_waiting(tab)
}

test "a six-day week comes back on its last day, and its win forgets it" {
  set_time_limit(4m)
  tab = open_game("/?valley=100")
  start_week(tab)
  play_days(tab, high_noon_win[..5])
  pause_at(tab, 360)
  tab.reload()
  expect read(tab, "#day, #time, #spread") == "Saturday | 06:00 | 1h 01m"
  tab.click("Resume")
  play_days(tab, high_noon_win[5..])
  expect read(tab, "#spread, .result .stars") == "16m | ★★★"
  expect tab.stored_keys(:local) == ["records"]
  tab.reload()
  expect read(tab, "#par, #valleys") == "Par 6 · Best 6 days | 100. High Noon" and is_waiting(tab)
}

test "a damaged week is passed over, and costs no stars" {
  set_time_limit(4m)
  tab = open_game()
  start_week(tab)
  play_days(tab, three_steeples_win)
  tab.click("Next valley")
  start_week(tab)
  pause_at(tab, 60)
  expect stored_week(tab) == bookmark("long_meadow", now: 60)
  for damaged in [
    "nonsense",
    "",
    "null",
    `{}`,
    `{"valley":"long_meadow","rings":[],"no`,
    bookmark("nowhere", now: 60),
    bookmark("long_meadow", now: -1),
    bookmark("long_meadow", now: 99999999999),
    bookmark("long_meadow", rings: [9223372036854775807], now: 60),
    bookmark("long_meadow", rings: [10, 20], now: 60),
    // These are the rings that win here, and a week that's over isn't brought back.
    bookmark("long_meadow", rings: [585, 1995, 3885], now: 4320),
  ] {
    store_week(tab, damaged)
    tab.visit("/")
    expect (damaged, read(tab, "#valleys"), is_waiting(tab))
      == (damaged, "2. The Long Meadow", true)
    open_grid(tab)
    expect read(tab, "#total") == "3 of 300"
  }

  tab.press("escape")
  start_week(tab)
  pause_at(tab, 120)
  tab.reload()
  expect read(tab, "#valleys, #time") == "2. The Long Meadow | 02:00"
}

test "however a week is paused, it comes back at that very minute" {
  set_time_limit(120s)
  tab = open_game()
  start_between_minutes(tab)
  run_to(tab, 67)
  way = each("Pause", "How to play", css("#valleys"), "10 min")
  tab.click(way)
  tab.reload()
  expect read(tab, "#time") == if way == "10 min" { "01:17" } else { "01:07" }
}

test "a running week comes back under ten minutes earlier, and never before its ring" {
  set_time_limit(120s)
  (minute, earliest) = each((67, 67), (69, 67), (79, 70), (1441, 1440))
  tab = open_game()
  start_between_minutes(tab)
  run_to(tab, 67)
  tab.click("Ring the bell")
  run_to(tab, minute)
  tab.reload()
  expect earliest % 1440 <= minute_shown(tab) <= minute % 1440
  expect read(tab, ".rung") == "01:07" and tab.is_disabled(css("#rope")) == (minute < 1440)
}

test "choosing another valley forgets the week, and so does losing it" {
  set_time_limit(120s)
  tab = open_at_one()
  if each(true, false) { visit_valley(tab, "All Hours") } else { finish_week(tab) }
  expect tab.stored_keys(:local) == []
  tab.visit("/")
  expect read(tab, "#valleys") == "1. Three Steeples" and is_waiting(tab)
}

test "nothing that's done before a new week starts touches the kept one" {
  set_time_limit(120s)
  tab = open_at_one()
  tab.click("Pause")
  tab.visit(each("/?valley=6", "/?valley=abc"))
  expect is_waiting(tab)
  tab.click("Start over")
  for title in ["All Hours", "The Long Meadow", "Seven Bells"] {
    visit_valley(tab, title)
    expect is_waiting(tab)
  }

  tab.visit("/")
  expect read(tab, "#valleys, #time") == "1. Three Steeples | 01:00"
}

test "a week plays on as ever when the browser won't keep it, and no older minute comes back" {
  set_time_limit(120s)
  tab = open_at_one()
  tab.set_storage_full(true)
  play_days(tab, three_steeples_win[..1])
  expect read(tab, "#day, .days .spread") == "Tuesday | 2h 19m apart"
  expect tab.count(css("[role=alert]")) == 0
  tab.reload()
  expect is_waiting(tab)
}

test "with two tabs, the week that was played last is kept, and neither follows the other" {
  set_time_limit(120s)
  first = open_at_one()
  second = open_game("/?valley=6")
  start_week(second)
  wait_until(second, 60)
  first.click("Pause")
  pause_at(second, 240)
  expect read(first, "#valleys") == "1. Three Steeples" and minute_shown(first) < 180

  // The first tab's week isn't the kept one, so looking at it or giving it up changes nothing.
  first.click("How to play")
  first.press("escape")
  first.click("Start over")
  expect read(open_tab("/"), "#valleys, #time") == "6. The Night Bell | 04:00"
}

test "a waiting tab doesn't notice a later week, and starting there replaces it unannounced" {
  set_time_limit(120s)
  first = open_game("/?valley=42")
  second = pause_in_valley_42()
  second.reload()
  expect is_waiting(first)
  start_week(first)
  pause_at(first, 60)
  expect read(second, "#day, #time, #spread") == "Wednesday | 12:00 | 9h 58m"
  expect says_kept(second)
  second.reload()
  expect read(second, "#day, #time") == "Monday | 01:00"
}

test "giving up an old week spares the one that another tab has played on to" {
  set_time_limit(4m)
  firsts = List.filled_by(2, _ => open_blank_tab())
  second = open_game("/?valley=100")
  start_week(second)
  pause_at(second, 60)
  for tab in firsts {
    tab.set_frame_rate(4)
    tab.visit("/")
    expect read(tab, "#valleys, #day, #time") == "100. High Noon | Monday | 01:00"
    tab.hide()
  }

  second.click("Resume")
  play_days(second, high_noon_win[..5])
  pause_at(second, 360)
  for i, first in firsts {
    first.show()
    if i == 0 { first.click("Start over") } else { visit_valley(first, "Three Dales") }
    expect is_waiting(first)
    second.reload()
    expect read(second, "#day, #time") == "Saturday | 06:00"
  }

  second.click("Start over")
  second.reload()
  expect read(second, "#valleys") == "100. High Noon" and is_waiting(second)
}

test "giving up a week spares another tab's, even one that's at the same minute of the same valley" {
  set_time_limit(120s)
  first = open_at_one()
  first.click("Pause")
  second = open_game()
  second.click("Start over")
  start_week(second)
  pause_at(second, 60)
  first.click("Start over")
  second.reload()
  expect read(second, "#time") == "01:00" and says_kept(second)
}

test "a week's last step doesn't forget the one that another tab has started since" {
  set_time_limit(120s)
  first = open_blank_tab()
  store_week(first, bookmark("three_steeples", now: 10075))
  first.visit("/")
  second = open_game()
  second.click("Start over")
  start_week(second)
  pause_at(second, 60)
  first.click("10 min")
  expect first.is_visible("Try again")
  second.reload()
  expect read(second, "#day, #time") == "Monday | 01:00"
}

test "watching keeps nothing, and leaves another tab's week alone" {
  set_time_limit(4m)
  tab = open_game()
  start_week(tab)
  finish_week(tab)
  others = bookmark("three_steeples", rings: [30], now: 60)
  store_week(tab, others)
  tab.click("Show me how")
  pause_at(tab, 600)
  expect stored_week(tab) == others
  if each(true, false) { tab.click("Start over") } else { finish_week(tab) }
  expect stored_week(tab) == others
}

test "the message goes for good however the clock moves again, and not for the help" {
  set_time_limit(120s)
  tab = open_at_one()
  tab.reload()
  tab.click("How to play")
  tab.press("escape")
  expect says_kept(tab)
  tab.press(each("p", "right", "h", "space"))
  wait(1s)
  tab.click("How to play")
  tab.press("escape")
  expect minute_shown(tab) > 60 and not says_kept(tab)
}

test "the message covers nothing, and no button moves when it goes, at any width" {
  set_time_limit(4m)
  tab = open_at_one()
  tab.reload()
  layouts = [true, false].map(is_shown => {
    if not is_shown { tab.click("10 min") }
    window_widths.map(width => {
      tab.resize(width, 800)
      if is_shown {
        pill = tab.bounding_box(css(".welcome"))
        others = tab.bounding_boxes(css("button, .map, .readings div"))
        expect (width, others.any(it => it.overlaps(pill))) == (width, false)
      }

      top = tab.bounding_box(css(".page")).y
      tab.bounding_boxes(css(".belfry button")).map(it => it.y - top)
    })
  })

  expect layouts[0] == layouts[1]
}

test "a week that's started at an address that names no valley comes back after a reload" {
  set_time_limit(120s)
  tab = open_game("/?valley=abc")
  start_week(tab)
  pause_at(tab, 60)
  tab.reload()
  expect read(tab, "#time") == "01:00" and tab.address() == "/?valley=1"
}
