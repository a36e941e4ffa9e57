// "Show me how", from the page.
import test_tabs { BrowserTab, css, open_tab, wait }
import ./playing {
  finish_day, finish_week, minute_of, open_game, open_grid, pause_at, play_days, read, start_week,
  three_steeples_win, visit_valley, wait_until,
}

with test_tabs

// Wins Three Steeples a day over par.
fn win_on_thursday() -> BrowserTab {
  tab = open_game()
  start_week(tab)
  finish_day(tab)
  play_days(tab, three_steeples_win)
  tab
}

fn total_stars(tab: BrowserTab) -> Text {
  open_grid(tab)
  total = read(tab, "#total")
  tab.press("escape")
  total
}

test "after a lost week the way is shown, and it earns nothing until it's copied" {
  set_time_limit(4m)
  tab = open_game()
  expect read(tab, "#par") == "Par 3"
  start_week(tab)
  finish_week(tab)
  expect read(tab, "#spread") == "3h 17m" and not tab.is_visible("Watching")
  tab.click("Show me how")
  expect read(tab, "#day, #time, #rope") == "Monday | 00:00 | Will ring at 09:45"
  expect tab.is_visible("Watching")
  finish_week(tab)
  expect read(tab, "#day, #time, .rung") == "Wednesday | 24:00 | 09:45 | 06:45 | 03:45"
  expect read(tab, ".result p")
    == "That's how. Ringing at 09:45, 06:45, 03:45 brought the noons within 15m of each other in 3 days."
  expect read(tab, ".result button") == "Your turn" and tab.stored_keys(:local) == []
  expect total_stars(tab) == "0 of 300"

  shown = read(tab, ".days li, .village")
  tab.click("Your turn")
  expect read(tab, "#day, #time, .rung") == "Monday | 00:00" and not tab.is_visible("Watching")
  start_week(tab)
  play_days(tab, three_steeples_win)
  expect read(tab, ".days li, .village") == shown and read(tab, ".result .stars") == "★★★"
  expect read(tab, ".result button") == "Play again | Next valley"
  expect total_stars(tab) == "3 of 300"
}

test "watching a win in par doesn't better a slower one of the player's" {
  set_time_limit(4m)
  tab = win_on_thursday()
  expect read(tab, "#day, #spread, .result .stars") == "Thursday | 13m | ★★☆"
  tab.click("Show me how")
  finish_week(tab)
  tab.reload()
  visit_valley(tab, "Three Steeples")
  tab.click(css("#valleys"))
  expect read(tab, "#par, [aria-selected=true] .stars") == "Par 3 · Best 4 days | ★★☆"
}

// Every way in which a player could try to ring.
fn meddle(tab: BrowserTab) {
  for target in [css(".tower button"), css("#rope")] {
    expect tab.is_disabled(target)
    (button, page) = (tab.bounding_box(target), tab.bounding_box(css("main")))
    tab.point_at(css("main"), button.x - page.x + 20.0, button.y - page.y + 20.0)
    tab.pointer_down()
    tab.pointer_up()
    tab.press("space")
  }

  tab.press_in(css("#rope"), "enter")
}

test "a watched week is the same at any pace, and the bell, the tower and Space ring nothing" {
  set_time_limit(5m)
  pace = each("ordinary", "Hurry", "10 min")
  tab = win_on_thursday()
  tab.click("Show me how")
  for day in ["Monday", "Tuesday", "Wednesday"] {
    expect read(tab, "#day") == day
    meddle(tab)
    match pace {
      "Hurry" => finish_day(tab)
      "10 min" => {
        tab.click("10 min")
        meddle(tab)
        for _ in 1..144 { tab.press("right") }
        expect tab.is_visible(if day == "Wednesday" { "Your turn" } else { "Resume" })
      }
      else => wait(24100ms)
    }
  }

  expect read(tab, ".days li")
    == "Mon 09:45 2h 19m apart | Tue 06:45 55m apart | Wed 03:45 15m apart | Thu | Fri | Sat | Sun"
}

test "a watched week can be paused, and Start over or another valley ends it at once" {
  set_time_limit(4m)
  is_starting_over = each(true, false)
  tab = win_on_thursday()
  tab.click("Show me how")
  pause_at(tab, 600)
  wait(2s)
  expect read(tab, "#time, #rope") == "10:00 | Rung today at 09:45" and tab.is_visible("Watching")
  if is_starting_over { tab.click("Start over") } else { visit_valley(tab, "The Long Meadow") }
  expect read(tab, "#day, #time") == "Monday | 00:00" and not tab.is_visible("Watching")
  start_week(tab)
  wait_until(tab, 600)
  tab.click("Ring the bell")
  expect read(tab, ".rung") == "10:00"
}

test "valley 100 is the same in two browsers, and copying its way there earns three stars" {
  set_time_limit(8m)
  other = open_tab("/?valley=100", browser: "other")
  at_first = read(other, "#valleys, #par, .label, .hint")
  scenery = other.color_at(css("#scenery"), 300.0, 200.0)
  other.close()

  tab = open_game("/?valley=100")
  expect read(tab, "#par, #valleys") == "Par 6 | 100. High Noon"
  expect read(tab, "#valleys, #par, .label, .hint") == at_first
  expect tab.color_at(css("#scenery"), 300.0, 200.0) == scenery
  start_week(tab)
  finish_week(tab)
  tab.click("Show me how")
  finish_week(tab)
  (times, shown) = (tab.texts(css(".rung")), read(tab, ".days li, .village"))
  tab.click("Your turn")
  start_week(tab)
  play_days(tab, times.map(minute_of))
  expect read(tab, ".days li, .village") == shown
  expect read(tab, ".result .stars, .result button") == "★★★ | Play again"
}
