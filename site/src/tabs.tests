// The kept week when a browser has two tabs: first case by case, and then against a model.
import json
import random
import test_tabs { BrowserTab, open_blank_tab, open_tab, wait }
import ./playing {
  bookmark, finish_week, high_noon_win, is_waiting, minute_shown, open_at_one, open_game, pause_at,
  pause_in_valley_42, play_days, read, says_kept, start_week, store_week, stored_week,
  three_steeples_win, visit_valley, wait_until,
}
import ./rules/levels { Level }
import ./rules/play { Bookmark }
import ./words { clock_time, day_names }

with test_tabs

test "with two tabs, the week that was played last is kept, and neither follows the other" {
  set_time_limit(120s)
  first = open_at_one()
  second = open_game("/?valley=6")
  start_week(second)
  wait_until(second, 60)
  first.click("Pause")
  pause_at(second, 240)
  expect read(first, "#valleys") == "1. Three Steeples" and minute_shown(first) < 180

  // The first tab's week isn't the kept one, so looking at it or giving it up changes nothing.
  first.click("How to play")
  first.press("escape")
  first.click("Start over")
  expect read(open_tab("/"), "#valleys, #time") == "6. The Night Bell | 04:00"
}

test "a waiting tab doesn't notice a later week, and starting there replaces it unannounced" {
  set_time_limit(120s)
  first = open_game("/?valley=42")
  second = pause_in_valley_42()
  second.reload()
  expect is_waiting(first)
  start_week(first)
  pause_at(first, 60)
  expect read(second, "#day, #time, #spread") == "Wednesday | 12:00 | 9h 58m"
  expect says_kept(second)
  second.reload()
  expect read(second, "#day, #time") == "Monday | 01:00"
}

test "a tab that was left running comes into view paused, and spares a later week" {
  set_time_limit(4m)
  first = open_game("/?valley=100")
  start_week(first)
  wait_until(first, 60)
  first.hide()
  second = open_game()
  second.click("Resume")
  play_days(second, high_noon_win[..5])
  pause_at(second, 360)
  second.close()
  first.show()
  wait(30s)
  expect read(first, "#day, #time") == "Monday | 01:00" and first.is_visible("Resume")
  first.reload()
  expect read(first, "#day, #time, #spread") == "Saturday | 06:00 | 1h 01m"
  first.click("Resume")
  play_days(first, high_noon_win[5..])
  expect read(first, "#spread, .result .stars") == "16m | ★★★"
}

test "giving up an old week spares the one that another tab has played on to" {
  set_time_limit(4m)
  firsts = List.filled_by(2, _ => open_blank_tab())
  second = open_game("/?valley=100")
  start_week(second)
  pause_at(second, 60)
  for tab in firsts {
    tab.set_frame_rate(4)
    tab.visit("/")
    expect read(tab, "#valleys, #day, #time") == "100. High Noon | Monday | 01:00"
    tab.hide()
  }

  second.click("Resume")
  play_days(second, high_noon_win[..5])
  pause_at(second, 360)
  for i, first in firsts {
    first.show()
    if i == 0 { first.click("Start over") } else { visit_valley(first, "Three Dales") }
    expect is_waiting(first)
    second.reload()
    expect read(second, "#day, #time") == "Saturday | 06:00"
  }

  second.click("Start over")
  second.reload()
  expect read(second, "#valleys") == "100. High Noon" and is_waiting(second)
}

test "giving up a week spares another tab's, even one that's at the same minute of the same valley" {
  set_time_limit(120s)
  first = open_at_one()
  first.click("Pause")
  second = open_game()
  second.click("Start over")
  start_week(second)
  pause_at(second, 60)
  first.click("Start over")
  second.reload()
  expect read(second, "#time") == "01:00" and says_kept(second)
}

test "a week's last step doesn't forget the one that another tab has started since" {
  set_time_limit(120s)
  first = open_blank_tab()
  store_week(first, bookmark("three_steeples", now: 10075))
  first.visit("/")
  second = open_game()
  second.click("Start over")
  start_week(second)
  pause_at(second, 60)
  first.click("10 min")
  expect first.is_visible("Try again")
  second.reload()
  expect read(second, "#day, #time") == "Monday | 01:00"
}

test "watching keeps nothing, and leaves another tab's week alone" {
  set_time_limit(4m)
  tab = open_game()
  start_week(tab)
  finish_week(tab)
  others = bookmark("three_steeples", rings: [30], now: 60)
  store_week(tab, others)
  tab.click("Show me how")
  pause_at(tab, 600)
  expect stored_week(tab) == others
  if each(true, false) { tab.click("Start over") } else { finish_week(tab) }
  expect stored_week(tab) == others
}

test "every other way to a new week begins afresh, though one is kept in its valley" {
  set_time_limit(4m)
  others = bookmark("three_steeples", rings: [30], now: 60)
  tab = open_game()
  for button in ["Start over", "Play again", "Try again", "Show me how", "Your turn"] {
    if button is "Play again" | "Try again" | "Show me how" { start_week(tab) }
    if button == "Play again" { play_days(tab, three_steeples_win) }
    if button != "Start over" { finish_week(tab) }
    store_week(tab, others)
    tab.click(button)
    expect (button, read(tab, "#day, #time, .rung")) == (button, "Monday | 00:00")
    expect not says_kept(tab) and stored_week(tab) == others
  }
}

test "choosing the valley that's open doesn't take up another tab's week there" {
  tab = open_at_one()
  tab.click("Pause")
  store_week(tab, bookmark("three_steeples", rings: [30], now: 600))
  visit_valley(tab, "Three Steeples")
  expect read(tab, "#time, .rung") == "01:00" and not says_kept(tab)
}

// The rest is a plain model of which week each tab shows and which is kept.

type Move =
  | start_or_pause
  | hurry
  | step
  | ring
  | switch_tabs
  | reload
  | leave
  | back
  | choose
  | start_over

type Stage = waiting | paused | running

// What a tab should show.
data Screen {
  level: Level,
  stage: Stage = :waiting,
  rings: List<Int> = [],
  now: Int = 0,
  says_kept: Bool = false,
  has_other_played: Bool = false,
}

data Browser {
  tabs: List<BrowserTab>,
  screens: List<Screen>,
  histories: List<List<Screen>> = [[], []],
  front: Int = 0,
  kept: Screen? = none,
}

fn now_in(tab: BrowserTab) -> Int {
  day = day_names.find(read(tab, "#day")) else panic("no day")
  day * 1440 + minute_shown(tab)
}

// The front tab has just come to this valley, by whatever way.
fn Browser.arrive(edit self, level: Level) {
  @screens[@front] = match @kept {
    some(kept) if kept.level == level => Screen { ..kept, stage: :paused, says_kept: true }
    else => Screen { level }
  }
}

fn Browser.play_on(edit self, stage: Stage) {
  @screens[@front].stage = stage
  @screens[@front].says_kept = false
  @screens[@front].has_other_played = false
  @screens[1 - @front].has_other_played = true
  @kept = @screens[@front]
}

fn Browser.stop(edit self) {
  if @screens[@front].stage == :running { @play_on(:paused) }
}

fn Browser.give_up(edit self) {
  screen = @screens[@front]
  if screen.stage == :waiting or screen.has_other_played { return }
  if @kept?.level == screen.level { @kept = none }
}

// The browser may have held on to the page or loaded it again, so one with no kept week may wait.
fn Browser.return_to(edit self, left: Screen) {
  is_waiting = @tabs[@front].is_visible("Start the week")
  if left.stage != :waiting and @kept?.level == left.level {
    @arrive(left.level)
  } else if is_waiting {
    @screens[@front] = Screen { level: left.level }
  } else if left.stage == :waiting {
    @arrive(left.level)
  } else {
    @screens[@front] = Screen { ..left, says_kept: false }
  }
}

fn Browser.make(edit self, move: Move, destination: Level) {
  (tab, screen) = (@tabs[@front], @screens[@front])
  match move {
    :switch_tabs => {
      tab.hide()
      @stop()
      @front = 1 - @front
      @tabs[@front].show()
    }
    :reload => {
      tab.reload()
      @stop()
      @arrive(screen.level)
    }
    :leave => {
      // Going to the very same address would add nothing to the history.
      tab.visit("/?valley={destination.number()}&page={@histories[@front].size}")
      @stop()
      @histories[@front].push(@screens[@front])
      @arrive(destination)
    }
    :back => if @histories[@front].pop() is some(left) {
      tab.back()
      @stop()
      @return_to(left)
    }
    :choose => {
      visit_valley(tab, destination.title)
      @stop()
      if destination == screen.level { return }
      @give_up()
      @arrive(destination)
    }
    :start_over => {
      tab.click("Start over")
      @give_up()
      @screens[@front] = Screen { level: screen.level }
    }
    _ if screen.stage == :waiting => {
      start_week(tab)
      @play_on(:running)
    }
    :start_or_pause => {
      tab.press("p")
      @play_on(if screen.stage == :paused { :running } else { :paused })
    }
    :hurry => {
      tab.press("h")
      @play_on(:running)
    }
    :step => {
      tab.press("right")
      @screens[@front].now += 10
      @play_on(:paused)
    }
    :ring => if screen.rings.all(rung_at => rung_at / 1440 < screen.now / 1440) {
      tab.press("space")
      @screens[@front].rings.push(screen.now)
      @play_on(:running)
    }
  }
}

// How far a running week gets is tested elsewhere, so the model takes that from the page.
fn Browser.let_time_pass(edit self) {
  wait(500ms)
  if @screens[@front].stage != :running { return }
  now = now_in(@tabs[@front])
  expect now > @screens[@front].now
  @screens[@front].now = now
  @play_on(:running)
}

fn Browser.compare(self) {
  for i, tab in @tabs {
    screen = @screens[i]
    expect read(tab, "#valleys") == "{screen.level.number()}. {screen.level.title}"
    expect now_in(tab) == screen.now
    expect read(tab, ".rung") == screen.rings.map(clock_time).join(" | ")
    expect tab.is_visible("Start the week") == (screen.stage == :waiting)
    expect tab.is_visible("Resume") == (screen.stage == :paused)
    expect says_kept(tab) == screen.says_kept
  }

  stored = stored_week(@tabs[0])
  expect (stored is none) == (@kept is none)
  (some(text), some(kept)) = (stored, @kept) else return
  mark = json.decode<Bookmark>(text)
  expect (mark.valley, mark.rings) == (kept.level.name, kept.rings)
  expect 0 <= kept.now - mark.now <= (if kept.stage == :running { 9 } else { 0 })
}

// With only two valleys, the tabs and the kept week are often in the same one.
const valleys: List<Level> = [:three_steeples, :long_meadow]

// A test with parameters would run 200 times, which takes five minutes in Chromium. Seed 17 goes
// Back from a running week and then gives it up, which the others happen not to.
test "only playing moves a clock or replaces the kept week, and only giving it up forgets it" {
  set_time_limit(5m)
  var rng = random.new(u64(each(0, 1, 2, 3, 4, 5, 6, 7, 17)))
  screens = List.filled_by(2, _ => Screen { level: valleys[rng.below(2)] })
  tabs = screens.map(screen => {
    tab = open_blank_tab()
    tab.resize(390, 800)
    tab.set_frame_rate(4)
    tab.visit("/?valley={screen.level.number()}")
    tab
  })

  tabs[1].hide()
  var browser = Browser { tabs, screens }
  for _ in 0..50 {
    browser.make(Move.all[rng.below(Move.all.size)], valleys[rng.below(2)])
    browser.let_time_pass()
    browser.compare()
  }
}
