// Two tabs of one browser, against a plain model of which week each shows and which is kept.
import json
import random
import test_tabs { BrowserTab, open_blank_tab, wait }
import ./playing { minute_shown, read, says_kept, start_week, stored_week, visit_valley }
import ./rules/levels { Level }
import ./rules/play { Bookmark }
import ./words { clock_time, day_names }

with test_tabs

type Move =
  | start_or_pause
  | hurry
  | step
  | ring
  | switch_tabs
  | reload
  | leave
  | back
  | choose
  | start_over

type Stage = waiting | paused | running

// What a tab should show.
data Screen {
  level: Level,
  stage: Stage = :waiting,
  rings: List<Int> = [],
  now: Int = 0,
  says_kept: Bool = false,
  has_other_played: Bool = false,
}

data Browser {
  tabs: List<BrowserTab>,
  screens: List<Screen>,
  histories: List<List<Screen>> = [[], []],
  front: Int = 0,
  kept: Screen? = none,
}

fn now_in(tab: BrowserTab) -> Int {
  day = day_names.find(read(tab, "#day")) else panic("no day")
  day * 1440 + minute_shown(tab)
}

// The front tab has just come to this valley, by whatever way.
fn Browser.arrive(edit self, level: Level) {
  @screens[@front] = match @kept {
    some(kept) if kept.level == level => Screen { ..kept, stage: :paused, says_kept: true }
    else => Screen { level }
  }
}

fn Browser.play_on(edit self, stage: Stage) {
  @screens[@front].stage = stage
  @screens[@front].says_kept = false
  @screens[@front].has_other_played = false
  @screens[1 - @front].has_other_played = true
  @kept = @screens[@front]
}

fn Browser.stop(edit self) {
  if @screens[@front].stage == :running { @play_on(:paused) }
}

fn Browser.give_up(edit self) {
  screen = @screens[@front]
  if screen.stage == :waiting or screen.has_other_played { return }
  if @kept?.level == screen.level { @kept = none }
}

// The browser may have held on to the page or loaded it again, so one with no kept week may wait.
fn Browser.return_to(edit self, left: Screen) {
  is_waiting = @tabs[@front].is_visible("Start the week")
  if left.stage != :waiting and @kept?.level == left.level {
    @arrive(left.level)
  } else if is_waiting {
    @screens[@front] = Screen { level: left.level }
  } else if left.stage == :waiting {
    @arrive(left.level)
  } else {
    @screens[@front] = Screen { ..left, says_kept: false }
  }
}

fn Browser.make(edit self, move: Move, destination: Level) {
  (tab, screen) = (@tabs[@front], @screens[@front])
  match move {
    :switch_tabs => {
      tab.hide()
      @stop()
      @front = 1 - @front
      @tabs[@front].show()
    }
    :reload => {
      tab.reload()
      @stop()
      @arrive(screen.level)
    }
    :leave => {
      // Going to the very same address would add nothing to the history.
      tab.visit("/?valley={destination.number()}&page={@histories[@front].size}")
      @stop()
      @histories[@front].push(@screens[@front])
      @arrive(destination)
    }
    :back => if @histories[@front].pop() is some(left) {
      tab.back()
      @stop()
      @return_to(left)
    }
    :choose => {
      visit_valley(tab, destination.title)
      @stop()
      if destination == screen.level { return }
      @give_up()
      @arrive(destination)
    }
    :start_over => {
      tab.click("Start over")
      @give_up()
      @screens[@front] = Screen { level: screen.level }
    }
    _ if screen.stage == :waiting => {
      start_week(tab)
      @play_on(:running)
    }
    :start_or_pause => {
      tab.press("p")
      @play_on(if screen.stage == :paused { :running } else { :paused })
    }
    :hurry => {
      tab.press("h")
      @play_on(:running)
    }
    :step => {
      tab.press("right")
      @screens[@front].now += 10
      @play_on(:paused)
    }
    :ring => if screen.rings.all(rung_at => rung_at / 1440 < screen.now / 1440) {
      tab.press("space")
      @screens[@front].rings.push(screen.now)
      @play_on(:running)
    }
  }
}

// How far a running week gets is tested elsewhere, so the model takes that from the page.
fn Browser.let_time_pass(edit self) {
  wait(500ms)
  if @screens[@front].stage != :running { return }
  now = now_in(@tabs[@front])
  expect now > @screens[@front].now
  @screens[@front].now = now
  @play_on(:running)
}

fn Browser.compare(self) {
  for i, tab in @tabs {
    screen = @screens[i]
    expect read(tab, "#valleys") == "{screen.level.number()}. {screen.level.title}"
    expect now_in(tab) == screen.now
    expect read(tab, ".rung") == screen.rings.map(clock_time).join(" | ")
    expect tab.is_visible("Start the week") == (screen.stage == :waiting)
    expect tab.is_visible("Resume") == (screen.stage == :paused)
    expect says_kept(tab) == screen.says_kept
  }

  stored = stored_week(@tabs[0])
  expect (stored is none) == (@kept is none)
  (some(text), some(kept)) = (stored, @kept) else return
  mark = json.decode<Bookmark>(text)
  expect (mark.valley, mark.rings) == (kept.level.name, kept.rings)
  expect 0 <= kept.now - mark.now <= (if kept.stage == :running { 9 } else { 0 })
}

// With only two valleys, the tabs and the kept week are often in the same one.
const valleys: List<Level> = [:three_steeples, :long_meadow]

// A test with parameters would run 200 times, which takes five minutes in Chromium. Seed 17 goes
// Back from a running week and then gives it up, which the others happen not to.
test "only playing moves a clock or replaces the kept week, and only giving it up forgets it" {
  set_time_limit(5m)
  var rng = random.new(u64(each(0, 1, 2, 3, 4, 5, 6, 7, 17)))
  screens = List.filled_by(2, _ => Screen { level: valleys[rng.below(2)] })
  tabs = screens.map(screen => {
    tab = open_blank_tab()
    tab.resize(390, 800)
    tab.set_frame_rate(4)
    tab.visit("/?valley={screen.level.number()}")
    tab
  })

  tabs[1].hide()
  var browser = Browser { tabs, screens }
  for _ in 0..50 {
    browser.make(Move.all[rng.below(Move.all.size)], valleys[rng.below(2)])
    browser.let_time_pass()
    browser.compare()
  }
}
