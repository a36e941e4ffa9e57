// Two tabs of one browser, against a plain model of which week each shows and which is kept.
import json
import random
import test_tabs { BrowserTab, open_blank_tab, wait }
import ./playing { minute_shown, read, start_week }
import ./rules/levels { Level }
import ./rules/play { Bookmark }
import ./words { clock_time, day_names }

with test_tabs

type Move = start_or_pause | hurry | step | ring | switch_tabs | reload

type Stage = waiting | paused | running

// What a tab should show.
data Screen { level: Level, stage: Stage = :waiting, rings: List<Int> = [], now: Int = 0 }

data Browser { tabs: List<BrowserTab>, screens: List<Screen>, front: Int = 0, kept: Screen? = none }

fn now_in(tab: BrowserTab) -> Int {
  day = day_names.find(read(tab, "#day")) else panic("no day")
  day * 1440 + minute_shown(tab)
}

// The front tab's page has just loaded, at this valley's address.
fn Browser.arrive(edit self, level: Level) {
  @screens[@front] = match @kept {
    some(kept) if kept.level == level => Screen { ..kept, stage: :paused }
    else => Screen { level }
  }
}

fn Browser.play_on(edit self, stage: Stage) {
  @screens[@front].stage = stage
  @kept = @screens[@front]
}

fn Browser.stop(edit self) {
  if @screens[@front].stage == :running { @play_on(:paused) }
}

fn Browser.make(edit self, move: Move) {
  (tab, screen) = (@tabs[@front], @screens[@front])
  match move {
    :switch_tabs => {
      tab.hide()
      @stop()
      @front = 1 - @front
      @tabs[@front].show()
    }
    :reload => {
      tab.reload()
      @stop()
      @arrive(screen.level)
    }
    _ if screen.stage == :waiting => {
      start_week(tab)
      @play_on(:running)
    }
    :start_or_pause => {
      tab.press("p")
      @play_on(if screen.stage == :paused { :running } else { :paused })
    }
    :hurry => {
      tab.press("h")
      @play_on(:running)
    }
    :step => {
      tab.press("right")
      @screens[@front].now += 10
      @play_on(:paused)
    }
    :ring => if screen.rings.all(rung_at => rung_at / 1440 < screen.now / 1440) {
      tab.press("space")
      @screens[@front].rings.push(screen.now)
      @play_on(:running)
    }
  }
}

// How far a running week gets is tested elsewhere, so the model takes that from the page.
fn Browser.let_time_pass(edit self) {
  wait(500ms)
  if @screens[@front].stage != :running { return }
  now = now_in(@tabs[@front])
  expect now > @screens[@front].now
  @screens[@front].now = now
  @play_on(:running)
}

fn Browser.compare(self) {
  for i, tab in @tabs {
    screen = @screens[i]
    expect read(tab, "#valleys") == "{screen.level.number()}. {screen.level.title}"
    expect now_in(tab) == screen.now
    expect read(tab, ".rung") == screen.rings.map(clock_time).join(" | ")
    expect tab.is_visible("Start the week") == (screen.stage == :waiting)
    expect tab.is_visible("Resume") == (screen.stage == :paused)
  }

  stored = @tabs[0].stored(:local, "week")
  expect (stored is none) == (@kept is none)
  (some(text), some(kept)) = (stored, @kept) else return
  mark = json.decode<Bookmark>(text)
  expect (mark.valley, mark.rings) == (kept.level.name, kept.rings)
  expect 0 <= kept.now - mark.now <= (if kept.stage == :running { 9 } else { 0 })
}

fn try_moves(moves: [Move], second_level: Level) {
  screens: List<Screen> = [Screen { level: :three_steeples }, Screen { level: second_level }]
  tabs = screens.map(screen => {
    tab = open_blank_tab()
    tab.resize(390, 800)
    tab.set_frame_rate(4)
    tab.visit("/?valley={screen.level.number()}")
    tab
  })

  tabs[1].hide()
  var browser = Browser { tabs, screens }
  for move in moves {
    browser.make(move)
    browser.let_time_pass()
    browser.compare()
  }
}

// A test with parameters would run 200 times, which takes five minutes in Chromium.
test "only playing moves a clock or changes the kept week" {
  set_time_limit(5m)
  seed = each(0..8)
  var rng = random.new(u64(seed))
  moves = List.filled_by(50, _ => Move.all[rng.below(Move.all.size)])
  try_moves(moves, if seed % 2 == 0 { :three_steeples } else { :long_meadow })
}
