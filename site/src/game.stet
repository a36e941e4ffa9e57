// The week that's being played, and how fast its time passes.
import browser
import ./address
import ./chimes
import ./kept
import ./paint/festival
import ./records
import ./rules/forecast
import ./rules/levels { Level }
import ./session

// An hour passes in a second.
const minutes_per_ms = 0.06
const hurry_factor = 6.0
const minutes_per_step = 10

// A running week is kept this often. It divides a day, so that every midnight is kept.
const minutes_per_save = 10

// A device may stall or sleep between frames, and the player shouldn't lose the day to that.
const longest_frame_ms = 250.0

pub type Pace = waiting | running | hurrying | paused

pub var pace = if kept.brought_back is none { Pace.waiting } else { Pace.paused }

// Whether the week was brought back, and its clock hasn't moved since.
pub var is_just_back = kept.brought_back is not none

// How long the valley has been celebrating, in the game's minutes.
pub var festival_minutes = 0

pub live level = session.play.level
pub live current = session.play.week
pub live is_over = session.play.week.outcome != :undecided
pub live is_under_way = @pace != :waiting and not @is_over
pub live is_watching = session.play.is_watched
pub live can_ring = @is_under_way and session.play.can_ring()
pub live ahead = forecast.of(@current)

pub fn visit(chosen: Level, is_watched: Bool = false) {
  claim @level == chosen and @current.now == 0 and @current.peals.is_empty() and @pace == :waiting
  claim @is_watching == is_watched

  // A page that's still waiting to start leaves the kept week alone.
  if @is_under_way { forget_week() }
  address.show(chosen)
  session.begin(chosen, is_watched)
  @pace = :waiting
  @is_just_back = false
  @festival_minutes = 0
}

// Goes to another valley, as its address would.
pub fn go_to(chosen: Level) {
  visit(chosen)
  come_back()
}

// Brings back the kept week, paused, if it's in the valley that's open.
fn come_back() {
  @is_just_back = session.resume(@level)
  if @is_just_back { @pace = :paused }
}

pub fn start_or_pause() {
  if @is_over { return }
  chimes.wake()
  @pace = if @pace is :waiting | :paused { :running } else { :paused }
  keep_week()
}

pub fn pause() {
  claim identical(session.play, old session.play)

  // A tab that's already paused has nothing new to keep, and another may have played on since.
  if not @is_under_way or @pace == :paused { return }
  @pace = :paused
  keep_week()
}

pub fn toggle_hurry() {
  claim identical(session.play, old session.play)

  if @is_under_way {
    @pace = if @pace == :hurrying { :running } else { :hurrying }
  }
}

// Stops the clock, and moves it on a little, for a player who wants to aim with care.
pub fn step() {
  if not @is_under_way { return }
  @pace = :paused
  for _ in 0..minutes_per_step { pass_minute() }
  keep_week()
}

pub fn ring() {
  if not @is_under_way or not session.ring() { return }
  keep_week()
  chimes.strike(:tower)
  if @pace == :paused { @pace = :running }
}

fn pass_minute() {
  if @is_over { return }
  @is_just_back = false

  // Reading `current` here would copy the week once a minute, and not just once a frame.
  rung_before = session.play.week.peals.size
  session.tick()
  if @is_over {
    forget_week()
  } else if session.play.week.now % minutes_per_save == 0 {
    keep_week()
  }

  if session.play.week.outcome == :together and not session.play.is_watched {
    records.add_win(session.play)
  }

  for peal in session.play.week.peals[rung_before..] { chimes.strike(peal.bell) }

  // Hurrying ends at midnight, so that it never costs the next day's ring.
  if @pace == :hurrying and session.play.week.time() == 0 { @pace = :running }
}

fn keep_week() {
  if not @is_over and not session.play.is_watched { kept.save(session.play) }
}

fn forget_week() {
  if not session.play.is_watched { kept.forget() }
}

task keep_time {
  run while @is_under_way and @pace != :paused

  var last_frame = await Window.next_frame()
  var minutes_due = 0.0
  loop {
    frame = await Window.next_frame()
    pace_then = @pace
    speed = minutes_per_ms * (if pace_then == :hurrying { hurry_factor } else { 1.0 })
    minutes_due += min(frame - last_frame, longest_frame_ms) * speed
    last_frame = frame
    while minutes_due >= 1.0 {
      pass_minute()
      minutes_due = if @pace == pace_then { minutes_due - 1.0 } else { 0.0 }
    }
  }
}

// This listens, since a task that waited might not wake until the page was back in view.
task follow_the_page {
  document.on_visibilitychange(_ => if document.hidden { pause() })
  window.on_pagehide(_ => pause())

  // The next page may read the kept week before this one is hidden, so its last save comes first.
  window.on_beforeunload(_ => pause())

  // Back and Forward may show the page as it was left, though another has played on since.
  window.on_pageshow(event => if event.persisted and @is_under_way and not @is_watching {
    come_back()
  })
}

task celebrate {
  run while @current.outcome == :together

  for minute in festival.strokes {
    seconds_from_now = F64(minute) / minutes_per_ms / 1000.0
    for i in 0..@current.noons.size { chimes.strike(:village(i), seconds_from_now) }
  }

  first_frame = await Window.next_frame()
  while @festival_minutes < festival.length {
    frame = await Window.next_frame()
    @festival_minutes = ((frame - first_frame) * minutes_per_ms).to_int_clamped(0, festival.length)
  }
}
