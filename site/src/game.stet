// The week that's being played: the player's moves, and the passing of its minutes.
import browser
import ./address
import ./chimes
import ./kept
import ./pace
import ./records
import ./rules/forecast
import ./rules/levels { Level }
import ./session

const minutes_per_step = 10

// A running week is kept this often. It divides a day, so that every midnight is kept.
const minutes_per_save = 10

// Whether the week was brought back, and its clock hasn't moved since.
pub var is_just_back = kept.brought_back is not none

pub live level = session.play.level
pub live current = session.play.week
pub live is_over = session.play.week.outcome != :undecided
pub live is_watching = session.play.is_watched
pub live can_ring = pace.is_under_way and session.play.can_ring()
pub live ahead = forecast.of(@current)

pub fn visit(chosen: Level, is_watched: Bool = false) {
  claim @level == chosen
    and @current.now == 0
    and @current.peals.is_empty()
    and pace.state == :waiting
  claim @is_watching == is_watched

  // A page that's still waiting to start leaves the kept week alone.
  if pace.is_under_way { forget_week() }
  address.show(chosen)
  session.begin(chosen, is_watched)
  pace.wait_to_start()
  @is_just_back = false
}

// Goes to another valley, as its address would.
pub fn go_to(chosen: Level) {
  visit(chosen)
  come_back()
}

// Brings back the kept week, paused, if it's in the valley that's open.
fn come_back() {
  @is_just_back = session.resume(@level)
  if @is_just_back { pace.pause() }
}

pub fn start_or_pause() {
  if @is_over { return }
  chimes.wake()
  if pace.is_moving { pace.pause() } else { pace.run() }
  keep_week()
}

pub fn pause() {
  claim identical(session.play, old session.play)

  // A tab that's already paused has nothing new to keep, and another may have played on since.
  if not pace.is_moving { return }
  pace.pause()
  keep_week()
}

pub fn toggle_hurry() {
  claim identical(session.play, old session.play)

  if pace.is_under_way { pace.toggle_hurry() }
}

// Stops the clock, and moves it on a little, for a player who wants to aim with care.
pub fn step() {
  if not pace.is_under_way { return }
  pace.pause()
  for _ in 0..minutes_per_step { pass_minute() }
  keep_week()
}

pub fn ring() {
  if not pace.is_under_way or not session.ring() { return }
  keep_week()
  chimes.strike(:tower)
  pace.run()
}

fn pass_minute() {
  if @is_over { return }
  @is_just_back = false

  // Reading `current` here would copy the week once a minute, and not just once a frame.
  rung_before = session.play.week.peals.size
  session.tick()
  if @is_over {
    forget_week()
  } else if session.play.week.now % minutes_per_save == 0 {
    keep_week()
  }

  if session.play.week.outcome == :together and not session.play.is_watched {
    records.add_win(session.play)
  }

  for peal in session.play.week.peals[rung_before..] { chimes.strike(peal.bell) }
  pace.after_minute()
}

fn keep_week() {
  if not @is_over and not session.play.is_watched { kept.save(session.play) }
}

fn forget_week() {
  if not session.play.is_watched { kept.forget() }
}

task keep_time {
  run while pace.is_moving

  var last_frame = await Window.next_frame()
  var minutes_due = 0.0
  loop {
    frame = await Window.next_frame()
    pace_then = pace.state
    minutes_due += pace.minutes_in(frame - last_frame)
    last_frame = frame
    while minutes_due >= 1.0 {
      pass_minute()
      minutes_due = if pace.state == pace_then { minutes_due - 1.0 } else { 0.0 }
    }
  }
}

// This listens, since a task that waited might not wake until the page was back in view.
task follow_the_page {
  document.on_visibilitychange(_ => if document.hidden { pause() })
  window.on_pagehide(_ => pause())

  // The next page may read the kept week before this one is hidden, so its last save comes first.
  window.on_beforeunload(_ => pause())

  // Back and Forward may show the page as it was left, though another has played on since.
  window.on_pageshow(event => if event.persisted and pace.is_under_way and not @is_watching {
    come_back()
  })
}
