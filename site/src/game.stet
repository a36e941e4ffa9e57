// The week that's being played: the player's moves, and the passing of its minutes.
import ./address
import ./chimes
import ./kept
import ./pace
import ./records
import ./rules/forecast
import ./rules/levels { Level }
import ./session

const minutes_per_step = 10

pub live level = session.play.level
pub live current = session.play.week
pub live is_over = session.play.week.outcome != :undecided
pub live is_watching = session.play.is_watched
pub live can_ring = pace.is_under_way and session.play.can_ring()

pub live days_to_win: Int? = if session.play.week.outcome == :together {
  session.play.days_to_win()
} else {
  none
}

pub live ahead = forecast.of(@current)

pub fn begin_afresh(chosen: Level, is_watched: Bool = false) {
  claim @level == chosen
    and @current.now == 0
    and @current.peals.is_empty()
    and pace.state == :waiting
  claim @is_watching == is_watched

  kept.before_new_week()
  address.show(chosen)
  session.begin(chosen, is_watched)
  pace.wait_to_start()
}

// Goes to another valley as its address would, so a week that's kept there comes back.
pub fn begin_or_bring_back(chosen: Level) {
  begin_afresh(chosen)
  kept.after_arriving()
}

pub fn start_or_pause() {
  if @is_over { return }
  chimes.wake()
  if pace.is_moving { pace.pause() } else { pace.run() }
  kept.after_move()
}

pub fn toggle_hurry() {
  claim identical(session.play, old session.play)

  if pace.is_under_way { pace.toggle_hurry() }
}

// Stops the clock, and moves it on a little, for a player who wants to aim with care.
pub fn step() {
  if not pace.is_under_way { return }
  pace.pause()
  for _ in 0..minutes_per_step { pass_minute() }
  kept.after_move()
}

pub fn ring() {
  if not pace.is_under_way or not session.ring() { return }
  kept.after_move()
  chimes.strike(:tower)
  pace.run()
}

fn pass_minute() {
  if @is_over { return }

  // Reading `current` here would copy the week once a minute, and not just once a frame.
  rung_before = session.play.week.peals.size
  session.tick()
  kept.after_minute()
  pace.after_minute()
  if session.play.week.outcome == :together and not session.play.is_watched {
    records.add_win(session.play)
  }

  for peal in session.play.week.peals[rung_before..] { chimes.strike(peal.bell) }
}

task keep_time {
  run while pace.is_moving

  var last_frame = await Window.next_frame()
  var minutes_due = 0.0
  loop {
    frame = await Window.next_frame()
    pace_then = pace.state
    minutes_due += pace.minutes_in(frame - last_frame)
    last_frame = frame
    while minutes_due >= 1.0 {
      pass_minute()
      minutes_due = if pace.state == pace_then { minutes_due - 1.0 } else { 0.0 }
    }
  }
}
