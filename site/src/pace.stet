// How fast the week's time passes. game.stet and kept.stet decide when that changes.
import ./session

// An hour passes in a second.
pub const minutes_per_ms = 0.06
const hurry_factor = 6.0

// A device may stall or sleep between frames, and the player shouldn't lose the day to that.
const longest_frame_ms = 250.0

pub type Pace = waiting | running | hurrying | paused

pub var state = Pace.waiting

pub live is_under_way = @state != :waiting and session.play.week.outcome == :undecided
pub live is_moving = @is_under_way and @state != :paused

pub fn wait_to_start() { @state = :waiting }

pub fn pause() { @state = :paused }

// Sets a week going, unless it's already running or hurrying.
pub fn run() {
  if @state != :hurrying { @state = :running }
}

pub fn toggle_hurry() {
  @state = if @state == :hurrying { :running } else { :hurrying }
}

// Hurrying ends at midnight, so that it never costs the next day's ring.
pub fn after_minute() {
  if @state == :hurrying and session.play.week.time() == 0 { @state = :running }
}

// How many of the game's minutes a frame of this length is worth.
pub fn minutes_in(frame_ms: F64) -> F64 {
  speed = minutes_per_ms * (if @state == :hurrying { hurry_factor } else { 1.0 })
  min(frame_ms, longest_frame_ms) * speed
}
