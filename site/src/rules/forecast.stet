// What ringing now would do, found by playing out the rest of the day both ways.
import ./clock { minutes_per_day }
import ./week { Week }

// The week as it will be at midnight. `rung` is none once there's no ring left to give.
pub data Forecast { silent: Week, rung: Week? }

pub fn of(current: Week) -> Forecast {
  var trial = copy current
  Forecast { silent: current.tonight(), rung: if trial.ring() { trial.tonight() } else { none } }
}

// Whether a ring now would still be on its way to some village at midnight.
pub fn lands_tomorrow(current: Week) -> Bool {
  valley = current.valley
  delays = valley.villages.filter_map(village => valley.delay(valley.tower, village.place))
  delays.any(delay => current.time() + delay > minutes_per_day)
}

// The minute at which the tower's sound gets to a village: that of a ring that's on its way, or
// else that of one given now.
pub fn next_landing(current: Week, village: Int) -> Int? {
  valley = current.valley
  delay = try valley.delay(valley.tower, valley.villages[village].place)
  if current.peals.first_where(it => it.bell == :tower and it.rung_at + delay > current.now)
      is some(peal) {
    return peal.rung_at + delay
  }

  if current.can_ring() { current.now + delay } else { none }
}
