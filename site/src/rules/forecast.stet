// What ringing now would do, found by playing out the rest of the day both ways.
import ./clock { minutes_per_day }
import ./week { Week, minutes_per_week }

// The week as it will be at midnight. `rung` is none once there's no ring left to give.
pub data Forecast { silent: Week, rung: Week? }

pub fn of(current: Week) -> Forecast {
  var trial = copy current
  Forecast { silent: current.tonight(), rung: if trial.ring() { trial.tonight() } else { none } }
}

// The midnight that the pictures look ahead to: the one after a ring now, if there's one to give.
pub fn Forecast.tonight(self) -> read Week { @rung else @silent }

// Whether a ring now would still be on its way to some village at midnight.
pub fn lands_after_midnight(current: Week) -> Bool {
  valley = current.valley
  delays = valley.villages.filter_map(village => valley.delay(valley.tower, village.place))
  delays.any(delay => current.time() + delay > minutes_per_day)
}

// The minutes at which the tower's sound gets to a village: that of each ring that's on its way,
// and that of one given now.
pub fn landings(current: Week, village: Int) -> List<Int> {
  // Nothing is heard once a week is over, and none lasts past Sunday's midnight.
  claim if current.outcome != :undecided { result.is_empty() }
  claim every minute in result { current.now < minute <= 7 * 24 * 60 }

  // A ring now is marked wherever it would arrive by then, even on the stroke of that midnight.
  spec flight = current.valley.delay(current.valley.tower, current.valley.villages[village].place)
  claim if current.can_ring() and flight is some(minutes) and current.now + minutes <= 7 * 24 * 60 {
    result.has(current.now + minutes)
  }

  if current.outcome != :undecided { return [] }
  valley = current.valley
  delay = valley.delay(valley.tower, valley.villages[village].place) else return []
  var minutes = current.rings().map(rung_at => rung_at + delay)
  if current.can_ring() { minutes.push(current.now + delay) }
  minutes.filter(minute => current.now < minute <= minutes_per_week)
}
