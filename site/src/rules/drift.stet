// The lines of the chart.
//
// A noon that drifts through midnight mustn't jump from the chart's top to its bottom, so these
// times run on past 24:00 and below 00:00. They're worked back from the present, so that noons that
// are close now are drawn close, whichever way round the clock they came.
import ./clock { TimeOfDay, minutes_per_day }
import ./week { Nudge, Week, close_enough, leads_to }

part proofs/drift

// Room for the largest nudge, so that the axis seldom has to move as the forecast does.
const headroom = 180
const margin = 20
pub const axis_step = 120
pub const close_up_step = 30

pub data Mark { minute: Int, noon: Int }

// The time of day that the chart's axis gives for a height.
spec fn label(height: Int) -> Int { height.floor_mod(minutes_per_day) }

// Whether a line is level but for a step at each of a village's nudges, which goes from the noon
// before it to the noon after it by the shorter way round.
spec fn steps_through(marks: [Mark], village: Int, nudges: [Nudge]) -> Bool {
  last = nudges.last() else return marks.size == 1
  earlier = nudges[..nudges.size - 1]
  if last.village != village { return steps_through(marks, village, earlier) }
  if marks.size < 3 { return false }
  (level, from, to) = (marks[marks.size - 3], marks[marks.size - 2], marks[marks.size - 1])
  from == Mark { minute: last.heard_at, noon: level.noon }
    and to.minute == last.heard_at
    and label(from.noon) == last.before
    and label(to.noon) == last.after
    and (to.noon - from.noon).abs() == clock.distance(last.before, last.after)
    and steps_through(marks[..marks.size - 2], village, earlier)
}

// A village's noon from the start of the week until now, as a line of steps.
pub fn past(current: Week, village: Int) -> List<Mark> {
  require 0 <= village < current.noons.size
  spec first_noon = current.valley.villages[village].first_noon
  claim result.first() is some(start) and start.minute == 0 and label(start.noon) == first_noon
  claim result.last() is some(end)
    and end.minute == current.now
    and label(end.noon) == current.noons[village]
  claim result.size >= 2
    and steps_through(result[..result.size - 1], village, current.nudges)
    and result[result.size - 1].noon == result[result.size - 2].noon

  proof shifts_add_up(first_noon, current.noons[village], village, current.nudges)
  drifted = current.nudges.filter(nudge => nudge.village == village).sum(nudge => nudge.shift())
  steps(current, village, Mark { minute: 0, noon: present_noon(current, village) - drifted })
}

// How that line goes on, in a week that has been played further.
pub fn future(current: Week, later: Week, village: Int) -> List<Mark> {
  steps(later, village, Mark { minute: current.now, noon: present_noon(current, village) })
}

// The earliest and the latest noon that the chart makes room for.
pub fn extent(current: Week, later: Week) -> (Int, Int) {
  require later.noons.size == current.noons.size
  claim every village in 0..current.noons.size {
    every mark in past(current, village) { result.0 < mark.noon < result.1 }
  }

  claim every village in 0..current.noons.size {
    every mark in future(current, later, village) { result.0 < mark.noon < result.1 }
  }

  span = clock.span_of(current.noons)
  room = if current.outcome == :undecided { headroom } else { margin }
  fitted(current, later, 0, (span.start - room, span.start + span.length + room), axis_step)
}

// The first day of a close-up and its last.
pub fn close_up_days(current: Week) -> (Int, Int) { (max(current.today() - 1, 0), current.today()) }

// The part of a line from this minute on.
pub fn since(marks: [Mark], minute: Int) -> List<Mark> {
  claim every mark in marks { mark.minute < minute or result.has(mark) }
  claim every mark in result { mark.minute >= minute }

  later = marks.filter(mark => mark.minute >= minute)
  before = marks.last_where(mark => mark.minute < minute) else return later
  [Mark { minute, noon: before.noon }] + later
}

// The bottom and the top of the band that a close-up is judged by. It stands on the earliest noon.
pub fn band(current: Week) -> (Int, Int) {
  claim result.1 - result.0 == 30
  claim (clock.span_of(current.noons).length <= 30) == every village in 0..current.noons.size {
    result.0 <= present_noon(current, village) <= result.1
  }

  start = clock.span_of(current.noons).start
  (start, start + close_enough)
}

// The earliest and the latest noon that a close-up makes room for.
pub fn close_up_extent(current: Week, later: Week) -> (Int, Int) {
  require later.noons.size == current.noons.size
  spec first_minute = close_up_days(current).0 * minutes_per_day
  claim result.0 < band(current).0 and band(current).1 < result.1
  claim every village in 0..current.noons.size {
    every mark in since(past(current, village), first_minute) { result.0 < mark.noon < result.1 }
  }

  claim every village in 0..current.noons.size {
    every mark in future(current, later, village) { result.0 < mark.noon < result.1 }
  }

  from = close_up_days(current).0 * minutes_per_day
  (bottom, top) = band(current)
  fitted(current, later, from, (bottom - margin, top + margin), close_up_step)
}

// Widens an axis to take in every line from a minute on, and rounds its ends out to whole steps.
fn fitted(current: Week, later: Week, from: Int, least: (Int, Int), step: Int) -> (Int, Int) {
  require later.noons.size == current.noons.size and step > 0
  claim result.0 <= least.0 and least.1 <= result.1
  claim every village in 0..current.noons.size {
    every mark in since(past(current, village), from) { result.0 < mark.noon < result.1 }
  }

  claim every village in 0..current.noons.size {
    every mark in future(current, later, village) { result.0 < mark.noon < result.1 }
  }

  var low = least.0, high = least.1
  for village in 0..current.noons.size {
    invariant every done in 0..village {
      every mark in since(past(current, done), from) { low < mark.noon < high }
    }

    invariant every done in 0..village {
      every mark in future(current, later, done) { low < mark.noon < high }
    }

    (low, high) = widened(low, high, since(past(current, village), from))
    (low, high) = widened(low, high, future(current, later, village))
  }

  (low.floor_div(step) * step, high.ceil_div(step) * step)
}

fn widened(low: Int, high: Int, marks: [Mark]) -> (Int, Int) {
  claim result.0 <= low and high <= result.1
  claim every mark in marks { result.0 < mark.noon < result.1 }

  var bounds = (low, high)
  for mark in marks {
    bounds = (min(bounds.0, mark.noon - margin), max(bounds.1, mark.noon + margin))
  }

  bounds
}

fn present_noon(current: Week, village: Int) -> Int {
  require 0 <= village < current.noons.size
  spec span = clock.span_of(current.noons)
  claim label(result) == current.noons[village]
  claim result == span.start + clock.minutes_until(span.start, current.noons[village])

  start = clock.span_of(current.noons).start
  start + clock.minutes_until(start, current.noons[village])
}

fn steps(played: Week, village: Int, first: Mark) -> List<Mark> {
  require 0 <= village < played.noons.size
  spec first_noon = played.valley.villages[village].first_noon
  spec last_noon = played.noons[village]
  spec is_whole = first.minute == 0 and label(first.noon) == first_noon
  claim result.size >= 2 and result[0] == first
  claim every mark in result { mark.minute >= min(first.minute, 0) }
  claim result.last() == Mark { minute: played.now, noon: result[result.size - 2].noon }
  claim if is_whole { label(result[result.size - 1].noon) == last_noon }
  claim if is_whole {
    steps_through(result[..result.size - 1], village, played.nudges)
  }

  var marks: List<Mark> = [first], noon = first.noon
  for at, nudge in played.nudges {
    invariant marks.size >= 1 and marks[0] == first and marks[marks.size - 1].noon == noon
    invariant if is_whole {
      leads_to(first_noon, label(noon), village, played.nudges[..at])
    }

    invariant if is_whole { steps_through(marks, village, played.nudges[..at]) }

    proof next_starts_there(first_noon, label(noon), village, played.nudges, at, last_noon)
    if nudge.village != village or nudge.heard_at <= first.minute { continue }
    marks.push(Mark { minute: nudge.heard_at, noon })
    noon += nudge.shift()
    marks.push(Mark { minute: nudge.heard_at, noon })
  }

  proof leads_to_one_noon(first_noon, label(noon), last_noon, village, played.nudges)
  marks.push(Mark { minute: played.now, noon })
  marks
}
