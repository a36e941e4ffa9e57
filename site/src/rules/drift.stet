// The lines of the chart.
//
// A noon that drifts through midnight mustn't jump from the chart's top to its bottom, so these
// times run on past 24:00 and below 00:00. They're worked back from the present, so that noons that
// are close now are drawn close, whichever way round the clock they came.
import ./clock
import ./week { Week }

// Room for the largest nudge, so that the forecast's lines mostly stay on the chart.
const headroom = 180
const margin = 20
const axis_step = 120

pub data Mark { minute: Int, noon: Int }

// A village's noon from the start of the week until now, as a line of steps.
pub fn past(current: Week, village: Int) -> List<Mark> {
  drifted = current.nudges.filter(nudge => nudge.village == village).sum(nudge => nudge.shift())
  steps(current, village, Mark { minute: 0, noon: present_noon(current, village) - drifted })
}

// How that line goes on, in a week that has been played further.
pub fn future(current: Week, later: Week, village: Int) -> List<Mark> {
  steps(later, village, Mark { minute: current.now, noon: present_noon(current, village) })
}

// The earliest and the latest noon that the chart makes room for.
pub fn extent(current: Week) -> (Int, Int) {
  span = clock.span_of(current.noons)
  room = if current.outcome == :undecided { headroom } else { margin }
  var low = span.start - room, high = span.start + span.length + room
  for village in 0..current.noons.size {
    for mark in past(current, village) {
      (low, high) = (min(low, mark.noon - margin), max(high, mark.noon + margin))
    }
  }

  (low.floor_div(axis_step) * axis_step, high.ceil_div(axis_step) * axis_step)
}

fn present_noon(current: Week, village: Int) -> Int {
  start = clock.span_of(current.noons).start
  start + clock.minutes_until(start, current.noons[village])
}

fn steps(played: Week, village: Int, first: Mark) -> List<Mark> {
  var marks: List<Mark> = [first], noon = first.noon
  for nudge in played.nudges {
    if nudge.village != village or nudge.heard_at <= first.minute { continue }
    marks.push(Mark { minute: nudge.heard_at, noon })
    noon += nudge.shift()
    marks.push(Mark { minute: nudge.heard_at, noon })
  }

  marks.push(Mark { minute: played.now, noon })
  marks
}
