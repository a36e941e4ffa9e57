// A village's clock, and how its keeper moves it.
//
// Every clock runs at the same rate, so one number describes it: the minute of the valley's day at
// which it strikes noon. Setting the hands back makes that noon later.

pub const minutes_per_day = 1440
pub const half_day = 720

pub type TimeOfDay = Int where 0 <= it < minutes_per_day

// A keeper moves the hands by one of this many parts of the way to noon.
pub table Loudness | parts: Int {
  great            | 2
  small            | 4
}

pub fn time_of_day(minute: Int) -> TimeOfDay { minute.floor_mod(minutes_per_day) }

// How long it is from one time of day until the other next comes round.
pub fn minutes_until(from: TimeOfDay, to: TimeOfDay) -> TimeOfDay {
  claim (from + result) % minutes_per_day == to

  if to >= from { to - from } else { to - from + minutes_per_day }
}

// How far apart two times of day are, by the shorter way round.
pub spec fn distance(a: Int, b: Int) -> Int { min((a - b).abs(), minutes_per_day - (a - b).abs()) }

// Whether a noon that went from `before` to `after` took the shorter way toward `heard`, without
// passing it. That's the same as the hands moving toward the nearer noon.
pub spec fn is_toward(before: Int, after: Int, heard: Int) -> Bool {
  distance(before, after) + distance(after, heard) == distance(before, heard)
}

// What a clock reads, in minutes after its nearer noon. It's negative in the clock's morning.
pub fn reading(noon: TimeOfDay, time: TimeOfDay) -> Int {
  claim result.abs() == distance(noon, time)

  since = minutes_until(noon, time)
  if since < half_day { since } else { since - minutes_per_day }
}

// Where a village's noon is once its keeper has heard a bell. A keeper is drowsy from six in the
// evening to six in the morning, so the nudge fades to nothing at midnight, when neither noon is
// the nearer.
pub fn nudged(noon: TimeOfDay, heard: TimeOfDay, loudness: Loudness) -> TimeOfDay {
  spec gap = distance(noon, heard)
  claim is_toward(noon, result, heard)
  claim distance(noon, result) == min(gap, half_day - gap) / loudness.parts

  // The hands are never put on noon, which would make the bell strike again.
  claim (result == heard) == (noon == heard)

  hands = reading(noon, heard)
  step = min(hands.abs(), half_day - hands.abs()) / loudness.parts
  time_of_day(if hands < 0 { noon - step } else { noon + step })
}

// A stretch of the day, which may run through midnight.
pub data Span { start: TimeOfDay, length: TimeOfDay }

// The shortest stretch of the day that holds every noon.
pub fn span_of(noons: [TimeOfDay]) -> Span {
  claim every noon in noons { minutes_until(result.start, noon) <= result.length }
  claim noons.is_empty() or any noon in noons { minutes_until(result.start, noon) == result.length }
  claim every start in noons {
    any noon in noons { minutes_until(start, noon) >= result.length }
  }

  first = noons.first() else return Span { start: 0, length: 0 }
  var shortest = span_from(first, noons)
  for start in noons {
    span = span_from(start, noons)
    if span.length < shortest.length { shortest = span }
  }

  shortest
}

fn span_from(start: TimeOfDay, noons: [TimeOfDay]) -> Span {
  claim result.start == start
  claim every noon in noons { minutes_until(start, noon) <= result.length }
  claim noons.is_empty() or any noon in noons { minutes_until(start, noon) == result.length }

  var length: TimeOfDay = 0
  for noon in noons { length = max(length, minutes_until(start, noon)) }

  Span { start, length }
}
