// A week in a valley, a minute at a time. Only `ring` and `tick` can change one.
import ./clock { TimeOfDay, minutes_per_day, time_of_day }
import ./land
import ./valley { Bell, Peal, Valley }

pub const days_per_week = 7
pub const minutes_per_week = days_per_week * minutes_per_day

// The noons are together if they're all within this many minutes of each other at midnight.
pub const close_enough = 30

pub type Minute = Int where 0 <= it <= minutes_per_week
pub type Outcome = undecided | together | apart

// A keeper heard a bell, and that village's noon went from `before` to `after`.
pub data Nudge { village: Int, bell: Bell, heard_at: Minute, before: TimeOfDay, after: TimeOfDay }

// How much later the noon became. It's negative if the noon became earlier.
pub fn Nudge.shift(self) -> Int {
  claim (@before + result).floor_mod(minutes_per_day) == @after
  claim result.abs() == clock.distance(@before, @after)

  clock.reading(@before, @after)
}

// Halfway to noon for the tower and a quarter of the way for a village, fading after six o'clock.
// The figures are written out again here, so that a slip in the code's own can't change both.
spec fn Nudge.keeps_the_rule(self) -> Bool {
  heard = @heard_at % minutes_per_day
  gap = clock.distance(@before, heard)
  parts = if @bell == :tower { 2 } else { 4 }
  clock.is_toward(@before, @after, heard)
    and clock.distance(@before, @after) == min(gap, 12 * 60 - gap) / parts
}

// Whether a village's nudges take its noon from `first` to `noon`, each starting where the one
// before it ended.
pub spec fn leads_to(first: Int, noon: Int, village: Int, nudges: [Nudge]) -> Bool {
  last = nudges.last() else return noon == first
  earlier = nudges[..nudges.size - 1]
  if last.village != village { return leads_to(first, noon, village, earlier) }
  last.after == noon and leads_to(first, last.before, village, earlier)
}

proof fn leads_on(first: Int, middle: Int, noon: Int, village: Int, early: [Nudge], late: [Nudge]) {
  about leads_to(first, middle, village, early), leads_to(middle, noon, village, late)

  require leads_to(first, middle, village, early) and leads_to(middle, noon, village, late)

  claim leads_to(first, noon, village, early + late)
}

data Arrival { village: Int, bell: Bell }

// One arrival for each peal, at each village that its sound gets to in this minute.
spec fn due(valley: Valley, peals: [Peal], now: Minute) -> [Arrival] {
  peals.flat_map(peal => due_from(valley, peal, now, valley.villages.size))
}

// One peal's arrivals, among the first `count` villages.
spec fn due_from(valley: Valley, peal: Peal, now: Minute, count: Int) -> [Arrival] {
  claim if now - peal.rung_at > land.longest_flight { result.is_empty() }

  if not (0 < count <= valley.villages.size) { return [] }
  earlier = due_from(valley, peal, now, count - 1)
  if not valley.is_arriving(peal, valley.villages[count - 1].place, now) { return earlier }
  earlier + [Arrival { village: count - 1, bell: peal.bell }]
}

fn Nudge.cause(self) -> Arrival { Arrival { village: @village, bell: @bell } }

pub type Week {
  pub readonly valley: Valley,
  pub readonly noons: List<TimeOfDay>,
  pub readonly now: Minute = 0,
  pub readonly peals: List<Peal> = [],
  pub readonly nudges: List<Nudge> = [],
  // How far apart the noons were at each midnight so far.
  pub readonly nightly_spreads: List<Int> = [],
  pub readonly outcome: Outcome = :undecided,
}
  claim @noons.size == @valley.villages.size
  // A noon has only ever moved by the nudges on record, and each of those was the right size.
  claim every i, village in @valley.villages { leads_to(village.first_noon, @noons[i], i, @nudges) }
  claim every nudge in @nudges { nudge.keeps_the_rule() and 0 < nudge.heard_at <= @now }

  claim every peal in @peals { peal.rung_at <= @now }
  // The tower is never rung twice in one day, however many days it was silent before.
  claim every later, b in @peals {
    every a in @peals[..later] {
      if a.bell == :tower and b.bell == :tower { day_of(a.rung_at) != day_of(b.rung_at) }
    }
  }
  claim if @outcome == :undecided { @now < minutes_per_week }

  // There's one spread for each day that's been played, and a week ends at midnight. It's won on
  // the first night that the noons are close enough, so the spreads count the days that a win took.
  claim @nightly_spreads.size == @now / minutes_per_day
  claim if @outcome != :undecided {
    @now % minutes_per_day == 0 and @nightly_spreads.last() == clock.span_of(@noons).length
  }
  claim every day, spread in @nightly_spreads {
    (spread <= close_enough) == (@outcome == :together and day == @nightly_spreads.size - 1)
  }

  // Nobody loses early, or with the noons together, and nobody wins with them apart. The figures
  // are written out, so that a slip in the code's own can't change both.
  claim if @outcome == :apart { @now == 7 * 24 * 60 and clock.span_of(@noons).length > 30 }
  claim if @outcome == :together {
    every a in @noons {
      every b in @noons { clock.distance(a, b) <= 30 }
    }
  }

  claim every method { @goes_on_from(old self) }

// Whether no time and no peal has been taken back since then.
pub spec fn Week.goes_on_from(self, earlier: Week) -> Bool {
  @now >= earlier.now
    and @peals.size >= earlier.peals.size
    and @peals[..earlier.peals.size] == earlier.peals
}

pub fn day_of(minute: Int) -> Int { minute / minutes_per_day }

pub fn Week.new(valley: Valley) -> Week {
  claim result.valley == valley and result.now == 0 and result.outcome == :undecided
  claim result.peals.is_empty() and result.nudges.is_empty()

  Week { valley, noons: valley.villages.map(village => village.first_noon) }
}

pub fn Week.time(self) -> TimeOfDay { time_of_day(@now) }

// A week ends on the stroke of midnight, which counts as the end of its last day.
pub fn Week.today(self) -> Int {
  day_of(@now) - (if @outcome == :undecided { 0 } else { 1 })
}

pub fn Week.spread(self) -> Int { clock.span_of(@noons).length }

// When the tower was rung on a day, if it was.
pub fn Week.ring_on(self, day: Int) -> TimeOfDay? {
  peal = try @peals.first_where(peal => peal.bell == :tower and day_of(peal.rung_at) == day)
  time_of_day(peal.rung_at)
}

// The minutes of the week at which the tower was rung.
pub fn Week.rings(self) -> List<Int> {
  @peals.filter(peal => peal.bell == :tower).map(peal => Int(peal.rung_at))
}

pub fn Week.can_ring(self) -> Bool { @outcome == :undecided and @ring_on(day_of(@now)) is none }

// Returns false if today's ring has been used, or if the week is over.
pub fn Week.ring(edit self) -> Bool {
  spec midnight = (old @now) - (old @now) % minutes_per_day
  spec is_used = any peal in old @peals { peal.bell == :tower and peal.rung_at >= midnight }
  claim result == (@outcome == :undecided and not is_used)
  claim if result {
    @peals == old @peals + [Peal { bell: :tower, from: @valley.tower, rung_at: @now }]
  }

  claim if not result { identical(self, old self) }

  // Ringing makes a sound, and moves no clock by itself.
  claim identical(self, Week { ..old self, peals: @peals })

  if not @can_ring() { return false }
  @peals.push(Peal { bell: :tower, from: @valley.tower, rung_at: @now })
  true
}

// Lets one minute pass.
pub fn Week.tick(edit self) {
  claim @valley == old @valley
  claim if old @outcome == :undecided { @now == old @now + 1 } else { identical(self, old self) }

  // A keeper adjusts only when a sound arrives, and only toward the nearer noon.
  claim every i, village in @valley.villages {
    @noons[i] == (old @noons)[i]
      or any peal in old @peals { @valley.is_arriving(peal, village.place, @now) }
  }

  claim every i, noon in @noons { clock.is_toward((old @noons)[i], noon, @time()) }

  // Every sound that arrives is heeded, just once, and no nudge is forgotten.
  claim @nudges.size >= old @nudges.size and @nudges[..old @nudges.size] == old @nudges
  claim if old @outcome == :undecided {
    @nudges[old @nudges.size..].map(nudge => nudge.cause()) == due(@valley, old @peals, @now)
  }

  // Time passing neither rings the tower nor forgets that it was rung.
  claim @peals.size >= old @peals.size and @peals[..old @peals.size] == old @peals
  claim every peal in @peals[old @peals.size..] { peal.bell != :tower }

  // A village's bell rings just when its own clock reads noon.
  claim if old @outcome == :undecided {
    are_noon_peals(@peals[old @peals.size..], @valley, @noons, @now)
  }

  // The noons are measured at each midnight, and the earlier nights' spreads are kept.
  claim if old @outcome == :undecided and @now % minutes_per_day == 0 {
    @nightly_spreads == old @nightly_spreads + [Int(clock.span_of(@noons).length)]
  } else {
    @nightly_spreads == old @nightly_spreads
  }

  if @outcome != :undecided { return }
  @now += 1
  @nudges.append(heed(arrivals(@valley, @peals, @now), edit @noons, @now))
  @peals.append(noon_peals(@valley, @noons, @now))
  if @now % minutes_per_day == 0 {
    spread = clock.span_of(@noons).length
    @nightly_spreads.push(spread)
    @outcome = verdict(spread, @now)
  }
}

fn verdict(spread: Int, midnight: Minute) -> Outcome {
  if spread <= close_enough { return :together }
  if midnight == minutes_per_week { :apart } else { :undecided }
}

fn arrivals(valley: Valley, peals: [Peal], now: Minute) -> List<Arrival> {
  claim every arrival in result {
    0 <= arrival.village < valley.villages.size and any peal in peals {
      valley.is_arriving(peal, valley.villages[arrival.village].place, now)
    }
  }

  claim result == due(valley, peals, now)

  var found = List<Arrival>()
  for at, peal in peals {
    if now - peal.rung_at > land.longest_flight { continue }
    for i, village in valley.villages {
      invariant found == due(valley, peals[..at], now) + due_from(valley, peal, now, i)

      if valley.is_arriving(peal, village.place, now) {
        found.push(Arrival { village: i, bell: peal.bell })
      }
    }
  }

  found
}

fn heed(arrived: [Arrival], edit noons: List<TimeOfDay>, now: Minute) -> List<Nudge> {
  proved require every arrival in arrived { 0 <= arrival.village < noons.size }
  claim noons.size == old noons.size
  claim every i, noon in noons {
    noon == (old noons)[i] or any arrival in arrived { arrival.village == i }
  }

  claim every i, noon in noons { clock.is_toward((old noons)[i], noon, time_of_day(now)) }
  claim every i, noon in noons { leads_to((old noons)[i], noon, i, result) }
  claim every nudge in result { nudge.keeps_the_rule() and nudge.heard_at == now }
  claim result.map(nudge => nudge.cause()) == arrived

  var nudges = List<Nudge>()
  for arrival in arrived {
    (village, bell) = (arrival.village, arrival.bell)
    before = noons[village]
    after = clock.nudged(before, time_of_day(now), bell.loudness())
    noons[village] = after
    nudges.push(Nudge { village, bell, heard_at: now, before, after })
  }

  nudges
}

// Whether these are one peal from each village whose noon it is, and no others.
spec fn are_noon_peals(peals: [Peal], valley: Valley, noons: [TimeOfDay], now: Minute) -> Bool {
  time = now % minutes_per_day
  peals.size == noons.count(noon => noon == time) and every i, village in valley.villages {
    noons.get(i) != time or peals.has(Peal { bell: :village(i), from: village.place, rung_at: now })
  }
}

fn noon_peals(valley: Valley, noons: [TimeOfDay], now: Minute) -> List<Peal> {
  proved require noons.size == valley.villages.size
  claim every peal in result { peal.bell != :tower and peal.rung_at == now }
  claim are_noon_peals(result, valley, noons, now)

  var peals = List<Peal>()
  for i, village in valley.villages {
    if noons[i] == time_of_day(now) {
      peals.push(Peal { bell: :village(i), from: village.place, rung_at: now })
    }
  }

  peals
}

// The week as it will be at midnight, if the player does nothing more.
pub fn Week.tonight(self) -> Week {
  var ahead = copy self
  while ahead.outcome == :undecided and day_of(ahead.now) == day_of(@now) { ahead.tick() }

  ahead
}
