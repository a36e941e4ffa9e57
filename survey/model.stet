// The week's rules again, jumping from event to event, since a search plays millions of days.
import /site/src/rules/clock { Loudness, TimeOfDay, minutes_per_day, time_of_day }
import /site/src/rules/land { Point }
import /site/src/rules/valley { Valley }

// A sound that will get to a village at this minute, counted from the last midnight.
data Arrival { minute: Int, village: Int, loudness: Loudness }

// Who hears each bell, if it rings at midnight.
pub type Earshot { tower: List<Arrival>, villages: List<List<Arrival>> }

pub fn Earshot.new(valley: Valley) -> Earshot {
  Earshot {
    tower: arrivals_from(valley, valley.tower, :great),
    villages: valley.villages.map(it => arrivals_from(valley, it.place, :small)),
  }
}

fn arrivals_from(valley: Valley, bell: Point, loudness: Loudness) -> List<Arrival> {
  var found = List<Arrival>()
  for i, village in valley.villages {
    minute = valley.delay(bell, village.place) else continue
    found.push(Arrival { minute, village: i, loudness })
  }

  found
}

// All that a midnight hands on to the next day. The sounds are in the order that they were rung.
pub type Night { pub readonly noons: List<TimeOfDay>, in_the_air: List<Arrival> = [] }

pub fn Night.new(valley: Valley) -> Night {
  Night { noons: valley.villages.map(it => it.first_noon) }
}

pub fn Night.spread(self) -> Int { clock.span_of(@noons).length }

// The next midnight, after a day that has a ring at this time, or none.
pub fn Night.next(take self, earshot: Earshot, ring: TimeOfDay?) -> Night {
  var now = 0
  while now < minutes_per_day {
    if ring is some(time) and time == now { @sound(earshot.tower, now) }
    now = @next_event(now, ring)
    for arrival in @in_the_air {
      if arrival.minute != now { continue }
      @noons[arrival.village] =
        clock.nudged(@noons[arrival.village], time_of_day(now), arrival.loudness)
    }

    @in_the_air.retain(it => it.minute > now)
    for i in 0..@noons.size {
      if @noons[i] == time_of_day(now) { @sound(earshot.villages[i], now) }
    }
  }

  for edit arrival in @in_the_air { arrival.minute -= minutes_per_day }

  self
}

fn Night.next_event(self, now: Int, ring: TimeOfDay?) -> Int {
  var next = minutes_per_day
  if ring is some(time) and time > now { next = time }
  for noon in @noons {
    if noon > now { next = min(next, noon) }
  }

  for arrival in @in_the_air { next = min(next, arrival.minute) }

  next
}

fn Night.sound(edit self, arrivals: [Arrival], now: Int) {
  for arrival in arrivals {
    @in_the_air.push(Arrival { ..arrival, minute: now + arrival.minute })
  }
}
