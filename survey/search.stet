// Finds how soon a valley can be won by ringing on quarter hours, and a way to do it.
import random
import /site/src/rules/atlas { RingTime }
import /site/src/rules/clock { TimeOfDay, minutes_per_day }
import /site/src/rules/valley { Valley }
import /site/src/rules/week { close_enough, days_per_week }
import ./model { Earshot, Night }

// A player who copies a way may be this many minutes out with each ring.
const slip = 4
const tries = 40

// Each day's ring, or none for a silent day.
pub type Rings = List<TimeOfDay?>

data Line { rings: Rings, night: Night, spread: Int }

// Every ring that's a whole number of these steps into the day, from the earliest.
pub fn rings_every(minutes: Int) -> Rings {
  List.filled_by(minutes_per_day / minutes, i => TimeOfDay.of(i * minutes))
}

// The wins of the first day that has any, from the closest. Each night the search keeps the `width`
// closest lines, so a width of 1 is a player who always takes the lowest "Ring now".
pub fn quickest_wins(
  valley: Valley,
  choices: Rings,
  width: Int,
  days: Int = days_per_week,
) -> List<Rings> {
  earshot = Earshot(valley)
  var lines: List<Line> = [Line { rings: [], night: Night(valley), spread: 0 }]
  for _ in 0..days {
    var ranked = List<(Int, Int, Int)>()
    for i, line in lines {
      for j, ring in choices {
        ranked.push(((copy line.night).next(earshot, ring).spread(), i, j))
      }
    }

    ranked.sort()
    var kept = List<Line>(), seen = Set<Night>()
    for (spread, i, j) in ranked {
      if kept.size == width { break }
      night = lines[i].night.next(earshot, choices[j])
      if seen.has(night) { continue }
      seen.add(night)
      kept.push(Line { rings: lines[i].rings + [choices[j]], night, spread })
    }

    wins = kept.filter(it => it.spread <= close_enough)
    if not wins.is_empty() { return wins.map(it => it.rings) }
    lines = kept
  }

  []
}

// Of these wins, the one that a player is likeliest to copy, if most of their tries would win too.
pub fn steadiest(valley: Valley, wins: [Rings]) -> List<RingTime>? {
  // A day's first hour is gone before a player has looked at the dial.
  ways = wins
    .filter(rings => rings.all(ring => ring is some(time) and time >= 60))
    .map(rings => rings.filter_map(ring => RingTime.of(try ring)))
  earshot = Earshot(valley)
  way = try ways.max_by(it => wins_with_slips(valley, earshot, it))
  if wins_with_slips(valley, earshot, way) * 4 >= tries * 3 { way } else { none }
}

fn wins_with_slips(valley: Valley, earshot: Earshot, way: [RingTime]) -> Int {
  var rng = random.new(1), wins = 0
  for _ in 0..tries {
    var night = Night(valley)
    for time in way {
      night = night.next(earshot, TimeOfDay.of(time + rng.between(-slip, slip)))
    }

    if night.spread() <= close_enough { wins += 1 }
  }

  wins
}
