// Prints an entry for each valley after the seventh, at the par that levels.stet gives it.
// README.md says how to run it.
import json
import parallel
import random { Rng }
import /site/src/rules/atlas { Entry, RingTime }
import /site/src/rules/clock { time_of_day }
import /site/src/rules/land { Point }
import /site/src/rules/levels { Level }
import /site/src/rules/valley { Valley }
import ./hints
import ./maps
import ./names
import ./search { quickest_wins, rings_every }

// The widest tries every week of three days, and the narrow ones only save it work.
const search_widths = [30, 400, 10_000]
const noons_per_map = 300

fn main() {
  lines = parallel.map(
    Level.all[levels.drawn_by_hand..],
    level => json.encode(find(level.number(), level.par, search_widths)),
  )
  for line in lines { Console.print(line) }
}

// The sizes take turns, and every third valley has a village or two that can't hear the tower.
fn find(number: Int, par: Int, widths: [Int]) -> Entry {
  (size, hides) = ([7, 4, 6, 3, 5][number % 5], number % 3 == 0)
  var rng = random.new(number)
  loop {
    var valley = maps.draw(edit rng, size, most_hidden: if hides { 2 } else { 0 }) else continue
    if (hides and maps.out_of_earshot(valley).is_empty()) or not reaches_everyone(valley) {
      continue
    }

    for i in 0..valley.villages.size { valley.villages[i].name = names.pick(edit rng, i) }
    for _ in 0..noons_per_map {
      scatter_noons(edit valley, edit rng)
      way = planned_way(valley, par, widths) else continue
      return Entry { hint: hints.write(valley, way), way, valley }
    }
  }
}

fn reaches_everyone(valley: Valley) -> Bool {
  var reached: List<Point> = [valley.tower]
  for _ in valley.villages {
    reached = maps.bells(valley)
      .filter(place => reached.any(it => it == place or valley.carries(it, place)))
  }

  reached.size == valley.villages.size + 1
}

fn scatter_noons(edit valley: Valley, edit rng: Rng) {
  (middle, reach) = (rng.between(54, 90), rng.between(18, 72))
  for edit village in valley.villages {
    village.first_noon = time_of_day((middle + rng.between(-reach, reach)) * 10)
  }
}

// A way that wins in par, if the search finds none quicker, and if it takes planning.
fn planned_way(valley: Valley, par: Int, widths: [Int]) -> List<RingTime>? {
  if clock.span_of(valley.villages.map(it => it.first_noon)).length < 240 { return none }
  if quickest_wins(valley, [none], 1).size > 0 { return none }

  // Nor does the lowest "Ring now" make par for a player who aims more finely, or may stay silent.
  choices = rings_every(15) + [none]
  for greedy in [
    rings_every(15),
    rings_every(15)[1..].list(),
    choices,
    rings_every(5),
    rings_every(1),
  ] {
    if quickest_wins(valley, greedy, 1, days: par).size > 0 { return none }
  }

  var wins = List<search.Rings>()
  for width in widths {
    wins = quickest_wins(valley, choices, width, days: par)
    if (try wins.first()).size < par { return none }
  }

  search.steadiest(valley, wins)
}
