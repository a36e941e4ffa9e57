// What's asked of valleys 8 to 100. These play by the game's own rules, and use nothing in survey/.
import ./clock
import ./land { Point }
import ./levels { Level }
import ./week { Week }

fn later_levels() -> List<Level> { Level.all[7..].list() }

fn bells(valley: Valley) -> List<Point> { valley.villages.map(it => it.place) + [valley.tower] }

fn hidden_names(valley: Valley) -> List<Text> {
  valley.villages.filter(it => not valley.carries(valley.tower, it.place)).map(it => it.name)
}

test "there are a hundred valleys, and par climbs from 3 to 6 after the seventh" {
  expect Level.all.size == 100 and entries.size == 93
  pars = later_levels().map(it => it.par)
  expect pars == pars.sorted() and pars.first() == 3 and pars.last() == 6
}

test "there are ten or more of each size from three to seven, and twenty with a village out of earshot" {
  sizes = entries.map(it => it.valley.villages.size)
  expect sizes.all(size => 3 <= size <= 7)
  expect every size in 3..=7 { sizes.count(it => it == size) >= 10 }
  expect entries.count(it => not hidden_names(it.valley).is_empty()) >= 20
}

// Mirroring, turning or moving a map leaves its distances as they were.
fn shape_of(valley: Valley) -> List<Int> {
  bells(valley).flat_map(a => bells(valley).map(b => land.travel_minutes(a, b))).sorted()
}

// Setting every clock on alike, or reading them all backward, leaves their gaps as they were.
fn gaps_of(valley: Valley) -> List<Int> {
  noons = valley.villages.map(it => it.first_noon)
  noons.flat_map(a => noons.map(b => clock.reading(a, b).abs())).sorted()
}

test "no valley has another's title, map or noons, even mirrored or retimed" {
  expect Set.of(Level.all.map(it => Text(it.title))).size == 100
  expect Set.of(Level.all.map(it => shape_of(it.valley()))).size == 100
  expect Set.of(Level.all.map(it => gaps_of(it.valley()))).size == 100
}

test "a ridge hides some bell, the tower's time can get to everyone, and the hint names who's hidden" {
  level = each(later_levels())
  valley = level.valley()
  places = valley.villages.map(it => it.place)
  expect bells(valley).any(bell => places.any(it => not land.is_clear(valley.ridges, bell, it)))

  var reached: List<Point> = [valley.tower]
  for _ in places {
    reached.append(
      places.filter(
        place => not reached.has(place) and reached.any(it => valley.carries(it, place))
      )
    )
  }

  expect reached.size == places.size + 1

  hidden = hidden_names(valley)
  expect level.hint().starts_with("{hidden.join(" and ")} can't hear you.") == (hidden.size > 0)
  expect level.hint().contains("can't hear") == (hidden.size > 0)
}

test "the villages' initials tell them apart on the dial" {
  for entry in entries {
    expect "ABCDEFG".starts_with(entry.valley.villages.map(it => Text(it.name[..1])).join(""))
  }
}

// The map's outline of a shadow is proved exact for every ridge but those.
test "no ridge is exactly in line with a bell" {
  for entry in entries {
    expect bells(entry.valley)
      .all(bell => entry.valley.ridges.all(it => not it.shadow(bell).is_empty()))
  }
}

// Rings each day at the first quarter hour whose "Ring now" is lowest.
fn lowest_makes_par(level: Level) -> Bool {
  var played = Week(level.valley())
  for _ in 0..level.par {
    var nights = List<Week>()
    for _ in 0..96 {
      var rung = copy played
      expect rung.ring()
      nights.push(rung.tonight())
      for _ in 0..15 { played.tick() }
    }

    lowest = nights.map(it => it.spread()).min()
    played = copy nights.first_where(it => it.spread() == lowest) else panic("no ring")
    if played.outcome == :together { return true }
  }

  false
}

test "the lowest Ring now makes par in five of the first seven" {
  set_time_limit(120s)
  expect Level.all[..7].count(lowest_makes_par) == 5
}

test "the lowest Ring now doesn't make par in any later valley" {
  set_time_limit(120s)
  expect not lowest_makes_par(each(later_levels()))
}
