// Writes a valley's hint: one thing about its map, and one about a way through it.
import /site/src/rules/atlas { RingTime }
import /site/src/rules/clock
import /site/src/rules/valley { Valley }
import /site/src/words { clock_time, day_names, duration }
import ./maps
import ./model { Earshot, Night }
import ./search

// Giving up less than this for a night isn't worth telling of.
const least_sacrifice = 30

pub fn write(valley: Valley, way: [RingTime]) -> Text {
  "{about_the_map(valley)} {about_the_way(valley, way)}"
}

fn about_the_map(valley: Valley) -> Text {
  hidden = maps.out_of_earshot(valley).map(it => it.name)
  if hidden.size > 0 { return "{hidden.join(" and ")} can't hear you." }
  lonely = valley.villages.filter(
    it => not valley.villages.any(other => valley.carries(other.place, it.place))
  )
  if lonely is [village] { return "{village.name} hears no bell but yours." }
  delays =
    valley.villages.filter_map(it => (try valley.delay(valley.tower, it.place), it.name)).sorted()
  ((soonest, near), (latest, far)) = (delays[0], delays[delays.size - 1])
  "{far} hears you {duration(latest - soonest)} after {near}."
}

fn about_the_way(valley: Valley, way: [RingTime]) -> Text {
  earshot = Earshot(valley)
  var night = Night(valley), sacrifices = List<(Int, Int)>()
  for day, time in way {
    lowest = search.rings_every(15).map(ring => (copy night).next(earshot, ring).spread()).min()
      else panic("no rings")
    night = night.next(earshot, time)
    sacrifices.push((night.spread() - lowest, day))
  }

  (minutes, day) = sacrifices.max() else panic("no way")
  if minutes >= least_sacrifice {
    return "One way to par passes up {day_names[day]}'s lowest “Ring now” by {duration(minutes)}."
  }

  span = clock.span_of(night.noons)
  "One way to par gathers the noons near {clock_time((span.start + span.length / 2 + 15) / 30 * 30)}."
}
