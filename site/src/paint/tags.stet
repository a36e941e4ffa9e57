// Finds a place beside its village for each tag, such as "55m later".
import ../rules/land
import ../rules/valley { Valley }
import ../rules/week { Nudge, Week }
import ../words
import ./buildings { spire_height, steeple_size }
import ./labels
import ./spot { Area, Spot, spot_of, xy }

// How many minutes a nudge stays on show, and how far its tag rises in that time.
pub const minutes_shown = 110
pub const rise = 8.0

// A tag that's any further above its village could be taken for another's.
const tallest_stack = 100.0

// A tag is painted, so none of its sizes follows map_view.css. Its letters are about half an em
// wide, and its two round ends take an em. It's 22 units high when its letters are at their least.
const letter_width = 0.5
const ends_width = 1.0
const least_height = 22.0

// What a tag keeps between itself and a steeple's side, a spire or a name, and the tag below it.
const side_gap = 6.0
const end_gap = 2.0
const stack_gap = 3.0

// The lowest tag of a stack is this far up its steeple, about level with the clock.
const stack_foot = 24.0

// Nearer than this to the map's right edge, a long tag barely fits, so the left side comes first.
const room_on_the_right = 170.0

pub data Tag { nudge: Nudge, text: Text, area: Area }

pub fn recent_nudges(shown: Week) -> List<Nudge> {
  shown.nudges.filter(it => shown.now - it.heard_at < minutes_shown)
}

// A tag that has yet to be placed. `newer` counts its village's later nudges.
data Wish { nudge: Nudge, text: Text, newer: Int, places: List<Area> }

// `size` is the height of the letters. Every village's newest tag is placed before any older one,
// and the village with the least room goes first.
pub fn lay_out(shown: Week, size: F64) -> List<Tag> {
  recent = recent_nudges(shown)
  var wishes = List<Wish>()
  for i, nudge in recent {
    text = words.shift(nudge.shift())
    newer = recent[i + 1..].count(it => it.village == nudge.village)
    places = places_round(spot_of(shown.valley.villages[nudge.village].place), text, size)
    wishes.push(Wish { nudge, text, newer, places })
  }

  var taken = fixtures(shown.valley, size), tags = List<Tag>()
  wishes.sort_by(wish => (wish.newer, wish.places.count(it => it.overlap_with(taken) == 0.0)))
  for wish in wishes {
    area = wish.places.min_by(it => it.overlap_with(taken).ordered_bits())
      else panic("no room for a tag")
    if wish.newer > 0 and area.overlap_with(taken) > 0.0 { continue }
    taken.push(area)
    tags.push(Tag { nudge: wish.nudge, text: wish.text, area })
  }

  tags
}

// What a tag should leave in sight: the labels, the steeples and the tower.
pub fn fixtures(valley: Valley, size: F64) -> List<Area> {
  bells = valley.villages.map(it => it.place) + [valley.tower]
  labels.areas(valley, size) + bells.map(it => buildings.steeple_area(spot_of(it)))
}

// The places round a village that are wholly on the map, from the best to the worst.
pub fn places_round(home: Spot, text: Str, size: F64) -> List<Area> {
  width = size * (letter_width * F64(text.size) + ends_width)
  height = size * least_height / labels.least_size
  var places = List<Area>()
  for side in if home.x > F64(land.width) - room_on_the_right { [-1.0, 1.0] } else { [1.0, -1.0] } {
    var above = 0.0
    while above <= tallest_stack {
      middle =
        home + xy(side * (steeple_size.x / 2.0 + side_gap + width / 2.0), -stack_foot - above)
      places.push(Area { middle, size: xy(width, height) })
      above += height + stack_gap
    }
  }

  // In a crowd, there may still be room over the spire or under the name, where a tag leaves itself
  // room to rise. `edge` is a unit more than the map's margin, so that no rounding puts it outside.
  edge = width / 2.0 + rise + 1.0
  x = home.x.clamp(edge, F64(land.width) - edge)
  under_name = labels.name_drop + end_gap + size * labels.name_height / 2.0
  for down in [-spire_height - end_gap - height / 2.0, under_name + height / 2.0 + rise] {
    places.push(Area { middle: xy(x, home.y + down), size: xy(width, height) })
  }

  places.filter(it => it.is_on_map(margin: rise))
}
