// Where the map's labels go, and about how much of it they cover, in the valley's own units.
//
// They're elements, so the sizes here follow the rules of map_view.css that they name. The map is
// 1000 units across, so 1cqw there is 10 units here. A label's own sizes are in ems of a name.
import ../rules/land { Point }
import ../rules/valley { Valley }
import ../words { duration }
import ./spot { Area, Spot, spot_of, xy }

// The height of the names' letters. `.label` has `font-size: max(9.5px, 1.5cqw)`, and on a narrow
// map `.village` stops that at 2.55cqw.
const letter_pixels = 9.5
pub const least_size = 15.0
pub const greatest_size = 25.5

// The width in pixels that `@container` calls narrow.
pub const narrow_below = 600.0

// `.label` has `line-height: 1.45`, and 0.1em of padding above and below.
pub const name_height = 1.45 + 2.0 * 0.1

// The padding at a name's two ends: that of `.label`, and that of `.village` on a narrow map.
const wide_padding = 2.0 * 0.65
const narrow_padding = 2.0 * 0.25

// These widths aren't in the style sheet, and are estimates of the font's: a letter of a name in
// bold, " 12:00", " noon", and a character of a delay such as "1h 25m".
const name_letter_width = 0.62
const time_width = 2.9
const noon_word_width = 2.5
const delay_letter_width = 0.5

// A delay's width beyond its characters, and its height. `.delay` has letters that are 5/6 of a
// name's, which makes the padding and line of `.label` 1.08 by 1.38. On a narrow map they're up to
// 2.4/2.55 of a name's, and its own padding and line come to 0.66 by 1.18. The heights are rounded
// up, and the widths have some more to spare.
const wide_delay_frame = xy(1.4, 1.4)
const narrow_delay_frame = xy(1.1, 1.2)

// How far a name's middle is below its village, which keeps even the tallest off the steeple.
pub const name_drop = 42.0

// The height of the names' letters on a map that's this many pixels wide.
pub fn name_size(pixels: F64) -> F64 {
  (letter_pixels * F64(land.width) / pixels).clamp(least_size, greatest_size)
}

pub fn name_spot(place: Point) -> Spot { spot_of(place) + xy(0.0, name_drop) }

// It's on the dotted line from the tower, a little short of halfway.
pub fn delay_spot(tower: Point, place: Point) -> Spot {
  spot_of(tower) * 0.55 + spot_of(place) * 0.45
}

// `size` is the height of the names' letters.
pub fn areas(valley: Valley, size: F64) -> List<Area> {
  // A narrow map leaves out the word "noon", and most of the padding.
  (beside_name, delay_frame) = if size > name_size(narrow_below) {
    (time_width + narrow_padding, narrow_delay_frame)
  } else {
    (time_width + noon_word_width + wide_padding, wide_delay_frame)
  }

  var found = List<Area>()
  for village in valley.villages {
    name = xy(name_letter_width * F64(village.name.size) + beside_name, name_height)
    found.push(Area { middle: name_spot(village.place), size: name * size })
    minutes = valley.delay(valley.tower, village.place) else continue
    delay = xy(delay_letter_width * F64(duration(minutes).size), 0.0) + delay_frame
    found.push(Area { middle: delay_spot(valley.tower, village.place), size: delay * size })
  }

  found
}
