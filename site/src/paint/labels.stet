// Where the map's labels go, and about how much of it they cover, in the valley's own units.
// They're elements, so the sizes here follow map_view.css.
import ../rules/land { Point }
import ../rules/valley { Valley }
import ../words { duration }
import ./spot { Area, Spot, spot_of, xy }

// The height of the names' letters on a wide map, and on the narrowest.
pub const least_size = 15.0
pub const greatest_size = 25.5

// The same, on a map that's this many pixels wide.
pub fn name_size(pixels: F64) -> F64 {
  (9.5 * F64(land.width) / pixels).clamp(least_size, greatest_size)
}

pub fn name_spot(place: Point) -> Spot { spot_of(place) + xy(0.0, 42.0) }

pub fn delay_spot(tower: Point, place: Point) -> Spot {
  spot_of(tower) * 0.55 + spot_of(place) * 0.45
}

pub fn areas(valley: Valley, size: F64) -> List<Area> {
  // A narrow map leaves out the word "noon", and most of the padding.
  is_narrow = size > name_size(600.0)
  var found = List<Area>()
  for village in valley.villages {
    name = xy(0.62 * F64(village.name.size) + (if is_narrow { 3.4 } else { 6.7 }), 1.65)
    found.push(Area { middle: name_spot(village.place), size: name * size })
    minutes = valley.delay(valley.tower, village.place) else continue
    across = 0.5 * F64(duration(minutes).size)
    delay = if is_narrow { xy(across + 1.1, 1.2) } else { xy(across + 1.4, 1.4) }
    found.push(Area { middle: delay_spot(valley.tower, village.place), size: delay * size })
  }

  found
}
