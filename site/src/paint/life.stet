// All that moves on the map, which is painted over the scenery.
import browser
import math { tau }
import ../rules/clock { minutes_per_day }
import ../rules/land
import ../rules/valley { Valley }
import ../rules/week { Week }
import ./buildings
import ./colors { gold, village_color }
import ./shapes { Pen, begin_picture, box, faded, glow, line, map_cover_height }
import ./ripples
import ./spot { spot_of, xy }

pub fn paint(pen: Pen, shown: Week) {
  begin_picture(pen, F64(land.width))
  paint_earshot(pen, shown.valley)
  for i, village in shown.valley.villages {
    buildings.paint_village(pen, spot_of(village.place), village_color(i))
  }

  dark = darkness(shown)
  paint_night(pen, dark)
  for i, village in shown.valley.villages {
    place = spot_of(village.place)
    buildings.paint_lamps(pen, place, dark)
    buildings.paint_clock(pen, place, clock.reading(shown.noons[i], shown.time()), village_color(i))
  }

  tower = spot_of(shown.valley.tower)
  if shown.can_ring() { glow(pen, tower - xy(0.0, 16.0), 85.0, gold, 0.7) }
  buildings.paint_tower(pen, tower, swing(shown))
  if shown.outcome == :undecided { ripples.paint(pen, shown) }
}

// This is 0 by day and 1 by night. A week opens in daylight, so that the land can be studied.
fn darkness(shown: Week) -> F64 {
  sun_depth = (F64(shown.time()) / F64(minutes_per_day) * tau).cos()
  min((0.3 + sun_depth * 2.0).clamp(0.0, 1.0), F64(shown.now) / 45.0)
}

fn paint_night(pen: Pen, dark: F64) {
  twilight = 6.0 * dark * (1.0 - dark).powi(2)
  for color in [faded("#ff8a4a", twilight * 0.16), faded("#04105e", dark * 0.66)] {
    box(pen, xy(0.0, 0.0), F64(land.width), map_cover_height, color)
  }
}

// A dotted line joins each two bells that no ridge stands between.
fn paint_earshot(pen: Pen, valley: Valley) {
  for i, village in valley.villages {
    place = spot_of(village.place)
    if valley.carries(valley.tower, village.place) {
      line(pen, [spot_of(valley.tower), place], "#fff3b8", 3.2, dashes: [0.1, 9.0])
    }

    for other in valley.villages[..i] {
      if not valley.carries(other.place, village.place) { continue }
      line(pen, [spot_of(other.place), place], "#4d4030b0", 2.8, dashes: [0.1, 7.0])
    }
  }
}

fn swing(shown: Week) -> F64 {
  rung_at = shown.rings().last() else return 0.0
  age = F64(shown.now - rung_at)
  0.8 * (age / 7.0).sin() * (-age / 60.0).exp()
}
