// The night that the valley agrees: every bell rings at once, and lanterns go up.
import browser
import random
import ../rules/land { longest_flight }
import ../rules/valley { Peal, Valley }
import ./ripples
import ./shapes { Pen, box, glow }
import ./spot { Spot, spot_of, xy }

// In the game's minutes. The picture then stays as it is.
pub const length = 600
pub const strokes = [0, 70, 140]

const lanterns_in_all = 70

pub fn paint(pen: Pen, valley: Valley, minutes: Int) {
  var rng = random.new(12)
  for i, village in valley.villages {
    for rung_at in strokes.filter(it => 0 < minutes - it <= longest_flight) {
      peal = Peal { bell: :village(i), from: village.place, rung_at }
      ripples.paint_ring(pen, peal, minutes - rung_at, valley.ridges)
    }

    for _ in 0..lanterns_in_all / valley.villages.size {
      released = rng.float() * 200.0
      sideways = rng.normal() * 95.0
      journey = xy(sideways, -35.0 - rng.float() * F64(village.place.y) * 0.8)
      progress = (F64(minutes) - released) / (F64(length) - released)
      if progress <= 0.0 { continue }
      eased = 1.0 - (1.0 - progress).powi(2)
      paint_lantern(pen, spot_of(village.place) + journey * eased, 3.0 + eased * 3.5)
    }
  }
}

fn paint_lantern(pen: Pen, spot: Spot, size: F64) {
  glow(pen, spot, size * 3.0, "#ffb347", 0.55)
  box(pen, spot - xy(0.5, 0.7) * size, size, size * 1.4, "#ffe7a3", rounding: 2.0)
}
