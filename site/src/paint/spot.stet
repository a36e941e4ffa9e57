import math { tau }
import ../rules/clock { minutes_per_day }
import ../rules/land { Point }

// A position or an offset in a picture, with y pointing down.
pub data Spot { x: F64, y: F64 }
pub Spot is vector

pub fn xy(x: F64, y: F64) -> Spot { Spot { x, y } }

pub fn spot_of(point: Point) -> Spot { xy(F64(point.x), F64(point.y)) }

// An offset of this length, at an angle that's clockwise from the right.
pub fn polar(angle: F64, length: F64) -> Spot { xy(angle.cos(), angle.sin()) * length }

// Where a time is on a 24-hour dial, which has 12:00 at the top.
pub fn dial_angle(minute: Int) -> F64 { (F64(minute) / F64(minutes_per_day) + 0.25) * tau }

pub fn Spot.length(self) -> F64 { @x.hypot(@y) }

pub fn Spot.angle(self) -> F64 { @y.atan2(@x) }

pub fn Spot.is_within(self, distance: F64, others: [Spot]) -> Bool {
  others.any(other => (other - self).length() < distance)
}

// An upright rectangle.
pub data Area { middle: Spot, size: Spot }

// How much of it the others cover, counting a place again for each that covers it.
pub fn Area.overlap_with(self, others: [Area]) -> F64 {
  var total = 0.0
  for other in others {
    (reach, apart) = ((@size + other.size) * 0.5, @middle - other.middle)
    across = min(reach.x - apart.x.abs(), min(@size.x, other.size.x))
    down = min(reach.y - apart.y.abs(), min(@size.y, other.size.y))
    total += max(across, 0.0) * max(down, 0.0)
  }

  total
}

pub fn Area.is_on_map(self, margin: F64) -> Bool {
  reach = @size * 0.5 + xy(margin, margin)
  reach.x <= @middle.x <= F64(land.width) - reach.x
    and reach.y <= @middle.y <= F64(land.height) - reach.y
}
