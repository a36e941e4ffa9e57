// Rings of sound, and what each keeper does when one passes.
import browser
import math { tau }
import ../rules/land { Point, Ridge, longest_flight, sound_speed }
import ../rules/valley { Peal }
import ../rules/week { Nudge, Week }
import ../words
import ./colors { bell_color, ink }
import ./shapes { Pen, arc, box, caption, faded, trace_path }
import ./spot { Spot, spot_of, xy }

// How many minutes a nudge stays on show.
const nudge_minutes = 110

pub fn paint(pen: Pen, shown: Week) {
  for peal in shown.peals {
    age = shown.now - peal.rung_at
    if 0 < age <= longest_flight { paint_ring(pen, peal, age, shown.valley.ridges) }
  }

  for i, village in shown.valley.villages {
    recent = shown.nudges.filter(it => it.village == i and shown.now - it.heard_at < nudge_minutes)
    for row, nudge in recent.reversed() {
      paint_nudge(pen, nudge, spot_of(village.place), shown.now - nudge.heard_at, row)
    }
  }
}

pub fn paint_ring(pen: Pen, peal: Peal, age: Int, ridges: [Ridge]) {
  (center, radius, color) = (spot_of(peal.from), F64(age * sound_speed), bell_color(peal.bell))
  weight = if peal.bell == :tower { 2.0 } else { 1.0 }
  pen.save()
  for ridge in ridges { leave_out_shadow(pen, peal.from, ridge) }
  pen.global_alpha = 1.0 - 0.7 * F64(age) / F64(longest_flight)

  wake = min(radius, 34.0 * weight)
  arc(pen, center, radius - wake / 2.0, 0.0, tau, faded(color, 0.2), wake)
  arc(pen, center, radius, 0.0, tau, faded(ink, 0.25), 3.0 * weight + 3.0)
  for echo in 0..3 {
    echo_radius = radius - F64(echo) * 9.0 * weight
    strength = 1.0 / F64(echo + 1)
    if echo_radius <= 0.0 { break }
    arc(pen, center, echo_radius, 0.0, tau, faded(color, strength), 3.2 * weight * strength)
  }

  pen.restore()
}

// Keeps the pen off the ground that a ridge hides from a bell.
fn leave_out_shadow(pen: Pen, bell: Point, ridge: Ridge) {
  pen.begin_path()
  pen.rect(0, 0, land.width, land.height + 2)
  trace_path(pen, ridge.shadow(bell).map(corner => xy(F64(corner.x), F64(corner.y))))
  pen.clip(:evenodd)
}

fn paint_nudge(pen: Pen, nudge: Nudge, place: Spot, age: Int, row: Int) {
  (color, progress) = (bell_color(nudge.bell), F64(age) / F64(nudge_minutes))
  flash = faded(color, 1.0 - progress * 3.0)
  arc(pen, place - xy(0.0, 17.0), 21.0 + progress * 50.0, 0.0, tau, flash, 4.0)

  // The tag goes on the side of the steeple that has room for it.
  side = if place.x > F64(land.width) - 170.0 { -1.0 } else { 1.0 }
  middle = place + xy(side * 88.0, -24.0 - F64(row) * 25.0 - progress * 8.0)
  pen.global_alpha = min(1.0, (1.0 - progress) * 4.0)
  box(pen, middle - xy(60.0, 11.0), 120.0, 22.0, color, rounding: 11.0)
  caption(pen, words.shift(nudge.shift()), middle, ink, 15.0, is_bold: true)
  pen.global_alpha = 1
}
