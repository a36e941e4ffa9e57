// Rings of sound, and what each keeper does when one passes.
import browser
import math { tau }
import ../rules/land { Point, Ridge, longest_flight, sound_speed }
import ../rules/valley { Peal }
import ../rules/week { Nudge, Week }
import ./colors { bell_color, ink }
import ./labels
import ./shapes { Pen, arc, box, caption, faded, map_cover_height, trace_path }
import ./spot { spot_of, xy }
import ./tags { Tag }

pub fn paint(pen: Pen, shown: Week) {
  for peal in shown.peals {
    age = shown.now - peal.rung_at
    if 0 < age <= longest_flight { paint_ring(pen, peal, age, shown.valley.ridges) }
  }

  for nudge in tags.recent_nudges(shown) { paint_flash(pen, shown, nudge) }
  size = labels.name_size(F64(pen.canvas.client_width))
  for tag in tags.lay_out(shown, size).sorted_by(it => it.nudge.village) {
    paint_tag(pen, shown, tag, size)
  }
}

pub fn paint_ring(pen: Pen, peal: Peal, age: Int, ridges: [Ridge]) {
  (center, radius, color) = (spot_of(peal.from), F64(age * sound_speed), bell_color(peal.bell))
  weight = if peal.bell == :tower { 2.0 } else { 1.0 }
  pen.save()
  for ridge in ridges { leave_out_shadow(pen, peal.from, ridge) }
  pen.global_alpha = 1.0 - 0.7 * F64(age) / F64(longest_flight)

  wake = min(radius, 34.0 * weight)
  arc(pen, center, radius - wake / 2.0, 0.0, tau, faded(color, 0.2), wake)
  arc(pen, center, radius, 0.0, tau, faded(ink, 0.25), 3.0 * weight + 3.0)
  for echo in 0..3 {
    echo_radius = radius - F64(echo) * 9.0 * weight
    strength = 1.0 / F64(echo + 1)
    if echo_radius <= 0.0 { break }
    arc(pen, center, echo_radius, 0.0, tau, faded(color, strength), 3.2 * weight * strength)
  }

  pen.restore()
}

// Keeps the pen off the ground that a ridge hides from a bell.
fn leave_out_shadow(pen: Pen, bell: Point, ridge: Ridge) {
  pen.begin_path()
  pen.rect(0, 0, land.width, map_cover_height)
  trace_path(pen, ridge.shadow(bell).map(corner => xy(F64(corner.x), F64(corner.y))))
  pen.clip(:evenodd)
}

// How far a nudge is through its time on show, from 0 to 1.
fn progress_of(shown: Week, nudge: Nudge) -> F64 {
  F64(shown.now - nudge.heard_at) / F64(tags.minutes_shown)
}

fn paint_flash(pen: Pen, shown: Week, nudge: Nudge) {
  (place, progress) =
    (spot_of(shown.valley.villages[nudge.village].place), progress_of(shown, nudge))
  flash = faded(bell_color(nudge.bell), 1.0 - progress * 3.0)
  arc(pen, place - xy(0.0, 17.0), 21.0 + progress * 50.0, 0.0, tau, flash, 4.0)
}

fn paint_tag(pen: Pen, shown: Week, tag: Tag, letter_size: F64) {
  progress = progress_of(shown, tag.nudge)
  (middle, size) = (tag.area.middle - xy(0.0, progress * tags.rise), tag.area.size)
  pen.global_alpha = min(1.0, (1.0 - progress) * 4.0)
  box(pen, middle - size * 0.5, size.x, size.y, bell_color(tag.nudge.bell), rounding: size.y / 2.0)
  caption(pen, tag.text, middle, ink, letter_size, is_bold: true)
  pen.global_alpha = 1
}
