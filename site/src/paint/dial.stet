// The day as a wheel, with a track for each village. It's what the player aims by.
import browser
import math { tau }
import ../rules/clock
import ../rules/forecast { Forecast }
import ../rules/week { Week }
import ./colors { cream, gold, ink, mist, village_color }
import ./shapes { Pen, arc, begin_picture, caption, disc, faded, glow, line, polygon, wedge }
import ./spot { Spot, dial_angle, polar, xy }

const size = 320.0
const center = xy(size / 2.0, size / 2.0)
const rim = 148.0
const outer_track = 122.0

pub fn paint(pen: Pen, shown: Week, ahead: Forecast) {
  begin_picture(pen, size)
  paint_face(pen)

  span = clock.span_of(shown.noons)
  (from, to) = (dial_angle(span.start), dial_angle(span.start + span.length))
  wedge(pen, center, rim - 11.0, from, to, "#ffffff14")

  gap = min(26.0, 82.0 / F64(max(shown.noons.size - 1, 1)))
  tracks = List.filled_by(shown.noons.size, i => outer_track - F64(i) * gap)
  for radius in tracks { arc(pen, center, radius, 0.0, tau, "#ffffff16", 1.0) }
  paint_hand(pen, shown.time())

  tonight = ahead.tonight()
  bead = min(10.0, gap * 0.55)
  for i, radius in tracks {
    paint_pull(pen, shown.noons[i], tonight.noons[i], radius, bead, village_color(i))
    noon = at(shown.noons[i], radius)
    disc(pen, noon, bead, village_color(i))
    caption(pen, shown.valley.villages[i].name[..1], noon, ink, bead * 1.3, is_bold: true)
    for minute in forecast.landings(shown, i) { paint_diamond(pen, at(minute, radius)) }
  }
}

fn at(minute: Int, radius: F64) -> Spot { center + polar(dial_angle(minute), radius) }

fn paint_face(pen: Pen) {
  sky = pen.create_linear_gradient(0, 0, 0, size)
  for (stop, color) in [
    (0.0, "#ffe9a8"), (0.3, "#f7bd7a"), (0.5, "#d98f85"), (0.7, "#4b4488"), (1.0, "#272f63"),
  ] {
    sky.add_color_stop(stop, color)
  }

  pen.begin_path()
  pen.arc(center.x, center.y, rim + 10.0, 0, tau)
  pen.fill_style = sky
  pen.fill()
  disc(pen, center, rim - 10.0, "#11162a")
  for hour in 0..24 {
    (spot, color) = (at(hour * 60, rim), if 6 <= hour <= 18 { ink } else { mist })
    if hour % 3 == 0 {
      caption(pen, hour.zero_pad(2), spot, color, 11.5, is_bold: true)
    } else {
      disc(pen, spot, 1.2, color)
    }
  }
}

fn paint_hand(pen: Pen, time: Int) {
  line(pen, [center, at(time, rim - 11.0)], cream, 2.0)
  if 6 * 60 <= time < 18 * 60 {
    glow(pen, center, 36.0, gold, 0.6)
    disc(pen, center, 14.0, gold)
  } else {
    disc(pen, center, 14.0, cream)
    disc(pen, center + xy(4.0, -2.5), 11.0, "#11162a")
  }
}

// A trail from a noon to the hollow ring where it will be tonight.
fn paint_pull(
  pen: Pen,
  noon: clock.TimeOfDay,
  tonight: clock.TimeOfDay,
  radius: F64,
  bead: F64,
  color: Str,
) {
  (from, to) = (dial_angle(noon), dial_angle(noon + clock.reading(noon, tonight)))
  arc(pen, center, radius, from, to, faded(color, 0.45), 4.0)
  disc(pen, at(tonight, radius), bead * 0.75, color)
  disc(pen, at(tonight, radius), bead * 0.75 - 2.0, "#11162a")
}

fn paint_diamond(pen: Pen, spot: Spot) {
  for (reach, color) in [(7.5, ink), (5.5, gold)] {
    polygon(pen, List.filled_by(4, i => spot + polar(F64(i) * tau / 4.0, reach)), color)
  }
}
