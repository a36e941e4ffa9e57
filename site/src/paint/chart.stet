// Each village's noon through the week, with later noons higher up.
import browser
import ../rules/clock { minutes_per_day }
import ../rules/drift { Mark }
import ../rules/forecast { Forecast }
import ../rules/week { Week, days_per_week }
import ../words { clock_time, duration }
import ./colors { gold, mist, village_color }
import ./shapes { Pen, begin_picture, box, caption, disc, faded, line }
import ./spot { Spot, xy }

// In pixels. The rows of days in chart_view.css have the same margins.
const left = 44.0
const right = 6.0
const padding = 8.0

const band_color = "#7df0a8"

// The hours on the axis are a whole number of `step`s apart.
data Axes { width: F64, height: F64, first_day: Int, last_day: Int, low: Int, high: Int, step: Int }

fn Axes.start(self) -> Int { @first_day * minutes_per_day }

fn Axes.end(self) -> Int { (@last_day + 1) * minutes_per_day }

fn Axes.at(self, minute: Int, noon: Int) -> Spot {
  across = F64(minute - @start()) / F64(@end() - @start())
  down = F64(@high - noon) / F64(@high - @low)
  xy(left + across * (@width - left - right), padding + down * (@height - 2.0 * padding))
}

fn Axes.plot(self, marks: [Mark]) -> List<Spot> {
  drift.since(marks, @start()).map(mark => @at(mark.minute, mark.noon))
}

pub fn paint(pen: Pen, shown: Week, ahead: Forecast, is_close_up: Bool) {
  tonight = ahead.tonight()
  ((first_day, last_day), (low, high), step) = if is_close_up {
    // Making room for a ring that would scatter the noons would squash the finish again.
    closer = if tonight.spread() <= ahead.silent.spread() { tonight } else { ahead.silent }
    (drift.close_up_days(shown), drift.close_up_extent(shown, closer), drift.close_up_step)
  } else {
    ((0, days_per_week - 1), drift.extent(shown, tonight), drift.axis_step)
  }

  (width, height) = (F64(pen.canvas.client_width), F64(pen.canvas.client_height))
  axes = Axes { width, height, first_day, last_day, low, high, step }
  begin_picture(pen, width)
  paint_grid(pen, axes)
  if is_close_up { paint_band(pen, axes, shown) }
  for rung_at in shown.rings().filter(it => it >= axes.start()) {
    line(pen, [axes.at(rung_at, low), axes.at(rung_at, high)], faded(gold, 0.4), 1.0)
    disc(pen, axes.at(rung_at, low), 3.5, gold)
  }

  for i in 0..shown.noons.size {
    to_come = axes.plot(drift.future(shown, tonight, i))
    line(pen, to_come, village_color(i), 1.5, dashes: [1.5, 4.0])
    line(pen, axes.plot(drift.past(shown, i)), village_color(i), 2.5)
    disc(pen, to_come[0], 4.0, village_color(i))
  }
}

fn paint_grid(pen: Pen, axes: Axes) {
  for day in axes.first_day..=axes.last_day {
    if day % 2 == 1 { continue }
    corner = axes.at(day * minutes_per_day, axes.high)
    size = axes.at((day + 1) * minutes_per_day, axes.low) - corner
    box(pen, corner, size.x, size.y, "#ffffff08")
  }

  // There are never more than seven hours on the axis, so that they don't crowd.
  gap = (axes.high - axes.low).ceil_div(6 * axes.step) * axes.step
  for row in 0..=(axes.high - axes.low) / gap {
    noon = axes.low + row * gap
    line(pen, [axes.at(axes.start(), noon), axes.at(axes.end(), noon)], "#ffffff12", 1.0)
    caption(pen, clock_time(noon), axes.at(axes.start(), noon) - xy(26.0, 0.0), mist, 11.0)
  }
}

fn paint_band(pen: Pen, axes: Axes, shown: Week) {
  (bottom, top) = drift.band(shown)
  corner = axes.at(axes.start(), top)
  size = axes.at(axes.end(), bottom) - corner
  box(pen, corner, size.x, size.y, faded(band_color, 0.25))
  caption(pen, duration(top - bottom), corner + xy(size.x - 26.0, size.y / 2.0), band_color, 11.0)
}
