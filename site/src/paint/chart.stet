// Each village's noon through the week, with later noons higher up.
import browser
import ../rules/clock { minutes_per_day }
import ../rules/drift { Mark }
import ../rules/forecast { Forecast }
import ../rules/week { Week, days_per_week, minutes_per_week }
import ../words { clock_time }
import ./colors { gold, mist, village_color }
import ./shapes { Pen, begin_picture, box, caption, disc, faded, line }
import ./spot { Spot, xy }

// In pixels. The row of days in chart_view.css has the same margins.
const left = 44.0
const right = 6.0
const padding = 8.0

data Axes { width: F64, height: F64, low: Int, high: Int }

fn Axes.at(self, minute: Int, noon: Int) -> Spot {
  across = F64(minute) / F64(minutes_per_week)
  down = F64(@high - noon) / F64(@high - @low)
  xy(left + across * (@width - left - right), padding + down * (@height - 2.0 * padding))
}

fn Axes.plot(self, marks: [Mark]) -> List<Spot> { marks.map(mark => @at(mark.minute, mark.noon)) }

pub fn paint(pen: Pen, shown: Week, ahead: Forecast) {
  tonight = ahead.rung else ahead.silent
  (low, high) = drift.extent(shown, tonight)
  (width, height) = (F64(pen.canvas.client_width), F64(pen.canvas.client_height))
  axes = Axes { width, height, low, high }
  begin_picture(pen, width)
  paint_grid(pen, axes)
  for peal in shown.peals.filter(it => it.bell == :tower) {
    line(pen, [axes.at(peal.rung_at, low), axes.at(peal.rung_at, high)], faded(gold, 0.4), 1.0)
    disc(pen, axes.at(peal.rung_at, low), 3.5, gold)
  }

  for i in 0..shown.noons.size {
    to_come = axes.plot(drift.future(shown, tonight, i))
    line(pen, to_come, village_color(i), 1.5, dashes: [1.5, 4.0])
    line(pen, axes.plot(drift.past(shown, i)), village_color(i), 2.5)
    disc(pen, to_come[0], 4.0, village_color(i))
  }
}

fn paint_grid(pen: Pen, axes: Axes) {
  for day in 0..days_per_week by 2 {
    corner = axes.at(day * minutes_per_day, axes.high)
    size = axes.at((day + 1) * minutes_per_day, axes.low) - corner
    box(pen, corner, size.x, size.y, "#ffffff08")
  }

  // There are never more than seven hours on the axis, so that they don't crowd.
  gap = (axes.high - axes.low).ceil_div(6 * 120) * 120
  for row in 0..=(axes.high - axes.low) / gap {
    noon = axes.low + row * gap
    line(pen, [axes.at(0, noon), axes.at(minutes_per_week, noon)], "#ffffff12", 1.0)
    caption(pen, clock_time(noon), axes.at(0, noon) - xy(26.0, 0.0), mist, 11.0)
  }
}
