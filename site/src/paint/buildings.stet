// The villages, and the player's tower.
import browser
import math { tau }
import ./colors { cream, gold, ink }
import ./shapes { Pen, box, disc, glow, line, oval, polygon, wedge }
import ./spot { Area, Spot, dial_angle, polar, xy }

// Where the cottages stand round a steeple, from the back to the front.
const cottages = [
  xy(-29.0, 0.0), xy(33.0, 2.0), xy(-49.0, 13.0), xy(51.0, 17.0), xy(-26.0, 21.0), xy(27.0, 22.0),
]

// What a village and the tower cover, with the ground that they stand on.
pub fn village_area(place: Spot) -> Area {
  Area { middle: place + xy(2.0, -14.5), size: xy(136.0, 99.0) }
}

pub fn tower_area(place: Spot) -> Area {
  Area { middle: place - xy(0.0, 16.5), size: xy(80.0, 109.0) }
}

// A steeple alone, from the tip of its spire to just under its foot, and a little wider than its
// clock. It serves for the tower too, where it takes in the great bell.
pub const spire_height = 64.0
pub const steeple_size = xy(44.0, spire_height + 20.0)

pub fn steeple_area(place: Spot) -> Area {
  Area { middle: place + xy(0.0, steeple_size.y / 2.0 - spire_height), size: steeple_size }
}

pub fn paint_village(pen: Pen, place: Spot, color: Str) {
  oval(pen, place + xy(2.0, 14.0), 68.0, 21.0, "#dccfa2e0")
  for offset in cottages { paint_cottage(pen, place + offset) }
  paint_masonry(pen, place + xy(0.0, 18.0), 13.0, 56.0, "#efe4c8")
  paint_spire(pen, place - xy(0.0, 37.0), 17.0, 27.0, color)
}

fn paint_cottage(pen: Pen, foot: Spot) {
  box(pen, foot - xy(10.0, 11.0), 20.0, 11.0, "#fbf3dd")
  box(pen, foot + xy(4.0, -11.0), 6.0, 11.0, "#cfc0a2")
  box(pen, foot - xy(6.0, 8.0), 4.0, 4.5, "#5a4636")
  roof = [xy(-12.5, -10.5), xy(-7.0, -20.0), xy(7.0, -20.0), xy(12.5, -10.5)]
  polygon(pen, roof.map(corner => foot + corner), "#a9573f")
}

fn paint_masonry(pen: Pen, foot: Spot, half_width: F64, height: F64, color: Str) {
  oval(pen, foot + xy(7.0, 0.0), half_width * 1.7, 4.5, "#23302a40")
  box(pen, foot - xy(half_width, height), half_width * 2.0, height, color)
  box(pen, foot + xy(half_width * 0.4, -height), half_width * 0.6, height, "#40302a30")
  box(pen, foot - xy(4.0, 11.0), 7.0, 11.0, "#5a4636", rounding: 2.0)
}

fn paint_spire(pen: Pen, eaves: Spot, half_width: F64, height: F64, color: Str) {
  (top, right) = (eaves - xy(0.0, height), eaves + xy(half_width, 0.0))
  left = eaves - xy(half_width, 0.0)
  polygon(pen, [left, top, right], color)
  polygon(pen, [eaves + xy(half_width * 0.3, 0.0), top, right], "#20183040")
  line(pen, [left, top, right, left], "#3a302c90", 1.0)
}

pub fn paint_lamps(pen: Pen, place: Spot, brightness: F64) {
  pen.global_alpha = brightness
  glow(pen, place + xy(0.0, 6.0), 85.0, "#ffb84d", 0.38)
  for offset in cottages { box(pen, place + offset - xy(6.0, 8.0), 4.0, 4.5, "#ffe9a0") }
  pen.global_alpha = 1
}

// A village's clock has one hand, which goes round once a day and points up at noon. `reading` is
// in minutes after noon.
pub fn paint_clock(pen: Pen, place: Spot, reading: Int, color: Str) {
  center = place - xy(0.0, 17.0)
  disc(pen, center, 19.5, ink)
  disc(pen, center, 18.3, color)
  disc(pen, center, 15.3, cream)
  wedge(pen, center, 15.3, 0.0, tau / 2.0, "#a5afd2")
  disc(pen, center - xy(0.0, 11.0), 3.0, "#f0a020")
  line(pen, [center, center + polar(dial_angle(reading + 720), 13.0)], ink, 3.2)
  disc(pen, center, 3.0, ink)
}

// `swing` is how far the great bell leans, in radians.
pub fn paint_tower(pen: Pen, place: Spot, swing: F64) {
  oval(pen, place + xy(0.0, 25.0), 40.0, 13.0, "#e6d9ab70")
  paint_masonry(pen, place + xy(0.0, 26.0), 19.0, 66.0, "#cdbfa8")
  box(pen, place + xy(-22.0, 1.0), 44.0, 4.0, "#948672")
  box(pen, place - xy(14.0, 35.0), 28.0, 34.0, "#2d2433", rounding: 9.0)
  paint_spire(pen, place - xy(0.0, 39.0), 25.0, 32.0, gold)

  pen.save()
  pen.translate(place.x, place.y - 30.0)
  pen.rotate(swing)
  disc(pen, xy(0.0, 22.0), 2.8, "#b9852a")
  disc(pen, xy(0.0, 8.0), 6.5, gold)
  polygon(
    pen,
    [xy(-6.5, 8.0), xy(6.5, 8.0), xy(7.5, 16.0), xy(11.0, 21.0), xy(-11.0, 21.0), xy(-7.5, 16.0)],
    gold,
  )
  pen.restore()
}
