// The land itself, which is painted once for each valley. Only the mountains matter to the game.
import browser
import math { tau }
import random { Rng }
import ../rules/land { Ridge }
import ../rules/valley { Valley }
import ./shapes { Pen, begin_picture, box, disc, glow, map_cover_height, oval, polygon }
import ./spot { Area, Spot, polar, spot_of, xy }

const width = F64(land.width)
const height = F64(land.height)
const crop_colors: List<Text> = ["#e3cc7b", "#c9c873", "#d9b76a", "#9dbd68", "#ecdc9a"]
const rock_colors = [("#b3a99c", "#716f7e"), ("#c6bba8", "#807d8c"), ("#a19a92", "#636373")]
const leaf_colors: List<Text> = ["#5f9450", "#73a455", "#4f8650", "#8fae4f"]

type Kind = peak(tallness: F64) | pine | oak | sheep
data Prop { kind: Kind, foot: Spot }

data Terrain { homes: List<Spot>, peaks: List<Prop>, lake: Spot, rng: Rng }

fn terrain_of(valley: Valley) -> Terrain {
  var rng = random.new(u64(valley.tower.x + valley.tower.y))
  homes = valley.villages.map(village => spot_of(village.place)) + [spot_of(valley.tower)]
  var peaks = List<Prop>()
  for ridge in valley.ridges { peaks.append(peaks_along(ridge, edit rng)) }
  lake = loneliest_spot(homes + peaks.map(peak => peak.foot), edit rng)
  Terrain { homes, peaks, lake, rng }
}

// What the mountains and the lake cover once they're painted, where nothing should be built.
pub fn rough_ground(valley: Valley) -> (List<Area>, Area) {
  terrain = terrain_of(valley)
  mountains = terrain.peaks.filter_map(peak => {
    :peak(tallness) = peak.kind else return none
    Area { middle: peak.foot - xy(0.0, 0.43) * tallness, size: xy(1.44, 1.14) * tallness }
  })

  (mountains, Area { middle: terrain.lake, size: xy(150.0, 82.0) })
}

pub fn paint(pen: Pen, valley: Valley) {
  terrain = terrain_of(valley)
  (homes, lake, heights) = (terrain.homes, terrain.lake, terrain.peaks.map(peak => peak.foot))
  var rng = copy terrain.rng
  props = terrain.peaks + woods_and_flocks(homes + [lake], heights, edit rng)

  begin_picture(pen, width)
  paint_meadow(pen, edit rng)
  for home in homes[..valley.villages.size] { paint_fields(pen, home, edit rng) }
  for foot in heights { glow(pen, foot, 85.0, "#5c8058", 0.24) }
  paint_lake(pen, lake, edit rng)
  for prop in props.sorted_by(prop => prop.foot.y.ordered_bits()) {
    match prop.kind {
      :peak(tallness) => paint_peak(pen, prop.foot, tallness, edit rng)
      :pine => paint_pine(pen, prop.foot, between(edit rng, 15.0, 25.0))
      :oak => paint_oak(pen, prop.foot, edit rng)
      :sheep => paint_sheep(pen, prop.foot)
    }
  }
}

fn between(edit rng: Rng, low: F64, high: F64) -> F64 { low + (high - low) * rng.float() }

fn anywhere(edit rng: Rng, margin: F64 = 0.0) -> Spot {
  x = between(edit rng, margin, width - margin)
  xy(x, between(edit rng, margin, height - margin))
}

// The peaks shrink toward a ridge's ends, so that they cover little but what stops the sound.
fn peaks_along(ridge: Ridge, edit rng: Rng) -> List<Prop> {
  (from, along) = (spot_of(ridge.from), spot_of(ridge.to) - spot_of(ridge.from))
  count = (along.length() / 19.0).to_int_clamped(2, 100)
  var peaks = List<Prop>()
  for i in 0..=count {
    share = F64(i) / F64(count)
    swell = (share * tau / 2.0).sin()
    tallness = 30.0 + swell * between(edit rng, 8.0, 38.0)
    aside = polar(along.angle() + tau / 4.0, swell * between(edit rng, 10.0, 26.0))
    middle = from + along * share + aside * (if i % 2 == 0 { 1.0 } else { -1.0 })
    peaks.push(Prop { kind: :peak(tallness), foot: middle + xy(0.0, tallness * 0.35) })
  }

  peaks
}

fn loneliest_spot(taken: [Spot], edit rng: Rng) -> Spot {
  var best = xy(0.0, 0.0), most_room = 0.0
  for _ in 0..200 {
    spot = anywhere(edit rng, margin: 75.0)
    var room = width
    for other in taken { room = min(room, (other - spot).length()) }
    if room > most_room { (best, most_room) = (spot, room) }
  }

  best
}

fn woods_and_flocks(clearings: [Spot], heights: [Spot], edit rng: Rng) -> List<Prop> {
  phase = rng.float() * tau
  var props = List<Prop>()
  for _ in 0..2200 {
    foot = anywhere(edit rng, margin: -10.0)
    if foot.is_within(92.0, clearings) or foot.is_within(34.0, heights) { continue }

    // Crossed waves make patches of forest, which thicken toward the map's edge.
    rim = xy(foot.x / width - 0.5, foot.y / height - 0.5).length()
    thickness = (foot.x / 70.0 + phase).sin() * (foot.y / 55.0 + foot.x / 160.0).sin() + rim * 1.9
    if thickness > between(edit rng, 1.05, 1.5) {
      props.push(Prop { kind: if rng.chance(0.7) { :pine } else { :oak }, foot })
    } else if rng.chance(0.02) {
      props.push(Prop { kind: :oak, foot })
    } else if thickness < -0.3 and rng.chance(0.3) {
      props.push(Prop { kind: :sheep, foot })
    }
  }

  props
}

fn paint_meadow(pen: Pen, edit rng: Rng) {
  box(pen, xy(0.0, 0.0), width, map_cover_height, "#9dbf72")
  for i in 0..70 {
    center = anywhere(edit rng)
    color = if i % 2 == 0 { "#cfdc8c" } else { "#6fa262" }
    glow(pen, center, between(edit rng, 60.0, 170.0), color, 0.4)
  }
}

fn paint_fields(pen: Pen, home: Spot, edit rng: Rng) {
  pen.save()
  pen.translate(home.x, home.y + 12.0)
  pen.scale(1, 0.62)
  pen.rotate(between(edit rng, 0.3, 1.2))
  pen.global_alpha = 0.75
  for row in -3..3 {
    for column in -3..3 {
      corner = xy(F64(column) * 42.0, F64(row) * 36.0)
      if (corner + xy(20.0, 17.0)).length() > between(edit rng, 70.0, 125.0) { continue }
      box(pen, corner, 39.0, 33.0, crop_colors[rng.below(crop_colors.size)], rounding: 4.0)
      for furrow in 1..5 {
        box(pen, corner + xy(3.0, F64(furrow) * 6.4), 33.0, 1.2, "#6b5a2426")
      }
    }
  }

  pen.restore()
}

fn paint_lake(pen: Pen, center: Spot, edit rng: Rng) {
  var pools = List<Spot>()
  for i in -2..=2 {
    pools.push(center + xy(F64(i) * 15.0, between(edit rng, -16.0, 16.0)))
  }

  for (radius, color) in [(45.0, "#d9d7a0"), (40.0, "#86c0c8"), (29.0, "#6aabbf")] {
    for pool in pools { oval(pen, pool, radius, radius * 0.55, color) }
  }

  for pool in pools { box(pen, pool, 12.0, 1.3, "#ffffff80") }
}

fn paint_peak(pen: Pen, foot: Spot, tallness: F64, edit rng: Rng) {
  top = foot + xy(between(edit rng, -5.0, 5.0), -tallness)
  (left, right) = (foot - xy(tallness * 0.72, 0.0), foot + xy(tallness * 0.72, 0.0))
  front = foot + xy(tallness * 0.12, tallness * 0.14)
  crook = top + (front - top) * 0.4 - xy(tallness * 0.09, 0.0)
  polygon(pen, [front, right + xy(tallness * 0.35, 2.0), right - xy(8.0, 10.0)], "#2c403030")
  (sunny, shady) = rock_colors[rng.below(rock_colors.size)]
  polygon(pen, [left, top, right, front], sunny)
  polygon(pen, [top, right, front, crook], shady)
  if tallness < 46.0 { return }
  polygon(pen, [top, top + (left - top) * 0.36, top + xy(-0.1, 0.28) * tallness, crook], "#fffdf6")
  polygon(pen, [top, top + (right - top) * 0.36, top + xy(0.07, 0.28) * tallness, crook], "#cbd3e6")
}

fn paint_pine(pen: Pen, foot: Spot, size: F64) {
  oval(pen, foot + xy(4.0, 0.0), size * 0.4, size * 0.13, "#23402a38")
  top = foot - xy(0.0, size)
  polygon(pen, [top, foot + xy(-size * 0.3, -1.0), foot + xy(size * 0.3, -1.0)], "#3f7a55")
  polygon(pen, [top, foot, foot + xy(size * 0.3, -1.0)], "#2c5d49")
}

fn paint_oak(pen: Pen, foot: Spot, edit rng: Rng) {
  radius = between(edit rng, 5.5, 8.5)
  crown = foot - xy(0.0, radius + 3.0)
  oval(pen, foot + xy(4.0, 0.0), radius * 1.1, radius * 0.35, "#23402a38")
  box(pen, foot - xy(1.0, 6.0), 2.0, 6.0, "#6b4f35")
  disc(pen, crown, radius, leaf_colors[rng.below(leaf_colors.size)])
  disc(pen, crown - xy(2.0, 2.0), radius * 0.55, "#ffffcc28")
}

fn paint_sheep(pen: Pen, foot: Spot) {
  oval(pen, foot + xy(1.0, 2.5), 4.0, 1.3, "#23402a38")
  oval(pen, foot, 3.8, 2.6, "#fbf8ec")
  disc(pen, foot + xy(-3.8, -0.4), 1.4, "#463c38")
}
