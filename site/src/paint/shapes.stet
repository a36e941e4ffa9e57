// The few shapes that every picture is made of.
import browser
import math { tau }
import ../rules/land
import ./spot { Spot, xy }

pub type Pen = CanvasRenderingContext2D

// A map's canvas has a whole number of pixels and is scaled by its width, so it may run a little
// past the land's foot. Whatever covers the map goes down this far, or the last row would be
// missed.
pub const map_cover_height = F64(land.height) + 2.0

// Gives a canvas as many pixels as it covers on the screen. Returns true if that wiped it.
pub fn fit_to_screen(canvas: HTMLCanvasElement) -> Bool {
  density = min(window.device_pixel_ratio, 2.0)
  width = (F64(canvas.client_width) * density).round().to_int_clamped(1, 4096)
  height = (F64(canvas.client_height) * density).round().to_int_clamped(1, 4096)
  if (canvas.width, canvas.height) == (width, height) { return false }
  canvas.width = width
  canvas.height = height
  true
}

// Clears the canvas, and scales the pen so that the picture is this many units across.
pub fn begin_picture(pen: Pen, units_across: F64) {
  scale = F64(pen.canvas.width) / units_across
  pen.reset_transform()
  pen.clear_rect(0, 0, pen.canvas.width, pen.canvas.height)
  pen.scale(scale, scale)
}

pub fn trace_path(pen: Pen, spots: [Spot]) {
  for i, spot in spots {
    if i == 0 { pen.move_to(spot.x, spot.y) } else { pen.line_to(spot.x, spot.y) }
  }
}

pub fn polygon(pen: Pen, corners: [Spot], color: Str) {
  pen.begin_path()
  trace_path(pen, corners)
  pen.fill_style = color
  pen.fill()
}

pub fn line(pen: Pen, spots: [Spot], color: Str, width: F64, dashes: [F64] = []) {
  pen.begin_path()
  trace_path(pen, spots)
  stroke(pen, color, width, dashes)
}

// Part of a circle, between two angles that may come in either order.
pub fn arc(pen: Pen, center: Spot, radius: F64, from: F64, to: F64, color: Str, width: F64) {
  pen.begin_path()
  pen.arc(center.x, center.y, radius, min(from, to), max(from, to))
  stroke(pen, color, width, [])
}

fn stroke(pen: Pen, color: Str, width: F64, dashes: [F64]) {
  pen.stroke_style = color
  pen.line_width = width
  pen.line_cap = :round
  pen.line_join = :round
  pen.set_line_dash(dashes)
  pen.stroke()
}

// A slice of a disc, which runs clockwise between two angles.
pub fn wedge(pen: Pen, center: Spot, radius: F64, from: F64, to: F64, color: Str) {
  pen.begin_path()
  pen.move_to(center.x, center.y)
  pen.arc(center.x, center.y, radius, from, to)
  pen.fill_style = color
  pen.fill()
}

pub fn box(pen: Pen, corner: Spot, width: F64, height: F64, color: Str, rounding: F64 = 0.0) {
  pen.begin_path()
  pen.round_rect(corner.x, corner.y, width, height, [rounding])
  pen.fill_style = color
  pen.fill()
}

pub fn oval(pen: Pen, center: Spot, across: F64, down: F64, color: Str) {
  pen.begin_path()
  pen.ellipse(center.x, center.y, across, down, 0, 0, tau)
  pen.fill_style = color
  pen.fill()
}

pub fn disc(pen: Pen, center: Spot, radius: F64, color: Str) {
  oval(pen, center, radius, radius, color)
}

// A color such as "#ffcc00", made partly clear.
pub fn faded(color: Str, opacity: F64) -> Text {
  "{color}{(opacity * 255.0).to_int_clamped(0, 255).hex(2)}"
}

// A patch of color that fades away toward its edge.
pub fn glow(pen: Pen, center: Spot, radius: F64, color: Str, opacity: F64) {
  light = pen.create_radial_gradient(center.x, center.y, 0, center.x, center.y, radius)
  light.add_color_stop(0, faded(color, opacity))
  light.add_color_stop(1, faded(color, 0.0))
  pen.fill_style = light
  pen.fill_rect(center.x - radius, center.y - radius, 2.0 * radius, 2.0 * radius)
}

pub fn caption(pen: Pen, text: Str, middle: Spot, color: Str, size: F64, is_bold: Bool = false) {
  font = "{if is_bold { 700 } else { 400 }} {size}px Helvetica, Arial, sans-serif"
  pen.text_align = :center
  pen.fill_style = color
  Lettering.write(pen, text, font, middle + xy(0.0, size * 0.35))
}

// This is a port so that a test can read what's painted. `foot` is the middle of the baseline.
pub port Lettering {
  write(pen: Pen, text: Str, font: Str, foot: Spot)
}

pub data CanvasText {}

pub CanvasText is Lettering {
  fn write(self, pen: Pen, text: Str, font: Str, foot: Spot) {
    pen.font = font
    pen.fill_text(text, foot.x, foot.y)
  }
}
