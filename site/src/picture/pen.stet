// Small shapes that all the drawings share.
import browser
import math { tau }
import ./bounds { Bounds, bounds_of }
import ./camera { Camera }
import ./spot { Spot }

pub type Pen = CanvasRenderingContext2D

pub const ink = "#16263a"
pub const font = "600 12px system-ui, sans-serif"
const knob_radius = 10.5

pub fn size_of(canvas: HTMLCanvasElement) -> Spot {
  box = canvas.get_bounding_client_rect()
  Spot { x: box.width, y: box.height }
}

// Wipes the canvas, and returns a pen that draws in CSS pixels and is sharp on a dense screen.
pub fn fresh_pen(canvas: HTMLCanvasElement, size: Spot) -> Pen? {
  density = window.device_pixel_ratio
  width = (size.x * density).round().to_int_clamped(1, 16_000)
  height = (size.y * density).round().to_int_clamped(1, 16_000)
  if canvas.width != width { canvas.width = width }
  if canvas.height != height { canvas.height = height }

  pen = try canvas.get_context("2d")
  pen.set_transform(density, 0, 0, density, 0, 0)
  pen.clear_rect(0, 0, size.x + 1.0, size.y + 1.0)
  pen.line_cap = :round
  pen.line_join = :round
  pen
}

pub fn outline(pen: Pen, spots: [Spot]) {
  pen.begin_path()
  for spot in spots { pen.line_to(spot.x, spot.y) }
}

pub fn stroke(pen: Pen, color: Str, width: F64, dashes: [F64] = []) {
  pen.stroke_style = color
  pen.line_width = width
  pen.set_line_dash(dashes)
  pen.stroke()
}

pub fn fill(pen: Pen, color: Str) {
  pen.fill_style = color
  pen.fill()
}

pub fn line(pen: Pen, spots: [Spot], color: Str, width: F64, dashes: [F64] = []) {
  outline(pen, spots)
  stroke(pen, color, width, dashes: dashes)
}

pub fn polygon(pen: Pen, spots: [Spot], color: Str) {
  outline(pen, spots)
  pen.close_path()
  fill(pen, color)
}

pub fn disc(pen: Pen, center: Spot, radius: F64, color: Str) {
  pen.begin_path()
  pen.arc(center.x, center.y, radius, 0, tau)
  fill(pen, color)
}

// Begins a path round a level circle, whose center and radius are in meters.
pub fn ring(pen: Pen, camera: Camera, center: Spot, height: F64, radius: F64) {
  spot = camera.project(center, height)
  across = radius * camera.scale
  pen.begin_path()
  pen.ellipse(spot.x, spot.y, across, across * camera.tilt.cos(), 0, 0, tau)
}

// A few words on a rounded backing.
pub data Tag { center: Spot, words: Text }

fn Tag.half_size(self, pen: Pen) -> Spot {
  pen.font = font
  Spot { x: pen.measure_text(@words).width / 2.0 + 6.0, y: 9.0 }
}

pub fn Tag.bounds(self, pen: Pen) -> Bounds {
  half = @half_size(pen)
  bounds_of([@center - half, @center + half])
}

pub fn Tag.draw(self, pen: Pen, color: Str = "#fff", backing: Str = ink) {
  half = @half_size(pen)
  pen.begin_path()
  pen.round_rect(@center.x - half.x, @center.y - half.y, 2.0 * half.x, 2.0 * half.y, half.y)
  fill(pen, backing)
  write(pen, @center, @words, color)
}

// A round handle, which may have a letter or a number on it.
pub data Knob { center: Spot, color: Literal, name: Text = "" }

pub fn Knob.bounds(self) -> Bounds { bounds_of([@center], beyond: knob_radius) }

pub fn Knob.draw(self, pen: Pen) {
  disc(pen, @center, knob_radius, "#fff")
  disc(pen, @center, knob_radius - 2.0, @color)
  write(pen, @center, @name, "#fff")
}

pub fn write(pen: Pen, at: Spot, words: Str, color: Str) {
  pen.font = font
  pen.text_align = :center
  pen.text_baseline = :middle
  pen.fill_style = color
  pen.fill_text(words, at.x, at.y + 0.5)
}
