// Short words for the few things that the scene does with a canvas.
import browser
import math { tau }

// The scene is drawn in these units, whatever its size on the screen.
pub const scene_width = 1000.0
pub const scene_height = 720.0

pub data Brush { pen: CanvasRenderingContext2D }

// `outline` is written as an SVG path is.
pub fn Brush.shape(self, outline: Str, color: Str) {
  @pen.fill_style = color
  @pen.fill(Path2D(outline))
}

pub fn Brush.line(self, outline: Str, color: Str, width: F64) {
  @pen.stroke_style = color
  @pen.line_width = width
  @pen.stroke(Path2D(outline))
}

pub fn Brush.dashes(self, outline: Str, color: Str, width: F64) {
  @pen.save()
  @pen.set_line_dash([5, 7])
  @line(outline, color, width)
  @pen.restore()
}

pub fn Brush.box(self, x: F64, y: F64, width: F64, height: F64, color: Str) {
  @pen.fill_style = color
  @pen.fill_rect(x, y, width, height)
}

pub fn Brush.oval(self, x: F64, y: F64, across: F64, down: F64, color: Str) {
  @pen.fill_style = color
  @pen.begin_path()
  @pen.ellipse(x, y, across, down, 0, 0, tau)
  @pen.fill()
}

pub fn Brush.dot(self, x: F64, y: F64, radius: F64, color: Str) {
  @oval(x, y, radius, radius, color)
}

// `rgb` is three numbers, as in "255 200 120".
pub fn Brush.glow(self, x: F64, y: F64, radius: F64, rgb: Str, strength: F64) {
  light = @pen.create_radial_gradient(x, y, 0, x, y, radius)
  light.add_color_stop(0, "rgb({rgb} / {strength})")
  light.add_color_stop(1, "rgb({rgb} / 0)")
  @pen.fill_style = light
  @pen.fill_rect(x - radius, y - radius, radius * 2.0, radius * 2.0)
}

// Fills a shape with colors that blend evenly from `top` down to `bottom`.
pub fn Brush.wash(self, outline: Str, top: F64, bottom: F64, colors: [Str]) {
  blend = @pen.create_linear_gradient(0, top, 0, bottom)
  for index, color in colors {
    blend.add_color_stop(F64(index) / F64(colors.size - 1), color)
  }

  @pen.fill_style = blend
  @pen.fill(Path2D(outline))
}

// Runs `draw` with the origin moved, and then puts the pen back as it was.
pub fn Brush.at(self, x: F64, y: F64, draw: fn(), scale: F64 = 1.0) {
  @pen.save()
  @pen.translate(x, y)
  @pen.scale(scale, scale)
  draw()
  @pen.restore()
}

pub fn Brush.faded(self, opacity: F64, draw: fn()) {
  if opacity < 0.01 { return }
  @pen.save()
  @pen.global_alpha = @pen.global_alpha * opacity
  draw()
  @pen.restore()
}

pub fn Brush.inside(self, outline: Str, draw: fn()) {
  @pen.save()
  @pen.clip(Path2D(outline))
  draw()
  @pen.restore()
}

// A number from 0 to 1 that looks random, but is the same in every frame.
pub fn scatter(index: Int, salt: Int) -> F64 {
  wave = (F64(index) * 12.9898 + F64(salt) * 78.233).sin() * 43758.5453
  wave - wave.floor()
}
