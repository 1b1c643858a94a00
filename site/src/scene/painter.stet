// Paints a Picture in layers, and eases from one picture to the next.
import ../rules/weather { Wind }
import ./brush { Brush }
import ./fog { Fog }
import ./land
import ./picture { Picture }

pub type Painter { fog: Fog, seconds: F64 = 0.0, wind: F64 = 0.0 }

pub fn Painter.new() -> Painter { Painter { fog: Fog() } }

table strength_of(wind: Wind) -> F64 {
  :still  => 0.05
  :breeze => 0.45
  :gale   => 1.0
}

// With `is_calm`, for people who have asked for less motion, nothing drifts and changes are
// instant.
pub fn Painter.advance(edit self, picture: Picture, elapsed: F64, is_calm: Bool) {
  step = if is_calm { 0.0 } else { elapsed }
  ease = if is_calm { 1.0 } else { 1.0 - (-3.0 * elapsed).exp() }
  @seconds += step
  @wind += (strength_of(picture.sky.wind) - @wind) * ease
  @fog.drift(picture.sky, step * (5.0 + 26.0 * @wind), ease)
}

pub fn Painter.paint(self, brush: Brush, picture: Picture) {
  land.draw_sky(brush, @seconds)
  land.draw_hill(brush)
  land.draw_tower(brush, @wind, @seconds)
  @fog.draw(brush, false)
  @fog.draw(brush, true)
}
