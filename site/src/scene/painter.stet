// Paints a Picture in layers, and eases from one picture to the next.
import ../rules/village { Family, family_count }
import ../rules/weather { Wind }
import ./brush { Brush }
import ./colors
import ./fog { Fog }
import ./homestead
import ./land
import ./night
import ./picture { Picture, Plot }
import ./rain
import ./villager
import ./yard

pub type Painter {
  fog: Fog,
  seconds: F64 = 0.0,
  wind: F64 = 0.0,
  darkness: F64 = 0.0,
  rainfall: F64 = 0.0,
  tank_level: F64 = 0.0,
  jar_levels: [F64; family_count] = [0.0; family_count],
}

pub fn Painter.new() -> Painter { Painter { fog: Fog() } }

table strength_of(wind: Wind) -> F64 {
  :still  => 0.05
  :breeze => 0.45
  :gale   => 1.0
}

// With `is_calm`, for people who have asked for less motion, nothing drifts and changes are
// instant.
pub fn Painter.advance(edit self, picture: Picture, elapsed: F64, is_calm: Bool) {
  step = if is_calm { 0.0 } else { elapsed }
  ease = if is_calm { 1.0 } else { 1.0 - (-3.0 * elapsed).exp() }
  @seconds += step
  @wind += (strength_of(picture.sky.wind) - @wind) * ease
  @darkness += ((if picture.light == :night { 1.0 } else { 0.0 }) - @darkness) * ease
  @rainfall += ((if picture.light == :rain { 1.0 } else { 0.0 }) - @rainfall) * ease
  @tank_level += (F64(picture.tank_level) - @tank_level) * ease
  for index, plot in picture.plots {
    level = if picture.light == :night { 0.0 } else { F64(plot.water) }
    @jar_levels[index] += (level - @jar_levels[index]) * ease
  }

  @fog.drift(picture.sky, step * (5.0 + 26.0 * @wind), ease)
}

pub fn Painter.paint(self, brush: Brush, picture: Picture) {
  land.draw_sky(brush, 1.0 - max(@darkness, @rainfall), @seconds)
  rain.draw_clouds(brush, @rainfall, @seconds)
  land.draw_hill(brush)
  rain.draw_bloom(brush, @rainfall)
  land.draw_tower(brush, @wind, @seconds)
  yard.draw_terraces(brush, picture.harvest_percent, @seconds)
  for family in Family.all { homestead.draw_path(brush, family) }
  @fog.draw(brush, false)
  for plot in picture.plots {
    @paint_homestead(brush, plot, picture.sky.density_at(plot.family.x, plot.family.y))
  }

  @paint_yard(brush, picture)
  night.draw(brush, @darkness, picture.plots, @seconds)
  @fog.draw(brush, true)
  rain.draw_rain(brush, @rainfall, @seconds)
}

fn Painter.paint_homestead(self, brush: Brush, plot: Plot, density: Int) {
  (x, y) = (F64(plot.family.x), F64(plot.family.y))
  billow = @wind * (6.0 + 4.0 * (@seconds * 3.0 + x).sin())
  if plot.shows(:spilled) {
    brush.at(x + 40.0, 524.0, () => homestead.draw_puddle(brush))
  }

  brush.at(x, y, () => {
    if plot.shows(:dry) { homestead.draw_gap(brush) }
    homestead.draw_net(brush, billow, plot.shows(:torn))
    homestead.draw_drops(brush, density / 5, @seconds)
  })

  brush.at(x, y + homestead.door_depth, () => {
    homestead.draw_house(brush, plot.family, plot.manner, @seconds)
    if plot.cellar > 0 { homestead.draw_cellar(brush, plot.cellar) }
    if plot.has_pitcher { homestead.draw_pitcher(brush) }
  })
}

fn Painter.paint_yard(self, brush: Brush, picture: Picture) {
  yard.draw_ground(brush)
  brush.faded(1.0 - @darkness, () => {
    for plot in picture.plots { @paint_villager(brush, plot) }
  })

  yard.draw_wall(brush)
  yard.draw_tank(brush, @tank_level, @seconds)
  brush.faded(1.0 - @darkness, () => {
    for plot in picture.plots { @paint_jar(brush, plot) }
  })
}

fn Painter.paint_villager(self, brush: Brush, plot: Plot) {
  brush.at(F64(plot.family.x) - 31.0, yard.wall_top + 8.0, () => {
    villager.draw(brush, plot.family, plot.manner, @seconds)
  })
}

fn Painter.paint_jar(self, brush: Brush, plot: Plot) {
  brush.at(F64(plot.family.x) + 25.0, yard.wall_top, () => {
    yard.draw_jar(brush, () => @fill_jar(brush, plot))
    if plot.mark is some(mark) { yard.draw_chalk(brush, mark) }
  })
}

// Above the water, a band of color stands for each loss that's known.
fn Painter.fill_jar(self, brush: Brush, plot: Plot) {
  var level = @jar_levels[Int(plot.family)]
  yard.draw_band(brush, 0.0, level, colors.water)
  for loss in plot.losses {
    yard.draw_band(brush, level, level + F64(loss.cups), colors.of_cause(loss.cause))
    level += F64(loss.cups)
  }
}
