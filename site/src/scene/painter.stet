// Paints a Picture in layers, and eases from one picture to the next.
import ../rules/case { Jar }
import ../rules/village { Family, family_count }
import ../rules/weather { Wind }
import ./brush { Brush }
import ./colors
import ./fog { Fog }
import ./homestead
import ./land
import ./night
import ./picture { Picture }
import ./villager
import ./yard

pub type Painter {
  fog: Fog,
  seconds: F64 = 0.0,
  wind: F64 = 0.0,
  darkness: F64 = 0.0,
  tank_level: F64 = 0.0,
  jar_levels: [F64; family_count] = [0.0; family_count],
}

pub fn Painter.new() -> Painter { Painter { fog: Fog() } }

table strength_of(wind: Wind) -> F64 {
  :still  => 0.05
  :breeze => 0.45
  :gale   => 1.0
}

// With `is_calm`, for people who have asked for less motion, nothing drifts and changes are
// instant.
pub fn Painter.advance(edit self, picture: Picture, elapsed: F64, is_calm: Bool) {
  step = if is_calm { 0.0 } else { elapsed }
  ease = if is_calm { 1.0 } else { 1.0 - (-3.0 * elapsed).exp() }
  @seconds += step
  @wind += (strength_of(picture.sky.wind) - @wind) * ease
  @darkness += ((if picture.is_night { 1.0 } else { 0.0 }) - @darkness) * ease
  @tank_level += (F64(picture.tank_level) - @tank_level) * ease
  for index, jar in picture.jars {
    level = if picture.is_night { 0.0 } else { F64(jar.delivered) }
    @jar_levels[index] += (level - @jar_levels[index]) * ease
  }

  @fog.drift(picture.sky, step * (5.0 + 26.0 * @wind), ease)
}

pub fn Painter.paint(self, brush: Brush, picture: Picture) {
  land.draw_sky(brush, 1.0 - @darkness, @seconds)
  land.draw_hill(brush)
  land.draw_tower(brush, @wind, @seconds)
  yard.draw_terraces(brush, picture.harvest_percent, @seconds)
  for family in Family.all { homestead.draw_path(brush, family) }
  @fog.draw(brush, false)
  for jar in picture.jars { @paint_homestead(brush, picture, jar) }
  @paint_yard(brush, picture)
  night.draw(brush, @darkness, picture.jars, @seconds)
  @fog.draw(brush, true)
}

fn Painter.paint_homestead(self, brush: Brush, picture: Picture, jar: Jar) {
  family = jar.family
  billow = @wind * (6.0 + 4.0 * (@seconds * 3.0 + F64(family.x)).sin())
  brush.at(F64(family.x), F64(family.y), () => {
    homestead.draw_net(brush, billow, picture.shows_tear(family))
    homestead.draw_drops(brush, picture.sky.density_at(family.x, family.y) / 5, @seconds)
    brush.at(
      0.0,
      homestead.door_depth,
      () => homestead.draw_house(brush, family, jar.manner, @seconds),
    )
  })
}

fn Painter.paint_yard(self, brush: Brush, picture: Picture) {
  yard.draw_ground(brush)
  brush.faded(1.0 - @darkness, () => {
    for jar in picture.jars { @paint_villager(brush, jar) }
  })

  yard.draw_wall(brush)
  yard.draw_tank(brush, @tank_level, @seconds)
  brush.faded(1.0 - @darkness, () => {
    for jar in picture.jars { @paint_jar(brush, jar) }
  })
}

fn Painter.paint_villager(self, brush: Brush, jar: Jar) {
  brush.at(F64(jar.family.x) - 31.0, yard.wall_top + 8.0, () => {
    villager.draw(brush, jar.family, jar.manner, @seconds)
  })
}

fn Painter.paint_jar(self, brush: Brush, jar: Jar) {
  level = @jar_levels[Int(jar.family)]
  brush.at(F64(jar.family.x) + 25.0, yard.wall_top, () => {
    yard.draw_jar(brush, F64(jar.mark), () => yard.draw_band(brush, 0.0, level, colors.water))
  })
}
