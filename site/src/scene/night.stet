// Darkness, laid over the finished daytime picture. `depth` goes from 0 at dawn to 1 at midnight.
import browser
import ./brush { Brush, scatter }
import ./homestead
import ./land
import ./picture { Plot }

pub fn draw(brush: Brush, depth: F64, plots: [Plot], seconds: F64) {
  brush.faded(depth, () => {
    brush.pen.global_composite_operation = :multiply
    brush.wash(land.whole_scene, 0.0, 720.0, ["#2a3468", "#5062a0", "#46518c"])
    brush.pen.global_composite_operation = :source_over
    draw_stars(brush, seconds)
    brush.glow(112.0, 306.0, 70.0, "255 214 130", 0.7)
    for plot in plots {
      if plot.manner != :secretive { light_window(brush, plot) }
    }
  })
}

fn draw_stars(brush: Brush, seconds: F64) {
  for index in 0..90 {
    x = scatter(index, 15) * 1000.0

    // The sky is deep over the sea, and shallow over the mountains.
    y = scatter(index, 16) * (260.0 - x * 0.22)
    twinkle = 0.6 + 0.4 * (seconds * 2.0 + F64(index)).sin()
    brush.dot(x, y, 0.6 + scatter(index, 17), "rgb(255 250 235 / {twinkle})")
  }

  brush.glow(190.0, 90.0, 110.0, "200 215 255", 0.3)
  brush.shape("M196 66 A25 25 0 1 0 213 100 A21 21 0 0 1 196 66 Z", "#f4f1e2")
}

fn light_window(brush: Brush, plot: Plot) {
  (x, y) = (F64(plot.family.x) + 16.0, F64(plot.family.y) + homestead.door_depth - 16.0)
  brush.glow(x, y, if plot.manner == :wary { 12.0 } else { 30.0 }, "255 200 110", 0.8)
}
