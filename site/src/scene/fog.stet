// The fog is a few hundred soft puffs that drift inland. Each takes on the density of the place
// that it's passing, so the banks stay where the night put them while the mist moves through them.
import browser
import ../rules/weather { Sky }
import ./brush { Brush, scatter }

const columns = 30
const rows = 12
const spacing = 38.0
const span = spacing * F64(columns)
const margin = 70.0

data Puff { x: F64, y: F64, size: F64, speed: F64, density: F64 = 0.0 }

pub type Fog { puffs: List<Puff> }

pub fn Fog.new() -> Fog {
  puffs = List.filled_by(columns * rows, index => Puff {
    x: (F64(index % columns) + scatter(index, 6)) * spacing - margin,
    y: 110.0 + (F64(index / columns) + scatter(index, 7)) * 32.0,
    size: 34.0 + scatter(index, 8) * 34.0,
    speed: 0.8 + scatter(index / columns, 9) * 0.5,
  })

  Fog { puffs }
}

// `distance` is how far the wind has carried the mist, and `ease` is how far, from 0 to 1, each
// puff goes toward the density that it should have.
pub fn Fog.drift(edit self, sky: Sky, distance: F64, ease: F64) {
  for edit puff in @puffs {
    puff.x += distance * puff.speed
    if puff.x > span - margin { puff.x -= span }
    wanted = sky.density_at(puff.x.to_int_clamped(-100, 1100), puff.y.to_int_clamped(0, 720))
    puff.density += (F64(wanted) / 100.0 - puff.density) * ease
  }
}

// Two puffs in three go behind the nets, so that the thickest fog doesn't hide them.
pub fn Fog.draw(self, brush: Brush, in_front: Bool) {
  mist = brush.pen.create_radial_gradient(0, 0, 0, 0, 0, 1)
  mist.add_color_stop(0, "rgb(244 248 250 / 1)")
  mist.add_color_stop(0.5, "rgb(238 244 248 / 0.55)")
  mist.add_color_stop(1, "rgb(232 240 246 / 0)")
  brush.pen.fill_style = mist
  for index, puff in @puffs {
    if (index % 3 == 0) != in_front { continue }

    // Each puff needs a different density to show, which leaves a bank's edge in rags.
    opacity = (puff.density - scatter(index, 10) * 0.4).clamp(0.0, 0.6)
    brush.faded(opacity * if in_front { 0.45 } else { 0.9 }, () => {
      brush.pen.transform(puff.size * 1.4, 0, 0, puff.size * 0.55, puff.x, puff.y)
      brush.pen.fill_rect(-1, -1, 2, 2)
    })
  }
}
