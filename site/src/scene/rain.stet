// The end of the dry season. `amount` goes from 0 to 1 as the rain sets in.
import ./brush { Brush, scatter }
import ./land

const petals = ["#f2a6d0", "#fff3c4", "#d873c0"]

// The desert flowers as soon as it's rained on.
pub fn draw_bloom(brush: Brush, amount: F64) {
  brush.faded(amount, () => {
    brush.shape(land.hill, "rgb(86 140 74 / 0.55)")
    brush.inside(land.hill, () => {
      for index in 0..260 {
        (x, y) = (scatter(index, 18) * 1000.0, 140.0 + scatter(index, 19) * 420.0)
        brush.dot(x, y, (0.8 + y / 260.0) * amount, petals[index % petals.size])
      }
    })
  })
}

pub fn draw_clouds(brush: Brush, amount: F64, seconds: F64) {
  brush.faded(amount, () => {
    brush.wash(land.whole_scene, 0.0, 420.0, [
      "rgb(62 78 100 / 0.95)",
      "rgb(120 140 160 / 0.6)",
      "rgb(120 140 160 / 0)",
    ])
    for index in 0..22 {
      x = F64(index) * 48.0 + (seconds * 0.2 + F64(index)).sin() * 12.0
      brush.oval(x, scatter(index, 20) * 46.0, 84.0, 34.0, "rgb(52 64 84 / 0.45)")
    }
  })
}

pub fn draw_rain(brush: Brush, amount: F64, seconds: F64) {
  brush.faded(amount, () => {
    var streaks = ""
    for index in 0..170 {
      fall = seconds * (0.9 + scatter(index, 21) * 0.5) + scatter(index, 22)
      y = (fall - fall.floor()) * 640.0
      streaks.add("M{scatter(index, 23) * 1100.0 - 100.0 + y * 0.15} {y} l2.4 16 ")
    }

    brush.line(streaks, "rgb(222 238 250 / 0.5)", 1.1)
  })
}
