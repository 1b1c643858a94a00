// The sky, the sea and the bare hillside.
import ./brush { Brush, scatter, scene_width }

pub const whole_scene = "M0 0 H1000 V720 H0 Z"

pub const hill = "M-9 402 C60 398 110 380 170 346 C240 306 280 262 360 246 C440 230 480 246 550 218 C620 190 680 184 760 180 C840 176 900 140 1009 132 V729 H-9 Z"

const upper_fold = "M0 480 L150 440 C260 400 300 350 420 338 C540 326 580 310 680 292 C790 274 880 268 1000 240 V720 H0 Z"

const lower_fold =
  "M0 470 C140 450 240 440 360 440 C500 440 600 420 720 416 C840 412 920 400 1000 380 V720 H0 Z"

pub fn draw_sky(brush: Brush, sunshine: F64, seconds: F64) {
  brush.wash(whole_scene, 0.0, 340.0, ["#4f7fa3", "#8fb0c0", "#e8c9ad", "#f7d9a6"])
  brush.glow(760.0, 130.0, 330.0, "255 226 170", 0.75 * sunshine)
  brush.dot(770.0, 215.0 - 93.0 * sunshine, 30.0, "#fff4d6")
  brush.shape(
    "M330 300 L450 186 L492 204 L580 132 L626 160 L668 138 L740 168 L830 104 L880 122 L950 70 L1000 96 V300 Z",
    "#a795a5",
  )
  brush.shape(
    "M200 340 C300 250 380 214 470 212 C560 210 600 172 700 168 C800 164 900 124 1000 112 V340 Z",
    "#96808c",
  )
  draw_sea(brush, seconds)
}

fn draw_sea(brush: Brush, seconds: F64) {
  brush.wash("M0 296 H330 V420 H0 Z", 296.0, 400.0, ["#a9bfc2", "#4f8496", "#386c80"])
  for index in 0..26 {
    x = scatter(index, 1) * 230.0 + (seconds * 0.5 + F64(index)).sin() * 5.0
    y = 304.0 + scatter(index, 2) * 90.0
    brush.box(x, y, 6.0 + (y - 296.0) / 5.0, 1.2, "rgb(255 244 220 / 0.4)")
  }
}

pub fn draw_hill(brush: Brush) {
  brush.wash(hill, 130.0, 420.0, ["#c99468", "#b57d57"])
  brush.inside(hill, () => {
    brush.line(hill, "#e6b585", 7.0)
    brush.wash(upper_fold, 240.0, 480.0, ["#c08a5e", "#a56f4d"])
    brush.wash(lower_fold, 380.0, 600.0, ["#b57f56", "#8a5a40"])
    for index in 0..150 { draw_stone(brush, index) }
  })

  for (x, y, size) in cacti { brush.at(x, y, () => draw_cactus(brush), scale: size) }
}

fn draw_stone(brush: Brush, index: Int) {
  x = scatter(index, 3) * scene_width
  y = 150.0 + scatter(index, 4) * 420.0
  size = 1.0 + scatter(index, 5) * y / 130.0
  if index % 3 == 0 {
    brush.line("M{x} {y} l-3 -5 M{x} {y} v-7 M{x} {y} l3 -5", "#7d7b48", 1.2)
  } else {
    brush.oval(x, y, size * 1.4, size * 0.7, "rgb(90 55 40 / 0.3)")
  }
}

const cacti: List<(F64, F64, F64)> = [
  (305.0, 290.0, 0.6), (500.0, 275.0, 0.7), (530.0, 262.0, 0.5), (745.0, 225.0, 0.6),
  (800.0, 250.0, 0.75), (975.0, 330.0, 0.8), (955.0, 470.0, 1.1), (690.0, 500.0, 1.0),
  (428.0, 505.0, 0.9), (850.0, 420.0, 0.8),
]

fn draw_cactus(brush: Brush) {
  brush.oval(-8.0, 1.0, 14.0, 3.0, "rgb(60 35 25 / 0.25)")
  brush.line("M0 0 V-38 M0 -12 q-10 0 -10 -9 v-6 M0 -18 q9 0 9 -8 v-5", "#55704f", 6.0)
  brush.line("M1.5 -2 V-38 M10 -26 v-5", "#7f9968", 1.5)
}

// The keeper watches the fog from here. Its pennant shows the night's wind, from 0 to 1.
pub fn draw_tower(brush: Brush, wind: F64, seconds: F64) {
  flutter = (seconds * (2.0 + wind * 9.0)).sin() * (1.0 + wind * 3.0)
  brush.at(112.0, 388.0, () => {
    brush.oval(-8.0, 0.0, 30.0, 5.0, "rgb(60 35 25 / 0.25)")
    brush.shape("M-17 0 L-12 -70 H12 L17 0 Z", "#d9c3a3")
    brush.shape("M-17 0 L-12 -70 H-3 L-5 0 Z", "#b49c80")
    brush.shape("M-1 0 v-14 q5 -7 10 0 v14 Z", "#5a3b2c")
    brush.box(-17.0, -74.0, 34.0, 5.0, "#6b4631")
    brush.box(-11.0, -90.0, 22.0, 16.0, "#3a2c2a")
    brush.box(-3.0, -87.0, 6.0, 9.0, "#ffd98a")
    brush.shape("M-19 -89 L0 -104 L19 -89 Z", "#9c4a35")
    brush.line("M0 -104 V-132", "#4a3428", 1.5)
    tip = "{8.0 + wind * 28.0} {-108.0 - wind * 20.0 + flutter}"
    brush.shape(
      "M0 -132 Q{6.0 + wind * 10.0} {-131.0 - flutter} {tip} Q{4.0 + wind * 10.0} {-121.0 - flutter} 0 -122 Z",
      "#d9503f",
    )
  })
}
