// The keeper's yard: the wall where the jars stand, the common tank, and the terraces that it
// feeds.
import ./brush { Brush, scatter }
import ./colors

// The jars stand on this line.
pub const wall_top = 654.0
pub const cup_height = 5.4

pub fn draw_ground(brush: Brush) {
  brush.wash("M0 560 Q500 536 1000 560 V720 H0 Z", 545.0, 660.0, ["#7d5139", "#4f3329"])
}

pub fn draw_wall(brush: Brush) {
  brush.box(0.0, wall_top, 1000.0, 66.0, "#33272a")
  brush.box(0.0, wall_top, 1000.0, 7.0, "#a58468")
  brush.box(0.0, wall_top + 7.0, 1000.0, 3.0, "rgb(0 0 0 / 0.3)")
}

const glass =
  "M-15 -106 V-99 Q-27 -95 -27 -84 V-7 Q-27 0 -20 0 H20 Q27 0 27 -7 V-84 Q27 -95 15 -99 V-106 Z"

// The origin is the middle of the jar's foot. `contents` draws whatever is inside the glass.
pub fn draw_jar(brush: Brush, contents: fn()) {
  brush.shape(glass, "rgb(226 238 236 / 0.26)")
  brush.inside(glass, contents)
  var notches = ""
  for cup in 1..=15 {
    notches.add("M26 {-F64(cup) * cup_height} h{if cup % 5 == 0 { -9 } else { -4 }} ")
  }

  brush.line(notches, "rgb(255 255 255 / 0.45)", 0.8)
  brush.line(glass, "rgb(236 246 246 / 0.8)", 1.6)
  brush.line("M-20 -80 V-12", "rgb(255 255 255 / 0.3)", 3.0)
  brush.line("M-17 -106 H17", "#e9f1ee", 4.0)
}

pub fn draw_chalk(brush: Brush, mark: Int) {
  chalk = -F64(mark) * cup_height
  brush.line("M-31 {chalk} H31", "#fff6dc", 2.2)
  brush.shape("M31 {chalk} l7 -4.5 v9 Z", "#fff6dc")
}

// Fills the part of a jar between two levels, which are in cups.
pub fn draw_band(brush: Brush, from: F64, to: F64, color: Str) {
  brush.box(-28.0, -to * cup_height, 56.0, (to - from) * cup_height, color)
}

// The tank's window shows this many cups. Any more go into the cistern under it.
const tank_window = 200.0

pub fn draw_tank(brush: Brush, level: F64, seconds: F64) {
  brush.at(94.0, wall_top, () => {
    brush.shape("M-72 0 V-112 H72 V0 Z", "#9a8b80")
    brush.box(-72.0, -112.0, 16.0, 112.0, "#7d6f68")
    for course in 1..7 {
      joint = course % 2 * 14 - 62
      brush.line(
        "M-72 {-course * 16} h144 M{joint} {-course * 16} v16 m110 0 v-16",
        "rgb(50 38 36 / 0.3)",
        1.0,
      )
    }

    brush.box(-78.0, -120.0, 156.0, 9.0, "#bcaea0")
    brush.box(-42.0, -104.0, 84.0, 100.0, "#22303a")
    depth = min(level / tank_window, 1.0) * 100.0
    ripple = (seconds * 1.8).sin() * min(depth, 3.0)
    brush.shape("M-42 -4 v{-depth} q21 {ripple} 42 0 t42 0 V-4 Z", colors.water)
    brush.line("M-42 -104 h84 v100 h-84 Z", "#4a3c38", 3.0)
  })
}

const plants_in_a_row = 8
const terrace_count = 4

// The plants wither from the top terrace down, as the harvest is lost.
pub fn draw_terraces(brush: Brush, harvest_percent: Int, seconds: F64) {
  plant_count = plants_in_a_row * terrace_count
  withered = (plant_count * (100 - harvest_percent)).ceil_div(100)
  for row in 0..terrace_count {
    (y, width) = (438.0 + F64(row) * 25.0, 150.0 + F64(row) * 11.0)
    brush.shape("M0 {y - 6.0} H{width - 12.0} l12 9 H0 Z", "#6a4630")
    brush.shape("M0 {y + 3.0} H{width} v8 H0 Z", "#a8927c")
    for place in 0..plants_in_a_row {
      index = row * plants_in_a_row + place
      x = 10.0 + F64(place) * (width - 12.0) / F64(plants_in_a_row)
      sway = (seconds * 1.4 + scatter(index, 14) * 6.0).sin() * 1.2
      brush.at(x, y, () => draw_bean(brush, index < withered, sway))
    }
  }
}

fn draw_bean(brush: Brush, is_withered: Bool, sway: F64) {
  if is_withered {
    return brush.line("M0 0 q0 -12 6 -6 M0 -4 l-4 1", "#c7a262", 1.6)
  }

  brush.line("M0 0 L{sway} -14", "#3f6b35", 1.6)
  brush.oval(sway - 3.5, -7.0, 4.5, 3.0, "#4f8f3f")
  brush.oval(sway + 3.5, -10.0, 4.5, 3.0, "#69a84b")
  brush.oval(sway, -15.0, 3.2, 3.2, "#86bd58")
}
