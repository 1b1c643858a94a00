// A family's net and house, and its path down to the tank.
import ../rules/inquiry { Manner }
import ../rules/village { Family }
import ./brush { Brush, scatter }
import ./colors

// How far below the middle of its net a house's door is.
pub const door_depth = 98.0

pub fn draw_path(brush: Brush, family: Family) {
  (x, top) = (F64(family.x), F64(family.y) + door_depth)
  bend = (570.0 - top) / 3.0
  sway = bend / 2.2
  path = "M{x} {top} C{x + sway} {top + bend} {x - sway} {top + bend * 2.0} {x} 570"
  brush.line(path, "rgb(236 200 156 / 0.5)", 8.0)
}

// The origin is the middle of the net. `billow` is how far the wind bows it.
pub fn draw_net(brush: Brush, billow: F64, is_torn: Bool) {
  brush.oval(-6.0, 43.0, 54.0, 4.0, "rgb(60 35 25 / 0.2)")
  brush.line("M-42 -26 L-56 42 M42 -26 L56 42", "rgb(60 45 40 / 0.55)", 0.8)
  sheet = "M-41 -23 Q0 {-18.0 + billow / 3.0} 41 -23 Q{41.0 + billow} 0 41 21 L-41 24 Q{billow - 41.0} 0 -41 -23 Z"
  brush.shape(sheet, "rgb(28 36 44 / 0.62)")
  brush.inside(sheet, () => {
    var mesh = ""
    for thread in -6..=6 {
      mesh.add("M{thread * 7} -24 q{billow} 24 0 48 M-50 {thread * 5} h100 ")
    }

    brush.line(mesh, "rgb(200 220 230 / 0.3)", 0.7)
  })

  if is_torn { draw_tear(brush, billow) }
  brush.line("M-42 -28 V42 M42 -28 V42", "#4a3428", 3.5)
  brush.line("M-44 27 L44 24 M-40 27 q-6 22 6 40", "#dfe6e6", 2.6)
}

fn draw_tear(brush: Brush, billow: F64) {
  brush.shape("M4 -19 L13 -9 L27 -12 L22 1 L30 14 L14 10 L5 19 L3 4 L-8 -1 L2 -7 Z", "#e9d3b8")
  brush.shape("M27 -12 L{38.0 + billow} 2 L22 1 Z", "#1c242c")
}

// Drops run down the mesh, and the thicker the fog, the more there are.
pub fn draw_drops(brush: Brush, count: Int, seconds: F64) {
  for drop in 0..count {
    run = seconds * (0.15 + scatter(drop, 11) * 0.2) + scatter(drop, 12)
    fallen = (run - run.floor()).pow(2.0)
    brush.dot(scatter(drop, 13) * 72.0 - 36.0, fallen * 41.0 - 19.0, 1.4, "#c8f0ff")
  }
}

// The origin is the doorstep. A house shuts itself up as its family grows secretive.
pub fn draw_house(brush: Brush, family: Family, manner: Manner, seconds: F64) {
  color = colors.of_family(family)
  brush.oval(-8.0, 0.0, 46.0, 5.0, "rgb(60 35 25 / 0.25)")
  brush.box(-32.0, -30.0, 64.0, 30.0, "#f0dfc2")
  brush.box(-32.0, -30.0, 10.0, 30.0, "#cdb797")
  brush.shape("M-38 -29 L-27 -45 H27 L38 -29 Z", color)
  brush.shape("M-38 -29 L-27 -45 H-18 L-26 -29 Z M-38 -29 H38 v2 H-38 Z", "rgb(30 15 15 / 0.25)")
  brush.box(-14.0, -21.0, 12.0, 21.0, if manner == :open { "#f3b85a" } else { "#5a3b2c" })
  draw_window(brush, color, manner)
  match manner {
    :open => draw_washing(brush, color, seconds)
    :secretive => draw_fence(brush)
    :civil | :wary => {}
  }
}

fn draw_window(brush: Brush, color: Str, manner: Manner) {
  brush.box(9.0, -22.0, 14.0, 12.0, "#f3b85a")
  (left, right) = match manner {
    :open | :civil => (3.0, 22.0)
    :wary => (8.0, 17.0)
    :secretive => (9.0, 16.0)
  }

  brush.box(left, -22.0, 7.0, 12.0, color)
  brush.box(right, -22.0, 7.0, 12.0, color)
}

fn draw_washing(brush: Brush, color: Str, seconds: F64) {
  brush.line("M32 -24 Q46 -18 60 -24 V0", "#4a3428", 1.2)
  for index, cloth in ["#fffaf0", color] {
    flap = (seconds * 2.5 + F64(index)).sin() * 1.8
    brush.shape("M{36 + index * 11} -22 h9 l{flap} 12 h-9 Z", cloth)
  }
}

fn draw_fence(brush: Brush) {
  var stakes = "M-42 -5 H42 "
  for stake in -6..=6 { stakes.add("M{stake * 7} 5 v{-17 - stake.abs() % 2 * 3} ") }
  brush.line(stakes, "#4d3526", 3.4)
}

// The origin is the doorstep, and the pitcher stands to its left, in front of any fence.
pub fn draw_pitcher(brush: Brush) {
  brush.at(-25.0, 5.0, () => {
    clay = "M-6 0 Q-13 -10 -5 -18 L-9 -26 H6 L5 -18 Q13 -10 6 0 Z"
    brush.line("M5 -22 Q17 -21 9 -9", "#1f4a5c", 2.6)
    brush.shape(clay, "#2f7fa3")
    brush.line(clay, "#fffaf0", 1.4)
    brush.line("M-7 -12 H7", "#c8f0ff", 2.0)
  })
}

// A pocket of dry air, around the net at the origin.
pub fn draw_gap(brush: Brush) {
  brush.glow(0.0, 0.0, 80.0, "232 180 90", 0.75)
  brush.dashes("M-60 0 a60 42 0 1 0 120 0 a60 42 0 1 0 -120 0", colors.of_cause(:dry), 2.0)
}

pub fn draw_puddle(brush: Brush) {
  brush.oval(0.0, 0.0, 24.0, 7.0, "#6b4834")
  brush.oval(0.0, 0.0, 17.0, 4.5, colors.water)
  brush.oval(19.0, 6.0, 5.0, 2.0, colors.water)
}

const flasks_in_a_row = 10
const most_flasks = 40

// The ground under a house is cut away, to show a flask for each cup that's hidden there.
pub fn draw_cellar(brush: Brush, cups: Int) {
  flasks = min(cups, most_flasks)
  width = F64(min(flasks, flasks_in_a_row)) * 8.0 + 8.0
  depth = F64(flasks.ceil_div(flasks_in_a_row)) * 11.0 + 5.0
  cave = "M{-width / 2.0} 6 h{width} v{depth} h{-width} Z"
  brush.line(cave, colors.of_cause(:hidden), 5.0)
  brush.shape(cave, "#24181a")
  for flask in 0..flasks {
    x = F64(flask % flasks_in_a_row) * 8.0 + 8.0 - width / 2.0
    y = 2.0 + depth - F64(flask / flasks_in_a_row) * 11.0
    brush.shape("M{x - 3.0} {y + 2.0} v-6 l2 -1 v-2 h2 v2 l2 1 v6 Z", colors.water)
  }
}
