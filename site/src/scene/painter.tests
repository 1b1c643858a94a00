import test_tabs { BrowserTab, TestColor, css, role, wait }
import ../helpers { excusing_to_the_rains, open_chronicle, open_diary, open_village_seven, text_of }
import ../rules/delivery { Cause }
import ../rules/diary { Diary }

with test_tabs

// The point is in the scene's own units.
fn pixel_at(tab: BrowserTab, x: F64, y: F64) -> TestColor {
  scale = tab.bounding_box(css("canvas")).width / 1000.0
  tab.color_at(css("canvas"), x * scale, y * scale)
}

fn color_at(tab: BrowserTab, x: F64, y: F64) -> Text {
  color = pixel_at(tab, x, y)
  "#{color.r.hex(2)}{color.g.hex(2)}{color.b.hex(2)}"
}

// Reads a jar from the bottom up, with a letter for each cup: w for water, a cause's initial for
// its band, and a dot for empty glass.
pub fn read_jar(tab: BrowserTab, family: Family) -> Text {
  wait(1s)
  var letters = ""
  for cup in 0..15 {
    color = color_at(tab, F64(family.x) + 27.0, 654.0 - (F64(cup) + 0.5) * 5.4)
    band = Cause.all.first_where(cause => colors.of_cause(cause) == color)
    letters.add(if color == colors.water { "w" } else { band?.name.first_bytes(1) else "." })
  }

  letters
}

test "each jar is drawn with the water that was brought, and gives away nothing else" {
  tab = open_village_seven()
  expect Family.all.map(family => read_jar(tab, family)) == [
    "www............",
    "wwwww..........",
    "wwwwwwwwwwwww..",
    "wwwwwwwww......",
    "...............",
    "wwwwwwwww......",
  ]
}

test "each jar's chalk mark is at the cups expected" {
  tab = open_village_seven()
  wait(1s)
  for index, mark in [6.0, 15.0, 13.0, 9.0, 8.0, 9.0] {
    expect color_at(tab, F64(Family.all[index].x) + 60.0, 654.0 - mark * 5.4) == "#fff6dc"
  }
}

test "what an inspection finds is drawn into the jar" {
  tab = open_village_seven()
  tab.click("Rojas: 10 short")
  tab.click("Inspect the path")
  expect read_jar(tab, :rojas) == "wwwwwssss......"
  tab.click("Inspect the net")
  expect read_jar(tab, :rojas) == "wwwwwttttttssss"
}

fn spots_at(family: Family) -> List<(Text, F64, F64)> {
  (x, y) = (F64(family.x), F64(family.y))
  [
    ("gap", x, y - 36.0),
    ("puddle", x + 40.0, 524.0),
    ("cellar", x, y + 112.0),
    ("pitcher", x - 25.0, y + 97.0),
  ]
}

// The households that have a pitcher at their door.
pub fn pitchers(tab: BrowserTab) -> List<Family> {
  wait(1s)
  Family.all.filter(family => {
    color = pixel_at(tab, F64(family.x) - 25.0, F64(family.y) + 97.0)
    color.b > color.r + 40
  })
}

// Each household's jar, and each place where a gap, a puddle, a cellar, a pitcher or a tear would
// be drawn.
pub fn read_hillside(tab: BrowserTab) -> List<Text> {
  Family.all.flat_map(family => {
    [read_jar(tab, family), "torn: {has_tear(tab, family)}"]
      + spots_at(family).map(spot => color_at(tab, spot.1, spot.2))
  })
}

// Which of a dry gap, a tear, a puddle, a cellar and a pitcher have been drawn at a homestead by
// `steps`.
fn marks_drawn(tab: BrowserTab, family: Family, steps: fn()) -> List<Text> {
  spots = spots_at(family)
  wait(1s)
  before = spots.map(spot => color_at(tab, spot.1, spot.2))
  expect not has_tear(tab, family)
  steps()
  wait(1s)

  var marks = List<Text>()
  for index, spot in spots {
    if color_at(tab, spot.1, spot.2) != before[index] { marks.push(spot.0) }
  }

  if has_tear(tab, family) { marks.push("tear") }
  marks
}

// A gap's glow tints the whole net, so a tear is told by how pale it is against the dark mesh.
fn has_tear(tab: BrowserTab, family: Family) -> Bool {
  pixel_at(tab, F64(family.x) + 11.0, F64(family.y) + 2.0).r > 220
}

test "an inspection draws what it found on the hillside, and nothing else" {
  set_time_limit(120s)
  tab = open_village_seven()
  inspections: List<(Family, Text, Text, List<Text>)> = [
    (:quispe, "3 short", "gauge", []),
    (:quispe, "3 short", "net", []),
    (:choque, "8 short", "path", []),
    (:rojas, "10 short", "cellar", []),
    (:choque, "8 short", "gauge", ["gap"]),
    (:choque, "8 short", "net", ["tear"]),
    (:rojas, "10 short", "path", ["puddle"]),
    (:choque, "8 short", "cellar", ["cellar"]),
  ]

  for (family, caption, subject, marks) in inspections {
    tab.store(:local, "season", `{"village":7,"moves":[]}`)
    tab.click("{family.surname}: {caption}")
    expect marks_drawn(tab, family, () => tab.click("Inspect the {subject}")) == marks
  }
}

test "sending water draws a pitcher at that door, and nothing else" {
  tab = open_village_seven()
  expect pitchers(tab) == []
  expect marks_drawn(tab, :quispe, () => tab.click("Send water")) == ["pitcher"]
  expect pitchers(tab) == [:quispe]
}

test "a cellar is drawn only between the search and the seizure" {
  tab = open_village_seven()
  first_flask = (242.0, 498.0)
  wait(1s)
  expect color_at(tab, first_flask.0, first_flask.1) != colors.water
  tab.click("Inspect the cellar")
  wait(1s)
  expect color_at(tab, first_flask.0, first_flask.1) == colors.water
  tab.click("Accuse")
  wait(1s)
  expect color_at(tab, first_flask.0, first_flask.1) != colors.water
}

// The flasks in each row under a house, from the top. Wherever a row begins, the middle of each
// flask is on one of these points, which go past the widest and deepest cellar that's drawn.
fn flasks_in_rows(tab: BrowserTab, family: Family) -> List<Int> {
  rows = List.filled_by(5, row => {
    List.filled_by(23, step => F64(family.x - 44 + step * 4)).count(x => {
      color = pixel_at(tab, x, F64(family.y + 115 + row * 11))
      color.b > 190 and color.b > color.r + 80
    })
  })

  rows.filter(flasks => flasks > 0)
}

test "a cellar is drawn with a flask for each cup, in rows of ten, as far as 40" {
  set_time_limit(120s)
  tab = open_diary(excusing_to_the_rains(Diary { village: 15 }))
  expect text_of(tab, ".standing")
    == "0 hidden | 6 hidden | 49 hidden | 54 hidden | 31 hidden | 0 hidden"
  wait(1s)
  expect Family.all.map(family => flasks_in_rows(tab, family))
    == [[], [6], [10, 10, 10, 10], [10, 10, 10, 10], [1, 10, 10, 10], []]
}

test "the tank is drawn at its level" {
  tab = open_village_seven()
  wait(1s)

  // Its 69 cups fill a little over a third of the window, which is 100 high and ends at 650.
  expect color_at(tab, 94.0, 618.0) == colors.water and color_at(tab, 94.0, 613.0) != colors.water
}

test "the beans wither as the harvest is lost" {
  top_bud = (10.0, 423.0)
  tab = open_village_seven()
  wait(1s)
  expect is_green(tab, top_bud.0, top_bud.1)
  ruined = open_chronicle([])
  ruined.click(role(:tab, "12"))
  wait(1s)
  expect not is_green(ruined, top_bud.0, top_bud.1)
}

fn is_green(tab: BrowserTab, x: F64, y: F64) -> Bool {
  color = pixel_at(tab, x, y)
  color.g > color.r + 20
}

test "the fog is drawn where the labels say that it's thick" {
  tab = open_village_seven()
  wait(1s)

  // Fog turns the brown hill pale, so blue measures it. These points are just beside the nets.
  thick = pixel_at(tab, 440.0, 375.0).b
  thin = pixel_at(tab, 190.0, 400.0).b
  expect thick > thin + 40
}
