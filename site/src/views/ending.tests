// The figures here were worked out from village 7's deal by a separate model of the rules.
import test_tabs { css, role }
import ../rules/diary { Diary, VillageNumber }
import ../helpers {
  excusing_to_the_rains, one_of_each, open_chronicle, open_diary, open_generous_chronicle,
  open_pardoning_chronicle, open_sorry_chronicle, skipped, text_of,
}
import ../scene/painter { pitchers, read_jar }

with test_tabs

test "the chronicle counts the judgments, and compares the keeper with two others" {
  tab = open_sorry_chronicle()
  expect text_of(tab, ".summary h2") == "The Keeper of the Dry Year"
  expect tab.is_visible("Your 62 judgments")
  expect text_of(tab, ".tally dt, .tally dd")
    == "Rightly excused | 8 | Spared in need | 9 | Fooled you | 43 | Knowingly pardoned | 0 | Rightly accused | 1 | Punished in need | 0 | Wrongly accused | 1"
  expect text_of(tab, ".rival > *")
    == "You | Harvest 0% | Trust 11 | Always excusing | Harvest 0% | Trust 48 | Always accusing | Harvest 62% | Trust 44"
  expect tab.attribute(css(".gauge", text: "Harvest 62%"), "style") == "--share: 62%;"
  expect tab.attribute(css(".gauge", text: "Trust 44"), "style") == "--share: 44%;"
}

test "the chronicle's water adds up, and the cellars are laid open" {
  tab = open_sorry_chronicle()
  expect text_of(tab, ".books h2, .books li")
    == "The nets collected 762 cups | 303 delivered | 238 used at home | 14 spilled | 207 still hidden"
  bars = tab.bounding_boxes(css(".shares i")).map(bar => bar.width)
  expect bars.map(width => (width * 762.0 / bars.sum()).round()) == [303.0, 238.0, 14.0, 207.0]
  expect text_of(tab, ".tank-books")
    == "The tank began with 30 and received 303. The beans drank 333, which left 0. They went without 243."
  expect text_of(tab, ".standing")
    == "30 hidden | 30 hidden | 43 hidden | 45 hidden | 54 hidden | 5 hidden"
}

test "at the rains, a screen reader can read what each household still hides" {
  tab = open_chronicle([])
  expect tab.texts(css("p:not({skipped})")).has(
    "The Quispes still hide 16 cups, the Rojases 0, the Mamanis 2, the Varelas 6, the Choques 41 and the Arayas 5."
  )
  expect text_of(tab, ".plot:not({skipped})")
    == "Quispe 16 hidden | Rojas 0 hidden | Mamani 2 hidden | Varela 6 hidden | Choque 41 hidden | Araya 5 hidden"
  expect tab.count(css(".stage button")) == 0
}

test "a morning can be seen again, with what each shortfall really was" {
  tab = open_chronicle([
    :ask(:rojas), :ask(:choque), :judge(:quispe, :accuse), :judge(:rojas, :accuse),
  ])
  tab.click(role(:tab, "1"))
  expect text_of(tab, ".story h3, .story .outcome, .story li")
    == [
      "The Quispes, 3 short | Rightly accused | 3 hidden",
      "The Rojases, 10 short | Wrongly accused | 6 to a torn net | 4 spilled",
      "The Choques, 8 short | Fooled you | 4 to a dry gap | 2 to a torn net | 2 hidden",
    ].join(" | ")
  expect tab.texts(css(".story p")) == [
    "You didn't ask. Even they admitted that it was fair.",
    "They told you the truth. They paid with their drinking water, and the neighbors saw.",
    "They told you half the truth. The neighbors knew, and thought less of you.",
  ]
  expect text_of(tab, ".tank-label span") == "75 cups"
  expect read_jar(tab, :quispe) == "wwwhhh........." and read_jar(tab, :choque) == "ddddtthh......."
}

test "a morning's page gives every cellar that held water, even where the jar was full" {
  tab = open_chronicle([])
  tab.click(role(:tab, "12"))
  expect text_of(tab, ".cellars")
    == "In the cellars at dawn: the Quispes' 16 cups, the Mamanis' 2 cups, the Varelas' 6 cups, the Choques' 41 cups and the Arayas' 5 cups."
  expect text_of(tab, ".standing") == "excused | full | full | excused | excused | full"
  tab.click(role(:tab, "1"))
  expect text_of(tab, ".cellars")
    == "In the cellars at dawn: the Quispes' 3 cups and the Choques' 2 cups."
}

test "a cellar is given as it stood at dawn, before it was seized" {
  tab = open_chronicle([:inspect(:quispe, :cellar), :judge(:quispe, :accuse)])
  tab.click(role(:tab, "1"))
  expect text_of(tab, ".cellars")
    == "In the cellars at dawn: the Quispes' 3 cups and the Choques' 2 cups."
}

test "the arrow keys leaf through the mornings and back to the rains" {
  tab = open_sorry_chronicle()
  tab.click(role(:tab, "11"))
  tab.press("right")
  expect tab.is_visible("Day 12, as it really was")
    and text_of(tab, ".tank-label span") == "15 cups"
  tab.press("right")
  expect tab.is_visible("The Keeper of the Dry Year") and tab.is_focused(role(:tab, "The rains"))
}

test "each household's trust is charted from its first morning to the rains" {
  tab = open_sorry_chronicle()
  expect text_of(tab, "figcaption span") == "34 → 5 | 72 → 7 | 50 → 5 | 56 → 5 | 42 → 4 | 62 → 44"
  expect tab.attribute(css("figure:nth-of-type(2) polyline"), "points")
    == "0,28 14,46 28,46 42,44 56,49 70,55 84,64 98,75 112,85 126,82 140,91 154,93 168,93"
  expect tab.count(css("figure circle")) == 62
  expect tab.attribute(css("figure:nth-of-type(2) circle.wronged"), "cy") == "28"
}

test "the charts' key names the outcomes for each color, and every dot is of its outcome's color" {
  tab = open_chronicle([
    :inspect(:quispe, :cellar), :judge(:quispe, :excuse), :judge(:rojas, :accuse),
    :judge(:choque, :accuse), :end_day, :judge(:rojas, :accuse),
  ])
  key = [
    ("#33704f", ["Rightly excused", "Rightly accused"]),
    ("#3d86a0", ["Spared in need"]),
    ("#d1901a", ["Fooled you", "Knowingly pardoned", "Punished in need"]),
    ("#a8402f", ["Wrongly accused"]),
  ]

  expect tab.texts(css(".dots li")) == key.map(row => row.1.join(", "))
  for index, (color, titles) in key {
    expect tab.attribute(css(".dots li:nth-child({index + 1}) circle"), "fill") == color
    for title in titles {
      dots = "figure circle[data-tip$='{title}']"
      expect tab.count(css(dots)) > 0 and tab.count(css("{dots}:not([fill='{color}'])")) == 0
    }
  }
}

test "each chart numbers the days, under their own dots" {
  tab = open_sorry_chronicle()
  expect tab.count(css("figure text")) == 72
  for day in 1..=12 {
    label = css("figure:nth-of-type(1) text", text: "{day}")
    dot = css("figure:nth-of-type(1) circle[data-tip^='Day {day}:']")
    expect tab.attribute(label, "x") == tab.attribute(dot, "cx")
  }
}

test "a knowing pardon has its own count and story, and moves trust as being fooled does" {
  tab = open_pardoning_chronicle()
  expect text_of(tab, ".tally dt, .tally dd")
    == "Rightly excused | 23 | Spared in need | 7 | Fooled you | 15 | Knowingly pardoned | 1 | Rightly accused | 0 | Punished in need | 0 | Wrongly accused | 0"
  expect tab.texts(css(".rival > *"))[..3] == ["You", "Harvest 0%", "Trust 48"]
  expect tab.name_of(css("figure:nth-of-type(1) svg")).starts_with("Trust by day: 34, 31, ")
  expect tab.name_of(css("figure:nth-of-type(2) svg")).starts_with("Trust by day: 72, 71, ")

  tab.click(role(:tab, "1"))
  expect text_of(tab, ".story:first-of-type :is(.outcome, p)")
    == "Knowingly pardoned | You didn't ask. You saw the water and let them keep it, and the neighbors resented that."
}

test "the chronicle counts the water that was sent, and has it in the books" {
  tab = open_generous_chronicle(one_of_each)
  expect text_of(tab, ".receptions :is(dt, dd)")
    == "Eased a need | 1 | Helped a hoarder | 1 | Sent back | 1 | Went to the cellar | 1"
  expect text_of(tab, ".books h2, .books li")
    == "The nets collected 762 cups, and you sent 12 | 452 delivered | 245 used at home | 14 spilled | 63 still hidden"
  expect tab.has_text(css(".books"), "the Choques 38 and")
  expect text_of(tab, ".tank-books")
    == "The tank began with 30 and received 452. You sent 12. The beans drank 470, which left 0. They went without 106."
  expect tab.texts(css(".rival .trust")) == ["Trust 53", "Trust 48", "Trust 44"]
}

test "each of the four has its own count, and there are none if no water was sent" {
  tab = open_generous_chronicle([(1, :quispe), (2, :varela), (3, :mamani)])
  expect text_of(tab, ".receptions dd") == "2 | 0 | 0 | 1"
  expect open_generous_chronicle([]).count(css(".receptions")) == 0
}

test "a morning's page and picture show the water that was sent, and what came of it" {
  set_time_limit(120s)
  tab = open_generous_chronicle(one_of_each)
  expect pitchers(tab) == []
  pages = [
    "Rightly excused | Sent back You sent 3 cups. They had no need of them, and left them by the tank in the dark. They thought no more or less of you, but the neighbors thought it careless.",
    "Rightly excused | Eased a need You sent 3 cups. They needed them, and used them. They were deeply grateful, and the neighbors thought better of you.",
    "Spared in need | Helped a hoarder You sent 3 cups. They needed them, and used them, though they had plenty in the cellar. They were a little grateful, but the neighbors resented it.",
    "Fooled you | Went to the cellar You sent 3 cups. They had no need of them, and hid them in the cellar. They thought no more or less of you, but the neighbors knew, and resented it.",
  ]

  for index, (day, family) in one_of_each {
    tab.click(role(:tab, "{day}"))
    expect text_of(tab, ".story:has(.reception) > :is(.outcome, .reception)") == pages[index]
    expect text_of(tab, ".story:has(.reception) h3").contains(family.surname)
    expect pitchers(tab) == [family]
  }

  tab.click(role(:tab, "4"))
  expect tab.count(css(".reception")) == 0 and pitchers(tab) == []
  tab.click(role(:tab, "1"))
  expect text_of(tab, ".tank-label span") == "66 cups"
}

test "another season can be begun from the chronicle" {
  tab = open_sorry_chronicle()
  tab.click("Keep another season")
  expect tab.is_visible("This season's chronicle will be lost.")
  tab.click("Begin the season")
  expect tab.is_visible("Night falls") and tab.is_visible("1 of 12")
  expect tab.bounding_box(css("canvas")).y >= 0.0
}

test "the keeper's title goes by the harvest and the village's trust" {
  set_time_limit(120s)
  (village, title, harvest, trust) = each<(VillageNumber, Str, Int, Int)>(
    (970, "The Beloved Keeper", 100, 75),
    (68, "The Steady Keeper", 100, 74),
    (361, "The Hard Keeper", 90, 47),
    (44, "The Gentle Keeper", 76, 77),
  )

  tab = open_diary(excusing_to_the_rains(Diary { village }))
  expect text_of(tab, ".summary h2") == title
  expect tab.texts(css(".rival > *"))[..3] == ["You", "Harvest {harvest}%", "Trust {trust}"]
}

test "the page for a morning of full jars has no story, and says so" {
  tab = open_diary(excusing_to_the_rains(Diary { village: 44 }))
  tab.click(role(:tab, "10"))
  expect tab.texts(css(".stories > *")) == [
    "Day 10, as it really was",
    "Every jar was full, and nobody hid a drop that night.",
    "Every cellar was empty at dawn.",
  ]
}
