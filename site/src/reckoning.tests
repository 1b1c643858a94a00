// How many of a short jar's cups are accounted for, wherever the page tells it.
import test_tabs { BrowserTab, css }
import ./helpers {
  excusing_until, judge_all, open_diary, open_village_seven, place_on_the_desk, text_of,
}
import ./rules/diary { Diary }
import ./scene/painter { read_jar }

with test_tabs

fn line(tab: BrowserTab) -> Text { text_of(tab, ".reckoning p") }

fn line_after(tab: BrowserTab, button: Str) -> Text {
  tab.click(button)
  line(tab)
}

fn attend(tab: BrowserTab, surname: Str) { tab.click(css(".plot", showing: surname)) }

fn last_note(tab: BrowserTab, surname: Str) -> Text {
  attend(tab, surname)
  tab.click(css(".record .opener"))
  tab.texts(css(".notes p")).last() else panic("there should be a note")
}

fn go_to_next_morning(tab: BrowserTab) {
  judge_all(tab, "Excuse")
  tab.click("End the day")
  tab.click("Skip to dawn")
}

test "an answer accounts for nothing, and a tear and a spill for all of the Rojases' jar" {
  tab = open_village_seven()
  expect line_after(tab, "Rojas: 10 short") == ""
  expect line_after(tab, "Ask what happened") == "" and tab.has_text(css(".account"), "torn")
  expect line_after(tab, "Inspect the net") == "6 accounted for, 4 unexplained."
  expect line_after(tab, "Inspect the path") == "All 10 accounted for."
  expect read_jar(tab, :rojas) == "wwwwwttttttssss"
  expect line_after(tab, "Quispe: 3 short") == ""

  go_to_next_morning(tab)
  expect last_note(tab, "Rojas").ends_with("A spill lost 4 cups. Every cup was accounted for.")
  expect last_note(tab, "Quispe") == "Day 1: 3 of 6, excused."
}

test "a dry path accounts for nothing, and the cellar for all of the Quispes' jar" {
  tab = open_village_seven()
  expect line_after(tab, "Inspect the path") == "0 accounted for, 3 unexplained."
  expect line_after(tab, "Inspect the cellar") == "All 3 accounted for."
  expect read_jar(tab, :quispe) == "wwwhhh........."
}

test "the Choques' line outlasts a seizure, sent water and a reload, but not the day" {
  tab = open_village_seven()
  tab.click("Choque: 8 short")
  expect line_after(tab, "Inspect the gauge") == "4 accounted for, 4 unexplained."
  for button in ["Inspect the cellar", "Accuse", "Send water"] {
    expect line_after(tab, button) == "6 accounted for, 2 unexplained."
  }

  expect text_of(tab, ".reply b") == "You accused them, and took 2 cups."
  tab.reload()
  expect line_after(tab, "Choque: accused") == "6 accounted for, 2 unexplained."
  expect read_jar(tab, :choque) == "ddddhh........."

  go_to_next_morning(tab)
  attend(tab, "Choque")
  expect tab.has_text(css(".measure"), "short") and line(tab) == ""
  expect last_note(tab, "Choque").ends_with("You sent water. 2 cups were unexplained.")
}

test "an empty cellar and a fine account for nothing more than the Varelas' fever" {
  tab = open_diary(excusing_until(2, Diary { village: 7 }))
  tab.click("Varela: 9 short")
  for button in ["Inspect the kitchen", "Inspect the cellar", "Accuse"] {
    expect line_after(tab, button) == "3 accounted for, 6 unexplained."
  }

  expect text_of(tab, ".reply b") == "You accused them, and took 3 cups."
  expect read_jar(tab, :varela) == "nnn............"
}

test "a sick goat that got no water accounts for nothing" {
  tab = open_diary(excusing_until(3, Diary { village: 119 }))
  tab.click("Choque: 5 short")
  expect line_after(tab, "Inspect the kitchen") == "0 accounted for, 5 unexplained."
  expect line_after(tab, "Inspect the gauge") == "4 accounted for, 1 unexplained."
  go_to_next_morning(tab)
  expect last_note(tab, "Choque").ends_with("A dry gap cost 4 cups. 1 cup was unexplained.")
}

// The Quispes were 3 short on each of the first two mornings, so 5 of their 11 cups must be new.
test "a cellar accounts for the cups that can't be older" {
  tab = open_diary(excusing_until(3, Diary { village: 7 }))
  expect line_after(tab, "Inspect the cellar") == "5 accounted for, 3 unexplained."
  expect read_jar(tab, :quispe) == "hhhhh.........."
  expect line_after(tab, "Inspect the kitchen") == "All 8 accounted for."
  expect read_jar(tab, :quispe) == "nnnhhhhh......."
}

// The Quispes hid their 16 cups on the first five nights. Last night a tear cost them 2.
test "older water doesn't account for what a tear lost" {
  tab = open_diary(excusing_until(11, Diary { village: 7 }))
  tab.click("Quispe: 2 short")
  expect line_after(tab, "Inspect the cellar") == "0 accounted for, 2 unexplained."
  expect not read_jar(tab, :quispe).has('h')
  expect line_after(tab, "Inspect the net") == "All 2 accounted for."
}

test "a note has no figure for a morning on which they were only asked" {
  tab = open_village_seven()
  for button in ["Rojas: 10 short", "Ask what happened", "Send water"] { tab.click(button) }
  go_to_next_morning(tab)
  expect last_note(tab, "Rojas")
    == "Day 1: 5 of 15, excused. They blamed a torn net. You sent water."
}

test "the line comes into a place that a screen reader is watching, and moves no button" {
  tab = open_village_seven()
  tab.resize(each(320, 1280), 640)
  watched = css(".measure + [aria-live=polite][aria-atomic=true]")
  expect tab.count(watched) == 1
  place = place_on_the_desk(tab, ".ask")
  tab.click("Inspect the path")
  expect tab.texts(watched) == ["0 accounted for, 3 unexplained."]
  expect place_on_the_desk(tab, ".ask") == place
    and not tab.overflows_horizontally(css(".reckoning"))
}
