import json
import test_tabs { css, role, wait }
import ../helpers { excusing_until, open_diary, open_page, playing, text_of }
import ../rules/diary { Diary }
import ../rules/season { Move }

with test_tabs

test "the figures of a household's earlier jars can be read from the keyboard" {
  tab = open_diary(excusing_until(3, Diary { village: 7 }))
  tab.hover(css(".record .jar:nth-child(2)"))
  wait(1s)
  expect tab.texts(role(:tooltip)) == ["Day 2: 12 of 15, excused"]

  tab.hover(css("h1"))
  tab.focus("Ask what happened")
  tab.press("shift+tab")
  wait(1s)
  expect tab.texts(role(:tooltip)) == ["Day 1: 3 of 6, excused Day 2: 12 of 15, excused"]
}

// The Rojases were asked, had their net mended and were sent water, which they sent back.
fn second_morning() -> Diary {
  moves: List<Move> = [:ask(:rojas), :inspect(:rojas, :net), :send_water(:rojas)]
  excusing_until(2, playing(moves, Diary { village: 7 }))
}

const first_note = "Day 1: 5 of 15, excused. They blamed a torn net. A tear lost 6 cups, and you mended it. You sent water. 4 cups were unexplained."

test "the notes on an earlier jar can be read by the mouse and by the keyboard" {
  tab = open_diary(second_morning())
  tab.click(css(".plot", showing: "Rojas"))
  tab.hover(css(".record .jar"))
  wait(1s)
  expect tab.texts(role(:tooltip)) == [first_note] and text_of(tab, ".notes p") == ""
  tab.click(css(".record .jar"))
  wait(1s)
  expect text_of(tab, ".notes p") == first_note and tab.count(role(:tooltip)) == 0

  tab.press_in("Earlier jars", "enter")
  expect text_of(tab, ".notes p") == ""
  tab.press("space")
  expect text_of(tab, ".notes p") == first_note
}

test "the notes on an earlier jar can be read by touch" {
  tab = open_page(size: (320, 640), has_touch_screen: true)
  tab.store(:local, "season", json.encode(second_morning()))
  tab.tap(css(".plot", showing: "Rojas"))
  tab.tap(css(".record .jar"))
  expect text_of(tab, ".notes p") == first_note
  expect not tab.overflows_horizontally(css("html, .desk, .clues"))
}

test "the notes have every earlier morning, with what was found and taken" {
  diary = playing(
    [:inspect(:quispe, :kitchen), :inspect(:quispe, :cellar), :judge(:quispe, :accuse)],
    excusing_until(3, Diary { village: 7 }),
  )
  tab = open_diary(excusing_until(4, diary))
  tab.click(css(".plot", showing: "Quispe"))
  tab.click(css(".record .opener"))
  expect tab.texts(css(".notes p")) == [
    "Day 1: 3 of 6, excused.",
    "Day 2: 12 of 15, excused.",
    "Day 3: 0 of 8, accused. The kitchen showed 3 cups extra for a fever. The cellar held 11 cups. You took 11 cups. Every cup was accounted for.",
  ]
}
