// That each screen fits its window, down to the narrowest phone, and that its parts keep their
// places.
import json
import test_tabs { css, role, wait }
import ./helpers {
  excusing_all, excusing_until, judge_all, mornings_and_rains, one_of_each, open_chronicle,
  open_diary, open_generous_chronicle, open_page, open_pardoning_chronicle, open_village_seven,
  place_on_the_desk, season_of, text_of,
}
import ./rules/diary { Diary }

with test_tabs

test "on a phone nothing is too wide, and the night is brought into view" {
  tab = open_village_seven()
  tab.resize(360, 640)
  judge_all(tab, "Excuse")
  expect not tab.overflows_horizontally(css("html"))
  tab.click("End the day")
  expect tab.bounding_box(css("canvas")).y > -1.0

  chronicle = open_chronicle([])
  chronicle.resize(360, 640)
  expect chronicle.is_visible("Every short jar")
    and not chronicle.overflows_horizontally(css("html"))
}

test "the last morning's eleven earlier jars fit the narrowest phone" {
  tab = open_diary(excusing_until(12, Diary { village: 7 }))
  tab.resize(320, 640)
  expect tab.count(css(".record .jar")) == 11 and not tab.overflows_horizontally(css("html"))
}

test "every morning and the chronicle fit the narrowest phone, and their paper" {
  set_time_limit(120s)
  tab = open_page()
  tab.resize(320, 640)
  for diary in mornings_and_rains(List.filled_by(12, index => index + 1)) {
    tab.store(:local, "season", json.encode(diary))
    expect tab.is_visible("{season_of(diary).day} of 12")
    expect not tab.overflows_horizontally(css("html, .desk, .hearing, .clues"))
  }
}

test "no label of a button or a tab is cut off on the narrowest phone" {
  tab = open_diary(each(mornings_and_rains([12])))
  tab.resize(320, 640)
  expect not tab.overflows_horizontally(css(":is(.desk, .masthead) button, [role=tab]"))
}

// Day 3 has the longest captions of a morning.
test "the captions under the jars are whole and apart, at any width" {
  set_time_limit(120s)
  tab = open_diary(each(mornings_and_rains([3])))
  if tab.is_visible("Excuse") { tab.click("Excuse") }
  for width in [320, 340, 360, 390, 430, 480, 900] {
    tab.resize(width, 640)
    stage = tab.bounding_box(css(".stage"))
    for row in [".tank-label b, .nameplate b", ".tank-label span, .standing"] {
      boxes = tab.bounding_boxes(css(row))
      expect boxes.size == 7
      expect boxes.all(box => box.y + box.height + 1.0 <= stage.y + stage.height)
      for index in 1..7 {
        expect boxes[index - 1].x + boxes[index - 1].width + 3.0 <= boxes[index].x
      }
    }
  }
}

// A full jar's hearing is the shortest, and the Varelas' has the longest finding.
test "the way onward keeps its place from one hearing to the next, at any size" {
  set_time_limit(120s)
  tab = open_diary(excusing_until(2, Diary { village: 7 }))
  (width, height) = each((320, 640), (360, 640), (390, 844), (1280, 640), (1280, 720))
  tab.resize(width, height)
  tab.click("Mamani: full")
  place = place_on_the_desk(tab, ".onward")
  for click in [
    "Varela: 9 short",
    "Ask what happened",
    "Inspect the kitchen",
    "Send water",
    "Accuse",
    "Quispe: 3 short",
  ] {
    tab.click(click)
    expect place_on_the_desk(tab, ".onward") == place
  }
}

test "on a small screen, the hillside stays in view when the night ends by itself" {
  tab = open_diary(excusing_all(Diary { village: 7 }))
  (width, height) = each((360, 640), (640, 360))
  tab.resize(width, height)
  tab.click("End the day")
  at_night = tab.bounding_box(css("canvas"))
  wait(4s)
  expect tab.count(css(".hearing")) == 1 and tab.bounding_box(css("canvas")) == at_night
}

test "the seven outcomes, and a pardon's story, fit the narrowest phone" {
  tab = open_pardoning_chronicle()
  tab.resize(320, 640)
  expect not tab.overflows_horizontally(css("html, .desk, .tally, .tally div, .tally dt"))
  tab.click(role(:tab, "1"))
  expect not tab.overflows_horizontally(css("html, .desk, .story"))
}

test "the water that was sent fits the narrowest phone" {
  tab = open_generous_chronicle(one_of_each)
  tab.resize(320, 640)
  expect not tab.overflows_horizontally(css("html, .desk, .books, .tally div, .tally dt"))
  tab.click(role(:tab, "12"))
  expect not tab.overflows_horizontally(css("html, .desk, .story"))
}

test "the charts begin just under the picture and the desk" {
  tab = open_chronicle([])
  tab.resize(1280, 800)
  bottoms = tab.bounding_boxes(css(".revisit, .desk")).map(box => box.y + box.height)
  expect tab.bounding_box(css(".appendix")).y < max(bottoms[0], bottoms[1]) + 20.0
}

test "on a phone, another season is offered on the chronicle's first page" {
  tab = open_generous_chronicle(one_of_each)
  tab.resize(320, 640)
  expect text_of(tab, ".summary button") == "Keep another season"
  expect tab.bounding_box("Keep another season").y - tab.bounding_box(css("main")).y < 1280.0
}
