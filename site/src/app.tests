import json
import test_tabs { BrowserTab, css, role, wait }
import ./helpers { excusing_to_the_rains, excusing_until, judge_all, open_chronicle, open_diary, open_page, open_village_seven, season_of, skipped, text_of }
import ./rules/diary { Diary }
import ./rules/weather { Day }

with test_tabs

// Village 7 on each of those mornings and then at the rains, with every short jar excused.
fn mornings_and_rains(days: [Day]) -> List<Diary> {
  start = Diary { village: 7 }
  days.map(day => excusing_until(day, start)) + [excusing_to_the_rains(start)]
}

test "the first morning shows each jar against its fog, and opens at the first short one" {
  tab = open_village_seven()
  expect text_of(tab, ".standing") == "3 short | 10 short | full | full | 8 short | full"
  expect tab.texts(css(".cover"))
    == ["thin", "thick", "thick", "patchy", "patchy", "patchy"].map(it => "{it} fog")
  expect text_of(tab, ".figures dd") == "1 of 12 | 48 cups a day | 100%"
  expect text_of(tab, ".tank-label span") == "69 cups"
  expect text_of(tab, ".hearing h2, .manner") == "The Quispes | seem secretive"
  expect text_of(tab, ".measure > *") == "3 cups short | 3 brought, 6 expected"
  expect text_of(tab, ".clues dd")
    == "Thin. It sometimes has dry gaps. | A gale, though their net is sheltered. | You've heard nothing. | This is their first jar."
}

test "asking and inspecting use up the morning's hours, across households" {
  tab = open_village_seven()
  tab.click("Rojas: 10 short")
  tab.click("Ask what happened")
  expect text_of(tab, ".account") == "“Our net is torn. The fog blows straight through the hole.”"
  tab.click("Inspect the net")
  expect text_of(tab, ".finding small") == "Tear mended: 6 cups lost."
    and tab.is_visible("2 hours left")

  expect tab.count(css(".hours .spent")) == 3
  tab.click("Choque: 8 short")
  expect tab.count(css(".finding, .account")) == 0
  tab.click("Inspect the gauge")
  expect text_of(tab, ".finding small") == "A dry gap cost 4 cups."
  expect tab.is_disabled("Ask what happened") and tab.is_disabled("Inspect the cellar")
  expect tab.is_enabled("Excuse") and tab.is_enabled("Accuse")
}

test "an inspection tells of the one thing inspected" {
  tab = open_village_seven()
  tab.click("Inspect the path")
  expect text_of(tab, ".finding small") == "The path is dry."
  tab.click("Inspect the cellar")
  expect text_of(tab, ".finding small") == "The path is dry. | 3 cups hidden."
}

test "an accusation takes a fine, or whatever a search has found" {
  tab = open_village_seven()
  tab.click("Choque: 8 short")
  expect text_of(tab, ".accuse small") == "Fine them 3 cups"
  tab.click("Inspect the cellar")
  expect text_of(tab, ".accuse small") == "Seize the 2 cups"
  tab.click("Accuse")
  expect text_of(tab, ".reply b") == "You accused them, and took 2 cups."
  expect text_of(tab, ".tank-label span") == "71 cups" and tab.is_visible("Choque: accused")
  expect tab.is_disabled("Ask what happened") and not tab.is_visible("Excuse")
}

test "a full jar can be looked at, but not judged" {
  tab = open_village_seven()
  tab.click("Mamani: full")
  expect text_of(tab, ".measure > *") == "A full jar | 13 brought, 13 expected"
  expect not tab.is_visible("Accuse")
  tab.click("Next short jar")
  expect text_of(tab, ".hearing h2") == "The Quispes"
}

test "the day ends only once every short jar has its verdict" {
  tab = open_village_seven()
  expect tab.is_disabled("3 jars to judge")
  judge_all(tab, "Excuse")
  expect tab.is_focused("End the day")
  tab.click("End the day")
  expect text_of(tab, ".figures dd") == "2 of 12 | 48 cups a day | 100%"
}

test "the beans drink at dusk, and the new jars come in at dawn" {
  tab = open_village_seven()
  judge_all(tab, "Excuse")
  tab.click("End the day")
  expect tab.is_visible("Night falls") and tab.count(css(".plot")) == 0
  expect text_of(tab, ".tank-label span") == "21 cups"
  wait(4s)

  // The Quispes hide 3 of 15, and the Rojases' tear loses 6 of 15. The Varelas meet a gap, a tear
  // and a fever, and bring none of their 9. The Choques lose 5 of 12 to their tear, and hide 2.
  expect text_of(tab, ".standing") == "3 short | 6 short | full | 9 short | 7 short | full"
  expect text_of(tab, ".tank-label span") == "65 cups" and tab.is_visible("5 hours left")
  expect tab.attribute(css(".record .jar"), "data-tip") == "Day 1: 3 of 6, excused"
  expect tab.attribute(css(".record i"), "style") == "height: 50%;"
  tab.click("Rojas: 6 short")
  expect tab.attribute(css(".record i"), "style") == "height: 33%;"
}

test "a morning can be judged from the keyboard" {
  tab = open_village_seven()
  tab.press_in("Accuse", "enter")
  tab.press("enter")
  expect text_of(tab, ".hearing h2") == "The Rojases"
  tab.press("tab")
  expect tab.is_focused("Ask what happened")

  // Looking at another household doesn't take the focus away from the hillside.
  tab.press_in("Mamani: full", "enter")
  expect tab.is_focused("Mamani: full")
}

// A dot on a trust chart is let off, since the register has the same day, household and judgment.
test "on every screen, each tooltip is on or inside one that Tab can reach" {
  set_time_limit(120s)
  stop = ":is(button, [tabindex='0'])[data-tip]"
  for diary in mornings_and_rains([1, 12]) {
    tab = open_diary(diary)
    expect (tab.count(css("[data-tip]")) > 0) == (season_of(diary).day > 1)
    expect tab.count(css(":is([data-tip], [title]):not({stop}, {stop} *, figure circle)")) == 0
    tab.close()
  }
}

fn skipped_words(tab: BrowserTab) -> List<Text> {
  tab.texts(css(skipped)).filter(text => not text.is_blank())
}

// The welcome is let off, since its picture is only a backdrop, of a village that isn't yet chosen.
test "a screen reader is kept from no word of a morning, a night or the chronicle" {
  set_time_limit(120s)
  expect not skipped_words(open_page()).is_empty()

  tab = open_diary(excusing_until(2, Diary { village: 7 }))
  expect skipped_words(tab) == []
  judge_all(tab, "Excuse")
  tab.click("End the day")
  expect skipped_words(tab) == []

  chronicle = open_chronicle([])
  expect skipped_words(chronicle) == []
  for day in 1..=12 {
    chronicle.click(role(:tab, "{day}"))
    expect skipped_words(chronicle) == []
  }
}

test "on a phone nothing is too wide, and the night is brought into view" {
  tab = open_village_seven()
  tab.resize(360, 640)
  judge_all(tab, "Excuse")
  expect not tab.overflows_horizontally(css("html"))
  tab.click("End the day")
  expect tab.bounding_box(css("canvas")).y > -1.0

  chronicle = open_chronicle([])
  chronicle.resize(360, 640)
  expect chronicle.is_visible("Every short jar")
    and not chronicle.overflows_horizontally(css("html"))
}

test "the last morning's eleven earlier jars fit the narrowest phone" {
  tab = open_diary(excusing_until(12, Diary { village: 7 }))
  tab.resize(320, 640)
  expect tab.count(css(".record .jar")) == 11 and not tab.overflows_horizontally(css("html"))
}

test "every morning and the chronicle fit the narrowest phone, and their paper" {
  set_time_limit(120s)
  tab = open_page()
  tab.resize(320, 640)
  for diary in mornings_and_rains(List.filled_by(12, index => index + 1)) {
    tab.store(:local, "season", json.encode(diary))
    expect tab.is_visible("{season_of(diary).day} of 12")
    expect not tab.overflows_horizontally(css("html, .desk, .hearing, .clues"))
  }
}

test "no label of a button or a tab is cut off on the narrowest phone" {
  tab = open_diary(each(mornings_and_rains([12])))
  tab.resize(320, 640)
  expect not tab.overflows_horizontally(css(":is(.desk, .masthead) button, [role=tab]"))
}

// Day 3 has the longest captions of a morning.
test "the captions under the jars are whole and apart, at any width" {
  set_time_limit(120s)
  tab = open_diary(each(mornings_and_rains([3])))
  if tab.is_visible("Excuse") { tab.click("Excuse") }
  for width in [320, 340, 360, 390, 430, 480, 900] {
    tab.resize(width, 640)
    stage = tab.bounding_box(css(".stage"))
    for row in [".tank-label b, .nameplate b", ".tank-label span, .standing"] {
      boxes = tab.bounding_boxes(css(row))
      expect boxes.size == 7
      expect boxes.all(box => box.y + box.height + 1.0 <= stage.y + stage.height)
      for index in 1..7 {
        expect boxes[index - 1].x + boxes[index - 1].width + 3.0 <= boxes[index].x
      }
    }
  }
}

test "clicking at random breaks nothing" {
  set_time_limit(120s)
  open_village_seven().run_random_steps(60)
}

test "a wrong accusation shows in the family the next morning" {
  tab = open_village_seven()
  tab.click("Rojas: 10 short")
  tab.click("Accuse")
  expect text_of(tab, ".reply > *")
    == "You accused them, and took 3 cups. | “You'd say that of us, in front of everyone?”"
  judge_all(tab, "Excuse")
  tab.click("End the day")
  tab.click("Skip to dawn")
  expect tab.texts(css(".news li")).has("The Rojases have shut their door.")
  tab.click("Rojas: 10 short")
  expect text_of(tab, ".manner") == "seem civil" and tab.count(css(".record .accused")) == 1
}
