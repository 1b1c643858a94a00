// The page as a whole, from its first morning to the rains.
import json
import test_tabs { css, role }
import ./helpers { excusing_to_the_rains, judge_all, open_diary, open_village_seven, text_of }
import ./rules/diary { Diary }

with test_tabs

test "the first morning shows each jar against its fog, and opens at the first short one" {
  tab = open_village_seven()
  expect text_of(tab, ".standing") == "3 short | 10 short | full | full | 8 short | full"
  expect tab.texts(css(".cover"))
    == ["thin", "thick", "thick", "patchy", "patchy", "patchy"].map(it => "{it} fog")
  expect text_of(tab, ".figures dd") == "1 of 12 | 48 cups a day | 100%"
  expect text_of(tab, ".tank-label span") == "69 cups"
  expect text_of(tab, ".hearing h2, .manner") == "The Quispes | seem secretive"
  expect text_of(tab, ".measure > *") == "3 cups short | 3 brought, 6 expected"
  expect text_of(tab, ".clues dd")
    == "Thin. It sometimes has dry gaps. | A gale, though their net is sheltered. | You've heard nothing. | This is their first jar."
}

test "the README's first morning goes as it's shown" {
  set_time_limit(120s)
  tab = open_village_seven()
  expect text_of(tab, ".tank-label span, .standing")
    == "69 cups | 3 short | 10 short | full | full | 8 short | full"

  expect text_of(tab, ".hearing h2, .manner, .measure span")
    == "The Quispes | seem secretive | 3 brought, 6 expected"
  tab.click("Inspect the cellar")
  expect text_of(tab, ".reckoning p, .finding small") == "All 3 accounted for. | 3 cups hidden."
  tab.click("Accuse")
  expect text_of(tab, ".tank-label span, .reply b")
    == "72 cups | You accused them, and took 3 cups."

  tab.click("Next short jar")
  tab.click("Ask what happened")
  expect text_of(tab, ".hearing h2, .account")
    == "The Rojases | “Our net is torn. The fog blows straight through the hole.”"
  tab.click("Inspect the net")
  expect text_of(tab, ".reckoning p, .finding small")
    == "6 accounted for, 4 unexplained. | Tear mended: 6 cups lost."
  tab.click("Excuse")

  tab.click("Next short jar")
  expect text_of(tab, ".hearing h2") == "The Choques" and tab.is_visible("0 hours left")
  tab.click("Excuse")
  tab.click("End the day")
  expect tab.is_visible("Night falls") and text_of(tab, ".tank-label span") == "24 cups"

  diary = json.decode<Diary>(tab.stored(:local, "season") else panic("a season has begun"))
  chronicle = open_diary(excusing_to_the_rains(diary))
  chronicle.click(role(:tab, "1"))
  expect text_of(chronicle, ".story .outcome, .story li")
    == [
      "Rightly accused | 3 hidden",
      "Rightly excused | 6 to a torn net | 4 spilled",
      "Fooled you | 4 to a dry gap | 2 to a torn net | 2 hidden",
    ].join(" | ")
}

test "a season played through by its buttons ends in the chronicle" {
  set_time_limit(120s)
  tab = open_village_seven()
  for _ in 1..12 {
    judge_all(tab, "Accuse")
    tab.click("End the day")
    tab.click("Skip to dawn")
  }

  judge_all(tab, "Accuse")
  expect tab.count(css(".summary")) == 0
  tab.click("End the season")
  expect tab.is_focused(css(".summary h2")) and text_of(tab, ".summary h2") == "The Doubted Keeper"
  expect text_of(tab, ".tally dd") == "0 | 0 | 0 | 0 | 28 | 26 | 4"
  expect text_of(tab, ".figures dd") == "12 of 12 | 48 cups a day | 62%"
}

test "clicking at random breaks nothing" {
  set_time_limit(120s)
  open_village_seven().run_random_steps(60)
}
