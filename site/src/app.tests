// The page as a whole, from its first morning to the rains.
import test_tabs { css }
import ./helpers { judge_all, open_village_seven, text_of }

with test_tabs

test "the first morning shows each jar against its fog, and opens at the first short one" {
  tab = open_village_seven()
  expect text_of(tab, ".standing") == "3 short | 10 short | full | full | 8 short | full"
  expect tab.texts(css(".cover"))
    == ["thin", "thick", "thick", "patchy", "patchy", "patchy"].map(it => "{it} fog")
  expect text_of(tab, ".figures dd") == "1 of 12 | 48 cups a day | 100%"
  expect text_of(tab, ".tank-label span") == "69 cups"
  expect text_of(tab, ".hearing h2, .manner") == "The Quispes | seem secretive"
  expect text_of(tab, ".measure > *") == "3 cups short | 3 brought, 6 expected"
  expect text_of(tab, ".clues dd")
    == "Thin. It sometimes has dry gaps. | A gale, though their net is sheltered. | You've heard nothing. | This is their first jar."
}

test "a season played through by its buttons ends in the chronicle" {
  set_time_limit(120s)
  tab = open_village_seven()
  for _ in 1..12 {
    judge_all(tab, "Accuse")
    tab.click("End the day")
    tab.click("Skip to dawn")
  }

  judge_all(tab, "Accuse")
  expect tab.count(css(".summary")) == 0
  tab.click("End the season")
  expect tab.is_focused(css(".summary h2")) and text_of(tab, ".summary h2") == "The Doubted Keeper"
  expect text_of(tab, ".tally dd") == "0 | 0 | 0 | 0 | 28 | 26 | 4"
  expect text_of(tab, ".figures dd") == "12 of 12 | 48 cups a day | 62%"
}

test "clicking at random breaks nothing" {
  set_time_limit(120s)
  open_village_seven().run_random_steps(60)
}
