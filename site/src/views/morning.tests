import json
import test_tabs { BrowserTab, css, wait }
import ../helpers {
  excusing_all, excusing_until, judge_all, open_chronicle, open_diary, open_page,
  open_village_seven, playing, season_of, text_of,
}
import ../rules/diary { Diary }
import ../rules/season { Move }
import ../rules/village { Family }
import ../words/people { plural_of }

with test_tabs

test "the day ends only once every short jar has its verdict" {
  tab = open_village_seven()
  expect tab.is_disabled("3 jars to judge")
  judge_all(tab, "Excuse")
  expect tab.is_focused("End the day")
  tab.click("End the day")
  expect text_of(tab, ".figures dd") == "2 of 12 | 48 cups a day | 100%"
}

test "the beans drink at dusk, and the new jars come in at dawn" {
  tab = open_village_seven()
  judge_all(tab, "Excuse")
  tab.click("End the day")
  expect tab.is_visible("Night falls") and tab.count(css(".plot")) == 0
  expect text_of(tab, ".tank-label span") == "21 cups"
  wait(4s)

  // The Quispes hide 3 of 15, and the Rojases' tear loses 6 of 15. The Varelas meet a gap, a tear
  // and a fever, and bring none of their 9. The Choques lose 5 of 12 to their tear, and hide 2.
  expect text_of(tab, ".standing") == "3 short | 6 short | full | 9 short | 7 short | full"
  expect text_of(tab, ".tank-label span") == "65 cups" and tab.is_visible("5 hours left")
  expect tab.attribute(css(".record .jar"), "data-tip") == "Day 1: 3 of 6, excused"
  expect tab.attribute(css(".record i"), "style") == "height: 50%;"
  tab.click("Rojas: 6 short")
  expect tab.attribute(css(".record i"), "style") == "height: 33%;"
}

// The guard in presses.stet sees only a button that names its move.
test "the onward button names a move just when pressing it plays one" {
  tab = open_diary(playing([:judge(:quispe, :excuse)], Diary { village: 7 }))
  expect tab.attribute("2 jars to judge", "data-move") is none

  for label in ["Next short jar", "End the day", "Skip to dawn"] {
    if tab.is_visible("Excuse") { tab.press_in("Excuse", "enter") }
    (move, saved) = (tab.attribute(label, "data-move"), tab.stored(:local, "season"))
    tab.press_in(label, "enter")
    expect (move is not none) == (label == "End the day")
    expect (move is not none) == (tab.stored(:local, "season") != saved)
  }
}

test "a morning can be judged from the keyboard" {
  tab = open_village_seven()
  tab.press_in("Accuse", "enter")
  tab.press("enter")
  expect text_of(tab, ".hearing h2") == "The Rojases"
  tab.press("tab")
  expect tab.is_focused("Ask what happened")

  // Looking at another household doesn't take the focus away from the hillside.
  tab.press_in("Mamani: full", "enter")
  expect tab.is_focused("Mamani: full")
}

test "when the night ends by itself, the desk has the focus" {
  tab = open_diary(excusing_all(Diary { village: 7 }))
  tab.press_in("End the day", "enter")
  wait(4s)
  expect tab.is_focused(css("#desk"))
  tab.press("tab")
  expect tab.is_focused(css(".record")) and text_of(tab, ".hearing h2") == "The Quispes"
}

test "a handbook that's opened in the night is still open at dawn, and has the focus" {
  tab = open_diary(excusing_all(Diary { village: 7 }))
  tab.press_in("End the day", "enter")
  tab.press_in("Handbook", "enter")
  wait(4s)
  expect tab.count(css(".hearing")) == 1 and tab.is_focused(css("dialog h2"))
  tab.press("escape")
  expect tab.is_focused("Handbook")
}

type Nightfall = after_a_day | before_full_jars | from_the_welcome | from_the_chronicle

fn open_night(nightfall: Nightfall) -> BrowserTab {
  tab = match nightfall {
    :after_a_day => open_diary(excusing_all(excusing_until(11, Diary { village: 7 })))
    :before_full_jars => open_diary(excusing_all(excusing_until(9, Diary { village: 44 })))
    :from_the_welcome => open_page()
    :from_the_chronicle => open_chronicle([])
  }

  if nightfall == :from_the_chronicle { tab.press_in("Keep another season", "enter") }
  tab.press_in(if tab.count(css(".onward")) > 0 { "End the day" } else { "Village" }, "enter")
  expect tab.is_visible("Night falls")
  tab
}

test "however a night begins and ends, the desk has the focus at dawn" {
  set_time_limit(120s)
  tab = open_night(each(Nightfall.all))
  if each(true, false) { tab.press_in("Skip to dawn", "enter") } else { wait(4s) }
  expect not tab.is_visible("Night falls") and tab.is_focused(css("#desk"))
}

test "dawn leaves the focus wherever the keeper has put it" {
  set_time_limit(120s)
  tab = open_night(each(Nightfall.after_a_day, :before_full_jars))
  (opener, place) =
    each(("", "Handbook"), ("", "New season"), ("Handbook", "Close"), ("New season", "Village"))

  if opener != "" { tab.press_in(opener, "enter") }
  tab.focus(place)
  wait(4s)
  expect tab.count(css(".night")) == 0 and tab.is_focused(place)
}

test "a morning that's reopened after its last verdict doesn't say that its short jars are full" {
  tab = open_diary(excusing_all(Diary { village: 7 }))
  tab.reload()
  expect text_of(tab, ".interlude h2") == "Every short jar is judged"
}

test "water can still be sent after the last verdict, and the desk says so until it has been" {
  tab = open_diary(excusing_all(Diary { village: 7 }))
  expect text_of(tab, ".interlude p")
    == "You can still pick one on the hillside, and send that household water."
  tab.click("Choque: excused")
  tab.press_in("Send water", "enter")
  expect text_of(tab, ".tank-label span") == "66 cups"
  tab.press("tab")
  expect tab.is_focused("End the day")
  tab.reload()
  expect text_of(tab, ".interlude p") == "There's nothing more to do this morning."
}

test "the desk says that every jar is full on just the mornings when it is" {
  set_time_limit(120s)
  tab = open_page()
  for day in 1..=12 {
    diary = excusing_all(excusing_until(day, Diary { village: 44 }))
    tab.store(:local, "season", json.encode(diary))
    expect tab.is_visible("Every jar is full")
      == season_of(diary).jars().all(jar => jar.delivered == jar.mark)
  }
}

// Village 7's first morning, on which the Choques have just been excused last.
fn open_judged_morning() -> BrowserTab {
  tab = open_diary(Diary { village: 7 })
  judge_all(tab, "Excuse")
  tab
}

test "picking the household that was judged last leaves the focus on the hillside" {
  tab = open_judged_morning()
  if each(true, false) { tab.reload() } else { tab.press_in("Rojas: excused", "enter") }
  tab.press_in("Choque: excused", "enter")
  tab.press("enter")
  expect tab.is_visible("1 of 12") and text_of(tab, ".hearing h2") == "The Choques"
  expect tab.is_focused("Choque: excused")
}

test "on a phone, picking the household that was judged last leaves the hillside where it was" {
  tab = open_judged_morning()
  tab.resize(375, 667)
  tab.reload()
  tab.hover("Choque: excused")
  hillside = tab.bounding_box(css("canvas"))
  tab.tap("Choque: excused")
  expect text_of(tab, ".hearing h2") == "The Choques"
  expect tab.bounding_box(css("canvas")) == hillside
}

// The moves have a verdict of each kind with jars still waiting, and a move after the last verdict.
test "whatever has been played, picking a household only opens its hearing" {
  set_time_limit(120s)
  moves: List<Move> = [
    :ask(:rojas), :judge(:rojas, :accuse), :inspect(:choque, :cellar), :judge(:choque, :excuse),
    :judge(:quispe, :excuse), :send_water(:quispe),
  ]

  tab = open_diary(playing(moves[..each(0..=moves.size)], Diary { village: 7 }))
  tab.resize(375, 667)
  saved = tab.stored(:local, "season")
  hillside = tab.bounding_box(css("canvas"))
  for family in Family.all {
    plot = css(".plot", showing: family.surname)
    tab.press_in(plot, "enter")
    expect tab.is_focused(plot) and tab.bounding_box(css("canvas")) == hillside
    tab.press("enter")
    expect text_of(tab, ".hearing h2") == "The {plural_of(family)}"
    expect tab.stored(:local, "season") == saved
  }
}

fn heard_on(day: Int) -> List<Text> {
  open_diary(excusing_until(day, Diary { village: 7 })).texts(css(".news li"))
}

test "all that's heard at the tank is that morning's own news" {
  expect heard_on(2) == ["Nobody has much to say."]
  expect heard_on(3)
    == ["The Mamanis have opened their shutters.", "The Arayas have drawn their shutters."]
  expect heard_on(6) == [
    "The tank ran dry last evening, and the beans went 29 cups short.",
    "The Quispes have taken down their fence.",
    "The Choques have put up a fence.",
  ]
}

test "a wrong accusation shows in the family the next morning" {
  tab = open_village_seven()
  tab.click("Rojas: 10 short")
  tab.click("Accuse")
  expect text_of(tab, ".reply > *")
    == "You accused them, and took 3 cups. | “You'd say that of us, in front of everyone?”"
  judge_all(tab, "Excuse")
  tab.click("End the day")
  tab.click("Skip to dawn")
  expect tab.texts(css(".news li")).has("The Rojases have shut their door.")
  tab.click("Rojas: 10 short")
  expect text_of(tab, ".manner") == "seem civil" and tab.count(css(".record .accused")) == 1
}
