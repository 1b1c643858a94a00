import test_tabs { css, role }
import ../helpers { open_page, open_village_seven, text_of }

with test_tabs

const fresh_jars = "3 short | 10 short | full | full | 8 short | full"

test "the welcome won't begin without a proper village number" {
  tab = open_page()
  for wrong in ["10000", "", "0", "seven"] {
    tab.type("Village", wrong)
    tab.click("Begin the season")
    expect tab.is_visible("You are the new keeper") and tab.stored(:local, "season") is none
  }
}

test "Enter begins the season in the village that's offered" {
  tab = open_page()
  offered = tab.value("Village")
  tab.press_in("Village", "enter")
  expect not tab.is_visible("You are the new keeper")
  expect tab.stored(:local, "season") == `{"village":` + offered + `,"moves":[]}`
}

test "a reload keeps the verdicts, the findings and the hours spent" {
  tab = open_village_seven()
  tab.click("Accuse")
  tab.click("Next short jar")
  tab.click("Inspect the path")
  tab.reload()
  expect text_of(tab, ".standing") == "accused | 10 short | full | full | 8 short | full"
  expect text_of(tab, ".finding small") == "4 cups spilled." and tab.is_visible("3 hours left")
}

test "a damaged save leads to the welcome, and an impossible move in one is passed over" {
  tab = open_village_seven()
  tab.store(:local, "season", `{"village":0}`)
  tab.reload()
  expect tab.is_visible("You are the new keeper")
  tab.store(:local, "season", `{"village":7,"moves":["end_day"]}`)
  expect text_of(tab, ".standing") == fresh_jars
}

test "a season can be begun over a damaged save, which is set aside" {
  tab = open_page()
  tab.store(:local, "season", `{"village":0}`)
  tab.reload()
  tab.click("Begin the season")
  expect tab.is_visible("Night falls") and tab.stored(:local, "season.unread") == `{"village":0}`
}

test "two tabs keep the one season, and can't both judge a jar" {
  first = open_village_seven()
  second = open_page()
  first.click("Accuse")
  expect text_of(second, ".hearing h2") == "The Rojases"

  // The first tab hasn't yet heard of this verdict when it gives its own.
  first.click("Next short jar")
  judged = `{"village":7,"moves":[{"judge":["quispe","accuse"]},{"judge":["rojas","excuse"]}]}`
  first.store(:local, "season", judged, is_heard: false)
  first.click("Accuse")
  expect text_of(first, ".standing") == "accused | excused | full | full | 8 short | full"
}

test "the season can be played when nothing can be saved" {
  tab = open_page()
  tab.set_storage_full(true)
  tab.type("Village", "7")
  tab.click("Begin the season")
  tab.click("Skip to dawn")
  tab.click("Accuse")
  tab.click("Next short jar")
  tab.click("Excuse")
  expect text_of(tab, ".standing") == "accused | excused | full | full | 8 short | full"
}

test "moves that couldn't be saved are kept, and saved once there's room" {
  tab = open_village_seven()
  tab.click("Accuse")
  tab.set_storage_full(true)
  tab.click("Next short jar")
  tab.click("Excuse")
  tab.click("Next short jar")
  tab.set_storage_full(false)
  tab.click("Accuse")
  tab.reload()
  expect text_of(tab, ".standing") == "accused | excused | full | full | accused | full"
}

test "a new season can be canceled, and otherwise starts afresh" {
  tab = open_village_seven()
  tab.click("Accuse")
  tab.click("New season")
  tab.click("Cancel")
  expect tab.is_visible("Quispe: accused")

  tab.click("New season")
  tab.type("Village", "7")
  tab.click("Begin the season")
  tab.click("Skip to dawn")
  expect text_of(tab, ".standing") == fresh_jars and tab.count(role(:dialog)) == 0
}

test "the handbook opens and closes" {
  tab = open_village_seven()
  tab.click("Handbook")
  expect tab.is_visible("Your verdict")
  tab.click("Close")
  expect not tab.is_visible("Your verdict")
}

test "the welcome and the handbook tell of the kitchen and of sending water" {
  tab = open_page()
  expect text_of(tab, ".welcome b") == "ask | inspect | excuse | accuse | kitchen | send water"
  tab.click("Handbook")
  expect tab.has_text(css("dialog"), "The kitchen shows that morning's hardship")
  expect tab.has_text(css("dialog"), "Once a morning, you can send 3 cups")
}

test "the handbook explains what's accounted for, and how a cellar counts" {
  tab = open_page()
  tab.click("Handbook")
  expect tab.has_text(css("dialog"), "a line under its shortfall says how many of the missing cups")
  expect tab.has_text(css("dialog"), "it accounts only for the cups that can't be older")
}

test "a new season warns of what's lost, refuses a wrong village, and closes on Escape" {
  tab = open_village_seven()
  tab.click("Accuse")
  tab.click("New season")
  expect tab.texts(css("dialog p"))[0].starts_with("You've been keeping village 7.")
  expect text_of(tab, "dialog b") == "The season that you're in will be lost."

  tab.type("Village", "10000")
  tab.click("Begin the season")
  expect tab.count(role(:dialog)) == 1
  tab.press("escape")
  expect tab.count(role(:dialog)) == 0 and tab.is_visible("Quispe: accused")
}

test "the handbook gives the drinking share, the fine and how long a tear lasts" {
  tab = open_page()
  tab.click("Handbook")
  expect tab.has_text(css("dialog"), "less 3 cups for the household to drink")
  expect tab.has_text(css("dialog"), "a fine of up to 3 cups")
  expect tab.has_text(css("dialog"), "A tear goes on losing water for four nights")
}
