import test_tabs { css, role }
import ../helpers { open_page, open_village_seven, text_of }

with test_tabs

test "the welcome won't begin without a proper village number" {
  tab = open_page()
  for wrong in ["10000", "", "0", "seven"] {
    tab.type("Village", wrong)
    tab.click("Begin the season")
    expect tab.is_visible("You are the new keeper") and tab.stored(:local, "season") is none
  }
}

test "Enter begins the season in the village that's offered" {
  tab = open_page()
  offered = tab.value("Village")
  tab.press_in("Village", "enter")
  expect not tab.is_visible("You are the new keeper")
  expect tab.stored(:local, "season") == `{"village":` + offered + `,"moves":[]}`
}

test "a new season can be canceled, and otherwise starts afresh" {
  tab = open_village_seven()
  tab.click("Accuse")
  tab.click("New season")
  tab.click("Cancel")
  expect tab.is_visible("Quispe: accused")

  tab.click("New season")
  tab.type("Village", "7")
  tab.click("Begin the season")
  tab.click("Skip to dawn")
  expect text_of(tab, ".standing") == "3 short | 10 short | full | full | 8 short | full"
  expect tab.count(role(:dialog)) == 0
}

test "the handbook opens and closes" {
  tab = open_village_seven()
  tab.click("Handbook")
  expect tab.is_visible("Your verdict")
  tab.click("Close")
  expect not tab.is_visible("Your verdict")
}

test "the welcome and the handbook tell of the kitchen and of sending water" {
  tab = open_page()
  expect text_of(tab, ".welcome b") == "ask | inspect | excuse | accuse | kitchen | send water"
  tab.click("Handbook")
  expect tab.has_text(css("dialog"), "The kitchen shows that morning's hardship")
  expect tab.has_text(css("dialog"), "Once a morning, you can send 3 cups")
}

test "the handbook explains what's accounted for, and how a cellar counts" {
  tab = open_page()
  tab.click("Handbook")
  expect tab.has_text(css("dialog"), "a line under its shortfall says how many of the missing cups")
  expect tab.has_text(css("dialog"), "it accounts only for the cups that can't be older")
}

test "a new season warns of what's lost, refuses a wrong village, and closes on Escape" {
  tab = open_village_seven()
  tab.click("Accuse")
  tab.click("New season")
  expect tab.texts(css("dialog p"))[0].starts_with("You've been keeping village 7.")
  expect text_of(tab, "dialog b") == "The season that you're in will be lost."

  tab.type("Village", "10000")
  tab.click("Begin the season")
  expect tab.count(role(:dialog)) == 1
  tab.press("escape")
  expect tab.count(role(:dialog)) == 0 and tab.is_visible("Quispe: accused")
}

test "the handbook gives the drinking share, the fine and how long a tear lasts" {
  tab = open_page()
  tab.click("Handbook")
  expect tab.has_text(css("dialog"), "less 3 cups for the household to drink")
  expect tab.has_text(css("dialog"), "a fine of up to 3 cups")
  expect tab.has_text(css("dialog"), "A tear goes on losing water for four nights")
}
