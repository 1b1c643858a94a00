import test_tabs { BrowserTab, css }
import ../helpers { excusing_until, open_diary, open_village_seven, text_of }
import ../rules/diary { Diary, VillageNumber }

with test_tabs

// What a screen reader says of a button after its name.
fn description_of(tab: BrowserTab, button: Str) -> Text {
  ids = tab.attribute(button, "aria-describedby") else ""
  ids.words().list().map(id => text_of(tab, "[id='{id}']")).join(" ")
}

test "a screen reader is told what each move costs and takes" {
  tab = open_village_seven()
  tab.click("Choque: 8 short")
  expect description_of(tab, "Ask what happened")
    == "1 hour. People like to be heard, but they can lie."
  expect description_of(tab, "Inspect the cellar") == "2 hours. An insult, if it's empty."
  expect description_of(tab, "Send water") == "1 hour. 3 cups from the tank."
  expect description_of(tab, "Excuse") == "Let it pass"
  expect description_of(tab, "Accuse") == "Fine them 3 cups"
  tab.click("Inspect the cellar")
  expect description_of(tab, "Accuse") == "Seize the 2 cups"
}

fn expect_terms_spoken(tab: BrowserTab) {
  buttons = ".desk button:has(small, b i)"
  expect tab.count(css(buttons)) > 0
  for text in tab.texts(css(buttons)) {
    name = tab.name_of(css(buttons, text: text))
    hours = tab.texts(css("[aria-label='{name}'] i"))
      .map(shown => if shown == "1 h" { "1 hour." } else { shown.replace(" h", " hours.") })
    small_print = tab.texts(css("[aria-label='{name}'] small"))
    expect description_of(tab, name) == (hours + small_print).join(" ")
  }
}

// The tank is empty on that morning in village 450, so between them these give each reason why
// water can't be sent.
test "as a morning goes on, every move's button is described by the terms that it shows" {
  set_time_limit(120s)
  (village, day, errands) = each<(VillageNumber, Int, List<Text>)>(
    (7, 1, ["Inspect the cellar", "Send water", "Excuse", "Next short jar", "Accuse"]),
    (450, 11, ["Inspect the net", "Inspect the cellar", "Ask what happened", "Accuse"]),
  )

  tab = open_diary(excusing_until(day, Diary { village }))
  expect_terms_spoken(tab)
  for errand in errands {
    tab.press_in(errand, "enter")
    expect_terms_spoken(tab)
  }
}
