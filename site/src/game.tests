import json
import test_tabs { BrowserTab, css, wait }
import ./helpers {
  excusing_all, excusing_until, open_diary, open_page, open_village_seven, text_of,
}

with test_tabs

// The Arayas hide 13 cups, and the Rojases none.
test "a morning goes along the hill, whoever hides the most" {
  tab = open_diary(excusing_until(3, Diary { village: 9 }))
  expect text_of(tab, ".hearing h2") == "The Rojases"
  for next in ["The Choques", "The Arayas"] {
    tab.click("Excuse")
    tab.click("Next short jar")
    expect text_of(tab, ".hearing h2") == next
  }

  tab.click("Inspect the cellar")
  expect text_of(tab, ".finding small") == "13 cups hidden."
}

test "a verdict from a tab that's behind doesn't fall on a later morning's jar" {
  tab = open_village_seven()
  third_morning = json.encode(excusing_until(3, Diary { village: 7 }))
  tab.store(:local, "season", third_morning, is_heard: false)
  tab.click("Accuse")
  expect tab.stored(:local, "season") == third_morning
  expect tab.is_visible("3 of 12")

  // Now that the jar has been seen, it can be judged.
  wait(2s)
  tab.click("Accuse")
  expect text_of(tab, ".reply b") == "You accused them, and took 3 cups."
}

test "a welcome that was left open doesn't erase a season begun in another tab" {
  tab = open_page()
  third_morning = json.encode(excusing_until(3, Diary { village: 7 }))
  tab.store(:local, "season", third_morning, is_heard: false)
  tab.click("Begin the season")
  expect tab.stored(:local, "season") == third_morning
  expect text_of(tab, ".figures dd") == "3 of 12 | 48 cups a day | 100%"
}

// Presses each button inside `part` of the screen that `shown` and `steps` lead to, while the tab
// hasn't heard of what's really saved. That may be a later morning, another village or nothing.
fn expect_no_unseen_change(shown: Diary?, part: Str, steps: fn(BrowserTab)) {
  tab = open_page()
  on_screen = shown.map(it => json.encode(it))
  tab.store(:local, "season", on_screen)
  steps(tab)
  buttons = "{part} button:enabled"
  labels = tab.texts(css(buttons))
  expect not labels.is_empty()

  others: List<Diary?> = [
    excusing_until(3, Diary { village: 7 }),
    Diary { village: 141 },
    excusing_all(Diary { village: 141 }),
    none,
  ]

  for other in others.filter(it => it != shown) {
    newest = other.map(it => json.encode(it))
    for label in labels {
      tab.store(:local, "season", on_screen)
      tab.reload()
      steps(tab)
      tab.store(:local, "season", newest, is_heard: false)
      tab.click(css(buttons, text: label))
      expect tab.stored(:local, "season") == newest and not tab.is_visible("Night falls")
    }
  }
}

test "no button of a hearing changes a season other than the one on the screen" {
  set_time_limit(120s)
  expect_no_unseen_change(Diary { village: 7 }, ".desk", _ => {})
}

test "ending the day changes no season other than the one on the screen" {
  expect_no_unseen_change(excusing_all(Diary { village: 7 }), ".desk", _ => {})
}

test "beginning a season replaces none other than the one on the screen" {
  set_time_limit(120s)
  expect_no_unseen_change(none, ".desk", _ => {})
  expect_no_unseen_change(Diary { village: 7 }, "dialog", tab => tab.click("New season"))
}
