// The order of the hearings, and the save: after a reload, when it's damaged or refused, and in two
// tabs at once.
import json
import test_tabs { BrowserTab, css, wait }
import ./helpers {
  excusing_all, excusing_until, open_diary, open_page, open_village_seven, season_of, text_of,
}

with test_tabs

// The Arayas hide 13 cups, and the Rojases none.
test "a morning goes along the hill, whoever hides the most" {
  tab = open_diary(excusing_until(3, Diary { village: 9 }))
  expect text_of(tab, ".hearing h2") == "The Rojases"
  for next in ["The Choques", "The Arayas"] {
    tab.click("Excuse")
    tab.click("Next short jar")
    expect text_of(tab, ".hearing h2") == next
  }

  tab.click("Inspect the cellar")
  expect text_of(tab, ".finding small") == "13 cups hidden."
}

test "a reload keeps the verdicts, the findings and the hours spent" {
  tab = open_village_seven()
  tab.click("Accuse")
  tab.click("Next short jar")
  tab.click("Inspect the path")
  tab.reload()
  expect text_of(tab, ".standing") == "accused | 10 short | full | full | 8 short | full"
  expect text_of(tab, ".finding small") == "4 cups spilled." and tab.is_visible("3 hours left")
}

test "a damaged save leads to the welcome, and an impossible move in one is passed over" {
  tab = open_village_seven()
  tab.store(:local, "season", `{"village":0}`)
  tab.reload()
  expect tab.is_visible("You are the new keeper")
  tab.store(:local, "season", `{"village":7,"moves":["end_day"]}`)
  expect text_of(tab, ".standing") == "3 short | 10 short | full | full | 8 short | full"
}

test "a season can be begun over a damaged save, which is set aside" {
  tab = open_page()
  tab.store(:local, "season", `{"village":0}`)
  tab.reload()
  tab.click("Begin the season")
  expect tab.is_visible("Night falls") and tab.stored(:local, "season.unread") == `{"village":0}`
}

test "a save that asks and inspects twice has the second of each passed over" {
  var edited = excusing_until(12, Diary { village: 7 })
  edited.moves.append([
    :ask(:quispe), :ask(:quispe), :inspect(:quispe, :gauge), :inspect(:quispe, :gauge),
  ])
  expect season_of(edited).jar(:quispe).findings.size == 1

  tab = open_diary(edited)
  expect text_of(tab, ".finding b, .finding small") == "Fog gauge | A dry gap cost 4 cups."
    and tab.is_visible("2 hours left")
}

test "the season can be played when nothing can be saved" {
  tab = open_page()
  tab.set_storage_full(true)
  tab.type("Village", "7")
  tab.click("Begin the season")
  tab.click("Skip to dawn")
  tab.click("Accuse")
  tab.click("Next short jar")
  tab.click("Excuse")
  expect text_of(tab, ".standing") == "accused | excused | full | full | 8 short | full"
}

test "moves that couldn't be saved are kept, and saved once there's room" {
  tab = open_village_seven()
  tab.click("Accuse")
  tab.set_storage_full(true)
  tab.click("Next short jar")
  tab.click("Excuse")
  tab.click("Next short jar")
  tab.set_storage_full(false)
  tab.click("Accuse")
  tab.reload()
  expect text_of(tab, ".standing") == "accused | excused | full | full | accused | full"
}

test "two tabs keep the one season, and can't both judge a jar" {
  first = open_village_seven()
  second = open_page()
  first.click("Accuse")
  expect text_of(second, ".hearing h2") == "The Rojases"

  // The first tab hasn't yet heard of this verdict when it gives its own.
  first.click("Next short jar")
  judged = `{"village":7,"moves":[{"judge":["quispe","accuse"]},{"judge":["rojas","excuse"]}]}`
  first.store(:local, "season", judged, is_heard: false)
  first.click("Accuse")
  expect text_of(first, ".standing") == "accused | excused | full | full | 8 short | full"
}

test "a verdict from a tab that's behind doesn't fall on a later morning's jar" {
  tab = open_village_seven()
  third_morning = json.encode(excusing_until(3, Diary { village: 7 }))
  tab.store(:local, "season", third_morning, is_heard: false)
  tab.click("Accuse")
  expect tab.stored(:local, "season") == third_morning
  expect tab.is_visible("3 of 12")

  // Now that the jar has been seen, it can be judged.
  wait(2s)
  tab.click("Accuse")
  expect text_of(tab, ".reply b") == "You accused them, and took 3 cups."
}

test "a tab that's behind can't send water a second time" {
  tab = open_village_seven()
  sent = `{"village":7,"moves":[{"send_water":"rojas"}]}`
  tab.store(:local, "season", sent, is_heard: false)
  tab.click("Send water")
  expect tab.stored(:local, "season") == sent and text_of(tab, ".tank-label span") == "66 cups"
}

test "a welcome that was left open doesn't erase a season begun in another tab" {
  tab = open_page()
  third_morning = json.encode(excusing_until(3, Diary { village: 7 }))
  tab.store(:local, "season", third_morning, is_heard: false)
  tab.click("Begin the season")
  expect tab.stored(:local, "season") == third_morning
  expect text_of(tab, ".figures dd") == "3 of 12 | 48 cups a day | 100%"
}

// Presses each button inside `part` of the screen that `shown` and `steps` lead to, while the tab
// hasn't heard of what's really saved. That may be a later morning, another village or nothing.
fn expect_no_unseen_change(shown: Diary?, part: Str, steps: fn(BrowserTab)) {
  tab = open_page()
  on_screen = shown.map(it => json.encode(it))
  tab.store(:local, "season", on_screen)
  steps(tab)
  buttons = "{part} button:enabled"
  labels = tab.texts(css(buttons))
  expect not labels.is_empty()

  others: List<Diary?> = [
    excusing_until(3, Diary { village: 7 }),
    Diary { village: 141 },
    excusing_all(Diary { village: 141 }),
    none,
  ]

  for other in others.filter(it => it != shown) {
    newest = other.map(it => json.encode(it))
    for label in labels {
      tab.store(:local, "season", on_screen)
      tab.reload()
      steps(tab)
      tab.store(:local, "season", newest, is_heard: false)
      tab.click(css(buttons, text: label))
      expect tab.stored(:local, "season") == newest and not tab.is_visible("Night falls")
    }
  }
}

test "no button of a hearing changes a season other than the one on the screen" {
  set_time_limit(120s)
  expect_no_unseen_change(Diary { village: 7 }, ".desk", _ => {})
}

test "ending the day changes no season other than the one on the screen" {
  expect_no_unseen_change(excusing_all(Diary { village: 7 }), ".desk", _ => {})
}

test "beginning a season replaces none other than the one on the screen" {
  set_time_limit(120s)
  expect_no_unseen_change(none, ".desk", _ => {})
  expect_no_unseen_change(Diary { village: 7 }, "dialog", tab => tab.click("New season"))
}
