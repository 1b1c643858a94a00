import json
import test_tabs
import ./helpers { excusing_until, open_page, open_village_seven, text_of }

with test_tabs

test "a verdict from a tab that's behind doesn't fall on a later morning's jar" {
  tab = open_village_seven()
  third_morning = json.encode(excusing_until(3, Diary { village: 7 }))
  tab.store(:local, "season", third_morning, is_heard: false)
  tab.click("Accuse")
  expect tab.stored(:local, "season") == third_morning
  expect tab.is_visible("3 of 12")
}

test "a welcome that was left open doesn't erase a season begun in another tab" {
  tab = open_page()
  third_morning = json.encode(excusing_until(3, Diary { village: 7 }))
  tab.store(:local, "season", third_morning, is_heard: false)
  tab.click("Begin the season")
  expect tab.stored(:local, "season") == third_morning
  expect text_of(tab, ".figures dd") == "3 of 12 | 48 cups a day | 100%"
}
