import test_tabs { css, wait }
import ../helpers { excusing_all, open_diary, text_of }
import ../rules/diary { Diary }

with test_tabs

test "when the night ends by itself, the desk has the focus" {
  tab = open_diary(excusing_all(Diary { village: 7 }))
  tab.press_in("End the day", "enter")
  wait(4s)
  expect tab.is_focused(css("#desk"))
  tab.press("tab")
  expect tab.is_focused(css(".record")) and text_of(tab, ".hearing h2") == "The Quispes"
}

test "a handbook that's opened in the night is still open at dawn, and has the focus" {
  tab = open_diary(excusing_all(Diary { village: 7 }))
  tab.press_in("End the day", "enter")
  tab.press_in("Handbook", "enter")
  wait(4s)
  expect tab.count(css(".hearing")) == 1 and tab.is_focused(css("dialog h2"))
  tab.press("escape")
  expect tab.is_focused("Handbook")
}
