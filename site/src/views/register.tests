import test_tabs { BrowserTab, css, wait }
import ../helpers { open_chronicle, text_of }

with test_tabs

fn search(tab: BrowserTab, words: Str) {
  tab.type("Search", words)
  wait(1s)
}

// The households of the rows that are listed for a day.
fn households_on(tab: BrowserTab, day: Int) -> Text {
  text_of(tab, ".register tr:has([aria-label$='of day {day}']) td:nth-child(2)")
}

test "the register's search finds a day as the register writes it" {
  tab = open_chronicle([])
  expect tab.is_visible("1–25 of 46")
  search(tab, "Day 3")
  expect households_on(tab, 3) == "Quispe | Rojas | Mamani | Varela | Choque"
  search(tab, "day 12")
  expect households_on(tab, 12) == "Quispe | Varela | Choque"
  search(tab, "Day")
  expect tab.is_visible("1–25 of 46")
}
