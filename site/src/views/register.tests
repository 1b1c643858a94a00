import test_tabs { BrowserTab, css, wait }
import ../helpers { open_chronicle, text_of }

with test_tabs

fn search(tab: BrowserTab, words: Str) {
  tab.type("Search", "")
  tab.paste("Search", words)
  wait(1s)
}

// The households of the rows that are listed for a day.
fn households_on(tab: BrowserTab, day: Int) -> Text {
  text_of(tab, ".register tr:has([aria-label$='of day {day}']) td:nth-child(2)")
}

test "the register's search finds a day as the register writes it" {
  tab = open_chronicle([])
  expect tab.is_visible("1–25 of 46")
  search(tab, "Day 3")
  expect households_on(tab, 3) == "Quispe | Rojas | Mamani | Varela | Choque"
  search(tab, "day 12")
  expect households_on(tab, 12) == "Quispe | Varela | Choque"
  search(tab, "Day")
  expect tab.is_visible("1–25 of 46")
}

// A row has to have every word of a search, so if all its words find it, then any of them do.
test "each row of the register is found by all the words that it shows" {
  set_time_limit(120s)
  tab = open_chronicle(
    [:ask(:quispe), :ask(:araya), :judge(:araya, :accuse), :send_water(:choque)],
    day: 5,
  )
  tab.type("Rows per page", "100")
  rows = css(".register tbody tr")
  all_rows = tab.texts(rows)
  expect all_rows.size > 25
  for row in all_rows {
    search(tab, row)
    expect tab.texts(rows).has(row)
  }
}
