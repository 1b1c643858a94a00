import test_tabs { BrowserTab, css, wait }
import ../helpers { excusing_to_the_rains, open_chronicle, open_diary, text_of }
import ../rules/diary { Diary }

with test_tabs

fn search(tab: BrowserTab, words: Str) {
  tab.type("Search", "")
  tab.paste("Search", words)
  wait(1s)
}

// The households of the rows that are listed for a day.
fn households_on(tab: BrowserTab, day: Int) -> Text {
  text_of(tab, ".register tr:has([aria-label$='of day {day}']) td:nth-child(2)")
}

test "the register's search finds a day as the register writes it" {
  tab = open_chronicle([])
  expect tab.is_visible("1–25 of 46")
  search(tab, "Day 3")
  expect households_on(tab, 3) == "Quispe | Rojas | Mamani | Varela | Choque"
  search(tab, "day 12")
  expect households_on(tab, 12) == "Quispe | Varela | Choque"
  search(tab, "Day")
  expect tab.is_visible("1–25 of 46")
}

// A row has to have every word of a search, so if all its words find it, then any of them do.
test "each row of the register is found by all the words that it shows" {
  set_time_limit(120s)
  tab = open_chronicle(
    [:ask(:quispe), :ask(:araya), :judge(:araya, :accuse), :send_water(:choque)],
    day: 5,
  )
  tab.type("Rows per page", "100")
  rows = css(".register tbody tr")
  all_rows = tab.texts(rows)
  expect all_rows.size > 25
  for row in all_rows {
    search(tab, row)
    expect tab.texts(rows).has(row)
  }
}

test "the register can be filtered to one day, and still sorts the days by number" {
  tab = open_chronicle([])
  tab.click("Filter by Day")
  tab.click("Day 1")
  tab.press("escape")
  expect text_of(tab, ".register td:nth-child(-n + 2)")
    == "Day 1 | Quispe | Day 1 | Rojas | Day 1 | Choque"

  tab.click("Reset")
  tab.type("Rows per page", "100")
  days = css(".register td:first-child")
  in_order = tab.texts(days).sorted_by(name => (name.size, name[..]))
  expect in_order.size == 46
  tab.click(css(".register th button", text: "Day"))
  expect tab.texts(days) == in_order
  tab.click(css(".register th button", text: "Day"))
  expect tab.texts(days) == in_order.reversed()
}

// In village 44, every jar is full on day 10.
test "the filter offers each day that had a short jar, in order" {
  tab = open_diary(excusing_to_the_rains(Diary { village: 44 }))
  tab.click("Filter by Day")
  choices = tab.texts(css(".register label", showing: "Day "))
  expect choices.map(choice => Text(choice.cut_last(' ').0))
    == [1, 2, 3, 4, 5, 6, 7, 8, 9, 11, 12].map(day => "Day {day}")
}
