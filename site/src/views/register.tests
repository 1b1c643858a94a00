import test_tabs { BrowserTab, css, wait }
import ../helpers {
  excusing_to_the_rains, excusing_until, open_chronicle, open_diary, open_pardoning_chronicle,
  open_sorry_chronicle, playing, season_of, text_of,
}
import ../rules/diary { Diary }

with test_tabs

test "the register lists each short jar, and leads back to its morning" {
  tab = open_sorry_chronicle()
  expect tab.texts(css(".register tbody td"))[6..12]
    == ["Day 1", "Rojas", "10", "6 to a torn net, 4 spilled", "You didn't ask.", "Wrongly accused"]
  tab.click("See the Varela jar of day 2")
  expect tab.is_visible("Day 2, as it really was") and tab.bounding_box(css("canvas")).y >= 0.0
}

// What the register says that a jar really was, and of its judgment.
fn entry_for(tab: BrowserTab, surname: Str, day: Int) -> Text {
  row = ".register tr:has([aria-label='See the {surname} jar of day {day}'])"
  text_of(tab, "{row} td:is(:nth-child(4), :nth-child(6))")
}

test "the register shows the older water that made an accusation true" {
  expect entry_for(open_chronicle([:judge(:araya, :accuse)], day: 5), "Araya", 5)
    == "4 to a torn net; 3 in the cellar from before | Rightly accused"
  expect entry_for(open_chronicle([]), "Araya", 5) == "4 to a torn net | Rightly excused"
}

test "excusing a thief is a knowing pardon on the morning of the search, and on no later one" {
  tab = open_pardoning_chronicle()
  expect entry_for(tab, "Quispe", 1) == "3 hidden | Knowingly pardoned"
  expect entry_for(tab, "Quispe", 2) == "3 hidden | Fooled you"
}

test "a search makes no pardon of sparing the needy, or of excusing an honest jar" {
  var diary = playing([:inspect(:quispe, :cellar)], excusing_until(3, Diary { village: 7 }))
  expect season_of(diary).jar(:quispe).found(:cellar) == 11
  diary = playing([:inspect(:araya, :cellar)], excusing_until(5, diary))
  expect season_of(diary).jar(:araya).found(:cellar) == 3

  tab = open_diary(excusing_to_the_rains(diary))
  expect entry_for(tab, "Quispe", 3) == "5 hidden, 3 for a fever | Spared in need"
  expect entry_for(tab, "Araya", 5) == "4 to a torn net | Rightly excused"
}

test "the register can be filtered to the knowing pardons" {
  tab = open_pardoning_chronicle()
  tab.click("Filter by Your judgment")
  tab.click(css(".register label", showing: "Knowingly pardoned"))
  expect text_of(tab, ".register tbody td")
    == "Day 1 | Quispe | 3 | 3 hidden | You didn't ask. | Knowingly pardoned"
}

test "the register gives what came of the water beside the judgment" {
  tab = open_chronicle([:judge(:rojas, :accuse), :send_water(:rojas)])
  expect text_of(tab, ".register tbody tr:nth-child(-n + 2) td:nth-child(n + 6)")
    == "Fooled you | None | Wrongly accused | Eased a need"
  tab.click("Filter by Water sent")
  tab.click(css(".register label", showing: "Eased a need"))
  expect text_of(tab, ".register tbody td:nth-child(-n + 2)") == "Day 1 | Rojas"
}

fn search(tab: BrowserTab, words: Str) {
  tab.type("Search", "")
  tab.paste("Search", words)
  wait(1s)
}

// The households of the rows that are listed for a day.
fn households_on(tab: BrowserTab, day: Int) -> Text {
  text_of(tab, ".register tr:has([aria-label$='of day {day}']) td:nth-child(2)")
}

test "the register's search finds a day as the register writes it" {
  tab = open_chronicle([])
  expect tab.is_visible("1–25 of 46")
  search(tab, "Day 3")
  expect households_on(tab, 3) == "Quispe | Rojas | Mamani | Varela | Choque"
  search(tab, "day 12")
  expect households_on(tab, 12) == "Quispe | Varela | Choque"
  search(tab, "Day")
  expect tab.is_visible("1–25 of 46")
}

// A row has to have every word of a search, so if all its words find it, then any of them do.
test "each row of the register is found by all the words that it shows" {
  set_time_limit(120s)
  tab = open_chronicle(
    [:ask(:quispe), :ask(:araya), :judge(:araya, :accuse), :send_water(:choque)],
    day: 5,
  )
  tab.type("Rows per page", "100")
  rows = css(".register tbody tr")
  all_rows = tab.texts(rows)
  expect all_rows.size > 25
  for row in all_rows {
    search(tab, row)
    expect tab.texts(rows).has(row)
  }
}

test "the register can be filtered to one day, and still sorts the days by number" {
  tab = open_chronicle([])
  tab.click("Filter by Day")
  tab.click("Day 1")
  tab.press("escape")
  expect text_of(tab, ".register td:nth-child(-n + 2)")
    == "Day 1 | Quispe | Day 1 | Rojas | Day 1 | Choque"

  tab.click("Reset")
  tab.type("Rows per page", "100")
  days = css(".register td:first-child")
  in_order = tab.texts(days).sorted_by(name => (name.size, name[..]))
  expect in_order.size == 46
  tab.click(css(".register th button", text: "Day"))
  expect tab.texts(days) == in_order
  tab.click(css(".register th button", text: "Day"))
  expect tab.texts(days) == in_order.reversed()
}

// In village 44, every jar is full on day 10.
test "the filter offers each day that had a short jar, in order" {
  tab = open_diary(excusing_to_the_rains(Diary { village: 44 }))
  tab.click("Filter by Day")
  choices = tab.texts(css(".register label", showing: "Day "))
  expect choices.map(choice => Text(choice.cut_last(' ').0))
    == [1, 2, 3, 4, 5, 6, 7, 8, 9, 11, 12].map(day => "Day {day}")
}
