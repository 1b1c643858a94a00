// What a keyboard and a screen reader can reach on every screen. Where the focus goes is tested in
// views/morning.tests.
import test_tabs { BrowserTab, css, role }
import ./helpers {
  excusing_until, judge_all, mornings_and_rains, open_chronicle, open_diary, open_page, season_of,
  skipped,
}
import ./rules/diary { Diary }

with test_tabs

// A dot on a trust chart is let off, since the register has the same day, household and judgment.
test "on every screen, each tooltip is on or inside one that Tab can reach" {
  set_time_limit(120s)
  stop = ":is(button, [tabindex='0'])[data-tip]"
  for diary in mornings_and_rains([1, 12]) {
    tab = open_diary(diary)
    expect (tab.count(css("[data-tip]")) > 0) == (season_of(diary).day > 1)
    expect tab.count(css(":is([data-tip], [title]):not({stop}, {stop} *, figure circle)")) == 0
    tab.close()
  }
}

fn skipped_words(tab: BrowserTab) -> List<Text> {
  tab.texts(css(skipped)).filter(text => not text.is_blank())
}

// The welcome is let off, since its picture is only a backdrop, of a village that isn't yet chosen.
test "a screen reader is kept from no word of a morning, a night or the chronicle" {
  set_time_limit(120s)
  expect not skipped_words(open_page()).is_empty()

  tab = open_diary(excusing_until(2, Diary { village: 7 }))
  expect skipped_words(tab) == []
  judge_all(tab, "Excuse")
  tab.click("End the day")
  expect skipped_words(tab) == []

  chronicle = open_chronicle([])
  expect skipped_words(chronicle) == []
  for day in 1..=12 {
    chronicle.click(role(:tab, "{day}"))
    expect skipped_words(chronicle) == []
  }
}
