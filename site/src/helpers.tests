import json
import test_tabs { BrowserTab, css, open_blank_tab }
import ./rules/dealer { Dealer, Dice }
import ./rules/diary { Diary }
import ./rules/season { Move, Season }
import ./rules/village { Family }
import ./rules/weather { Day, season_length }

// The first morning in village 7, after a gale, as worked out from its deal:
//
//   family  trust  fog  mark  brought  why
//   Quispe  34     9    6     3        3 hidden, with no need
//   Rojas   72     18   15    5        6 lost to a tear, and 4 spilled
//   Mamani  50     16   13    13
//   Varela  56     12   9     9
//   Choque  42     11   8     0        4 lost to a gap, 2 to a tear, and 2 hidden
//   Araya   62     12   9     9
pub fn open_village_seven() -> BrowserTab {
  tab = open_page()
  tab.type("Village", "7")
  tab.click("Begin the season")
  tab.click("Skip to dawn")
  tab
}

// A still picture and few frames keep the tests quick.
pub fn open_page(size: (Int, Int)? = none, has_touch_screen: Bool = false) -> BrowserTab {
  tab = open_blank_tab()
  if has_touch_screen { tab.add_touch_screen() }
  tab.set_reduced_motion(true)
  tab.set_frame_rate(2)
  if size is some((width, height)) { tab.resize(width, height) }
  tab.visit("/")
  tab
}

pub fn text_of(tab: BrowserTab, selector: Str) -> Text { tab.texts(css(selector)).join(" | ") }

// How far below the top of the desk something is, in whole pixels.
pub fn place_on_the_desk(tab: BrowserTab, selector: Str) -> F64 {
  (tab.bounding_box(css(selector)).y - tab.bounding_box(css(".desk")).y).round()
}

// A selector for all that a screen reader passes over.
pub const skipped = ":is([inert], [inert] *, [aria-hidden=true], [aria-hidden=true] *)"

// Gives every jar that's waiting the same verdict.
pub fn judge_all(tab: BrowserTab, verdict: Str) {
  while tab.count(css(".plot.waiting")) > 0 {
    if tab.is_visible("Next short jar") { tab.click("Next short jar") }
    tab.click(verdict)
  }
}

// Opens the chronicle of a season in village 7, in which the keeper made `moves` on the morning
// of `day`, and otherwise excused everyone.
pub fn open_chronicle(moves: [Move], day: Day = 1) -> BrowserTab {
  diary = playing(moves, excusing_until(day, Diary { village: 7 }))
  open_diary(excusing_to_the_rains(diary))
}

// The keeper catches the Quispes and wrongs the Rojases on the first morning, and then gives up.
pub fn open_sorry_chronicle() -> BrowserTab {
  open_chronicle([:judge(:quispe, :accuse), :judge(:rojas, :accuse)])
}

// The keeper finds the Quispes' 3 cups on the first morning, and excuses them all the same.
pub fn open_pardoning_chronicle() -> BrowserTab { open_chronicle([:inspect(:quispe, :cellar)]) }

// Water is sent on each of those days in village 7, and every short jar is excused.
pub fn open_generous_chronicle(sendings: [(Int, Family)]) -> BrowserTab {
  var diary = Diary { village: 7 }
  for (day, family) in sendings {
    diary = playing([:send_water(family)], excusing_until(day, diary))
  }

  open_diary(excusing_to_the_rains(diary))
}

// These come to one of each of the four things that a household can do with the water.
pub const one_of_each: List<(Int, Family)> = [
  (1, :rojas), (2, :varela), (3, :quispe), (12, :choque),
]

// These two provide the Dealer for the test alone, so the page still deals for itself.
pub fn season_of(diary: Diary) -> Season {
  with Dealer = Dice {} { diary.replay() }
}

pub fn playing(moves: [Move], take start: Diary) -> Diary {
  var diary = start
  with Dealer = Dice {} {
    for move in moves { diary.record(move) }
  }

  diary
}

// Excuses everyone until the morning of `day`.
pub fn excusing_until(day: Day, take start: Diary) -> Diary {
  var diary = start
  while season_of(diary).day < day { diary = playing([:end_day], excusing_all(diary)) }
  diary
}

pub fn excusing_to_the_rains(take start: Diary) -> Diary {
  playing([:end_day], excusing_all(excusing_until(season_length, start)))
}

// Excuses each jar that's waiting, and leaves the day to be ended.
pub fn excusing_all(take start: Diary) -> Diary {
  playing(Family.all.map(family => Move.judge(family, :excuse)), start)
}

// Village 7 on each of those mornings and then at the rains, with every short jar excused.
pub fn mornings_and_rains(days: [Day]) -> List<Diary> {
  start = Diary { village: 7 }
  days.map(day => excusing_until(day, start)) + [excusing_to_the_rains(start)]
}

pub fn open_diary(diary: Diary) -> BrowserTab {
  tab = open_page()
  tab.store(:local, "season", json.encode(diary))
  tab
}
