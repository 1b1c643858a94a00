// Until the rains, nothing on the screen depends on what the keeper hasn't been told. The files
// that replay moves could play ahead, so this plays each morning in twin villages and compares
// screens.
import test_tabs { BrowserTab, css, wait }
import ./helpers { open_diary, open_page, text_of }
import ./rules/dealer { Dealer }
import ./rules/diary { Diary, VillageNumber }
import ./rules/luck { Deal }
import ./rules/season { Move }
import ./rules/twins { Twins, twins_until }
import ./rules/village { Family }
import ./rules/weather { season_length }
import ./scene/painter { read_hillside }
import ./words/people { plural_of }

// Villages 1 and 2 are the twins of day 1, villages 3 and 4 those of day 2, and so on.
data TwinDealer { deals: List<Deal> }

fn TwinDealer.new() -> TwinDealer {
  days = List.filled_by(season_length, index => twins_until(index + 1))
  TwinDealer { deals: days.flat_map(twins => twins.deals) }
}

TwinDealer is Dealer {
  fn deal(self, village: Int) -> Deal { @deals[(village - 1) % @deals.size] }
}

// The words, the buttons, where everything is, and which of it has the focus.
fn glance(tab: BrowserTab) -> List<Text> {
  boxes = tab.bounding_boxes(css("main *")) + tab.bounding_boxes(css(":focus"))
  tab.screen().lines().map(line => Text(line))
    + boxes.map(box => "{box.width} by {box.height} at {box.x}, {box.y}")
}

// The classes, styles and tooltips of an element and all that's in it.
fn dress_of(tab: BrowserTab, path: Str) -> List<Text> {
  var dress = ["class", "style", "data-tip"].filter_map(name => tab.attribute(css(path), name))
  for child in 1..=tab.count(css("{path}:not(svg) > *")) {
    dress.append(dress_of(tab, "{path} > :nth-child({child})"))
  }

  dress
}

fn open_twin_at_night(village: VillageNumber, earlier: [Move]) -> BrowserTab {
  if earlier.is_empty() {
    tab = open_page()
    tab.store(:local, "season", none)
    tab.type("Village", "{village}")
    tab.press("enter")
    return tab
  }

  tab = open_diary(Diary { village, moves: earlier[..earlier.size - 1] })
  tab.press_in("End the day", "enter")
  tab
}

table button_for(move: Move) -> (Family, Text) {
  :ask(family)              => (family, "Ask what happened")
  :inspect(family, subject) => (family, "Inspect the {subject.name}")
  :judge(family, :excuse)   => (family, "Excuse")
  :judge(family, :accuse)   => (family, "Accuse")
  :send_water(family)       => (family, "Send water")
  :end_day                  => panic("a morning stops before the day is ended")
}

// All that's seen by a keeper who waits out the night, and then judges the morning's jars.
fn sights_of_judging(village: VillageNumber, twins: Twins) -> List<Text> {
  tab = open_twin_at_night(village, twins.earlier)
  wait(3900ms)
  var sights = glance(tab)
  wait(100ms)
  sights.append(glance(tab) + dress_of(tab, "main") + read_hillside(tab))

  for move in twins.morning {
    (family, button) = button_for(move)
    if tab.is_visible("Next short jar") {
      tab.press_in("Next short jar", "enter")
      sights.append(glance(tab) + dress_of(tab, ".hearing"))
    }

    // The moves go along the hill, and so must the jars.
    expect text_of(tab, ".hearing h2") == "The {plural_of(family)}"
    tab.press_in(button, "enter")
    sights.append(glance(tab))
  }

  sights.append(dress_of(tab, "main") + read_hillside(tab))
  tab.close()
  sights
}

// All that's seen by a keeper who skips the night, and then only looks around.
fn sights_of_looking(village: VillageNumber, twins: Twins) -> List<Text> {
  tab = open_twin_at_night(village, twins.earlier)
  tab.press_in("Skip to dawn", "enter")
  var sights = glance(tab)
  plots = Family.all.map(family => css(".plot", showing: family.surname))
  for plot in plots {
    tab.press_in(plot, "enter")
    if tab.is_visible("Earlier jars") { tab.press_in("Earlier jars", "enter") }
    sights.append(glance(tab))
  }

  tab.press_in("Handbook", "enter")
  sights.append(glance(tab))
  tab.close()
  sights
}

test "on every day, twin villages show the same screens" with test_tabs, Dealer = TwinDealer() {
  set_time_limit(300s)
  day = each(1..=season_length)
  twins = twins_until(day)
  (one, other) = (day * 2 - 1, day * 2)
  expect sights_of_judging(one, twins) == sights_of_judging(other, twins)
  expect sights_of_looking(one, twins) == sights_of_looking(other, twins)
}
