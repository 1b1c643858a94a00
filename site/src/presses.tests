// A press that wasn't meant for a move plays none, whichever guard it is that stops it.
import json
import test_tabs { BrowserTab, css, role, wait }
import ./helpers {
  excusing_all, excusing_until, judge_all, open_diary, open_page, open_village_seven, playing,
  text_of,
}
import ./rules/diary { Diary }

with test_tabs

type Pointer = finger | mouse

// A tab of a given size, and what its keeper presses with.
data Device { tab: BrowserTab, pointer: Pointer }

// In pixels, from the window's top left corner.
data Spot { x: F64, y: F64 }

fn Device.new(pointer: Pointer, size: (Int, Int)) -> Device {
  Device { tab: open_page(size: size, has_touch_screen: pointer == :finger), pointer }
}

fn Device.load(self, diary: Diary) {
  @tab.store(:local, "season", json.encode(diary))
  @tab.reload()
}

fn Device.saved(self) -> Diary {
  json.decode<Diary>(@tab.stored(:local, "season") else panic("a season has begun"))
}

// Scrolls no further than it takes to show the target, and gives a spot `across` its width.
fn Device.aim(self, target: Str, across: F64 = 0.5) -> Spot {
  @tab.hover(target)
  box = @tab.bounding_box(target)
  Spot { x: box.x + box.width * across, y: box.y + box.height / 2.0 }
}

// Presses whatever is at a spot just now.
fn Device.press(self, spot: Spot) {
  top_layer = css(if @tab.count(css("dialog")) > 0 { "dialog" } else { "html" })
  box = @tab.bounding_box(top_layer)
  (x, y) = (spot.x - box.x, spot.y - box.y)
  match @pointer {
    :finger => {
      @tab.finger_down(top_layer, x, y)
      @tab.finger_up()
    }
    :mouse => {
      @tab.point_at(top_layer, x, y)
      @tab.pointer_down()
      @tab.pointer_up()
    }
  }
}

fn Device.press_twice(self, spot: Spot, pause: Duration) {
  @press(spot)
  wait(pause)
  @press(spot)
}

test "a double click gives one verdict, and never one on the next jar" {
  tab = open_village_seven()
  tab.double_click("Accuse")
  tab.double_click("Next short jar")
  expect text_of(tab, ".standing") == "accused | 10 short | full | full | 8 short | full"
}

test "a double click on End the day skips the night, and no more" {
  tab = open_village_seven()
  judge_all(tab, "Excuse")
  tab.double_click("End the day")
  expect tab.is_visible("2 of 12") and tab.is_disabled("4 jars to judge")
}

test "a double click on End the season doesn't cover the chronicle" {
  tab = open_diary(excusing_all(excusing_until(12, Diary { village: 7 })))
  tab.resize(1280, 800)
  ending = tab.bounding_box("End the season")
  tab.double_click("End the season")
  expect tab.bounding_box("Keep another season").overlaps(ending) and tab.count(role(:dialog)) == 0
}

test "a slow second tap on Skip to dawn plays no move, and a later tap does" {
  phone = Device(:finger, each((375, 667), (390, 844), (768, 1024)))
  tab = phone.tab
  phone.load(excusing_all(Diary { village: 7 }))
  tab.tap("End the day")
  wait(1500ms)
  phone.press_twice(phone.aim("Skip to dawn", across: 0.75), 700ms)
  expect phone.saved().moves.last() == some(:end_day)
  expect tab.is_visible("2 of 12") and tab.is_visible("4 jars to judge")
  expect tab.is_visible("5 hours left") and text_of(tab, ".tank-label span") == "65 cups"

  wait(2s)
  tab.tap("Accuse")
  expect text_of(tab, ".hearing h2, .reply b") == "The Quispes | You accused them, and took 3 cups."
  expect text_of(tab, ".tank-label span") == "68 cups"
}

test "a slow second click on the last verdict doesn't end the day" {
  desk = Device(:mouse, each((1280, 600), (375, 667)))
  tab = desk.tab
  desk.load(playing([:judge(:quispe, :excuse), :judge(:rojas, :excuse)], Diary { village: 7 }))
  desk.press_twice(desk.aim("Excuse"), 600ms)
  expect tab.is_visible("1 of 12") and tab.is_visible("Choque: excused")
  expect text_of(tab, ".tank-label span") == "69 cups"
  tab.click("Send water")
  expect text_of(tab, ".tank-label span") == "66 cups"
}

test "quick clicks on buttons that stay put all count, and so do quick keys" {
  desk = Device(:mouse, (1440, 900))
  tab = desk.tab
  desk.load(Diary { village: 7 })
  for label in ["Rojas: 10 short", "Inspect the net", "Inspect the path", "Excuse"] {
    tab.click(label)
    wait(200ms)
  }

  expect desk.saved().moves
    == [:inspect(:rojas, :net), :inspect(:rojas, :path), :judge(:rojas, :excuse)]
  expect tab.is_visible("All 10 accounted for.")

  tab.click("Quispe: 3 short")
  tab.press_in("Excuse", "enter")
  tab.press("enter")
  expect text_of(tab, ".hearing h2") == "The Choques"
}

// The screens on which a press can change what's under it, and what to press on each.
table Scene              | targets: Str {
  first_jar              | ".spread button:enabled"
  last_jar               | ".ruling button"
  just_judged            | ".desk button:enabled"
  behind_another_tab     | ".ruling button"
  night                  | ".onward"
  night_before_full_jars | ".onward"
  end_of_the_night       | ".onward, .interlude > *"
  handbook               | "dialog button"
}

fn Device.stage(self, scene: Scene) {
  // Any night that was left running ends, and the household that was picked is forgotten.
  wait(5s)
  @tab.store(:local, "season", none)
  first_morning = Diary { village: 7 }
  diary = match scene {
    :first_jar | :just_judged | :behind_another_tab | :handbook => first_morning
    :last_jar => playing([:judge(:quispe, :excuse), :judge(:rojas, :excuse)], first_morning)
    :night | :end_of_the_night => excusing_all(first_morning)
    :night_before_full_jars => excusing_all(excusing_until(9, Diary { village: 44 }))
  }

  @tab.store(:local, "season", json.encode(diary))
  match scene {
    :first_jar | :last_jar => {}
    :just_judged => @tab.press_in("Excuse", "enter")
    :behind_another_tab => {
      @tab.store(:local, "season", json.encode(excusing_until(3, first_morning)), is_heard: false)
    }
    :night | :night_before_full_jars => @tab.press_in("End the day", "enter")
    :end_of_the_night => {
      @tab.press_in("End the day", "enter")
      wait(3600ms)
    }
    :handbook => @tab.press_in("Handbook", "enter")
  }
}

// The keeper saw only one thing in that place, so at most the first press was a choice.
test "wherever the keeper presses twice within a second, the second press plays no move" {
  set_time_limit(120s)
  (pointer, size) =
    each((Pointer.finger, (375, 667)), (:finger, (768, 1024)), (:mouse, (1280, 600)))
  device = Device(pointer, size)
  scene = each(Scene.all)
  device.stage(scene)
  labels = device.tab.texts(css(scene.targets))
  expect not labels.is_empty()

  for index, label in labels {
    if index > 0 { device.stage(scene) }
    spot = device.aim(css(scene.targets, text: label), across: 0.75)
    device.press(spot)
    chosen = device.saved()
    wait(950ms)
    device.press(spot)
    expect (label, device.saved()) == (label, chosen)
  }
}

// The keeper has just tapped Skip to dawn at this spot, and Accuse has come under it.
fn skip_to_accuse() -> (Device, Spot) {
  phone = Device(:finger, (375, 667))
  phone.stage(:night)
  spot = phone.aim("Skip to dawn", across: 0.75)
  phone.press(spot)
  (phone, spot)
}

fn Device.has_accused(self) -> Bool { @saved().moves.last() == some(:judge(:quispe, :accuse)) }

test "a press plays its move once it's over a second or 30 pixels from the one before" {
  (pause, drift, is_played) =
    each((990ms, 0.0, false), (1010ms, 0.0, true), (700ms, 30.0, false), (700ms, 32.0, true))
  (phone, spot) = skip_to_accuse()
  wait(pause)
  phone.press(Spot { ..spot, x: spot.x + drift })
  expect phone.has_accused() == is_played
}

test "a third press plays no move either, until a second has passed since the first" {
  (phone, spot) = skip_to_accuse()
  (pause, is_played) = each((300ms, false), (700ms, true))
  wait(600ms)
  phone.press_twice(spot, pause)
  expect phone.has_accused() == is_played
}

test "a key plays its move straight after a press that played none" {
  (phone, spot) = skip_to_accuse()
  wait(700ms)
  phone.press(spot)
  expect not phone.has_accused()
  phone.tab.press_in("Accuse", each("enter", "space"))
  expect phone.has_accused()
}

// The desk is enlarged in the widest window.
test "two buttons that stay side by side can be pressed quickly, however close the presses" {
  (pointer, size) =
    each((Pointer.finger, (375, 667)), (:mouse, (1440, 900)), (:mouse, (1920, 1080)))
  device = Device(pointer, size)
  device.load(Diary { village: 7 })
  path = device.aim("Inspect the path", across: 0.97)
  device.press(path)
  wait(600ms)
  device.press(Spot { ..path, x: path.x + 20.0 })
  expect device.saved().moves == [:inspect(:quispe, :path), :inspect(:quispe, :cellar)]
}

test "a morning can be judged quickly, by going back and forth between two places" {
  desk = Device(:mouse, (1440, 900))
  desk.load(Diary { village: 7 })
  (excuse, onward) = (desk.aim("Excuse"), desk.aim(css(".onward")))
  for spot in [excuse, onward, excuse, onward, excuse, onward] {
    desk.press(spot)
    wait(200ms)
  }

  expect desk.saved() == excusing_until(2, Diary { village: 7 })
}

test "a second click doesn't play the move that a tooltip was covering" {
  desk = Device(:mouse, (1280, 800))
  desk.load(excusing_until(12, Diary { village: 7 }))
  desk.tab.focus("Ask what happened")
  desk.tab.press("shift+tab")
  wait(1s)
  tooltip = desk.tab.bounding_box(role(:tooltip))
  ask = desk.tab.bounding_box("Ask what happened")
  expect tooltip.overlaps(ask)
  before = desk.saved()
  desk.press_twice(Spot { x: tooltip.x + tooltip.width / 2.0, y: ask.y + ask.height / 2.0 }, 700ms)
  expect desk.saved() == before and desk.tab.count(role(:tooltip)) == 0
}

// The rest are of `guard_dawn`, in game.stet.

// In village 44, every jar is full on day 10.
test "a double click on Skip to dawn doesn't also end a morning that has nothing to judge" {
  tab = open_diary(excusing_all(excusing_until(9, Diary { village: 44 })))
  tab.click("End the day")
  tab.double_click("Skip to dawn")
  expect tab.is_visible("10 of 12") and tab.is_visible("Every jar is full")
}

// The night may be skipped or may end by itself, and either way a press can come just after it.
test "a press that's meant for the night plays no move at dawn, but a later one does" {
  set_time_limit(120s)
  for (village, day) in [(44, 10), (275, 12)] {
    evening = excusing_all(excusing_until(day - 1, Diary { village }))
    for is_skipped in [true, false] {
      for is_key in [true, false] {
        tab = open_diary(evening)
        tab.click("End the day")
        at_dawn = tab.stored(:local, "season")
        if is_skipped { tab.click("Skip to dawn") } else { wait(4s) }
        wait(200ms)
        if is_key { tab.press_in(css(".onward"), "enter") } else { tab.click(css(".onward")) }
        expect tab.stored(:local, "season") == at_dawn and tab.is_visible("Every jar is full")

        wait(1s)
        tab.click(css(".onward"))
        expect tab.is_visible(if day < 12 { "Night falls" } else { "Every short jar" })
        tab.close()
      }
    }
  }
}
