import json
import test_tabs { BrowserTab, css, open_blank_tab, wait }
import ./helpers { excusing_all, playing, season_of, text_of }
import ./rules/diary { Diary }

with test_tabs

type Pointer = finger | mouse

// A tab of a given size, and what its keeper presses with.
data Device { tab: BrowserTab, pointer: Pointer }

// In pixels, from the window's top left corner.
data Spot { x: F64, y: F64 }

fn Device.new(pointer: Pointer, size: (Int, Int)) -> Device {
  tab = open_blank_tab()
  if pointer == :finger { tab.add_touch_screen() }
  tab.set_reduced_motion(true)
  tab.set_frame_rate(2)
  tab.resize(size.0, size.1)
  tab.visit("/")
  Device { tab, pointer }
}

fn Device.load(self, diary: Diary) {
  @tab.store(:local, "season", json.encode(diary))
  @tab.reload()
}

fn Device.saved(self) -> Diary {
  json.decode<Diary>(@tab.stored(:local, "season") else panic("a season has begun"))
}

// Scrolls no further than it takes to show the target, and gives a spot `across` its width.
fn Device.aim(self, target: Str, across: F64 = 0.5) -> Spot {
  @tab.hover(target)
  box = @tab.bounding_box(target)
  Spot { x: box.x + box.width * across, y: box.y + box.height / 2.0 }
}

// Presses whatever is at a spot just now.
fn Device.press(self, spot: Spot) {
  root = @tab.bounding_box(css("html"))
  (x, y) = (spot.x - root.x, spot.y - root.y)
  match @pointer {
    :finger => {
      @tab.finger_down(css("html"), x, y)
      @tab.finger_up()
    }
    :mouse => {
      @tab.point_at(css("html"), x, y)
      @tab.pointer_down()
      @tab.pointer_up()
    }
  }
}

fn Device.press_twice(self, spot: Spot, pause: Duration) {
  @press(spot)
  wait(pause)
  @press(spot)
}

test "a slow second tap on Skip to dawn plays no move, and a later tap does" {
  phone = Device(:finger, each((375, 667), (390, 844), (768, 1024)))
  tab = phone.tab
  phone.load(excusing_all(Diary { village: 7 }))
  tab.tap("End the day")
  wait(1500ms)
  phone.press_twice(phone.aim("Skip to dawn", across: 0.75), 700ms)
  expect phone.saved().moves.last() == some(:end_day)
  expect tab.is_visible("2 of 12") and tab.is_visible("4 jars to judge")
  expect tab.is_visible("5 hours left") and text_of(tab, ".tank-label span") == "65 cups"

  wait(2s)
  tab.tap("Accuse")
  expect text_of(tab, ".hearing h2, .reply b") == "The Quispes | You accused them, and took 3 cups."
  expect text_of(tab, ".tank-label span") == "68 cups"
}

test "a slow second click on the last verdict doesn't end the day" {
  desk = Device(:mouse, each((1280, 600), (375, 667)))
  tab = desk.tab
  desk.load(playing([:judge(:quispe, :excuse), :judge(:rojas, :excuse)], Diary { village: 7 }))
  desk.press_twice(desk.aim("Excuse"), 600ms)
  expect tab.is_visible("1 of 12") and tab.is_visible("Choque: excused")
  expect text_of(tab, ".tank-label span") == "69 cups"
  tab.click("Send water")
  expect text_of(tab, ".tank-label span") == "66 cups"
}

test "quick clicks on buttons that stay put all count, and so do quick keys" {
  desk = Device(:mouse, (1440, 900))
  tab = desk.tab
  desk.load(Diary { village: 7 })
  for label in ["Rojas: 10 short", "Inspect the net", "Inspect the path", "Excuse"] {
    tab.click(label)
    wait(200ms)
  }

  expect desk.saved().moves
    == [:inspect(:rojas, :net), :inspect(:rojas, :path), :judge(:rojas, :excuse)]
  expect tab.is_visible("All 10 accounted for.")

  tab.click("Quispe: 3 short")
  tab.press_in("Excuse", "enter")
  tab.press("enter")
  expect text_of(tab, ".hearing h2") == "The Choques"
}
