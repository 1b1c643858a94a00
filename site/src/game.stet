// The season that's being played, and which household the keeper is attending to.
import json
import storage
import ./rules/chronicle { Chronicle }
import ./rules/diary { Diary, VillageNumber, village_count }
import ./rules/season { Move }
import ./rules/village { Family }

// This village shows beside the welcome, until the first season is begun.
var first_village = any_village()
var picked: Family? = none

live saved = storage.slot<Diary?>("season", none, on.outside_change: @picked = none)

pub live has_begun = @saved.value is not none
pub live diary = @saved.value else Diary { village: @first_village }
pub live season = @diary.replay()
pub live chronicle = Chronicle.of(@season)

pub live is_night = pass_night.running
pub live waiting = @season.jars().filter(jar => jar.awaits_verdict()).map(jar => jar.family)
pub live attended: Family? = if @picked is none { @waiting.first() } else { @picked }

// What the onward button does. It waits while the jar that's being heard has no verdict.
pub type Way = skip_night | await_verdict | hear(Family) | end_day

// The button's label, the move that it names and its press all go by this.
pub live way_onward: Way = if @is_night {
  :skip_night
} else if @attended is some(family) and @waiting.has(family) {
  :await_verdict
} else if @waiting.first() is some(family) {
  :hear(family)
} else {
  :end_day
}

pub fn any_village() -> VillageNumber { 1 + Random.below(village_count) }

// Every save goes through here. A tab that was frozen may have missed what another one saved, and
// then the keeper chose without seeing it. So the screen catches up instead, and this gives false.
fn save(take next: Diary) -> Bool {
  shown = copy @saved.value
  @saved.read_again()
  if @saved.value != shown { return false }
  @saved.set(next)
  true
}

pub fn begin(village: VillageNumber) {
  if not save(Diary { village }) { return }
  @picked = none
  pass_night()
}

pub fn attend(family: Family) { @picked = family }

// Tells a move from every other, including the same one on another morning or in another village.
pub fn id_of(move: Move) -> Text { "{@diary.village} {@season.day} {json.encode(move)}" }

pub fn play(move: Move) -> ignorable Bool {
  if not @has_begun { return false }
  var next = copy @diary
  next.record(move)

  // The keeper stays with a household after its verdict, to hear the reply.
  @picked = if move == :end_day { none } else { @attended }
  save(next)
}

pub fn go_on() {
  match @way_onward {
    :skip_night => {
      pass_night.stop()
      guard_dawn()
    }
    :await_verdict => {}
    :hear(family) => attend(family)
    :end_day => {
      if guard_dawn.running and not @season.jars().any(jar => jar.is_short()) { return }
      if play(:end_day) and not @season.is_over { pass_night() }
    }
  }
}

// The next morning is already settled by the time that night falls, so this is only a wait.
action pass_night() {
  restart if running

  await sleep(4s)
  guard_dawn()
}

// When every jar is full, "End the day" takes the place of "Skip to dawn" at once, and a press that
// was meant for the night would end a morning unseen. So such a morning can't end while this runs.
//
// presses.stet waits longer, but stops only a click or a tap that follows another. This alone stops
// a key, or a first press that comes just after the night has ended by itself.
action guard_dawn() {
  restart if running

  await sleep(500ms)
}
