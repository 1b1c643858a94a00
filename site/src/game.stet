// The season that's being played, and which household the keeper is attending to.
import json
import storage
import ./rules/chronicle { Chronicle }
import ./rules/diary { Diary, VillageNumber, village_count }
import ./rules/season { Move }
import ./rules/village { Family }

// This village shows beside the welcome, until the first season is begun.
var first_village = any_village()
var picked: Family? = none

live saved = storage.slot<Diary?>("season", none, on.outside_change: @picked = none)

pub live has_begun = @saved.value is not none
pub live diary = @saved.value else Diary { village: @first_village }
pub live season = @diary.replay()
pub live chronicle = Chronicle.of(@season)

pub live is_night = pass_night.running
pub live waiting = @season.jars().filter(jar => jar.awaits_verdict()).map(jar => jar.family)
pub live attended: Family? = if @picked is none { @waiting.first() } else { @picked }

pub fn any_village() -> VillageNumber { 1 + Random.below(village_count) }

// Every save goes through here. A tab that was frozen may have missed what another one saved, and
// then the keeper chose without seeing it. So the screen catches up instead, and this gives false.
fn save(take next: Diary) -> Bool {
  shown = copy @saved.value
  @saved.read_again()
  if @saved.value != shown { return false }
  @saved.set(next)
  true
}

pub fn begin(village: VillageNumber) {
  if not save(Diary { village }) { return }
  @picked = none
  pass_night()
}

pub fn attend(family: Family) { @picked = family }

// Tells a move from every other, including the same one on another morning or in another village.
pub fn id_of(move: Move) -> Text { "{@diary.village} {@season.day} {json.encode(move)}" }

pub fn play(move: Move) -> ignorable Bool {
  if not @has_begun { return false }
  var next = copy @diary
  next.record(move)

  // The keeper stays with a household after its verdict, to hear the reply.
  @picked = if move == :end_day { none } else { @attended }
  save(next)
}

// Skips the rest of the night, or goes to the next jar that's waiting, or else ends the day.
pub fn go_on() {
  if pass_night.running {
    pass_night.stop()
    return break_day()
  }

  if @waiting.first() is some(family) { return attend(family) }

  // With every jar full, this press could be one that was meant to skip the night.
  if break_day.running and not @season.jars().any(jar => jar.is_short()) { return }
  if play(:end_day) and not @season.is_over { pass_night() }
}

// The next morning is already settled by the time that night falls, so this is only a wait.
action pass_night() {
  restart if running

  await sleep(4s)
  break_day()
}

// The first moment of a morning, before the keeper can have taken it in.
action break_day() {
  restart if running

  await sleep(500ms)
}
