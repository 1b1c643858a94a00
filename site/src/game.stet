// The season that's being played, and which household the keeper is attending to.
import ./rules/luck
import ./rules/season { Move, Season }
import ./rules/village { Family }

pub var season = Season(luck.deal(7))

var picked: Family? = none

pub live is_night = pass_night.running
pub live waiting = @season.jars().filter(jar => jar.awaits_verdict()).map(jar => jar.family)
pub live attended: Family? = if @picked is none { @waiting.first() } else { @picked }

pub fn attend(family: Family) { @picked = family }

pub fn play(move: Move) {
  // The keeper stays with a household after its verdict, to hear the reply.
  @picked = if move == :end_day { none } else { @attended }
  _ = @season.play(move)
}

// The next morning is already settled by the time that night falls, so this is only a wait.
action pass_night() {
  restart if running

  await sleep(4s)
}

// Skips the rest of the night, or goes to the next jar that's waiting, or else ends the day.
pub fn go_on() {
  if pass_night.running { return pass_night.stop() }
  if @waiting.first() is some(family) { return attend(family) }
  play(:end_day)
  if not @season.is_over { pass_night() }
}
