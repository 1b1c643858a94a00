// The season that's being played, and which household the keeper is attending to.
import ./rules/luck
import ./rules/season { Move, Season }
import ./rules/village { Family }

pub var season = Season(luck.deal(7))

var picked: Family? = none

pub live waiting = @season.jars().filter(jar => jar.awaits_verdict()).map(jar => jar.family)
pub live attended: Family? = if @picked is none { @waiting.first() } else { @picked }

pub fn attend(family: Family) { @picked = family }

pub fn play(move: Move) {
  // The keeper stays with a household after its verdict, to hear the reply.
  @picked = if move == :end_day { none } else { @attended }
  _ = @season.play(move)
}

// Goes to the next jar that's waiting, or ends the day if there's none.
pub fn go_on() {
  if @waiting.first() is some(family) { attend(family) } else { play(:end_day) }
}
