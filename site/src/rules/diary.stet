// What's saved of a season: the village's number and the keeper's moves. All the rest is worked out
// from those, so even a diary that's been edited by hand gives a season that keeps the rules.
import json { Json }
import ./dealer { Dealer }
import ./season { Move, Season }

pub const village_count = 9999

pub type VillageNumber = Int where 1 <= it <= village_count, "Choose a village from 1 to 9999."

pub data Diary is Json { village: VillageNumber, moves: List<Move> = [] }

pub fn Diary.replay(self) -> Season {
  var season = Season(Dealer.deal(@village))
  for move in @moves { _ = season.play(move) }
  season
}

pub fn Diary.record(edit self, move: Move) {
  if @replay().allows(move) { @moves.push(move) }
}
