// Households and seasons that are set up by hand, for the tests of the rules and the words.
import ./household { Household }
import ./luck { Deal, Luck, Night }
import ./motive { Trust }
import ./season { Move, Season }
import ./village { Family, family_count }
import ./weather { Bank, Sky, season_length }

// It covers the whole hill, and gives each net 18 cups and each jar a mark of 15.
pub const solid_fog = Sky {
  wind: :still,
  banks: [Bank { x: 500, y: 300, reach: 100_000, strength: 100 }],
}

// With no need, they hide 3 cups a night at a trust of 30, 2 at 40, and none at 60.
pub fn mamanis(trust: Trust, luck: Luck = Luck {}) -> Household {
  Household(:mamani, trust, solid_fog, luck)
}

// A season of solid fog, in which only the first night has any bad luck.
pub fn staged(trusts: List<Trust>, first_night: List<Luck>) -> Season {
  quiet_night = Night { sky: solid_fog, lucks: List.filled(family_count, Luck {}) }
  var nights = List.filled(season_length, quiet_night)
  nights[0].lucks = first_night
  Season(Deal { trusts, nights })
}

// The Rojas hide 2 cups, the Varelas spill 4, and the other jars are full.
pub fn two_short_jars() -> Season {
  staged([60, 40, 60, 60, 60, 60], [Luck {}, Luck {}, Luck {}, Luck { spill: 4 }, Luck {}, Luck {}])
}

// In one the Mamanis hide 2 cups and have a spill ready as their story, and in the other they
// spill 2.
pub fn thief_and_double() -> (Season, Season) {
  lucks = List.filled(family_count, Luck { alibi: :spilled })
  var clumsy = copy lucks
  clumsy[Int(Family.mamani)].spill = 2
  (staged([60, 60, 44, 60, 60, 60], lucks), staged([60, 60, 50, 60, 60, 60], clumsy))
}

// Every one of the moves has to be allowed.
pub fn after(moves: [Move], take start: Season) -> Season {
  var season = start
  for move in moves { expect season.play(move) }
  season
}
