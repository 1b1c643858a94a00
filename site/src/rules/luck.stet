// What chance has in store. It's all dealt before the season starts, so no judgment can change it,
// and two keepers of the same village face the same nights.
import random { Rng }
import ./motive { Need, Trust }
import ./village { Family, family_count }
import ./water { Cups }
import ./weather { Sky, season_length }

// Thirst is the one hardship that isn't luck. It comes of paying a fine with drinking water.
pub table Hardship | cups: Need {
  fever            | 3
  guests           | 2
  newborn          | 3
  goat             | 2
  thirst           | 2
}

// The story that a household will tell if it has water to hide and no true excuse.
pub type Alibi = dry | torn | spilled

// One household's luck on one night.
pub data Luck {
  // The cups of fog that a gap of dry air took from the net.
  gap: Cups = 0,
  net_tears: Bool = false,
  spill: Cups = 0,
  hardship: Hardship? = none,
  // Whether word of a hardship gets round the village.
  is_talked_of: Bool = false,
  alibi: Alibi = :dry,
}

pub data Night { sky: Sky, lucks: List<Luck> } where lucks.size == family_count

pub data Deal { trusts: List<Trust>, nights: List<Night> }
  where trusts.size == family_count and nights.size == season_length

const hardship_percent = 17
const chance_hardships: List<Hardship> = [:fever, :guests, :newborn, :goat]

// The last keeper had favorites, and the new one isn't told who they were.
const inherited_trusts: List<Trust> = [34, 42, 50, 56, 62, 72]

pub fn deal(seed: Int) -> Deal {
  var dice = random.new(seed), trusts = inherited_trusts, nights = List<Night>()
  dice.shuffle(edit trusts)
  for day in 1..=season_length {
    sky = weather.roll_sky(edit dice, day)
    lucks = Family.all.map(family => roll_luck(edit dice, sky, family))
    nights.push(Night { sky, lucks })
  }

  Deal { trusts, nights }
}

fn roll_luck(edit dice: Rng, sky: Sky, family: Family) -> Luck {
  exposure = if family.is_on_ridge() { 2 } else { 1 }
  Luck {
    gap: if happens(edit dice, sky.cover_at(family).gap_percent) { dice.between(2, 5) } else { 0 },
    net_tears: happens(edit dice, sky.wind.tear_percent * exposure / 2),
    spill: if happens(edit dice, 4 * exposure) { dice.between(2, 5) } else { 0 },
    hardship: if happens(edit dice, hardship_percent) {
      dice.choice(chance_hardships)
    } else {
      none
    },
    is_talked_of: happens(edit dice, 50),
    alibi: Alibi.all[dice.below(Alibi.all.size)],
  }
}

fn happens(edit dice: Rng, percent: Int) -> Bool { dice.below(100) < percent }
