// The fog and the wind of one night, as the keeper sees them from the tower.
import random { Rng }
import ./village { Family }

pub const season_length = 12

pub type Day = Int where 1 <= it <= season_length
pub type Density = Int where 0 <= it <= 100

// The cups that a whole net would take from the fog.
pub type Catch = Int where 4 <= it <= 18

pub table Wind | tear_percent: Int {
  still        | 0
  breeze       | 4
  gale         | 18
}

// A gap is a pocket of dry air that's too small to see from the tower.
pub table Cover | gap_percent: Int {
  thin          | 14
  patchy        | 30
  thick         | 3
}

// An oval of fog, which is densest in the middle and fades to nothing at `reach`.
pub data Bank { x: Int, y: Int, reach: Int, strength: Density } where reach > 0

pub data Sky { wind: Wind, banks: List<Bank> }

fn Bank.density_at(self, x: Int, y: Int) -> Int {
  across = x - @x

  // Fog hugs the slope, so a bank is wider than it's tall.
  down = (y - @y) * 3 / 2
  max(0, @strength - @strength * (across * across + down * down) / (@reach * @reach))
}

// The canvas draws the fog by this same function, so the picture is the keeper's evidence.
pub fn Sky.density_at(self, x: Int, y: Int) -> Density {
  @banks.sum(bank => bank.density_at(x, y)).clamp(0, 100)
}

pub fn Sky.catch_at(self, family: Family) -> Catch { 8 + @density_at(family.x, family.y) / 10 }

pub fn Sky.cover_at(self, family: Family) -> Cover {
  match @density_at(family.x, family.y) {
    0..=24 => :thin
    25..=64 => :patchy
    else => :thick
  }
}

// The banks are spread along the hill, and they shrink as the dry season wears on.
pub fn roll_sky(edit dice: Rng, day: Day) -> Sky {
  var banks = List<Bank>()
  for third in 0..3 {
    banks.push(Bank {
      x: 180 + third * 260 + dice.below(260),
      y: 210 + dice.below(180),
      reach: 200 - day * 4 + dice.below(110),
      strength: 70 - day * 2 + dice.below(31),
    })
  }

  wind: Wind = match dice.below(4) {
    0 => :still
    1 => :gale
    else => :breeze
  }

  Sky { wind, banks }
}
