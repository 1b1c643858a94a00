import random

const over_mamani = Sky { wind: :still, banks: [Bank { x: 510, y: 375, reach: 300, strength: 90 }] }

test "a bank is thick in the middle, patchy at its edge and gone beyond it" {
  expect Family.all.map(family => over_mamani.density_at(family.x, family.y))
    == [23, 49, 90, 23, 22, 0]
  expect Family.all.map(family => over_mamani.catch_at(family)) == [10, 12, 17, 10, 10, 8]
  expect Family.all.map(family => over_mamani.cover_at(family))
    == [:thin, :patchy, :thick, :thin, :thin, :thin]
}

test "banks that overlap add up, as far as solid fog" {
  sky = Sky { wind: :still, banks: over_mamani.banks + over_mamani.banks }
  expect sky.catch_at(:mamani) == 18 and sky.catch_at(:quispe) == 12
}

fn catch_over_many_seasons(day: Day) -> Int {
  var cups = 0
  for seed in 0..100 {
    var dice = random.new(seed)
    sky = roll_sky(edit dice, day)
    cups += Family.all.sum(family => sky.catch_at(family))
  }

  cups
}

test "the fog thins as the season wears on" {
  expect catch_over_many_seasons(1) > catch_over_many_seasons(6)
  expect catch_over_many_seasons(6) > catch_over_many_seasons(12)
}
