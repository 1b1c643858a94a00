import ./weather { Cover, Wind }

test "a village's number always deals the same season" (seed: u16) {
  expect deal(seed) == deal(seed)
  expect deal(seed) != deal(Int(seed) + 1)
  expect deal(seed).trusts.sorted() == inherited_trusts
}

// Of the nights that `when` picks out of many seasons, the percentage on which `befalls` is true.
fn percent(when: fn(Sky, Family) -> Bool, befalls: fn(Luck) -> Bool) -> Int {
  var nights = 0, hits = 0
  for seed in 0..150 {
    for night in deal(seed).nights {
      for family in Family.all {
        if not when(night.sky, family) { continue }
        nights += 1
        if befalls(night.lucks[Int(family)]) { hits += 1 }
      }
    }
  }

  hits * 100 / nights
}

fn gaps_under(cover: Cover) -> Int {
  percent((sky, family) => sky.cover_at(family) == cover, luck => luck.gap > 0)
}

fn tears_in(wind: Wind, on_ridge: Bool) -> Int {
  percent(
    (sky, family) => sky.wind == wind and family.is_on_ridge() == on_ridge,
    luck => luck.net_tears,
  )
}

// The page gives the keeper each of these as a hint, so they have to be true.
test "dry gaps are rare in thick fog, and commonest in patchy fog" {
  expect gaps_under(:thick) < 5 < gaps_under(:thin) < 20 < gaps_under(:patchy)
}

test "still air tears no net, and a gale tears the most, above all on the ridge" {
  expect tears_in(:still, true) == 0
  expect tears_in(:breeze, true) < tears_in(:gale, false) < tears_in(:gale, true)
}

test "more is spilled on the way down from the ridge" {
  expect percent((_, family) => family.is_on_ridge(), luck => luck.spill > 0)
    > percent((_, family) => not family.is_on_ridge(), luck => luck.spill > 0)
}

// A household that pleads thirst blames it on the keeper's fine.
test "thirst never comes by chance" {
  var hardships = Set<Hardship>()
  for seed in 0..150 {
    for luck in deal(seed).nights.flat_map(night => night.lucks) {
      if luck.hardship is some(hardship) { hardships.add(hardship) }
    }
  }

  expect Hardship.all.filter(hardship => not hardships.has(hardship)) == [:thirst]
}
