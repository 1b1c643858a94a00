import random
import ./inquiry { Truth }
import ./luck { Luck }
import ./staging { staged, thief_and_double, two_short_jars }

pub fn todays_truth(season: Season, family: Family) -> Truth {
  season.households[Int(family)].today.truth
}

// What each household will have made of the keeper's water, once this day is ended.
pub fn receptions_at_dusk(season: Season) -> List<Reception?> {
  var later = copy season
  _ = later.play(:end_day)
  later.households.map(home => (home.past + [home.today])[season.day - 1].reception)
}

pub fn trusts(season: Season) -> List<Int> { season.households.map(home => home.trust()) }

test "the morning's jars go into the tank, and the terraces draw on it at dusk" {
  var season = two_short_jars()
  expect season.jars().map(jar => jar.delivered) == [15, 13, 15, 11, 15, 15]
  expect season.tank.level == 30 + 84 and season.daily_draw == 77
  expect season.play(:judge(:rojas, :accuse)) and season.play(:judge(:varela, :excuse))
  expect season.tank.level == 116
  expect season.play(:end_day)
  expect season.day == 2 and season.tank.level == 116 - 77 + 90
  expect season.earlier_jars(:varela).map(jar => jar.verdict) == [:excuse]
}

test "a verdict reaches the household and those next door, and nobody else" {
  var season = two_short_jars()
  _ = season.play(:judge(:varela, :accuse))
  expect trusts(season) == [60, 40, 52, 36, 52, 60]
  _ = season.play(:judge(:rojas, :excuse))
  expect trusts(season) == [54, 36, 46, 36, 52, 60]
}

test "the day can't end until each short jar is judged, once" {
  var season = two_short_jars()
  expect not season.play(:judge(:quispe, :accuse)) and not season.play(:ask(:quispe))
  expect season.play(:judge(:rojas, :excuse)) and not season.play(:end_day)
  expect not season.play(:judge(:rojas, :accuse)) and not season.play(:inspect(:rojas, :cellar))
  expect season.play(:judge(:varela, :excuse)) and season.play(:end_day)
}

test "the morning has five hours, and nothing can be asked or inspected twice" {
  var season = two_short_jars()
  expect season.play(:ask(:rojas)) and not season.play(:ask(:rojas))
  expect season.play(:inspect(:rojas, :net)) and not season.play(:inspect(:rojas, :net))
  expect season.play(:ask(:varela)) and season.hours == 1
  expect not season.play(:inspect(:varela, :path))
}

test "on no day can anything be asked, inspected or judged twice" (seed: u16, subject: Subject) {
  var season = Season(luck.deal(seed))
  while not season.is_over {
    for jar in season.jars().filter(jar => jar.is_short()) {
      moves: List<Move> = [
        :ask(jar.family),
        :inspect(jar.family, subject),
        :judge(jar.family, :excuse),
      ]
      for move in moves {
        var trial = copy season
        expect trial.play(move) and not trial.play(move)
      }

      expect season.play(:judge(jar.family, :excuse))
    }

    expect season.play(:end_day)
  }
}

test "the terraces go without when the tank runs dry" {
  var season = staged([0, 0, 0, 0, 0, 0], List.filled(family_count, Luck {}))
  for _ in 0..2 {
    for family in Family.all { _ = season.play(:judge(family, :excuse)) }
    _ = season.play(:end_day)
  }

  // 30 cups and two mornings of 54 fall short of two evenings of 77.
  expect season.last_evening.missed == 16 and season.tank.harvest_percent() == 84
}

test "whatever the keeper does, the season ends and its water adds up" (
  seed: u16,
  days: List<List<Move>>,
) {
  var season = Season(luck.deal(seed))
  for day in 0..season_length {
    expect season.unseal() is none
    for move in days.get(day) else [] {
      if move != :end_day { _ = season.play(move) }
    }

    for family in Family.all { _ = season.play(:judge(family, :excuse)) }
    expect season.play(:end_day)
  }

  homes = season.unseal()?.households else panic("the season should be over")
  jars = homes.flat_map(home => home.past + [home.today]).map(case => case.jar)
  expect jars.size == season_length * family_count and not season.play(:end_day)
  expect season.tank.drawn + season.tank.missed == season.daily_draw * season_length
  expect season.tank.received >= jars.sum(jar => jar.delivered + jar.paid)
}

// The proofs in secrecy.stet would say nothing if only equal seasons looked alike.
test "a thief and an honest double look alike until the right thing is inspected" {
  for subject in Subject.all {
    var (thief, double) = thief_and_double()
    expect thief != double
    claim look_alike(thief, double)
    expect thief.play(:ask(:mamani)) and double.play(:ask(:mamani))
    claim look_alike(thief, double)
    expect thief.play(:inspect(:mamani, subject)) and double.play(:inspect(:mamani, subject))
    claim look_alike(thief, double) == (subject is :gauge | :net | :kitchen)
  }
}

test "two villages can look alike at first though the nights to come differ" {
  season = two_short_jars()
  var deal = copy season.deal
  deal.nights[11].sky.wind = :gale
  other = Season(deal)
  expect other != season
  claim look_alike(season, other)
}

// The trusts, the cellars and the cups left by the tank after a dusk, by the README's own words.
fn plain_dusk(season: Season, sent: Int) -> (List<Int>, List<Int>, Int) {
  var trust = trusts(season), cellars = season.households.map(home => Int(home.books.hidden))
  today = season.households[sent].today
  is_in_need = today.truth.hardship is not none or today.jar.paid > today.truth.cellar
  (own, next_door, hidden, sent_back) = match (is_in_need, cellars[sent] >= 6, trust[sent] >= 45) {
    (true, false, _) => (15, 4, 0, 0)
    (true, true, _) => (5, -6, 0, 0)
    (false, _, true) => (0, -3, 0, 3)
    (false, _, false) => (0, -6, 3, 0)
  }

  var returned = sent_back
  cellars[sent] += hidden
  for index in 0..6 {
    if index == sent { trust[index] += own }
    if index == sent - 1 or index == sent + 1 { trust[index] += next_door }
    trust[index] = trust[index].clamp(0, 100)
    if trust[index] >= 70 { returned += replace(edit cellars[index], 0) }
    trust[index] += (season.deal.trusts[index] - trust[index]) / 10
  }

  (trust, cellars, returned)
}

test "a dusk with water sent agrees with a plain model" (seed: u16) {
  var season = Season(luck.deal(seed)), dice = random.new(seed)
  while not season.is_over {
    (sent, searched) = (dice.below(family_count), dice.below(family_count))
    is_sent = season.play(:send_water(Family.all[sent]))
    _ = season.play(:inspect(Family.all[searched], :cellar))
    for family in Family.all {
      _ = season.play(:judge(family, if dice.below(3) == 0 { :accuse } else { :excuse }))
    }

    expected = plain_dusk(season, sent)
    expect season.play(:end_day)
    cellars = season.households.map(home => {
      home.books.hidden - if season.is_over { 0 } else { home.today.truth.delivery.books.hidden }
    })

    if is_sent {
      expect (trusts(season), cellars, Int(season.last_evening.returned)) == expected
    }

    expect season.tank.sent == season.households.sum(home => home.books.sent)
  }
}
