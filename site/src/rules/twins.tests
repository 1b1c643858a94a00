// Makes twin villages. A keeper who plays the same moves in both is told just the same things up to
// the end of a chosen morning, though all that's underneath differs, and so do the nights to come.
import random { Rng }
import ./inquiry { Subject, Truth }
import ./luck { Deal, Luck }
import ./motive
import ./season { Move, Season, receptions_at_dusk, todays_truth }
import ./staging { after }
import ./village { Family, family_count }
import ./weather { Day, Sky, season_length }

// `earlier` leads to the dawn of the chosen day, and `morning` is what the keeper does then.
pub data Twins { deals: List<Deal>, earlier: List<Move> = [], morning: List<Move> = [] }

pub fn twins_until(last: Day) -> Twins {
  var dice = random.new(last)
  loop {
    if try_twins(last, edit dice) is some(twins) { return twins }
  }
}

// This draws each night again and again, until it gives nothing away.
fn try_twins(last: Day, edit dice: Rng) -> Twins? {
  one = any_deal(edit dice)
  var other = any_deal(edit dice)
  other.trusts = one.trusts.map(trust => trust + dice.between(-4, 4))

  // The beans' need gives away the season's total fog, but not its order or the winds.
  for index in 0..season_length {
    if index < last {
      other.nights[index].sky = one.nights[index].sky
    } else {
      other.nights[index].sky = Sky {
        wind: if one.nights[index].sky.wind == :gale { :still } else { :gale },
        banks: one.nights[if index == last { season_length - 1 } else { index - 1 }].sky.banks,
      }
    }
  }

  var twins = Twins { deals: [one, other] }
  for day in 1..=last { twins = try try_day(twins, day, last, edit dice) }
  twins
}

fn try_day(before: Twins, day: Day, last: Day, edit dice: Rng) -> Twins? {
  earlier = if day == 1 { [] } else { before.earlier + before.morning + [Move.end_day] }
  for _ in 0..300 {
    var twins = Twins { deals: before.deals, earlier }
    twins.deal_night(day, edit dice)
    twins.morning = any_morning(twins.at_dawn(0), edit dice)

    // Inquiries seldom agree, so only the last morning has any. Water is sent the day before too.
    if day < last {
      twins.morning.retain(
        move => move is :judge(_, _) or (day == last - 1 and move is :send_water(_))
      )
    }

    (one, other) = (twins.at_dusk(0), twins.at_dusk(1))
    if not look_alike(one, other) { continue }
    if day >= last - 1 and not take_water_differently(one, other) { continue }
    if day == last and differ_in_every_secret(one, other) { return twins }
    if day < last and will_wake_alike(one, other) { return twins }
  }

  none
}

fn any_deal(edit dice: Rng) -> Deal { luck.deal(dice.below(1_000_000)) }

// Each twin gets luck of its own, and then whichever would bring more spills the difference.
fn Twins.deal_night(edit self, day: Day, edit dice: Rng) {
  source = any_deal(edit dice)
  for twin in 0..2 {
    @deals[twin].nights[day - 1].lucks =
      source.nights[twin].lucks.map(it => Luck { ..it, is_talked_of: false })
  }

  jars = [@at_dawn(0).jars(), @at_dawn(1).jars()]
  for twin in 0..2 {
    for index in 0..family_count {
      extra = jars[twin][index].delivered - jars[1 - twin][index].delivered
      @deals[twin].nights[day - 1].lucks[index].spill += max(0, extra)
    }
  }
}

// The keeper goes along the short jars and judges each, with one question, one inspection and, if
// the tank allows, one sending of water.
fn any_morning(season: Season, edit dice: Rng) -> List<Move> {
  short = season.jars().filter(jar => jar.is_short()).map(jar => jar.family)
  (asked, inspected, helped) = (dice.choice(short), dice.choice(short), dice.choice(short))
  var moves = List<Move>()
  for family in short {
    if family == asked { moves.push(:ask(family)) }
    if family == inspected {
      moves.push(:inspect(family, Subject.all[season.day % Subject.all.size]))
    }

    if family == helped and season.allows(:send_water(family)) { moves.push(:send_water(family)) }
    moves.push(:judge(family, if dice.below(3) == 0 { :accuse } else { :excuse }))
  }

  moves
}

fn Twins.at_dawn(self, twin: Int) -> Season { after(@earlier, Season(@deals[twin])) }

fn Twins.at_dusk(self, twin: Int) -> Season { after(@morning, @at_dawn(twin)) }

fn look_alike(one: Season, other: Season) -> Bool {
  (one.jars(), one.sky(), one.tank, one.last_evening, one.daily_draw)
    == (other.jars(), other.sky(), other.tank, other.last_evening, other.daily_draw)
}

// No luck on the next night could make up for a difference in these.
fn will_wake_alike(one: Season, other: Season) -> Bool {
  (first, second) = (after([:end_day], one), after([:end_day], other))
  first.last_evening == second.last_evening
    and first.jars().map(jar => jar.manner) == second.jars().map(jar => jar.manner)
}

// Water has been sent this morning, and the chronicles will give it different names.
fn take_water_differently(one: Season, other: Season) -> Bool {
  receptions_at_dusk(one) != receptions_at_dusk(other)
}

// Each secret is true of some short jar in one twin and false in the other, and the cellars rank
// those jars differently.
fn differ_in_every_secret(one: Season, other: Season) -> Bool {
  short = Family.all.filter(family => one.jar(family).is_short())
  Secret.all.all(secret => {
    short.any(
      family => holds(secret, todays_truth(one, family))
        != holds(secret, todays_truth(other, family))
    )
  })
    and short.sorted_by(family => -todays_truth(one, family).cellar)
      != short.sorted_by(family => -todays_truth(other, family).cellar)
}

type Secret = gap | tear | spill | need | theft | cellar | grievance

fn holds(secret: Secret, truth: Truth) -> Bool {
  match secret {
    :gap => truth.delivery.lost_to(:dry) > 0
    :tear => truth.delivery.lost_to(:torn) > 0
    :spill => truth.delivery.lost_to(:spilled) > 0
    :need => truth.delivery.lost_to(:need) > 0
    :theft => truth.delivery.lost_to(:hidden) > 0
    :cellar => truth.cellar > 0
    :grievance => truth.trust < motive.broken_trust
  }
}

test "twins are told the same after every move, and part ways in the nights to come" {
  set_time_limit(120s)
  day = each(1..=season_length)
  twins = twins_until(day)
  var one = Season(twins.deals[0]), other = Season(twins.deals[1])
  for move in twins.earlier + twins.morning {
    expect look_alike(one, other) and one.play(move) and other.play(move)
  }

  expect twins.morning.any(move => move is :send_water(_))
  expect twins.earlier.any(move => move is :send_water(_)) or day == 1
  expect one.day == day and look_alike(one, other) and one.allows(:end_day)
  expect not look_alike(after([:end_day], one), after([:end_day], other)) or day == season_length
}
