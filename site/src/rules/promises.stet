// What a season promises of its first morning, and of each move, given the season before that move
// and after it. The claims on `Season` and on its `new` and `play` are made of these, and the steps
// that prove them for dusk are in dusk_proof.stet. None of this runs.
part of season

spec fn Season.home(self, family: Family) -> Household { @households[Int(family)] }

spec fn Season.is_all_judged(self) -> Bool {
  every home in @households { not home.today.jar.awaits_verdict() }
}

spec fn Season.is_all_taken_in(self) -> Bool {
  every home in @households { not home.today.awaits_dusk() }
}

spec fn Season.has_sent_water(self) -> Bool {
  any home in @households { home.today.jar.was_sent_water }
}

spec fn is_water_sent_once_at_most(homes: [Household]) -> Bool {
  every index, home in homes {
    every other_index, other in homes {
      index == other_index or not (home.today.jar.was_sent_water and other.today.jar.was_sent_water)
    }
  }
}

spec fn cups_at_the_door(home: Household) -> Int {
  if home.today.awaits_dusk() { 3 } else { 0 }
}

spec fn can_spare_water(season: Season) -> Bool {
  not season.has_sent_water() and season.hours >= 1 and season.tank.level >= 3
}

spec fn begins(deal: Deal, season: Season) -> Bool {
  night = deal.nights[0]
  daily_draw = daily_draw_for(deal.nights.map(each => each.sky))
  identical(season, Season { deal, households: season.households, tank: season.tank, daily_draw })
    and season.tank.received == season.jars().sum(jar => jar.delivered)
    and every index, home in season.households {
      home.trust() == deal.trusts[index]
        and home.has_lived(night.sky, night.lucks[index], had_tear: false, was_thirsty: false)
        and home.today.jar
          == home.jar_at_dawn(1, night.sky, night.lucks[index], most_from_before: 0)
        and home.books == home.today.truth.delivery.books
        and home.past.is_empty()
    }
}

spec fn is_answered(before: Season, after: Season, family: Family) -> Bool {
  truth = before.home(family).today.truth
  after.jar(family).account is some(account)
    and account == inquiry.account_of(family, truth)
    and (truth.delivery.books.hidden > 0 or inquiry.is_honest(account, truth))
    and after.jar(family) == Jar { ..before.jar(family), account }
    and after.hours == before.hours - hours_to_ask
    and touches_one_jar(before, after, family, poured: 0, sent: 0)
}

spec fn finds_one_thing(before: Season, after: Season, family: Family, subject: Subject) -> Bool {
  home = before.home(family)
  cups = match subject {
    :gauge => home.today.truth.delivery.lost_to_gap
    :net => home.today.truth.delivery.lost_to_tear
    :path => home.today.truth.delivery.books.spilled
    :cellar => home.books.hidden
    :kitchen => home.today.truth.delivery.books.used - delivery.drinking_share
  }

  hardship = if subject == :kitchen { home.today.truth.hardship } else { none }
  findings = after.jar(family).findings
  findings == before.jar(family).findings + [Finding { subject, cups, hardship }]
    and after.jar(family) == Jar { ..before.jar(family), findings }
    and after.hours == before.hours - hours_to_inspect
    and touches_one_jar(before, after, family, poured: 0, sent: 0)
}

// What's paid goes by the jar alone, so the keeper can't tell the guilty from the innocent by it.
spec fn is_judged(before: Season, after: Season, family: Family, verdict: Verdict) -> Bool {
  paid = if verdict == :accuse { before.jar(family).demand() } else { 0 }
  after.jar(family) == Jar { ..before.jar(family), verdict, paid }
    and after.hours == before.hours
    and touches_one_jar(before, after, family, poured: paid, sent: 0)
}

spec fn is_sent(before: Season, after: Season, family: Family) -> Bool {
  after.jar(family) == Jar { ..before.jar(family), was_sent_water: true }
    and after.home(family).today.awaits_dusk()
    and after.hours == before.hours - 1
    and touches_one_jar(before, after, family, poured: 0, sent: 3)
}

// The other jars, the past and the truth all stay as they were, and so does any field that's added
// to Season later.
spec fn touches_one_jar(
  before: Season,
  after: Season,
  family: Family,
  poured: Cups,
  sent: Cups,
) -> Bool {
  identical(after, Season {
    ..before,
    households: after.households,
    tank: after.tank,
    hours: after.hours,
  })
    and after.tank.received == before.tank.received + poured
    and after.tank.sent == before.tank.sent + sent
    and after.tank.drawn == before.tank.drawn
    and after.tank.missed == before.tank.missed
    and every other: Family {
      (other == family or after.jar(other) == before.jar(other))
        and after.home(other).today.truth == before.home(other).today.truth
        and after.home(other).today.reception == before.home(other).today.reception
        and after.home(other).past == before.home(other).past
        and hands_over(
          before.home(other),
          after.home(other),
          if other == family { poured } else { 0 },
        )
    }
}

// The cups come out of the cellar first, and the rest out of the kitchen.
spec fn hands_over(before: Household, after: Household, cups: Int) -> Bool {
  after.books.delivered == before.books.delivered + cups
    and after.books.hidden == max(0, before.books.hidden - cups)
    and after.books.collected == before.books.collected
    and after.books.sent == before.books.sent
    and after.books.spilled == before.books.spilled
}

// Ending a day makes three promises: of the calendar, of each household's night, and of the water.

spec fn turns_the_day(before: Season, after: Season) -> Bool {
  is_last = before.day == season_length
  identical(after, Season {
    ..before,
    households: after.households,
    tank: after.tank,
    earlier_tanks: after.earlier_tanks,
    last_evening: after.last_evening,
    day: if is_last { before.day } else { before.day + 1 },
    hours: if is_last { before.hours } else { hours_in_a_morning },
    is_over: is_last,
  })
}

spec fn passes_the_night(before: Season, after: Season) -> Bool {
  night = after.deal.nights[after.day - 1]
  every index, home in before.households {
    later = after.households[index]
    if after.is_over {
      later.today == case_at_dusk(home) and later.past == home.past
    } else {
      later.has_woken(home, case_at_dusk(home), after.day, night.sky, night.lucks[index])
    }
  }
}

// Where every cup is once dusk has passed and, unless the rains have come, the new jars are in.
spec fn settles_the_water(before: Season, after: Season) -> Bool {
  returned = left_by_the_tank(before.households)
  brought = if after.is_over { 0 } else { after.jars().sum(jar => jar.delivered) }
  after.last_evening.returned == returned
    and after.tank.received == before.tank.received + returned + brought
    and waters_the_beans(before, after)
    and every index, home in before.households {
      later = after.households[index]
      night = if after.is_over { water.empty_ledger } else { later.today.truth.delivery.books }
      amends = amends_of(before.households, home)
      later.books.delivered
          == home.books.delivered + cups_due(home, :delivered) + amends + night.delivered
        and later.books.hidden
          == home.books.hidden + cups_due(home, :hidden) - amends + night.hidden
        and later.books.used == home.books.used + cups_due(home, :used) + night.used
        and later.books.sent == home.books.sent + cups_at_the_door(home)
    }
}

spec fn is_in_need(home: Household) -> Bool {
  home.today.truth.hardship is not none or home.today.jar.paid > home.today.truth.cellar
}

// The README's table, in its own figures, for a household as it stands when the day is ended.
spec fn reception_due(home: Household) -> Reception? {
  if not home.today.awaits_dusk() { return none }
  if is_in_need(home) {
    return if home.books.hidden < 6 { :eased } else { :hoarder }
  }

  if home.trust() >= 45 { :sent_back } else { :cellared }
}

spec fn cups_due(home: Household, fate: Fate) -> Int {
  if reception_due(home)?.fate == fate { 3 } else { 0 }
}

spec fn case_at_dusk(home: Household) -> Case {
  if home.today.awaits_dusk() { home.today.with_reception(reception_due(home)) } else { home.today }
}

// A household's trust once the keeper's water has been taken in, there or next door.
spec fn trust_at_dusk(homes: [Household], home: Household) -> Int {
  own = reception_due(home)?.own else 0
  seaward = reception_at(homes, Int(home.family) - 1)?.neighbors else 0
  inland = reception_at(homes, Int(home.family) + 1)?.neighbors else 0
  (home.trust() + own + seaward + inland).clamp(0, 100)
}

spec fn reception_at(homes: [Household], index: Int) -> Reception? {
  if 0 <= index < homes.size { reception_due(homes[index]) } else { none }
}

// Whether a household goes on holding back its cellar depends on its own trust alone.
spec fn amends_of(homes: [Household], home: Household) -> Int {
  if trust_at_dusk(homes, home) >= motive.full_trust { home.books.hidden } else { 0 }
}

spec fn left_by_the_tank(homes: [Household]) -> Int {
  homes.sum(home => cups_due(home, :delivered)) + homes.sum(home => amends_of(homes, home))
}

spec fn waters_the_beans(before: Season, after: Season) -> Bool {
  missed = max(0, before.daily_draw - before.tank.level - after.last_evening.returned)
  after.last_evening.missed == missed
    and after.tank.missed == before.tank.missed + missed
    and after.tank.drawn == before.tank.drawn + before.daily_draw - missed
    and after.tank.sent == before.tank.sent
    and after.daily_draw == before.daily_draw
    and after.earlier_tanks == before.earlier_tanks + [before.tank]
}

// Nothing here reads the sky or the luck of the night to come.
spec fn trust_after(before: Season, move: Move, family: Family) -> Int {
  home = before.home(family)
  change = match move {
    :ask(asked) if asked == family => household.trust_from_being_heard
    :inspect(searched, :cellar) if searched == family and home.books.hidden == 0 =>
      -household.trust_lost_to_a_search
    :ask(_) | :inspect(_, _) | :send_water(_) => 0
    :judge(judged, verdict) => {
      // Whatever a search has found, a verdict counts as it would have without one.
      outcome = judgment.outcome_of(verdict, before.home(judged).today.truth, was_searched: false)
      match (Int(family) - Int(judged)).abs() {
        0 => outcome.own
        1 => outcome.neighbors
        else => 0
      }
    }
    :end_day => {
      trust = trust_at_dusk(before.households, home)
      trust - home.trust() + (before.deal.trusts[Int(family)] - trust) / 10
    }
  }

  (home.trust() + change).clamp(0, 100)
}

// What would make trust no measure of fairness, whatever the amounts above are tuned to.
spec fn rewards_fairness(before: Season, after: Season, move: Move, family: Family) -> Bool {
  (was, now) = (before.home(family).trust(), after.home(family).trust())
  first = before.deal.trusts[Int(family)]
  match move {
    :ask(_) => now >= was
    :inspect(_, subject) => now == was or (subject == :cellar and now < was)
    :judge(judged, :excuse) if before.home(judged).today.truth.delivery.books.hidden == 0 =>
      now > was or (now == was and (judged != family or was == 100))
    :judge(judged, :accuse) if before.home(judged).books.hidden == 0 =>
      now < was or (now == was and (judged != family or was == 0))
    :judge(_, _) => true
    :send_water(_) => now == was
    :end_day => {
      (homes, at) = (before.households, Int(family))
      is_near_need = was_helped(homes, at - 1) or was_helped(homes, at) or was_helped(homes, at + 1)
      is_beside_waste = was_indulged(homes, at - 1) or was_indulged(homes, at + 1)
      (now >= min(was, first) or is_beside_waste) and (now <= max(was, first) or is_near_need)
    }
  }
}

spec fn was_helped(homes: [Household], index: Int) -> Bool {
  0 <= index < homes.size and homes[index].today.awaits_dusk() and is_in_need(homes[index])
}

// Water was sent there, though the household could have done without it.
spec fn was_indulged(homes: [Household], index: Int) -> Bool {
  0 <= index < homes.size
    and homes[index].today.awaits_dusk()
    and (not is_in_need(homes[index]) or homes[index].books.hidden >= 6)
}
