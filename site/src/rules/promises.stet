// What a season promises of its first morning, and of each move, given the season before that move
// and after it. None of this runs.
part of season

spec fn Season.home(self, family: Family) -> Household { @households[Int(family)] }

spec fn Season.is_all_judged(self) -> Bool {
  every home in @households { not home.today.jar.awaits_verdict() }
}

spec fn begins(deal: Deal, season: Season) -> Bool {
  night = deal.nights[0]
  daily_draw = daily_draw_for(deal.nights.map(each => each.sky))
  identical(season, Season { deal, households: season.households, tank: season.tank, daily_draw })
    and season.tank.received == season.jars().sum(jar => jar.delivered)
    and every index, home in season.households {
      home.trust() == deal.trusts[index]
        and home.has_lived(night.sky, night.lucks[index], had_tear: false, was_thirsty: false)
        and home.today.jar == home.jar_at_dawn(1, night.sky, night.lucks[index])
        and home.books == home.today.truth.delivery.books
        and home.past.is_empty()
    }
}

spec fn is_answered(before: Season, after: Season, family: Family) -> Bool {
  truth = before.home(family).today.truth
  after.jar(family).account is some(account)
    and account == inquiry.account_of(family, truth)
    and (truth.delivery.books.hidden > 0 or inquiry.is_honest(account, truth))
    and after.jar(family) == Jar { ..before.jar(family), account }
    and after.hours == before.hours - hours_to_ask
    and touches_one_jar(before, after, family, poured: 0)
}

spec fn finds_one_thing(before: Season, after: Season, family: Family, subject: Subject) -> Bool {
  home = before.home(family)
  cups = match subject {
    :gauge => home.today.truth.delivery.lost_to_gap
    :net => home.today.truth.delivery.lost_to_tear
    :path => home.today.truth.delivery.books.spilled
    :cellar => home.books.hidden
    :kitchen => home.today.truth.delivery.books.used - delivery.drinking_share
  }

  hardship = if subject == :kitchen { home.today.truth.hardship } else { none }
  findings = after.jar(family).findings
  findings == before.jar(family).findings + [Finding { subject, cups, hardship }]
    and after.jar(family) == Jar { ..before.jar(family), findings }
    and after.hours == before.hours - hours_to_inspect
    and touches_one_jar(before, after, family, poured: 0)
}

// What's paid goes by the jar alone, so the keeper can't tell the guilty from the innocent by it.
spec fn is_judged(before: Season, after: Season, family: Family, verdict: Verdict) -> Bool {
  paid = if verdict == :accuse { before.jar(family).demand() } else { 0 }
  after.jar(family) == Jar { ..before.jar(family), verdict, paid }
    and after.hours == before.hours
    and touches_one_jar(before, after, family, poured: paid)
}

// The other jars, the past and the truth all stay as they were, and so does any field that's added
// to Season later.
spec fn touches_one_jar(before: Season, after: Season, family: Family, poured: Cups) -> Bool {
  identical(after, Season {
    ..before,
    households: after.households,
    tank: after.tank,
    hours: after.hours,
  })
    and after.tank.received == before.tank.received + poured
    and after.tank.drawn == before.tank.drawn
    and after.tank.missed == before.tank.missed
    and every other: Family {
      (other == family or after.jar(other) == before.jar(other))
        and after.home(other).today.truth == before.home(other).today.truth
        and after.home(other).past == before.home(other).past
        and hands_over(
          before.home(other),
          after.home(other),
          if other == family { poured } else { 0 },
        )
    }
}

// The cups come out of the cellar first, and the rest out of the kitchen.
spec fn hands_over(before: Household, after: Household, cups: Int) -> Bool {
  after.books.delivered == before.books.delivered + cups
    and after.books.hidden == max(0, before.books.hidden - cups)
    and after.books.collected == before.books.collected
    and after.books.spilled == before.books.spilled
}

spec fn turns_the_day(before: Season, after: Season) -> Bool {
  is_last = before.day == season_length
  identical(after, Season {
    ..before,
    households: after.households,
    tank: after.tank,
    earlier_tanks: after.earlier_tanks,
    last_evening: after.last_evening,
    day: if is_last { before.day } else { before.day + 1 },
    hours: if is_last { before.hours } else { hours_in_a_morning },
    is_over: is_last,
  })
}

spec fn passes_the_night(before: Season, after: Season) -> Bool {
  night = after.deal.nights[after.day - 1]
  every index, home in before.households {
    later = after.households[index]
    if after.is_over {
      later.today == home.today and later.past == home.past
    } else {
      later.has_woken(home, after.day, night.sky, night.lucks[index])
    }
  }
}

spec fn settles_the_water(before: Season, after: Season) -> Bool {
  returned = before.households.sum(home => amends_of(home))
  brought = if after.is_over { 0 } else { after.jars().sum(jar => jar.delivered) }
  after.last_evening.returned == returned
    and after.tank.received == before.tank.received + returned + brought
    and waters_the_beans(before, after)
    and every index, home in before.households {
      later = after.households[index]
      night = if after.is_over { water.empty_ledger } else { later.today.truth.delivery.books }
      later.books.delivered == home.books.delivered + amends_of(home) + night.delivered
        and later.books.hidden == home.books.hidden - amends_of(home) + night.hidden
        and later.books.used == home.books.used + night.used
    }
}

// Whether a household goes on holding back its cellar depends on its own trust alone.
spec fn amends_of(home: Household) -> Int {
  if home.trust() >= motive.full_trust { home.books.hidden } else { 0 }
}

spec fn waters_the_beans(before: Season, after: Season) -> Bool {
  missed = max(0, before.daily_draw - before.tank.level - after.last_evening.returned)
  after.last_evening.missed == missed
    and after.tank.missed == before.tank.missed + missed
    and after.tank.drawn == before.tank.drawn + before.daily_draw - missed
    and after.daily_draw == before.daily_draw
    and after.earlier_tanks == before.earlier_tanks + [before.tank]
}

// Nothing here reads the sky or the luck of the night to come.
spec fn trust_after(before: Season, move: Move, family: Family) -> Int {
  home = before.home(family)
  change = match move {
    :ask(asked) if asked == family => household.trust_from_being_heard
    :inspect(searched, :cellar) if searched == family and home.books.hidden == 0 =>
      -household.trust_lost_to_a_search
    :ask(_) | :inspect(_, _) | :send_water(_) => 0
    :judge(judged, verdict) => {
      // Whatever a search has found, a verdict counts as it would have without one.
      outcome = judgment.outcome_of(verdict, before.home(judged).today.truth, was_searched: false)
      match (Int(family) - Int(judged)).abs() {
        0 => outcome.own
        1 => outcome.neighbors
        else => 0
      }
    }
    :end_day => (before.deal.trusts[Int(family)] - home.trust()) / 10
  }

  (home.trust() + change).clamp(0, 100)
}

// What would make trust no measure of fairness, whatever the amounts above are tuned to.
spec fn rewards_fairness(before: Season, after: Season, move: Move, family: Family) -> Bool {
  (was, now) = (before.home(family).trust(), after.home(family).trust())
  first = before.deal.trusts[Int(family)]
  match move {
    :ask(_) => now >= was
    :inspect(_, subject) => now == was or (subject == :cellar and now < was)
    :judge(judged, :excuse) if before.home(judged).today.truth.delivery.books.hidden == 0 =>
      now > was or (now == was and (judged != family or was == 100))
    :judge(judged, :accuse) if before.home(judged).books.hidden == 0 =>
      now < was or (now == was and (judged != family or was == 0))
    :judge(_, _) => true
    :send_water(_) => now == was
    :end_day => min(was, first) <= now <= max(was, first)
  }
}

// What dusk does to one household.
spec fn has_reflected(before: Household, after: Household) -> Bool {
  after.trust() == before.trust() + (before.first_trust() - before.trust()) / 10
    and hands_over(before, after, amends_of(before))
    and after.today == before.today
    and after.past == before.past
    and after.has_lasting_tear() == before.has_lasting_tear()
}
