import random
import ./chronicle { Chronicle }
import ./household { Household }
import ./luck { Luck }
import ./season { Season }
import ./staging { mamanis, solid_fog }
import ./village { family_count }

fn figures(jar: Jar) -> (Int, Int) { (jar.accounted_for(), jar.unexplained()) }

// The jar of the second morning, once the cellar has been searched.
fn searched_next_day(take start: Household, luck: Luck = Luck {}) -> Jar {
  var home = start
  home.wake(2, solid_fog, luck)
  home.inspect(:cellar)
  home.today.jar
}

test "each inspection accounts for the cups of its own cause, and asking for none" {
  var home = mamanis(50, Luck { gap: 3, net_tears: true, spill: 1, hardship: :guests })
  home.ask()
  expect figures(home.today.jar) == (0, 13) and not home.today.jar.was_inspected()

  var seen = List<(Int, Int)>()
  for subject in Subject.all {
    home.inspect(subject)
    seen.push(figures(home.today.jar))
  }

  expect seen == [(3, 10), (8, 5), (9, 4), (11, 2), (13, 0)]
}

test "older water accounts for none of a later jar" {
  var home = mamanis(40)
  home.shift_trust(20)
  jar = searched_next_day(home, Luck { spill: 2 })
  expect jar.found(:cellar) == 2 and figures(jar) == (0, 2)
}

// Both are 3 short twice. One hides 2 cups and then 3, and the other 3 and then 2.
test "a search doesn't tell last night's water from older water" {
  var one = mamanis(40, Luck { spill: 1 }), other = mamanis(30)
  one.shift_trust(-10)
  other.shift_trust(10)
  for jar in [searched_next_day(one), searched_next_day(other, Luck { spill: 1 })] {
    expect jar.found(:cellar) == 5 and figures(jar) == (2, 1)
  }
}

test "what was explained, searched or taken before lets a search account for more" {
  first = mamanis(40, Luck { spill: 4 })
  expect figures(searched_next_day(first)) == (0, 2)

  for subject in [Subject.path, Subject.cellar] {
    var inspected = copy first
    inspected.inspect(subject)
    expect figures(searched_next_day(inspected)) == (2, 0)
  }

  // They hide 3, pay them as a fine, and hide 2 more.
  var fined = mamanis(30)
  _ = fined.judge(:accuse)
  expect figures(searched_next_day(fined)) == (2, 0)
}

test "water that the keeper sent isn't taken for the next jar's" {
  var home = mamanis(40)
  home.send_water()
  _ = home.judge(:excuse)
  expect home.take_in_sent_water() == :cellared
  jar = searched_next_day(home, Luck { spill: 4 })
  expect jar.found(:cellar) == 7 and figures(jar) == (2, 4)
}

// The cups accounted for on each of a household's mornings, by the README's own words.
fn plain_reckoning(jars: [Jar]) -> List<Int> {
  var reckoning = List<Int>(), older = 0
  for jar in jars {
    var accounted = 0, cellar: Int? = none
    for finding in jar.findings {
      if finding.subject == :cellar { cellar = finding.cups } else { accounted += finding.cups }
    }

    if cellar is some(cups) {
      if cups > older { accounted += cups - older }
      older = cups
    } else {
      older += jar.mark - jar.delivered - accounted
    }

    older -= min(older, jar.paid)
    if jar.was_sent_water { older += 3 }
    reckoning.push(accounted)
  }

  reckoning
}

test "a season's figures agree with a plain model, and never say more than is true" (seed: u16) {
  var season = Season(luck.deal(seed)), dice = random.new(seed)
  while not season.is_over {
    for _ in 0..4 {
      subject = if dice.below(3) == 0 { Subject.cellar } else { Subject.all[dice.below(5)] }
      _ = season.play(:inspect(Family.all[dice.below(family_count)], subject))
    }

    _ = season.play(:send_water(Family.all[dice.below(family_count)]))
    for family in Family.all {
      _ = season.play(:judge(family, if dice.below(3) == 0 { :accuse } else { :excuse }))
    }

    expect season.play(:end_day)
  }

  chronicle = Chronicle.of(season) else panic("the season should be over")
  for family in Family.all {
    cases = chronicle.cases_of(family)
    expect cases.map(case => Int(case.jar.accounted_for()))
      == plain_reckoning(cases.map(case => case.jar))
    for case in cases {
      expect Cause.all.all(cause => case.jar.traced_to(cause) <= case.truth.delivery.lost_to(cause))
    }
  }
}
