import ./case { Jar }
import ./luck

// A keeper who asks first, mends what's torn, and searches a cellar when the story is doubtful.
fn attend_to(edit season: Season, family: Family) {
  if season.jar(family).manner is :wary | :secretive and season.jar(family).rumor is none {
    _ = season.play(:inspect(family, :cellar))
  }

  if (season.jar(family).found(:cellar) else 0) == 0 { _ = season.play(:ask(family)) }
  if season.jar(family).account == :blames(:torn) { _ = season.play(:inspect(family, :net)) }
  _ = season.play(
    :judge(family, if deserves_blame(season.jar(family)) { :accuse } else { :excuse })
  )
}

fn deserves_blame(jar: Jar) -> Bool {
  if jar.rumor is not none or jar.account is some(:pleads(_) | :confesses) { return false }
  if jar.found(:cellar) is some(cups) { return cups > 0 }
  jar.manner == :secretive or jar.found(:net) == 0
}

fn attentive(deal: Deal) -> Chronicle {
  var season = Season(deal)
  loop {
    if Chronicle.of(season) is some(chronicle) { return chronicle }
    for family in Family.all { attend_to(edit season, family) }
    _ = season.play(:end_day)
  }
}

// The average harvest and trust, as percentages, over many villages.
fn record_of(keep: fn(Deal) -> Chronicle) -> (Int, Int) {
  seasons = List.filled_by(30, seed => keep(luck.deal(seed)))
  (seasons.sum(it => it.tank.harvest_percent()) / 30, seasons.sum(it => it.last_trust()) / 30)
}

test "judgment matters: paying attention beats always excusing and always accusing" {
  (harvest, trust) = record_of(attentive)
  (lenient_harvest, lenient_trust) = record_of(deal => always(:excuse, deal))
  (stern_harvest, stern_trust) = record_of(deal => always(:accuse, deal))
  expect harvest >= 90 and harvest > stern_harvest > lenient_harvest
  expect trust >= 70 and max(lenient_trust, stern_trust) < 50
}

test "every keeper of a village gets the same fog" (seed: u16) {
  deal = luck.deal(seed)
  expect fog_of(always(:excuse, deal)) == fog_of(always(:accuse, deal))
}

fn fog_of(chronicle: Chronicle) -> List<(Int, Int)> {
  cases = Family.all.flat_map(family => chronicle.cases_of(family))
  cases.map(case => (Int(case.jar.mark), Int(case.truth.delivery.lost_to_gap)))
}
