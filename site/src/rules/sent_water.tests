import ./chronicle { Chronicle }
import ./luck { Luck }
import ./season { Move, Season, todays_truth, trusts }
import ./staging { after, staged }
import ./village { Family }

test reception_of {
  true, 5, 0   => :eased
  true, 6, 100 => :hoarder
  false, 6, 45 => :sent_back
  false, 0, 44 => :cellared
}

// Excuses each jar that's waiting, and ends the day.
fn next_dawn(take start: Season) -> Season {
  var season = start
  for family in Family.all { _ = season.play(:judge(family, :excuse)) }
  after([:end_day], season)
}

fn morning_in(village: Int, day: Int) -> Season {
  var season = Season(luck.deal(village))
  while season.day < day { season = next_dawn(season) }
  season
}

fn chronicle_of(take start: Season) -> Chronicle {
  var season = start
  while not season.is_over { season = next_dawn(season) }
  Chronicle.of(season) else panic("the season is over")
}

// What the chronicle will make of this morning's water and verdict.
fn told_of(season: Season, family: Family) -> (Reception?, Text?) {
  case = chronicle_of(season).cases_of(family)[season.day - 1]
  (case.reception, case.outcome().map(outcome => Text(outcome.name)))
}

test "water eases the Varelas' fever, and nobody else can be sent any that morning" {
  dawn = morning_in(7, 2)
  sent = after([:inspect(:varela, :kitchen), :send_water(:varela)], dawn)
  expect dawn.tank.level == 65 and sent.tank.level == 62 and sent.hours == 2
  expect Family.all.all(family => not sent.allows(:send_water(family)))
  expect sent.jar(:varela).awaits_verdict() and trusts(sent) == trusts(dawn)
  expect told_of(sent, :varela) == (:eased, "believed")
  expect trusts(next_dawn(sent))[2..5] == [57, 64, 39]
  expect trusts(next_dawn(dawn))[2..5] == [53, 49, 35]
  expect next_dawn(sent).allows(:send_water(:quispe))
}

test "water that wins a household over brings its cellar back that same dusk" {
  sent = after([:judge(:mamani, :excuse), :send_water(:mamani)], morning_in(7, 3))
  expect told_of(sent, :mamani) == (:eased, "merciful")
  expect next_dawn(sent).last_evening.returned == 2 and trusts(next_dawn(sent))[2] == 77
}

test "a hoarder is judged by its cellar as it stands when the day ends" {
  sent = after([:send_water(:quispe)], morning_in(7, 3))
  expect told_of(sent, :quispe) == (:hoarder, "merciful")
  expect trusts(next_dawn(sent))[..2] == [43, 65]

  seized = after([:inspect(:quispe, :cellar), :judge(:quispe, :accuse)], sent)
  expect seized.jar(:quispe).paid == 11 and told_of(seized, :quispe) == (:eased, "harsh")
  expect trusts(next_dawn(seized))[..2] == [34, 76]
}

test "the aggrieved hide water that they don't need, but not before dusk" {
  sent = after([:send_water(:quispe), :inspect(:quispe, :cellar)], morning_in(7, 1))
  expect sent.jar(:quispe).found(:cellar) == 3 and told_of(sent, :quispe).0 == :cellared
  expect todays_truth(next_dawn(sent), :quispe).cellar == 9
  expect trusts(next_dawn(sent))[1] == 65
}

test "the trusting leave water that they don't need by the tank" {
  sent = after([:send_water(:rojas)], morning_in(7, 1))
  dawn = next_dawn(sent)
  expect told_of(sent, :rojas).0 == :sent_back
  expect dawn.last_evening.returned == 3 and dawn.tank.level == 65
  expect trusts(dawn)[0] == 28 and trusts(dawn)[2] == 48
}

test "a fine of drinking water is a need, and the water keeps off the thirst" {
  fined = after([:judge(:rojas, :accuse)], morning_in(7, 1))
  sent = after([:send_water(:rojas)], fined)
  expect fined.jar(:rojas).paid == 3 and told_of(sent, :rojas) == (:eased, "wronged")

  (eased, thirsty) = (next_dawn(sent), next_dawn(fined))
  expect trusts(eased)[1] == 58 and trusts(thirsty)[1] == 45
  expect eased.jar(:rojas).rumor is none and thirsty.jar(:rojas).rumor == :thirst
  expect eased.jar(:rojas).shortfall() == 6 and thirsty.jar(:rojas).shortfall() == 10

  // Sending first comes to the same, and yesterday's thirst is a need today.
  expect after([:send_water(:rojas), :judge(:rojas, :accuse)], morning_in(7, 1)) == sent
  expect told_of(after([:send_water(:rojas)], thirsty), :rojas).0 == :eased
}

test "a fine that the cellar covers is no need" {
  sent = after([:judge(:quispe, :accuse), :send_water(:quispe)], morning_in(7, 1))
  expect told_of(sent, :quispe) == (:cellared, "caught")
}

test "trust counts as it stands when the day ends" {
  sent = after([:send_water(:quispe)], staged([44, 60, 60, 60, 60, 60], List.filled(6, Luck {})))
  expect told_of(sent, :quispe) == (:cellared, "fooled")
  expect told_of(after([:judge(:quispe, :accuse)], sent), :quispe) == (:sent_back, "caught")
}

test "water is never sent from a tank with fewer than 3 cups" {
  dawn = morning_in(450, 11)
  expect dawn.tank.level == 0 and Family.all.all(family => not dawn.allows(:send_water(family)))
  fined = after([:judge(:quispe, :accuse)], dawn)
  expect fined.tank.level == 3 and after([:send_water(:rojas)], fined).tank.level == 0
}

test "a hardship is a need even if no cup was drunk for it" {
  sent = after([:send_water(:choque)], morning_in(119, 3))
  expect told_of(sent, :choque).0?.fate == :used
}

test "water takes an hour, and a full jar can't be sent any" {
  dawn = morning_in(7, 1)
  expect not dawn.allows(:send_water(:mamani))
  busy = after([:inspect(:rojas, :net), :inspect(:rojas, :path)], dawn)
  expect after([:send_water(:rojas)], busy).hours == 0
  expect not after([:ask(:rojas)], busy).allows(:send_water(:rojas))
}

test "the books balance with one of each of the four, even on the last day" {
  var season = morning_in(7, 1)
  for (day, family) in [(1, Family.rojas), (2, :varela), (3, :quispe), (12, :choque)] {
    while season.day < day { season = next_dawn(season) }
    expect season.play(:send_water(family))
  }

  chronicle = chronicle_of(season)
  (books, tank) = (chronicle.books, chronicle.tank)
  expect (books.collected, books.sent) == (762, 12)
  expect (books.delivered, books.used, books.spilled, books.hidden) == (452, 245, 14, 63)
  expect (tank.received, tank.sent, tank.drawn, tank.level) == (452, 12, 470, 0)
  expect chronicle.households[Int(Family.choque)].books.hidden == 38
  expect chronicle.last_trust() == 53
}
