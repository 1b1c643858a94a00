// The account of a finished season, with nothing held back.
import ./case { Case }
import ./household { Household }
import ./judgment { Outcome }
import ./luck { Deal }
import ./season { Season }
import ./sent_water { Reception }
import ./tank { Tank }
import ./village { Family, family_count }
import ./water { Ledger }
import ./weather { Day, season_length }

pub type Chronicle {
  pub readonly deal: Deal,
  pub readonly households: List<Household>,
  pub readonly books: Ledger,
  pub readonly tank: Tank,
  pub readonly morning_tanks: List<Tank>,
}
  // The village's books agree with the tank's.
  claim @books.delivered == @tank.received and @books.sent == @tank.sent
  claim @books == water.total(@households.map(home => home.books))
  claim @households.size == family_count
  claim every index, home in @households {
    Int(home.family) == index
      and home.today.jar.day == season_length
      and not home.today.jar.awaits_verdict()
      and not home.today.awaits_dusk()
      and every case in home.past { not case.jar.awaits_verdict() }
  }

pub fn Chronicle.of(season: Season) -> Chronicle? {
  claim (result is none) == not season.is_over
  claim result?.households == season.unseal()?.households

  truth = try season.unseal()
  books = water.total(truth.households.map(home => home.books))
  Chronicle {
    deal: truth.deal,
    households: truth.households,
    books,
    tank: season.tank,
    morning_tanks: season.earlier_tanks,
  }
}

pub fn Chronicle.cases_of(self, family: Family) -> List<Case> {
  claim result.size == season_length
  claim every index, case in result {
    case.jar.family == family and case.jar.day == index + 1 and not case.jar.awaits_verdict()
  }

  claim every case in result { (case.reception is not none) == case.jar.was_sent_water }

  home = @households[Int(family)]
  home.past + [home.today]
}

pub fn Chronicle.morning(self, day: Day) -> List<Case> {
  claim result.size == family_count
  claim every index, case in result { Int(case.jar.family) == index and case.jar.day == day }

  Family.all.map(family => @cases_of(family)[day - 1])
}

// The households whose cellars held water at that dawn, whether or not their jars were short.
pub fn Chronicle.stocked_cellars(self, day: Day) -> List<Case> {
  claim every case in result { @morning(day).has(case) }
  claim every case in @morning(day) { result.has(case) == (case.truth.cellar > 0) }

  @morning(day).filter(case => case.truth.cellar > 0)
}

// Every short jar of the season, morning by morning.
pub fn Chronicle.shortfalls(self) -> List<Case> {
  claim every case in result { case.jar.is_short() and case.outcome() is not none }
  claim every family: Family {
    every case in @cases_of(family) { result.has(case) == case.jar.is_short() }
  }

  Family.all
    .flat_map(family => @cases_of(family))
    .filter(case => case.jar.is_short())
    .sorted_by(case => case.jar.day)
}

pub fn Chronicle.count(self, outcome: Outcome) -> Int {
  @shortfalls().count(case => case.outcome() == outcome)
}

pub fn Chronicle.count_received(self, reception: Reception) -> Int {
  @shortfalls().count(case => case.reception == reception)
}

// A household's trust at each dawn, and then when the rains came.
pub fn Chronicle.trust_history(self, family: Family) -> List<Int> {
  @cases_of(family).map(case => Int(case.truth.trust)) + [Int(@households[Int(family)].trust())]
}

pub fn Chronicle.first_trust(self) -> Int { @deal.trusts.sum() / family_count }

pub fn Chronicle.last_trust(self) -> Int { @households.sum(home => home.trust()) / family_count }

// How the keeper is remembered.
pub type Legacy = beloved | respected | feared | kindly | forgotten | cursed

pub fn Chronicle.legacy(self) -> Legacy { legacy_for(@tank.harvest_percent(), @last_trust()) }

table legacy_for(harvest_percent: Int, trust: Int) -> Legacy {
  100      | 75..=100 => :beloved
  85..=100 | 50..=100 => :respected
  85..=100 | _        => :feared
  _        | 60..=100 => :kindly
  _        | 35..=59  => :forgotten
  _        | _        => :cursed
}
