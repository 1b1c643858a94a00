// A dry season, from the first jar to the rains. Until it's over, this file gives out only what the
// keeper could know.
part promises, dusk_proof, secrecy

import json { Json }
import ./case { Case, Jar }
import ./delivery
import ./household { Household }
import ./inquiry { Finding, Manner, Subject }
import ./judgment { Verdict }
import ./luck { Deal, Hardship }
import ./motive
import ./sent_water { Reception, cups_to_send }
import ./tank { Tank }
import ./village { Family, family_count }
import ./water { Cups, Fate }
import ./weather { Day, Sky, season_length }

pub const hours_in_a_morning = 5
pub const hours_to_ask = 1
pub const hours_to_inspect = 2
pub const hours_to_send = 1

// The terraces are planted to need this much of what the season's fog promises.
const planted_percent = 86

pub type Move =
  | ask(Family)
  | inspect(Family, Subject)
  | judge(Family, Verdict)
  | send_water(Family)
  | end_day

pub Move is Json

// What happened at the tank last evening.
pub data Evening { returned: Cups = 0, missed: Cups = 0 }

pub type Season {
  deal: Deal,
  households: List<Household>,
  pub readonly tank: Tank,
  // The tank as it stood at the end of each earlier morning.
  pub readonly earlier_tanks: List<Tank> = [],
  pub readonly daily_draw: Cups,
  pub readonly day: Day = 1,
  pub readonly hours: Int = hours_in_a_morning,
  pub readonly last_evening: Evening = Evening {},
  pub readonly is_over: Bool = false,
}
  claim @households.size == family_count
  claim every index, home in @households {
    Int(home.family) == index and home.first_trust() == @deal.trusts[index]
  }
  claim every home in @households { home.today.jar.day == @day }
  // No short jar goes unjudged.
  claim every home in @households {
    every case in home.past { not case.jar.awaits_verdict() }
  }
  claim if @is_over {
    @day == season_length and @is_all_judged() and @is_all_taken_in()
  }
  claim 0 <= @hours <= hours_in_a_morning
  // The tank has received every cup that a household delivered, and no other.
  claim @tank.received == @households.sum(home => home.books.delivered)
  // Nothing leaves the tank but what the beans ask for each evening, and what the keeper sends.
  claim @tank.drawn + @tank.missed == @daily_draw * @earlier_tanks.size
  // Every cup sent is in a household's books, or else stands at its door until dusk.
  claim @tank.sent == @households.sum(home => home.books.sent + cups_at_the_door(home))
  claim is_water_sent_once_at_most(@households)

pub fn Season.new(take deal: Deal) -> Season {
  claim begins(old deal, result)

  first = deal.nights[0]
  households = Family.all.map(family => {
    Household(family, deal.trusts[Int(family)], first.sky, first.lucks[Int(family)])
  })

  var tank = Tank()
  tank.pour(households.sum(home => home.books.delivered))
  Season { daily_draw: daily_draw_for(deal.nights.map(night => night.sky)), deal, households, tank }
}

// A village with little fog plants less, so that one season is about as hard as another.
fn daily_draw_for(skies: [Sky]) -> Cups {
  promised = skies.sum(sky => {
    Family.all.sum(family => sky.catch_at(family) - delivery.drinking_share)
  })

  promised * planted_percent / 100 / season_length
}

pub fn Season.jar(self, family: Family) -> read Jar { @households[Int(family)].today.jar }

pub fn Season.jars(self) -> List<Jar> { @households.map(home => home.today.jar) }

pub fn Season.earlier_jars(self, family: Family) -> List<Jar> {
  @households[Int(family)].past.map(case => case.jar)
}

// Last night's sky. The nights to come stay unknown.
pub fn Season.sky(self) -> read Sky { @deal.nights[@day - 1].sky }

pub fn Season.allows(self, move: Move) -> Bool {
  if @is_over { return false }
  match move {
    :ask(family) =>
      @jar(family).awaits_verdict() and @jar(family).account is none and @hours >= hours_to_ask
    :inspect(family, subject) => @jar(family).awaits_verdict()
      and @jar(family).found(subject) is none
      and @hours >= hours_to_inspect
    :judge(family, _) => @jar(family).awaits_verdict()
    :send_water(family) => @jar(family).is_short()
      and @households.all(home => not home.today.jar.was_sent_water)
      and @hours >= hours_to_send
      and @tank.level >= cups_to_send
    :end_day => @households.all(home => not home.today.jar.awaits_verdict())
  }
}

// The claims on `play` would all hold if it refused every move.
pub proof fn the_keeper_is_never_turned_away(
  season: Season,
  family: Family,
  subject: Subject,
  verdict: Verdict,
) {
  require not season.is_over

  spec jar = season.jar(family)
  spec is_open = jar.delivered < jar.mark and jar.verdict is none
  spec is_new = every finding in jar.findings { finding.subject != subject }
  claim if is_open { season.allows(:judge(family, verdict)) }
  claim if is_open and season.hours >= 1 and jar.account is none { season.allows(:ask(family)) }
  claim if is_open and season.hours >= 2 and is_new { season.allows(:inspect(family, subject)) }
  claim if can_spare_water(season) and jar.delivered < jar.mark {
    season.allows(:send_water(family))
  }

  claim season.allows(:end_day) or any other: Family { season.allows(:judge(other, verdict)) }
}

// Nor would they notice if it allowed more than the rules do.
pub proof fn the_keeper_gets_no_more_than_is_due(
  season: Season,
  family: Family,
  subject: Subject,
  verdict: Verdict,
) {
  spec jar = season.jar(family)
  spec is_open = not season.is_over and jar.delivered < jar.mark and jar.verdict is none
  spec is_new = every finding in jar.findings { finding.subject != subject }
  claim if season.allows(:judge(family, verdict)) { is_open }
  claim if season.allows(:ask(family)) { is_open and season.hours >= 1 and jar.account is none }
  claim if season.allows(:inspect(family, subject)) { is_open and season.hours >= 2 and is_new }
  claim if season.allows(:send_water(family)) {
    not season.is_over and can_spare_water(season) and jar.delivered < jar.mark
  }

  claim if season.allows(:end_day) { not season.is_over and not is_open }
}

// Returns false, and changes nothing, if the move isn't allowed.
pub fn Season.play(edit self, move: Move) -> Bool {
  claim result == old @allows(move)
  claim if not result { identical(self, old self) }
  claim identical(@deal, old @deal)

  // Nothing is asked, inspected or judged twice. No move opens it up again until the next morning.
  claim if result and move != :end_day { not @allows(move) }
  claim if move != :end_day {
    every other: Move {
      other is :end_day | :send_water(_) or old @allows(other) or not @allows(other)
    }
  }

  // Nor is water sent twice, though a fine may fill the tank enough for it to be sent once.
  claim if move != :end_day and old @has_sent_water() { @has_sent_water() }

  // Whoever is asked answers, and if they hid nothing that night, then truthfully.
  claim if result and move is :ask(family) { is_answered(old self, self, family) }

  // An inspection adds one true finding, on the very household and subject that the keeper chose.
  claim if result and move is :inspect(family, subject) {
    finds_one_thing(old self, self, family, subject)
  }

  // That finding is the one that the page reads back.
  claim if result and move is :inspect(family, subject) {
    @jar(family).finding_on(subject)
      == inquiry.inspect(@households[Int(family)].today.truth, subject)
  }

  // A verdict is marked on the jar that it was given on, and brings in what was demanded.
  claim if result and move is :judge(family, verdict) { is_judged(old self, self, family, verdict) }

  // Water that's sent leaves the tank at once, and nobody has it yet.
  claim if result and move is :send_water(family) { is_sent(old self, self, family) }

  // Ending a day brings the next morning's hours, or after the last day, the rains.
  claim if result and move == :end_day { turns_the_day(old self, self) }

  // Each household meets its own luck, and what's past goes into its record unaltered.
  claim if result and move == :end_day { passes_the_night(old self, self) }

  // Water changes hands at dusk only as what the keeper sent, as amends from those who trust the
  // keeper, and to the beans.
  claim if result and move == :end_day { settles_the_water(old self, self) }

  // Trust moves only with how the keeper treats a household and its neighbors, and fades at dusk.
  claim if result {
    every family: Family { @home(family).trust() == trust_after(old self, move, family) }
  }

  // Believing the innocent never costs the keeper, and wronging them always does. Water that's
  // sent costs trust only next door to a household that could have done without it.
  claim if result {
    every family: Family { rewards_fairness(old self, self, move, family) }
  }

  if not @allows(move) { return false }
  match move {
    :ask(family) => {
      @hours -= hours_to_ask
      @households[Int(family)].ask()
    }
    :inspect(family, subject) => {
      @hours -= hours_to_inspect
      @households[Int(family)].inspect(subject)
    }
    :judge(family, verdict) => @judge(family, verdict)
    :send_water(family) => {
      @hours -= hours_to_send
      @tank.send(cups_to_send)
      @households[Int(family)].send_water()
    }
    :end_day => {
      @close_evening()
      if @day < season_length { @open_morning() } else { @is_over = true }
    }
  }

  true
}

fn Season.judge(edit self, family: Family, verdict: Verdict) {
  proved require @jar(family).awaits_verdict()
  claim is_judged(old self, self, family, verdict)
  claim every other: Family {
    @home(other).trust() == trust_after(old self, :judge(family, verdict), other)
  }

  outcome = @households[Int(family)].judge(verdict)
  @tank.pour(@households[Int(family)].today.jar.paid)
  for neighbor in Family.all {
    if neighbor.is_next_to(family) { @households[Int(neighbor)].shift_trust(outcome.neighbors) }
  }

  prove every index, home in old @households {
    distance = (index - Int(family)).abs()
    change = if distance == 0 { outcome.own } else if distance == 1 { outcome.neighbors } else { 0 }
    @households[index].trust() == (home.trust() + change).clamp(0, 100)
  }
}

fn Season.close_evening(edit self) {
  proved require @allows(:end_day)
  claim every index, home in old @households {
    has_passed_dusk(old @households, home, @households[index])
  }

  claim @last_evening.returned == left_by_the_tank(old @households)
  claim @tank.received == old @tank.received + @last_evening.returned
  claim waters_the_beans(old self, self)

  @earlier_tanks.push(@tank)
  sent_back = take_in_sent_water(edit @households)
  spec watered = @households
  returned = sent_back + make_amends_and_fade(edit @households)
  proof dusk_adds_up(old @households, watered, @households)
  @tank.pour(returned)
  @last_evening = Evening { returned, missed: @tank.draw(@daily_draw) }
}

// Whoever was sent water takes it in, and those next door take note. Returns the cups sent back.
fn take_in_sent_water(edit households: List<Household>) -> Cups {
  proved require households.size == family_count and is_water_sent_once_at_most(households)
  proved require every index, home in households {
    Int(home.family) == index and not home.today.jar.awaits_verdict()
  }

  claim households.size == family_count
  claim every index, home in old households {
    has_taken_in(old households, home, households[index])
  }

  claim result == old households.sum(home => cups_due(home, :delivered))

  family = Family.all.first_where(it => households[Int(it)].today.awaits_dusk()) else return 0
  prove every index, home in households { index == Int(family) or not home.today.awaits_dusk() }
  proof sum_of_six(households, home => cups_due(home, :delivered))
  reception = households[Int(family)].take_in_sent_water()
  prove reception == reception_due(old households[Int(family)])
  prove has_taken_in(old households, old households[Int(family)], households[Int(family)])
  for at, neighbor in Family.all {
    invariant households.size == family_count
    invariant every index, home in old households {
      if index < at or index == Int(family) {
        has_taken_in(old households, home, households[index])
      } else {
        identical(households[index], home)
      }
    }

    if neighbor.is_next_to(family) { households[Int(neighbor)].shift_trust(reception.neighbors) }
  }

  if reception.fate == :delivered { cups_to_send } else { 0 }
}

// Those who trust the keeper bring back their cellars, and then trust fades. Returns the cups.
fn make_amends_and_fade(edit households: List<Household>) -> Cups {
  proved require every home in households { not home.today.jar.awaits_verdict() }
  claim households.size == old households.size
  claim every index, home in old households { has_made_amends_and_faded(home, households[index]) }
  claim result == old households.sum(home => cellar_returned(home))

  var returned = 0
  for edit home in households {
    returned += home.make_amends()
    home.fade_trust()
  }

  returned
}

fn Season.open_morning(edit self) {
  proved require @day < season_length and @is_all_judged() and @is_all_taken_in()
  claim every index, home in old @households { @households[index].trust() == home.trust() }
  claim @day == old @day + 1 and @hours == hours_in_a_morning
  claim @tank.received == old @tank.received + @jars().sum(jar => jar.delivered)
  claim @tank.drawn == old @tank.drawn and @tank.missed == old @tank.missed
  claim @tank.sent == old @tank.sent
  claim every index, home in old @households {
    @households[index].books == home.books.plus(@households[index].today.truth.delivery.books)
  }

  claim every index, home in old @households {
    (books, night) = (@households[index].books, @households[index].today.truth.delivery.books)
    books.delivered == home.books.delivered + night.delivered
      and books.hidden == home.books.hidden + night.hidden
      and books.used == home.books.used + night.used
      and books.sent == home.books.sent
  }

  claim every index, home in old @households {
    @households[index].has_woken(
      home,
      home.today,
      @day,
      @sky(),
      @deal.nights[@day - 1].lucks[index],
    )
  }

  night = @deal.nights[@day]
  @day += 1
  @hours = hours_in_a_morning
  for index in 0..family_count {
    invariant @tank.received
      == old @tank.received + @households[..index].sum(home => home.today.jar.delivered)

    @households[index].wake(@day, night.sky, night.lucks[index])
    @tank.pour(@households[index].today.jar.delivered)
  }
}

pub data Unsealed { deal: Deal, households: List<Household> }

// The truth about every night and every household, which is sealed until the rains.
pub fn Season.unseal(self) -> Unsealed? {
  claim (result is none) == not @is_over
  claim if result is some(truth) { truth.households == @households }
  claim if result is some(truth) {
    @tank.received == truth.households.sum(home => home.books.delivered)
      and @tank.sent == truth.households.sum(home => home.books.sent)
  }

  if @is_over { Unsealed { deal: @deal, households: @households } } else { none }
}
