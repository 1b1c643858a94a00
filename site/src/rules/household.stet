// One household through the season: its water, its net and its view of the keeper.
import ./case { Case, Jar, could_be_left }
import ./delivery { Delivery, drinking_share }
import ./inquiry { Subject, Truth }
import ./judgment { Outcome, Verdict }
import ./luck { Hardship, Luck }
import ./motive { Trust, full_trust }
import ./sent_water { Reception, cups_to_send }
import ./village { Family }
import ./water { Cups, Ledger }
import ./weather { Day, Sky }

// A household gets round to its own tear after this many nights, unless the keeper mends it first.
pub const nights_to_mend = 4

pub const trust_from_being_heard = 2

// What it costs to search a cellar that turns out to be empty.
pub const trust_lost_to_a_search = 8

// What a household carries from one night to the next.
data Condition { trust: Trust, first_trust: Trust, torn_nights: Int = 0, is_thirsty: Bool = false }

pub type Household {
  pub readonly family: Family,
  condition: Condition,
  // The season so far. What's hidden here is what now lies in the cellar.
  pub readonly books: Ledger,
  pub readonly today: Case,
  pub readonly past: List<Case> = [],
}
  // The record has this household's jar of each morning so far.
  claim @today.jar.family == @family and @today.jar.day == @past.size + 1
  claim every index, case in @past { case.jar.family == @family and case.jar.day == index + 1 }
  // The season's books have every cup of every night.
  claim @books.collected
    == @past.sum(case => case.truth.delivery.books.collected)
      + @today.truth.delivery.books.collected
  claim @books.spilled
    == @past.sum(case => case.truth.delivery.books.spilled) + @today.truth.delivery.books.spilled
  // Water that's sent is taken in at dusk, and is in the books from then on.
  claim every case in @past { not case.awaits_dusk() }
  claim @books.sent == @past.sum(case => cups_taken_in(case)) + cups_taken_in(@today)
  // Until the verdict, the cellar that a search looks into is the real one.
  claim if @today.jar.awaits_verdict() {
    @today.truth.cellar == @books.hidden and @books.used >= drinking_share
  }
  // After it, the cellar has lost what was paid, and gained nothing but the keeper's water.
  claim @books.hidden <= max(0, @today.truth.cellar - @today.jar.paid) + cups_taken_in(@today)
  // Thirst comes only of a fine that the cellar couldn't cover, and the keeper's water ends it.
  claim @condition.is_thirsty
    == (@today.jar.paid > @today.truth.cellar and @today.reception is none)
  // A net that was whole this morning, or that the keeper has been up to, has no tear left.
  claim if @today.truth.delivery.lost_to_tear == 0 or @today.jar.found(:net) is not none {
    @condition.torn_nights == 0
  }
  claim every method {
    @family == old @family and @first_trust() == old @first_trust()
  }

spec fn cups_taken_in(case: Case) -> Int {
  if case.reception is none { 0 } else { cups_to_send }
}

pub fn Household.new(family: Family, trust: Trust, sky: Sky, luck: Luck) -> Household {
  claim result.family == family and result.trust() == trust and result.first_trust() == trust
  claim result.today.truth.trust == trust and result.today.truth.hardship == luck.hardship
  claim result.has_lived(sky, luck, had_tear: false, was_thirsty: false)
  claim result.books == result.today.truth.delivery.books and result.past.is_empty()
  claim result.today.jar == result.jar_at_dawn(1, sky, luck, most_from_before: 0)

  var condition = Condition { trust, first_trust: trust }
  today = live_through(edit condition, family, 1, sky, luck, cellar: 0, most_from_before: 0)
  Household { family, condition, books: today.truth.delivery.books, today }
}

pub fn Household.trust(self) -> Trust { @condition.trust }

pub spec fn Household.first_trust(self) -> Trust { @condition.first_trust }

// Whether a tear will still be there tonight.
pub spec fn Household.has_lasting_tear(self) -> Bool { @condition.torn_nights > 1 }

// This morning's truth is what comes of that sky and that luck, with this household's own need and
// its own trust.
pub spec fn Household.has_lived(
  self,
  sky: Sky,
  luck: Luck,
  had_tear: Bool,
  was_thirsty: Bool,
) -> Bool {
  hardship: Hardship? = match luck.hardship {
    none if was_thirsty => :thirst
    else => luck.hardship
  }

  is_torn = had_tear or luck.net_tears
  delivery = Delivery(sky.catch_at(@family), luck, is_torn, hardship?.cups else 0, @trust())
  @today.truth
    == Truth { delivery, hardship, alibi: luck.alibi, trust: @trust(), cellar: @books.hidden }
}

// All that a night shows the keeper. Of the truth, that's the cups in the jar, a manner that goes
// by trust alone, and a hardship if it's talked of.
pub spec fn Household.jar_at_dawn(
  self,
  day: Day,
  sky: Sky,
  luck: Luck,
  most_from_before: Cups,
) -> Jar {
  Jar {
    family: @family,
    day,
    mark: sky.catch_at(@family) - drinking_share,
    delivered: @today.truth.delivery.books.delivered,
    cover: sky.cover_at(@family),
    manner: inquiry.manner_of(@family, @trust()),
    rumor: if luck.is_talked_of { @today.truth.hardship } else { none },
    most_from_before,
  }
}

// `before` is the same household on the day before, and `yesterday` is its case as dusk left that.
// A spec's sum has no limit and a jar's cups do, so `could_be_left` is compared, and not passed in.
pub spec fn Household.has_woken(
  self,
  before: Household,
  yesterday: Case,
  day: Day,
  sky: Sky,
  luck: Luck,
) -> Bool {
  was_thirsty = yesterday.jar.paid > yesterday.truth.cellar and not yesterday.jar.was_sent_water
  @has_lived(sky, luck, before.has_lasting_tear(), was_thirsty)
    and @today.jar == @jar_at_dawn(day, sky, luck, @today.jar.most_from_before)
    and @today.jar.most_from_before == could_be_left(before.today.jar)
    and @past == before.past + [yesterday]
}

pub fn Household.wake(edit self, day: Day, sky: Sky, luck: Luck) {
  proved require day == @today.jar.day + 1 and not @today.awaits_dusk()

  // No night's weather or luck is held against the keeper.
  claim @trust() == old @trust()

  // The need and the trust that the night goes by are this household's own.
  claim @today.truth.trust == old @trust()
  claim @today.truth.hardship == luck.hardship
    or (luck.hardship is none and old @condition.is_thirsty)
  claim @has_woken(old self, old @today, day, sky, luck)
  claim @books == (old @books).plus(@today.truth.delivery.books)

  most_from_before = @today.jar.most_left_in_cellar()
  morning = live_through(edit @condition, @family, day, sky, luck, @books.hidden, most_from_before)
  @books = @books.plus(morning.truth.delivery.books)
  @past.push(replace(edit @today, morning))
}

fn live_through(
  edit condition: Condition,
  family: Family,
  day: Day,
  sky: Sky,
  luck: Luck,
  cellar: Cups,
  most_from_before: Cups,
) -> Case {
  proved require cellar <= most_from_before

  hardship: Hardship? = if luck.hardship is none and condition.is_thirsty {
    :thirst
  } else {
    luck.hardship
  }

  condition.is_thirsty = false
  condition.torn_nights = if luck.net_tears {
    nights_to_mend
  } else {
    max(0, condition.torn_nights - 1)
  }

  need = hardship?.cups else 0
  delivery = Delivery(sky.catch_at(family), luck, condition.torn_nights > 0, need, condition.trust)
  truth = Truth {
    delivery,
    hardship,
    alibi: luck.alibi,
    trust: condition.trust,
    cellar: cellar + delivery.books.hidden,
  }

  rumor = if luck.is_talked_of { hardship } else { none }
  Case(family, day, sky.cover_at(family), rumor, most_from_before, truth)
}

pub fn Household.shift_trust(edit self, change: Int) {
  @condition.trust = motive.shifted(@condition.trust, change)
}

// Old opinions die hard, so each evening a household's trust slips a little toward where it began.
pub fn Household.fade_trust(edit self) {
  @shift_trust((@condition.first_trust - @condition.trust) / 10)
}

pub fn Household.ask(edit self) {
  @today.ask()
  @shift_trust(trust_from_being_heard)
}

// A keeper who climbs up to a torn net mends it while there.
pub fn Household.inspect(edit self, subject: Subject) {
  proved require @today.jar.awaits_verdict()
  claim @books == old @books
  claim if subject == :cellar { @today.jar.found(:cellar) == @books.hidden }

  @today.inspect(subject)
  if subject == :net { @condition.torn_nights = 0 }
  if subject == :cellar and @books.hidden == 0 { @shift_trust(-trust_lost_to_a_search) }
}

// What's demanded comes out of the cellar first, and then out of the day's drinking water.
pub fn Household.judge(edit self, verdict: Verdict) -> Outcome {
  proved require @today.jar.awaits_verdict()
  claim @books.delivered == old @books.delivered + @today.jar.paid

  outcome = judgment.outcome_of(verdict, @today.truth, @today.jar.was_searched())
  @today.judge(verdict)
  from_cellar = min(@today.jar.paid, @books.hidden)
  from_kitchen = @today.jar.paid - from_cellar
  @books.hand_over(from_cellar, from_kitchen)
  @condition.is_thirsty = from_kitchen > 0
  @shift_trust(outcome.own)
  outcome
}

pub fn Household.send_water(edit self) {
  proved require @today.jar.is_short()

  @today.send_water()
}

// At dusk the household takes in the water that the keeper sent.
pub fn Household.take_in_sent_water(edit self) -> Reception {
  proved require @today.awaits_dusk() and not @today.jar.awaits_verdict()

  is_in_need = @today.truth.hardship is not none or @condition.is_thirsty
  reception = sent_water.reception_of(is_in_need, @books.hidden, @condition.trust)
  @today.take_in_sent_water(reception)
  @books.take_in(cups_to_send, reception.fate)

  // Thirst is a need, so whoever had it has used the water.
  @condition.is_thirsty = false
  @shift_trust(reception.own)
  reception
}

// A household that has come to trust the keeper empties its cellar into the tank, under cover of
// dark. Returns the cups that it gives.
pub fn Household.make_amends(edit self) -> Cups {
  proved require not @today.jar.awaits_verdict()
  claim @books.delivered == old @books.delivered + result

  if @condition.trust < full_trust { return 0 }
  cups = @books.hidden
  @books.hand_over(cups, 0)
  cups
}
