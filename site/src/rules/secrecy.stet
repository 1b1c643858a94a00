// Proves that the truth stays sealed until the rains. Take two seasons that look alike to the
// keeper, however much they differ underneath. They go on looking alike, except in what a move is
// meant to tell. Nothing calls this code.
part of season

// Any field that's added to Season later counts as one that the keeper can see.
spec fn look_alike(one: Season, other: Season) -> Bool {
  identical(one, Season { ..other, deal: one.deal, households: one.households })
    and one.deal.nights[one.day - 1].sky == other.deal.nights[other.day - 1].sky
    and every index in 0..family_count {
      shows_the_same(one.households[index], other.households[index])
    }
}

spec fn shows_the_same(one: Household, other: Household) -> Bool {
  one.today.jar == other.today.jar
    and one.past.map(case => case.jar) == other.past.map(case => case.jar)
}

// package.stet lets the screen call only these methods of a season.
pub proof fn reading_gives_nothing_away(one: Season, other: Season, family: Family, move: Move) {
  require look_alike(one, other)
  claim one.jar(family) == other.jar(family)
  claim one.jars() == other.jars()
  claim one.earlier_jars(family) == other.earlier_jars(family)
  claim one.sky() == other.sky()
  claim one.allows(move) == other.allows(move)
}

pub fn playing_gives_nothing_away(
  edit one: Season,
  edit other: Season,
  move: Move,
) -> ProofOnly<Bool> {
  proved require look_alike(one, other)
  claim result

  proof reading_gives_nothing_away(one, other, :quispe, move)
  is_allowed = one.play(move)
  _ = other.play(move)
  if is_allowed {
    match move {
      :ask(family) => {
        proof asking(old one, one, old other, other, family)
      }
      :inspect(family, subject) => {
        proof inspecting(old one, one, old other, other, family, subject)
      }
      :judge(family, verdict) => {
        proof judging(old one, one, old other, other, family, verdict)
      }
      :send_water(family) => {
        proof sending(old one, one, old other, other, family)
      }
      :end_day => {
        proof sleeping(old one, one, old other, other)
      }
    }
  }

  proof_only(look_alike(one, other) or may_tell_apart(one, other, move))
}

// All that the keeper may learn by a move, given the two seasons after it.
spec fn may_tell_apart(one: Season, other: Season, move: Move) -> Bool {
  match move {
    :ask(family) => inquiry.account_of(family, one.home(family).today.truth)
      != inquiry.account_of(family, other.home(family).today.truth)
    :inspect(family, subject) => inquiry.inspect(one.home(family).today.truth, subject)
      != inquiry.inspect(other.home(family).today.truth, subject)
    :judge(_, _) | :send_water(_) => false
    :end_day => one.last_evening.returned != other.last_evening.returned or dawns_differ(one, other)
  }
}

spec fn dawns_differ(one: Season, other: Season) -> Bool {
  one.deal.nights[one.day - 1].sky != other.deal.nights[other.day - 1].sky
    or any index in 0..family_count { signs_of(one, index) != signs_of(other, index) }
}

// The cups that a household brought, how it seems, and what's said of it.
spec fn signs_of(season: Season, index: Int) -> (Int, Manner, Hardship?) {
  home = season.households[index]
  is_talked_of = season.deal.nights[season.day - 1].lucks[index].is_talked_of
  (
    home.today.truth.delivery.books.delivered,
    inquiry.manner_of(home.family, home.trust()),
    if is_talked_of { home.today.truth.hardship } else { none },
  )
}

// The beans are planted by the whole season's fog, which is all that's given away of the nights to
// come.
pub fn beginning_gives_nothing_away(one_deal: Deal, other_deal: Deal) -> ProofOnly<Bool> {
  claim result

  (one, other) = (Season(one_deal), Season(other_deal))
  proof beginning(one, other)
  proof_only(look_alike(one, other) or beginnings_differ(one, other))
}

spec fn beginnings_differ(one: Season, other: Season) -> Bool {
  one.daily_draw != other.daily_draw or dawns_differ(one, other)
}

// The rest are the steps of those proofs.

proof fn beginning(one: Season, other: Season) {
  require begins(one.deal, one) and begins(other.deal, other)
  claim look_alike(one, other) or beginnings_differ(one, other)
}

proof fn asking(
  one: Season,
  one_after: Season,
  other: Season,
  other_after: Season,
  family: Family,
) {
  require look_alike(one, other)
  require is_answered(one, one_after, family) and is_answered(other, other_after, family)
  claim look_alike(one_after, other_after) or may_tell_apart(one_after, other_after, :ask(family))

  // If the answer is the same, so is the one jar that changed.
  prove one_after.jar(family) == other_after.jar(family)
    or may_tell_apart(one_after, other_after, :ask(family))
}

proof fn inspecting(
  one: Season,
  one_after: Season,
  other: Season,
  other_after: Season,
  family: Family,
  subject: Subject,
) {
  require look_alike(one, other)
  require one.jar(family).awaits_verdict()
  require finds_one_thing(one, one_after, family, subject)
    and finds_one_thing(other, other_after, family, subject)
  claim look_alike(one_after, other_after)
    or may_tell_apart(one_after, other_after, :inspect(family, subject))

  // If the finding is the same, so is the one jar that changed.
  prove one_after.jar(family) == other_after.jar(family)
    or may_tell_apart(one_after, other_after, :inspect(family, subject))
}

proof fn judging(
  one: Season,
  one_after: Season,
  other: Season,
  other_after: Season,
  family: Family,
  verdict: Verdict,
) {
  require look_alike(one, other)
  require is_judged(one, one_after, family, verdict)
    and is_judged(other, other_after, family, verdict)
  claim look_alike(one_after, other_after)
}

proof fn sending(
  one: Season,
  one_after: Season,
  other: Season,
  other_after: Season,
  family: Family,
) {
  require look_alike(one, other)
  require is_sent(one, one_after, family) and is_sent(other, other_after, family)
  claim look_alike(one_after, other_after)
}

proof fn sleeping(one: Season, one_after: Season, other: Season, other_after: Season) {
  require look_alike(one, other)
  require turns_the_day(one, one_after) and turns_the_day(other, other_after)
  require passes_the_night(one, one_after) and passes_the_night(other, other_after)
  require settles_the_water(one, one_after) and settles_the_water(other, other_after)
  claim look_alike(one_after, other_after) or may_tell_apart(one_after, other_after, :end_day)

  // What came of the water goes into the record beside the jar, and not on it.
  prove every home in one.households { case_at_dusk(home).jar == home.today.jar }
  prove every home in other.households { case_at_dusk(home).jar == home.today.jar }
  prove every index in 0..family_count {
    one_after.households[index].past.map(case => case.jar)
      == other_after.households[index].past.map(case => case.jar)
  }
}
