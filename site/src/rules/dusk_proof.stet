// Steps in the proof that ending a day does what promises.stet says. They follow the stages of
// `Season.close_evening`, and promise the player nothing. None of this runs.
part of season

// The first stage, for one of `homes`: the keeper's water has been taken in, there or next door.
spec fn has_taken_in(homes: [Household], before: Household, after: Household) -> Bool {
  after.trust() == trust_at_dusk(homes, before)
    and has_books_of_dusk(before, after, amends: 0)
    and after.today == case_at_dusk(before)
    and keeps_the_rest(before, after)
}

// The second stage, where `before` is as the first left it.
spec fn has_made_amends_and_faded(before: Household, after: Household) -> Bool {
  after.trust() == before.trust() + (before.first_trust() - before.trust()) / 10
    and hands_over(before, after, cellar_returned(before))
    and after.today == before.today
    and keeps_the_rest(before, after)
}

// Both stages together, for one of `homes`.
spec fn has_passed_dusk(homes: [Household], before: Household, after: Household) -> Bool {
  trust = trust_at_dusk(homes, before)
  after.trust() == trust + (before.first_trust() - trust) / 10
    and has_books_of_dusk(before, after, amends_of(homes, before))
    and after.today == case_at_dusk(before)
    and keeps_the_rest(before, after)
}

// The books have any water that was sent, and `amends` cups have gone from the cellar to the tank.
spec fn has_books_of_dusk(before: Household, after: Household, amends: Int) -> Bool {
  after.books.delivered == before.books.delivered + cups_due(before, :delivered) + amends
    and after.books.hidden == before.books.hidden + cups_due(before, :hidden) - amends
    and after.books.used == before.books.used + cups_due(before, :used)
    and after.books.sent == before.books.sent + cups_at_the_door(before)
}

// What no stage of dusk changes.
spec fn keeps_the_rest(before: Household, after: Household) -> Bool {
  after.family == before.family
    and after.first_trust() == before.first_trust()
    and after.past == before.past
    and after.has_lasting_tear() == before.has_lasting_tear()
}

spec fn cellar_returned(home: Household) -> Int {
  if home.trust() >= motive.full_trust { home.books.hidden } else { 0 }
}

proof fn sum_of_six(homes: [Household], f: fn(Household) -> Int) {
  require homes.size == family_count
  claim homes.sum(f)
    == f(homes[0]) + f(homes[1]) + f(homes[2]) + f(homes[3]) + f(homes[4]) + f(homes[5])
}

proof fn dusk_adds_up(before: [Household], watered: [Household], after: [Household]) {
  require before.size == family_count
    and watered.size == family_count
    and after.size == family_count
  require every index, home in before { Int(home.family) == index }
  require is_water_sent_once_at_most(before)
  require every index, home in before { has_taken_in(before, home, watered[index]) }
  require every index, home in watered { has_made_amends_and_faded(home, after[index]) }
  claim every index, home in before { has_passed_dusk(before, home, after[index]) }
  claim watered.sum(home => cellar_returned(home)) == before.sum(home => amends_of(before, home))
  claim after.sum(home => home.books.delivered)
    == before.sum(home => home.books.delivered) + left_by_the_tank(before)
  claim after.sum(home => home.books.sent + cups_at_the_door(home))
    == before.sum(home => home.books.sent + cups_at_the_door(home))

  prove every index, home in before { cellar_returned(watered[index]) == amends_of(before, home) }
  prove every index, home in before { has_passed_dusk(before, home, after[index]) }

  sum_of_six(before, home => amends_of(before, home))
  sum_of_six(before, home => cups_due(home, :delivered))
  sum_of_six(before, home => home.books.delivered)
  sum_of_six(after, home => home.books.delivered)
  sum_of_six(before, home => home.books.sent + cups_at_the_door(home))
  sum_of_six(after, home => home.books.sent + cups_at_the_door(home))
}
