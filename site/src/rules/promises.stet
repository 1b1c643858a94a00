// What Season.play promises of a move, given the season before it and after it. None of this runs.
part of season

spec fn Season.home(self, family: Family) -> Household { @households[Int(family)] }

spec fn is_answered(before: Season, after: Season, family: Family) -> Bool {
  truth = before.home(family).today.truth
  after.jar(family).account is some(account)
    and (truth.delivery.books.hidden > 0 or inquiry.is_honest(account, truth))
}
