fn losses(delivery: Delivery) -> List<Int> { Cause.all.map(cause => delivery.lost_to(cause)) }

fn shortfall(delivery: Delivery) -> Int { delivery.mark - delivery.books.delivered }

test "with no bad luck, need or grievance, the jar is filled to the mark" {
  delivery = Delivery(15, Luck {}, false, 0, 50)
  expect delivery.mark == 12 and delivery.books == Ledger(15, 12, 3, 0, 0)
  expect delivery.causes().is_empty()
}

test "everything can go wrong at once" {
  // A gap leaves 15 of 18 cups, the tear takes a third of those, and 10 are collected.
  delivery = Delivery(18, Luck { gap: 3, spill: 2 }, true, 1, 44)
  expect delivery.books == Ledger(10, 1, 4, 2, 3)
  expect shortfall(delivery) == 14 and losses(delivery) == [3, 5, 2, 1, 3]
  expect delivery.causes() == [:torn, :dry, :hidden, :spilled, :need]
}

test "nobody spills more than they carry" {
  expect Delivery(8, Luck { gap: 5, spill: 5 }, true, 3, 0).books == Ledger(3, 0, 3, 0, 0)
}

test "the causes explain the whole shortfall" (
  seen: Catch,
  gap: u8,
  spill: u8,
  is_torn: Bool,
  need: Need,
  trust: Trust,
) {
  delivery = Delivery(seen, Luck { gap, spill }, is_torn, need, trust)
  expect delivery.causes().sum(cause => delivery.lost_to(cause)) == shortfall(delivery)
}
