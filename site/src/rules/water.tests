const monday = Ledger { collected: 14, delivered: 7, used: 4, spilled: 1, hidden: 2 }
const tuesday = Ledger { collected: 12, delivered: 4, used: 3, hidden: 5 }
const both = Ledger { collected: 26, delivered: 11, used: 7, spilled: 1, hidden: 7 }

expect monday.plus(tuesday) == both
expect total([monday, tuesday]) == both
expect total([]) == Ledger {}

test "water that's handed over counts as delivered" {
  var books = monday
  books.hand_over(2, 1)
  expect books == Ledger { collected: 14, delivered: 10, used: 3, spilled: 1 }
}
