import ./staging { mamanis, solid_fog }

test "a tear costs a third of the catch for four nights" {
  var home = mamanis(60, Luck { net_tears: true })
  for day in 2..=5 { home.wake(day, solid_fog, Luck {}) }
  expect home.past.map(case => case.jar.delivered) == [9, 9, 9, 9]
  expect home.today.jar.delivered == 15
}

test "a second tear starts the four nights afresh, and costs no more a night" {
  var home = mamanis(60, Luck { net_tears: true })
  for day in 2..=7 { home.wake(day, solid_fog, Luck { net_tears: day == 3 }) }
  expect home.past.map(case => case.jar.delivered) == [9, 9, 9, 9, 9, 9]
  expect home.today.jar.delivered == 15
}

test "inspecting a torn net mends it, and inspecting anything else doesn't" (subject: Subject) {
  var home = mamanis(60, Luck { net_tears: true })
  home.inspect(subject)
  home.wake(2, solid_fog, Luck {})
  expect home.today.jar.delivered == if subject == :net { 15 } else { 9 }
}

test "the cellar fills night after night, and a search finds all of it" {
  var home = mamanis(34)
  home.wake(2, solid_fog, Luck {})
  home.inspect(:cellar)
  expect home.today.jar.found(:cellar) == 6 and home.today.jar.found(:net) is none
  expect home.trust() == 34
  expect home.judge(:accuse) == :caught
  expect home.today.jar.paid == 6 and home.books == Ledger(36, 30, 6, 0, 0)
  expect home.trust() == 40
}

test "without a search, the guilty pay only the fine" {
  var home = mamanis(4)
  _ = home.judge(:accuse)
  expect home.today.jar.paid == 3 and home.books.hidden == 3
}

test "the innocent pay with their drinking water, and next night are thirsty and aggrieved" {
  var home = mamanis(60, Luck { gap: 5 })
  expect home.judge(:accuse) == :wronged
  expect home.books == Ledger(13, 13, 0, 0, 0) and home.trust() == 36
  home.wake(2, solid_fog, Luck { is_talked_of: true })
  expect home.today.jar.rumor == :thirst
  expect home.today.truth.delivery.books == Ledger(18, 9, 5, 0, 4)
  home.wake(3, solid_fog, Luck {})
  expect home.today.truth.hardship is none
}

test "being asked earns a little trust, and a search for nothing loses more" {
  var home = mamanis(60, Luck { spill: 2 })
  home.ask()
  expect home.trust() == 62 and home.today.jar.account == :blames(:spilled)
  home.inspect(:path)
  expect home.trust() == 62
  home.inspect(:cellar)
  expect home.trust() == 54
}

test "a look in the kitchen moves no trust, and isn't a search" {
  var home = mamanis(each(40, 60), Luck { spill: 2 })
  trust = home.trust()
  home.inspect(:kitchen)
  expect home.trust() == trust and not home.today.jar.was_searched()
  expect home.judge(:excuse) == if trust == 40 { :fooled } else { :believed }
}

test "mercy can bring hidden water back" {
  var home = mamanis(60, Luck { hardship: :fever })
  expect home.today.jar.rumor is none
  expect home.judge(:excuse) == :merciful
  expect home.make_amends() == 3 and home.books == Ledger(18, 12, 6, 0, 0)
}

test "a household that's still unsure keeps its cellar" {
  var home = mamanis(59, Luck { hardship: :fever })
  _ = home.judge(:excuse)
  expect home.make_amends() == 0 and home.books.hidden == 3
}

test "trust slips back toward where it began" {
  var home = mamanis(50)
  home.shift_trust(30)
  home.fade_trust()
  expect home.trust() == 77
  home.shift_trust(-67)
  home.fade_trust()
  expect home.trust() == 14
}
