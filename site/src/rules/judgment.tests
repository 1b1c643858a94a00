import ./inquiry { truth_of }
import ./luck { Luck }

fn outcomes(truth: Truth, was_searched: Bool = false) -> List<Outcome> {
  Verdict.all.map(verdict => outcome_of(verdict, truth, was_searched))
}

expect outcomes(truth_of(Luck { gap: 3 }, 50)) == [:believed, :wronged]
expect outcomes(truth_of(Luck { hardship: :fever }, 80)) == [:believed, :wronged]
expect outcomes(truth_of(Luck { hardship: :fever }, 50)) == [:merciful, :harsh]
expect outcomes(truth_of(Luck {}, 40)) == [:fooled, :caught]

test "water hidden on an earlier night makes an accusation true, but doesn't spoil an excuse" {
  expect outcomes(truth_of(Luck { gap: 3 }, 50, old_cellar: 4)) == [:believed, :caught]
}

test "a search changes only what would have fooled the keeper" {
  expect outcomes(truth_of(Luck {}, 40), was_searched: true) == [:pardoned, :caught]
  expect outcomes(truth_of(Luck { hardship: :fever }, 50), was_searched: true)
    == [:merciful, :harsh]
  expect outcomes(truth_of(Luck { gap: 3 }, 50, old_cellar: 4), was_searched: true)
    == [:believed, :caught]
}
