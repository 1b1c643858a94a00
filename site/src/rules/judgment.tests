import ./inquiry { truth_of }
import ./luck { Luck }

fn outcomes(truth: Truth) -> List<Outcome> {
  Verdict.all.map(verdict => outcome_of(verdict, truth))
}

expect outcomes(truth_of(Luck { gap: 3 }, 50)) == [:believed, :wronged]
expect outcomes(truth_of(Luck { hardship: :fever }, 80)) == [:believed, :wronged]
expect outcomes(truth_of(Luck { hardship: :fever }, 50)) == [:merciful, :harsh]
expect outcomes(truth_of(Luck {}, 40)) == [:fooled, :caught]

test "water hidden on an earlier night makes an accusation true, but doesn't spoil an excuse" {
  expect outcomes(truth_of(Luck { gap: 3 }, 50, old_cellar: 4)) == [:believed, :caught]
}
