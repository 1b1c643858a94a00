import ./luck { Luck }
import ./staging { staged, two_short_jars }
import ./weather { season_length }

fn finish(take start: Season) -> Chronicle {
  var season = start
  while season.play(:end_day) {}
  Chronicle.of(season) else panic("a jar is waiting for its verdict")
}

test "there's no chronicle before the rains" { expect Chronicle.of(two_short_jars()) is none }

test "the chronicle has each shortfall, its outcome and the season's totals" {
  lucks = [Luck { gap: 3 }, Luck {}, Luck { hardship: :fever }, Luck {}, Luck {}, Luck { spill: 4 }]
  var season = staged([60, 60, 50, 60, 60, 80], lucks)
  _ = season.play(:judge(:araya, :excuse))
  _ = season.play(:judge(:mamani, :excuse))
  _ = season.play(:judge(:quispe, :excuse))
  chronicle = finish(season)

  expect chronicle.shortfalls().map(case => (case.jar.family, case.truth.delivery.causes()))
    == [(:quispe, [:dry]), (:mamani, [:need, :hidden]), (:araya, [:spilled])]
  expect Outcome.all.map(outcome => chronicle.count(outcome)) == [2, 1, 0, 0, 0, 0, 0]

  // 72 nets' worth of 18 cups, less the gap. Each household drank 3 a night, and the fever 3 more.
  expect chronicle.books == Ledger(1293, 1067, 219, 4, 3)
  expect chronicle.morning(1).map(case => case.jar.delivered) == [12, 15, 9, 15, 15, 11]
  expect chronicle.trust_history(:mamani) == [50] + List.filled(season_length, 59)
  expect chronicle.first_trust() == 61 and chronicle.last_trust() == 64
  expect chronicle.legacy() == :respected
}

expect legacy_for(100, 75) == :beloved and legacy_for(99, 90) == :respected
expect legacy_for(85, 49) == :feared and legacy_for(84, 60) == :kindly
expect legacy_for(84, 59) == :forgotten and legacy_for(0, 34) == :cursed
