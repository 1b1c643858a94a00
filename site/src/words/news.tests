import ../rules/luck { Luck }
import ../rules/staging { staged }

test "the news has what's talked of, and keeps quiet about the rest" {
  lucks = [Luck { hardship: :goat, is_talked_of: true }, Luck { hardship: :fever }]
    + List.filled(4, Luck {})
  expect of_morning(staged(List.filled(6, 60), lucks))[1..] == ["The Quispes have a sick goat."]
}

test "the news tells who has grown open or secretive, and of water that came back" {
  lucks = [Luck {}, Luck {}, Luck { hardship: :fever }, Luck {}, Luck {}, Luck { gap: 2 }]
  var season = staged([60, 70, 65, 65, 50, 50], lucks)
  _ = season.play(:judge(:mamani, :excuse))
  _ = season.play(:judge(:araya, :accuse))
  _ = season.play(:end_day)
  expect of_morning(season) == [
    "Someone left 3 cups by the tank in the dark.",
    "The Mamanis have thrown their door open.",
    "The Choques have drawn their shutters.",
    "The Arayas have put up a fence.",
  ]
}

test "the news tells of a dry tank" {
  var season = staged(List.filled(6, 0), List.filled(6, Luck {}))
  for _ in 0..2 {
    expect of_morning(season).all(line => not line.contains("ran dry"))
    for family in Family.all { _ = season.play(:judge(family, :excuse)) }
    _ = season.play(:end_day)
  }

  expect of_morning(season) == ["The tank ran dry last evening, and the beans went 16 cups short."]
}
