import ./village { Family }

test "a saved diary gives back the season that was played" (
  village: VillageNumber,
  moves: List<Move>,
) {
  var diary = Diary { village }, season = Season(luck.deal(village))
  var played = 0
  for move in moves {
    diary.record(move)
    if season.play(move) { played += 1 }
  }

  expect diary.moves.size == played
  expect json.decode<Diary>(json.encode(diary)).replay() == season
}

// A list of random moves seldom gets past the first morning, so this ends each day by force.
test "a diary keeps every move of a whole season" (village: VillageNumber, morning: List<Move>) {
  var diary = Diary { village }, season = Season(luck.deal(village))
  verdicts = Family.all.map(family => Move.judge(family, :accuse))
  while not season.is_over {
    for move in morning[..min(morning.size, 6)] + verdicts + [Move.end_day] {
      diary.record(move)
      _ = season.play(move)
    }

    expect json.decode<Diary>(json.encode(diary)).replay() == season
  }
}
