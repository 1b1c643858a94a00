test "a saved diary gives back the season that was played" (
  village: VillageNumber,
  moves: List<Move>,
) {
  var diary = Diary { village }, season = Season(luck.deal(village))
  var played = 0
  for move in moves {
    diary.record(move)
    if season.play(move) { played += 1 }
  }

  expect diary.moves.size == played
  expect json.decode<Diary>(json.encode(diary)).replay() == season
}
