import ../rules/luck
import ../rules/rivals
import ../rules/season { Move }
import ../rules/staging { thief_and_double }
import ../words/news

test "a morning from the chronicle has that night's sky, and the cellars as they were at dawn" {
  deal = luck.deal(7)
  chronicle = rivals.always(:excuse, deal)
  expect of_truth(chronicle, 2).sky == deal.nights[1].sky

  // The Quispes hid 3 cups on each of the first two nights, and the Choques 2.
  expect of_truth(chronicle, 1).plots.map(plot => plot.cellar) == [3, 0, 0, 0, 2, 0]
  expect of_truth(chronicle, 2).plots.map(plot => plot.cellar) == [6, 0, 0, 0, 4, 0]
}

test "a thief and an honest double give the same pictures and the same news" {
  var (thief, double) = thief_and_double()
  moves: List<Move> = [:ask(:mamani), :inspect(:mamani, :net), :judge(:mamani, :accuse)]
  for move in moves {
    expect thief.play(move) and double.play(move)
    expect of_morning(thief) == of_morning(double) and of_night(thief) == of_night(double)
    expect news.of_morning(thief) == news.of_morning(double)
  }
}

test "the night's tank is the same if another tab has sent water since" {
  var (season, _) = thief_and_double()
  before = of_night(season).tank_level
  expect season.play(:send_water(:mamani)) and of_night(season).tank_level == before
}
