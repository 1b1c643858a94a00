import random
import ./chronicle { Chronicle }
import ./dealer { Dice }
import ./delivery { Cause }
import ./inquiry { Subject }
import ./luck
import ./village { Family, family_count }
import ./weather { season_length }

with Dealer = Dice {}

test "a saved diary gives back the season that was played" (
  village: VillageNumber,
  moves: List<Move>,
) {
  var diary = Diary { village }, season = Season(luck.deal(village))
  var played = 0
  for move in moves {
    diary.record(move)
    if season.play(move) { played += 1 }
  }

  expect diary.moves.size == played
  expect json.decode<Diary>(json.encode(diary)).replay() == season
}

// A list of random moves seldom gets past the first morning, so this ends each day by force.
test "a diary keeps every move of a whole season" (village: VillageNumber, morning: List<Move>) {
  var diary = Diary { village }, season = Season(luck.deal(village))
  verdicts = Family.all.map(family => Move.judge(family, :accuse))
  while not season.is_over {
    for move in morning[..min(morning.size, 6)] + verdicts + [Move.end_day] {
      diary.record(move)
      _ = season.play(move)
    }

    expect json.decode<Diary>(json.encode(diary)).replay() == season
  }
}

// All that could be inspected when the checksum was taken.
const first_subjects: List<Subject> = [:gauge, :net, :path, :cellar]

// A save of a whole season, whose keeper tries things at random. Some of them aren't allowed.
fn erratic_diary(village: VillageNumber) -> Diary {
  var dice = random.new(village), moves = List<Move>()
  for _ in 0..season_length {
    for _ in 0..dice.below(12) {
      family = Family.all[dice.below(family_count)]
      subject = first_subjects[dice.below(4)]
      moves.push(if dice.below(3) == 0 { :ask(family) } else { :inspect(family, subject) })
    }

    // Keepers range from those who never accuse to those who always do.
    for family in Family.all {
      moves.push(:judge(family, if dice.below(4) < village % 5 { :accuse } else { :excuse }))
    }

    moves.push(:end_day)
  }

  Diary { village, moves }
}

// The cups, trust and harvest of a finished season, and what its keeper saw and did each morning.
fn figures_of(diary: Diary) -> List<Int> {
  season = diary.replay()
  chronicle = Chronicle.of(season) else panic("the season should be over")
  var figures: List<Int> = [season.daily_draw, season.tank.level, season.tank.harvest_percent()]
  for family in Family.all {
    figures.append(chronicle.trust_history(family))
    figures.push(chronicle.households[Int(family)].books.hidden)
    for case in chronicle.cases_of(family) {
      (jar, truth) = (case.jar, case.truth)
      figures.extend([jar.mark, jar.delivered, jar.paid, truth.cellar])
      figures.extend([Int(jar.cover), Int(jar.manner), jar.rumor.map(it => Int(it)) else -1])
      figures.push(match jar.account {
        none => 0
        some(:refuses) => 1
        some(:confesses) => 2
        some(:blames(alibi)) => 10 + Int(alibi)
        some(:pleads(hardship)) => 20 + Int(hardship)
      })

      for cause in Cause.all { figures.push(truth.delivery.lost_to(cause)) }
      for subject in first_subjects { figures.push(jar.found(subject) else -1) }
    }
  }

  figures
}

// The same keeper, who also looks into kitchens and sends water, before verdicts and after.
fn generous_diary(village: VillageNumber) -> Diary {
  var dice = random.new(village), moves = List<Move>()
  for move in erratic_diary(village).moves {
    family = Family.all[dice.below(family_count)]
    match dice.below(8) {
      0 => moves.push(:inspect(family, :kitchen))
      1 | 2 => moves.push(:send_water(family))
      else => {}
    }

    moves.push(move)
  }

  Diary { village, moves }
}

fn checksum_of(diary_of: fn(VillageNumber) -> Diary) -> Int {
  var sum = 0
  for village in 1..=9999 {
    for figure in figures_of(diary_of(village)) { sum = (sum * 131 + figure) % 1_000_000_007 }
  }

  sum
}

// A save has no version, so a change that fails this would rewrite people's seasons. Mend the
// change, and never the checksum.
test "in every village, a saved season replays as it always has" {
  set_time_limit(120s)
  expect checksum_of(erratic_diary) == 133_199_388
}

test "in every village, a saved season with water sent replays as it always has" {
  set_time_limit(120s)
  expect checksum_of(generous_diary) == 197_010_279
}
