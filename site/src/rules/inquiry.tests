import ./luck { Luck }

pub fn truth_of(luck: Luck, trust: Trust, is_torn: Bool = false, old_cellar: Cups = 0) -> Truth {
  delivery = Delivery(18, luck, is_torn, luck.hardship?.cups else 0, trust)
  Truth {
    delivery,
    hardship: luck.hardship,
    alibi: luck.alibi,
    trust,
    cellar: old_cellar + delivery.books.hidden,
  }
}

test "a family's manner follows its trust, behind its own front" {
  expect [31, 32, 52, 70].map(trust => manner_of(:mamani, trust))
    == [:secretive, :wary, :civil, :open]
  expect manner_of(:quispe, 60) == :wary and manner_of(:rojas, 60) == :open
}

test "an honest household says what happened" {
  expect account_of(:mamani, truth_of(Luck { spill: 2 }, 50)) == :blames(:spilled)
  expect account_of(:mamani, truth_of(Luck {}, 50, is_torn: true)) == :blames(:torn)
  expect account_of(:mamani, truth_of(Luck { hardship: :fever }, 80)) == :pleads(:fever)
}

test "a household with water to hide confesses, tells half, lies or refuses as its trust falls" {
  expect account_of(:mamani, truth_of(Luck { hardship: :fever }, 58)) == :confesses
  expect account_of(:mamani, truth_of(Luck { hardship: :fever }, 57)) == :pleads(:fever)
  expect account_of(:mamani, truth_of(Luck { gap: 2, alibi: :torn }, 40)) == :blames(:dry)
  expect account_of(:mamani, truth_of(Luck { alibi: :torn }, 40)) == :blames(:torn)
  expect account_of(:mamani, truth_of(Luck { alibi: :torn }, 37)) == :refuses
}

test "a gruff household may refuse to answer though it has hidden nothing" {
  truth = truth_of(Luck { spill: 2 }, 46)
  expect truth.cellar == 0 and account_of(:quispe, truth) == :refuses
}

test "each inspection finds its own thing" {
  truth = truth_of(Luck { gap: 3, spill: 1 }, 44, is_torn: true, old_cellar: 6)
  expect Subject.all.map(subject => inspect(truth, subject).cups) == [3, 5, 1, 8, 0]
}

test "only the kitchen shows a hardship" {
  truth = truth_of(Luck { hardship: :guests }, 50)
  expect Subject.all.map(subject => inspect(truth, subject).hardship)
    == [none, none, none, none, :guests]
  expect inspect(truth, :kitchen).cups == 2
}

test "a plea is true only if the hardship really cost the jar a cup" {
  expect is_true(:pleads(:fever), truth_of(Luck { hardship: :fever }, 80))
  expect not is_true(:pleads(:goat), truth_of(Luck { hardship: :fever }, 80))
  nothing_to_spare = truth_of(Luck { gap: 14, hardship: :fever }, 80, is_torn: true)
  expect not is_true(:pleads(:fever), nothing_to_spare)
}
