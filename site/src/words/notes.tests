import ../rules/inquiry { Subject }

test said {
  :blames(:dry)     => "They blamed a dry night."
  :blames(:torn)    => "They blamed a torn net."
  :blames(:spilled) => "They blamed a spill."
  :pleads(:guests)  => "They said they'd needed more for guests."
  :confesses        => "They owned up to hiding water."
  :refuses          => "They wouldn't say what happened."
}

test "a note says whether each thing was found, and how much of it" {
  expect Subject.all.map(subject => found(Finding { subject, cups: 0 })) == [
    "The fog came in full.",
    "The net was whole.",
    "The path was dry.",
    "The cellar was empty.",
    "The kitchen showed no hardship.",
  ]
  expect Subject.all[..4].map(subject => found(Finding { subject, cups: 1 })) == [
    "A dry gap cost 1 cup.",
    "A tear lost 1 cup, and you mended it.",
    "A spill lost 1 cup.",
    "The cellar held 1 cup.",
  ]
  expect found(Finding { subject: :kitchen, cups: 0, hardship: :goat })
    == "The kitchen showed 0 cups extra for a sick goat."
}
