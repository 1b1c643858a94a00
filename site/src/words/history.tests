import ../rules/inquiry { truth_of }
import ../rules/judgment { Verdict }
import ../rules/luck { Hardship, Luck }

fn asked(luck: Luck, trust: Int, old_cellar: Int = 0) -> Case {
  var case =
    Case(:mamani, 1, :thick, none, old_cellar, truth_of(luck, trust, old_cellar: old_cellar))
  case.ask()
  case
}

test "the chronicle says how honest each answer was" {
  expect candor(asked(Luck { gap: 2 }, 60)) == "They told you the truth."
  expect candor(asked(Luck { gap: 2 }, 40)) == "They told you half the truth."
  expect candor(asked(Luck {}, 40)) == "They lied to you."
  expect candor(asked(Luck {}, 20)) == "They wouldn't say."
  expect candor(asked(Luck { hardship: :goat }, 60)) == "They owned up."
}

test "it says so when an accusation was true only of an earlier night" {
  expect consequence(asked(Luck { gap: 2 }, 60, old_cellar: 3), :caught).contains("earlier night")
  expect not consequence(asked(Luck {}, 40, old_cellar: 3), :caught).contains("earlier night")
}

fn line_of(take start: Case, verdict: Verdict) -> (Text, Outcome) {
  var case = start
  case.judge(verdict)
  outcome = case.outcome() else panic("the jar has been judged")
  (what_it_was(case, outcome), outcome)
}

test "the register adds the cellar only where an accusation was true of older water alone" {
  expect line_of(asked(Luck { gap: 3, spill: 2 }, 60, old_cellar: 9), :accuse)
    == ("3 to a dry gap, 2 spilled; 9 in the cellar from before", :caught)
  expect line_of(asked(Luck { hardship: :goat }, 80, old_cellar: 1), :accuse)
    == ("2 for a sick goat; 1 in the cellar from before", :harsh)
  expect line_of(asked(Luck { gap: 3 }, 60, old_cellar: 9), :excuse)
    == ("3 to a dry gap", :believed)
  expect line_of(asked(Luck { gap: 3 }, 60), :accuse) == ("3 to a dry gap", :wronged)
  expect line_of(asked(Luck {}, 40, old_cellar: 9), :accuse) == ("2 hidden", :caught)
}

expect loss(asked(Luck { hardship: :fever }, 80), :need) == "3 for a fever"

test "the chronicle names each hardship, and what each verdict made of a shortfall" {
  expect Hardship.all.map(hardship => loss(asked(Luck { hardship }, 80), :need))
    == ["3 for a fever", "2 for guests", "3 for a newborn", "2 for a sick goat", "2 for thirst"]
  expect Outcome.all.map(outcome => consequence(asked(Luck {}, 40), outcome)) == [
    "They were glad to be believed.",
    "They were grateful, though the neighbors muttered.",
    "The neighbors knew, and thought less of you.",
    "You saw the water and let them keep it, and the neighbors resented that.",
    "Even they admitted that it was fair.",
    "They were in need, and it rankled.",
    "They paid with their drinking water, and the neighbors saw.",
  ]
}

test "a morning's page says so when one cellar held water, or none did" {
  expect cellars_at_dawn([asked(Luck {}, 60, old_cellar: 1)])
    == "In the cellars at dawn: the Mamanis' 1 cup."
  expect cellars_at_dawn([]) == "Every cellar was empty at dawn."
}
