// What a verdict turns out to have been, and what the village makes of it. Neighbors know each
// other's business, so they go by the truth and not by what the keeper could see.
import ./inquiry { Truth }

pub type Verdict = excuse | accuse

// The columns are the change in trust, for the household and for each of its neighbors.
pub table Outcome | own: Int | neighbors: Int {
  believed        | 5        | 1
  merciful        | 10       | -2
  fooled          | -4       | -6
  pardoned        | -4       | -6
  caught          | 6        | 4
  harsh           | -10      | -1
  wronged         | -24      | -8
}

// No verdict costs more trust than wronging the innocent.
claim every outcome: Outcome {
  outcome.own >= Outcome.wronged.own and outcome.neighbors >= Outcome.wronged.neighbors
}

// A knowing pardon moves trust exactly as being fooled does.
claim Outcome.pardoned.own == Outcome.fooled.own
  and Outcome.pardoned.neighbors == Outcome.fooled.neighbors

// `was_searched` is whether the keeper searched that cellar on that same morning.
pub fn outcome_of(verdict: Verdict, truth: Truth, was_searched: Bool) -> Outcome {
  spec has_hidden = truth.delivery.books.hidden > 0
  claim (result == :believed) == (verdict == :excuse and not has_hidden)
  claim (result is :merciful | :fooled | :pardoned) == (verdict == :excuse and has_hidden)
  claim (result == :wronged) == (verdict == :accuse and truth.cellar == 0)
  claim if result is :merciful | :harsh { truth.hardship is not none }
  claim if result is :fooled | :pardoned | :caught { truth.hardship is none }
  claim if result is :fooled | :pardoned { (result == :pardoned) == was_searched }

  // Accusing the innocent never wins anyone's trust, and believing them never loses it.
  claim if verdict == :accuse and truth.cellar == 0 { result.own < 0 and result.neighbors < 0 }
  claim if verdict == :excuse and truth.delivery.books.hidden == 0 {
    result.own > 0 and result.neighbors > 0
  }

  // The handbook's word on the guilty: spare the needy, and catch the rest.
  claim if verdict == :excuse and has_hidden {
    if truth.hardship is none { result.own < 0 } else { result.own > 0 }
  }

  claim if verdict == :accuse and truth.cellar > 0 {
    if truth.hardship is none { result.own > 0 } else { result.own < 0 }
  }

  // An excuse is only for this morning's jar, but an accusation is true if anything lies hidden.
  is_guilty = if verdict == :excuse { truth.delivery.books.hidden > 0 } else { truth.cellar > 0 }
  weigh(verdict, is_guilty, truth.hardship is not none, was_searched)
}

table weigh(verdict: Verdict, is_guilty: Bool, has_hardship: Bool, was_searched: Bool) -> Outcome {
  :excuse | false | _     | _     => :believed
  :excuse | true  | true  | _     => :merciful
  :excuse | true  | false | false => :fooled
  :excuse | true  | false | true  => :pardoned
  :accuse | false | _     | _     => :wronged
  :accuse | true  | true  | _     => :harsh
  :accuse | true  | false | _     => :caught
}
