// Why a household holds water back. This file imports no weather, no dice and no other household,
// so need and trust are all that it can go by.
import ./water { Cups }

// The cups that a household needs today, beyond its usual drinking share.
pub type Need = Int where 0 <= it <= 4

// How fair a household believes the keeper to be.
pub type Trust = Int where 0 <= it <= 100

// With this much trust a household hides nothing, since it expects to be heard when it's in need.
pub const full_trust = 70

// Below this, a household hides water even when it needs none.
pub const broken_trust = 45

pub data HeldBack { drunk: Cups, hidden: Cups }

// A household first drinks what it needs, and then hides what it's afraid of needing.
pub fn hold_back(spare: Cups, need: Need, trust: Trust) -> HeldBack {
  claim result.drunk + result.hidden <= spare
  claim result.drunk == min(need, spare)
  claim if trust >= 70 { result.hidden == 0 }  // The README's figure, whatever full_trust is.
  claim if need == 0 and trust >= broken_trust { result.drunk + result.hidden == 0 }
  claim if spare > need and trust < broken_trust { result.hidden > 0 }
  claim if spare > need > 0 and trust < full_trust { result.hidden > 0 }

  drunk = min(need, spare)
  from_worry = if trust < full_trust { need } else { 0 }
  from_grievance = if trust < broken_trust { 2 + (broken_trust - trust) / 10 } else { 0 }
  HeldBack { drunk, hidden: min(from_worry + from_grievance, spare - drunk) }
}

// Earning a household's trust never costs the tank a cup, and nor does easing its need.
pub proof fn fairness_never_backfires(
  spare: Cups,
  need: Need,
  less: Need,
  trust: Trust,
  more: Trust,
) {
  require less <= need and more >= trust

  spec before = hold_back(spare, need, trust)
  spec after = hold_back(spare, less, more)
  claim after.drunk + after.hidden <= before.drunk + before.hidden
}

pub fn shifted(trust: Trust, change: Int) -> Trust { (trust + change).clamp(0, 100) }
