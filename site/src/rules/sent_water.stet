// What comes of the water that the keeper sends. Like motive.stet, this goes by the household's own
// need, cellar and trust, and neighbors go by the truth.
import ./motive { Trust, broken_trust }
import ./water { Cups, Fate }

pub const cups_to_send = 3

// A household with this much in its cellar could have helped itself.
const hoard = 6

// The last two columns are the change in trust, for the household and for each of its neighbors.
pub table Reception | fate: Fate | own: Int | neighbors: Int {
  eased             | :used      | 15       | 4
  hoarder           | :used      | 5        | -6
  sent_back         | :delivered | 0        | -3
  cellared          | :hidden    | 0        | -6
}

// The README's fates, and no household holds the water against the keeper.
claim Reception.all.map(reception => reception.fate) == [:used, :used, :delivered, :hidden]
claim every reception: Reception { reception.own >= 0 }

// A household is in need if it has a hardship, or if that day's fine took its drinking water.
pub fn reception_of(is_in_need: Bool, cellar: Cups, trust: Trust) -> Reception {
  if is_in_need {
    return if cellar < hoard { :eased } else { :hoarder }
  }

  if trust >= broken_trust { :sent_back } else { :cellared }
}
