// What really happens to one household's water between the fog and the tank.
import ./luck { Luck }
import ./motive { Need, Trust, hold_back }
import ./water { Cups, Ledger }
import ./weather { Catch }

// Every household may keep this much of its catch to drink.
pub const drinking_share = 3

// Even the driest gap leaves this much fog.
const least_fog = 4

pub type Cause = dry | torn | spilled | need | hidden

pub type Delivery {
  // What the jar would hold if nothing had gone wrong. The keeper chalks it on the side.
  pub readonly mark: Cups,
  pub readonly lost_to_gap: Cups,
  pub readonly lost_to_tear: Cups,
  pub readonly books: Ledger,
}
  claim @books.used >= drinking_share and @books.sent == 0
  // The five causes add up to exactly what's missing from the jar.
  claim @mark - @books.delivered
    == @lost_to_gap
      + @lost_to_tear
      + @books.spilled
      + (@books.used - drinking_share)
      + @books.hidden

pub fn Delivery.new(seen: Catch, luck: Luck, is_torn: Bool, need: Need, trust: Trust) -> Delivery {
  spec held = hold_back(result.books.collected - drinking_share, need, trust)
  claim result.books.used == drinking_share + held.drunk and result.books.hidden == held.hidden
  claim result.mark == seen - drinking_share
  claim result.books.collected == seen - result.lost_to_gap - result.lost_to_tear
  claim (result.lost_to_tear > 0) == is_torn
  claim (result.lost_to_gap > 0) == (luck.gap > 0 and seen > least_fog)
  claim result.books.spilled <= luck.spill

  fog = max(seen - luck.gap, least_fog)
  lost_to_tear = if is_torn { fog / 3 } else { 0 }
  collected = fog - lost_to_tear
  kept = hold_back(collected - drinking_share, need, trust)
  used = drinking_share + kept.drunk
  carried = collected - used - kept.hidden
  spilled = min(luck.spill, carried)
  Delivery {
    mark: seen - drinking_share,
    lost_to_gap: seen - fog,
    lost_to_tear,
    books: Ledger(collected, carried - spilled, used, spilled, kept.hidden),
  }
}

pub fn Delivery.lost_to(self, cause: Cause) -> Cups {
  match cause {
    :dry => @lost_to_gap
    :torn => @lost_to_tear
    :spilled => @books.spilled
    :need => @books.used - drinking_share
    :hidden => @books.hidden
  }
}

// Everything that cost the jar a cup, with the costliest first.
pub fn Delivery.causes(self) -> List<Cause> {
  claim every cause: Cause { result.has(cause) == (@lost_to(cause) > 0) }
  claim result.sum(cause => @lost_to(cause)) == @mark - @books.delivered

  costly = Cause.all.filter(cause => @lost_to(cause) > 0)
  prove costly.sum(cause => @lost_to(cause)) == Cause.all.sum(cause => @lost_to(cause))
  costly.sorted_by(cause => -@lost_to(cause))
}
