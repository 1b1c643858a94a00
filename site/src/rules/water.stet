// How water is counted. A cup is never split, so the books balance exactly.

pub type Cups = Int where it >= 0

// What a household can do with water that the keeper sends it.
pub type Fate = used | delivered | hidden

// What became of the water that one household or many collected or were sent, in a night or a
// season.
pub type Ledger {
  pub readonly collected: Cups = 0,
  pub readonly sent: Cups = 0,
  pub readonly delivered: Cups = 0,
  pub readonly used: Cups = 0,
  pub readonly spilled: Cups = 0,
  pub readonly hidden: Cups = 0,
}
  // Every cup collected or sent is delivered, used, spilled or hidden.
  claim @collected + @sent == @delivered + @used + @spilled + @hidden

pub const empty_ledger = Ledger {}

pub fn Ledger.new(
  collected: Cups,
  delivered: Cups,
  used: Cups,
  spilled: Cups,
  hidden: Cups,
) -> Ledger {
  proved require collected == delivered + used + spilled + hidden

  Ledger { collected, delivered, used, spilled, hidden }
}

pub fn Ledger.plus(self, other: Ledger) -> Ledger {
  claim result.delivered == @delivered + other.delivered and result.used == @used + other.used
  claim result.spilled == @spilled + other.spilled and result.hidden == @hidden + other.hidden
  claim result.sent == @sent + other.sent

  Ledger {
    collected: @collected + other.collected,
    sent: @sent + other.sent,
    delivered: @delivered + other.delivered,
    used: @used + other.used,
    spilled: @spilled + other.spilled,
    hidden: @hidden + other.hidden,
  }
}

// Moves water that a household had kept into the common tank.
pub fn Ledger.hand_over(edit self, from_cellar: Cups, from_kitchen: Cups) {
  proved require from_cellar <= @hidden and from_kitchen <= @used
  claim @delivered == old @delivered + from_cellar + from_kitchen
  claim @hidden == old @hidden - from_cellar
  claim @collected == old @collected and @sent == old @sent and @spilled == old @spilled

  @hidden -= from_cellar
  @used -= from_kitchen
  @delivered += from_cellar + from_kitchen
}

pub fn Ledger.take_in(edit self, cups: Cups, fate: Fate) {
  @sent += cups
  match fate {
    :used => @used += cups
    :delivered => @delivered += cups
    :hidden => @hidden += cups
  }
}

pub fn total(ledgers: [Ledger]) -> Ledger {
  claim result.collected == ledgers.sum(ledger => ledger.collected)
  claim result.sent == ledgers.sum(ledger => ledger.sent)
  claim result.delivered == ledgers.sum(ledger => ledger.delivered)
  claim result.used == ledgers.sum(ledger => ledger.used)
  claim result.spilled == ledgers.sum(ledger => ledger.spilled)
  claim result.hidden == ledgers.sum(ledger => ledger.hidden)

  Ledger {
    collected: ledgers.sum(ledger => ledger.collected),
    sent: ledgers.sum(ledger => ledger.sent),
    delivered: ledgers.sum(ledger => ledger.delivered),
    used: ledgers.sum(ledger => ledger.used),
    spilled: ledgers.sum(ledger => ledger.spilled),
    hidden: ledgers.sum(ledger => ledger.hidden),
  }
}
