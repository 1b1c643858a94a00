// The common tank, which waters the bean terraces every evening.
import ./water { Cups }

// What's left from the rains.
pub const opening_level = 30

pub type Tank {
  pub readonly level: Cups = opening_level,
  pub readonly received: Cups = 0,
  pub readonly sent: Cups = 0,
  pub readonly drawn: Cups = 0,
  // The cups that the terraces needed when the tank had none to give.
  pub readonly missed: Cups = 0,
}
  claim opening_level + @received == @sent + @drawn + @level

pub fn Tank.new() -> Tank { Tank {} }

pub fn Tank.pour(edit self, cups: Cups) {
  @level += cups
  @received += cups
}

pub fn Tank.send(edit self, cups: Cups) {
  proved require cups <= @level

  @level -= cups
  @sent += cups
}

// Returns the cups that were wanted and weren't there.
pub fn Tank.draw(edit self, wanted: Cups) -> Cups {
  claim result == max(0, wanted - old @level) and @drawn == old @drawn + wanted - result

  cups = min(wanted, @level)
  @level -= cups
  @drawn += cups
  @missed += wanted - cups
  wanted - cups
}

// Every cup that the terraces go without costs one part in a hundred of the harvest.
pub fn Tank.harvest_percent(self) -> Int { max(0, 100 - @missed) }
