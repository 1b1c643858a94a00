// Where a village's nights come from. It's a port so that a test can deal the page two villages
// that look alike to the keeper all season, as no two real ones do.
import ./luck { Deal }

pub port Dealer {
  deal(village: Int) pure -> Deal
}

pub data Dice {}

pub Dice is Dealer {
  fn deal(self, village: Int) -> Deal { luck.deal(village) }
}
