// The share of a sale's gain that the club owes to the player's previous club.
part of player

fn Player.sell_on_due(self, price: Pounds) -> Int {
  claim result == @share_owed(price)

  gain = price - (@fee else return 0)
  if gain > 0 { (gain * @sell_on_percent).ceil_div(100) } else { 0 }
}

// The rule for what a sale at this price owes, for claims to use.
pub spec fn Player.share_owed(self, price: Pounds) -> Int {
  if @fee is some(fee) { (max(price - fee, 0) * @sell_on_percent).ceil_div(100) } else { 0 }
}
