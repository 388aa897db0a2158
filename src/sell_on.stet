// The share of a sale's gain that the club owes to the player's previous club.
part of player

fn Player.sell_on_due(self, price: Pounds) -> Int {
  claim result == @share_owed(price)

  gain = price - (@fee else return 0)
  if gain > 0 { (gain * @sell_on_percent).ceil_div(100) } else { 0 }
}

// What's left of a sale's price once the share is paid.
pub fn Player.kept_from(self, price: Pounds) -> Int {
  claim result == price - @share_owed(price)

  price - @sell_on_due(price)
}

// The lowest price that leaves the club `wanted`, or none if no price that can be entered does.
pub fn Player.lowest_price_to_keep(self, wanted: Pounds) -> Pounds? {
  claim every price: Pounds {
    (result is some(lowest) and price >= lowest) == (price - @share_owed(price) >= wanted)
  }

  fee = @fee else return wanted
  if wanted <= fee { return wanted }
  if @sell_on_percent == 100 { return none }
  Pounds.of(fee + ((wanted - fee) * 100).ceil_div(100 - @sell_on_percent))
}

// The rule for what a sale at this price owes, for claims to use.
pub spec fn Player.share_owed(self, price: Pounds) -> Int {
  opaque

  claim 0 <= result <= price

  if @fee is some(fee) { (max(price - fee, 0) * @sell_on_percent).ceil_div(100) } else { 0 }
}
