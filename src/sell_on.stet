// The share of a sale's gain that the club owes to the player's previous club.
part of player

fn Player.sell_on_due(self, price: Pounds) -> Int {
  claim result == @share_owed(price)

  gain = price - (@fee else return 0)
  if gain > 0 { (gain * @sell_on_percent).ceil_div(100) } else { 0 }
}

// What's left of a sale's price once the share is paid.
pub fn Player.kept_from(self, price: Pounds) -> Int {
  claim result == price - @share_owed(price)

  price - @sell_on_due(price)
}

// The lowest price that leaves the club `wanted`, or none if no price that can be entered does.
pub fn Player.lowest_price_to_keep(self, wanted: Pounds) -> Pounds? {
  claim every price: Pounds {
    (result is some(lowest) and price >= lowest) == (price - @share_owed(price) >= wanted)
  }

  fee = @fee else return wanted
  if wanted <= fee { return wanted }
  if @sell_on_percent == 100 { return none }
  Pounds.of(fee + ((wanted - fee) * 100).ceil_div(100 - @sell_on_percent))
}

// The rule for what a sale at this price owes, for claims to use.
pub spec fn Player.share_owed(self, price: Pounds) -> Int {
  opaque

  claim 0 <= result <= price

  if @fee is some(fee) { (max(price - fee, 0) * @sell_on_percent).ceil_div(100) } else { 0 }
}

// Rule 12: the share counts in full in the season of the sale, and in no other.
pub proof fn sell_on_counts_once(player: Player, season: Int) {
  claim player.exact_cost(season, :sell_on_paid)
    == if player.sale is some(sale) and season_of(sale.month) == season {
      player.share_owed(sale.price)
    } else {
      0
    }
}

// The harm: the previous club pays us, or takes some of what only earns the fee back.
pub proof fn sell_on_comes_out_of_the_gain(player: Player, price: Pounds) {
  claim 0 <= player.share_owed(price) <= max(price - (player.fee else price), 0)
}

// The harm: rounding the share up makes a higher price worth less to the club.
pub proof fn a_higher_price_never_leaves_less(player: Player, low: Pounds, high: Pounds) {
  require low <= high
  claim low - player.share_owed(low) <= high - player.share_owed(high)
}

// Rule 12: without his share he'd owe nothing on a sale, and cost the same on every other line.
pub proof fn sell_on_changes_no_other_cost(player: Player, season: Int, line: Line) {
  spec without = Player { ..player, sell_on_percent: 0 }
  claim without.exact_cost(season, line)
    == if line is :sell_on_paid { 0 } else { player.exact_cost(season, line) }
}
