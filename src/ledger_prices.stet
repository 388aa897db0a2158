// What a sale's price does to a package, for claims to use.
part of ledger

// The same moves, with this player sold at another price.
pub spec fn repriced(moves: [Move], id: Text, price: Pounds) -> [Move] {
  moves.map(move => with_price(move, id, price))
}

spec fn with_price(move: Move, id: Text, price: Pounds) -> Move {
  if move is :sell(sale) and sale.player == id {
    Move.sell(Selling { ..sale, price })
  } else {
    move
  }
}

// Whether these moves can be made, and fit.
pub spec fn Ledger.has_room_for(self, moves: [Move], scenario: Scenario) -> Bool {
  @after(moves) is some(after) and fits(self, after, scenario)
}

// What `fits` would be if each pound that the club keeps of this sale's price were a pound of
// headroom in the periods that have its season, and changed nothing else.
pub spec fn fits_with_extra_kept(
  before: Ledger,
  after: Ledger,
  scenario: Scenario,
  sale: Selling,
  sold: Player,
  price: Pounds,
) -> Bool {
  every period in after.cap.current_season..last_season + after.cap.period_seasons {
    if affects(before, after, period) {
      after.is_forecast(period, scenario)
        and after.headroom(period, scenario)
            + extra_kept(sale, sold, price, period + 1 - after.cap.period_seasons, period + 1)
          >= 0
    }
  }
}

// How much more the club would keep in the seasons `from..to` if it sold at `price` instead, once
// the sell-on share is paid.
pub spec fn extra_kept(sale: Selling, sold: Player, price: Pounds, from: Int, to: Int) -> Int {
  more_owed = sold.share_owed(price) - sold.share_owed(sale.price)
  if from <= season_of(sale.month) < to { price - sale.price - more_owed } else { 0 }
}

pub proof fn a_pound_kept_is_a_pound_of_headroom(
  before: Ledger,
  after: Ledger,
  moves: [Move],
  sale: Selling,
  sold: Player,
  price: Pounds,
  scenario: Scenario,
) {
  require identical(before.after(moves), some(after)),
    moves.has(:sell(sale)),
    after.squad.get(sale.player) == sold
  claim before.has_room_for(repriced(moves, sale.player, price), scenario)
    == fits_with_extra_kept(before, after, scenario, sale, sold, price)

  price_changes_one_record(before, moves, sale.player, price)
  no_move_is_lost(before, moves)
  sales_add_up(before, moves, season_of(sale.month))
  if before.after(repriced(moves, sale.player, price)) is some(other) {
    prove sold.sale == Sale { month: sale.month, price: sale.price }
    price_changes_the_totals(after, other, sale, sold, price)

    // The sale's season changes at any price, so the same periods are affected.
    prove total(after.squad, season_of(sale.month), :players_sold)
      > total(before.squad, season_of(sale.month), :players_sold)
    extra_kept_adds_to_headroom(before, after, other, sale, sold, price, scenario)
  }
}

// `other` is `after` with the sale at `price`. The sale affects its periods at any price.
proof fn extra_kept_adds_to_headroom(
  before: Ledger,
  after: Ledger,
  other: Ledger,
  sale: Selling,
  sold: Player,
  price: Pounds,
  scenario: Scenario,
) {
  require other.cap == after.cap,
    identical(other.forecasts, after.forecasts),
    differ_by_proceeds_and_share(after, other, sale, sold, price),
    total(after.squad, season_of(sale.month), :players_sold)
      > total(before.squad, season_of(sale.month), :players_sold)
  claim fits(before, other, scenario)
    == fits_with_extra_kept(before, after, scenario, sale, sold, price)

  prove every period in first_season..last_season + 10 {
    affects(before, other, period) == affects(before, after, period)
      and other.is_forecast(period, scenario) == after.is_forecast(period, scenario)
  }

  prove every period in first_season..last_season + 10 {
    if after.is_forecast(period, scenario) {
      other.headroom(period, scenario)
        == after.headroom(period, scenario)
          + extra_kept(sale, sold, price, period + 1 - after.cap.period_seasons, period + 1)
    }
  } by {
    extra_kept_comes_off_losses(
      after,
      other,
      sale,
      sold,
      price,
      scenario,
      period + 1 - after.cap.period_seasons,
      period + 1,
    )
  }
}

proof fn extra_kept_comes_off_losses(
  after: Ledger,
  other: Ledger,
  sale: Selling,
  sold: Player,
  price: Pounds,
  scenario: Scenario,
  from: Int,
  to: Int,
) {
  require other.cap == after.cap,
    identical(other.forecasts, after.forecasts),
    differ_by_proceeds_and_share(after, other, sale, sold, price),
    every season in from..to { after.has_forecast(season, scenario) }
  decreases to - from
  claim other.losses(from, to, scenario)
    == after.losses(from, to, scenario) - extra_kept(sale, sold, price, from, to)

  if from < to {
    extra_kept_comes_off_losses(after, other, sale, sold, price, scenario, from, to - 1)
    prove other.loss(to - 1, scenario)
      == after.loss(to - 1, scenario) - extra_kept(sale, sold, price, to - 1, to)
  }
}

// Whether `other` has the totals of `after`, but for what selling at `price` does to the proceeds
// and the sell-on share in the sale's season.
spec fn differ_by_proceeds_and_share(
  after: Ledger,
  other: Ledger,
  sale: Selling,
  sold: Player,
  price: Pounds,
) -> Bool {
  every season: Int, line: Line {
    total(other.squad, season, line)
      == total(after.squad, season, line)
        + if season == season_of(sale.month) {
          sold.price_effect(sale.price, price, line)
        } else {
          0
        }
  }
}

proof fn price_changes_the_totals(
  after: Ledger,
  other: Ledger,
  sale: Selling,
  sold: Player,
  price: Pounds,
) {
  spec agreed = Sale { month: sale.month, price: sale.price }
  spec resold = sold.sold_for(price)

  require after.squad.get(sale.player) == sold,
    sold.sale == agreed,
    other.squad == after.squad.with_entry(sale.player, resold)

  claim differ_by_proceeds_and_share(after, other, sale, sold, price)

  // Only his own costs differ,
  prove every season: Int, line: Line {
    total(other.squad, season, line) - total(after.squad, season, line)
      == resold.exact_cost(season, line) - sold.exact_cost(season, line)
  } by {
    same_players_cost_the_same(
      other.squad,
      after.squad.with_entry(sale.player, resold),
      season,
      line,
    )
    total_with_player(after.squad, sale.player, resold, season, line)
  }

  // and of those, only the proceeds and the share.
  player.price_changes_only_proceeds_and_share(sold, agreed, price)
}

// The moves can be made at any price, and only the price in that player's record differs.
proof fn price_changes_one_record(before: Ledger, moves: [Move], id: Text, price: Pounds) {
  claim if before.after(moves) is some(after) {
    before.after(repriced(moves, id, price)) is some(other)
      and differ_by_price(after, other, id, price, moves.any(move => is_sale_of(move, id)))
  }

  if moves.last() is some(last) {
    earlier = moves[..moves.size - 1]
    price_changes_one_record(before, earlier, id, price)
    prove repriced(moves, id, price)[..moves.size - 1] == repriced(earlier, id, price)
    prove moves.any(move => is_sale_of(move, id))
      == (earlier.any(move => is_sale_of(move, id)) or is_sale_of(last, id))
    if before.after(earlier) is some(so_far)
        and before.after(repriced(earlier, id, price)) is some(other) {
      price_changes_one_move(
        so_far,
        other,
        last,
        id,
        price,
        earlier.any(move => is_sale_of(move, id)),
      )
    }
  }
}

proof fn price_changes_one_move(
  a: Ledger,
  b: Ledger,
  move: Move,
  id: Text,
  price: Pounds,
  is_sold: Bool,
) {
  require differ_by_price(a, b, id, price, is_sold)
  claim if a.after_move(move) is some(after) {
    b.after_move(with_price(move, id, price)) is some(other)
      and differ_by_price(after, other, id, price, is_sold or is_sale_of(move, id))
  }

  if a.squad.get(id) is some(was) and player_of(move) == id {
    price_changes_one_player(was, move, price)
  }
}

proof fn price_changes_one_player(was: Player, move: Move, price: Pounds) {
  claim if player_after(was, move) is some(now) {
    player_after(was.sold_for(price), with_price(move, player_of(move), price))
        == now.sold_for(price)
      and (now.sale is not none) == (was.sale is not none or move is :sell(_))
  } by {
    cases move
  }
}

spec fn is_sale_of(move: Move, id: Text) -> Bool { move is :sell(sale) and sale.player == id }

spec fn differ_by_price(a: Ledger, b: Ledger, id: Text, price: Pounds, is_sold: Bool) -> Bool {
  a.cap == b.cap
    and a.squad.size() == b.squad.size()
    and every other: Text { other == id or a.squad.get(other) == b.squad.get(other) }
    and if is_sold {
      a.squad.get(id) is some(sold)
        and sold.sale is not none
        and b.squad.get(id) == sold.sold_for(price)
    } else {
      a.squad.get(id) == b.squad.get(id)
    }
}

proof fn sales_add_up(before: Ledger, moves: [Move], season: Int) {
  claim if before.after(moves) is some(after) {
    total(after.squad, season, :players_sold)
      == total(before.squad, season, :players_sold)
        + moves.count(move => move is :sell(sale) and season_of(sale.month) == season)
  }

  if moves.last() is some(last) {
    sales_add_up(before, moves[..moves.size - 1], season)
    if before.after(moves[..moves.size - 1]) is some(so_far)
        and player_after(so_far.squad.get(player_of(last)), last) is some(moved) {
      total_with_player(so_far.squad, player_of(last), moved, season, :players_sold)
      player.sale_counts_once(moved, season)
      if so_far.squad.get(player_of(last)) is some(was) { player.sale_counts_once(was, season) }
    }
  }
}
