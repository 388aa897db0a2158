// How a change to a player's record changes his costs. ledger.stet's proofs build on these.
part of player

pub spec fn Player.sold_for(self, price: Pounds) -> Player {
  sale = @sale else return self
  Player { ..self, sale: Sale { ..sale, price } }
}

pub proof fn price_changes_only_proceeds(
  player: Player,
  sale: Sale,
  price: Pounds,
  season: Int,
  line: Line,
) {
  require player.sale == sale
  claim player.sold_for(price).exact_cost(season, line)
    == player.exact_cost(season, line)
      + if line is :sale_proceeds and season == season_of(sale.month) {
        price - sale.price
      } else {
        0
      }

  same_terms_pay_the_same(
    player,
    player.sold_for(price),
    player.extensions.size + 1,
    july_of(season),
    min(july_of(season + 1), month_number(sale.month)),
  )
}

pub proof fn sale_counts_once(player: Player, season: Int) {
  claim player.exact_cost(season, :players_sold)
    == if player.sale is some(sale) and season_of(sale.month) == season { 1 } else { 0 }
}

proof fn same_terms_pay_the_same(a: Player, b: Player, terms: Int, from: Int, to: Int) {
  require share_terms(a, b, terms)
  decreases to - from
  claim every is_cut: Bool {
    a.parts_between(terms, from, to, is_cut) == b.parts_between(terms, from, to, is_cut)
  }

  if from < to {
    same_terms_pay_the_same(a, b, terms, from, to - 1)
    same_terms_pay_a_month_the_same(a, b, terms, to - 1)
  }
}

proof fn same_terms_pay_a_month_the_same(a: Player, b: Player, terms: Int, month: Int) {
  require share_terms(a, b, terms)
  claim every is_cut: Bool {
    a.parts_in_month(terms, month, is_cut) == b.parts_in_month(terms, month, is_cut)
  }

  if terms > 0 { same_terms_pay_a_month_the_same(a, b, terms - 1, month) }
}

// Whether their first `terms` terms are the same.
spec fn share_terms(a: Player, b: Player, terms: Int) -> Bool {
  a.contract == b.contract
    and terms <= min(a.extensions.size, b.extensions.size) + 1
    and every i in 0..terms - 1 { a.extensions[i] == b.extensions[i] }
}
