// How a change to a player's record changes his costs. ledger.stet's proofs build on these.
part of player

pub spec fn Player.sold_for(self, price: Pounds) -> Player {
  sale = @sale else return self
  Player { ..self, sale: Sale { ..sale, price } }
}

pub proof fn price_changes_only_proceeds(
  player: Player,
  sale: Sale,
  price: Pounds,
  season: Int,
  line: Line,
) {
  require player.sale == sale
  claim player.sold_for(price).exact_cost(season, line)
    == player.exact_cost(season, line)
      + if line is :sale_proceeds and season == season_of(sale.month) {
        price - sale.price
      } else {
        0
      }
}

pub proof fn sale_counts_once(player: Player, season: Int) {
  claim player.exact_cost(season, :players_sold)
    == if player.sale is some(sale) and season_of(sale.month) == season { 1 } else { 0 }
}

pub proof fn signing_spares_earlier_seasons(
  name: Name,
  fee: Pounds,
  contract: Term,
  season: Int,
  line: Line,
) {
  require season < season_of(contract.from)

  spec player = Player { name, fee, contract }
  claim player.exact_cost(season, line) == 0

  spec to = min(july_of(season + 1), july_of(last_season + 1))
  months_split(player, 0, contract, july_of(season), to, false)
  months_split(player, 0, contract, july_of(season), to, true)
  no_terms_pay_nothing(player, july_of(season), min(to, contract.start()))
}

pub proof fn change_spares_earlier_seasons(
  was: Player,
  now: Player,
  when: Month,
  season: Int,
  line: Line,
) {
  require season < season_of(when), is_changed_from(was, now, when)
  claim now.exact_cost(season, line) == was.exact_cost(season, line)

  spec terms = was.extensions.size + 1
  spec from = july_of(season)
  spec to = min(
    july_of(season + 1),
    if was.sale is some(sale) { month_number(sale.month) } else { july_of(last_season + 1) },
  )
  same_terms_pay_the_same(was, now, terms, from, to)
  if now.extensions.size == terms {
    months_split(now, terms, now.extensions[terms - 1], from, to, false)
    months_split(now, terms, now.extensions[terms - 1], from, to, true)
  }
}

pub proof fn change_spares_earlier_months(
  was: Player,
  now: Player,
  when: Month,
  month: Month,
  line: Line,
) {
  require month_number(month) < month_number(when), is_changed_from(was, now, when)
  claim now.cost_in_month(month_number(month), line) == was.cost_in_month(month_number(month), line)

  same_terms_pay_the_same(
    was,
    now,
    was.extensions.size + 1,
    month_number(month),
    month_number(month) + 1,
  )
}

// Whether `now` is `was` with no more than a sale, an extension and a bonus, all dated `when`.
pub spec fn is_changed_from(was: Player, now: Player, when: Month) -> Bool {
  is_sold = was.sale is none and now.sale?.month == when
  is_extended = now.extensions.last() is some(extension)
    and extension.from == when
    and now.extensions == was.extensions + [extension]
  is_rewarded = now.bonuses.last() is some(bonus)
    and bonus.month == when
    and now.bonuses == was.bonuses + [bonus]
  now.fee == was.fee
    and now.contract == was.contract
    and (now.sale == was.sale or is_sold)
    and (now.extensions == was.extensions or is_extended)
    and (now.bonuses == was.bonuses or is_rewarded)
}

proof fn no_terms_pay_nothing(player: Player, from: Int, to: Int) {
  decreases to - from
  claim every is_cut: Bool { player.parts_between(0, from, to, is_cut) == 0 }

  if from < to { no_terms_pay_nothing(player, from, to - 1) }
}

proof fn same_terms_pay_the_same(a: Player, b: Player, terms: Int, from: Int, to: Int) {
  require share_terms(a, b, terms)
  decreases to - from
  claim every is_cut: Bool {
    a.parts_between(terms, from, to, is_cut) == b.parts_between(terms, from, to, is_cut)
  }

  if from < to { same_terms_pay_the_same(a, b, terms, from, to - 1) }
}

// Whether their first `terms` terms are the same.
spec fn share_terms(a: Player, b: Player, terms: Int) -> Bool {
  a.contract == b.contract
    and terms <= min(a.extensions.size, b.extensions.size) + 1
    and every i in 0..terms - 1 { a.extensions[i] == b.extensions[i] }
}

// The months' costs are the ones behind the headroom: a season's twelve add up to its own.
pub proof fn months_add_up(player: Player, season: Season, line: Line) {
  spec sum = player.cost_between(july_of(season), july_of(season + 1), line)
  claim player.exact_cost(season, line)
    == if line is :wages | :wages_if_relegated { sum.ceil_div(120_000) } else { sum }

  months_so_far(player, july_of(season), july_of(season + 1), line)
}

spec fn Player.cost_between(self, from: Int, to: Int, line: Line) -> Int {
  range_list(from, to).sum(at => @cost_in_month(at, line))
}

proof fn months_so_far(player: Player, from: Int, to: Int, line: Line) {
  require july_of(first_season) <= from <= to <= july_of(last_season + 1)
  decreases to - from

  spec is_sold = player.sale is some(sale) and from <= month_number(sale.month) < to
  spec opening = player.value_at(player.until_sold(from))
  spec closing = player.value_at(player.until_sold(to))
  claim player.cost_between(from, to, line) == match line {
    :wages => player.paid_between(from, to, false)
    :wages_if_relegated => player.paid_between(from, to, true)
    :bonuses => due_between(player.bonuses, from, player.until_sold(to - 1) + 1)
    :amortisation => opening - closing
    :book_value_sold => if is_sold { closing } else { 0 }
    :sale_proceeds => if is_sold and player.sale is some(sale) { sale.price } else { 0 }
    :players_sold => if is_sold { 1 } else { 0 }
    :loan_fees_received => fees_received(player.loans_out, player.sale, from, to)
    :loan_fees_paid => player.fees_paid(from, to)
  }

  if from < to { months_so_far(player, from, to - 1, line) }
}
