// Short ways to write the values that several modules' tests need.
import time
import ./units { Month, Pounds }
import ./moves { Ending, Extending, Lending, Move, Rewarding, Selling, Signing }
import ./outlook { Books, Cap, Forecast, Trading }
import ./player { LoanOut, Percent, Player, Term }

pub fn month(text: Str) -> Month { time.YearMonth.parse(text) else panic("that's a month") }

pub fn term(from: Str, until: Str, yearly_wage: Pounds = 0) -> Term {
  Term { from: month(from), until: month(until), yearly_wage }
}

pub fn loan(from: Str, until: Str, fee: Pounds = 0, percent: Percent = 0) -> LoanOut {
  LoanOut { from: month(from), until: month(until), fee, borrower_pays_percent: percent }
}

pub fn ended(lent: LoanOut, when: Str) -> LoanOut { LoanOut { ..lent, ended: month(when) } }

pub fn sign(
  id: Str,
  fee: Pounds,
  contract: Term,
  sell_on_percent: Percent = 0,
  name: Str = "A Newcomer",
) -> Move {
  :sign(Signing { player: id, name, fee, contract, sell_on_percent })
}

pub fn sell(id: Str, when: Str, price: Pounds) -> Move {
  :sell(Selling { player: id, month: month(when), price })
}

pub fn extend(id: Str, contract: Term) -> Move { :extend(Extending { player: id, contract }) }

pub fn bonus(id: Str, when: Str, amount: Pounds) -> Move {
  :bonus(Rewarding { player: id, month: month(when), amount })
}

pub fn lend(id: Str, from: Str, until: Str, fee: Pounds = 0, percent: Percent = 0) -> Move {
  :loan_out(Lending {
    player: id,
    from: month(from),
    until: month(until),
    fee,
    borrower_pays_percent: percent,
  })
}

pub fn borrow(id: Str, fee: Pounds, contract: Term, name: Str = "A Newcomer") -> Move {
  :loan_in(Signing { player: id, name, fee, contract })
}

pub fn end_loan(id: Str, when: Str) -> Move { :end_loan(Ending { player: id, month: month(when) }) }

// A club in 2026/27 with forecasts from 2024 to 2031. It loses 10 a season before its players, or
// 15 if it's relegated. Its one player, "ade", costs 10 a season in fee and 12 in wages until June
// 2029, and relegation halves his wage.
pub fn sample_books() -> Books {
  var forecasts = Map<Int, Forecast>()
  for season in 2024..=2031 {
    forecasts[season] = Forecast {
      staying_up: Trading { revenue: 100, other_costs: 110 },
      relegated: Trading { revenue: 60, other_costs: 75 },
    }
  }

  contract = Term { ..term("2025-07", "2029-06", 12), relegation_wage_cut_percent: 50 }
  Books {
    cap: Cap { current_season: 2026, period_seasons: 3, max_loss: 150, relegation_cut: 10 },
    forecasts,
    squad: Map.of_pairs([("ade", Player { name: "Ade Okoro", fee: 40, contract })]),
  }
}

// The cap, the forecasts and the player in README.md's worked example.
pub fn readme_books() -> Books {
  var forecasts = Map<Int, Forecast>()
  for season in 2024..=2032 {
    forecasts[season] = Forecast {
      staying_up: Trading { revenue: 180_000_000, other_costs: 195_000_000 },
      relegated: Trading { revenue: 90_000_000, other_costs: 85_000_000 },
    }
  }

  contract = Term { ..term("2025-07", "2029-06", 5_000_000), relegation_wage_cut_percent: 40 }
  Books {
    cap: Cap {
      current_season: 2026,
      period_seasons: 3,
      max_loss: 105_000_000,
      relegation_cut: 22_000_000,
    },
    forecasts,
    squad: Map.of_pairs([("ade-okoro", Player { name: "Ade Okoro", fee: 40_000_000, contract })]),
  }
}

pub fn until_june(yearly_wage: Pounds = 0) -> Term { term("2027-01", "2027-06", yearly_wage) }

// The README's package, with its sale in this month.
pub fn readme_swap(sold_in: Str, price: Pounds) -> List<Move> {
  signing = sign("luis-vega", 45_000_000, term("2027-01", "2031-06", 6_000_000))
  [signing, sell("ade-okoro", sold_in, price)]
}

pub fn okoro_loan() -> Move { lend("ade-okoro", "2027-01", "2027-12", 3_000_000, 60) }

pub fn berg_loan(fee: Pounds) -> Move {
  contract = Term { ..term("2027-01", "2028-06", 2_400_000), relegation_wage_cut_percent: 50 }
  borrow("kai-berg", fee, contract)
}
