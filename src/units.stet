// Money and time, as the club's books count them. The limits are far beyond any real club's, and
// keep every total inside an Int.
import time

pub type Pounds = Int where 0 <= it <= 100_000_000_000

pub const first_season = 2000
pub const last_season = 2099
pub const season_count = last_season + 1 - first_season

// A season runs from July to June, and is named by the year that it starts in.
pub type Season = Int where first_season <= it <= last_season

pub type Month = time.YearMonth
  where season_start(first_season) <= month_number(it) < season_start(last_season + 1),
    "must be from 2000-07 to 2100-06"

// Numbers the months in a row, so that they can be subtracted.
pub fn month_number(month: time.YearMonth) -> Int { month.year * 12 + month.month - 1 }

// The number of the July that begins a season.
pub fn season_start(season: Int) -> Int { season * 12 + 6 }

// The same month, for claims to use. It repeats `season_start` on purpose: if the rules called
// that, a slip in it would move their seasons along with the code's, and the proofs would pass.
pub spec fn july_of(season: Int) -> Int { season * 12 + 6 }

// The season that has month number `at`.
pub fn season_at(at: Int) -> Int { (at - 6).floor_div(12) }

pub fn season_of(month: Month) -> Season {
  claim season_start(result) <= month_number(month) < season_start(result + 1)

  if month.month >= 7 { month.year } else { month.year - 1 }
}
