// Short ways to write the values that several modules' tests need.
import time
import ./units { Month, Pounds }
import ./player { Term }

pub fn month(text: Str) -> Month { time.YearMonth.parse(text) else panic("that's a month") }

pub fn term(from: Str, until: Str, yearly_wage: Pounds = 0) -> Term {
  Term { from: month(from), until: month(until), yearly_wage }
}
