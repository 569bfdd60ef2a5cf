// Says on which day each month of a calendar begins. Months are numbered from 0, which is the first
// month of the calendar's first year.

import time { Date, DayNumber }

// Every month has these days.
pub type StartDay = Int where 1 <= it <= 28

// Months that all begin on the same date. The defaults give the ordinary calendar.
pub data Monthly { first_month: time.Month = 1, start_day: StartDay = 1 }

// How a year is divided into months.
pub type Layout = monthly(Monthly)

// A layout that follows a rule has the years that begin in 1 to 9998, since those on either side
// could run past the dates that a Date can hold.
const ruled_years = 9998

internal fn Layout.year_count(self) -> Size { ruled_years }

internal fn Layout.months_per_year(self) -> Int { 12 }

internal fn Layout.month_count(self) -> Int { @year_count() * @months_per_year() }

// The number after the last month's gives the day after the calendar ends.
internal fn Layout.month_start(self, month: Int) -> DayNumber {
  require 0 <= month <= @month_count()

  match self {
    :monthly(monthly) => monthly.month_start(month)
  }
}

fn Monthly.month_start(self, month: Int) -> DayNumber {
  require 0 <= month <= ruled_years * 12

  since_january = @first_month - 1 + month
  Date { year: 1 + since_january / 12, month: 1 + since_january % 12, day: @start_day }.day_number()
}
