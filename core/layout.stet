// Says on which day each month of a calendar begins. Months are numbered from 0, which is the first
// month of the calendar's first year.

part lemmas/layout

import time { Date, DayNumber }
import ./weekday { Weekday }

// Every month has these days.
pub type StartDay = Int where 1 <= it <= 28

// Months that all begin on the same date. The defaults give the ordinary calendar.
pub data Monthly { first_month: time.Month = 1, start_day: StartDay = 1 }

// The number of weeks in each month of a quarter. With `thirteen_fours`, a year has 13 months of
// four weeks, and its last quarter has four of them.
pub type Pattern = four_four_five | four_five_four | five_four_four | thirteen_fours

// Which week's start begins the year, relative to the 1st of its first month. A year that "ends on
// the last Saturday of the month before" is `on_or_before`.
pub type YearStart = nearest | on_or_before | on_or_after

// Months of whole weeks, as in retail. When a year has a 53rd week, its last month takes it.
pub data Weekly { pattern: Pattern, first_month: time.Month = 1, year_start: YearStart = :nearest }

// How a year is divided into months. `listed` holds the first day of every month of one or more
// years of 12 months, and then the day after the last of them ends.
pub type Layout = monthly(Monthly) | weekly(Weekly) | listed(List<Date>)

// A calendar begins and ends within these years, since a week in 0 or 9999 could run past what a
// Date can hold.
const first_year = 1
const last_year = 9998
const ruled_years = last_year - first_year

pub type InvalidLayout = not_whole_years | out_of_order | out_of_range

InvalidLayout is Shown {
  fn text(self) -> Text {
    match self {
      :not_whole_years => "list the first days of 12 months for each year, and then one more date"
      :out_of_order => "each listed month must begin after the one before it"
      :out_of_range => "listed months must begin in the years {first_year} to {last_year}"
    }
  }
}

// Says what's wrong with the layout, if anything is.
internal fn Layout.fault(self) -> InvalidLayout? {
  :listed(starts) = self else return none
  if starts.size < 13 or starts.size % 12 != 1 { return :not_whole_years }
  if not starts.all(start => first_year <= start.year <= last_year) { return :out_of_range }
  if not is_rising(starts) { return :out_of_order }
  none
}

fn is_rising(dates: [Date]) -> Bool {
  every i in 1..dates.size { dates[i - 1].day_number() < dates[i].day_number() }
}

internal fn Layout.year_count(self) -> Size {
  if self is :listed(starts) { starts.size / 12 } else { ruled_years }
}

internal fn Layout.months_per_year(self) -> Int {
  if self is :weekly(weekly) { weekly.pattern.months_per_year() } else { 12 }
}

internal fn Layout.month_count(self) -> Int { @year_count() * @months_per_year() }

// The number after the last month's gives the day after the calendar ends.
internal fn Layout.month_start(self, month: Int, week_start: Weekday) -> DayNumber {
  require 0 <= month <= @month_count()
  proved require @fault() is none
  claim never panics

  match self {
    :monthly(monthly) => monthly.month_start(month)
    :weekly(weekly) => weekly.month_start(month, week_start)
    :listed(starts) => starts[month].day_number()
  }
}

fn Monthly.month_start(self, month: Int) -> DayNumber {
  since_january = @first_month - 1 + month
  year = first_year + since_january / 12
  Date { year, month: 1 + since_january % 12, day: @start_day }.day_number()
}

fn Weekly.month_start(self, month: Int, week_start: Weekday) -> DayNumber {
  per_year = @pattern.months_per_year()
  @first_day_of(month / per_year, week_start) + 7 * @pattern.weeks_before(month % per_year)
}

// Years are numbered from 0, as months are.
fn Weekly.first_day_of(self, year: Int, week_start: Weekday) -> Int {
  the_first = Date { year: first_year + year, month: @first_month, day: 1 }.day_number()
  week_start.on_or_before(match @year_start {
    :on_or_before => the_first
    :nearest => the_first + 3
    :on_or_after => the_first + 6
  })
}

fn Pattern.months_per_year(self) -> Int {
  if self is :thirteen_fours { 13 } else { 12 }
}

// Counts the weeks in a year's first few months. That's four for each, and one for each long month.
fn Pattern.weeks_before(self, months: Int) -> Int {
  long_months = match self {
    :four_four_five => months / 3
    :four_five_four => (months + 1) / 3
    :five_four_four => (months + 2) / 3
    :thirteen_fours => 0
  }

  4 * months + long_months
}
