// How one period's total built up, day by day.

import ./calendar { Day, Period }

pub type Shape {
  pub readonly period: Period,
  // The total at the end of each day that has been counted, starting with the period's first.
  pub readonly running_totals: List<Int>,
  // All of the period's days, including those that are still to come.
  internal readonly days: List<Day>,
}
  claim @running_totals.size <= @days.size

// `totals` has one total for each day that has been counted.
internal fn Shape.new(period: Period, take days: List<Day>, totals: [Int]) -> Shape {
  require totals.size <= days.size

  var running_totals = List<Int>(), running = 0
  for total in totals {
    running += total
    running_totals.push(running)
  }

  Shape { period, running_totals, days }
}

// The total of the days that have been counted.
pub fn Shape.total(self) -> Int { @running_totals.last() else 0 }

pub fn Shape.days_elapsed(self) -> Int { @running_totals.size }

pub fn Shape.days_left(self) -> Int { @days.size - @days_elapsed() }

pub fn Shape.working_days_elapsed(self) -> Int {
  @days[..@days_elapsed()].count(day => day.is_working)
}

pub fn Shape.working_days_left(self) -> Int {
  @days[@days_elapsed()..].count(day => day.is_working)
}
