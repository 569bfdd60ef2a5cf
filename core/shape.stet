// How one period's total built up, day by day.

import time { Date }
import ./calendar { Day, Period }
import ./counted { Counted }

pub type Shape {
  pub readonly period: Period,
  // The total at the end of each day that has been counted, starting with the period's first.
  pub readonly running_totals: List<Int>,
  // All of the period's days, including those that are still to come.
  internal readonly days: List<Day>,
}
  claim @running_totals.size <= @days.size
  claim calendar.are_consecutive(@days)
  claim calendar.have_own_places(@days)
  claim @period.is_made_of(@days)

// `totals` has one total for each day that has been counted.
internal fn Shape.new(period: Period, take days: List<Day>, totals: [Int]) -> Shape {
  require totals.size <= days.size
  proved require period.is_made_of(days), calendar.have_own_places(days)
  claim result.period == period and result.days == days
  claim result.days_elapsed() == totals.size and result.total() == totals.sum()
  claim every at, total in totals { result.total_at(at) == total }
  claim every at, running in result.running_totals { running == totals[..=at].sum() }

  var running_totals = List<Int>(), running = 0
  for total in totals {
    running += total
    running_totals.push(running)
  }

  Shape { period, running_totals, days }
}

// The total of the days that have been counted.
pub fn Shape.total(self) -> Int { @running_totals.last() else 0 }

pub fn Shape.days_elapsed(self) -> Int { @running_totals.size }

pub fn Shape.days_left(self) -> Int { @days.size - @days_elapsed() }

pub fn Shape.working_days_elapsed(self) -> Int { @elapsed().count(day => day.is_working) }

pub fn Shape.working_days_left(self) -> Int { @left().count(day => day.is_working) }

internal fn Shape.elapsed(self) -> [Day] { @days[..@days_elapsed()] }

internal fn Shape.left(self) -> [Day] { @days[@days_elapsed()..] }

// The total of the one day at this position.
internal fn Shape.day_total_at(self, at: Int) -> Int {
  require 0 <= at < @days_elapsed()
  claim result == @total_at(at)

  if at == 0 { @running_totals[0] } else { @running_totals[at] - @running_totals[at - 1] }
}

// The total of the ordinary days so far.
internal fn Shape.ordinary_total(self, counted: Counted) -> Int {
  claim result == @ordinary_sum(@days_elapsed(), counted)

  var total = 0
  for at, day in @elapsed() {
    if day.name is none { total += counted.part_of(@day_total_at(at)) }
  }

  total
}

internal spec fn Shape.is_ordinary_at(self, at: Int) -> Bool {
  @days.get(at) is some(day) and day.name is none
}

// Adds up the ordinary days among the first `count`.
internal spec fn Shape.ordinary_sum(self, count: Int, counted: Counted) -> Int {
  range_list(0, count).sum(at => if @is_ordinary_at(at) and counted.includes(@total_at(at)) {
    @total_at(at)
  } else {
    0
  })
}

internal spec fn Shape.position_of(self, date: Date) -> Int {
  time.epoch_day(date) - time.epoch_day(@period.first)
}

// The total of the day at this position, which is how much the running total rose on it.
internal spec fn Shape.total_at(self, at: Int) -> Int {
  if not (0 <= at < @running_totals.size) { return 0 }
  @running_totals[at] - (@running_totals[..at].last() else 0)
}

// Each day that has been counted has this total.
internal spec fn Shape.is_steady_at(self, amount: Int) -> Bool {
  every at in 0..@running_totals.size { @total_at(at) == amount }
}

internal spec fn Shape.has_no_ordinary_loss(self) -> Bool {
  every at in 0..@days.size {
    if @is_ordinary_at(at) { @total_at(at) >= 0 }
  }
}

internal spec fn Shape.counts_every_ordinary_day(self, counted: Counted) -> Bool {
  every at in 0..@days.size {
    if @is_ordinary_at(at) { counted.includes(@total_at(at)) }
  }
}

// They're of the same period, with the same days, and as many counted.
internal spec fn Shape.has_the_days_of(self, other: Shape) -> Bool {
  @period == other.period and @days == other.days and @days_elapsed() == other.days_elapsed()
}

// They differ at most in what their occasions brought.
internal spec fn Shape.agrees_with(self, other: Shape) -> Bool {
  @has_the_days_of(other) and every at in 0..@days.size {
    if @is_ordinary_at(at) { @total_at(at) == other.total_at(at) }
  }
}
