// Holds a total for each day in an unbroken run of days.
//
// Periods of every kind are read from these same days, so they can't disagree about an amount.

import time { DayNumber }

// `magnitude` adds up the days' totals without their signs. Since it fits in an Int, so does the
// sum of any of the days, and the difference between two sums that have no day in common.
internal type Ledger {
  pub readonly first_day: DayNumber,
  pub readonly totals: List<Int>,
  magnitude: Int,
}
  claim @totals.size >= 1
  claim @magnitude == @totals.sum(total => max(total, -total))

internal fn Ledger.new(first_day: DayNumber, last_day: DayNumber) -> Ledger {
  require first_day <= last_day
  claim result.first_day == first_day and result.last_day() == last_day
  claim every total in result.totals { total == 0 }

  Ledger { first_day, totals: List.filled(last_day - first_day + 1, 0), magnitude: 0 }
}

internal fn Ledger.last_day(self) -> Int { @first_day + @totals.size - 1 }

internal fn Ledger.has(self, day: Int) -> Bool { @first_day <= day <= @last_day() }

// A day's total, or 0 if the ledger doesn't have the day.
internal spec fn Ledger.total_on(self, day: Int) -> Int { @totals.get(day - @first_day) else 0 }

internal spec fn Ledger.sum(self, first: Int, end: Int) -> Int {
  if @first_day <= first <= end <= @last_day() + 1 {
    @totals[first - @first_day..end - @first_day].sum()
  } else {
    0
  }
}

// Whether the days' totals, without their signs, would still add up to an Int.
internal spec fn Ledger.has_room(self, day: Int, amount: Int) -> Bool {
  (before, after) = (@total_on(day), @total_on(day) + amount)
  @totals.sum(total => max(total, -total)) - max(before, -before) + max(after, -after)
    <= Int.max_value()
}

// Returns the totals of the days from `first` up to `end`, which is left out.
internal fn Ledger.days(self, first: DayNumber, end: Int) -> [Int] {
  require @first_day <= first <= end <= @last_day() + 1

  @totals[first - @first_day..end - @first_day]
}

// Returns false, and changes nothing, if the totals would grow too large to add up exactly.
internal fn Ledger.add(edit self, day: DayNumber, amount: Int) -> Bool {
  require @has(day)
  claim result == (old self).has_room(day, amount)

  at = day - @first_day
  magnitude = @magnitude_after(@totals[at], amount) else return false
  @totals[at] += amount
  @magnitude = magnitude
  true
}

// Like `add`, for a day after the last. It only adds the days up to that one if the amount fits.
internal fn Ledger.add_on_new_day(edit self, day: DayNumber, amount: Int) -> Bool {
  require day > @last_day()
  claim result == (old self).has_room(day, amount)

  magnitude = @magnitude_after(0, amount) else return false
  @extend_to(day)
  @totals[day - @first_day] = amount
  @magnitude = magnitude
  true
}

// The magnitude once the amount is added to a day with this total, or none if there's no room.
fn Ledger.magnitude_after(self, total: Int, amount: Int) -> Int? {
  Int.of(@magnitude - without_sign(total) + without_sign(i128(total) + amount))
}

// Adds empty days up to `last_day`.
internal fn Ledger.extend_to(edit self, last_day: DayNumber) {
  require @last_day() <= last_day
  claim @first_day == old @first_day and @last_day() == last_day
  claim every day: Int { @total_on(day) == (old self).total_on(day) }

  @totals.grow_to(last_day - @first_day + 1, 0)
}

fn without_sign(total: i128) -> i128 { max(total, -total) }
