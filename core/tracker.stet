// Takes in dated amounts, and keeps them by day.

import time { Date }
import ./calendar { Calendar }
import ./ledger { Ledger }

// Why a call was refused. A call that's refused changes nothing.
pub type Refusal = outside_calendar | before_records | after_today | too_large

Refusal is Shown {
  fn text(self) -> Text {
    match self {
      :outside_calendar => "the calendar doesn't cover that date"
      :before_records => "that reaches back before the first day that's kept"
      :after_today => "that date is after the tracker's today"
      :too_large => "the amounts are too large to work with exactly"
    }
  }
}

pub type Tracker { calendar: Calendar, ledger: Ledger }

// `since` is the first day for which you have all the amounts. From then on, a day with no amounts
// counts as a day with a total of 0.
pub fn Tracker.new(take calendar: Calendar, since: Date, today: Date) -> Tracker fails Refusal {
  if not calendar.covers(since) or not calendar.covers(today) { fail :outside_calendar }
  if since.day_number() > today.day_number() { fail :after_today }
  Tracker { calendar, ledger: Ledger.new(since.day_number(), today.day_number()) }
}

// The earliest day that's kept.
pub fn Tracker.first_day(self) -> Date { Date.from_day_number(@ledger.first_day) }

pub fn Tracker.today(self) -> Date { Date.from_day_number(@ledger.last_day()) }

// Adds an amount to any day that's kept, in any order. A refund or a correction is negative.
pub fn Tracker.add(edit self, date: Date, amount: Int) fails Refusal {
  @check_kept(date)
  if not @ledger.add(date.day_number(), amount) { fail :too_large }
}

// Adds up the days from `first` to `last`, including both. It's 0 if `last` comes before `first`.
pub fn Tracker.total_between(self, first: Date, last: Date) -> Int fails Refusal {
  @check_kept(first)
  @check_kept(last)
  if last.day_number() < first.day_number() { return 0 }
  @ledger.days(first.day_number(), last.day_number() + 1).sum()
}

fn Tracker.check_kept(self, date: Date) fails Refusal {
  if date.day_number() < @ledger.first_day { fail :before_records }
  if date.day_number() > @ledger.last_day() { fail :after_today }
}
