// Takes in dated amounts, and keeps them by day.

part reporting, rules/reporting
part promises/comparisons, promises/projections, promises/reports
part lemmas/comparison_promises, lemmas/projection_promises, lemmas/report_promises, lemmas/tracker

import time { Date }
import ./calendar { Calendar, Day, Kind, Period }
import ./comparison { Comparison, Part }
import ./counted { Counted }
import ./ledger { Ledger }
import ./occasion { Occasion, Source }
import ./pairing { Alignment }
import ./progress { Progress }
import ./projection { Basis }
import ./refusal { Refusal }
import ./shape { Shape }

// How many earlier periods each one is compared with.
pub type History = Int where it >= 1

pub type Tracker { calendar: Calendar, history: History, ledger: Ledger }
  claim @calendar.has_day(@ledger.first_day) and @calendar.has_day(@ledger.last_day())
  claim every method { @history == old @history }
  claim every method except [set_calendar] { identical(@calendar, old @calendar) }

  // No call forgets a day, and a day's total only changes when I give an amount.
  claim every method {
    @ledger.first_day == old @ledger.first_day and @ledger.last_day() >= old @ledger.last_day()
  }

  claim every method except [add, record] {
    every day: Int { @ledger.total_on(day) == (old self).ledger.total_on(day) }
  }

// `since` is the first day for which you have all the amounts. From then on, a day with no amounts
// counts as a day with a total of 0.
pub fn Tracker.new(
  take calendar: Calendar,
  since: Date,
  today: Date,
  history: History = 3,
) -> Tracker fails Refusal {
  spec is_covered = (old calendar).covers(since) and (old calendar).covers(today)

  claim succeeds == (is_covered and since.day_number() <= today.day_number())
  claim if fails {
    if is_covered { fails :after_today } else { fails :outside_calendar }
  }

  claim if succeeds {
    identical(result.calendar, calendar)
      and result.history == history
      and result.ledger.first_day == since.day_number()
      and result.ledger.last_day() == today.day_number()
      and every day: Int { result.ledger.total_on(day) == 0 }
  }

  if not calendar.covers(since) or not calendar.covers(today) { fail :outside_calendar }
  if since.day_number() > today.day_number() { fail :after_today }
  Tracker { calendar, history, ledger: Ledger.new(since.day_number(), today.day_number()) }
}

// The earliest day that's kept.
pub fn Tracker.first_day(self) -> Date {
  claim result.day_number() == @ledger.first_day

  Date.from_day_number(@ledger.first_day)
}

pub fn Tracker.today(self) -> Date {
  claim result.day_number() == @ledger.last_day()

  Date.from_day_number(@ledger.last_day())
}

// Adds an amount to any day that's kept, in any order. A refund or a correction is negative.
pub fn Tracker.add(edit self, date: Date, amount: Int) fails Refusal {
  spec day = date.day_number()

  claim succeeds == (old @ledger.has(day) and old @ledger.has_room(day, amount))
  claim (fails :before_records) == (day < old @ledger.first_day)
  claim (fails :after_today) == (day > old @ledger.last_day())
  claim if fails and old @ledger.has(day) { fails :too_large }
  claim if fails { identical(self, old self) }
  claim @ledger.last_day() == old @ledger.last_day()
  claim if succeeds {
    every other: Int {
      @ledger.total_on(other)
        == (old self).ledger.total_on(other) + if other == day { amount } else { 0 }
    }
  }

  @check_kept(date)
  if not @ledger.add(date.day_number(), amount) { fail :too_large }
}

// Adds an amount, after moving today forward to its date if that's later.
pub fn Tracker.record(edit self, date: Date, amount: Int) fails Refusal {
  spec day = date.day_number()
  spec ahead = day - old @ledger.last_day()
  spec is_in_reach = day >= old @ledger.first_day and ahead < 365 and old @calendar.covers(date)

  claim succeeds == (is_in_reach and old @ledger.has_room(day, amount))
  claim if fails {
    if day < old @ledger.first_day {
      fails :before_records
    } else if not @calendar.covers(date) {
      fails :outside_calendar
    } else if ahead >= 365 {
      fails :too_far_ahead
    } else {
      fails :too_large
    }
  }

  claim if fails { identical(self, old self) }
  claim if succeeds { @ledger.last_day() == max(day, old @ledger.last_day()) }
  claim if succeeds {
    every other: Int {
      @ledger.total_on(other)
        == (old self).ledger.total_on(other) + if other == day { amount } else { 0 }
    }
  }

  if date.day_number() <= @ledger.last_day() { return @add(date, amount) }
  @check_reachable(date)
  if not @ledger.add_on_new_day(date.day_number(), amount) { fail :too_large }
}

// The same date in a later year is always further ahead than this.
const most_days_to_advance = 364

// Moves today forward. That can't be undone, so it moves by less than 365 days, which refuses most
// mistyped years.
pub fn Tracker.advance_to(edit self, today: Date) fails Refusal {
  spec ahead = today.day_number() - old @ledger.last_day()

  claim succeeds == (0 <= ahead < 365 and @calendar.covers(today))
  claim if fails {
    if ahead < 0 {
      fails :before_today
    } else if not @calendar.covers(today) {
      fails :outside_calendar
    } else {
      fails :too_far_ahead
    }
  }

  claim if succeeds { @ledger.last_day() == today.day_number() } else { identical(self, old self) }

  // If I mean any date from today on, but type a later year, nothing changes.
  claim every meant: Date {
    if meant.day_number() >= old @ledger.last_day()
        and (today.month, today.day) == (meant.month, meant.day)
        and today.year > meant.year {
      fails and identical(self, old self)
    }
  } by {
    a_year_has_365_days_or_more(meant, today)
  }

  @check_reachable(today)
  @ledger.extend_to(today.day_number())
}

// Changes the calendar, as when next year's holidays are announced. It applies to past days too.
pub fn Tracker.set_calendar(edit self, take calendar: Calendar) fails Refusal {
  claim succeeds == (calendar.has_day(@ledger.first_day) and calendar.has_day(@ledger.last_day()))
  claim identical(@calendar, if succeeds { calendar } else { old @calendar })
  claim identical(@ledger, old @ledger)
  claim if fails { fails :outside_calendar }

  if not calendar.covers(@first_day()) or not calendar.covers(@today()) { fail :outside_calendar }
  @calendar = calendar
}

// Returns every day that's kept, in order. To restore this tracker, add them to a new one whose
// dates are the first and last of them.
pub fn Tracker.daily_totals(self) -> List<(Date, Int)> {
  claim result.size == @ledger.last_day() - @ledger.first_day + 1
  claim every at, (date, total) in result {
    time.epoch_day(date) == @ledger.first_day + at
      and total == @ledger.total_on(time.epoch_day(date))
  }

  List.filled_by(
    @ledger.totals.size,
    i => (Date.from_day_number(@ledger.first_day + i), @ledger.totals[i]),
  )
}

// Adds up the days from `first` to `last`, including both.
pub fn Tracker.total_between(self, first: Date, last: Date) -> Int fails Refusal {
  spec are_kept = @ledger.has(first.day_number()) and @ledger.has(last.day_number())

  // A total is always of one day or more, and they're all kept.
  claim succeeds
    == (@ledger.first_day <= first.day_number() <= last.day_number() <= @ledger.last_day())
  claim (fails :out_of_order) == (are_kept and last.day_number() < first.day_number())
  claim if fails :before_records {
    min(first.day_number(), last.day_number()) < @ledger.first_day
  }

  claim if fails :after_today {
    max(first.day_number(), last.day_number()) > @ledger.last_day()
  }

  claim if not are_kept { fails :before_records or fails :after_today }
  claim if succeeds {
    result == @ledger.sum(first.day_number(), last.day_number() + 1)
  }

  @check_kept(first)
  @check_kept(last)
  if last.day_number() < first.day_number() { fail :out_of_order }
  @ledger.days(first.day_number(), last.day_number() + 1).sum()
}

fn Tracker.check_kept(self, date: Date) fails Refusal {
  if date.day_number() < @ledger.first_day { fail :before_records }
  if date.day_number() > @ledger.last_day() { fail :after_today }
}

fn Tracker.check_reachable(self, today: Date) fails Refusal {
  if today.day_number() < @ledger.last_day() { fail :before_today }
  if not @calendar.covers(today) { fail :outside_calendar }
  if today.day_number() - @ledger.last_day() > most_days_to_advance { fail :too_far_ahead }
}
