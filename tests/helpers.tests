// What several files of tests share.

import so_far { Alignment, Calendar, Progress, Projection, Rules, Tracker }
import time { Date }

pub fn on(text: Str) -> Date { Date.parse(text) else panic("{text} isn't a date") }

pub fn shifted(date: Date, days: Int) -> Date {
  date.plus_days(days) else panic("that's past the ends of time")
}

// The default rules, with these dates and names.
pub fn naming(names: [(Str, Str)]) -> Rules {
  var occasions = Map<Date, Text>()
  for (date, name) in names { occasions[on(date)] = name }
  Rules { occasions }
}

// A tracker that has an amount for each day from `since` to `today`.
pub fn filled(
  since: Str,
  today: Str,
  amount_on: fn(Date) -> Int,
  take rules: Rules = Rules {},
  history: Int = 3,
) -> Tracker {
  var tracker = Tracker.new(Calendar.new(rules), on(since), on(today), history)
  for date in on(since).through(on(today)) { tracker.add(date, amount_on(date)) }
  tracker
}

// A new tracker with just the saved days, made as README.md says.
pub fn restored(saved: [(Date, Int)], take rules: Rules = Rules {}, history: Int = 3) -> Tracker {
  var tracker = Tracker.new(Calendar.new(rules), saved[0].0, saved[saved.size - 1].0, history)
  for (date, total) in saved { tracker.add(date, total) }
  tracker
}

// What a business takes if it bills on each month's last day.
pub fn month_end_billing(date: Date) -> Int {
  if shifted(date, 1).day == 1 { 10_000 } else { 100 }
}

// Each month's last working day in the default calendar. `last` has to end a month.
pub fn last_working_days(first: Str, last: Str) -> List<Date> {
  calendar = Calendar.new()
  worked = on(first).through(on(last)).filter(date => calendar.is_working_day(date))
  worked.chunks_by(date => date.month).map(month => month[month.size - 1])
}

pub fn advance_in_steps(edit tracker: Tracker, today: Date) {
  while tracker.today() < today {
    tracker.advance_to(min(shifted(tracker.today(), 364), today))
  }
}

pub fn month_through(sales: Tracker, date: Str) -> Progress { sales.through(:month, on(date)) }

// Both sides' totals in the most recent comparison.
pub fn against(progress: Progress, alignment: Alignment) -> (Int, Int) {
  found = progress.compare(alignment)[0]
  (found.current.total, found.earlier.total)
}

pub fn scaled(total: Int) -> Projection { Projection { total, method: :scaled } }

pub fn unscaled(total: Int) -> Projection { Projection { total, method: :unscaled } }
