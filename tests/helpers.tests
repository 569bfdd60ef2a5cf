import so_far { Calendar, Rules, Tracker }
import time { Date }

pub fn on(text: Str) -> Date { Date.parse(text) else panic("{text} isn't a date") }

pub fn shifted(date: Date, days: Int) -> Date {
  date.plus_days(days) else panic("that's past the ends of time")
}

// The default rules, with these dates and names.
pub fn naming(names: [(Str, Str)]) -> Rules {
  var occasions = Map<Date, Text>()
  for (date, name) in names { occasions[on(date)] = name }
  Rules { occasions }
}

// A tracker that has an amount for each day from `since` to `today`.
pub fn filled(
  since: Str,
  today: Str,
  amount_on: fn(Date) -> Int,
  take rules: Rules = Rules {},
) -> Tracker {
  var tracker = Tracker.new(Calendar.new(rules), on(since), on(today))
  for date in on(since).through(on(today)) { tracker.add(date, amount_on(date)) }
  tracker
}

// What a business takes if it bills on each month's last day.
pub fn month_end_billing(date: Date) -> Int {
  if shifted(date, 1).day == 1 { 10_000 } else { 100 }
}

pub fn advance_in_steps(edit tracker: Tracker, today: Date) {
  while tracker.today() < today {
    tracker.advance_to(min(shifted(tracker.today(), 364), today))
  }
}
