import time { Date }

pub fn on(text: Str) -> Date { Date.parse(text) else panic("{text} isn't a date") }

pub fn shifted(date: Date, days: Int) -> Date {
  date.plus_days(days) else panic("that's past the ends of time")
}
