// Days of the week.

import time { Date }

pub type Weekday = monday | tuesday | wednesday | thursday | friday | saturday | sunday

internal fn Weekday.of(date: Date) -> Weekday {
  claim Int(result) + 1 == time.weekday_of(date)

  Weekday.all[date.weekday() - 1]
}

// Returns the latest day that falls on this weekday and isn't after `day`. Both are day numbers.
internal fn Weekday.on_or_before(self, day: Int) -> Int {
  claim day - 7 < result <= day
  claim every date: Date {
    if time.epoch_day(date) == result { time.weekday_of(date) == Int(self) + 1 }
  }

  // Day 0 was a Thursday.
  day - (day + Int(Weekday.thursday) - Int(self)).floor_mod(7)
}
