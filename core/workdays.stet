// Says which dates are working days.

import time { Date }
import ./weekday { Weekday }

// The default is Monday to Friday, with no holidays.
pub data WorkingDays {
  weekdays: List<Weekday> = [:monday, :tuesday, :wednesday, :thursday, :friday],
  holidays: Set<Date> = Set(),
  // Dates that are worked whatever their weekday, such as a Saturday that makes up for a holiday.
  extra_days: Set<Date> = Set(),
}

// A date that's listed both as a holiday and as an extra day is a holiday.
pub fn WorkingDays.has(self, date: Date) -> Bool {
  not @holidays.has(date) and (@extra_days.has(date) or @weekdays.has(Weekday.of(date)))
}
