// Says which dates are working days.

import time { Date }
import ./weekday { Weekday }

// The default is Monday to Friday, with no holidays.
pub data WorkingDays {
  weekdays: List<Weekday> = [:monday, :tuesday, :wednesday, :thursday, :friday],
  holidays: Set<Date> = Set(),
  // Dates that are worked whatever their weekday, such as a Saturday that makes up for a holiday.
  extra_days: Set<Date> = Set(),
}

// A date that's listed both as a holiday and as an extra day is a holiday.
pub fn WorkingDays.has(self, date: Date) -> Bool {
  claim result == @works_on(date)

  not @holidays.has(date) and (@extra_days.has(date) or @weekdays.has(Weekday.of(date)))
}

internal spec fn WorkingDays.works_on(self, date: Date) -> Bool {
  if @holidays.has(date) { return false }
  if @extra_days.has(date) { return true }
  any weekday in @weekdays { Int(weekday) + 1 == time.weekday_of(date) }
}
