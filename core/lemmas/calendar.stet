// Steps in the proofs about a calendar's periods.

part of calendar

internal proof fn starts_rise(calendar: Calendar, kind: Kind, a: Int, b: Int) {
  require 0 <= a < b <= calendar.count(kind)
  claim calendar.start(kind, a) < calendar.start(kind, b)

  if kind is not :week {
    layout.months_rise(
      calendar.layout,
      calendar.week_start,
      calendar.first_month(kind, a),
      calendar.first_month(kind, b),
    )
  }
}

proof fn numbers_follow_starts(calendar: Calendar, kind: Kind, number: Int, day: DayNumber) {
  require 0 <= number <= calendar.count(kind), calendar.has_day(day)
  claim (calendar.number_of(kind, day) >= number) == (day >= calendar.start(kind, number))

  found = calendar.number_of(kind, day)
  if number < found { starts_rise(calendar, kind, number, found) }
  if found + 1 < number { starts_rise(calendar, kind, found + 1, number) }
}

proof fn number_of_start(calendar: Calendar, kind: Kind, number: Int) {
  require kind is not :week, 0 <= number < calendar.count(kind)
  claim calendar.has_day(calendar.start(kind, number))
  claim calendar.number_of(kind, calendar.start(kind, number)) == number

  starts_rise(calendar, kind, number, calendar.count(kind))
  starts_rise(calendar, kind, number, number + 1)
  numbers_follow_starts(calendar, kind, number, calendar.start(kind, number))
  numbers_follow_starts(calendar, kind, number + 1, calendar.start(kind, number))
}

// Of two different periods, one ends before the other begins.
proof fn periods_are_apart(calendar: Calendar, kind: Kind, a: Date, b: Date) {
  claim if calendar.period_of(kind, a) is some(one) and calendar.period_of(kind, b) is some(other) {
    one == other
      or time.epoch_day(one.last) < time.epoch_day(other.first)
      or time.epoch_day(other.last) < time.epoch_day(one.first)
  }

  if calendar.covers(a) and calendar.covers(b) {
    m = calendar.number_of(kind, a.day_number())
    n = calendar.number_of(kind, b.day_number())
    if m + 1 < n { starts_rise(calendar, kind, m + 1, n) }
    if n + 1 < m { starts_rise(calendar, kind, n + 1, m) }
  }
}
