// What's promised of a calendar's periods.

part of calendar

// A week is seven days long, and begins on the day that I chose.
pub proof fn weeks_begin_on_the_chosen_day(calendar: Calendar, date: Date) {
  claim if calendar.period_of(:week, date) is some(week) {
    time.weekday_of(week.first) == Int(calendar.week_start) + 1
      and time.epoch_day(week.last) == time.epoch_day(week.first) + 6
  }
}

// No date is in two periods of one kind.
pub proof fn periods_never_overlap(
  calendar: Calendar,
  kind: Kind,
  a: Date,
  b: Date,
  shared_date: Date,
) {
  claim if calendar.period_of(kind, a) is some(one) and calendar.period_of(kind, b) is some(other) {
    if one.has(shared_date) and other.has(shared_date) { one == other }
  }

  periods_are_apart(calendar, kind, a, b)
}
