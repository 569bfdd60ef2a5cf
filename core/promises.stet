// What follows from the claims of a tracker and its Progress, in terms of dates and amounts.
//
// Each of these starts from just what `through` and `before` claim of their result.

part of tracker

// No earlier period is used twice, and the previous periods lead up to this one without a gap.
pub proof fn earlier_periods_are_in_order(
  tracker: Tracker,
  progress: Progress,
  kind: Kind,
  date: Date,
  end: Int,
  baseline: Baseline,
  i: Int,
) {
  require tracker.is_reported_by(progress, kind, date, end)
  require tracker.are_latest(progress.earlier, kind, date, baseline)
  require 0 <= i < progress.earlier.size

  spec later = if i == 0 { progress.current } else { progress.earlier[i - 1] }
  spec gap =
    time.epoch_day(later.period.first) - time.epoch_day(progress.earlier[i].period.last) - 1

  claim gap >= 0
  claim if baseline is :previous_periods { gap == 0 }

  if baseline is :previous_years {
    step = tracker.calendar.periods_per_year(kind)
    number = tracker.calendar.number_of(kind, date.day_number()) - i * step
    if step > 1 {
      calendar.starts_rise(tracker.calendar, kind, number - step + 1, number)
    }
  }
}

// The working days so far, and those left that a pace is spread over, are the calendar's.
pub proof fn working_days_are_the_calendars(
  tracker: Tracker,
  progress: Progress,
  kind: Kind,
  date: Date,
  end: Int,
) {
  require tracker.is_reported_by(progress, kind, date, end)

  spec first = time.epoch_day(progress.current.period.first)
  spec last = time.epoch_day(progress.current.period.last)

  claim progress.current.working_days_elapsed() == tracker.working_days(first, end)
  claim progress.current.working_days_left() == tracker.working_days(end, last + 1)

  shape = progress.current
  labels_count_working_days(tracker, shape, 0, shape.days_elapsed())
  labels_count_working_days(tracker, shape, shape.days_elapsed(), shape.days.size)
}

// Counts the working days from `first` up to `end`, which is left out.
spec fn Tracker.working_days(self, first: Int, end: Int) -> Int {
  range_list(first, end).count(day => @calendar.works_on(time.date_of_epoch_day(day)))
}

proof fn labels_count_working_days(tracker: Tracker, shape: Shape, from: Int, to: Int) {
  require tracker.has_labels_of(shape), 0 <= from <= to <= shape.days.size

  spec first = time.epoch_day(shape.period.first)

  claim shape.days[from..to].count(day => day.is_working)
    == tracker.working_days(first + from, first + to)

  if from < to {
    labels_count_working_days(tracker, shape, from, to - 1)
    time.epoch_day_round_trip(shape.days[to - 1].date)
  }
}

// Each side of a comparison lists days of its own period that are before `end`, each once, and its
// total is the exact sum of the amounts that are recorded on them.
pub proof fn comparisons_are_exact(
  tracker: Tracker,
  progress: Progress,
  kind: Kind,
  date: Date,
  end: Int,
  alignment: Alignment,
) {
  require tracker.is_reported_by(progress, kind, date, end)
  claim if progress.compare(alignment) returns comparisons {
    every found in comparisons {
      tracker.is_exact(found.current, end) and tracker.is_exact(found.earlier, end)
    }
  }

  prove every shape in [progress.current] + progress.earlier {
    every part: Part {
      if part.is_of(shape) { tracker.is_exact(part, end) }
    }
  } by {
    part_is_exact(tracker, shape, part, end)
  }
}

spec fn Tracker.is_exact(self, part: Part, end: Int) -> Bool {
  (every date in part.days { part.period.has(date) and time.epoch_day(date) < end })
    and part.days.all_distinct(date => time.epoch_day(date))
    and part.total == part.days.sum(date => @ledger.total_on(time.epoch_day(date)))
}

proof fn part_is_exact(tracker: Tracker, shape: Shape, part: Part, end: Int) {
  require tracker.has_totals_of(shape), part.is_of(shape)
  require time.epoch_day(shape.period.first) + shape.days_elapsed() <= end
  claim tracker.is_exact(part, end)

  prove every at in 0..shape.days_elapsed() {
    shape.amount_at(at) == tracker.ledger.total_on(time.epoch_day(shape.period.first) + at)
  }

  sum_same(
    part.days,
    date => shape.amount_at(shape.position_of(date)),
    date => tracker.ledger.total_on(time.epoch_day(date)),
  )
}

// A comparison never sets a part of one period against more or less of another, going by the dates
// that it lists and the calendar alone.
pub proof fn comparisons_are_like_for_like(
  tracker: Tracker,
  progress: Progress,
  kind: Kind,
  date: Date,
  end: Int,
  alignment: Alignment,
) {
  require tracker.is_reported_by(progress, kind, date, end)
  claim if progress.compare(alignment) returns comparisons {
    every found in comparisons { tracker.is_like_for_like(found, alignment) }
  }

  prove every shape in progress.earlier {
    every found: Comparison {
      if found.is_of(progress.current, shape, alignment) {
        tracker.is_like_for_like(found, alignment)
      }
    }
  } by {
    comparison_is_like_for_like(tracker, progress.current, shape, found, alignment)
  }
}

spec fn Tracker.is_like_for_like(self, found: Comparison, alignment: Alignment) -> Bool {
  (now, then) = (found.current, found.earlier)
  last_now = now.days.last() else return false
  last_then = then.days.last() else return false
  start_together = now.starts_period() and then.starts_period()
  now.period.kind == then.period.kind and match alignment {
    :by_date => start_together and @place_in(now, last_now) == @place_in(then, last_then)
    :by_weekday =>
      now.days.size == then.days.size and has_weekdays_of(now, then) and has_weekdays_of(then, now)
    :by_working_days => start_together
      and @calendar.works_on(last_now)
      and @calendar.works_on(last_then)
      and @working_days_in(now) == @working_days_in(then)
  }
}

spec fn Tracker.place_in(self, part: Part, date: Date) -> (Int, Int) {
  @calendar.place_of(date, part.period.kind, part.period.first.day_number())
}

spec fn Tracker.working_days_in(self, part: Part) -> Int {
  part.days.count(date => @calendar.works_on(date))
}

// If `other` lists its period's second Tuesday, then `part` lists its own, and so on.
spec fn has_weekdays_of(part: Part, other: Part) -> Bool {
  every date in other.days {
    has_weekday(part, weeks_into(other, date), time.weekday_of(date))
  }
}

spec fn has_weekday(part: Part, week: Int, weekday: Int) -> Bool {
  any date in part.days {
    weeks_into(part, date) == week and time.weekday_of(date) == weekday
  }
}

spec fn weeks_into(part: Part, date: Date) -> Int {
  (time.epoch_day(date) - time.epoch_day(part.period.first)) / 7
}

proof fn comparison_is_like_for_like(
  tracker: Tracker,
  current: Shape,
  earlier: Shape,
  found: Comparison,
  alignment: Alignment,
) {
  require tracker.has_labels_of(current), tracker.has_labels_of(earlier)
  require current.period.kind == earlier.period.kind, earlier.days_left() == 0
  require found.is_of(current, earlier, alignment)
  claim tracker.is_like_for_like(found, alignment)

  part_has_shapes_dates(tracker, current, found.current)
  part_has_shapes_dates(tracker, earlier, found.earlier)
  if alignment is :by_weekday {
    twins_are_listed(current, found.current, earlier, found.earlier)
    twins_are_listed(earlier, found.earlier, current, found.current)
  }
}

proof fn twins_are_listed(shape: Shape, part: Part, other_shape: Shape, other: Part) {
  require part.is_of(shape), part.lists_twins(shape.elapsed(), other_shape.elapsed())
  require other.is_of(other_shape), other.lists_twins(other_shape.elapsed(), shape.elapsed())
  claim has_weekdays_of(part, other)

  (days, others) = (shape.elapsed(), other_shape.elapsed())
  prove every wanted in other.days {
    has_weekday(part, weeks_into(other, wanted), time.weekday_of(wanted))
  } by {
    at = other_shape.position_of(wanted)
    time.epoch_day_round_trip(others[at].date)
    prove every twin in 0..days.size {
      if matching.are_twins(others, at, days, twin) {
        has_weekday(part, weeks_into(other, wanted), time.weekday_of(wanted))
      }
    } by {
      prove part.days.has(days[twin].date)
    }
  }
}

proof fn part_has_shapes_dates(tracker: Tracker, shape: Shape, part: Part) {
  require tracker.has_labels_of(shape), part.is_of(shape)
  claim every date in part.days { shape.days[shape.position_of(date)].date == date }
  claim if part.starts_period() {
    part.days.size <= shape.days_elapsed()
      and tracker.working_days_in(part) == shape.days[..part.days.size].count(day => day.is_working)
  }
}
