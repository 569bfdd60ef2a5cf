// What follows from the claims of a tracker and its Progress, in terms of dates and amounts.
//
// Each of these starts from just what `through` and `before` claim of their result.

part of tracker

// No earlier period is used twice, and the previous periods lead up to this one without a gap.
pub proof fn earlier_periods_are_in_order(
  tracker: Tracker,
  progress: Progress,
  kind: Kind,
  date: Date,
  end: Int,
  baseline: Baseline,
  i: Int,
) {
  require tracker.is_reported_by(progress, kind, date, end)
  require tracker.are_latest(progress.earlier, kind, date, baseline)
  require 0 <= i < progress.earlier.size

  spec later = if i == 0 { progress.current } else { progress.earlier[i - 1] }
  spec gap =
    time.epoch_day(later.period.first) - time.epoch_day(progress.earlier[i].period.last) - 1

  claim gap >= 0
  claim if baseline is :previous_periods { gap == 0 }

  if baseline is :previous_years {
    step = tracker.calendar.periods_per_year(kind)
    number = tracker.calendar.number_of(kind, date.day_number()) - i * step
    if step > 1 {
      calendar.starts_rise(tracker.calendar, kind, number - step + 1, number)
    }
  }
}

// The working days so far, and those left that a pace is spread over, are the calendar's.
pub proof fn working_days_are_the_calendars(
  tracker: Tracker,
  progress: Progress,
  kind: Kind,
  date: Date,
  end: Int,
) {
  require tracker.is_reported_by(progress, kind, date, end)

  spec first = time.epoch_day(progress.current.period.first)
  spec last = time.epoch_day(progress.current.period.last)

  claim progress.current.working_days_elapsed() == tracker.working_days(first, end)
  claim progress.current.working_days_left() == tracker.working_days(end, last + 1)

  shape = progress.current
  labels_count_working_days(tracker, shape, 0, shape.days_elapsed())
  labels_count_working_days(tracker, shape, shape.days_elapsed(), shape.days.size)
}

// Counts the working days from `first` up to `end`, which is left out.
spec fn Tracker.working_days(self, first: Int, end: Int) -> Int {
  range_list(first, end).count(day => @calendar.works_on(time.date_of_epoch_day(day)))
}

proof fn labels_count_working_days(tracker: Tracker, shape: Shape, from: Int, to: Int) {
  require tracker.has_labels_of(shape), 0 <= from <= to <= shape.days.size

  spec first = time.epoch_day(shape.period.first)

  claim shape.days[from..to].count(day => day.is_working)
    == tracker.working_days(first + from, first + to)

  if from < to {
    labels_count_working_days(tracker, shape, from, to - 1)
    time.epoch_day_round_trip(shape.days[to - 1].date)
  }
}

// Each side of a comparison lists days of its own period that are before `end`, each once, and its
// total is the exact sum of the amounts that are recorded on them.
pub proof fn comparisons_are_exact(
  tracker: Tracker,
  progress: Progress,
  kind: Kind,
  date: Date,
  end: Int,
  alignment: Alignment,
) {
  require tracker.is_reported_by(progress, kind, date, end)
  claim if progress.compare(alignment) returns comparisons {
    every found in comparisons {
      tracker.is_exact(found.current, end) and tracker.is_exact(found.earlier, end)
    }
  }

  prove every shape in [progress.current] + progress.earlier {
    every part: Part {
      if part.is_of(shape) { tracker.is_exact(part, end) }
    }
  } by {
    part_is_exact(tracker, shape, part, end)
  }
}

spec fn Tracker.is_exact(self, part: Part, end: Int) -> Bool {
  (every date in part.days { part.period.has(date) and time.epoch_day(date) < end })
    and part.days.all_distinct(date => time.epoch_day(date))
    and part.total == part.days.sum(date => @ledger.total_on(time.epoch_day(date)))
}

proof fn part_is_exact(tracker: Tracker, shape: Shape, part: Part, end: Int) {
  require tracker.has_totals_of(shape), part.is_of(shape)
  require time.epoch_day(shape.period.first) + shape.days_elapsed() <= end
  claim tracker.is_exact(part, end)

  prove every at in 0..shape.days_elapsed() {
    shape.amount_at(at) == tracker.ledger.total_on(time.epoch_day(shape.period.first) + at)
  }

  sum_same(
    part.days,
    date => shape.amount_at(shape.position_of(date)),
    date => tracker.ledger.total_on(time.epoch_day(date)),
  )
}
