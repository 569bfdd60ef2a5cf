// Steps in the proofs of the promises about a report.

part of tracker

// Going back a year from the date's period, or from that one some years ago, reaches a period that
// has already ended.
proof fn a_year_back_is_earlier(tracker: Tracker, kind: Kind, date: Date, years: Int) {
  require tracker.calendar.covers(date), years >= 0

  spec step = tracker.calendar.periods_per_year(kind)
  spec number = tracker.calendar.number_of(kind, date.day_number()) - years * step

  claim if number >= step {
    tracker.calendar.start(kind, number - step + 1) <= tracker.calendar.start(kind, number)
  }

  if number >= step > 1 {
    calendar.starts_rise(tracker.calendar, kind, number - step + 1, number)
  }
}

proof fn labels_count_working_days(tracker: Tracker, shape: Shape, from: Int, to: Int) {
  require tracker.has_labels_of(shape), 0 <= from <= to <= shape.days.size

  spec first = time.epoch_day(shape.period.first)

  claim shape.days[from..to].count(day => day.is_working)
    == tracker.working_days(first + from, first + to)

  if from < to {
    labels_count_working_days(tracker, shape, from, to - 1)
    time.epoch_day_round_trip(shape.days[to - 1].date)
  }
}

proof fn amounts_are_recorded(tracker: Tracker, shape: Shape) {
  require tracker.has_totals_of(shape)
  claim every at in 0..shape.days_elapsed() {
    shape.total_at(at) == tracker.ledger.total_on(time.epoch_day(shape.days[at].date))
  }
}

proof fn twins_have_the_same_days(a: Answer, b: Answer, question: Question) {
  require are_twins(a, b, question)
  claim a.progress.current.has_the_days_of(b.progress.current)
  claim a.progress.earlier.size == b.progress.earlier.size
  claim every i, shape in a.progress.earlier { shape.has_the_days_of(b.progress.earlier[i]) }

  labels_fix_the_days(a.tracker, a.progress.current, b.progress.current)
  has_as_many_periods(a, b, question)
  has_as_many_periods(b, a, question)
  prove every i, shape in a.progress.earlier { shape.has_the_days_of(b.progress.earlier[i]) } by {
    other = b.progress.earlier[i]
    time.epoch_day_round_trip(shape.period.first)
    time.epoch_day_round_trip(shape.period.last)
    time.epoch_day_round_trip(other.period.first)
    time.epoch_day_round_trip(other.period.last)
    labels_fix_the_days(a.tracker, shape, other)
  }
}

proof fn has_as_many_periods(a: Answer, b: Answer, question: Question) {
  require are_twins(a, b, question)
  claim a.progress.earlier.size >= b.progress.earlier.size

  if b.progress.earlier.get(a.progress.earlier.size) is some(extra) {
    prove time.epoch_day(extra.period.first) >= a.tracker.ledger.first_day
  }
}

proof fn labels_fix_the_days(tracker: Tracker, a: Shape, b: Shape) {
  require tracker.has_labels_of(a), tracker.has_labels_of(b), a.period == b.period
  claim a.days == b.days
}

proof fn twins_have_the_same_occasions(a: Answer, b: Answer, question: Question) {
  require are_twins(a, b, question)
  claim a.progress.occasions_left.size == b.progress.occasions_left.size
  claim every i, left in a.progress.occasions_left {
    other = b.progress.occasions_left[i]
    left.date == other.date
      and left.name == other.name
      and left.expected_from?.date == other.expected_from?.date
  }

  twins_have_the_same_days(a, b, question)
  prove a.progress.current.left() == b.progress.current.left()
  prove every i, left in a.progress.occasions_left {
    left.expected_from?.date == b.progress.occasions_left[i].expected_from?.date
  } by {
    one_date_is_latest(
      a.tracker,
      left.expected_from?.date,
      b.progress.occasions_left[i].expected_from?.date,
      left.name,
      question.end,
    )
  }
}

proof fn one_date_is_latest(tracker: Tracker, a: Date?, b: Date?, name: Text, end: Int) {
  require tracker.calendar.is_latest(a, name, tracker.ledger.first_day, end)
  require tracker.calendar.is_latest(b, name, tracker.ledger.first_day, end)
  claim a == b
}

proof fn twins_have_the_same_totals(a: Answer, b: Answer, question: Question) {
  require are_twins(a, b, question), agree_before(a.tracker, b.tracker, question.end)
  claim a.progress.current == b.progress.current
  claim a.progress.earlier == b.progress.earlier
  claim a.progress.occasions_left == b.progress.occasions_left

  twins_have_the_same_days(a, b, question)
  twins_have_the_same_occasions(a, b, question)
  shapes_are_equal(a.tracker, b.tracker, a.progress.current, b.progress.current, question.end)
  prove every i, shape in a.progress.earlier { shape == b.progress.earlier[i] } by {
    shapes_are_equal(a.tracker, b.tracker, shape, b.progress.earlier[i], question.end)
  }

  prove every i, left in a.progress.occasions_left { left == b.progress.occasions_left[i] }
}

proof fn shapes_are_equal(a: Tracker, b: Tracker, shape: Shape, other: Shape, end: Int) {
  require a.has_totals_of(shape), b.has_totals_of(other), shape.has_the_days_of(other)
  require agree_before(a, b, end), time.epoch_day(shape.period.first) + shape.days_elapsed() <= end
  claim shape == other

  first = time.epoch_day(shape.period.first)
  prove every at, running in shape.running_totals { running == other.running_totals[at] } by {
    sums_are_equal(a.ledger, b.ledger, first, first + at + 1)
  }
}

proof fn sums_are_equal(a: Ledger, b: Ledger, first: Int, end: Int) {
  require max(a.first_day, b.first_day) <= first <= end <= min(a.last_day(), b.last_day()) + 1
  require every day in first..end { a.total_on(day) == b.total_on(day) }
  claim a.sum(first, end) == b.sum(first, end)
  decreases end - first

  if first < end { sums_are_equal(a, b, first, end - 1) }
}
