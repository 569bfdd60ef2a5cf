// What a report doesn't depend on. Each promise is about the same report from two trackers, and
// starts from just what `through` and `before` claim of their result.

part of tracker

// What a tracker was asked. `end` is the first day that isn't counted.
pub spec data Question { kind: Kind, date: Date, end: Int, baseline: Baseline }

pub spec data Answer { tracker: Tracker, progress: Progress }

spec fn Answer.is_to(self, question: Question) -> Bool {
  @tracker.is_reported_by(@progress, question.kind, question.date, question.end)
    and @tracker.are_latest(@progress.earlier, question.kind, question.date, question.baseline)
}

// Both answer the question, and their trackers differ at most in their amounts and their todays.
spec fn are_twins(a: Answer, b: Answer, question: Question) -> Bool {
  a.is_to(question)
    and b.is_to(question)
    and identical(a.tracker.calendar, b.tracker.calendar)
    and a.tracker.history == b.tracker.history
    and a.tracker.ledger.first_day == b.tracker.ledger.first_day
}

spec fn agree_before(a: Tracker, b: Tracker, end: Int) -> Bool {
  every day in a.ledger.first_day..end { a.ledger.total_on(day) == b.ledger.total_on(day) }
}

spec fn agree_on_ordinary_days(a: Tracker, b: Tracker) -> Bool {
  every date: Date {
    day = time.epoch_day(date)
    if a.calendar.name_on(date) is none { a.ledger.total_on(day) == b.ledger.total_on(day) }
  }
}

// A report never depends on the amounts of its days left, or of later days.
pub proof fn later_amounts_change_nothing(a: Answer, b: Answer, question: Question) {
  require are_twins(a, b, question), agree_before(a.tracker, b.tracker, question.end)
  claim a.progress == b.progress

  twins_have_the_same_days(a, b, question)
  twins_have_the_same_occasions(a, b, question)
  shapes_are_equal(a.tracker, b.tracker, a.progress.current, b.progress.current, question.end)
  prove every i, shape in a.progress.earlier { shape == b.progress.earlier[i] } by {
    shapes_are_equal(a.tracker, b.tracker, shape, b.progress.earlier[i], question.end)
  }

  prove every i, left in a.progress.occasions_left { left == b.progress.occasions_left[i] }
}

// What occasions brought never changes what's expected of the ordinary days left.
pub proof fn occasions_leave_ordinary_days_alone(
  a: Answer,
  b: Answer,
  question: Question,
  alignment: Alignment,
) {
  require are_twins(a, b, question), agree_on_ordinary_days(a.tracker, b.tracker)
  claim a.progress.basis(alignment).expects_the_same_as(b.progress.basis(alignment))

  twins_have_the_same_days(a, b, question)
  twins_have_the_same_occasions(a, b, question)
  shapes_agree(a.tracker, b.tracker, a.progress.current, b.progress.current)
  prove every i, shape in a.progress.earlier { shape.agrees_with(b.progress.earlier[i]) } by {
    shapes_agree(a.tracker, b.tracker, shape, b.progress.earlier[i])
  }

  projection.only_ordinary_days_count(a.progress.basis(alignment), b.progress.basis(alignment))
}

spec fn have_the_same_days(a: Shape, b: Shape) -> Bool {
  a.period == b.period and a.days == b.days and a.days_elapsed() == b.days_elapsed()
}

proof fn twins_have_the_same_days(a: Answer, b: Answer, question: Question) {
  require are_twins(a, b, question)
  claim have_the_same_days(a.progress.current, b.progress.current)
  claim a.progress.earlier.size == b.progress.earlier.size
  claim every i, shape in a.progress.earlier { have_the_same_days(shape, b.progress.earlier[i]) }

  labels_fix_the_days(a.tracker, a.progress.current, b.progress.current)
  has_as_many_periods(a, b, question)
  has_as_many_periods(b, a, question)
  prove every i, shape in a.progress.earlier {
    have_the_same_days(shape, b.progress.earlier[i])
  } by {
    other = b.progress.earlier[i]
    time.epoch_day_round_trip(shape.period.first)
    time.epoch_day_round_trip(shape.period.last)
    time.epoch_day_round_trip(other.period.first)
    time.epoch_day_round_trip(other.period.last)
    labels_fix_the_days(a.tracker, shape, other)
  }
}

proof fn has_as_many_periods(a: Answer, b: Answer, question: Question) {
  require are_twins(a, b, question)
  claim a.progress.earlier.size >= b.progress.earlier.size

  if b.progress.earlier.get(a.progress.earlier.size) is some(extra) {
    prove time.epoch_day(extra.period.first) >= a.tracker.ledger.first_day
  }
}

proof fn labels_fix_the_days(tracker: Tracker, a: Shape, b: Shape) {
  require tracker.has_labels_of(a), tracker.has_labels_of(b), a.period == b.period
  claim a.days == b.days
}

proof fn twins_have_the_same_occasions(a: Answer, b: Answer, question: Question) {
  require are_twins(a, b, question)
  claim a.progress.occasions_left.size == b.progress.occasions_left.size
  claim every i, left in a.progress.occasions_left {
    other = b.progress.occasions_left[i]
    left.date == other.date
      and left.name == other.name
      and left.expected_from?.date == other.expected_from?.date
  }

  twins_have_the_same_days(a, b, question)
  prove a.progress.current.left() == b.progress.current.left()
  prove every i, left in a.progress.occasions_left {
    left.expected_from?.date == b.progress.occasions_left[i].expected_from?.date
  } by {
    one_date_is_latest(
      a.tracker,
      left.expected_from?.date,
      b.progress.occasions_left[i].expected_from?.date,
      left.name,
      question.end,
    )
  }
}

proof fn one_date_is_latest(tracker: Tracker, a: Date?, b: Date?, name: Text, end: Int) {
  require tracker.calendar.is_latest(a, name, tracker.ledger.first_day, end)
  require tracker.calendar.is_latest(b, name, tracker.ledger.first_day, end)
  claim a == b
}

proof fn shapes_are_equal(a: Tracker, b: Tracker, shape: Shape, other: Shape, end: Int) {
  require a.has_totals_of(shape), b.has_totals_of(other), have_the_same_days(shape, other)
  require agree_before(a, b, end), time.epoch_day(shape.period.first) + shape.days_elapsed() <= end
  claim shape == other

  first = time.epoch_day(shape.period.first)
  prove every at, running in shape.running_totals { running == other.running_totals[at] } by {
    sums_are_equal(a.ledger, b.ledger, first, first + at + 1)
  }
}

proof fn sums_are_equal(a: Ledger, b: Ledger, first: Int, end: Int) {
  require max(a.first_day, b.first_day) <= first <= end <= min(a.last_day(), b.last_day()) + 1
  require every day in first..end { a.total_on(day) == b.total_on(day) }
  claim a.sum(first, end) == b.sum(first, end)
  decreases end - first

  if first < end { sums_are_equal(a, b, first, end - 1) }
}

proof fn shapes_agree(a: Tracker, b: Tracker, shape: Shape, other: Shape) {
  require a.has_totals_of(shape), b.has_totals_of(other), have_the_same_days(shape, other)
  require a.has_labels_of(shape), agree_on_ordinary_days(a, b)
  claim shape.agrees_with(other)

  amounts_are_recorded(a, shape)
  amounts_are_recorded(b, other)
}

proof fn amounts_are_recorded(tracker: Tracker, shape: Shape) {
  require tracker.has_totals_of(shape)
  claim every at in 0..shape.days_elapsed() {
    shape.total_at(at) == tracker.ledger.total_on(time.epoch_day(shape.days[at].date))
  }
}
