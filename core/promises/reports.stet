// What's promised of a report. Here, and for comparisons and projections, a promise about a tracker
// starts from just what `through` and `before` claim of their result.

part of tracker

// No earlier period is used twice, and the previous periods lead up to this one without a gap.
pub proof fn earlier_periods_are_in_order(
  tracker: Tracker,
  progress: Progress,
  kind: Kind,
  date: Date,
  end: Int,
  baseline: Baseline,
  i: Int,
) {
  require tracker.is_reported_by(progress, kind, date, end)
  require tracker.are_latest(progress.earlier, kind, date, baseline)
  require 0 <= i < progress.earlier.size

  spec later = if i == 0 { progress.current } else { progress.earlier[i - 1] }
  spec gap =
    time.epoch_day(later.period.first) - time.epoch_day(progress.earlier[i].period.last) - 1

  claim gap >= 0
  claim if baseline is :previous_periods { gap == 0 }

  a_year_back_is_earlier(tracker, kind, date, i)
}

// The working days so far, and those left that a pace is spread over, are the calendar's.
pub proof fn working_days_are_the_calendars(
  tracker: Tracker,
  progress: Progress,
  kind: Kind,
  date: Date,
  end: Int,
) {
  require tracker.is_reported_by(progress, kind, date, end)

  spec first = time.epoch_day(progress.current.period.first)
  spec last = time.epoch_day(progress.current.period.last)

  claim progress.current.working_days_elapsed() == tracker.working_days(first, end)
  claim progress.current.working_days_left() == tracker.working_days(end, last + 1)

  shape = progress.current
  labels_count_working_days(tracker, shape, 0, shape.days_elapsed())
  labels_count_working_days(tracker, shape, shape.days_elapsed(), shape.days.size)
}

// A report never depends on the amounts of its days left, or of later days.
pub proof fn later_amounts_change_nothing(a: Answer, b: Answer, question: Question) {
  require are_twins(a, b, question), agree_before(a.tracker, b.tracker, question.end)
  claim a.progress == b.progress

  twins_have_the_same_totals(a, b, question)
}

// The promises above are written in these terms.

// Counts the working days from `first` up to `end`, which is left out.
spec fn Tracker.working_days(self, first: Int, end: Int) -> Int {
  range_list(first, end).count(day => @calendar.works_on(time.date_of_epoch_day(day)))
}

// What a tracker was asked. `end` is the first day that isn't counted.
pub spec data Question { kind: Kind, date: Date, end: Int, baseline: Baseline }

pub spec data Answer { tracker: Tracker, progress: Progress }

spec fn Answer.is_to(self, question: Question) -> Bool {
  @tracker.is_reported_by(@progress, question.kind, question.date, question.end)
    and @tracker.are_latest(@progress.earlier, question.kind, question.date, question.baseline)
}

// Both answer the question, and their trackers differ at most in their amounts and their todays.
spec fn are_twins(a: Answer, b: Answer, question: Question) -> Bool {
  a.is_to(question)
    and b.is_to(question)
    and identical(a.tracker.calendar, b.tracker.calendar)
    and a.tracker.history == b.tracker.history
    and a.tracker.ledger.first_day == b.tracker.ledger.first_day
}

spec fn agree_before(a: Tracker, b: Tracker, end: Int) -> Bool {
  every day in a.ledger.first_day..end { a.ledger.total_on(day) == b.ledger.total_on(day) }
}
