// What follows from the claims of a tracker and its Progress, in terms of dates and amounts.
//
// Each of these starts from just what `through` and `before` claim of their result.

part of tracker

// No earlier period is used twice, and the previous periods lead up to this one without a gap.
pub proof fn earlier_periods_are_in_order(
  tracker: Tracker,
  progress: Progress,
  kind: Kind,
  date: Date,
  end: Int,
  baseline: Baseline,
  i: Int,
) {
  require tracker.is_reported_by(progress, kind, date, end)
  require tracker.are_latest(progress.earlier, kind, date, baseline)
  require 0 <= i < progress.earlier.size

  spec later = if i == 0 { progress.current } else { progress.earlier[i - 1] }
  spec gap =
    time.epoch_day(later.period.first) - time.epoch_day(progress.earlier[i].period.last) - 1

  claim gap >= 0
  claim if baseline is :previous_periods { gap == 0 }

  if baseline is :previous_years {
    step = tracker.calendar.periods_per_year(kind)
    number = tracker.calendar.number_of(kind, date.day_number()) - i * step
    if step > 1 {
      calendar.starts_rise(tracker.calendar, kind, number - step + 1, number)
    }
  }
}

// The working days so far, and those left that a pace is spread over, are the calendar's.
pub proof fn working_days_are_the_calendars(
  tracker: Tracker,
  progress: Progress,
  kind: Kind,
  date: Date,
  end: Int,
) {
  require tracker.is_reported_by(progress, kind, date, end)

  spec first = time.epoch_day(progress.current.period.first)
  spec last = time.epoch_day(progress.current.period.last)

  claim progress.current.working_days_elapsed() == tracker.working_days(first, end)
  claim progress.current.working_days_left() == tracker.working_days(end, last + 1)

  shape = progress.current
  labels_count_working_days(tracker, shape, 0, shape.days_elapsed())
  labels_count_working_days(tracker, shape, shape.days_elapsed(), shape.days.size)
}

// Counts the working days from `first` up to `end`, which is left out.
spec fn Tracker.working_days(self, first: Int, end: Int) -> Int {
  range_list(first, end).count(day => @calendar.works_on(time.date_of_epoch_day(day)))
}

proof fn labels_count_working_days(tracker: Tracker, shape: Shape, from: Int, to: Int) {
  require tracker.has_labels_of(shape), 0 <= from <= to <= shape.days.size

  spec first = time.epoch_day(shape.period.first)

  claim shape.days[from..to].count(day => day.is_working)
    == tracker.working_days(first + from, first + to)

  if from < to {
    labels_count_working_days(tracker, shape, from, to - 1)
    time.epoch_day_round_trip(shape.days[to - 1].date)
  }
}

// Each side of a comparison lists days of its own period that are before `end`, each once, and its
// total is the exact sum of the amounts that are recorded on them.
pub proof fn comparisons_are_exact(
  tracker: Tracker,
  progress: Progress,
  kind: Kind,
  date: Date,
  end: Int,
  alignment: Alignment,
) {
  require tracker.is_reported_by(progress, kind, date, end)
  claim if progress.compare(alignment) returns comparisons {
    every found in comparisons {
      tracker.is_exact(found.current, end) and tracker.is_exact(found.earlier, end)
    }
  }

  prove every shape in [progress.current] + progress.earlier {
    every part: Part {
      if part.is_of(shape) { tracker.is_exact(part, end) }
    }
  } by {
    part_is_exact(tracker, shape, part, end)
  }
}

spec fn Tracker.is_exact(self, part: Part, end: Int) -> Bool {
  (every date in part.days { part.period.has(date) and time.epoch_day(date) < end })
    and part.days.all_distinct(date => time.epoch_day(date))
    and part.total == part.days.sum(date => @ledger.total_on(time.epoch_day(date)))
}

proof fn part_is_exact(tracker: Tracker, shape: Shape, part: Part, end: Int) {
  require tracker.has_totals_of(shape), part.is_of(shape)
  require time.epoch_day(shape.period.first) + shape.days_elapsed() <= end
  claim tracker.is_exact(part, end)

  prove every at in 0..shape.days_elapsed() {
    shape.total_at(at) == tracker.ledger.total_on(time.epoch_day(shape.period.first) + at)
  }

  sum_same(
    part.days,
    date => shape.total_at(shape.position_of(date)),
    date => tracker.ledger.total_on(time.epoch_day(date)),
  )
}

// A comparison never sets a part of one period against more or less of another, going by the dates
// that it lists and the calendar alone.
pub proof fn comparisons_are_like_for_like(
  tracker: Tracker,
  progress: Progress,
  kind: Kind,
  date: Date,
  end: Int,
  alignment: Alignment,
) {
  require tracker.is_reported_by(progress, kind, date, end)
  claim if progress.compare(alignment) returns comparisons {
    every found in comparisons { tracker.is_like_for_like(found, alignment) }
  }

  prove every shape in progress.earlier {
    every found: Comparison {
      if found.is_of(progress.current, shape, alignment) {
        tracker.is_like_for_like(found, alignment)
      }
    }
  } by {
    comparison_is_like_for_like(tracker, progress.current, shape, found, alignment)
  }
}

spec fn Tracker.is_like_for_like(self, found: Comparison, alignment: Alignment) -> Bool {
  (now, then) = (found.current, found.earlier)
  now.period.kind == then.period.kind
    and now.days.size == then.days.size
    and @has_partners_of(now, then, alignment)
    and @has_partners_of(then, now, alignment)
}

// For each date that `other` lists, `part` lists a partner.
spec fn Tracker.has_partners_of(self, part: Part, other: Part, alignment: Alignment) -> Bool {
  every wanted in other.days { @lists_partner(part, other.period, wanted, alignment) }
}

spec fn Tracker.lists_partner(
  self,
  part: Part,
  period: Period,
  wanted: Date,
  alignment: Alignment,
) -> Bool {
  any date in part.days { @are_partners(part.period, date, period, wanted, alignment) }
}

spec fn Tracker.are_partners(
  self,
  period: Period,
  date: Date,
  other_period: Period,
  other: Date,
  alignment: Alignment,
) -> Bool {
  if @calendar.name_on(date) != @calendar.name_on(other) { return false }
  if @calendar.name_on(date) is some(name) {
    return @named_before(period, date, name) == @named_before(other_period, other, name)
  }

  match alignment {
    :by_date => @have_same_date(period, date, other_period, other)
    :by_weekday => time.weekday_of(date) == time.weekday_of(other)
      and weeks_into(period, date) == weeks_into(other_period, other)
    :by_working_days => @calendar.works_on(date)
      and @calendar.works_on(other)
      and @worked_before(period, date) == @worked_before(other_period, other)
  }
}

// In corresponding months, they're both last days, or both other days with the same number.
spec fn Tracker.have_same_date(
  self,
  period: Period,
  date: Date,
  other_period: Period,
  other: Date,
) -> Bool {
  (month, day) = @calendar.month_and_day(date, period.kind, period.first.day_number())
  (other_month, other_day) =
    @calendar.month_and_day(other, other_period.kind, other_period.first.day_number())
  is_last = @calendar.is_last_day(date, period.kind)
  month == other_month
    and is_last == @calendar.is_last_day(other, other_period.kind)
    and (is_last or day == other_day)
}

spec fn weeks_into(period: Period, date: Date) -> Int {
  (time.epoch_day(date) - time.epoch_day(period.first)) / 7
}

spec fn Tracker.worked_before(self, period: Period, date: Date) -> Int {
  @working_days(time.epoch_day(period.first), time.epoch_day(date))
}

spec fn Tracker.named_before(self, period: Period, date: Date, name: Text) -> Int {
  @days_named(name, time.epoch_day(period.first), time.epoch_day(date))
}

// Counts the days with this name from `first` up to `end`, which is left out.
spec fn Tracker.days_named(self, name: Text, first: Int, end: Int) -> Int {
  range_list(first, end).count(day => @calendar.name_on(time.date_of_epoch_day(day)) == name)
}

proof fn labels_count_names(tracker: Tracker, shape: Shape, name: Text, to: Int) {
  require tracker.has_labels_of(shape), 0 <= to <= shape.days.size

  spec first = time.epoch_day(shape.period.first)

  claim shape.days[..to].count(day => day.name == name)
    == tracker.days_named(name, first, first + to)

  if to > 0 {
    labels_count_names(tracker, shape, name, to - 1)
    time.epoch_day_round_trip(shape.days[to - 1].date)
  }
}

proof fn comparison_is_like_for_like(
  tracker: Tracker,
  current: Shape,
  earlier: Shape,
  found: Comparison,
  alignment: Alignment,
) {
  require tracker.has_labels_of(current), tracker.has_labels_of(earlier)
  require current.period.kind == earlier.period.kind, earlier.days_left() == 0
  require found.is_of(current, earlier, alignment)
  claim tracker.is_like_for_like(found, alignment)

  partners_are_listed(tracker, current, found.current, earlier, found.earlier, alignment)
  partners_are_listed(tracker, earlier, found.earlier, current, found.current, alignment)
}

proof fn partners_are_listed(
  tracker: Tracker,
  shape: Shape,
  part: Part,
  other_shape: Shape,
  other: Part,
  alignment: Alignment,
) {
  require tracker.has_labels_of(shape), tracker.has_labels_of(other_shape)
  require part.is_of(shape), part.lists_partners(shape.elapsed(), other_shape.elapsed(), alignment)
  require other.is_of(other_shape)
  require other.lists_partners(other_shape.elapsed(), shape.elapsed(), alignment)
  claim tracker.has_partners_of(part, other, alignment)

  (days, others) = (shape.elapsed(), other_shape.elapsed())
  prove every wanted in other.days {
    tracker.lists_partner(part, other.period, wanted, alignment)
  } by {
    at = other_shape.position_of(wanted)
    time.epoch_day_round_trip(others[at].date)
    time.epoch_day_round_trip(wanted)
    prove others[at].date == wanted
    prove pairing.has_partner(others, at, days, alignment)
    prove every partner in 0..days.size {
      if pairing.are_partners(others, at, days, partner, alignment) {
        tracker.lists_partner(part, other.period, wanted, alignment)
      }
    } by {
      labels_count_working_days(tracker, shape, 0, partner)
      labels_count_working_days(tracker, other_shape, 0, at)
      if others[at].name is some(name) {
        labels_count_names(tracker, shape, name, partner)
        labels_count_names(tracker, other_shape, name, at)
      }

      prove pairing.are_partners(days, partner, others, at, alignment)
      prove part.days.has(days[partner].date)
      prove tracker.are_partners(part.period, days[partner].date, other.period, wanted, alignment)
    }
  }
}
