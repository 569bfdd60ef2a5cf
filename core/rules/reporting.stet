// What a report should hold. `through` and `before` claim this of their result.

part of tracker

spec fn Tracker.has_period_so_far(self, kind: Kind, date: Date) -> Bool {
  @ledger.has(date.day_number())
    and @calendar.period_of(kind, date) is some(period)
    and @ledger.has(period.first.day_number())
}

// The progress is of the date's period, has the total of its days before `end`, and is measured
// only against complete earlier periods.
spec fn Tracker.is_reported_by(self, progress: Progress, kind: Kind, date: Date, end: Int) -> Bool {
  first = progress.current.period.first.day_number()
  @calendar.period_of(kind, date) == progress.current.period
    and progress.total() == @ledger.sum(first, end)
    and @has_totals_of(progress.current)
    and @has_labels_of(progress.current)
    and progress.current.days_left() == progress.current.period.last.day_number() + 1 - end
    and @are_occasions_among(progress.occasions_left, progress.current.left(), end)
    and every shape in progress.earlier { @is_complete(shape, kind, first) }
}

// There's one for each of these days that has a name, in the same order.
spec fn Tracker.are_occasions_among(self, occasions: [Occasion], left: [Day], end: Int) -> Bool {
  named = left.filter(day => day.name is not none)
  occasions.size == named.size and every i, found in occasions {
    found.date == named[i].date and named[i].name == found.name and @has_source_of(found, end)
  }
}

// It's expected from the latest kept day before `end` that has its name, if there is one.
spec fn Tracker.has_source_of(self, found: Occasion, end: Int) -> Bool {
  source =
    found.expected_from else return @calendar.is_latest(none, found.name, @ledger.first_day, end)
  @calendar.is_latest(source.date, found.name, @ledger.first_day, end)
    and source.amount == @ledger.total_on(time.epoch_day(source.date))
}

// The shape's period ended before the day `limit`, and all of its days are kept and counted.
spec fn Tracker.is_complete(self, shape: Shape, kind: Kind, limit: Int) -> Bool {
  (first, last) = (shape.period.first.day_number(), shape.period.last.day_number())
  shape.period.kind == kind
    and @ledger.first_day <= first <= last < limit
    and shape.days_left() == 0
    and shape.total() == @ledger.sum(first, last + 1)
    and @has_totals_of(shape)
    and @has_labels_of(shape)
}

// Each running total is the sum of the period's days up to it.
spec fn Tracker.has_totals_of(self, shape: Shape) -> Bool {
  first = time.epoch_day(shape.period.first)
  @ledger.first_day <= first
    and first + shape.running_totals.size <= @ledger.last_day() + 1
    and every at, running in shape.running_totals { running == @ledger.sum(first, first + at + 1) }
}

spec fn Tracker.has_labels_of(self, shape: Shape) -> Bool {
  @calendar.has_labeled(shape.days, shape.period.kind, shape.period.first.day_number())
}

// These are the periods that the baseline names, most recent first. There are `history` of them,
// unless the next one would begin before the days that are kept.
spec fn Tracker.are_latest(
  self,
  earlier: [Shape],
  kind: Kind,
  date: Date,
  baseline: Baseline,
) -> Bool {
  if not @calendar.covers(date) { return false }
  number = @calendar.number_of(kind, date.day_number())
  step = match baseline {
    :previous_periods => 1
    :previous_years => @calendar.periods_per_year(kind)
  }

  next = number - (earlier.size + 1) * step
  @count_back(earlier, kind, number, step)
    and earlier.size <= @history
    and (earlier.size == @history or next < 0 or @calendar.start(kind, next) < @ledger.first_day)
}

// The shapes are of the periods that are one step before `number`, two steps before it, and so on.
spec fn Tracker.count_back(self, earlier: [Shape], kind: Kind, number: Int, step: Int) -> Bool {
  every i, shape in earlier {
    @calendar.is_numbered(shape.period, kind, number - (i + 1) * step)
  }
}
