// What's promised of a report's comparisons.

part of tracker

// Each side of a comparison lists days of its own period that are before `end`, each once, and its
// total is the exact sum of the amounts that are recorded on them.
pub proof fn comparisons_are_exact(
  tracker: Tracker,
  progress: Progress,
  kind: Kind,
  date: Date,
  end: Int,
  alignment: Alignment,
) {
  require tracker.is_reported_by(progress, kind, date, end)
  claim if progress.compare(alignment) returns comparisons {
    every found in comparisons {
      tracker.is_exact(found.current, end) and tracker.is_exact(found.earlier, end)
    }
  }

  every_part_is_exact(tracker, progress, kind, date, end)
}

// A comparison never sets a part of one period against more or less of another, going by the dates
// that it lists and the calendar alone.
pub proof fn comparisons_are_like_for_like(
  tracker: Tracker,
  progress: Progress,
  kind: Kind,
  date: Date,
  end: Int,
  alignment: Alignment,
) {
  require tracker.is_reported_by(progress, kind, date, end)
  claim if progress.compare(alignment) returns comparisons {
    every found in comparisons { tracker.is_like_for_like(found, alignment) }
  }

  every_comparison_is_like_for_like(tracker, progress, kind, date, end, alignment)
}

// The promises above are written in these terms.

spec fn Tracker.is_exact(self, part: Part, end: Int) -> Bool {
  (every date in part.days { part.period.has(date) and time.epoch_day(date) < end })
    and part.days.all_distinct(date => time.epoch_day(date))
    and part.total == part.days.sum(date => @ledger.total_on(time.epoch_day(date)))
}

spec fn Tracker.is_like_for_like(self, found: Comparison, alignment: Alignment) -> Bool {
  (now, then) = (found.current, found.earlier)
  now.period.kind == then.period.kind
    and now.days.size == then.days.size
    and @has_partners_of(now, then, alignment)
    and @has_partners_of(then, now, alignment)
}

// For each date that `other` lists, `part` lists a partner.
spec fn Tracker.has_partners_of(self, part: Part, other: Part, alignment: Alignment) -> Bool {
  every wanted in other.days { @lists_partner(part, other.period, wanted, alignment) }
}

spec fn Tracker.lists_partner(
  self,
  part: Part,
  period: Period,
  wanted: Date,
  alignment: Alignment,
) -> Bool {
  any date in part.days { @are_partners(part.period, date, period, wanted, alignment) }
}

spec fn Tracker.are_partners(
  self,
  period: Period,
  date: Date,
  other_period: Period,
  other: Date,
  alignment: Alignment,
) -> Bool {
  if @calendar.name_on(date) != @calendar.name_on(other) { return false }
  if @calendar.name_on(date) is some(name) {
    return @named_before(period, date, name) == @named_before(other_period, other, name)
  }

  match alignment {
    :by_date => @have_same_date(period, date, other_period, other)
    :by_weekday => time.weekday_of(date) == time.weekday_of(other)
      and weeks_into(period, date) == weeks_into(other_period, other)
    :by_working_days => @calendar.works_on(date)
      and @calendar.works_on(other)
      and @worked_before(period, date) == @worked_before(other_period, other)
  }
}

// In corresponding months, they're both last days, or both other days with the same number.
spec fn Tracker.have_same_date(
  self,
  period: Period,
  date: Date,
  other_period: Period,
  other: Date,
) -> Bool {
  (month, day) = @calendar.month_and_day(date, period.kind, period.first.day_number())
  (other_month, other_day) =
    @calendar.month_and_day(other, other_period.kind, other_period.first.day_number())
  is_last = @calendar.is_last_day(date, period.kind)
  month == other_month
    and is_last == @calendar.is_last_day(other, other_period.kind)
    and (is_last or day == other_day)
}

spec fn weeks_into(period: Period, date: Date) -> Int {
  (time.epoch_day(date) - time.epoch_day(period.first)) / 7
}

spec fn Tracker.worked_before(self, period: Period, date: Date) -> Int {
  @working_days(time.epoch_day(period.first), time.epoch_day(date))
}

spec fn Tracker.named_before(self, period: Period, date: Date, name: Text) -> Int {
  @days_named(name, time.epoch_day(period.first), time.epoch_day(date))
}

// Counts the days with this name from `first` up to `end`, which is left out.
spec fn Tracker.days_named(self, name: Text, first: Int, end: Int) -> Int {
  range_list(first, end).count(day => @calendar.name_on(time.date_of_epoch_day(day)) == name)
}
