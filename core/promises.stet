// What follows from the claims of a tracker and its Progress, in terms of dates and amounts.
//
// Each of these starts from just what `through` and `before` claim of their result.

part of tracker

// No earlier period is used twice, and the previous periods lead up to this one without a gap.
pub proof fn earlier_periods_are_in_order(
  tracker: Tracker,
  progress: Progress,
  kind: Kind,
  date: Date,
  end: Int,
  baseline: Baseline,
  i: Int,
) {
  require tracker.is_reported_by(progress, kind, date, end)
  require tracker.are_latest(progress.earlier, kind, date, baseline)
  require 0 <= i < progress.earlier.size

  spec later = if i == 0 { progress.current } else { progress.earlier[i - 1] }
  spec gap =
    time.epoch_day(later.period.first) - time.epoch_day(progress.earlier[i].period.last) - 1

  claim gap >= 0
  claim if baseline is :previous_periods { gap == 0 }

  if baseline is :previous_years {
    step = tracker.calendar.periods_per_year(kind)
    number = tracker.calendar.number_of(kind, date.day_number()) - i * step
    if step > 1 {
      calendar.starts_rise(tracker.calendar, kind, number - step + 1, number)
    }
  }
}
