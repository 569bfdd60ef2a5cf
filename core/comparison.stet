// Compares a period so far with the matching part of an earlier one.

import time { Date }
import ./calendar { Day, Period }
import ./matching { Alignment }
import ./shape { Shape }

// Some of a period's days, in order, and their total.
pub data Part { period: Period, days: List<Date>, total: Int }

// `current` leaves out the days at the end that `earlier` has no match for, so its total isn't
// always the period's total so far. `change` is its total less the earlier one.
pub data Comparison { current: Part, earlier: Part, change: Int }

// The change as a percentage of the earlier total's size, so a smaller loss is a rise. It's none if
// that total is 0.
pub fn Comparison.percent_change(self) -> F64? {
  if @earlier.total == 0 { none } else { 100.0 * F64(@change) / F64(@earlier.total).abs() }
}

// Returns none if no day so far has a match.
internal fn compare(current: Shape, earlier: Shape, alignment: Alignment) -> Comparison? {
  require earlier.days_left() == 0
  claim (result is not none) == matching.has_match(current.elapsed(), earlier.days, alignment)
  claim if result is some(found) { found.is_of(current, earlier, alignment) }

  matched = matching.line_up(current.elapsed(), earlier.days, alignment)
  if matched.current.is_empty() { return none }
  (now, then) = (part(current, matched.current), part(earlier, matched.earlier))
  Comparison { current: now, earlier: then, change: now.total - then.total }
}

fn part(shape: Shape, positions: [Int]) -> Part {
  proved require every at in positions { 0 <= at < shape.days_elapsed() }
  proved require positions.all_distinct(at => at)
  claim result.is_of(shape) and result.days.size == positions.size
  claim every at, day in shape.days { result.days.has(day.date) == positions.has(at) }
  claim if every i, at in positions { at == i } { result.starts_period() }

  days = positions.map(at => shape.days[at].date).sorted()
  proof sorted_dates_add_up(shape, positions, days)
  proof if every i, at in positions { at == i } {
    rising_dates_have_no_gap(days, time.epoch_day(shape.period.first))
  }

  Part { period: shape.period, days, total: positions.sum(at => shape.total_on(at)) }
}

// The claims above are written in these terms.

// Each side is a part of its shape, and the two parts match as the alignment says.
internal spec fn Comparison.is_of(
  self,
  current: Shape,
  earlier: Shape,
  alignment: Alignment,
) -> Bool {
  (now, then) = (@current.days.size, @earlier.days.size)
  start_together = @current.starts_period() and @earlier.starts_period()
  @current.is_of(current)
    and @earlier.is_of(earlier)
    and now > 0
    and then > 0
    and @change == @current.total - @earlier.total
    and match alignment {
      :by_date =>
        start_together and matching.end_on_same_date(current.elapsed(), now, earlier.days, then)
      :by_weekday => now == then
        and @current.lists_twins(current.elapsed(), earlier.days)
        and @earlier.lists_twins(earlier.days, current.elapsed())
      :by_working_days => start_together
        and matching.end_on_same_working_day(current.elapsed(), now, earlier.days, then)
    }
}

// Of these days, the part lists just those that have a twin among the others.
internal spec fn Part.lists_twins(self, days: [Day], others: [Day]) -> Bool {
  every at, day in days { @days.has(day.date) == matching.has_twin(days, at, others) }
}

// The part lists days that the shape has counted, each once and in order, and has their total.
internal spec fn Part.is_of(self, shape: Shape) -> Bool {
  @period == shape.period
    and (every date in @days { 0 <= shape.position_of(date) < shape.days_elapsed() })
    and (every i in 1..@days.size { time.epoch_day(@days[i - 1]) < time.epoch_day(@days[i]) })
    and @total == @days.sum(date => shape.amount_at(shape.position_of(date)))
}

// The days run unbroken from the period's first.
internal spec fn Part.starts_period(self) -> Bool {
  every i, date in @days { time.epoch_day(date) == time.epoch_day(@period.first) + i }
}

proof fn sorted_dates_add_up(shape: Shape, positions: [Int], days: [Date]) {
  require every at in positions { 0 <= at < shape.days.size }
  require is_permutation(days, positions.map(at => shape.days[at].date))
  claim days.sum(date => shape.amount_at(shape.position_of(date)))
    == positions.sum(at => shape.amount_at(at))
}

// Rising dates that span only as many days as there are dates can have no gap.
proof fn rising_dates_have_no_gap(days: [Date], first: Int) {
  require every i in 1..days.size { time.epoch_day(days[i - 1]) < time.epoch_day(days[i]) }
  require every date in days { first <= time.epoch_day(date) < first + days.size }
  claim every i, date in days { time.epoch_day(date) == first + i } by {
    // A date has to leave room for those before it, and for those after it.
    rise_by_a_day_or_more(days, 0, i)
    rise_by_a_day_or_more(days, i, days.size - 1)
  }
}

proof fn rise_by_a_day_or_more(days: [Date], a: Int, b: Int) {
  require every i in 1..days.size { time.epoch_day(days[i - 1]) < time.epoch_day(days[i]) }
  require 0 <= a <= b < days.size
  claim time.epoch_day(days[b]) - time.epoch_day(days[a]) >= b - a
}
