// Compares a period so far with the matching part of an earlier one.

import time { Date }
import ./calendar { Day, Period }
import ./pairing { Alignment }
import ./shape { Shape }

// Some of a period's days, in order, and their total.
pub data Part { period: Period, days: List<Date>, total: Int }

// Each side has just the days that have a partner on the other, so `current`'s total isn't always
// the period's total so far. `change` is its total less the earlier one.
pub data Comparison { current: Part, earlier: Part, change: Int }

// The change as a percentage of the earlier total's size, so a smaller loss is a rise. It's none if
// that total is 0.
pub fn Comparison.percent_change(self) -> F64? {
  if @earlier.total == 0 { none } else { 100.0 * F64(@change) / F64(@earlier.total).abs() }
}

// Returns none if no day so far has a partner.
internal fn compare(current: Shape, earlier: Shape, alignment: Alignment) -> Comparison? {
  require earlier.days_left() == 0
  claim (result is not none) == pairing.has_pair(current.elapsed(), earlier.days, alignment)
  claim if result is some(found) { found.is_of(current, earlier, alignment) }

  pairs = pairing.pair_up(current.elapsed(), earlier.days, alignment)
  if pairs.current.is_empty() { return none }
  (now, then) = (part(current, pairs.current), part(earlier, pairs.earlier))
  Comparison { current: now, earlier: then, change: now.total - then.total }
}

fn part(shape: Shape, positions: [Int]) -> Part {
  proved require every at in positions { 0 <= at < shape.days_elapsed() }
  proved require positions.all_distinct(at => at)
  claim result.is_of(shape) and result.days.size == positions.size
  claim every at, day in shape.days { result.days.has(day.date) == positions.has(at) }

  days = positions.map(at => shape.days[at].date).sorted()
  proof sorted_dates_add_up(shape, positions, days)
  proof sorted_dates_rise(shape, positions, days)
  Part { period: shape.period, days, total: positions.sum(at => shape.day_total_at(at)) }
}

// The claims above are written in these terms.

// Each side is a part of its shape, and their days are partners as the alignment says.
internal spec fn Comparison.is_of(
  self,
  current: Shape,
  earlier: Shape,
  alignment: Alignment,
) -> Bool {
  @current.is_of(current)
    and @earlier.is_of(earlier)
    and @current.days.size > 0
    and @current.days.size == @earlier.days.size
    and @change == @current.total - @earlier.total
    and @current.lists_partners(current.elapsed(), earlier.days, alignment)
    and @earlier.lists_partners(earlier.days, current.elapsed(), alignment)
}

// Of these days, the part lists just those that have a partner among the others.
internal spec fn Part.lists_partners(
  self,
  days: [Day],
  others: [Day],
  alignment: Alignment,
) -> Bool {
  every at, day in days {
    @days.has(day.date) == pairing.has_partner(days, at, others, alignment)
  }
}

// The part lists days that the shape has counted, each once and in order, and has their total.
internal spec fn Part.is_of(self, shape: Shape) -> Bool {
  @period == shape.period
    and (every date in @days { 0 <= shape.position_of(date) < shape.days_elapsed() })
    and (every i in 1..@days.size { time.epoch_day(@days[i - 1]) < time.epoch_day(@days[i]) })
    and @total == @days.sum(date => shape.total_at(shape.position_of(date)))
}

proof fn sorted_dates_add_up(shape: Shape, positions: [Int], days: [Date]) {
  require every at in positions { 0 <= at < shape.days.size }
  require is_permutation(days, positions.map(at => shape.days[at].date))
  claim days.sum(date => shape.total_at(shape.position_of(date)))
    == positions.sum(at => shape.total_at(at))
}

proof fn sorted_dates_rise(shape: Shape, positions: [Int], days: [Date]) {
  require positions.all_distinct(at => at), every at in positions { 0 <= at < shape.days.size }
  require is_permutation(days, positions.map(at => shape.days[at].date))
  require every i in 1..days.size { days[i - 1] <= days[i] }
  claim every i in 1..days.size { time.epoch_day(days[i - 1]) < time.epoch_day(days[i]) }
  claim every at, day in shape.days { days.has(day.date) == positions.has(at) }

  dates = positions.map(at => shape.days[at].date)
  prove dates.all_distinct(date => time.epoch_day(date))
  prove every at, day in shape.days { dates.has(day.date) == positions.has(at) }
}
