// Compares a period so far with the matching part of an earlier one.

part rules/comparison, lemmas/comparison

import time { Date }
import ./calendar { Day, Period }
import ./pairing { Alignment }
import ./shape { Shape }

// Some of a period's days, in order, and their total.
pub data Part { period: Period, days: List<Date>, total: Int }

// Each side has just the days that have a partner on the other, so `current`'s total isn't always
// the period's total so far. `change` is its total less the earlier one.
pub data Comparison { current: Part, earlier: Part, change: Int }

// The change as a percentage of the earlier total's size, so a smaller loss is a rise. It's none if
// that total is 0.
pub fn Comparison.percent_change(self) -> F64? {
  if @earlier.total == 0 { none } else { 100.0 * F64(@change) / F64(@earlier.total).abs() }
}

// Returns none if no day so far has a partner.
internal fn compare(current: Shape, earlier: Shape, alignment: Alignment) -> Comparison? {
  require earlier.days_left() == 0
  claim (result is not none) == pairing.has_pair(current.elapsed(), earlier.days, alignment)
  claim if result is some(found) { found.is_of(current, earlier, alignment) }

  pairs = pairing.pair_up(current.elapsed(), earlier.days, alignment)
  if pairs.current.is_empty() { return none }
  (now, then) = (part(current, pairs.current), part(earlier, pairs.earlier))
  Comparison { current: now, earlier: then, change: now.total - then.total }
}

fn part(shape: Shape, positions: [Int]) -> Part {
  proved require every at in positions { 0 <= at < shape.days_elapsed() }
  proved require positions.all_distinct(at => at)
  claim result.is_of(shape) and result.days.size == positions.size
  claim every at, day in shape.days { result.days.has(day.date) == positions.has(at) }

  days = positions.map(at => shape.days[at].date).sorted()
  proof sorted_dates_add_up(shape, positions, days)
  proof sorted_dates_rise(shape, positions, days)
  Part { period: shape.period, days, total: positions.sum(at => shape.day_total_at(at)) }
}
