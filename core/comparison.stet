// Compares a period so far with the matching part of an earlier one.

import time { Date }
import ./calendar { Period }
import ./matching { Alignment }
import ./shape { Shape }

// Some of a period's days, in order, and their total.
pub data Part { period: Period, days: List<Date>, total: Int }

// `current` leaves out the days at the end that `earlier` has no match for, so its total isn't
// always the period's total so far. `change` is its total less the earlier one.
pub data Comparison { current: Part, earlier: Part, change: Int }

// The change as a percentage of the earlier total's size, so a smaller loss is a rise. It's none if
// that total is 0.
pub fn Comparison.percent_change(self) -> F64? {
  if @earlier.total == 0 { none } else { 100.0 * F64(@change) / F64(@earlier.total).abs() }
}

// Returns none if no day so far has a match.
internal fn compare(current: Shape, earlier: Shape, alignment: Alignment) -> Comparison? {
  require earlier.days_left() == 0

  matched = matching.line_up(current.elapsed(), earlier.days, alignment)
  if matched.current.is_empty() { return none }
  (now, then) = (part(current, matched.current), part(earlier, matched.earlier))
  Comparison { current: now, earlier: then, change: now.total - then.total }
}

fn part(shape: Shape, positions: [Int]) -> Part {
  Part {
    period: shape.period,
    days: positions.map(at => shape.days[at].date).sorted(),
    total: positions.sum(at => shape.total_on(at)),
  }
}
