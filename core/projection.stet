// Projects a period's final total from the shapes of earlier periods.
//
// The earlier periods are split at the matching point. Their average day before it says what the
// days so far would usually bring, and their average day after it says the same for the days left.
// Going by averages, and not by totals, allows for periods that have different numbers of days.

import ./calendar { Day }
import ./fraction { Fraction }
import ./matching { Alignment }
import ./refusal { Refusal }
import ./shape { Shape }

// - `scaled`: the days left will be as far above or below the usual as the days so far were.
// - `unscaled`: the days left will bring what they usually do.
pub type Method = scaled | unscaled

pub data Projection { total: Int, method: Method }

// Scaling waits until a tenth of the usual total is in. Before that, one early or late order would
// be multiplied many times over.
const most_to_multiply = 9

// Returns none if there's no earlier period, or if one of the period's days has no like in them.
internal fn project(current: Shape, earlier: [Shape], alignment: Alignment) -> Projection? {
  require every shape in earlier { shape.days_left() == 0 }

  if earlier.is_empty() { return none }
  (before, after) = split(current, earlier, alignment)
  usual_so_far = try usual_total(current.elapsed(), alignment, before, after)
  usual_rest = try usual_total(current.left(), alignment, after, before)
  (rest, method) = expected_rest(current.total(), usual_so_far, usual_rest)
  total = rest.plus(Fraction(current.total())).rounded() else fail Refusal.too_large
  Projection { total, method }
}

fn expected_rest(so_far: Int, usual_so_far: Fraction, usual_rest: Fraction) -> (Fraction, Method) {
  // A ratio means nothing if it mixes gains with losses.
  if usual_rest.over(usual_so_far) is some(ratio)
      and ratio.sign() >= 0
      and so_far.sign() != -usual_so_far.sign()
      and ratio.is_at_most(most_to_multiply) {
    return (ratio.times(so_far), :scaled)
  }

  (usual_rest, :unscaled)
}

// A day is only averaged with others of its group.
type Group = any_day | weekday(Int) | working_day | day_off

fn group_of(day: Day, alignment: Alignment) -> Group {
  match alignment {
    :by_date => :any_day
    :by_weekday => :weekday(day.date.weekday())
    :by_working_days => if day.is_working { :working_day } else { :day_off }
  }
}

// The daily totals of some earlier days.
type Samples = Map<Group, List<Int>>

// Returns the earlier days that match the days so far, and then all the others.
fn split(current: Shape, earlier: [Shape], alignment: Alignment) -> (Samples, Samples) {
  var before = Samples(), after = Samples()
  for shape in earlier {
    matched = Set.of(matching.line_up(current.elapsed(), shape.days, alignment).earlier)
    for at, day in shape.days {
      edit samples = if matched.has(at) { before } else { after }
      samples.get_or_insert(group_of(day, alignment), []).push(shape.total_on(at))
    }
  }

  (before, after)
}

// What these days would bring if each were its group's average. A group that this side of the
// matching point lacks is taken from the other side.
fn usual_total(
  days: [Day],
  alignment: Alignment,
  this_side: Samples,
  other_side: Samples,
) -> Fraction? {
  var total = Fraction(0)
  for group, alike in days.group_by(day => group_of(day, alignment)) {
    if (this_side.get(group) else other_side.get(group)) is some(totals) {
      total = total.plus(Fraction(totals.sum(), totals.size).times(alike.size))
    } else if group is not :day_off {
      // A first day off can be expected to bring nothing, but any other day would be a guess.
      return none
    }
  }

  total
}
