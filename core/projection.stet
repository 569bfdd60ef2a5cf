// Projects a period's final total from the shapes of earlier periods.
//
// The earlier periods are split at the matching point. Their average day before it says what the
// days so far would usually bring, and their average day after it says the same for the days left.
// Going by averages, and not by totals, allows for periods that have different numbers of days.

part projection_lemmas, projection_rule

import time
import ./calendar { Day }
import ./fraction { Fraction, Ratio }
import ./matching { Alignment }
import ./refusal { Refusal }
import ./shape { Shape }

// - `scaled`: the days left will be as far above or below the usual as the days so far were.
// - `unscaled`: the days left will bring what they usually do.
pub type Method = scaled | unscaled

pub data Projection { total: Int, method: Method }

// Scaling waits until a tenth of the usual total is in. Before that, one early or late order would
// be multiplied many times over.
const most_to_multiply = 9

// Returns none if there's no earlier period, or if one of the period's days has no like in them.
internal fn project(current: Shape, earlier: [Shape], alignment: Alignment) -> Projection? {
  require every shape in earlier { shape.days_left() == 0 }
  spec basis = Basis { current, earlier, alignment }

  claim (succeeds and result is none) == not basis.can_project()
  claim fails
    == (basis.can_project() and not (Int.min_value() <= basis.finish() <= Int.max_value()))
  claim if fails { fails :too_large }
  claim if succeeds and result is some(found) {
    found.total == basis.finish() and found.method == basis.method()
  }

  if earlier.is_empty() { return none }
  (before, after) = split(current, earlier, alignment)
  prove every day in current.days {
    basis.has_like(day)
      == (before.has(group_of(day, alignment)) or after.has(group_of(day, alignment)))
  } by {
    likes_are_sampled(basis, day)
  }

  usual_so_far = try usual_total(current.elapsed(), alignment, before, after)
  usual_rest = try usual_total(current.left(), alignment, after, before)
  spec sides_so_far = Sides { alignment, this_side: before, other_side: after }
  spec sides_left = Sides { alignment, this_side: after, other_side: before }
  proof samples_give_usual(basis, current.elapsed(), true, sides_so_far)
  proof samples_give_usual(basis, current.left(), false, sides_left)

  // With no matching part, as after an opening holiday, nothing shows how the period is doing.
  (rest, method) = if has_matching_part(current, earlier, alignment) {
    expected_rest(current.total(), usual_so_far, usual_rest)
  } else {
    (usual_rest, :unscaled)
  }

  so_far = Fraction(current.total())
  spec expected = basis.usual().expected_rest(current.total())
  prove so_far.equals(Ratio { top: current.total() * expected.bottom, bottom: expected.bottom })

  total = rest.plus(so_far).rounded() else fail Refusal.too_large
  Projection { total, method }
}

fn has_matching_part(current: Shape, earlier: [Shape], alignment: Alignment) -> Bool {
  claim result == Basis { current, earlier, alignment }.has_match()

  earlier.any(shape => matching.line_up(current.elapsed(), shape.days, alignment).current.size > 0)
}

fn expected_rest(so_far: Int, usual_so_far: Fraction, usual_rest: Fraction) -> (Fraction, Method) {
  claim every usual: Usual {
    if usual.has_match
        and usual_so_far.equals(usual.so_far)
        and usual_rest.equals(usual.rest)
        and usual.so_far.bottom == usual.rest.bottom {
      result.0.equals(usual.expected_rest(so_far)) and result.1 == usual.method(so_far)
    }
  }

  // A ratio means nothing if it mixes gains with losses.
  if usual_rest.over(usual_so_far) is some(ratio)
      and ratio.sign() >= 0
      and so_far.sign() != -usual_so_far.sign()
      and ratio.is_at_most(most_to_multiply) {
    return (ratio.times(so_far), :scaled)
  }

  (usual_rest, :unscaled)
}

// A day is only averaged with others of its group.
type Group = last_day | other_day | weekday(Int) | working_day | day_off

fn group_of(day: Day, alignment: Alignment) -> Group {
  match alignment {
    :by_date => if day.place.day is :last { :last_day } else { :other_day }
    :by_weekday => :weekday(day.date.weekday())
    :by_working_days => if day.is_working { :working_day } else { :day_off }
  }
}

// The daily totals of some earlier days.
type Samples = Map<Group, List<Int>>

// Returns the earlier days that match the days so far, and then all the others.
fn split(current: Shape, earlier: [Shape], alignment: Alignment) -> (Samples, Samples) {
  proved require every shape in earlier { shape.days_left() == 0 }
  spec basis = Basis { current, earlier, alignment }

  claim every like: Day {
    holds(result.0, group_of(like, alignment), basis.samples(like, true))
  }

  claim every like: Day {
    holds(result.1, group_of(like, alignment), basis.samples(like, false))
  }

  var before = Samples(), after = Samples()
  for done, shape in earlier {
    invariant every like: Day {
      holds(before, group_of(like, alignment), basis.samples_of(earlier[..done], like, true))
    }

    invariant every like: Day {
      holds(after, group_of(like, alignment), basis.samples_of(earlier[..done], like, false))
    }

    matched = before_split(current, shape, alignment)
    for at, day in shape.days {
      invariant every like: Day {
        holds(
          before,
          group_of(like, alignment),
          basis.samples_of(earlier[..done], like, true) + basis.samples_in(shape, at, like, true),
        )
      }

      invariant every like: Day {
        holds(
          after,
          group_of(like, alignment),
          basis.samples_of(earlier[..done], like, false) + basis.samples_in(shape, at, like, false),
        )
      }

      edit samples = if matched.has(at) { before } else { after }
      samples.get_or_insert(group_of(day, alignment), []).push(shape.total_on(at))
    }
  }

  (before, after)
}

// The positions of the earlier period's days that stand for the days so far.
fn before_split(current: Shape, earlier: Shape, alignment: Alignment) -> Set<Int> {
  claim every at in 0..earlier.days.size {
    result.has(at) == is_before_split(current.elapsed(), earlier.days, at, alignment)
  }

  partnered = matching.line_up(current.elapsed(), earlier.days, alignment).earlier
  if alignment is :by_weekday { return Set.of(partnered) }
  last = partnered.max() else return Set()
  prove matching.has_partner(earlier.days, last, current.elapsed(), alignment)
  Set.of(List.filled_by(last + 1, at => at))
}

// What these days would bring if each were its group's average. A group that this side of the
// matching point lacks is taken from the other side.
fn usual_total(
  days: [Day],
  alignment: Alignment,
  this_side: Samples,
  other_side: Samples,
) -> Fraction? {
  spec sides = Sides { alignment, this_side, other_side }

  claim (result is not none) == every day in days {
    group = group_of(day, alignment)
    this_side.has(group) or other_side.has(group) or group is :day_off
  }

  claim every unit: Unit {
    if result is some(found) and sides.is_unit(unit.parts, days) {
      found.equals(sides.total(days, unit.parts))
    }
  }

  var total = Fraction(0)
  groups = days.group_by(day => group_of(day, alignment))
  for group, alike in groups {
    invariant every seen, _ in groups {
      _rest.has(seen) or this_side.has(seen) or other_side.has(seen) or seen is :day_off
    }

    invariant every unit: Unit {
      if sides.is_unit(unit.parts, days) {
        total.equals(sides.total_without(groups, _rest, unit.parts))
      }
    }

    if (this_side.get(group) else other_side.get(group)) is some(totals) {
      mean = Fraction(totals.sum(), totals.size)
      prove days.has(alike[0]) and sides.likes(alike[0]) == totals and sides.totals(group) == totals
      prove every unit: Unit {
        if sides.is_unit(unit.parts, days) {
          mean.equals(Ratio { top: average(totals, unit.parts), bottom: unit.parts })
        }
      } by {
        prove divides(totals.size, unit.parts)
        prove average(totals, unit.parts) * totals.size == totals.sum() * unit.parts
      }

      total = total.plus(mean.times(alike.size))
    } else if group is not :day_off {
      // A first day off can be expected to bring nothing, but any other day would be a guess.
      return none
    }
  }

  prove every unit: Unit {
    sides.total(days, unit.parts).top == sides.of_groups(groups.entry_list(), unit.parts)
  } by {
    adds_up_by_groups(sides, days, groups, unit.parts)
  }

  total
}
