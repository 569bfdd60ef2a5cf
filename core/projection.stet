// Projects a period's final total from the shapes of earlier periods.
//
// Each earlier period is split at the split. Its average day before that says what the
// days so far would usually bring, and its average day after it says the same for the days left.
// Going by averages, and not by totals, allows for periods that have different numbers of days.
//
// Only gains set the scale, or only losses if the days so far usually bring a loss. If it went by
// net totals, one day's refund would be expected again from all the days left.
//
// Occasions are left out of all that. One that's left is expected to repeat its last amount, or if
// it has none, is projected as an ordinary day.

part lower_amounts, ordinary_days, projection_lemmas, projection_rule

import time
import ./calendar { Day }
import ./counted { Counted }
import ./fraction { Fraction, Ratio }
import ./occasion { Occasion }
import ./pairing { Alignment, Pairs }
import ./refusal { Refusal }
import ./shape { Shape }

// - `scaled`: the days left will be as far above or below the usual as the days so far were.
// - `unscaled`: the days left will bring what they usually do.
//
// Both are only about the days that are projected as ordinary.
pub type Method = scaled | unscaled

// `occasions_left` is in date order.
pub data Projection { total: Int, method: Method, occasions_left: List<Occasion> = [] }

// Scaling waits until a tenth of the usual total is in. Before that, one early or late order would
// be multiplied many times over.
const most_to_multiply = 9

// Returns none if there's no earlier period, or if all of them are passed over.
internal fn project(
  current: Shape,
  earlier: [Shape],
  occasions_left: [Occasion],
  alignment: Alignment,
) -> Projection? {
  require every shape in earlier { shape.days_left() == 0 }
  spec basis = Basis { current, earlier, occasions_left, alignment }

  claim (succeeds and result is none) == not basis.can_project()
  claim fails
    == (basis.can_project() and not (Int.min_value() <= basis.finish() <= Int.max_value()))
  claim if fails { fails :too_large }
  claim if succeeds and result is some(found) {
    found.total == basis.finish()
      and found.method == basis.method()
      and found.occasions_left == occasions_left
  }

  usual = try average_estimate(current, earlier, occasions_left, alignment)
  (rest, method) = expected_rest(current, usual)
  known = with_repeats(current.total(), occasions_left)
  spec bottom = basis.expected_rest().bottom
  prove known.equals(Ratio { top: basis.known() * bottom, bottom })

  total = rest.plus(known).rounded() else fail Refusal.too_large
  Projection { total, method, occasions_left }
}

// Adds what the occasions left are expected to repeat. That may not fit in an Int, even if the
// whole projection does.
fn with_repeats(total: Int, occasions_left: [Occasion]) -> Fraction {
  claim result.is_whole(total + repeats(occasions_left))

  var sum = Fraction(total)
  for done, left in occasions_left {
    invariant sum.is_whole(total + repeats(occasions_left[..done]))

    if left.expected_from is some(source) { sum = sum.plus(Fraction(source.amount)) }
  }

  sum
}

// The days left that are projected as ordinary.
fn ordinary_left(left: [Day], occasions_left: [Occasion]) -> List<Day> {
  claim identical(result, left.filter(day => not is_repeat(day, occasions_left)))

  repeating = Set.of(occasions_left.filter_map(found => found.expected_from.map(_ => found.date)))
  left.filter(day => not repeating.has(day.date))
}

// The gains and the losses that the days so far would usually bring, and what the days left would.
data Estimate { gains: Fraction, losses: Fraction, rest: Fraction, has_ordinary_pair: Bool }

fn Estimate.plus(self, other: Estimate) -> Estimate {
  Estimate {
    gains: @gains.plus(other.gains),
    losses: @losses.plus(other.losses),
    rest: @rest.plus(other.rest),
    has_ordinary_pair: @has_ordinary_pair or other.has_ordinary_pair,
  }
}

fn Estimate.per(self, count: Int) -> Estimate {
  Estimate { ..self, gains: @gains.per(count), losses: @losses.per(count), rest: @rest.per(count) }
}

// Each earlier period gives an estimate of its own. If their days were pooled, a long period would
// supply most of the days left, and its level would be taken for the shape of them all.
fn average_estimate(
  current: Shape,
  earlier: [Shape],
  occasions_left: [Occasion],
  alignment: Alignment,
) -> Estimate? {
  proved require every shape in earlier { shape.days_left() == 0 }
  spec basis = Basis { current, earlier, occasions_left, alignment }

  claim (result is not none) == basis.can_project()
  claim if result is some(found) { found.is_usual_for(basis) }

  days_so_far = current.elapsed().filter(day => day.name is none)
  days_left = ordinary_left(current.left(), occasions_left)
  prove basis.has_days(current, days_so_far, days_left, alignment)

  zero = Fraction(0)
  var sum = Estimate { gains: zero, losses: zero, rest: zero, has_ordinary_pair: false }, used = 0
  for done, shape in earlier {
    invariant used == basis.used_of(earlier[..done]).size
    invariant sum.adds_up(basis, basis.used_of(earlier[..done]))

    proof averages_are_exact(basis, done)
    proof one_more_period(basis, done)
    estimate = estimate_from(current, shape, days_so_far, days_left, alignment) else continue
    sum = sum.plus(estimate)
    used += 1
  }

  if used == 0 { none } else { sum.per(used) }
}

// Returns none if the earlier period is passed over, for having no like for one of these days.
fn estimate_from(
  current: Shape,
  earlier: Shape,
  days_so_far: [Day],
  days_left: [Day],
  alignment: Alignment,
) -> Estimate? {
  proved require earlier.days_left() == 0
  spec precedent = Precedent { current, earlier, alignment }

  claim (result is not none)
    == (precedent.has_likes_for(days_so_far) and precedent.has_likes_for(days_left))
  claim every basis: Basis {
    if result is some(found)
        and basis.has_days(current, days_so_far, days_left, alignment)
        and precedent.is_unit(basis.unit()) {
      found.adds_up(basis, [earlier])
    }
  }

  pairs = pairing.line_up(current.elapsed(), earlier.days, alignment)
  (before, after) = split(current, earlier, pairs, alignment)
  spec sides_so_far = Sides { alignment, this_side: before, other_side: after, counted: :gains }
  spec sides_left = Sides { alignment, this_side: after, other_side: before, counted: :all_days }
  prove every day: Day {
    precedent.has_like(day)
      == (before.has(group_of(day, alignment)) or after.has(group_of(day, alignment)))
  } by {
    likes_are_on_a_side(precedent, day)
  }

  gains = try usual_total(days_so_far, alignment, before, after, :gains)
  losses = try usual_total(days_so_far, alignment, before, after, :losses)
  rest = try usual_total(days_left, alignment, after, before, :all_days)
  prove every unit: Unit {
    if precedent.is_unit(unit.parts) {
      gains.equals(Ratio {
        top: precedent.usual_total(days_so_far, :so_far, :gains, unit.parts),
        bottom: unit.parts,
      })
        and losses.equals(Ratio {
          top: precedent.usual_total(days_so_far, :so_far, :losses, unit.parts),
          bottom: unit.parts,
        })
        and rest.equals(Ratio {
          top: precedent.usual_total(days_left, :rest, :all_days, unit.parts),
          bottom: unit.parts,
        })
    }
  } by {
    likes_give_usual(precedent, days_so_far, :so_far, sides_so_far, unit.parts)
    likes_give_usual(
      precedent,
      days_so_far,
      :so_far,
      Sides { ..sides_so_far, counted: :losses },
      unit.parts,
    )
    likes_give_usual(precedent, days_left, :rest, sides_left, unit.parts)
  }

  Estimate {
    gains,
    losses,
    rest,
    has_ordinary_pair: pairs.has_ordinary_pair(current.elapsed(), earlier.days),
  }
}

fn expected_rest(current: Shape, usual: Estimate) -> (Fraction, Method) {
  claim every basis: Basis {
    if usual.is_usual_for(basis) and identical(current, basis.current) {
      result.0.equals(basis.expected_rest()) and result.1 == basis.method()
    }
  } by {
    usual_total_is_gains_and_losses(basis)
  }

  // With no pair of ordinary days, as after an opening holiday, nothing shows how it's doing.
  if not usual.has_ordinary_pair { return (usual.rest, :unscaled) }

  // A ratio means nothing if it mixes gains with losses.
  usual_so_far = usual.gains.plus(usual.losses)
  ratio = usual.rest.over(usual_so_far) else return (usual.rest, :unscaled)
  if ratio.sign() < 0 or not ratio.is_at_most(most_to_multiply) { return (usual.rest, :unscaled) }

  (so_far, usual_counted) = if usual_so_far.sign() > 0 {
    (current.ordinary_total(:gains), usual.gains)
  } else {
    (current.ordinary_total(:losses), usual.losses)
  }

  multiplier =
    usual.rest.over(usual_counted) else panic("a net gain has gains, and a net loss losses")
  (multiplier.times(so_far), :scaled)
}

// An earlier period's days before its split stand for the days so far, and the others for the rest.
internal type Side = so_far | rest

// A day is only averaged with others of its group.
type Group = last_day | other_day | weekday(Int) | working_day | day_off

fn group_of(day: Day, alignment: Alignment) -> Group {
  match alignment {
    :by_date => if day.place.day is :last { :last_day } else { :other_day }
    :by_weekday => :weekday(day.date.weekday())
    :by_working_days => if day.is_working { :working_day } else { :day_off }
  }
}

// The daily totals of some earlier days.
type Likes = Map<Group, List<Int>>

// Returns the earlier ordinary days that stand for the days so far, and then all the others.
fn split(current: Shape, earlier: Shape, pairs: Pairs, alignment: Alignment) -> (Likes, Likes) {
  proved require pairing.lists_counterparts(
    pairs.earlier,
    earlier.days,
    current.elapsed(),
    alignment,
  )
  proved require earlier.days_left() == 0
  spec precedent = Precedent { current, earlier, alignment }

  claim every like: Day {
    holds(result.0, group_of(like, alignment), precedent.likes(like, :so_far))
  }

  claim every like: Day {
    holds(result.1, group_of(like, alignment), precedent.likes(like, :rest))
  }

  var before = Likes(), after = Likes()
  positions = before_split(current, earlier, pairs, alignment)
  for at, day in earlier.days {
    invariant every like: Day {
      holds(before, group_of(like, alignment), precedent.likes_among(at, like, :so_far))
    }

    invariant every like: Day {
      holds(after, group_of(like, alignment), precedent.likes_among(at, like, :rest))
    }

    if day.name is not none { continue }
    edit likes = if positions.has(at) { before } else { after }
    likes.get_or_insert(group_of(day, alignment), []).push(earlier.day_total_at(at))
  }

  (before, after)
}

// The positions of the earlier period's days that stand for the days so far.
fn before_split(current: Shape, earlier: Shape, pairs: Pairs, alignment: Alignment) -> Set<Int> {
  proved require pairing.lists_counterparts(
    pairs.earlier,
    earlier.days,
    current.elapsed(),
    alignment,
  )
  claim every at in 0..earlier.days.size {
    result.has(at) == is_before_split(current.elapsed(), earlier.days, at, alignment)
  }

  if alignment is :by_weekday { return Set.of(pairs.earlier) }
  last = pairs.earlier.max() else return Set()
  prove pairing.has_counterpart(earlier.days, last, current.elapsed(), alignment)
  Set.of(List.filled_by(last + 1, at => at))
}

// What these days would bring if each were its group's average. A group that this side of the
// split lacks is taken from the other side.
fn usual_total(
  days: [Day],
  alignment: Alignment,
  this_side: Likes,
  other_side: Likes,
  counted: Counted,
) -> Fraction? {
  spec sides = Sides { alignment, this_side, other_side, counted }

  claim (result is not none) == every day in days {
    group = group_of(day, alignment)
    this_side.has(group) or other_side.has(group) or group is :day_off
  }

  claim every unit: Unit {
    if result is some(found) and sides.is_unit(unit.parts, days) {
      found.equals(sides.total(days, unit.parts))
    }
  }

  var total = Fraction(0)
  groups = days.group_by(day => group_of(day, alignment))
  for group, alike in groups {
    invariant every seen, _ in groups {
      _rest.has(seen) or this_side.has(seen) or other_side.has(seen) or seen is :day_off
    }

    invariant every unit: Unit {
      if sides.is_unit(unit.parts, days) {
        total.equals(sides.total_without(groups, _rest, unit.parts))
      }
    }

    if (this_side.get(group) else other_side.get(group)) is some(totals) {
      mean = Fraction(totals.sum(day => counted.part_of(day)), totals.size)
      prove days.has(alike[0]) and sides.likes(alike[0]) == totals and sides.totals(group) == totals
      prove every unit: Unit {
        if sides.is_unit(unit.parts, days) {
          mean.equals(Ratio { top: average(totals, counted, unit.parts), bottom: unit.parts })
        }
      } by {
        prove divides(totals.size, unit.parts)
        prove average(totals, counted, unit.parts) * totals.size == counted.sum(totals) * unit.parts
      }

      total = total.plus(mean.times(alike.size))
    } else if group is not :day_off {
      // A first day off can be expected to bring nothing, but any other day would be a guess.
      return none
    }
  }

  prove every unit: Unit {
    sides.total(days, unit.parts).top == sides.of_groups(groups.entry_list(), unit.parts)
  } by {
    adds_up_by_groups(sides, days, groups, unit.parts)
  }

  total
}
