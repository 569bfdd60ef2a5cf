// Projects a period's final total from the shapes of earlier periods.
//
// The earlier periods are split at the matching point. Their average day before it says what the
// days so far would usually bring, and their average day after it says the same for the days left.
// Going by averages, and not by totals, allows for periods that have different numbers of days.

part projection_lemmas

import time
import ./calendar { Day }
import ./fraction { Fraction, Ratio }
import ./matching { Alignment }
import ./refusal { Refusal }
import ./shape { Shape }

// - `scaled`: the days left will be as far above or below the usual as the days so far were.
// - `unscaled`: the days left will bring what they usually do.
pub type Method = scaled | unscaled

pub data Projection { total: Int, method: Method }

// Scaling waits until a tenth of the usual total is in. Before that, one early or late order would
// be multiplied many times over.
const most_to_multiply = 9

// Returns none if there's no earlier period, or if one of the period's days has no like in them.
internal fn project(current: Shape, earlier: [Shape], alignment: Alignment) -> Projection? {
  require every shape in earlier { shape.days_left() == 0 }
  spec basis = Basis { current, earlier, alignment }

  claim (succeeds and result is none) == not basis.can_project()
  claim fails
    == (basis.can_project() and not (Int.min_value() <= basis.finish() <= Int.max_value()))
  claim if succeeds and result is some(found) {
    found.total == basis.finish() and found.method == basis.method()
  }

  if earlier.is_empty() { return none }
  (before, after) = split(current, earlier, alignment)
  prove every day in current.days {
    basis.has_like(day)
      == (before.has(group_of(day, alignment)) or after.has(group_of(day, alignment)))
  } by {
    likes_are_sampled(basis, day)
  }

  prove current.days == current.elapsed() + current.left()

  usual_so_far = try usual_total(current.elapsed(), alignment, before, after)
  usual_rest = try usual_total(current.left(), alignment, after, before)
  spec usual = basis.usual()
  proof samples_give_usual(basis, current.elapsed(), true, Sides {
    alignment,
    this_side: before,
    other_side: after,
  })

  proof samples_give_usual(basis, current.left(), false, Sides {
    alignment,
    this_side: after,
    other_side: before,
  })

  prove usual_so_far.equals(usual.so_far) and usual_rest.equals(usual.rest)

  (rest, method) = expected_rest(current.total(), usual_so_far, usual_rest)
  so_far = Fraction(current.total())
  spec expected = usual.expected_rest(current.total())
  prove rest.equals(expected)
  prove so_far.equals(Ratio { top: current.total() * expected.bottom, bottom: expected.bottom })

  total = rest.plus(so_far).rounded() else fail Refusal.too_large
  Projection { total, method }
}

fn expected_rest(so_far: Int, usual_so_far: Fraction, usual_rest: Fraction) -> (Fraction, Method) {
  claim every usual: Usual {
    if usual_so_far.equals(usual.so_far)
        and usual_rest.equals(usual.rest)
        and usual.so_far.bottom == usual.rest.bottom {
      result.0.equals(usual.expected_rest(so_far)) and result.1 == usual.method(so_far)
    }
  }

  // A ratio means nothing if it mixes gains with losses.
  if usual_rest.over(usual_so_far) is some(ratio)
      and ratio.sign() >= 0
      and so_far.sign() != -usual_so_far.sign()
      and ratio.is_at_most(most_to_multiply) {
    return (ratio.times(so_far), :scaled)
  }

  (usual_rest, :unscaled)
}

// A day is only averaged with others of its group.
type Group = any_day | weekday(Int) | working_day | day_off

fn group_of(day: Day, alignment: Alignment) -> Group {
  match alignment {
    :by_date => :any_day
    :by_weekday => :weekday(day.date.weekday())
    :by_working_days => if day.is_working { :working_day } else { :day_off }
  }
}

// The daily totals of some earlier days.
type Samples = Map<Group, List<Int>>

// Returns the earlier days that match the days so far, and then all the others.
fn split(current: Shape, earlier: [Shape], alignment: Alignment) -> (Samples, Samples) {
  proved require every shape in earlier { shape.days_left() == 0 }
  spec basis = Basis { current, earlier, alignment }

  claim every like: Day {
    holds(result.0, group_of(like, alignment), basis.samples(like, true))
  }

  claim every like: Day {
    holds(result.1, group_of(like, alignment), basis.samples(like, false))
  }

  var before = Samples(), after = Samples()
  for done, shape in earlier {
    invariant every like: Day {
      holds(before, group_of(like, alignment), basis.samples_of(earlier[..done], like, true))
    }

    invariant every like: Day {
      holds(after, group_of(like, alignment), basis.samples_of(earlier[..done], like, false))
    }

    matched = Set.of(matching.line_up(current.elapsed(), shape.days, alignment).earlier)
    for at, day in shape.days {
      invariant every like: Day {
        holds(
          before,
          group_of(like, alignment),
          basis.samples_of(earlier[..done], like, true) + basis.samples_in(shape, at, like, true),
        )
      }

      invariant every like: Day {
        holds(
          after,
          group_of(like, alignment),
          basis.samples_of(earlier[..done], like, false) + basis.samples_in(shape, at, like, false),
        )
      }

      edit samples = if matched.has(at) { before } else { after }
      samples.get_or_insert(group_of(day, alignment), []).push(shape.total_on(at))
    }
  }

  (before, after)
}

// What these days would bring if each were its group's average. A group that this side of the
// matching point lacks is taken from the other side.
fn usual_total(
  days: [Day],
  alignment: Alignment,
  this_side: Samples,
  other_side: Samples,
) -> Fraction? {
  spec sides = Sides { alignment, this_side, other_side }

  claim (result is not none) == every day in days {
    group = group_of(day, alignment)
    this_side.has(group) or other_side.has(group) or group is :day_off
  }

  claim every unit: Unit {
    if result is some(found) and sides.is_unit(unit.parts, days) {
      found.equals(sides.total(days, unit.parts))
    }
  }

  var total = Fraction(0)
  groups = days.group_by(day => group_of(day, alignment))
  for group, alike in groups {
    invariant every seen, _ in groups {
      _rest.has(seen) or this_side.has(seen) or other_side.has(seen) or seen is :day_off
    }

    invariant every unit: Unit {
      if sides.is_unit(unit.parts, days) {
        total.equals(sides.total_without(groups, _rest, unit.parts))
      }
    }

    if (this_side.get(group) else other_side.get(group)) is some(totals) {
      mean = Fraction(totals.sum(), totals.size)
      prove days.has(alike[0]) and sides.likes(alike[0]) == totals and sides.totals(group) == totals
      prove every unit: Unit {
        if sides.is_unit(unit.parts, days) {
          mean.equals(Ratio { top: average(totals, unit.parts), bottom: unit.parts })
        }
      } by {
        prove divides(totals.size, unit.parts)
        prove average(totals, unit.parts) * totals.size == totals.sum() * unit.parts
      }

      total = total.plus(mean.times(alike.size))
    } else if group is not :day_off {
      // A first day off can be expected to bring nothing, but any other day would be a guess.
      return none
    }
  }

  prove every unit: Unit {
    sides.total(days, unit.parts).top == sides.of_groups(groups.entry_list(), unit.parts)
  } by {
    adds_up_by_groups(sides, days, groups, unit.parts)
  }

  total
}

// The claims above are written in these terms.

// What a projection is made from.
internal spec data Basis { current: Shape, earlier: List<Shape>, alignment: Alignment }

// There's an earlier period, and each day of this one has a like in them, unless it's a day off.
internal spec fn Basis.can_project(self) -> Bool {
  @earlier.size > 0 and every day in @current.days {
    @has_like(day) or (@alignment is :by_working_days and not day.is_working)
  }
}

// The total so far and what's expected of the days left, rounded once.
internal spec fn Basis.finish(self) -> Int {
  rest = @usual().expected_rest(@current.total())
  Ratio { top: rest.top + @current.total() * rest.bottom, bottom: rest.bottom }.nearest()
}

internal spec fn Basis.method(self) -> Method { @usual().method(@current.total()) }

// What the days so far and the days left would usually bring. Both have the same `bottom`.
spec data Usual { so_far: Ratio, rest: Ratio }

// It scales if the days so far usually bring a tenth or more, and gains don't meet losses.
spec fn Usual.method(self, total: Int) -> Method {
  (part, whole) = (@so_far.top, @so_far.top + @rest.top)
  are_gains = part > 0 and total >= 0 and part <= whole <= 10 * part
  are_losses = part < 0 and total <= 0 and 10 * part <= whole <= part
  if are_gains or are_losses { :scaled } else { :unscaled }
}

spec fn Usual.expected_rest(self, total: Int) -> Ratio {
  ratio = fraction.ratio_of(@rest.top, @so_far.top)
  match @method(total) {
    :scaled => Ratio { top: ratio.top * total, bottom: ratio.bottom }
    :unscaled => @rest
  }
}

spec fn Basis.usual(self) -> Usual {
  Usual {
    so_far: @usual_total(@current.elapsed(), true),
    rest: @usual_total(@current.left(), false),
  }
}

// Adds up, for each day, the average of the earlier days that are like it.
spec fn Basis.usual_total(self, days: [Day], is_matched: Bool) -> Ratio {
  Ratio { top: days.sum(day => average(@likes(day, is_matched), @unit())), bottom: @unit() }
}

// A common denominator for every average, since any number of the earlier days divides it.
spec fn Basis.unit(self) -> Int { factorial(@earlier.sum(shape => shape.days.size)) }

spec fn factorial(n: Int) -> Int {
  claim result >= 1

  if n <= 0 { 1 } else { n * factorial(n - 1) }
}

// The totals' average, times `unit`.
spec fn average(totals: [Int], unit: Int) -> Int {
  if totals.size == 0 { 0 } else { totals.sum() * (unit / totals.size) }
}

// The samples from the day's own side of the matching point, or else those from the other.
spec fn Basis.likes(self, day: Day, is_matched: Bool) -> List<Int> {
  own = @samples(day, is_matched)
  if own.size > 0 { own } else { @samples(day, not is_matched) }
}

spec fn Basis.has_like(self, day: Day) -> Bool {
  any shape in @earlier {
    any other in shape.days { @are_alike(day, other) }
  }
}

spec fn Basis.are_alike(self, a: Day, b: Day) -> Bool {
  match @alignment {
    :by_date => true
    :by_weekday => time.weekday_of(a.date) == time.weekday_of(b.date)
    :by_working_days => a.is_working == b.is_working
  }
}

// The totals of the earlier days that are like this one, on one side of the matching point.
spec fn Basis.samples(self, like: Day, is_matched: Bool) -> List<Int> {
  @samples_of(@earlier, like, is_matched)
}

spec fn Basis.samples_of(self, shapes: [Shape], like: Day, is_matched: Bool) -> List<Int> {
  shapes.flat_map(shape => @samples_in(shape, shape.days.size, like, is_matched))
}

// The same, among a shape's first `count` days.
spec fn Basis.samples_in(self, shape: Shape, count: Int, like: Day, is_matched: Bool) -> List<Int> {
  range_list(0, count)
    .filter(at => @is_sample(shape, at, like, is_matched))
    .map(at => shape.amount_at(at))
}

spec fn Basis.is_sample(self, shape: Shape, at: Int, like: Day, is_matched: Bool) -> Bool {
  shape.days.get(at) is some(day)
    and @are_alike(like, day)
    and is_matched == matching.is_matched(@current.elapsed(), shape.days, at, @alignment)
}

spec fn holds(samples: Samples, group: Group, totals: [Int]) -> Bool {
  if samples.get(group) is some(held) { held == totals and held.size > 0 } else { totals.size == 0 }
}
