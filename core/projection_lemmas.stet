// Steps in the proof of `project`.

part of projection

// The estimate is the average over the periods that are used.
spec fn Estimate.is_usual_for(self, basis: Basis) -> Bool {
  @equals((side, counted) => basis.usual(side, counted), basis.bottom())
    and @has_ordinary_pair == basis.has_ordinary_pair(basis.used())
}

// The estimate is what these earlier periods say, added up.
spec fn Estimate.adds_up(self, basis: Basis, shapes: [Shape]) -> Bool {
  @equals((side, counted) => basis.added_up(shapes, side, counted), basis.unit())
    and @has_ordinary_pair == basis.has_ordinary_pair(shapes)
}

spec fn Estimate.equals(self, top_of: fn(Side, Counted) -> Int, bottom: Int) -> Bool {
  @gains.equals(Ratio { top: top_of(:so_far, :gains), bottom })
    and @losses.equals(Ratio { top: top_of(:so_far, :losses), bottom })
    and @rest.equals(Ratio { top: top_of(:rest, :all_days), bottom })
}

// These are what `estimate_from` is given for this basis.
spec fn Basis.has_days(
  self,
  current: Shape,
  so_far: [Day],
  left: [Day],
  alignment: Alignment,
) -> Bool {
  identical(current, @current)
    and identical(so_far, @days(:so_far))
    and identical(left, @days(:rest))
    and alignment == @alignment
}

// Any number of the earlier period's days divides it.
spec fn Precedent.is_unit(self, unit: Int) -> Bool {
  unit > 0 and every count in 0..=@earlier.days.size { divides(count, unit) }
}

proof fn one_more_period(basis: Basis, done: Int) {
  require 0 <= done < basis.earlier.size

  spec before = basis.used_of(basis.earlier[..done])
  spec after = basis.used_of(basis.earlier[..done + 1])
  spec own = [basis.earlier[done]]

  claim if basis.can_use(basis.earlier[done]) {
    after.size == before.size + 1
      and basis.has_ordinary_pair(after)
        == (basis.has_ordinary_pair(before) or basis.has_ordinary_pair(own))
      and every side: Side {
        every counted: Counted {
          basis.added_up(after, side, counted)
            == basis.added_up(before, side, counted) + basis.added_up(own, side, counted)
        }
      }
  } else {
    identical(after, before)
  }

  prove if basis.can_use(basis.earlier[done]) { identical(after, before + own) }
}

proof fn likes_are_on_a_side(precedent: Precedent, day: Day) {
  spec count = precedent.likes(day, :so_far).size + precedent.likes(day, :rest).size

  claim precedent.has_like(day) == (count > 0)
  claim count <= precedent.earlier.days.size

  likes_are_on_a_side_among(precedent, precedent.earlier.days.size, day)
}

proof fn likes_are_on_a_side_among(precedent: Precedent, count: Int, day: Day) {
  require 0 <= count <= precedent.earlier.days.size
  claim precedent.earlier.days[..count].count(
    other => other.name is none and precedent.are_alike(day, other)
  )
    == precedent.likes_among(count, day, :so_far).size
      + precedent.likes_among(count, day, :rest).size

  if count > 0 { likes_are_on_a_side_among(precedent, count - 1, day) }
}

// A common denominator, which may be too large for an Int.
spec data Unit { parts: Int }

spec fn divides(count: Int, unit: Int) -> Bool { count <= 0 or unit / count * count == unit }

proof fn average_is_exact(totals: [Int], counted: Counted, unit: Int) {
  claim if totals.size > 0 and divides(totals.size, unit) {
    average(totals, counted, unit) * totals.size == counted.sum(totals) * unit
  }
}

// The split has just the earlier period's likes, on each side.
spec fn Split.is_of(self, precedent: Precedent) -> Bool {
  @alignment == precedent.alignment
    and precedent.has_grouped(@so_far, :so_far, precedent.earlier.days.size)
    and precedent.has_grouped(@rest, :rest, precedent.earlier.days.size)
}

// These are the likes on this side, among the first `count` days.
spec fn Precedent.has_grouped(self, likes: Likes, side: Side, count: Int) -> Bool {
  every like: Day {
    holds(likes, group_of(like, @alignment), @likes_among(count, like, side))
  }
}

spec fn holds(likes: Likes, group: Group, totals: [Int]) -> Bool {
  if likes.get(group) is some(held) { held == totals and held.size > 0 } else { totals.size == 0 }
}

// The answer is the rule's, for the earlier period that was split.
spec fn Split.gives_usual_total(
  self,
  answer: Fraction?,
  days: [Day],
  side: Side,
  counted: Counted,
) -> Bool {
  every precedent: Precedent {
    if @is_of(precedent) {
      (answer is not none) == precedent.has_likes_for(days) and every unit: Unit {
        if answer is some(total) and precedent.is_unit(unit.parts) {
          total.equals(Ratio {
            top: precedent.usual_total(days, side, counted, unit.parts),
            bottom: unit.parts,
          })
        }
      }
    }
  }
}

spec fn Split.totals(self, group: Group, side: Side) -> List<Int> {
  if side is :so_far {
    @so_far.get(group) else @rest.get(group) else []
  } else {
    @rest.get(group) else @so_far.get(group) else []
  }
}

spec fn Split.can_estimate(self, group: Group) -> Bool {
  @so_far.has(group) or @rest.has(group) or group is :day_off
}

spec fn Split.is_unit(self, unit: Int, groups: Map<Group, List<Day>>, side: Side) -> Bool {
  unit > 0 and every group, _ in groups { divides(@totals(group, side).size, unit) }
}

spec fn Split.of_groups(
  self,
  groups: [MapEntry<Group, List<Day>>],
  side: Side,
  counted: Counted,
  unit: Int,
) -> Int {
  groups.sum(group => average(@totals(group.key, side), counted, unit) * group.value.size)
}

// The total has all of the groups but those that are left.
spec fn Split.has_added_up(
  self,
  total: Fraction,
  groups: Map<Group, List<Day>>,
  left: SpecMap<Group, List<Day>>,
  side: Side,
  counted: Counted,
) -> Bool {
  (every group, _ in groups { left.has(group) or @can_estimate(group) }) and every unit: Unit {
    if @is_unit(unit.parts, groups, side) {
      total.equals(Ratio {
        top: @of_groups(groups.entry_list(), side, counted, unit.parts)
          - @of_groups(left.entry_list(), side, counted, unit.parts),
        bottom: unit.parts,
      })
    }
  }
}

proof fn split_has_the_likes(split: Split, precedent: Precedent, day: Day, side: Side) {
  require split.is_of(precedent)

  spec group = group_of(day, split.alignment)

  claim precedent.has_like(day) == (split.so_far.has(group) or split.rest.has(group))
  claim split.totals(group, side) == precedent.likes_for(day, side)
  claim split.totals(group, side).size <= precedent.earlier.days.size

  likes_are_on_a_side(precedent, day)
}

proof fn passed_over(split: Split, days: [Day], day: Day, side: Side, counted: Counted) {
  require days.has(day), not split.can_estimate(group_of(day, split.alignment))
  claim split.gives_usual_total(none, days, side, counted)

  prove every precedent: Precedent {
    if split.is_of(precedent) { not precedent.has_likes_for(days) }
  } by {
    split_has_the_likes(split, precedent, day, side)
  }
}

// The groups hold just these days, each in its own.
spec fn are_groups_of(groups: Map<Group, List<Day>>, days: [Day], alignment: Alignment) -> Bool {
  (every day in days { groups.has(group_of(day, alignment)) }) and every group, alike in groups {
    alike.size > 0 and identical(alike, days.filter(day => group_of(day, alignment) == group))
  }
}

proof fn adds_up_by_groups(
  split: Split,
  total: Fraction,
  days: [Day],
  groups: Map<Group, List<Day>>,
  side: Side,
  counted: Counted,
) {
  require are_groups_of(groups, days, split.alignment)
  require split.has_added_up(total, groups, SpecMap(), side, counted)
  claim split.gives_usual_total(total, days, side, counted)

  prove every precedent: Precedent {
    every day in days {
      if split.is_of(precedent) {
        precedent.has_like(day) or group_of(day, split.alignment) is :day_off
      }
    }
  } by {
    split_has_the_likes(split, precedent, day, side)
  }

  prove every precedent: Precedent {
    every unit: Unit {
      if split.is_of(precedent) and precedent.is_unit(unit.parts) {
        split.is_unit(unit.parts, groups, side)
          and precedent.usual_total(days, side, counted, unit.parts)
            == split.of_groups(groups.entry_list(), side, counted, unit.parts)
      }
    }
  } by {
    groups_give_the_usual(split, precedent, days, groups, side, counted, unit.parts)
  }
}

proof fn groups_give_the_usual(
  split: Split,
  precedent: Precedent,
  days: [Day],
  groups: Map<Group, List<Day>>,
  side: Side,
  counted: Counted,
  unit: Int,
) {
  require split.is_of(precedent),
    precedent.is_unit(unit),
    are_groups_of(groups, days, split.alignment)
  claim split.is_unit(unit, groups, side)
  claim precedent.usual_total(days, side, counted, unit)
    == split.of_groups(groups.entry_list(), side, counted, unit)

  prove every group, alike in groups { divides(split.totals(group, side).size, unit) } by {
    split_has_the_likes(split, precedent, alike[0], side)
  }

  sum_by_groups(
    days,
    day => group_of(day, split.alignment),
    groups,
    day => average(precedent.likes_for(day, side), counted, unit),
  )
  prove every group in groups.entry_list() {
    group.value.sum(day => average(precedent.likes_for(day, side), counted, unit))
      == average(split.totals(group.key, side), counted, unit) * group.value.size
  } by {
    prove every day in group.value {
      precedent.likes_for(day, side) == split.totals(group.key, side)
    } by {
      split_has_the_likes(split, precedent, day, side)
    }

    adds_up_one_group(precedent, group.value, split.totals(group.key, side), side, counted, unit)
  }
}

proof fn adds_up_one_group(
  precedent: Precedent,
  alike: [Day],
  totals: [Int],
  side: Side,
  counted: Counted,
  unit: Int,
) {
  require every day in alike { precedent.likes_for(day, side) == totals }
  claim alike.sum(day => average(precedent.likes_for(day, side), counted, unit))
    == average(totals, counted, unit) * alike.size
}

proof fn averages_are_exact(basis: Basis, at: Int) {
  require 0 <= at < basis.earlier.size
  claim basis.precedent(basis.earlier[at]).is_unit(basis.unit())

  prove every count in 0..=basis.earlier[at].days.size { divides(count, basis.unit()) } by {
    divides_factorial(count, basis.earlier.sum(shape => shape.days.size))
  }
}

proof fn divides_factorial(count: Int, n: Int) {
  require count <= n
  claim divides(count, factorial(n))

  if 0 < count < n { divides_factorial(count, n - 1) }
}

proof fn usual_total_is_a_gain(precedent: Precedent, days: [Day], side: Side, unit: Int) {
  require unit > 0
  require has_no_ordinary_loss(precedent.earlier)
  claim precedent.usual_total(days, side, :all_days, unit) >= 0
}

proof fn usual_total_is_gains_and_losses(basis: Basis) {
  claim basis.usual(:so_far, :all_days)
    == basis.usual(:so_far, :gains) + basis.usual(:so_far, :losses)
  claim basis.usual(:so_far, :losses) <= 0 <= basis.usual(:so_far, :gains)

  periods_are_gains_and_losses(basis, basis.used())
}

proof fn periods_are_gains_and_losses(basis: Basis, shapes: [Shape]) {
  spec gains = basis.added_up(shapes, :so_far, :gains)
  spec losses = basis.added_up(shapes, :so_far, :losses)

  claim basis.added_up(shapes, :so_far, :all_days) == gains + losses and losses <= 0 <= gains

  if shapes.last() is some(last) {
    periods_are_gains_and_losses(basis, shapes[..shapes.size - 1])
    days_are_gains_and_losses(basis.precedent(last), basis.days(:so_far), basis.unit())
  }
}

proof fn days_are_gains_and_losses(precedent: Precedent, days: [Day], unit: Int) {
  require unit > 0

  spec gains = precedent.usual_total(days, :so_far, :gains, unit)
  spec losses = precedent.usual_total(days, :so_far, :losses, unit)

  claim precedent.usual_total(days, :so_far, :all_days, unit) == gains + losses
    and losses <= 0 <= gains

  if days.last() is some(last) {
    days_are_gains_and_losses(precedent, days[..days.size - 1], unit)
    average_is_gains_and_losses(precedent.likes_for(last, :so_far), unit)
  }
}

proof fn average_is_gains_and_losses(totals: [Int], unit: Int) {
  require unit > 0

  spec gains = average(totals, :gains, unit)
  spec losses = average(totals, :losses, unit)

  claim average(totals, :all_days, unit) == gains + losses and losses <= 0 <= gains

  prove Counted.all_days.sum(totals) == Counted.gains.sum(totals) + Counted.losses.sum(totals)
}

proof fn expected_rest_follows_the_usual(basis: Basis) {
  require basis.can_project()
  claim basis.expected_rest().bottom > 0
  claim if basis.usual(:rest, :all_days) >= 0 { basis.expected_rest().top >= 0 }
  claim if basis.usual(:rest, :all_days) == 0 { basis.expected_rest().top == 0 }

  usual_total_is_gains_and_losses(basis)
}

proof fn rounding_keeps_whole_numbers(known: Int, rest: Ratio) {
  require rest.bottom > 0
  claim if rest.top >= 0 { rounded_sum(known, rest) >= known }
  claim if rest.top == 0 { rounded_sum(known, rest) == known }
}

proof fn usual_total_counts_all(precedent: Precedent, days: [Day], counted: Counted, unit: Int) {
  require counts_every_ordinary_day(precedent.earlier, counted)
  claim precedent.usual_total(days, :so_far, counted, unit)
    == precedent.usual_total(days, :so_far, :all_days, unit)

  prove every day in days {
    counted.sum(precedent.likes_for(day, :so_far))
      == Counted.all_days.sum(precedent.likes_for(day, :so_far))
  } by {
    prove every total in precedent.likes_for(day, :so_far) { counted.includes(total) }
  }
}

// One day's total from each period that's used, added up, times the unit.
spec fn Basis.usual_day(self) -> Int { @used().sum(shape => shape.total_at(0) * @unit()) }

proof fn usual_totals_are_steady(basis: Basis, side: Side) {
  require every shape in basis.earlier {
    shape.days_left() == 0 and shape.is_steady_at(shape.total_at(0))
  }

  require basis.alignment is not :by_working_days
    or every day in basis.current.days { day.is_working }

  spec days = basis.days(side)

  claim basis.usual(side, :all_days) == days.size * basis.usual_day()

  prove every at, shape in basis.earlier { basis.precedent(shape).is_unit(basis.unit()) } by {
    averages_are_exact(basis, at)
  }

  prove every shape in basis.used() {
    basis.precedent(shape).usual_total(days, side, :all_days, basis.unit())
      == days.size * (shape.total_at(0) * basis.unit())
  } by {
    usual_total_is_steady(basis.precedent(shape), days, side, basis.unit(), shape.total_at(0))
  }

  sum_scaled(
    basis.used(),
    days.size,
    shape => shape.total_at(0) * basis.unit(),
    shape => basis.precedent(shape).usual_total(days, side, :all_days, basis.unit()),
  )
}

proof fn usual_total_is_steady(
  precedent: Precedent,
  days: [Day],
  side: Side,
  unit: Int,
  amount: Int,
) {
  require precedent.earlier.days_left() == 0, precedent.earlier.is_steady_at(amount)
  require precedent.is_unit(unit), every day in days { precedent.has_like(day) }
  claim precedent.usual_total(days, side, :all_days, unit) == days.size * (amount * unit)

  prove every day in days {
    average(precedent.likes_for(day, side), :all_days, unit) == amount * unit
  } by {
    likes_are_on_a_side(precedent, day)
    equal_totals_average_alike(precedent.likes_for(day, side), unit, amount)
  }

  sum_bounds(
    days,
    day => average(precedent.likes_for(day, side), :all_days, unit),
    amount * unit,
    amount * unit,
  )
}

proof fn equal_totals_average_alike(totals: [Int], unit: Int, amount: Int) {
  require totals.size > 0, divides(totals.size, unit), every total in totals { total == amount }
  claim average(totals, :all_days, unit) == amount * unit
}

proof fn steady_days_add_up(shape: Shape, amount: Int, count: Int) {
  require shape.is_steady_at(amount), 0 <= count <= shape.days_elapsed()
  claim (shape.running_totals[..count].last() else 0) == amount * count

  if count > 0 { steady_days_add_up(shape, amount, count - 1) }
}

proof fn steady_ordinary_days_add_up(shape: Shape, amount: Int, count: Int) {
  require shape.is_steady_at(amount), 0 <= count <= shape.days_elapsed()
  claim shape.ordinary_sum(count, :all_days)
    == amount * shape.days[..count].count(day => day.name is none)

  if count > 0 { steady_ordinary_days_add_up(shape, amount, count - 1) }
}

proof fn steady_totals_scale(usual_day: Int, amount: Int, elapsed: Int, left: Int, known: Int) {
  require elapsed * usual_day != 0

  spec ratio = fraction.ratio_of(left * usual_day, elapsed * usual_day)
  spec rest = Ratio { top: ratio.top * (amount * elapsed), bottom: ratio.bottom }

  claim rounded_sum(known, rest) == known + amount * left

  prove rest.bottom > 0 and rest.top == amount * left * rest.bottom
}
