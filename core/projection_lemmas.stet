// Steps in the proof of `project`.

part of projection

// The estimate is the average over the periods that are used.
spec fn Estimate.is_usual_for(self, basis: Basis) -> Bool {
  @equals((side, counted) => basis.usual(side, counted), basis.bottom())
    and @has_ordinary_pair == basis.has_ordinary_pair(basis.used())
}

// The estimate is what these earlier periods say, added up.
spec fn Estimate.adds_up(self, basis: Basis, shapes: [Shape]) -> Bool {
  @equals((side, counted) => basis.added_up(shapes, side, counted), basis.unit())
    and @has_ordinary_pair == basis.has_ordinary_pair(shapes)
}

spec fn Estimate.equals(self, top_of: fn(Side, Counted) -> Int, bottom: Int) -> Bool {
  @gains.equals(Ratio { top: top_of(:so_far, :gains), bottom })
    and @losses.equals(Ratio { top: top_of(:so_far, :losses), bottom })
    and @rest.equals(Ratio { top: top_of(:rest, :all_days), bottom })
}

// These are what `estimate_from` is given for this basis.
spec fn Basis.has_days(
  self,
  current: Shape,
  so_far: [Day],
  left: [Day],
  alignment: Alignment,
) -> Bool {
  identical(current, @current)
    and identical(so_far, @days(:so_far))
    and identical(left, @days(:rest))
    and alignment == @alignment
}

// Any number of the earlier period's days divides it.
spec fn Precedent.is_unit(self, unit: Int) -> Bool {
  unit > 0 and every count in 0..=@earlier.days.size { divides(count, unit) }
}

proof fn one_more_period(basis: Basis, done: Int) {
  require 0 <= done < basis.earlier.size

  spec before = basis.used_of(basis.earlier[..done])
  spec after = basis.used_of(basis.earlier[..done + 1])
  spec own = [basis.earlier[done]]

  claim if basis.can_use(basis.earlier[done]) {
    after.size == before.size + 1
      and basis.has_ordinary_pair(after)
        == (basis.has_ordinary_pair(before) or basis.has_ordinary_pair(own))
      and every side: Side {
        every counted: Counted {
          basis.added_up(after, side, counted)
            == basis.added_up(before, side, counted) + basis.added_up(own, side, counted)
        }
      }
  } else {
    identical(after, before)
  }

  prove if basis.can_use(basis.earlier[done]) { identical(after, before + own) }
}

proof fn likes_are_on_a_side(precedent: Precedent, day: Day) {
  spec count = precedent.likes(day, :so_far).size + precedent.likes(day, :rest).size

  claim precedent.has_like(day) == (count > 0)
  claim count <= precedent.earlier.days.size

  likes_are_on_a_side_among(precedent, precedent.earlier.days.size, day)
}

proof fn likes_are_on_a_side_among(precedent: Precedent, count: Int, day: Day) {
  require 0 <= count <= precedent.earlier.days.size
  claim precedent.earlier.days[..count].count(
    other => other.name is none and precedent.are_alike(day, other)
  )
    == precedent.likes_among(count, day, :so_far).size
      + precedent.likes_among(count, day, :rest).size

  if count > 0 { likes_are_on_a_side_among(precedent, count - 1, day) }
}

// What `usual_total` is given.
spec data Sides { alignment: Alignment, this_side: Likes, other_side: Likes, counted: Counted }

// A common denominator, which may be too large for an Int.
spec data Unit { parts: Int }

spec fn Sides.totals(self, group: Group) -> List<Int> {
  @this_side.get(group) else @other_side.get(group) else []
}

spec fn Sides.likes(self, day: Day) -> List<Int> { @totals(group_of(day, @alignment)) }

spec fn Sides.is_unit(self, unit: Int, days: [Day]) -> Bool {
  unit > 0 and every day in days { divides(@likes(day).size, unit) }
}

spec fn Sides.total(self, days: [Day], unit: Int) -> Ratio {
  Ratio { top: days.sum(day => average(@likes(day), @counted, unit)), bottom: unit }
}

spec fn Sides.of_groups(self, groups: [MapEntry<Group, List<Day>>], unit: Int) -> Int {
  groups.sum(group => average(@totals(group.key), @counted, unit) * group.value.size)
}

spec fn Sides.total_without(
  self,
  groups: Map<Group, List<Day>>,
  rest: SpecMap<Group, List<Day>>,
  unit: Int,
) -> Ratio {
  Ratio {
    top: @of_groups(groups.entry_list(), unit) - @of_groups(rest.entry_list(), unit),
    bottom: unit,
  }
}

spec fn divides(count: Int, unit: Int) -> Bool { count <= 0 or unit / count * count == unit }

proof fn adds_up_by_groups(sides: Sides, days: [Day], groups: Map<Group, List<Day>>, unit: Int) {
  require every day in days { groups.has(group_of(day, sides.alignment)) }
  require every group, alike in groups {
    identical(alike, days.filter(day => group_of(day, sides.alignment) == group))
  }

  claim sides.total(days, unit).top == sides.of_groups(groups.entry_list(), unit)

  sum_by_groups(
    days,
    day => group_of(day, sides.alignment),
    groups,
    day => average(sides.likes(day), sides.counted, unit),
  )
  prove every group in groups.entry_list() {
    group.value.sum(day => average(sides.likes(day), sides.counted, unit))
      == average(sides.totals(group.key), sides.counted, unit) * group.value.size
  } by {
    adds_up_one_group(sides, group.value, group.key, unit)
  }
}

proof fn adds_up_one_group(sides: Sides, alike: [Day], group: Group, unit: Int) {
  require every day in alike { group_of(day, sides.alignment) == group }
  claim alike.sum(day => average(sides.likes(day), sides.counted, unit))
    == average(sides.totals(group), sides.counted, unit) * alike.size
}

proof fn likes_give_usual(precedent: Precedent, days: [Day], side: Side, sides: Sides, unit: Int) {
  require sides.alignment == precedent.alignment, precedent.is_unit(unit)
  require every like: Day {
    holds(sides.this_side, group_of(like, sides.alignment), precedent.likes(like, side))
  }

  require every like: Day {
    holds(sides.other_side, group_of(like, sides.alignment), precedent.likes(like, side.other()))
  }

  claim sides.is_unit(unit, days)
  claim precedent.usual_total(days, side, sides.counted, unit) == sides.total(days, unit).top

  prove every day in days { sides.likes(day) == precedent.likes_for(day, side) }
}

proof fn averages_are_exact(basis: Basis, at: Int) {
  require 0 <= at < basis.earlier.size
  claim basis.precedent(basis.earlier[at]).is_unit(basis.unit())

  prove every count in 0..=basis.earlier[at].days.size { divides(count, basis.unit()) } by {
    divides_factorial(count, basis.earlier.sum(shape => shape.days.size))
  }
}

proof fn divides_factorial(count: Int, n: Int) {
  require count <= n
  claim divides(count, factorial(n))

  if 0 < count < n { divides_factorial(count, n - 1) }
}

proof fn usual_total_is_a_gain(precedent: Precedent, days: [Day], side: Side, unit: Int) {
  require unit > 0
  require has_no_ordinary_loss(precedent.earlier)
  claim precedent.usual_total(days, side, :all_days, unit) >= 0
}

proof fn usual_total_is_gains_and_losses(basis: Basis) {
  claim basis.usual(:so_far, :all_days)
    == basis.usual(:so_far, :gains) + basis.usual(:so_far, :losses)
  claim basis.usual(:so_far, :losses) <= 0 <= basis.usual(:so_far, :gains)

  periods_are_gains_and_losses(basis, basis.used())
}

proof fn periods_are_gains_and_losses(basis: Basis, shapes: [Shape]) {
  spec gains = basis.added_up(shapes, :so_far, :gains)
  spec losses = basis.added_up(shapes, :so_far, :losses)

  claim basis.added_up(shapes, :so_far, :all_days) == gains + losses and losses <= 0 <= gains

  if shapes.last() is some(last) {
    periods_are_gains_and_losses(basis, shapes[..shapes.size - 1])
    days_are_gains_and_losses(basis.precedent(last), basis.days(:so_far), basis.unit())
  }
}

proof fn days_are_gains_and_losses(precedent: Precedent, days: [Day], unit: Int) {
  require unit > 0

  spec gains = precedent.usual_total(days, :so_far, :gains, unit)
  spec losses = precedent.usual_total(days, :so_far, :losses, unit)

  claim precedent.usual_total(days, :so_far, :all_days, unit) == gains + losses
    and losses <= 0 <= gains

  if days.last() is some(last) {
    days_are_gains_and_losses(precedent, days[..days.size - 1], unit)
    average_is_gains_and_losses(precedent.likes_for(last, :so_far), unit)
  }
}

proof fn average_is_gains_and_losses(totals: [Int], unit: Int) {
  require unit > 0

  spec gains = average(totals, :gains, unit)
  spec losses = average(totals, :losses, unit)

  claim average(totals, :all_days, unit) == gains + losses and losses <= 0 <= gains

  prove Counted.all_days.sum(totals) == Counted.gains.sum(totals) + Counted.losses.sum(totals)
}

proof fn expected_rest_follows_the_usual(basis: Basis) {
  require basis.can_project()
  claim basis.expected_rest().bottom > 0
  claim if basis.usual(:rest, :all_days) >= 0 { basis.expected_rest().top >= 0 }
  claim if basis.usual(:rest, :all_days) == 0 { basis.expected_rest().top == 0 }

  usual_total_is_gains_and_losses(basis)
}

proof fn rounding_keeps_whole_numbers(known: Int, rest: Ratio) {
  require rest.bottom > 0
  claim if rest.top >= 0 { rounded_sum(known, rest) >= known }
  claim if rest.top == 0 { rounded_sum(known, rest) == known }
}

proof fn usual_total_counts_all(precedent: Precedent, days: [Day], counted: Counted, unit: Int) {
  require counts_every_ordinary_day(precedent.earlier, counted)
  claim precedent.usual_total(days, :so_far, counted, unit)
    == precedent.usual_total(days, :so_far, :all_days, unit)

  prove every day in days {
    counted.sum(precedent.likes_for(day, :so_far))
      == Counted.all_days.sum(precedent.likes_for(day, :so_far))
  } by {
    prove every total in precedent.likes_for(day, :so_far) { counted.includes(total) }
  }
}

// One day's total from each period that's used, added up, times the unit.
spec fn Basis.usual_day(self) -> Int { @used().sum(shape => shape.total_at(0) * @unit()) }

proof fn usual_totals_are_steady(basis: Basis, side: Side) {
  require every shape in basis.earlier {
    shape.days_left() == 0 and shape.is_steady_at(shape.total_at(0))
  }

  require basis.alignment is not :by_working_days
    or every day in basis.current.days { day.is_working }

  spec days = basis.days(side)

  claim basis.usual(side, :all_days) == days.size * basis.usual_day()

  prove every at, shape in basis.earlier { basis.precedent(shape).is_unit(basis.unit()) } by {
    averages_are_exact(basis, at)
  }

  prove every shape in basis.used() {
    basis.precedent(shape).usual_total(days, side, :all_days, basis.unit())
      == days.size * (shape.total_at(0) * basis.unit())
  } by {
    usual_total_is_steady(basis.precedent(shape), days, side, basis.unit(), shape.total_at(0))
  }

  sum_scaled(
    basis.used(),
    days.size,
    shape => shape.total_at(0) * basis.unit(),
    shape => basis.precedent(shape).usual_total(days, side, :all_days, basis.unit()),
  )
}

proof fn usual_total_is_steady(
  precedent: Precedent,
  days: [Day],
  side: Side,
  unit: Int,
  amount: Int,
) {
  require precedent.earlier.days_left() == 0, precedent.earlier.is_steady_at(amount)
  require precedent.is_unit(unit), every day in days { precedent.has_like(day) }
  claim precedent.usual_total(days, side, :all_days, unit) == days.size * (amount * unit)

  prove every day in days {
    average(precedent.likes_for(day, side), :all_days, unit) == amount * unit
  } by {
    likes_are_on_a_side(precedent, day)
    equal_totals_average_alike(precedent.likes_for(day, side), unit, amount)
  }

  sum_bounds(
    days,
    day => average(precedent.likes_for(day, side), :all_days, unit),
    amount * unit,
    amount * unit,
  )
}

proof fn equal_totals_average_alike(totals: [Int], unit: Int, amount: Int) {
  require totals.size > 0, divides(totals.size, unit), every total in totals { total == amount }
  claim average(totals, :all_days, unit) == amount * unit
}

proof fn steady_days_add_up(shape: Shape, amount: Int, count: Int) {
  require shape.is_steady_at(amount), 0 <= count <= shape.days_elapsed()
  claim (shape.running_totals[..count].last() else 0) == amount * count

  if count > 0 { steady_days_add_up(shape, amount, count - 1) }
}

proof fn steady_ordinary_days_add_up(shape: Shape, amount: Int, count: Int) {
  require shape.is_steady_at(amount), 0 <= count <= shape.days_elapsed()
  claim shape.ordinary_sum(count, :all_days)
    == amount * shape.days[..count].count(day => day.name is none)

  if count > 0 { steady_ordinary_days_add_up(shape, amount, count - 1) }
}

proof fn steady_totals_scale(usual_day: Int, amount: Int, elapsed: Int, left: Int, known: Int) {
  require elapsed * usual_day != 0

  spec ratio = fraction.ratio_of(left * usual_day, elapsed * usual_day)
  spec rest = Ratio { top: ratio.top * (amount * elapsed), bottom: ratio.bottom }

  claim rounded_sum(known, rest) == known + amount * left

  prove rest.bottom > 0 and rest.top == amount * left * rest.bottom
}
