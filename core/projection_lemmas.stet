// Steps in the proof of `project`.

part of projection

spec fn Estimate.equals(self, usual: Usual) -> Bool {
  @gains.equals(usual.gains)
    and @losses.equals(usual.losses)
    and @rest.equals(usual.rest)
    and @has_ordinary_pair == usual.has_ordinary_pair
}

spec fn Usual.has_one_bottom(self) -> Bool {
  @gains.bottom == @rest.bottom and @losses.bottom == @rest.bottom
}

// What one earlier period says, over the denominator `unit`.
spec fn Precedent.usual(self, days_so_far: [Day], days_left: [Day], unit: Int) -> Usual {
  Usual {
    gains: Ratio { top: @usual_total(days_so_far, :so_far, :gains, unit), bottom: unit },
    losses: Ratio { top: @usual_total(days_so_far, :so_far, :losses, unit), bottom: unit },
    rest: Ratio { top: @usual_total(days_left, :rest, :all_days, unit), bottom: unit },
    has_ordinary_pair: @has_ordinary_pair(),
  }
}

spec fn Basis.usual_from(self, shape: Shape) -> Usual {
  @precedent(shape).usual(@days_so_far(), @days_left(), @unit())
}

// Any number of the earlier period's days divides it.
spec fn Precedent.is_unit(self, unit: Int) -> Bool {
  unit > 0 and every count in 0..=@earlier.days.size { divides(count, unit) }
}

proof fn one_more_period(basis: Basis, done: Int) {
  require 0 <= done < basis.earlier.size

  spec before = basis.used_of(basis.earlier[..done])
  spec after = basis.used_of(basis.earlier[..done + 1])
  spec own = basis.usual_from(basis.earlier[done])

  claim if basis.can_use(basis.earlier[done]) {
    after.size == before.size + 1
      and basis.added_up(after).gains.top == basis.added_up(before).gains.top + own.gains.top
      and basis.added_up(after).losses.top == basis.added_up(before).losses.top + own.losses.top
      and basis.added_up(after).rest.top == basis.added_up(before).rest.top + own.rest.top
      and basis.added_up(after).has_ordinary_pair
        == (basis.added_up(before).has_ordinary_pair or own.has_ordinary_pair)
  } else {
    identical(after, before)
  }

  prove if basis.can_use(basis.earlier[done]) { identical(after, before + [basis.earlier[done]]) }
}

proof fn likes_are_on_a_side(precedent: Precedent, day: Day) {
  spec count = precedent.likes(day, :so_far).size + precedent.likes(day, :rest).size

  claim precedent.has_like(day) == (count > 0)
  claim count <= precedent.earlier.days.size

  likes_are_on_a_side_among(precedent, precedent.earlier.days.size, day)
}

proof fn likes_are_on_a_side_among(precedent: Precedent, count: Int, day: Day) {
  require 0 <= count <= precedent.earlier.days.size
  claim precedent.earlier.days[..count].count(
    other => other.name is none and precedent.are_alike(day, other)
  )
    == precedent.likes_among(count, day, :so_far).size
      + precedent.likes_among(count, day, :rest).size

  if count > 0 { likes_are_on_a_side_among(precedent, count - 1, day) }
}

// What `usual_total` is given.
spec data Sides { alignment: Alignment, this_side: Likes, other_side: Likes, counted: Counted }

// A common denominator, which may be too large for an Int.
spec data Unit { parts: Int }

spec fn Sides.totals(self, group: Group) -> List<Int> {
  @this_side.get(group) else @other_side.get(group) else []
}

spec fn Sides.likes(self, day: Day) -> List<Int> { @totals(group_of(day, @alignment)) }

spec fn Sides.is_unit(self, unit: Int, days: [Day]) -> Bool {
  unit > 0 and every day in days { divides(@likes(day).size, unit) }
}

spec fn Sides.total(self, days: [Day], unit: Int) -> Ratio {
  Ratio { top: days.sum(day => average(@likes(day), @counted, unit)), bottom: unit }
}

spec fn Sides.of_groups(self, groups: [MapEntry<Group, List<Day>>], unit: Int) -> Int {
  groups.sum(group => average(@totals(group.key), @counted, unit) * group.value.size)
}

spec fn Sides.total_without(
  self,
  groups: Map<Group, List<Day>>,
  rest: SpecMap<Group, List<Day>>,
  unit: Int,
) -> Ratio {
  Ratio {
    top: @of_groups(groups.entry_list(), unit) - @of_groups(rest.entry_list(), unit),
    bottom: unit,
  }
}

spec fn divides(count: Int, unit: Int) -> Bool { count <= 0 or unit / count * count == unit }

proof fn adds_up_by_groups(sides: Sides, days: [Day], groups: Map<Group, List<Day>>, unit: Int) {
  require every day in days { groups.has(group_of(day, sides.alignment)) }
  require every group, alike in groups {
    identical(alike, days.filter(day => group_of(day, sides.alignment) == group))
  }

  claim sides.total(days, unit).top == sides.of_groups(groups.entry_list(), unit)

  sum_by_groups(
    days,
    day => group_of(day, sides.alignment),
    groups,
    day => average(sides.likes(day), sides.counted, unit),
  )
  prove every group in groups.entry_list() {
    group.value.sum(day => average(sides.likes(day), sides.counted, unit))
      == average(sides.totals(group.key), sides.counted, unit) * group.value.size
  } by {
    adds_up_one_group(sides, group.value, group.key, unit)
  }
}

proof fn adds_up_one_group(sides: Sides, alike: [Day], group: Group, unit: Int) {
  require every day in alike { group_of(day, sides.alignment) == group }
  claim alike.sum(day => average(sides.likes(day), sides.counted, unit))
    == average(sides.totals(group), sides.counted, unit) * alike.size
}

proof fn likes_give_usual(precedent: Precedent, days: [Day], side: Side, sides: Sides, unit: Int) {
  require sides.alignment == precedent.alignment, precedent.is_unit(unit)
  require every like: Day {
    holds(sides.this_side, group_of(like, sides.alignment), precedent.likes(like, side))
  }

  require every like: Day {
    holds(sides.other_side, group_of(like, sides.alignment), precedent.likes(like, side.other()))
  }

  claim sides.is_unit(unit, days)
  claim precedent.usual_total(days, side, sides.counted, unit) == sides.total(days, unit).top

  prove every day in days { sides.likes(day) == precedent.likes_for(day, side) }
}

proof fn averages_are_exact(basis: Basis, at: Int) {
  require 0 <= at < basis.earlier.size
  claim basis.precedent(basis.earlier[at]).is_unit(basis.unit())

  prove every count in 0..=basis.earlier[at].days.size { divides(count, basis.unit()) } by {
    divides_factorial(count, basis.earlier.sum(shape => shape.days.size))
  }
}

proof fn divides_factorial(count: Int, n: Int) {
  require count <= n
  claim divides(count, factorial(n))

  if 0 < count < n { divides_factorial(count, n - 1) }
}

proof fn usual_total_is_a_gain(precedent: Precedent, days: [Day], side: Side, unit: Int) {
  require unit > 0
  require has_no_ordinary_loss(precedent.earlier)
  claim precedent.usual_total(days, side, :all_days, unit) >= 0
}

proof fn usual_total_is_gains_and_losses(basis: Basis) {
  claim basis.usual().so_far()
    == basis.usual_totals(basis.used(), basis.days_so_far(), :so_far, :all_days)
  claim basis.usual().losses.top <= 0 <= basis.usual().gains.top

  usual_totals_split(basis, basis.used(), basis.days_so_far())
}

proof fn usual_totals_split(basis: Basis, shapes: [Shape], days: [Day]) {
  spec gains = basis.usual_totals(shapes, days, :so_far, :gains)
  spec losses = basis.usual_totals(shapes, days, :so_far, :losses)

  claim basis.usual_totals(shapes, days, :so_far, :all_days) == gains + losses
    and losses <= 0 <= gains

  if shapes.last() is some(last) {
    usual_totals_split(basis, shapes[..shapes.size - 1], days)
    usual_total_splits(basis.precedent(last), days, basis.unit())
  }
}

proof fn usual_total_splits(precedent: Precedent, days: [Day], unit: Int) {
  require unit > 0

  spec gains = precedent.usual_total(days, :so_far, :gains, unit)
  spec losses = precedent.usual_total(days, :so_far, :losses, unit)

  claim precedent.usual_total(days, :so_far, :all_days, unit) == gains + losses
    and losses <= 0 <= gains

  if days.last() is some(last) {
    usual_total_splits(precedent, days[..days.size - 1], unit)
    average_splits(precedent.likes_for(last, :so_far), unit)
  }
}

proof fn average_splits(totals: [Int], unit: Int) {
  require unit > 0

  spec gains = average(totals, :gains, unit)
  spec losses = average(totals, :losses, unit)

  claim average(totals, :all_days, unit) == gains + losses and losses <= 0 <= gains

  prove Counted.all_days.sum(totals) == Counted.gains.sum(totals) + Counted.losses.sum(totals)
}

proof fn expected_rest_follows_the_usual(usual: Usual, current: Shape) {
  require usual.losses.top <= 0 <= usual.gains.top, usual.rest.bottom > 0
  claim usual.expected_rest(current).bottom > 0
  claim if usual.rest.top >= 0 { usual.expected_rest(current).top >= 0 }
}

proof fn rounding_keeps_whole_numbers(known: Int, rest: Ratio) {
  require rest.bottom > 0
  claim if rest.top >= 0 { rounded_sum(known, rest) >= known }
  claim if rest.top == 0 { rounded_sum(known, rest) == known }
}

proof fn usual_total_counts_all(precedent: Precedent, days: [Day], counted: Counted, unit: Int) {
  require counts_every_ordinary_day(precedent.earlier, counted)
  claim precedent.usual_total(days, :so_far, counted, unit)
    == precedent.usual_total(days, :so_far, :all_days, unit)

  prove every day in days {
    counted.sum(precedent.likes_for(day, :so_far))
      == Counted.all_days.sum(precedent.likes_for(day, :so_far))
  } by {
    prove every total in precedent.likes_for(day, :so_far) { counted.includes(total) }
  }
}

// One day's total from each period that's used, added up, times the unit.
spec fn Basis.usual_day(self) -> Int { @used().sum(shape => shape.total_at(0) * @unit()) }

proof fn usual_totals_are_steady(basis: Basis, days: [Day], side: Side) {
  require every shape in basis.earlier {
    shape.days_left() == 0 and shape.is_steady_at(shape.total_at(0))
  }

  require every day in days {
    (basis.days_so_far().has(day) or basis.days_left().has(day))
      and (basis.alignment is not :by_working_days or day.is_working)
  }

  claim basis.usual_totals(basis.used(), days, side, :all_days) == days.size * basis.usual_day()

  prove every at, shape in basis.earlier { basis.precedent(shape).is_unit(basis.unit()) } by {
    averages_are_exact(basis, at)
  }

  prove every shape in basis.used() {
    basis.precedent(shape).usual_total(days, side, :all_days, basis.unit())
      == days.size * (shape.total_at(0) * basis.unit())
  } by {
    usual_total_is_steady(basis.precedent(shape), days, side, basis.unit(), shape.total_at(0))
  }

  sum_scaled(
    basis.used(),
    days.size,
    shape => shape.total_at(0) * basis.unit(),
    shape => basis.precedent(shape).usual_total(days, side, :all_days, basis.unit()),
  )
}

proof fn usual_total_is_steady(
  precedent: Precedent,
  days: [Day],
  side: Side,
  unit: Int,
  amount: Int,
) {
  require precedent.earlier.days_left() == 0, precedent.earlier.is_steady_at(amount)
  require precedent.is_unit(unit), every day in days { precedent.has_like(day) }
  claim precedent.usual_total(days, side, :all_days, unit) == days.size * (amount * unit)

  prove every day in days {
    average(precedent.likes_for(day, side), :all_days, unit) == amount * unit
  } by {
    likes_are_on_a_side(precedent, day)
    equal_totals_average_alike(precedent.likes_for(day, side), unit, amount)
  }

  sum_bounds(
    days,
    day => average(precedent.likes_for(day, side), :all_days, unit),
    amount * unit,
    amount * unit,
  )
}

proof fn equal_totals_average_alike(totals: [Int], unit: Int, amount: Int) {
  require totals.size > 0, divides(totals.size, unit), every total in totals { total == amount }
  claim average(totals, :all_days, unit) == amount * unit
}

proof fn steady_days_add_up(shape: Shape, amount: Int, count: Int) {
  require shape.is_steady_at(amount), 0 <= count <= shape.days_elapsed()
  claim (shape.running_totals[..count].last() else 0) == amount * count

  if count > 0 { steady_days_add_up(shape, amount, count - 1) }
}

proof fn steady_ordinary_days_add_up(shape: Shape, amount: Int, count: Int) {
  require shape.is_steady_at(amount), 0 <= count <= shape.days_elapsed()
  claim shape.ordinary_sum(count, :all_days)
    == amount * shape.days[..count].count(day => day.name is none)

  if count > 0 { steady_ordinary_days_add_up(shape, amount, count - 1) }
}

proof fn steady_totals_scale(
  usual: Usual,
  usual_day: Int,
  amount: Int,
  elapsed: Int,
  left: Int,
  known: Int,
) {
  require usual.so_far() == elapsed * usual_day, usual.rest.top == left * usual_day
  require usual.so_far() != 0

  spec rest = usual.scaled_rest(amount * elapsed, usual.so_far())

  claim rounded_sum(known, rest) == known + amount * left

  prove rest.bottom > 0 and rest.top == amount * left * rest.bottom
}
