// Steps in the proof of `project`.

part of projection

proof fn likes_are_sampled(basis: Basis, day: Day) {
  claim basis.has_like(day) == (basis.samples(day, true).size + basis.samples(day, false).size > 0)

  likes_are_sampled_from(basis, basis.earlier, day)
}

proof fn likes_are_sampled_from(basis: Basis, shapes: [Shape], day: Day) {
  claim (any shape in shapes {
    any other in shape.days { basis.are_alike(day, other) }
  }) == (basis.samples_of(shapes, day, true).size + basis.samples_of(shapes, day, false).size > 0)

  claim basis.samples_of(shapes, day, true).size + basis.samples_of(shapes, day, false).size
    <= shapes.sum(shape => shape.days.size)

  if shapes.last() is some(shape) {
    likes_are_sampled_from(basis, shapes[..shapes.size - 1], day)
    likes_are_sampled_in(basis, shape, shape.days.size, day)
  }
}

proof fn likes_are_sampled_in(basis: Basis, shape: Shape, count: Int, day: Day) {
  require 0 <= count <= shape.days.size
  claim shape.days[..count].count(other => basis.are_alike(day, other))
    == basis.samples_in(shape, count, day, true).size
      + basis.samples_in(shape, count, day, false).size

  if count > 0 { likes_are_sampled_in(basis, shape, count - 1, day) }
}

// What `usual_total` is given.
spec data Sides { alignment: Alignment, this_side: Samples, other_side: Samples }

// A common denominator, which may be too large for an Int.
spec data Unit { parts: Int }

spec fn Sides.totals(self, group: Group) -> List<Int> {
  @this_side.get(group) else @other_side.get(group) else []
}

spec fn Sides.likes(self, day: Day) -> List<Int> { @totals(group_of(day, @alignment)) }

spec fn Sides.is_unit(self, unit: Int, days: [Day]) -> Bool {
  unit > 0 and every day in days { divides(@likes(day).size, unit) }
}

spec fn Sides.total(self, days: [Day], unit: Int) -> Ratio {
  Ratio { top: days.sum(day => average(@likes(day), unit)), bottom: unit }
}

spec fn Sides.of_groups(self, groups: [MapEntry<Group, List<Day>>], unit: Int) -> Int {
  groups.sum(group => average(@totals(group.key), unit) * group.value.size)
}

spec fn Sides.total_without(
  self,
  groups: Map<Group, List<Day>>,
  rest: SpecMap<Group, List<Day>>,
  unit: Int,
) -> Ratio {
  Ratio {
    top: @of_groups(groups.entry_list(), unit) - @of_groups(rest.entry_list(), unit),
    bottom: unit,
  }
}

spec fn divides(count: Int, unit: Int) -> Bool { count <= 0 or unit / count * count == unit }

proof fn adds_up_by_groups(sides: Sides, days: [Day], groups: Map<Group, List<Day>>, unit: Int) {
  require every day in days { groups.has(group_of(day, sides.alignment)) }
  require every group, alike in groups {
    identical(alike, days.filter(day => group_of(day, sides.alignment) == group))
  }

  claim sides.total(days, unit).top == sides.of_groups(groups.entry_list(), unit)

  sum_by_groups(
    days,
    day => group_of(day, sides.alignment),
    groups,
    day => average(sides.likes(day), unit),
  )
  prove every group in groups.entry_list() {
    group.value.sum(day => average(sides.likes(day), unit))
      == average(sides.totals(group.key), unit) * group.value.size
  } by {
    adds_up_one_group(sides, group.value, group.key, unit)
  }
}

proof fn adds_up_one_group(sides: Sides, alike: [Day], group: Group, unit: Int) {
  require every day in alike { group_of(day, sides.alignment) == group }
  claim alike.sum(day => average(sides.likes(day), unit))
    == average(sides.totals(group), unit) * alike.size
}

proof fn samples_give_usual(basis: Basis, days: [Day], is_matched: Bool, sides: Sides) {
  require sides.alignment == basis.alignment
  require every like: Day {
    holds(sides.this_side, group_of(like, basis.alignment), basis.samples(like, is_matched))
  }

  require every like: Day {
    holds(sides.other_side, group_of(like, basis.alignment), basis.samples(like, not is_matched))
  }

  claim sides.is_unit(basis.unit(), days)
  claim basis.usual_total(days, is_matched) == sides.total(days, basis.unit())

  prove every day in days { sides.likes(day) == basis.likes(day, is_matched) }
  prove every day in days { divides(basis.likes(day, is_matched).size, basis.unit()) } by {
    averages_are_exact(basis, day, is_matched)
  }
}

proof fn averages_are_exact(basis: Basis, day: Day, is_matched: Bool) {
  claim divides(basis.likes(day, is_matched).size, basis.unit())

  likes_are_sampled_from(basis, basis.earlier, day)
  divides_factorial(basis.likes(day, is_matched).size, basis.earlier.sum(shape => shape.days.size))
}

proof fn divides_factorial(count: Int, n: Int) {
  require count <= n
  claim divides(count, factorial(n))

  if 0 < count < n { divides_factorial(count, n - 1) }
}

proof fn usual_total_is_a_gain(basis: Basis, days: [Day], is_matched: Bool) {
  require every shape in basis.earlier {
    every at in 0..shape.days.size { shape.amount_at(at) >= 0 }
  }

  claim basis.usual_total(days, is_matched).top >= 0

  prove every day in days { average(basis.likes(day, is_matched), basis.unit()) >= 0 } by {
    prove every total in basis.samples(day, true) { total >= 0 }
    prove every total in basis.samples(day, false) { total >= 0 }
    prove basis.likes(day, is_matched).sum() >= 0
  }
}
