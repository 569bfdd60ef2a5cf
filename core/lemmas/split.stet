// Steps in the proofs of `Split.new` and `Split.usual_total`, and the terms that they claim.

part of projection

// The split has just the earlier period's likes, on each side.
spec fn Split.is_of(self, precedent: Precedent) -> Bool {
  @alignment == precedent.alignment
    and precedent.has_grouped(@so_far, :so_far, precedent.earlier.days.size)
    and precedent.has_grouped(@rest, :rest, precedent.earlier.days.size)
}

// These are the likes on this side, among the first `count` days.
spec fn Precedent.has_grouped(self, likes: Likes, side: Side, count: Int) -> Bool {
  every like: Day {
    holds(likes, group_of(like, @alignment), @likes_among(count, like, side))
  }
}

spec fn holds(likes: Likes, group: Group, totals: [Int]) -> Bool {
  if likes.get(group) is some(held) { held == totals and held.size > 0 } else { totals.size == 0 }
}

// The answer is the rule's, for the earlier period that was split.
spec fn Split.gives_usual_total(
  self,
  answer: Fraction?,
  days: [Day],
  side: Side,
  counted: Counted,
) -> Bool {
  every precedent: Precedent {
    if @is_of(precedent) {
      (answer is not none) == precedent.has_likes_for(days) and every unit: Unit {
        if answer is some(total) and precedent.is_unit(unit.parts) {
          total.equals(Ratio {
            top: precedent.usual_total(days, side, counted, unit.parts),
            bottom: unit.parts,
          })
        }
      }
    }
  }
}

// A common denominator, which may be too large for an Int.
spec data Unit { parts: Int }

// Any number of the earlier period's days divides it.
spec fn Precedent.is_unit(self, unit: Int) -> Bool {
  unit > 0 and every count in 0..=@earlier.days.size { divides(count, unit) }
}

spec fn divides(count: Int, unit: Int) -> Bool { count <= 0 or unit / count * count == unit }

spec fn Split.totals(self, group: Group, side: Side) -> List<Int> {
  if side is :so_far {
    @so_far.get(group) else @rest.get(group) else []
  } else {
    @rest.get(group) else @so_far.get(group) else []
  }
}

spec fn Split.can_estimate(self, group: Group) -> Bool {
  @so_far.has(group) or @rest.has(group) or group is :day_off
}

spec fn Split.is_unit(self, unit: Int, groups: Map<Group, List<Day>>, side: Side) -> Bool {
  unit > 0 and every group, _ in groups { divides(@totals(group, side).size, unit) }
}

spec fn Split.of_groups(
  self,
  groups: [MapEntry<Group, List<Day>>],
  side: Side,
  counted: Counted,
  unit: Int,
) -> Int {
  groups.sum(group => average(@totals(group.key, side), counted, unit) * group.value.size)
}

// The total has all of the groups but those that are left.
spec fn Split.has_added_up(
  self,
  total: Fraction,
  groups: Map<Group, List<Day>>,
  left: SpecMap<Group, List<Day>>,
  side: Side,
  counted: Counted,
) -> Bool {
  (every group, _ in groups { left.has(group) or @can_estimate(group) }) and every unit: Unit {
    if @is_unit(unit.parts, groups, side) {
      total.equals(Ratio {
        top: @of_groups(groups.entry_list(), side, counted, unit.parts)
          - @of_groups(left.entry_list(), side, counted, unit.parts),
        bottom: unit.parts,
      })
    }
  }
}

proof fn split_has_the_likes(split: Split, precedent: Precedent, day: Day, side: Side) {
  require split.is_of(precedent)

  spec group = group_of(day, split.alignment)

  claim precedent.has_like(day) == (split.so_far.has(group) or split.rest.has(group))
  claim split.totals(group, side) == precedent.likes_for(day, side)
  claim split.totals(group, side).size <= precedent.earlier.days.size

  likes_are_on_a_side(precedent, day)
}

proof fn likes_are_on_a_side(precedent: Precedent, day: Day) {
  spec count = precedent.likes(day, :so_far).size + precedent.likes(day, :rest).size

  claim precedent.has_like(day) == (count > 0)
  claim count <= precedent.earlier.days.size

  likes_are_on_a_side_among(precedent, precedent.earlier.days.size, day)
}

proof fn likes_are_on_a_side_among(precedent: Precedent, count: Int, day: Day) {
  require 0 <= count <= precedent.earlier.days.size
  claim precedent.earlier.days[..count].count(
    other => other.name is none and precedent.are_alike(day, other)
  )
    == precedent.likes_among(count, day, :so_far).size
      + precedent.likes_among(count, day, :rest).size

  if count > 0 { likes_are_on_a_side_among(precedent, count - 1, day) }
}

proof fn passed_over(split: Split, days: [Day], day: Day, side: Side, counted: Counted) {
  require days.has(day), not split.can_estimate(group_of(day, split.alignment))
  claim split.gives_usual_total(none, days, side, counted)

  prove every precedent: Precedent {
    if split.is_of(precedent) { not precedent.has_likes_for(days) }
  } by {
    split_has_the_likes(split, precedent, day, side)
  }
}

// The groups hold just these days, each in its own.
spec fn are_groups_of(groups: Map<Group, List<Day>>, days: [Day], alignment: Alignment) -> Bool {
  (every day in days { groups.has(group_of(day, alignment)) }) and every group, alike in groups {
    alike.size > 0 and identical(alike, days.filter(day => group_of(day, alignment) == group))
  }
}

proof fn adds_up_by_groups(
  split: Split,
  total: Fraction,
  days: [Day],
  groups: Map<Group, List<Day>>,
  side: Side,
  counted: Counted,
) {
  require are_groups_of(groups, days, split.alignment)
  require split.has_added_up(total, groups, SpecMap(), side, counted)
  claim split.gives_usual_total(total, days, side, counted)

  prove every precedent: Precedent {
    every day in days {
      if split.is_of(precedent) {
        precedent.has_like(day) or group_of(day, split.alignment) is :day_off
      }
    }
  } by {
    split_has_the_likes(split, precedent, day, side)
  }

  prove every precedent: Precedent {
    every unit: Unit {
      if split.is_of(precedent) and precedent.is_unit(unit.parts) {
        split.is_unit(unit.parts, groups, side)
          and precedent.usual_total(days, side, counted, unit.parts)
            == split.of_groups(groups.entry_list(), side, counted, unit.parts)
      }
    }
  } by {
    groups_give_the_usual(split, precedent, days, groups, side, counted, unit.parts)
  }
}

proof fn groups_give_the_usual(
  split: Split,
  precedent: Precedent,
  days: [Day],
  groups: Map<Group, List<Day>>,
  side: Side,
  counted: Counted,
  unit: Int,
) {
  require split.is_of(precedent),
    precedent.is_unit(unit),
    are_groups_of(groups, days, split.alignment)
  claim split.is_unit(unit, groups, side)
  claim precedent.usual_total(days, side, counted, unit)
    == split.of_groups(groups.entry_list(), side, counted, unit)

  prove every group, alike in groups { divides(split.totals(group, side).size, unit) } by {
    split_has_the_likes(split, precedent, alike[0], side)
  }

  sum_by_groups(
    days,
    day => group_of(day, split.alignment),
    groups,
    day => average(precedent.likes_for(day, side), counted, unit),
  )
  prove every group in groups.entry_list() {
    group.value.sum(day => average(precedent.likes_for(day, side), counted, unit))
      == average(split.totals(group.key, side), counted, unit) * group.value.size
  } by {
    prove every day in group.value {
      precedent.likes_for(day, side) == split.totals(group.key, side)
    } by {
      split_has_the_likes(split, precedent, day, side)
    }

    adds_up_one_group(precedent, group.value, split.totals(group.key, side), side, counted, unit)
  }
}

proof fn adds_up_one_group(
  precedent: Precedent,
  alike: [Day],
  totals: [Int],
  side: Side,
  counted: Counted,
  unit: Int,
) {
  require every day in alike { precedent.likes_for(day, side) == totals }
  claim alike.sum(day => average(precedent.likes_for(day, side), counted, unit))
    == average(totals, counted, unit) * alike.size
}
