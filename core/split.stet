// Splits one earlier period, and says from that what some days of this one would usually bring.

part of projection

// An earlier period's days before its split stand for the days so far, and the others for the rest.
internal type Side = so_far | rest

// A day is only averaged with others of its group.
type Group = last_day | other_day | weekday(Int) | working_day | day_off

fn group_of(day: Day, alignment: Alignment) -> Group {
  match alignment {
    :by_date => if day.place.day is :last { :last_day } else { :other_day }
    :by_weekday => :weekday(day.date.weekday())
    :by_working_days => if day.is_working { :working_day } else { :day_off }
  }
}

// The totals of some earlier ordinary days.
type Likes = Map<Group, List<Int>>

data Split { alignment: Alignment, so_far: Likes, rest: Likes }

fn Split.new(current: Shape, earlier: Shape, pairs: Pairs, alignment: Alignment) -> Split {
  proved require pairing.lists_counterparts(
    pairs.earlier,
    earlier.days,
    current.elapsed(),
    alignment,
  )
  proved require earlier.days_left() == 0
  spec precedent = Precedent { current, earlier, alignment }

  claim result.is_of(precedent)

  var so_far = Likes(), rest = Likes()
  before = before_split(current, earlier, pairs, alignment)
  for at, day in earlier.days {
    invariant precedent.has_grouped(so_far, :so_far, at) and precedent.has_grouped(rest, :rest, at)

    if day.name is not none { continue }
    edit likes = if before.has(at) { so_far } else { rest }
    likes.get_or_insert(group_of(day, alignment), []).push(earlier.day_total_at(at))
  }

  Split { alignment, so_far, rest }
}

// The positions of the earlier period's days that stand for the days so far.
fn before_split(current: Shape, earlier: Shape, pairs: Pairs, alignment: Alignment) -> Set<Int> {
  proved require pairing.lists_counterparts(
    pairs.earlier,
    earlier.days,
    current.elapsed(),
    alignment,
  )
  claim every at in 0..earlier.days.size {
    result.has(at) == is_before_split(current.elapsed(), earlier.days, at, alignment)
  }

  if alignment is :by_weekday { return Set.of(pairs.earlier) }
  last = pairs.earlier.max() else return Set()
  prove pairing.has_counterpart(earlier.days, last, current.elapsed(), alignment)
  Set.of(List.filled_by(last + 1, at => at))
}

// What these days would bring if each were its group's average. Returns none if one has no like.
inline fn Split.usual_total(self, days: [Day], side: Side, counted: Counted) -> Fraction? {
  claim @gives_usual_total(result, days, side, counted)

  var total = Fraction(0)
  groups = days.group_by(day => group_of(day, @alignment))
  for group, alike in groups {
    invariant @has_added_up(total, groups, _rest, side, counted)

    if @likes_for(group, side) is some(totals) {
      total = total.plus(average_of(totals, counted).times(alike.size))
    } else if group is not :day_off {
      // A first day off can be expected to bring nothing, but any other day would be a guess.
      proof passed_over(self, days, alike[0], side, counted)
      return none
    }
  }

  proof adds_up_by_groups(self, total, days, groups, side, counted)
  total
}

// A group that this side of the split lacks is taken from the other side.
fn Split.likes_for(self, group: Group, side: Side) -> read List<Int>? {
  match side {
    :so_far => @so_far.get(group) else @rest.get(group)
    :rest => @rest.get(group) else @so_far.get(group)
  }
}

fn average_of(totals: [Int], counted: Counted) -> Fraction {
  claim every unit: Unit {
    if unit.parts > 0 and divides(totals.size, unit.parts) {
      result.equals(Ratio { top: average(totals, counted, unit.parts), bottom: unit.parts })
    }
  }

  Fraction(totals.sum(total => counted.part_of(total)), totals.size)
}
