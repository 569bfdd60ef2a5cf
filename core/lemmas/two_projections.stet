// Steps in the proofs of the promises that compare two projections with the same past.

part of projection

// They differ at most in this period's amounts, and in what occasions brought.
spec fn Basis.has_the_past_of(self, other: Basis) -> Bool {
  @alignment == other.alignment
    and @current.has_the_days_of(other.current)
    and @earlier.size == other.earlier.size
    and (every i, shape in @earlier { shape.agrees_with(other.earlier[i]) })
    and @occasions_left.size == other.occasions_left.size
    and every i, left in @occasions_left {
      left.date == other.occasions_left[i].date
        and (left.expected_from is none) == (other.occasions_left[i].expected_from is none)
    }
}

// What's usual, and so whether it scales, depends only on the past.
proof fn usual_is_the_same(a: Basis, b: Basis) {
  require a.has_the_past_of(b)
  claim a.can_project() == b.can_project() and a.method() == b.method() and a.bottom() == b.bottom()
  claim every side: Side {
    every counted: Counted { a.usual(side, counted) == b.usual(side, counted) }
  } by {
    periods_add_up_alike(a, b, a.earlier.size, side, counted)
  }

  same_days_are_ordinary(a, b)
  periods_add_up_alike(a, b, a.earlier.size, :so_far, :all_days)
  periods_add_up_alike(a, b, a.earlier.size, :rest, :all_days)
}

proof fn same_days_are_ordinary(a: Basis, b: Basis) {
  require a.has_the_past_of(b)
  claim a.days(:so_far) == b.days(:so_far) and a.days(:rest) == b.days(:rest)
  claim a.unit() == b.unit()

  filter_same(
    a.current.left(),
    day => not is_repeat(day, a.occasions_left),
    day => not is_repeat(day, b.occasions_left),
  )
}

proof fn periods_add_up_alike(a: Basis, b: Basis, count: Int, side: Side, counted: Counted) {
  require a.has_the_past_of(b), 0 <= count <= a.earlier.size

  spec in_a = a.used_of(a.earlier[..count])
  spec in_b = b.used_of(b.earlier[..count])

  claim in_a.size == in_b.size and a.has_ordinary_pair(in_a) == b.has_ordinary_pair(in_b)
  claim a.added_up(in_a, side, counted) == b.added_up(in_b, side, counted)

  if count > 0 {
    periods_add_up_alike(a, b, count - 1, side, counted)
    one_period_says_the_same(a, b, count - 1, side, counted)
    one_more_period(a, count - 1)
    one_more_period(b, count - 1)
  }
}

proof fn one_period_says_the_same(a: Basis, b: Basis, i: Int, side: Side, counted: Counted) {
  require a.has_the_past_of(b), 0 <= i < a.earlier.size

  spec one = a.earlier[i]
  spec other = b.earlier[i]

  claim a.can_use(one) == b.can_use(other)
  claim a.has_ordinary_pair([one]) == b.has_ordinary_pair([other])
  claim a.added_up([one], side, counted) == b.added_up([other], side, counted)

  same_days_are_ordinary(a, b)
  usual_totals_agree(a.precedent(one), b.precedent(other), a.days(side), side, counted, a.unit())
}

spec fn Precedent.agrees_with(self, other: Precedent) -> Bool {
  @alignment == other.alignment
    and @current.has_the_days_of(other.current)
    and @earlier.agrees_with(other.earlier)
}

proof fn usual_totals_agree(
  a: Precedent,
  b: Precedent,
  days: [Day],
  side: Side,
  counted: Counted,
  unit: Int,
) {
  require a.agrees_with(b)
  claim a.usual_total(days, side, counted, unit) == b.usual_total(days, side, counted, unit)

  prove every day in days { a.likes_for(day, side) == b.likes_for(day, side) } by {
    likes_agree(a, b, a.earlier.days.size, day, :so_far)
  }
}

proof fn likes_agree(a: Precedent, b: Precedent, count: Int, like: Day, side: Side) {
  require a.agrees_with(b), 0 <= count <= a.earlier.days.size
  claim a.likes_among(count, like, side) == b.likes_among(count, like, side)

  if count > 0 { likes_agree(a, b, count - 1, like, side) }
}

// Nothing is expected of an ordinary day from what an occasion brought.

// They differ at most in what occasions brought.
internal spec fn Basis.agrees_with(self, other: Basis) -> Bool {
  @has_the_past_of(other) and @current.agrees_with(other.current)
}

internal proof fn only_ordinary_days_count(a: Basis, b: Basis) {
  require a.agrees_with(b)
  claim a.can_project() == b.can_project() and a.method() == b.method()
  claim a.expected_rest() == b.expected_rest()

  usual_is_the_same(a, b)

  // Either of these may set the scale.
  ordinary_sums_agree(a.current, b.current, a.current.days_elapsed(), :losses)
  ordinary_sums_agree(a.current, b.current, a.current.days_elapsed(), :gains)
}

proof fn ordinary_sums_agree(a: Shape, b: Shape, count: Int, counted: Counted) {
  require a.agrees_with(b)
  claim a.ordinary_sum(count, counted) == b.ordinary_sum(count, counted)
}

// The rule never gives more for less in this period.

// No day so far has more than it does in `other`, and no occasion left is expected from more.
internal spec fn Basis.is_no_higher_than(self, other: Basis) -> Bool {
  @has_the_past_of(other)
    and (every at in 0..@current.days_elapsed() {
      @current.total_at(at) <= other.current.total_at(at)
    })
    and every i, left in @occasions_left {
      (left.expected_from?.amount else 0) <= (other.occasions_left[i].expected_from?.amount else 0)
    }
}

internal proof fn lower_amounts_finish_no_higher(a: Basis, b: Basis) {
  require a.is_no_higher_than(b)
  claim if a.can_project() { a.finish() <= b.finish() }

  lower_days_add_up_lower(a.current, b.current, a.current.days_elapsed())
  if a.can_project() { lower_days_expect_less(a, b) }
}

proof fn lower_days_add_up_lower(a: Shape, b: Shape, count: Int) {
  require a.has_the_days_of(b), 0 <= count <= a.days_elapsed()
  require every at in 0..count { a.total_at(at) <= b.total_at(at) }
  claim (a.running_totals[..count].last() else 0) <= (b.running_totals[..count].last() else 0)
  claim a.ordinary_sum(count, :gains) <= b.ordinary_sum(count, :gains)
  claim a.ordinary_sum(count, :losses) <= b.ordinary_sum(count, :losses)

  if count > 0 { lower_days_add_up_lower(a, b, count - 1) }
}

proof fn lower_days_expect_less(a: Basis, b: Basis) {
  require a.has_the_past_of(b), a.can_project()

  spec elapsed = a.current.days_elapsed()

  require a.current.ordinary_sum(elapsed, :gains) <= b.current.ordinary_sum(elapsed, :gains)
  require a.current.ordinary_sum(elapsed, :losses) <= b.current.ordinary_sum(elapsed, :losses)

  claim a.expected_rest().bottom == b.expected_rest().bottom and a.expected_rest().bottom > 0
  claim a.expected_rest().top <= b.expected_rest().top

  usual_is_the_same(a, b)
  usual_total_is_gains_and_losses(a)
}
