// Shows that a projection's rule never gives more for less in this period.

part of projection

// No day so far has more than it does in `other`, and no occasion left is expected from more.
internal spec fn Basis.is_no_higher_than(self, other: Basis) -> Bool {
  @has_the_past_of(other)
    and (every at in 0..@current.days_elapsed() {
      @current.total_at(at) <= other.current.total_at(at)
    })
    and every i, left in @occasions_left {
      (left.expected_from?.amount else 0) <= (other.occasions_left[i].expected_from?.amount else 0)
    }
}

internal proof fn lower_amounts_finish_no_higher(a: Basis, b: Basis) {
  require a.is_no_higher_than(b)
  claim if a.can_project() { a.finish() <= b.finish() }

  lower_days_add_up_lower(a.current, b.current, a.current.days_elapsed())
  if a.can_project() {
    lower_days_expect_less(a, b)
    rounding_keeps_order(a.known(), a.expected_rest(), b.known(), b.expected_rest())
  }
}

proof fn lower_days_add_up_lower(a: Shape, b: Shape, count: Int) {
  require a.has_the_days_of(b), 0 <= count <= a.days_elapsed()
  require every at in 0..count { a.total_at(at) <= b.total_at(at) }
  claim (a.running_totals[..count].last() else 0) <= (b.running_totals[..count].last() else 0)
  claim a.ordinary_sum(count, :gains) <= b.ordinary_sum(count, :gains)
  claim a.ordinary_sum(count, :losses) <= b.ordinary_sum(count, :losses)

  if count > 0 { lower_days_add_up_lower(a, b, count - 1) }
}

proof fn lower_days_expect_less(a: Basis, b: Basis) {
  require a.has_the_past_of(b), a.can_project()

  spec elapsed = a.current.days_elapsed()

  require a.current.ordinary_sum(elapsed, :gains) <= b.current.ordinary_sum(elapsed, :gains)
  require a.current.ordinary_sum(elapsed, :losses) <= b.current.ordinary_sum(elapsed, :losses)

  claim a.expected_rest().bottom == b.expected_rest().bottom and a.expected_rest().bottom > 0
  claim a.expected_rest().top <= b.expected_rest().top

  usual_is_the_same(a, b)
  usual_total_is_gains_and_losses(a)
}

proof fn rounding_keeps_order(known: Int, rest: Ratio, more_known: Int, more_rest: Ratio) {
  require known <= more_known,
    rest.top <= more_rest.top,
    rest.bottom == more_rest.bottom,
    rest.bottom > 0
  claim rounded_sum(known, rest) <= rounded_sum(more_known, more_rest)
}
