// What's promised of a projection, beyond following its rule in core/rules/projection.stet.

part of tracker

// If no day that it draws on is negative, I'm never told that I'll finish with less than I have.
pub proof fn projection_never_falls(basis: Basis) {
  require every shape in basis.used() { shape.has_no_ordinary_loss() }
  require every left in basis.occasions_left {
    if left.expected_from is some(source) { source.amount >= 0 }
  }

  claim if basis.can_project() { basis.finish() >= basis.current.total() }

  projection.days_left_only_add(basis)
}

// Once a period is over, its projection is just its total.
pub proof fn finished_period_projects_itself(
  current: Shape,
  earlier: [Shape],
  alignment: Alignment,
) {
  require current.days_left() == 0

  spec basis = Basis { current, earlier, occasions_left: [], alignment }

  claim if basis.can_project() { basis.finish() == current.total() }

  projection.no_days_add_nothing(basis)
}

// If each period takes its own fixed amount every day, no two of those have opposite signs, and no
// occasion is left, a scaled projection is exactly where this one ends, however busy the others
// were. By working days, that needs it to have no day off.
pub proof fn steady_period_is_projected_exactly(
  current: Shape,
  earlier: [Shape],
  alignment: Alignment,
  amount: Int,
) {
  require current.is_steady_at(amount)
  require every shape in earlier {
    shape.days_left() == 0 and shape.is_steady_at(shape.total_at(0))
  }

  require (amount >= 0 and every shape in earlier { shape.total_at(0) >= 0 })
    or (amount <= 0 and every shape in earlier { shape.total_at(0) <= 0 })
  require alignment is not :by_working_days or every day in current.days { day.is_working }

  spec basis = Basis { current, earlier, occasions_left: [], alignment }

  claim if basis.can_project() and basis.method() is :scaled {
    basis.finish() == amount * current.days.size
  }

  projection.steady_days_left_are_exact(basis, amount)
}

// If the days that it draws on have no losses, or no gains, it's scaled by the plain total so far
// over the usual total so far.
pub proof fn one_sided_days_all_count(basis: Basis, counted: Counted) {
  require basis.current.counts_every_ordinary_day(counted)
  require every shape in basis.used() { shape.counts_every_ordinary_day(counted) }
  require counted is not :all_days
  claim if basis.method() is :scaled { basis.expected_rest() == basis.scaled_rest(:all_days) }

  projection.one_sided_scale_is_plain(basis, counted)
}

// A larger refund in this period never raises its projection.
pub proof fn refunds_never_raise_a_projection(
  a: Answer,
  b: Answer,
  question: Question,
  alignment: Alignment,
) {
  require are_twins(a, b, question), has_larger_refunds(a, b, question)
  claim if a.progress.project(alignment) returns some(before)
      and b.progress.project(alignment) returns some(after) {
    after.total <= before.total
  }

  refunds_lower_the_basis(a, b, question, alignment)
  projection.lower_amounts_finish_no_higher(
    b.progress.basis(alignment),
    a.progress.basis(alignment),
  )
}

// What occasions brought never changes what's expected of the ordinary days left.
pub proof fn occasions_leave_ordinary_days_alone(
  a: Answer,
  b: Answer,
  question: Question,
  alignment: Alignment,
) {
  require are_twins(a, b, question), agree_on_ordinary_days(a.tracker, b.tracker)

  spec one = a.progress.basis(alignment)
  spec other = b.progress.basis(alignment)

  claim one.can_project() == other.can_project() and one.method() == other.method()
  claim one.expected_rest() == other.expected_rest()

  bases_agree(a, b, question, alignment)
  projection.only_ordinary_days_count(one, other)
}

// The promises above are written in these terms.

// `b` has the same amounts as `a` before this period, and no more than `a` on any of its days so
// far.
spec fn has_larger_refunds(a: Answer, b: Answer, question: Question) -> Bool {
  first = time.epoch_day(a.progress.current.period.first)
  agree_before(a.tracker, b.tracker, first) and every day in first..question.end {
    b.tracker.ledger.total_on(day) <= a.tracker.ledger.total_on(day)
  }
}

spec fn agree_on_ordinary_days(a: Tracker, b: Tracker) -> Bool {
  every date: Date {
    day = time.epoch_day(date)
    if a.calendar.name_on(date) is none { a.ledger.total_on(day) == b.ledger.total_on(day) }
  }
}
