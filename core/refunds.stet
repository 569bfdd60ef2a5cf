// What a refund does to a projection, given the same report from two trackers.

part of tracker

// `b` has the same amounts as `a` before this period, and no more than `a` on any of its days so
// far.
spec fn has_larger_refunds(a: Answer, b: Answer, question: Question) -> Bool {
  first = time.epoch_day(a.progress.current.period.first)
  agree_before(a.tracker, b.tracker, first) and every day in first..question.end {
    b.tracker.ledger.total_on(day) <= a.tracker.ledger.total_on(day)
  }
}

// A larger refund in this period never raises its projection.
pub proof fn refunds_never_raise_a_projection(
  a: Answer,
  b: Answer,
  question: Question,
  alignment: Alignment,
) {
  require are_twins(a, b, question), has_larger_refunds(a, b, question)
  claim if a.progress.project(alignment) returns some(before)
      and b.progress.project(alignment) returns some(after) {
    after.total <= before.total
  }

  twins_have_the_same_days(a, b, question)
  twins_have_the_same_occasions(a, b, question)
  first = time.epoch_day(a.progress.current.period.first)
  prove every i, shape in b.progress.earlier { shape.agrees_with(a.progress.earlier[i]) } by {
    shapes_are_equal(a.tracker, b.tracker, a.progress.earlier[i], shape, first)
  }

  amounts_are_recorded(a.tracker, a.progress.current)
  amounts_are_recorded(b.tracker, b.progress.current)
  prove b.progress.basis(alignment).is_no_higher_than(a.progress.basis(alignment))
  projection.lower_amounts_finish_no_higher(
    b.progress.basis(alignment),
    a.progress.basis(alignment),
  )
}
