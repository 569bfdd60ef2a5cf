// Steps from two trackers' amounts to the bases of their projections. two_projections.stet goes on
// from there.

part of tracker

proof fn bases_agree(a: Answer, b: Answer, question: Question, alignment: Alignment) {
  require are_twins(a, b, question), agree_on_ordinary_days(a.tracker, b.tracker)
  claim a.progress.basis(alignment).agrees_with(b.progress.basis(alignment))

  twins_have_the_same_days(a, b, question)
  twins_have_the_same_occasions(a, b, question)
  shapes_agree(a.tracker, b.tracker, a.progress.current, b.progress.current)
  prove every i, shape in a.progress.earlier { shape.agrees_with(b.progress.earlier[i]) } by {
    // Each earlier period agrees for the same reason as this one.
    shapes_agree(a.tracker, b.tracker, shape, b.progress.earlier[i])
  }
}

proof fn shapes_agree(a: Tracker, b: Tracker, shape: Shape, other: Shape) {
  require a.has_totals_of(shape), b.has_totals_of(other), shape.has_the_days_of(other)
  require a.has_labels_of(shape), agree_on_ordinary_days(a, b)
  claim shape.agrees_with(other)

  amounts_are_recorded(a, shape)
  amounts_are_recorded(b, other)
}

proof fn refunds_lower_the_basis(a: Answer, b: Answer, question: Question, alignment: Alignment) {
  require are_twins(a, b, question), has_larger_refunds(a, b, question)
  claim b.progress.basis(alignment).is_no_higher_than(a.progress.basis(alignment))

  twins_have_the_same_days(a, b, question)
  twins_have_the_same_occasions(a, b, question)
  first = time.epoch_day(a.progress.current.period.first)
  prove every i, shape in b.progress.earlier { shape.agrees_with(a.progress.earlier[i]) } by {
    shapes_are_equal(a.tracker, b.tracker, a.progress.earlier[i], shape, first)
  }

  amounts_are_recorded(a.tracker, a.progress.current)
  amounts_are_recorded(b.tracker, b.progress.current)
}
