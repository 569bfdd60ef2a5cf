// What a report doesn't depend on. Each promise is about the same report from two trackers, and
// starts from just what `through` and `before` claim of their result.

part of tracker

spec fn agree_on_ordinary_days(a: Tracker, b: Tracker) -> Bool {
  every date: Date {
    day = time.epoch_day(date)
    if a.calendar.name_on(date) is none { a.ledger.total_on(day) == b.ledger.total_on(day) }
  }
}

// What occasions brought never changes what's expected of the ordinary days left.
pub proof fn occasions_leave_ordinary_days_alone(
  a: Answer,
  b: Answer,
  question: Question,
  alignment: Alignment,
) {
  require are_twins(a, b, question), agree_on_ordinary_days(a.tracker, b.tracker)
  claim a.progress.basis(alignment).expects_the_same_as(b.progress.basis(alignment))

  twins_have_the_same_days(a, b, question)
  twins_have_the_same_occasions(a, b, question)
  shapes_agree(a.tracker, b.tracker, a.progress.current, b.progress.current)
  prove every i, shape in a.progress.earlier { shape.agrees_with(b.progress.earlier[i]) } by {
    shapes_agree(a.tracker, b.tracker, shape, b.progress.earlier[i])
  }

  projection.only_ordinary_days_count(a.progress.basis(alignment), b.progress.basis(alignment))
}

proof fn shapes_agree(a: Tracker, b: Tracker, shape: Shape, other: Shape) {
  require a.has_totals_of(shape), b.has_totals_of(other), shape.has_the_days_of(other)
  require a.has_labels_of(shape), agree_on_ordinary_days(a, b)
  claim shape.agrees_with(other)

  amounts_are_recorded(a, shape)
  amounts_are_recorded(b, other)
}
