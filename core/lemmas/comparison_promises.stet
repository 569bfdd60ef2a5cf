// Steps in the proofs of the promises about comparisons.

part of tracker

proof fn every_part_is_exact(
  tracker: Tracker,
  progress: Progress,
  kind: Kind,
  date: Date,
  end: Int,
) {
  require tracker.is_reported_by(progress, kind, date, end)
  claim every shape in [progress.current] + progress.earlier {
    every part: Part {
      if part.is_of(shape) { tracker.is_exact(part, end) }
    }
  } by {
    part_is_exact(tracker, shape, part, end)
  }
}

proof fn part_is_exact(tracker: Tracker, shape: Shape, part: Part, end: Int) {
  require tracker.has_totals_of(shape), part.is_of(shape)
  require time.epoch_day(shape.period.first) + shape.days_elapsed() <= end
  claim tracker.is_exact(part, end)

  // Each day has the same total in the shape as in the ledger, so their sums agree.
  amounts_are_recorded(tracker, shape)
  sum_same(
    part.days,
    date => shape.total_at(shape.position_of(date)),
    date => tracker.ledger.total_on(time.epoch_day(date)),
  )
}

proof fn every_comparison_is_like_for_like(
  tracker: Tracker,
  progress: Progress,
  kind: Kind,
  date: Date,
  end: Int,
  alignment: Alignment,
) {
  require tracker.is_reported_by(progress, kind, date, end)
  claim every shape in progress.earlier {
    every found: Comparison {
      if found.is_of(progress.current, shape, alignment) {
        tracker.is_like_for_like(found, alignment)
      }
    }
  } by {
    comparison_is_like_for_like(tracker, progress.current, shape, found, alignment)
  }
}

proof fn comparison_is_like_for_like(
  tracker: Tracker,
  current: Shape,
  earlier: Shape,
  found: Comparison,
  alignment: Alignment,
) {
  require tracker.has_labels_of(current), tracker.has_labels_of(earlier)
  require current.period.kind == earlier.period.kind, earlier.days_left() == 0
  require found.is_of(current, earlier, alignment)
  claim tracker.is_like_for_like(found, alignment)

  partners_are_listed(tracker, current, found.current, earlier, found.earlier, alignment)
  partners_are_listed(tracker, earlier, found.earlier, current, found.current, alignment)
}

proof fn partners_are_listed(
  tracker: Tracker,
  shape: Shape,
  part: Part,
  other_shape: Shape,
  other: Part,
  alignment: Alignment,
) {
  require tracker.has_labels_of(shape), tracker.has_labels_of(other_shape)
  require part.is_of(shape), part.lists_partners(shape.elapsed(), other_shape.elapsed(), alignment)
  require other.is_of(other_shape)
  require other.lists_partners(other_shape.elapsed(), shape.elapsed(), alignment)
  claim tracker.has_partners_of(part, other, alignment)

  (days, others) = (shape.elapsed(), other_shape.elapsed())
  prove every wanted in other.days {
    tracker.lists_partner(part, other.period, wanted, alignment)
  } by {
    at = other_shape.position_of(wanted)
    time.epoch_day_round_trip(others[at].date)
    time.epoch_day_round_trip(wanted)
    prove others[at].date == wanted
    prove pairing.has_partner(others, at, days, alignment)
    prove every partner in 0..days.size {
      if pairing.are_partners(others, at, days, partner, alignment) {
        tracker.lists_partner(part, other.period, wanted, alignment)
      }
    } by {
      labels_count_working_days(tracker, shape, 0, partner)
      labels_count_working_days(tracker, other_shape, 0, at)
      if others[at].name is some(name) {
        labels_count_names(tracker, shape, name, partner)
        labels_count_names(tracker, other_shape, name, at)
      }

      prove pairing.are_partners(days, partner, others, at, alignment)
      prove part.days.has(days[partner].date)
      prove tracker.are_partners(part.period, days[partner].date, other.period, wanted, alignment)
    }
  }
}

proof fn labels_count_names(tracker: Tracker, shape: Shape, name: Text, to: Int) {
  require tracker.has_labels_of(shape), 0 <= to <= shape.days.size

  spec first = time.epoch_day(shape.period.first)

  claim shape.days[..to].count(day => day.name == name)
    == tracker.days_named(name, first, first + to)

  if to > 0 {
    labels_count_names(tracker, shape, name, to - 1)
    time.epoch_day_round_trip(shape.days[to - 1].date)
  }
}
