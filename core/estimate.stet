// Estimates from earlier periods what the days so far and the days left would usually bring.

part of projection

// The gains and the losses that the days so far would usually bring, and what the days left would.
data Estimate { gains: Fraction, losses: Fraction, rest: Fraction, has_ordinary_pair: Bool }

fn Estimate.plus(self, other: Estimate) -> Estimate {
  Estimate {
    gains: @gains.plus(other.gains),
    losses: @losses.plus(other.losses),
    rest: @rest.plus(other.rest),
    has_ordinary_pair: @has_ordinary_pair or other.has_ordinary_pair,
  }
}

fn Estimate.per(self, count: Int) -> Estimate {
  Estimate { ..self, gains: @gains.per(count), losses: @losses.per(count), rest: @rest.per(count) }
}

// Each earlier period gives an estimate of its own. If their days were pooled, a long period would
// supply most of the days left, and its level would be taken for the shape of them all.
fn average_estimate(
  current: Shape,
  earlier: [Shape],
  occasions_left: [Occasion],
  alignment: Alignment,
) -> Estimate? {
  proved require every shape in earlier { shape.days_left() == 0 }
  spec basis = Basis { current, earlier, occasions_left, alignment }

  claim (result is not none) == basis.can_project()
  claim if result is some(found) { found.is_usual_for(basis) }

  days_so_far = current.elapsed().filter(day => day.name is none)
  days_left = ordinary_left(current.left(), occasions_left)
  prove basis.has_days(current, days_so_far, days_left, alignment)

  zero = Fraction(0)
  var sum = Estimate { gains: zero, losses: zero, rest: zero, has_ordinary_pair: false }, used = 0
  for done, shape in earlier {
    invariant used == basis.used_of(earlier[..done]).size
    invariant sum.adds_up(basis, basis.used_of(earlier[..done]))

    proof averages_are_exact(basis, done)
    proof one_more_period(basis, done)
    estimate = estimate_from(current, shape, days_so_far, days_left, alignment) else continue
    sum = sum.plus(estimate)
    used += 1
  }

  if used == 0 { none } else { sum.per(used) }
}

// The days left that are projected as ordinary.
fn ordinary_left(left: [Day], occasions_left: [Occasion]) -> List<Day> {
  claim identical(result, left.filter(day => not is_repeat(day, occasions_left)))

  repeating = Set.of(occasions_left.filter_map(found => found.expected_from.map(_ => found.date)))
  left.filter(day => not repeating.has(day.date))
}

// Returns none if the earlier period is passed over, for having no like for one of these days.
fn estimate_from(
  current: Shape,
  earlier: Shape,
  days_so_far: [Day],
  days_left: [Day],
  alignment: Alignment,
) -> Estimate? {
  proved require earlier.days_left() == 0
  spec precedent = Precedent { current, earlier, alignment }

  claim (result is not none)
    == (precedent.has_likes_for(days_so_far) and precedent.has_likes_for(days_left))
  claim every basis: Basis {
    if result is some(found)
        and basis.has_days(current, days_so_far, days_left, alignment)
        and precedent.is_unit(basis.unit()) {
      found.adds_up(basis, [earlier])
    }
  }

  pairs = pairing.line_up(current.elapsed(), earlier.days, alignment)
  split = Split.new(current, earlier, pairs, alignment)
  Estimate {
    gains: try split.usual_total(days_so_far, :so_far, :gains),
    losses: try split.usual_total(days_so_far, :so_far, :losses),
    rest: try split.usual_total(days_left, :rest, :all_days),
    has_ordinary_pair: pairs.has_ordinary_pair(current.elapsed(), earlier.days),
  }
}
