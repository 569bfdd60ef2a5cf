// Steps in the proof that an Estimate follows the rule, and the terms that say so.

part of projection

// The estimate is the average over the periods that are used.
spec fn Estimate.is_usual_for(self, basis: Basis) -> Bool {
  @equals((side, counted) => basis.usual(side, counted), basis.bottom())
    and @has_ordinary_pair == basis.has_ordinary_pair(basis.used())
}

// The estimate is what these earlier periods say, added up.
spec fn Estimate.adds_up(self, basis: Basis, shapes: [Shape]) -> Bool {
  @equals((side, counted) => basis.added_up(shapes, side, counted), basis.unit())
    and @has_ordinary_pair == basis.has_ordinary_pair(shapes)
}

spec fn Estimate.equals(self, top_of: fn(Side, Counted) -> Int, bottom: Int) -> Bool {
  @gains.equals(Ratio { top: top_of(:so_far, :gains), bottom })
    and @losses.equals(Ratio { top: top_of(:so_far, :losses), bottom })
    and @rest.equals(Ratio { top: top_of(:rest, :all_days), bottom })
}

// These are what `estimate_from` is given for this basis.
spec fn Basis.has_days(
  self,
  current: Shape,
  so_far: [Day],
  left: [Day],
  alignment: Alignment,
) -> Bool {
  identical(current, @current)
    and identical(so_far, @days(:so_far))
    and identical(left, @days(:rest))
    and alignment == @alignment
}

proof fn one_more_period(basis: Basis, done: Int) {
  require 0 <= done < basis.earlier.size

  spec before = basis.used_of(basis.earlier[..done])
  spec after = basis.used_of(basis.earlier[..done + 1])
  spec own = [basis.earlier[done]]

  claim if basis.can_use(basis.earlier[done]) {
    after.size == before.size + 1
      and basis.has_ordinary_pair(after)
        == (basis.has_ordinary_pair(before) or basis.has_ordinary_pair(own))
      and every side: Side {
        every counted: Counted {
          basis.added_up(after, side, counted)
            == basis.added_up(before, side, counted) + basis.added_up(own, side, counted)
        }
      }
  } else {
    identical(after, before)
  }

  prove if basis.can_use(basis.earlier[done]) { identical(after, before + own) }
}

proof fn averages_are_exact(basis: Basis, at: Int) {
  require 0 <= at < basis.earlier.size
  claim basis.precedent(basis.earlier[at]).is_unit(basis.unit())

  prove every count in 0..=basis.earlier[at].days.size { divides(count, basis.unit()) } by {
    divides_factorial(count, basis.earlier.sum(shape => shape.days.size))
  }
}

proof fn divides_factorial(count: Int, n: Int) {
  require count <= n
  claim divides(count, factorial(n))

  if 0 < count < n { divides_factorial(count, n - 1) }
}

proof fn usual_total_is_gains_and_losses(basis: Basis) {
  claim basis.usual(:so_far, :all_days)
    == basis.usual(:so_far, :gains) + basis.usual(:so_far, :losses)
  claim basis.usual(:so_far, :losses) <= 0 <= basis.usual(:so_far, :gains)

  periods_are_gains_and_losses(basis, basis.used())
}

proof fn periods_are_gains_and_losses(basis: Basis, shapes: [Shape]) {
  spec gains = basis.added_up(shapes, :so_far, :gains)
  spec losses = basis.added_up(shapes, :so_far, :losses)

  claim basis.added_up(shapes, :so_far, :all_days) == gains + losses and losses <= 0 <= gains

  if shapes.last() is some(last) {
    periods_are_gains_and_losses(basis, shapes[..shapes.size - 1])
    days_are_gains_and_losses(basis.precedent(last), basis.days(:so_far), basis.unit())
  }
}

proof fn days_are_gains_and_losses(precedent: Precedent, days: [Day], unit: Int) {
  require unit > 0

  spec gains = precedent.usual_total(days, :so_far, :gains, unit)
  spec losses = precedent.usual_total(days, :so_far, :losses, unit)

  claim precedent.usual_total(days, :so_far, :all_days, unit) == gains + losses
    and losses <= 0 <= gains

  if days.last() is some(last) {
    days_are_gains_and_losses(precedent, days[..days.size - 1], unit)
    average_is_gains_and_losses(precedent.likes_for(last, :so_far), unit)
  }
}

proof fn average_is_gains_and_losses(totals: [Int], unit: Int) {
  require unit > 0

  spec gains = average(totals, :gains, unit)
  spec losses = average(totals, :losses, unit)

  claim average(totals, :all_days, unit) == gains + losses and losses <= 0 <= gains

  prove Counted.all_days.sum(totals) == Counted.gains.sum(totals) + Counted.losses.sum(totals)
}
