// Steps in the proofs of the promises about a single projection.

part of projection

// The days left can only add to the total, whether or not they're scaled.
internal proof fn days_left_only_add(basis: Basis) {
  require every shape in basis.used() { shape.has_no_ordinary_loss() }
  claim if basis.can_project() { basis.finish() >= basis.known() }

  prove every shape in basis.used() {
    basis.precedent(shape).usual_total(basis.days(:rest), :rest, :all_days, basis.unit()) >= 0
  } by {
    usual_total_is_a_gain(basis.precedent(shape), basis.days(:rest), :rest, basis.unit())
  }

  if basis.can_project() { expected_rest_follows_the_usual(basis) }
}

internal proof fn no_days_add_nothing(basis: Basis) {
  require basis.current.days_left() == 0
  claim if basis.can_project() { basis.finish() == basis.known() }

  prove basis.usual(:rest, :all_days) == 0

  if basis.can_project() { expected_rest_follows_the_usual(basis) }
}

proof fn usual_total_is_a_gain(precedent: Precedent, days: [Day], side: Side, unit: Int) {
  require unit > 0
  require precedent.earlier.has_no_ordinary_loss()
  claim precedent.usual_total(days, side, :all_days, unit) >= 0
}

proof fn expected_rest_follows_the_usual(basis: Basis) {
  require basis.can_project()
  claim basis.expected_rest().bottom > 0
  claim if basis.usual(:rest, :all_days) >= 0 { basis.expected_rest().top >= 0 }
  claim if basis.usual(:rest, :all_days) == 0 { basis.expected_rest().top == 0 }

  usual_total_is_gains_and_losses(basis)
}

internal proof fn one_sided_scale_is_plain(basis: Basis, counted: Counted) {
  require basis.current.counts_every_ordinary_day(counted)
  require every shape in basis.used() { shape.counts_every_ordinary_day(counted) }
  require counted is not :all_days
  claim if basis.method() is :scaled { basis.expected_rest() == basis.scaled_rest(:all_days) }

  usual_total_is_gains_and_losses(basis)
  prove every shape in basis.used() {
    basis.precedent(shape).usual_total(basis.days(:so_far), :so_far, counted, basis.unit())
      == basis.precedent(shape).usual_total(basis.days(:so_far), :so_far, :all_days, basis.unit())
  } by {
    usual_total_counts_all(basis.precedent(shape), basis.days(:so_far), counted, basis.unit())
  }

  prove basis.usual(:so_far, counted) == basis.usual(:so_far, :all_days)
}

proof fn usual_total_counts_all(precedent: Precedent, days: [Day], counted: Counted, unit: Int) {
  require precedent.earlier.counts_every_ordinary_day(counted)
  claim precedent.usual_total(days, :so_far, counted, unit)
    == precedent.usual_total(days, :so_far, :all_days, unit)

  prove every day in days {
    counted.sum(precedent.likes_for(day, :so_far))
      == Counted.all_days.sum(precedent.likes_for(day, :so_far))
  } by {
    prove every total in precedent.likes_for(day, :so_far) { counted.includes(total) }
  }
}

internal proof fn steady_days_left_are_exact(basis: Basis, amount: Int) {
  spec current = basis.current
  spec are_gains = amount >= 0 and every shape in basis.earlier { shape.total_at(0) >= 0 }

  require current.is_steady_at(amount), basis.occasions_left.size == 0
  require every shape in basis.earlier {
    shape.days_left() == 0 and shape.is_steady_at(shape.total_at(0))
  }

  require are_gains or (amount <= 0 and every shape in basis.earlier { shape.total_at(0) <= 0 })
  require basis.alignment is not :by_working_days or every day in current.days { day.is_working }

  claim if basis.can_project() and basis.method() is :scaled {
    basis.finish() == amount * current.days.size
  }

  if basis.can_project() and basis.method() is :scaled {
    one_sided_scale_is_plain(basis, if are_gains { :gains } else { :losses })

    // Both sides usually bring the same for each day, which cancels out of the scaled rest.
    usual_totals_are_steady(basis, :so_far)
    usual_totals_are_steady(basis, :rest)
    steady_days_add_up(current, amount, current.days_elapsed())
    steady_ordinary_days_add_up(current, amount, current.days_elapsed())
    prove basis.days(:rest).size == current.days_left()
    steady_totals_scale(
      basis.usual_day(),
      amount,
      basis.days(:so_far).size,
      current.days_left(),
      basis.known(),
    )
  }
}

// One day's total from each period that's used, added up, times the unit.
spec fn Basis.usual_day(self) -> Int { @used().sum(shape => shape.total_at(0) * @unit()) }

proof fn usual_totals_are_steady(basis: Basis, side: Side) {
  require every shape in basis.earlier {
    shape.days_left() == 0 and shape.is_steady_at(shape.total_at(0))
  }

  require basis.alignment is not :by_working_days
    or every day in basis.current.days { day.is_working }

  spec days = basis.days(side)

  claim basis.usual(side, :all_days) == days.size * basis.usual_day()

  prove every at, shape in basis.earlier { basis.precedent(shape).is_unit(basis.unit()) } by {
    averages_are_exact(basis, at)
  }

  prove every shape in basis.used() {
    basis.precedent(shape).usual_total(days, side, :all_days, basis.unit())
      == days.size * (shape.total_at(0) * basis.unit())
  } by {
    usual_total_is_steady(basis.precedent(shape), days, side, basis.unit(), shape.total_at(0))
  }

  sum_scaled(
    basis.used(),
    days.size,
    shape => shape.total_at(0) * basis.unit(),
    shape => basis.precedent(shape).usual_total(days, side, :all_days, basis.unit()),
  )
}

proof fn usual_total_is_steady(
  precedent: Precedent,
  days: [Day],
  side: Side,
  unit: Int,
  amount: Int,
) {
  require precedent.earlier.days_left() == 0, precedent.earlier.is_steady_at(amount)
  require precedent.is_unit(unit), every day in days { precedent.has_like(day) }
  claim precedent.usual_total(days, side, :all_days, unit) == days.size * (amount * unit)

  prove every day in days {
    average(precedent.likes_for(day, side), :all_days, unit) == amount * unit
  } by {
    equal_totals_average_alike(precedent.likes_for(day, side), unit, amount)
  }

  sum_bounds(
    days,
    day => average(precedent.likes_for(day, side), :all_days, unit),
    amount * unit,
    amount * unit,
  )
}

proof fn equal_totals_average_alike(totals: [Int], unit: Int, amount: Int) {
  require totals.size > 0, divides(totals.size, unit), every total in totals { total == amount }
  claim average(totals, :all_days, unit) == amount * unit
}

proof fn steady_days_add_up(shape: Shape, amount: Int, count: Int) {
  require shape.is_steady_at(amount), 0 <= count <= shape.days_elapsed()
  claim (shape.running_totals[..count].last() else 0) == amount * count

  if count > 0 { steady_days_add_up(shape, amount, count - 1) }
}

proof fn steady_ordinary_days_add_up(shape: Shape, amount: Int, count: Int) {
  require shape.is_steady_at(amount), 0 <= count <= shape.days_elapsed()
  claim shape.ordinary_sum(count, :all_days)
    == amount * shape.days[..count].count(day => day.name is none)

  if count > 0 { steady_ordinary_days_add_up(shape, amount, count - 1) }
}

proof fn steady_totals_scale(usual_day: Int, amount: Int, elapsed: Int, left: Int, known: Int) {
  require elapsed * usual_day != 0

  spec ratio = fraction.ratio_of(left * usual_day, elapsed * usual_day)
  spec rest = Ratio { top: ratio.top * (amount * elapsed), bottom: ratio.bottom }

  claim rounded_sum(known, rest) == known + amount * left
}
