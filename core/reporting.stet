// Makes a tracker's report on a period so far, which is a Progress.

part of tracker

// Which earlier periods to use: those just before this one, or this one in each earlier year.
pub type Baseline = previous_periods | previous_years

// Looks at the period that the date is in, as it stood at the end of that date.
pub fn Tracker.through(
  self,
  kind: Kind,
  date: Date,
  baseline: Baseline = :previous_periods,
) -> Progress fails Refusal {
  claim succeeds == @has_period_so_far(kind, date)
  claim if fails {
    if date > @today() { fails :after_today } else { fails :before_records }
  }

  claim if succeeds { @is_reported_by(result, kind, date, date.day_number() + 1) }
  claim if succeeds { @are_latest(result.earlier, kind, date, baseline) }

  @progress(kind, date, date.day_number() + 1, baseline)
}

// Looks at the period that the date is in, as it stood when that date began. Use this while the
// day's amounts are still coming in, so that half a day isn't compared with a whole one.
pub fn Tracker.before(
  self,
  kind: Kind,
  date: Date,
  baseline: Baseline = :previous_periods,
) -> Progress fails Refusal {
  claim succeeds == @has_period_so_far(kind, date)
  claim if fails {
    if date > @today() { fails :after_today } else { fails :before_records }
  }

  claim if succeeds { @is_reported_by(result, kind, date, date.day_number()) }
  claim if succeeds { @are_latest(result.earlier, kind, date, baseline) }

  @progress(kind, date, date.day_number(), baseline)
}

// `end` is the first day that isn't counted.
fn Tracker.progress(self, kind: Kind, date: Date, end: Int, baseline: Baseline) -> Progress {
  require date.day_number() <= end <= date.day_number() + 1
  claim succeeds == @has_period_so_far(kind, date)
  claim if fails {
    if date > @today() { fails :after_today } else { fails :before_records }
  }

  claim if succeeds { @is_reported_by(result, kind, date, end) }
  claim if succeeds { @are_latest(result.earlier, kind, date, baseline) }

  @check_kept(date)
  number = @calendar.number_of(kind, date.day_number())

  // A total that lacked the period's first days would look like a bad period.
  if not @has_start_of(kind, number) { fail Refusal.before_records }

  step = if baseline is :previous_years { @calendar.periods_per_year(kind) } else { 1 }
  var earlier = List<Shape>(), past = number - step
  while earlier.size < @history and @has_start_of(kind, past) {
    invariant past < number and past == number - (earlier.size + 1) * step
    invariant earlier.size <= @history and @count_back(earlier, kind, number, step)

    // Each one so far is complete, and ended before this period began.
    invariant every shape in earlier { @is_complete(shape, kind, @calendar.start(kind, number)) }
    decreases past

    proof if past + 1 < number { calendar.starts_rise(@calendar, kind, past + 1, number) }
    complete = @shape(kind, past, @calendar.start(kind, past + 1))
    proof calendar.starts_rise(@calendar, kind, past, past + 1)
    earlier.push(complete)
    past -= step
  }

  current = @shape(kind, number, end)
  occasions = @occasions_among(current.left(), end)
  Progress.new(current, earlier, occasions)
}

// Looks only before `end`, so that a report on a past date can't see what its days left brought.
fn Tracker.occasions_among(self, left: [Day], end: Int) -> List<Occasion> {
  claim @are_occasions_among(result, left, end)

  if left.all(day => day.name is none) { return [] }
  first = @ledger.first_day
  (latest, totals) = (@calendar.latest_dates(first, end), @ledger.days(first, end))
  left.filter_map(day => {
    name = try day.name
    source =
      latest.get(name).map(date => Source { date, amount: totals[date.day_number() - first] })
    Occasion { date: day.date, name, expected_from: source }
  })
}

fn Tracker.has_start_of(self, kind: Kind, number: Int) -> Bool {
  number >= 0 and @calendar.start(kind, number) >= @ledger.first_day
}

fn Tracker.shape(self, kind: Kind, number: Int, end: Int) -> Shape {
  claim result.period == @calendar.period(kind, number)
  claim result.days_left() == @calendar.start(kind, number + 1) - end
  claim result.total() == @ledger.sum(@calendar.start(kind, number), end)
  claim @has_totals_of(result) and @has_labels_of(result)

  proof if 0 <= number < @calendar.count(kind) {
    calendar.starts_rise(@calendar, kind, number, number + 1)
  }

  totals = @ledger.days(@calendar.start(kind, number), end)
  Shape.new(@calendar.period(kind, number), @calendar.days_of(kind, number), totals)
}
