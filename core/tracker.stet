// Takes in dated amounts, and keeps them by day.

part independence, promises, refunds

import time { Date }
import ./calendar { Calendar, Day, Kind, Period }
import ./comparison { Comparison, Part }
import ./ledger { Ledger }
import ./matching { Alignment }
import ./occasion { Occasion, Source }
import ./progress { Progress }
import ./projection
import ./refusal { Refusal }
import ./shape { Shape }

// How many earlier periods each one is compared with.
pub type History = Int where it >= 1

// Which earlier periods to use: those just before this one, or this one in each earlier year.
pub type Baseline = previous_periods | previous_years

pub type Tracker { calendar: Calendar, history: History, ledger: Ledger }
  claim @calendar.has_day(@ledger.first_day) and @calendar.has_day(@ledger.last_day())
  claim every method { @history == old @history }
  claim every method except [set_calendar] { identical(@calendar, old @calendar) }

  // No call forgets a day, and a day's total only changes when I give an amount.
  claim every method {
    @ledger.first_day == old @ledger.first_day and @ledger.last_day() >= old @ledger.last_day()
  }

  claim every method except [add, record] {
    every day: Int { @ledger.total_on(day) == (old self).ledger.total_on(day) }
  }

// `since` is the first day for which you have all the amounts. From then on, a day with no amounts
// counts as a day with a total of 0.
pub fn Tracker.new(
  take calendar: Calendar,
  since: Date,
  today: Date,
  history: History = 3,
) -> Tracker fails Refusal {
  spec is_covered = (old calendar).covers(since) and (old calendar).covers(today)

  claim succeeds == (is_covered and since.day_number() <= today.day_number())
  claim if fails {
    if is_covered { fails :after_today } else { fails :outside_calendar }
  }

  claim if succeeds {
    identical(result.calendar, calendar)
      and result.history == history
      and result.ledger.first_day == since.day_number()
      and result.ledger.last_day() == today.day_number()
      and every day: Int { result.ledger.total_on(day) == 0 }
  }

  if not calendar.covers(since) or not calendar.covers(today) { fail :outside_calendar }
  if since.day_number() > today.day_number() { fail :after_today }
  Tracker { calendar, history, ledger: Ledger.new(since.day_number(), today.day_number()) }
}

// The earliest day that's kept.
pub fn Tracker.first_day(self) -> Date {
  claim result.day_number() == @ledger.first_day

  Date.from_day_number(@ledger.first_day)
}

pub fn Tracker.today(self) -> Date {
  claim result.day_number() == @ledger.last_day()

  Date.from_day_number(@ledger.last_day())
}

// Adds an amount to any day that's kept, in any order. A refund or a correction is negative.
pub fn Tracker.add(edit self, date: Date, amount: Int) fails Refusal {
  spec day = date.day_number()

  claim succeeds == (old @ledger.has(day) and old @ledger.has_room(day, amount))
  claim (fails :before_records) == (day < old @ledger.first_day)
  claim (fails :after_today) == (day > old @ledger.last_day())
  claim if fails and old @ledger.has(day) { fails :too_large }
  claim if fails { identical(self, old self) }
  claim @ledger.last_day() == old @ledger.last_day()
  claim if succeeds {
    every other: Int {
      @ledger.total_on(other)
        == (old self).ledger.total_on(other) + if other == day { amount } else { 0 }
    }
  }

  @check_kept(date)
  if not @ledger.add(date.day_number(), amount) { fail :too_large }
}

// Adds an amount, after moving today forward to its date if that's later.
pub fn Tracker.record(edit self, date: Date, amount: Int) fails Refusal {
  spec day = date.day_number()
  spec ahead = day - old @ledger.last_day()
  spec is_in_reach = day >= old @ledger.first_day and ahead < 365 and old @calendar.covers(date)

  claim succeeds == (is_in_reach and old @ledger.has_room(day, amount))
  claim if fails {
    if day < old @ledger.first_day {
      fails :before_records
    } else if not @calendar.covers(date) {
      fails :outside_calendar
    } else if ahead >= 365 {
      fails :too_far_ahead
    } else {
      fails :too_large
    }
  }

  claim if fails { identical(self, old self) }
  claim if succeeds { @ledger.last_day() == max(day, old @ledger.last_day()) }
  claim if succeeds {
    every other: Int {
      @ledger.total_on(other)
        == (old self).ledger.total_on(other) + if other == day { amount } else { 0 }
    }
  }

  if date.day_number() <= @ledger.last_day() { return @add(date, amount) }
  @check_reachable(date)
  if not @ledger.add_on_new_day(date.day_number(), amount) { fail :too_large }
}

// The same date in a later year is always further ahead than this.
const most_days_to_advance = 364

// Moves today forward. That can't be undone, so it moves by less than 365 days, which refuses most
// mistyped years.
pub fn Tracker.advance_to(edit self, today: Date) fails Refusal {
  spec ahead = today.day_number() - old @ledger.last_day()

  claim succeeds == (0 <= ahead < 365 and @calendar.covers(today))
  claim if fails {
    if ahead < 0 {
      fails :before_today
    } else if not @calendar.covers(today) {
      fails :outside_calendar
    } else {
      fails :too_far_ahead
    }
  }

  claim if succeeds { @ledger.last_day() == today.day_number() } else { identical(self, old self) }

  // If I mean any date from today on, but type a later year, nothing changes.
  claim every meant: Date {
    if meant.day_number() >= old @ledger.last_day()
        and (today.month, today.day) == (meant.month, meant.day)
        and today.year > meant.year {
      fails and identical(self, old self)
    }
  } by {
    a_year_has_365_days_or_more(meant, today)
  }

  @check_reachable(today)
  @ledger.extend_to(today.day_number())
}

// Changes the calendar, as when next year's holidays are announced. It applies to past days too.
pub fn Tracker.set_calendar(edit self, take calendar: Calendar) fails Refusal {
  claim succeeds == (calendar.has_day(@ledger.first_day) and calendar.has_day(@ledger.last_day()))
  claim identical(@calendar, if succeeds { calendar } else { old @calendar })
  claim identical(@ledger, old @ledger)
  claim if fails { fails :outside_calendar }

  if not calendar.covers(@first_day()) or not calendar.covers(@today()) { fail :outside_calendar }
  @calendar = calendar
}

// Returns every day that's kept, in order. To restore this tracker, add them to a new one whose
// dates are the first and last of them.
pub fn Tracker.daily_totals(self) -> List<(Date, Int)> {
  claim result.size == @ledger.last_day() - @ledger.first_day + 1
  claim every at, (date, total) in result {
    time.epoch_day(date) == @ledger.first_day + at
      and total == @ledger.total_on(time.epoch_day(date))
  }

  List.filled_by(
    @ledger.totals.size,
    i => (Date.from_day_number(@ledger.first_day + i), @ledger.totals[i]),
  )
}

// Adds up the days from `first` to `last`, including both.
pub fn Tracker.total_between(self, first: Date, last: Date) -> Int fails Refusal {
  spec are_kept = @ledger.has(first.day_number()) and @ledger.has(last.day_number())

  // A total is always of one day or more, and they're all kept.
  claim succeeds
    == (@ledger.first_day <= first.day_number() <= last.day_number() <= @ledger.last_day())
  claim (fails :out_of_order) == (are_kept and last.day_number() < first.day_number())
  claim if fails :before_records {
    min(first.day_number(), last.day_number()) < @ledger.first_day
  }

  claim if fails :after_today {
    max(first.day_number(), last.day_number()) > @ledger.last_day()
  }

  claim if not are_kept { fails :before_records or fails :after_today }
  claim if succeeds {
    result == @ledger.sum(first.day_number(), last.day_number() + 1)
  }

  @check_kept(first)
  @check_kept(last)
  if last.day_number() < first.day_number() { fail :out_of_order }
  @ledger.days(first.day_number(), last.day_number() + 1).sum()
}

// Looks at the period that the date is in, as it stood at the end of that date.
pub fn Tracker.through(
  self,
  kind: Kind,
  date: Date,
  baseline: Baseline = :previous_periods,
) -> Progress fails Refusal {
  claim succeeds == @has_period_so_far(kind, date)
  claim if fails {
    if date > @today() { fails :after_today } else { fails :before_records }
  }

  claim if succeeds { @is_reported_by(result, kind, date, date.day_number() + 1) }
  claim if succeeds { @are_latest(result.earlier, kind, date, baseline) }

  @progress(kind, date, date.day_number() + 1, baseline)
}

// Looks at the period that the date is in, as it stood when that date began. Use this while the
// day's amounts are still coming in, so that half a day isn't compared with a whole one.
pub fn Tracker.before(
  self,
  kind: Kind,
  date: Date,
  baseline: Baseline = :previous_periods,
) -> Progress fails Refusal {
  claim succeeds == @has_period_so_far(kind, date)
  claim if fails {
    if date > @today() { fails :after_today } else { fails :before_records }
  }

  claim if succeeds { @is_reported_by(result, kind, date, date.day_number()) }
  claim if succeeds { @are_latest(result.earlier, kind, date, baseline) }

  @progress(kind, date, date.day_number(), baseline)
}

// `end` is the first day that isn't counted.
fn Tracker.progress(self, kind: Kind, date: Date, end: Int, baseline: Baseline) -> Progress {
  require date.day_number() <= end <= date.day_number() + 1
  claim succeeds == @has_period_so_far(kind, date)
  claim if fails {
    if date > @today() { fails :after_today } else { fails :before_records }
  }

  claim if succeeds { @is_reported_by(result, kind, date, end) }
  claim if succeeds { @are_latest(result.earlier, kind, date, baseline) }

  @check_kept(date)
  number = @calendar.number_of(kind, date.day_number())

  // A total that lacked the period's first days would look like a bad period.
  if not @has_start_of(kind, number) { fail Refusal.before_records }

  step = if baseline is :previous_years { @calendar.periods_per_year(kind) } else { 1 }
  var earlier = List<Shape>(), past = number - step
  while earlier.size < @history and @has_start_of(kind, past) {
    invariant past < number and past == number - (earlier.size + 1) * step
    invariant earlier.size <= @history and @count_back(earlier, kind, number, step)

    // Each one so far is complete, and ended before this period began.
    invariant every shape in earlier { @is_complete(shape, kind, @calendar.start(kind, number)) }
    decreases past

    proof if past + 1 < number { calendar.starts_rise(@calendar, kind, past + 1, number) }
    complete = @shape(kind, past, @calendar.start(kind, past + 1))
    proof calendar.starts_rise(@calendar, kind, past, past + 1)
    earlier.push(complete)
    past -= step
  }

  current = @shape(kind, number, end)
  occasions = @occasions_among(current.left(), end)
  Progress.new(current, earlier, occasions)
}

// Looks only before `end`, so that a report on a past date can't see what its days left brought.
fn Tracker.occasions_among(self, left: [Day], end: Int) -> List<Occasion> {
  claim @are_occasions_among(result, left, end)

  if left.all(day => day.name is none) { return [] }
  first = @ledger.first_day
  (latest, totals) = (@calendar.latest_dates(first, end), @ledger.days(first, end))
  left.filter_map(day => {
    name = try day.name
    source =
      latest.get(name).map(date => Source { date, amount: totals[date.day_number() - first] })
    Occasion { date: day.date, name, expected_from: source }
  })
}

fn Tracker.has_start_of(self, kind: Kind, number: Int) -> Bool {
  number >= 0 and @calendar.start(kind, number) >= @ledger.first_day
}

fn Tracker.shape(self, kind: Kind, number: Int, end: Int) -> Shape {
  claim result.period == @calendar.period(kind, number)
  claim result.days_left() == @calendar.start(kind, number + 1) - end
  claim result.total() == @ledger.sum(@calendar.start(kind, number), end)
  claim @has_totals_of(result) and @has_labels_of(result)

  proof if 0 <= number < @calendar.count(kind) {
    calendar.starts_rise(@calendar, kind, number, number + 1)
  }

  totals = @ledger.days(@calendar.start(kind, number), end)
  Shape.new(@calendar.period(kind, number), @calendar.days_of(kind, number), totals)
}

fn Tracker.check_kept(self, date: Date) fails Refusal {
  if date.day_number() < @ledger.first_day { fail :before_records }
  if date.day_number() > @ledger.last_day() { fail :after_today }
}

fn Tracker.check_reachable(self, today: Date) fails Refusal {
  if today.day_number() < @ledger.last_day() { fail :before_today }
  if not @calendar.covers(today) { fail :outside_calendar }
  if today.day_number() - @ledger.last_day() > most_days_to_advance { fail :too_far_ahead }
}

// The claims above are written in these terms.

spec fn Tracker.has_period_so_far(self, kind: Kind, date: Date) -> Bool {
  @ledger.has(date.day_number())
    and @calendar.period_of(kind, date) is some(period)
    and @ledger.has(period.first.day_number())
}

// The progress is of the date's period, has the total of its days before `end`, and is measured
// only against complete earlier periods.
spec fn Tracker.is_reported_by(self, progress: Progress, kind: Kind, date: Date, end: Int) -> Bool {
  first = progress.current.period.first.day_number()
  @calendar.period_of(kind, date) == progress.current.period
    and progress.total() == @ledger.sum(first, end)
    and @has_totals_of(progress.current)
    and @has_labels_of(progress.current)
    and progress.current.days_left() == progress.current.period.last.day_number() + 1 - end
    and @are_occasions_among(progress.occasions_left, progress.current.left(), end)
    and every shape in progress.earlier { @is_complete(shape, kind, first) }
}

// There's one for each of these days that has a name, in the same order.
spec fn Tracker.are_occasions_among(self, occasions: [Occasion], left: [Day], end: Int) -> Bool {
  named = left.filter(day => day.name is not none)
  occasions.size == named.size and every i, found in occasions {
    found.date == named[i].date and named[i].name == found.name and @has_source_of(found, end)
  }
}

// It's expected from the latest kept day before `end` that has its name, if there is one.
spec fn Tracker.has_source_of(self, found: Occasion, end: Int) -> Bool {
  source =
    found.expected_from else return @calendar.is_latest(none, found.name, @ledger.first_day, end)
  @calendar.is_latest(source.date, found.name, @ledger.first_day, end)
    and source.amount == @ledger.total_on(time.epoch_day(source.date))
}

// The shape's period ended before the day `limit`, and all of its days are kept and counted.
spec fn Tracker.is_complete(self, shape: Shape, kind: Kind, limit: Int) -> Bool {
  (first, last) = (shape.period.first.day_number(), shape.period.last.day_number())
  shape.period.kind == kind
    and @ledger.first_day <= first <= last < limit
    and shape.days_left() == 0
    and shape.total() == @ledger.sum(first, last + 1)
    and @has_totals_of(shape)
    and @has_labels_of(shape)
}

// Each running total is the sum of the period's days up to it.
spec fn Tracker.has_totals_of(self, shape: Shape) -> Bool {
  first = time.epoch_day(shape.period.first)
  @ledger.first_day <= first
    and first + shape.running_totals.size <= @ledger.last_day() + 1
    and every at, running in shape.running_totals { running == @ledger.sum(first, first + at + 1) }
}

spec fn Tracker.has_labels_of(self, shape: Shape) -> Bool {
  @calendar.has_labeled(shape.days, shape.period.kind, shape.period.first.day_number())
}

// These are the periods that the baseline names, most recent first. There are `history` of them,
// unless the next one would begin before the days that are kept.
spec fn Tracker.are_latest(
  self,
  earlier: [Shape],
  kind: Kind,
  date: Date,
  baseline: Baseline,
) -> Bool {
  if not @calendar.covers(date) { return false }
  number = @calendar.number_of(kind, date.day_number())
  step = match baseline {
    :previous_periods => 1
    :previous_years => @calendar.periods_per_year(kind)
  }

  next = number - (earlier.size + 1) * step
  @count_back(earlier, kind, number, step)
    and earlier.size <= @history
    and (earlier.size == @history or next < 0 or @calendar.start(kind, next) < @ledger.first_day)
}

// The shapes are of the periods that are one step before `number`, two steps before it, and so on.
spec fn Tracker.count_back(self, earlier: [Shape], kind: Kind, number: Int, step: Int) -> Bool {
  every i, shape in earlier {
    @calendar.is_numbered(shape.period, kind, number - (i + 1) * step)
  }
}

proof fn a_year_has_365_days_or_more(date: Date, later: Date) {
  claim if (later.month, later.day) == (date.month, date.day) and later.year > date.year {
    time.epoch_day(later) - time.epoch_day(date) >= 365
  }
}
