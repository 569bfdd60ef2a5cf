// Runs the package beside a slow, plain model that keeps every amount and searches for everything.

import big { Integer }
import random
import so_far {
  Alignment, Baseline, Calendar, Days, Kind, Layout, Method, Monthly, Progress, Rules, Tracker,
  Weekday, Weekly, WorkingDays,
}
import time { Date }
import ./helpers { on, shifted }

type Offset = Int where 0 <= it <= 500
type MonthLength = Int where 20 <= it <= 45
type Months = monthly(Monthly) | weekly(Weekly) | listed([MonthLength; 5])

data Setup {
  months: Months,
  week_start: Weekday,
  days_off: Set<Weekday>,
  since: Offset,
  days_open: Offset,
  history: Int where 1 <= it <= 3,
  seed: u32,
}

// `number` is the month's position in its year, from 0.
data MonthStart { date: Date, number: Int }

data Model {
  setup: Setup,
  month_starts: List<MonthStart>,
  holidays: Set<Date>,
  amounts: Map<Date, List<Int>>,
  first_day: Date,
  today: Date,
}

fn date_of(year: Int, month: Int, day: Int) -> Date {
  Date.of(year, month, day) else panic("no such date")
}

fn starts_week(date: Date, setup: Setup) -> Bool { date.weekday() == Int(setup.week_start) + 1 }

fn month_starts(setup: Setup) -> List<MonthStart> {
  var starts = List<MonthStart>()
  for year in 2015..2065 {
    match setup.months {
      :monthly(rule) => for number in 0..12 {
        date =
          date_of(year, rule.first_month, rule.start_day).plus_months(number) else panic("too late")
        starts.push(MonthStart { date, number })
      }
      :weekly(rule) => {
        earliest = match rule.year_start {
          :on_or_before => -6
          :nearest => -3
          :on_or_after => 0
        }

        var date = shifted(date_of(year, rule.first_month, 1), earliest)
        while not starts_week(date, setup) { date = shifted(date, 1) }
        weeks: List<Int> = match rule.pattern {
          :four_four_five => [4, 4, 5, 4, 4, 5, 4, 4, 5, 4, 4, 5]
          :four_five_four => [4, 5, 4, 4, 5, 4, 4, 5, 4, 4, 5, 4]
          :five_four_four => [5, 4, 4, 5, 4, 4, 5, 4, 4, 5, 4, 4]
          :thirteen_fours => List.filled(13, 4)
        }

        for number in 0..weeks.size {
          starts.push(MonthStart { date: shifted(date, 7 * weeks[..number].sum()), number })
        }
      }
      :listed(lengths) => for number in 0..12 {
        date = shifted(starts.last()?.date else on("2015-01-01"), lengths[starts.size % 5])
        starts.push(MonthStart { date, number })
      }
    }
  }

  starts
}

fn Model.rules(self) -> Rules {
  layout: Layout = match @setup.months {
    :monthly(rule) => :monthly(rule)
    :weekly(rule) => :weekly(rule)
    :listed(_) => :listed(@month_starts[..46 * 12 + 1].map(start => start.date))
  }

  weekdays = Weekday.all.filter(weekday => not @setup.days_off.has(weekday))
  Rules {
    layout,
    week_start: @setup.week_start,
    working_days: WorkingDays { weekdays, holidays: @holidays },
  }
}

// Lists the days of the period that the date is in.
fn Model.period(self, kind: Kind, date: Date) -> List<Date> {
  if kind is :week {
    var first = date
    while not starts_week(first, @setup) { first = shifted(first, -1) }
    return first.through(shifted(first, 6))
  }

  starts = @month_starts.filter(
    start => kind is :month or start.number == 0 or (kind is :quarter and start.number is 3 | 6 | 9)
  )
  next = starts.find_where(start => start.date > date) else panic("the model has too few years")
  starts[next - 1].date.through(shifted(starts[next].date, -1))
}

fn Model.total(self, days: [Date]) -> Int { days.sum(date => @amounts.get(date)?.sum() else 0) }

fn Model.works(self, date: Date) -> Bool {
  not @holidays.has(date) and not @setup.days_off.any(off => Int(off) + 1 == date.weekday())
}

fn Model.advance(edit self, days: Int) {
  @today = shifted(@today, days)
  var oldest = @period(:year, @today)[0]
  for _ in 0..=@setup.history { oldest = @period(:year, shifted(oldest, -1))[0] }
  if oldest > @first_day { @first_day = oldest }
}

fn Model.earlier(self, kind: Kind, date: Date, baseline: Baseline) -> List<List<Date>> {
  months = if @setup.months is :weekly(Weekly { pattern: :thirteen_fours, .. }) { 13 } else { 12 }
  per_year = match kind {
    :week => 52
    :month => months
    :quarter => 4
    :year => 1
  }

  var found = List<List<Date>>(), period = @period(kind, date)
  for _ in 0..@setup.history {
    for _ in 0..(if baseline is :previous_years { per_year } else { 1 }) {
      period = @period(kind, shifted(period[0], -1))
    }

    if period[0] < @first_day { break }
    found.push(period)
  }

  found
}

// Names each day as a person would: "the second month's 10th", "the third Tuesday" or "the ninth
// working day". A day off has no name among working days.
fn Model.names(self, kind: Kind, days: [Date], alignment: Alignment) -> List<Text?> {
  begins_month = Set.of(@month_starts.map(start => start.date))
  var names = List<Text?>(), seen = Map<Int, Int>(), month = 0, day = 0, worked = 0
  for date in days {
    if kind is not :week and begins_month.has(date) { (month, day) = (month + 1, 0) }
    day = if kind is not :week and @setup.months is :monthly(_) { date.day } else { day + 1 }
    seen.increment(date.weekday())
    if @works(date) { worked += 1 }
    names.push(match alignment {
      :by_date => some("{month}/{day}")
      :by_weekday => some("{seen[date.weekday()]}/{date.weekday()}")
      :by_working_days => if @works(date) { some("{worked}") } else { none }
    })
  }

  names
}

fn Model.matched(
  self,
  kind: Kind,
  elapsed: [Date],
  earlier: [Date],
  alignment: Alignment,
) -> (List<Date>, List<Date>) {
  theirs = @names(kind, earlier, alignment)
  var now = List<Date>(), then = List<Date>()
  for at, name in @names(kind, elapsed, alignment) {
    if name is none { continue }
    twin = theirs.find(name) else continue
    now.push(elapsed[at])
    then.push(earlier[twin])
  }

  if alignment is :by_weekday or now.is_empty() { return (now, then.sorted()) }
  (elapsed[0].through(now[now.size - 1]), earlier[0].through(then[then.size - 1]))
}

fn Model.is_alike(self, a: Date, b: Date, alignment: Alignment) -> Bool {
  match alignment {
    :by_date => true
    :by_weekday => a.weekday() == b.weekday()
    :by_working_days => @works(a) == @works(b)
  }
}

// The model's own fractions, so that it shares no arithmetic with the package. `bottom` isn't 0.
data Exactly { top: Integer, bottom: Integer }

fn exactly(whole: Int) -> Exactly {
  Exactly { top: Integer.from_int(whole), bottom: Integer.from_int(1) }
}

fn Exactly.plus(self, other: Exactly) -> Exactly {
  Exactly {
    top: @top.mul(other.bottom).add(other.top.mul(@bottom)),
    bottom: @bottom.mul(other.bottom),
  }
}

fn Exactly.times(self, factor: Int) -> Exactly {
  Exactly { top: @top.mul_int(factor), bottom: @bottom }
}

fn Exactly.over(self, other: Exactly) -> Exactly {
  Exactly { top: @top.mul(other.bottom), bottom: @bottom.mul(other.top) }
}

fn Exactly.sign(self) -> Int { @top.sign() * @bottom.sign() }

// Moves half a unit away from 0, and then drops the fraction.
fn Exactly.nearest(self) -> Int? {
  moved = @plus(exactly(@sign()).over(exactly(2)))
  division = moved.top.div_rem_truncated(moved.bottom) else panic("the bottom isn't 0")
  division.quotient.to_int()
}

// Adds up, for each day, the average of the earlier days that are like it.
fn Model.usual(self, days: [Date], near: [Date], far: [Date], alignment: Alignment) -> Exactly? {
  var total = exactly(0), left = copy days
  while left.first() is some(date) {
    var alike = near.filter(other => @is_alike(date, other, alignment))
    if alike.is_empty() {
      alike = far.filter(other => @is_alike(date, other, alignment))
    }

    if alike.is_empty() and (alignment is not :by_working_days or @works(date)) { return none }
    count = left.count(other => @is_alike(date, other, alignment))
    if not alike.is_empty() {
      total = total.plus(exactly(@total(alike)).times(count).over(exactly(alike.size)))
    }

    left = left.filter(other => not @is_alike(date, other, alignment))
  }

  total
}

fn Model.projection(
  self,
  elapsed: [Date],
  left: [Date],
  before: [Date],
  after: [Date],
  alignment: Alignment,
) -> (Exactly, Method)? {
  if before.is_empty() and after.is_empty() { return none }
  so_far = exactly(@total(elapsed))
  usual_so_far = try @usual(elapsed, before, after, alignment)
  usual_rest = try @usual(left, after, before, alignment)
  usual = usual_so_far.plus(usual_rest)
  if usual.sign() != 0 and so_far.sign() != -usual.sign() {
    share = usual_so_far.over(usual)
    is_a_tenth_or_more = share.times(10).plus(exactly(-1)).sign() >= 0
    is_all_or_less = share.plus(exactly(-1)).sign() <= 0
    if is_a_tenth_or_more and is_all_or_less { return (so_far.over(share), :scaled) }
  }

  (so_far.plus(usual_rest), :unscaled)
}

fn Model.running_totals(self, days: [Date]) -> List<Int> {
  var totals = List<Int>()
  for date in days { totals.push((totals.last() else 0) + @total([date])) }
  totals
}

data Question {
  kind: Kind,
  days_ago: u8,
  has_ended: Bool,
  baseline: Baseline,
  alignment: Alignment,
  target: Int,
}

fn check(tracker: Tracker, model: Model, question: Question) {
  Question { kind, baseline, alignment, .. } = question
  date = shifted(model.today, -Int(question.days_ago))
  period = model.period(kind, date)
  progress = (if question.has_ended {
    tracker.through(kind, date, baseline)
  } else {
    tracker.before(kind, date, baseline)
  }) catch e {
    expect e is :before_records and period[0] < model.first_day
    return
  }

  count = period.count(day => day < date or (day == date and question.has_ended))
  (elapsed, left) = (period[..count], period[count..])
  expect period[0] >= model.first_day
  expect progress.current.period.first.through(progress.current.period.last) == period
  expect progress.total() == model.total(elapsed)
  expect progress.current.running_totals == model.running_totals(elapsed)
  expect progress.current.working_days_elapsed() == elapsed.count(day => model.works(day))
  expect progress.current.working_days_left() == left.count(day => model.works(day))
  check_pace(progress, question.target, :all_days, left.size)
  check_pace(progress, question.target, :working_days, left.count(day => model.works(day)))

  earlier = model.earlier(kind, date, baseline)
  expect progress.earlier.map(shape => shape.total()) == earlier.map(days => model.total(days))
  for at, shape in progress.earlier {
    expect shape.period.first.through(shape.period.last) == earlier[at]
    expect shape.running_totals == model.running_totals(earlier[at])
  }

  pairs = earlier
    .map(days => model.matched(kind, elapsed, days, alignment))
    .filter(pair => not pair.0.is_empty())
  comparisons = progress.compare(alignment)
  expect comparisons.map(found => (found.current.days, found.earlier.days)) == pairs
  for found in comparisons {
    expect found.current.total == model.total(found.current.days)
    expect found.earlier.total == model.total(found.earlier.days)
    expect found.change == found.current.total - found.earlier.total
  }

  before = Set.of(pairs.flat_map(pair => pair.1))
  after = earlier.flat_map(days => days.filter(day => not before.has(day)))
  expected = model.projection(elapsed, left, before.keys(), after, alignment)
  (finish, method) = expected else {
    expect progress.project(alignment) is none
    return
  }

  if finish.nearest() is some(total) {
    expect progress.project(alignment) == so_far.Projection { total, method }
  } else {
    expect progress.project(alignment) fails :too_large
  }
}

fn check_pace(progress: Progress, target: Int, over: Days, days: Int) {
  missing = i128(target) - progress.total()
  if missing > Int.max_value() {
    expect progress.pace(target, over) fails :too_large
    return
  }

  match progress.pace(target, over) {
    :reached => expect missing <= 0
    :out_of_days(shortfall) => expect days == 0 and shortfall == missing and missing > 0
    :needs(needed) => {
      expect needed.days == days and needed.shortfall == missing and missing > 0
      expect i128(needed.per_day - 1) * days < missing <= i128(needed.per_day) * days
    }
  }
}

type DaysAgo = Int where -3 <= it <= 1500
type Step = add(days_ago: DaysAgo, amount: i16) | advance(Offset) | ask(Question)
type Steps = List<Step> where it.size <= 8

test "a tracker agrees with a plain model" (setup: Setup, steps: Steps, last: Question) {
  set_time_limit(120s)
  var rng = random.new(setup.seed)
  first_day = shifted(on("2023-06-01"), setup.since)
  var model = Model {
    setup,
    month_starts: month_starts(setup),
    holidays: Set.of(List.filled_by(100, _ => shifted(first_day, rng.below(1500)))),
    amounts: Map(),
    first_day,
    today: shifted(first_day, 2 * setup.days_open),
  }

  var tracker = Tracker.new(Calendar.new(model.rules()), first_day, model.today, setup.history)
  for date in first_day.through(model.today) {
    amount = rng.below(1000) - 200
    tracker.add(date, amount)
    model.amounts[date] = [amount]
  }

  for step in steps {
    match step {
      :add(days_ago, amount) => {
        date = shifted(model.today, -days_ago)
        if model.first_day <= date <= model.today {
          tracker.add(date, amount)
          model.amounts.get_or_insert(date, []).push(amount)
        } else {
          expect tracker.add(date, amount) fails _
        }
      }
      :advance(days) => {
        model.advance(days)
        tracker.advance_to(model.today)
      }
      :ask(question) => check(tracker, model, question)
    }

    expect (tracker.first_day(), tracker.today()) == (model.first_day, model.today)
  }

  check(tracker, model, last)
  expect tracker.daily_totals().all(((date, total)) => total == model.total([date]))
}
