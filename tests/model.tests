// Runs the package beside a slow, plain model that keeps every amount and searches for everything.

import big { Integer }
import random
import so_far {
  Alignment, Baseline, Calendar, Days, Kind, Layout, Method, Monthly, Occasion, Progress, Rules,
  Source, Tracker, Weekday, Weekly, WorkingDays,
}
import time { Date }
import ./helpers { advance_in_steps, filled, on, restored, shifted }

type Offset = Int where 0 <= it <= 500
type ShortLength = Int where 1 <= it <= 19
type UsualLength = Int where 20 <= it <= 45

// Drawn numbers lean small, so one range would seldom give months of a usual length.
type MonthLength = short(ShortLength) | usual(UsualLength)
type Margin = Int where -2 <= it <= 1000

// The months begin `lead` days before the records, and their last year has the day that's `reach`
// days after today. So with less than 0 of either, they may not cover the records.
data Listed { lengths: [MonthLength; 5], lead: Margin, reach: Margin }

type Months = monthly(Monthly) | weekly(Weekly) | listed(Listed)

// How many of a calendar's dates are occasions.
table Naming | percent: Int {
  unnamed    | 0
  rare       | 2
  common     | 15
  most       | 80
}

// What's drawn of a calendar. The seed picks its holidays, extra days and occasions.
data Plan { months: Months, week_start: Weekday, days_off: Set<Weekday>, naming: Naming, seed: u32 }

// The amounts that a tracker starts with.
type Trade = busy | losing | sparse | tiny | huge | huge_lately

data Setup {
  plan: Plan,
  trade: Trade,
  since: Offset,
  days_open: Offset,
  history: Int where 1 <= it <= 3,
  seed: u32,
}

// `number` is the month's position in its year, from 0.
data MonthStart { date: Date, number: Int }

data ModelCalendar {
  plan: Plan,
  month_starts: List<MonthStart>,
  begins_month: Set<Date>,
  holidays: Set<Date>,
  extra_days: Set<Date>,
  occasions: Map<Date, Text>,
}

data Model {
  calendar: ModelCalendar,
  history: Int,
  amounts: Map<Date, List<Int>>,
  first_day: Date,
  today: Date,
}

fn ModelCalendar.new(take plan: Plan, first_day: Date, today: Date) -> ModelCalendar {
  var rng = random.new(plan.seed)
  holidays = List.filled_by(100, _ => shifted(first_day, rng.below(1500)))
  extra_days = List.filled_by(100, _ => shifted(first_day, rng.below(1500)))
  closed = shifted(today, -rng.below(40))
  shutdown = closed.through(shifted(closed, rng.below(20)))
  occasions = draw_occasions(plan.naming, first_day, edit rng)
  month_starts = match plan.months {
    :monthly(rule) => monthly_starts(rule)
    :weekly(rule) => weekly_starts(rule, plan.week_start)
    :listed(listed) => listed_starts(listed, first_day, today)
  }

  ModelCalendar {
    plan,
    begins_month: Set.of(month_starts.map(start => start.date)),
    month_starts,
    holidays: Set.of(holidays + shutdown),
    extra_days: Set.of(extra_days),
    occasions,
  }
}

// Some names recur often, and some seldom or never. The dates begin before the records, and are in
// no order.
fn draw_occasions(naming: Naming, first_day: Date, edit rng: random.Rng) -> Map<Date, Text> {
  var dates = shifted(first_day, -30).through(shifted(first_day, 1500))
  rng.shuffle(edit dates)
  var occasions = Map<Date, Text>()
  for date in dates[..dates.size * naming.percent / 100] {
    occasions[date] = match rng.below(4) {
      0 => "Sale"
      1 => "sale"
      2 => ""
      else => "Event {rng.below(100)}"
    }
  }

  occasions
}

fn date_of(year: Int, month: Int, day: Int) -> Date {
  Date.of(year, month, day) else panic("no such date")
}

fn falls_on(date: Date, weekday: Weekday) -> Bool { date.weekday() == Int(weekday) + 1 }

fn monthly_starts(rule: Monthly) -> List<MonthStart> {
  first = date_of(2015, rule.first_month, rule.start_day)
  List.filled_by(50 * 12, month => MonthStart {
    date: first.plus_months(month) else panic("too late"),
    number: month % 12,
  })
}

fn weekly_starts(rule: Weekly, week_start: Weekday) -> List<MonthStart> {
  earliest = match rule.year_start {
    :on_or_before => -6
    :nearest => -3
    :on_or_after => 0
  }

  weeks: List<Int> = match rule.pattern {
    :four_four_five => [4, 4, 5, 4, 4, 5, 4, 4, 5, 4, 4, 5]
    :four_five_four => [4, 5, 4, 4, 5, 4, 4, 5, 4, 4, 5, 4]
    :five_four_four => [5, 4, 4, 5, 4, 4, 5, 4, 4, 5, 4, 4]
    :thirteen_fours => List.filled(13, 4)
  }

  var starts = List<MonthStart>()
  for year in 2015..2065 {
    var date = shifted(date_of(year, rule.first_month, 1), earliest)
    while not falls_on(date, week_start) { date = shifted(date, 1) }
    for number in 0..weeks.size {
      starts.push(MonthStart { date: shifted(date, 7 * weeks[..number].sum()), number })
    }
  }

  starts
}

fn listed_starts(listed: Listed, first_day: Date, today: Date) -> List<MonthStart> {
  var starts = List<MonthStart>(), date = shifted(first_day, -listed.lead)
  while starts.is_empty() or date <= shifted(today, listed.reach) {
    for number in 0..12 {
      starts.push(MonthStart { date, number })
      date = match listed.lengths[starts.size % 5] {
        :short(days) => shifted(date, days)
        :usual(days) => shifted(date, days)
      }
    }
  }

  starts + [MonthStart { date, number: 0 }]
}

fn ModelCalendar.rules(self) -> Rules {
  layout: Layout = match @plan.months {
    :monthly(rule) => :monthly(rule)
    :weekly(rule) => :weekly(rule)
    :listed(_) => :listed(@month_starts.map(start => start.date))
  }

  weekdays = Weekday.all.filter(weekday => not @plan.days_off.has(weekday))
  Rules {
    layout,
    week_start: @plan.week_start,
    working_days: WorkingDays { weekdays, holidays: @holidays, extra_days: @extra_days },
    occasions: @occasions,
  }
}

fn ModelCalendar.build(self) -> Calendar { Calendar.new(@rules()) }

fn ModelCalendar.covers(self, date: Date) -> Bool {
  @month_starts[0].date <= date < @month_starts[@month_starts.size - 1].date
}

fn ModelCalendar.is_last_day(self, date: Date) -> Bool {
  next = shifted(date, 1)
  if @plan.months is :monthly(_) { next.day == 1 } else { @begins_month.has(next) }
}

// Lists the days of the period that the date is in.
fn Model.period(self, kind: Kind, date: Date) -> List<Date> {
  if kind is :week {
    var first = date
    while not falls_on(first, @calendar.plan.week_start) { first = shifted(first, -1) }
    return first.through(shifted(first, 6))
  }

  starts = @calendar.month_starts.filter(
    start => kind is :month or start.number == 0 or (kind is :quarter and start.number is 3 | 6 | 9)
  )
  next = starts.find_where(start => start.date > date) else panic("the model has too few years")
  starts[next - 1].date.through(shifted(starts[next].date, -1))
}

// Goes back this many periods. It's none if that one began before the days that are kept.
fn Model.period_before(self, kind: Kind, date: Date, count: Int) -> List<Date>? {
  var period = @period(kind, date)
  for _ in 0..count {
    if period[0] <= @first_day { return none }
    period = @period(kind, shifted(period[0], -1))
  }

  if period[0] < @first_day { none } else { period }
}

fn Model.total(self, days: [Date]) -> Int { days.sum(date => @amounts.get(date)?.sum() else 0) }

fn without_sign(total: i128) -> i128 {
  if total < 0 { -total } else { total }
}

// The largest total that the date could have, given the other days that are kept.
fn Model.room_on(self, date: Date) -> i128 {
  var room = i128(Int.max_value())
  for other, amounts in @amounts {
    if other != date { room -= without_sign(amounts.sum()) }
  }

  room
}

fn Model.works(self, date: Date) -> Bool {
  if @calendar.holidays.has(date) { return false }
  @calendar.extra_days.has(date) or not @calendar.plan.days_off.any(off => falls_on(date, off))
}

fn Model.is_ordinary(self, date: Date) -> Bool { not @calendar.occasions.has(date) }

fn Model.ordinary(self, days: [Date]) -> List<Date> { days.filter(date => @is_ordinary(date)) }

fn Model.called(self, name: Str, days: [Date]) -> List<Date> {
  days.filter(date => @calendar.occasions.get(date) == name)
}

fn Model.earlier(self, kind: Kind, date: Date, baseline: Baseline) -> List<List<Date>> {
  months = if @calendar.plan.months is :weekly(Weekly { pattern: :thirteen_fours, .. }) {
    13
  } else {
    12
  }

  per_year = match kind {
    :week => 52
    :month => months
    :quarter => 4
    :year => 1
  }

  step = if baseline is :previous_years { per_year } else { 1 }
  var found = List<List<Date>>(), later = date
  while found.size < @history and @period_before(kind, later, step) is some(period) {
    later = period[0]
    found.push(period)
  }

  found
}

// Names each day as a person would: "the second month's 10th", "the third Tuesday" or "the ninth
// working day". A day off has no name among working days.
fn Model.names(self, kind: Kind, days: [Date], alignment: Alignment) -> List<Text?> {
  var names = List<Text?>(), seen = Map<Int, Int>(), month = 0, day = 0, worked = 0
  for date in days {
    if kind is not :week and @calendar.begins_month.has(date) { (month, day) = (month + 1, 0) }
    day = if kind is not :week and @calendar.plan.months is :monthly(_) {
      date.day
    } else {
      day + 1
    }

    seen.increment(date.weekday())
    if @works(date) { worked += 1 }
    names.push(match alignment {
      :by_date if kind is not :week and @calendar.is_last_day(date) => some("{month}/last")
      :by_date => some("{month}/{day}")
      :by_weekday => some("{seen[date.weekday()]}/{date.weekday()}")
      :by_working_days => if @works(date) { some("{worked}") } else { none }
    })
  }

  names
}

// The pairs that there would be with no occasions.
fn Model.lined_up(
  self,
  kind: Kind,
  elapsed: [Date],
  earlier: [Date],
  alignment: Alignment,
) -> List<(Date, Date)> {
  theirs = @names(kind, earlier, alignment)
  var pairs = List<(Date, Date)>()
  for at, name in @names(kind, elapsed, alignment) {
    if name is none { continue }
    twin = theirs.find(name) else continue
    pairs.push((elapsed[at], earlier[twin]))
  }

  pairs
}

fn Model.matched(
  self,
  kind: Kind,
  elapsed: [Date],
  earlier: [Date],
  alignment: Alignment,
) -> (List<Date>, List<Date>) {
  var pairs = @lined_up(kind, elapsed, earlier, alignment)
  pairs.retain(((now, then)) => @is_ordinary(now) and @is_ordinary(then))
  for name in Set.of(elapsed.filter_map(date => copy @calendar.occasions.get(date))) {
    theirs = @called(name, earlier)
    for nth, date in @called(name, elapsed) {
      if nth < theirs.size { pairs.push((date, theirs[nth])) }
    }
  }

  (pairs.map(pair => pair.0).sorted(), pairs.map(pair => pair.1).sorted())
}

fn Model.before_split(
  self,
  kind: Kind,
  elapsed: [Date],
  earlier: [Date],
  alignment: Alignment,
) -> List<Date> {
  partnered = @lined_up(kind, elapsed, earlier, alignment).map(pair => pair.1).sorted()
  if alignment is :by_weekday or partnered.is_empty() { return partnered }
  earlier[0].through(partnered[partnered.size - 1])
}

fn Model.is_alike(self, kind: Kind, a: Date, b: Date, alignment: Alignment) -> Bool {
  match alignment {
    :by_date => kind is :week or @calendar.is_last_day(a) == @calendar.is_last_day(b)
    :by_weekday => a.weekday() == b.weekday()
    :by_working_days => @works(a) == @works(b)
  }
}

// Walks back from the first of the days left, until it meets the name.
fn Model.occasions_left(self, left: [Date]) -> List<Occasion> {
  left.filter_map(date => {
    name = try @calendar.occasions.get(date)
    var past = shifted(left[0], -1)
    while past >= @first_day and @calendar.occasions.get(past) != name { past = shifted(past, -1) }
    source = Source { date: past, amount: @total([past]) }
    Occasion { date, name, expected_from: if past < @first_day { none } else { source } }
  })
}

// The model's own fractions, so that it shares no arithmetic with the package. `bottom` isn't 0.
data Exactly { top: Integer, bottom: Integer }

fn exactly(whole: Int) -> Exactly {
  Exactly { top: Integer.from_int(whole), bottom: Integer.from_int(1) }
}

fn Exactly.plus(self, other: Exactly) -> Exactly {
  Exactly {
    top: @top.mul(other.bottom).add(other.top.mul(@bottom)),
    bottom: @bottom.mul(other.bottom),
  }
}

fn Exactly.times(self, factor: Int) -> Exactly {
  Exactly { top: @top.mul_int(factor), bottom: @bottom }
}

fn Exactly.over(self, other: Exactly) -> Exactly {
  Exactly { top: @top.mul(other.bottom), bottom: @bottom.mul(other.top) }
}

fn Exactly.sign(self) -> Int { @top.sign() * @bottom.sign() }

// Moves half a unit away from 0, and then drops the fraction.
fn Exactly.nearest(self) -> Int? {
  moved = @plus(exactly(@sign()).over(exactly(2)))
  division = moved.top.div_rem_truncated(moved.bottom) else panic("the bottom isn't 0")
  division.quotient.to_int()
}

// Adds up the days, but each whose total has the sign `ignored` counts as 0.
fn Model.total_without(self, days: [Date], ignored: Int?) -> Int {
  @total(days.filter(date => ignored != @total([date]).sign()))
}

// Adds up, for each day, the average of the earlier days that are like it.
fn Model.usual(
  self,
  kind: Kind,
  days: [Date],
  near: [Date],
  far: [Date],
  alignment: Alignment,
  ignored: Int? = none,
) -> Exactly? {
  var total = exactly(0), left = copy days
  while left.first() is some(date) {
    var alike = near.filter(other => @is_alike(kind, date, other, alignment))
    if alike.is_empty() {
      alike = far.filter(other => @is_alike(kind, date, other, alignment))
    }

    if alike.is_empty() and (alignment is not :by_working_days or @works(date)) { return none }
    count = left.count(other => @is_alike(kind, date, other, alignment))
    if not alike.is_empty() {
      total =
        total.plus(exactly(@total_without(alike, ignored)).times(count).over(exactly(alike.size)))
    }

    left = left.filter(other => not @is_alike(kind, date, other, alignment))
  }

  total
}

fn Model.projection(
  self,
  kind: Kind,
  elapsed: [Date],
  left: [Date],
  earlier: [List<Date>],
  alignment: Alignment,
) -> (Exactly, Method)? {
  var known = exactly(@total(elapsed)), repeating = Set<Date>()
  for occasion in @occasions_left(left) {
    source = occasion.expected_from else continue
    known = known.plus(exactly(source.amount))
    repeating.add(occasion.date)
  }

  days_so_far = @ordinary(elapsed)
  days_left = left.filter(date => not repeating.has(date))
  var all_so_far = exactly(0), all_rest = exactly(0), has_match = false
  var used = List<(List<Date>, List<Date>)>()
  for days in earlier {
    before = @ordinary(@before_split(kind, elapsed, days, alignment))
    after = Set.of(@ordinary(days)).difference(Set.of(before)).keys()
    own_so_far = @usual(kind, days_so_far, before, after, alignment) else continue
    own_rest = @usual(kind, days_left, after, before, alignment) else continue
    (all_so_far, all_rest) = (all_so_far.plus(own_so_far), all_rest.plus(own_rest))
    used.push((before, after))
    if not @ordinary(@matched(kind, elapsed, days, alignment).0).is_empty() { has_match = true }
  }

  if used.is_empty() { return none }
  count = exactly(used.size)
  (usual_so_far, usual_rest) = (all_so_far.over(count), all_rest.over(count))
  usual = usual_so_far.plus(usual_rest)
  if has_match and usual.sign() != 0 {
    share = usual_so_far.over(usual)
    is_a_tenth_or_more = share.times(10).plus(exactly(-1)).sign() >= 0
    is_all_or_less = share.plus(exactly(-1)).sign() <= 0
    if is_a_tenth_or_more and is_all_or_less {
      ignored = -usual_so_far.sign()
      var all_counted = exactly(0)
      for (before, after) in used {
        own = @usual(kind, days_so_far, before, after, alignment, ignored) else panic("it's used")
        all_counted = all_counted.plus(own)
      }

      scaled = usual_rest.times(@total_without(days_so_far, ignored)).over(all_counted.over(count))
      return (known.plus(scaled), :scaled)
    }
  }

  (known.plus(usual_rest), :unscaled)
}

fn Model.running_totals(self, days: [Date]) -> List<Int> {
  var totals = List<Int>()
  for date in days { totals.push((totals.last() else 0) + @total([date])) }
  totals
}

data Question {
  kind: Kind,
  days_ago: u8,
  has_ended: Bool,
  baseline: Baseline,
  alignment: Alignment,
  target: Int,
}

fn check(tracker: Tracker, model: Model, question: Question) {
  Question { kind, baseline, alignment, .. } = question
  date = shifted(model.today, -Int(question.days_ago))
  progress = (if question.has_ended {
    tracker.through(kind, date, baseline)
  } else {
    tracker.before(kind, date, baseline)
  }) catch e {
    expect e is :before_records
      and (date < model.first_day or model.period(kind, date)[0] < model.first_day)
    return
  }

  period = model.period(kind, date)
  count = period.count(day => day < date or (day == date and question.has_ended))
  (elapsed, left) = (period[..count], period[count..])
  expect period[0] >= model.first_day
  expect progress.current.period.first.through(progress.current.period.last) == period
  expect progress.total() == model.total(elapsed)
  expect progress.current.running_totals == model.running_totals(elapsed)
  expect progress.current.working_days_elapsed() == elapsed.count(day => model.works(day))
  expect progress.current.working_days_left() == left.count(day => model.works(day))
  check_pace(progress, question.target, :all_days, left.size)
  check_pace(progress, question.target, :working_days, left.count(day => model.works(day)))

  earlier = model.earlier(kind, date, baseline)
  expect progress.earlier.map(shape => shape.total()) == earlier.map(days => model.total(days))
  for at, shape in progress.earlier {
    expect shape.period.first.through(shape.period.last) == earlier[at]
    expect shape.running_totals == model.running_totals(earlier[at])
  }

  pairs = earlier
    .map(days => model.matched(kind, elapsed, days, alignment))
    .filter(pair => not pair.0.is_empty())
  comparisons = progress.compare(alignment)
  expect comparisons.map(found => (found.current.days, found.earlier.days)) == pairs
  for found in comparisons {
    expect found.current.total == model.total(found.current.days)
    expect found.earlier.total == model.total(found.earlier.days)
    expect found.change == found.current.total - found.earlier.total
  }

  occasions_left = model.occasions_left(left)
  expected = model.projection(kind, elapsed, left, earlier, alignment)
  (finish, method) = expected else {
    expect progress.project(alignment) is none
    return
  }

  if finish.nearest() is some(total) {
    expect progress.project(alignment) == so_far.Projection { total, method, occasions_left }
  } else {
    expect progress.project(alignment) fails :too_large
  }
}

fn check_pace(progress: Progress, target: Int, over: Days, days: Int) {
  missing = i128(target) - progress.total()
  if missing > Int.max_value() {
    expect progress.pace(target, over) fails :too_large
    return
  }

  match progress.pace(target, over) {
    :reached => expect missing <= 0
    :out_of_days(shortfall) => expect days == 0 and shortfall == missing and missing > 0
    :needs(needed) => {
      expect needed.days == days and needed.shortfall == missing and missing > 0
      expect i128(needed.per_day - 1) * days < missing <= i128(needed.per_day) * days
    }
  }
}

type DaysAgo = Int where -3 <= it <= 1500
type DaysAhead = Int where -500 <= it <= 500

type Step =
  | add(days_ago: DaysAgo, amount: i16)
  | add_any(days_ago: u8, amount: Int)
  | fill_up(days_ago: u8, is_loss: Bool)
  | record(days_ahead: DaysAhead, amount: Int)
  | advance(Offset)
  | set_calendar(plan: Plan, days_short: Offset)
  | restore
  | ask(Question)

type Steps = List<Step> where it.size <= 8

// A tracker, and a model that has been told the same things.
data Pair { tracker: Tracker, model: Model }

fn Pair.new(setup: Setup) -> Pair {
  first_day = shifted(on("2023-06-01"), setup.since)
  today = shifted(first_day, 2 * setup.days_open)

  // The first calendar has to cover the records, whatever its margins are.
  calendar = ModelCalendar.new(setup.plan, shifted(first_day, -2), shifted(today, 2))
  var pair = Pair {
    tracker: Tracker.new(calendar.build(), first_day, today, setup.history),
    model: Model { calendar, history: setup.history, amounts: Map(), first_day, today },
  }

  var rng = random.new(setup.seed)
  days = first_day.through(today)
  for at, date in days {
    pair.add(date, draw_amount(setup.trade, at, days.size, edit rng))
  }

  pair
}

// The amount for the day at this position, of `days` in all.
fn draw_amount(trade: Trade, at: Int, days: Int, edit rng: random.Rng) -> Int {
  match trade {
    :busy => rng.below(1000) - 200
    :losing => 200 - rng.below(1000)
    // These two give totals of 0, exact halves and exact tenths.
    :sparse => if rng.below(12) == 0 { rng.below(12) - 2 } else { 0 }
    :tiny => rng.below(4) - 1
    // These use up the room about two thirds of the way through.
    :huge => Int.max_value() / max(days, 4) / 1000 * (rng.below(4000) - 500)
    // These fit, but a projection from them may not.
    :huge_lately => if at >= days - 3 {
      Int.max_value() / 4 - rng.below(1000)
    } else {
      rng.below(1000)
    }
  }
}

fn Pair.add(edit self, date: Date, amount: Int) {
  if date < @model.first_day {
    expect @tracker.add(date, amount) fails :before_records
  } else if date > @model.today {
    expect @tracker.add(date, amount) fails :after_today
  } else if without_sign(i128(@model.total([date])) + amount) > @model.room_on(date) {
    expect @tracker.add(date, amount) fails :too_large
  } else {
    @tracker.add(date, amount)
    @model.amounts.get_or_insert(date, []).push(amount)
  }
}

fn Pair.record(edit self, date: Date, amount: Int) {
  if date < @model.first_day {
    expect @tracker.record(date, amount) fails :before_records
  } else if not @model.calendar.covers(date) {
    expect @tracker.record(date, amount) fails :outside_calendar
  } else if date >= shifted(@model.today, 365) {
    expect @tracker.record(date, amount) fails :too_far_ahead
  } else if without_sign(i128(@model.total([date])) + amount) > @model.room_on(date) {
    expect @tracker.record(date, amount) fails :too_large
  } else {
    @tracker.record(date, amount)
    @model.today = max(@model.today, date)
    @model.amounts.get_or_insert(date, []).push(amount)
  }
}

// Gives the date the largest total that there's room for, and then tries one more.
fn Pair.fill_up(edit self, date: Date, is_loss: Bool) {
  sign = if is_loss { -1 } else { 1 }
  @add(date, -@model.total([date]))
  @add(date, sign * Int(@model.room_on(date)))
  @add(date, sign)
}

fn Pair.advance_to(edit self, today: Date) {
  if @model.calendar.covers(today) {
    if today < shifted(@model.today, 365) {
      @tracker.advance_to(today)
    } else {
      expect @tracker.advance_to(today) fails :too_far_ahead
      expect @tracker.today() == @model.today
      advance_in_steps(edit @tracker, today)
    }

    @model.today = today
  } else {
    expect @tracker.advance_to(today) fails :outside_calendar
  }
}

// Listed months are made for a today that's `days_short` too early, so some end too soon.
fn Pair.set_calendar(edit self, take plan: Plan, days_short: Int) {
  calendar = ModelCalendar.new(plan, @model.first_day, shifted(@model.today, -days_short))
  if calendar.covers(@model.first_day) and calendar.covers(@model.today) {
    @tracker.set_calendar(calendar.build())
    @model.calendar = calendar
  } else {
    expect @tracker.set_calendar(calendar.build()) fails :outside_calendar
  }
}

// Carries on with a new tracker that's made from the saved totals, as after a restart.
fn Pair.restore(edit self) {
  restarted = restored(@tracker.daily_totals(), @model.calendar.rules(), @model.history)
  expect restarted == @tracker
  @tracker = restarted
}

test "a tracker agrees with a plain model" (setup: Setup, steps: Steps, last: Question) {
  set_time_limit(120s)
  var pair = Pair.new(setup)
  for step in steps {
    match step {
      :add(days_ago, amount) => pair.add(shifted(pair.model.today, -days_ago), amount)
      :add_any(days_ago, amount) => pair.add(shifted(pair.model.today, -Int(days_ago)), amount)
      :fill_up(days_ago, is_loss) =>
        pair.fill_up(shifted(pair.model.today, -Int(days_ago)), is_loss)
      :record(days_ahead, amount) => pair.record(shifted(pair.model.today, days_ahead), amount)
      :advance(days) => pair.advance_to(shifted(pair.model.today, days))
      :set_calendar(plan, days_short) => pair.set_calendar(plan, days_short)
      :restore => pair.restore()
      :ask(question) => check(pair.tracker, pair.model, question)
    }

    expect pair.tracker.first_day() == pair.model.first_day
    expect pair.tracker.today() == pair.model.today
  }

  Pair { tracker, model } = pair
  check(tracker, model, last)
  kept = model.first_day.through(model.today)
  expect tracker.daily_totals() == kept.map(date => (date, model.total([date])))
  expect tracker.total_between(model.first_day, model.today) == model.total(kept)
}

// Drawn questions are often about a period that has no earlier one, so this asks all of them.
test "every report on a day agrees with the model" (setup: Setup, has_ended: Bool, target: Int) {
  set_time_limit(120s)
  Pair { tracker, model } = Pair.new(setup)
  for kind in Kind.all {
    for baseline in Baseline.all {
      for alignment in Alignment.all {
        check(tracker, model, Question {
          kind,
          days_ago: 0,
          has_ended,
          baseline,
          alignment,
          target,
        })
      }
    }
  }
}

// The tests below use the model's calendars and none of its rules, so they would catch a wrong rule
// that the model shared.

fn drawn_calendar(take plan: Plan) -> ModelCalendar {
  ModelCalendar.new(plan, on("2024-12-01"), on("2028-07-01"))
}

// Two years or more of records.
fn business(calendar: ModelCalendar, later: Offset, amount_on: fn(Date) -> Int) -> Tracker {
  filled("2025-01-01", "{shifted(on("2027-01-01"), later)}", amount_on, calendar.rules())
}

// The period so far on each of the last 45 days, unless it began before the records.
fn recent_reports(tracker: Tracker, kind: Kind, baseline: Baseline) -> List<Progress> {
  var reports = List<Progress>()
  for date in shifted(tracker.today(), -44).through(tracker.today()) {
    reports.push(tracker.through(kind, date, baseline) catch :before_records { continue })
  }

  reports
}

test "if I take the same amount every day, I see no change" (
  plan: Plan,
  later: Offset,
  kind: Kind,
  baseline: Baseline,
  alignment: Alignment,
  amount: i32,
) {
  sales = business(drawn_calendar(plan), later, _ => amount)
  for progress in recent_reports(sales, kind, baseline) {
    for found in progress.compare(alignment) {
      expect found.current.days.size == found.earlier.days.size and found.change == 0
    }
  }
}

test "by date, if I bill on last days, I see no change and my projections are exact" (
  plan: Plan,
  later: Offset,
  baseline: Baseline,
  daily: i32,
  bill: i32,
) {
  // A name could pair a last day with another day.
  calendar = drawn_calendar(Plan { ..plan, naming: :unnamed })
  sales = business(calendar, later, date => if calendar.is_last_day(date) { bill } else { daily })
  for kind in [Kind.month, :quarter, :year] {
    for progress in recent_reports(sales, kind, baseline) {
      expect progress.compare(:by_date).all(found => found.change == 0)

      // A period of more than 12 days has days of both sorts, so it can be projected from.
      period = progress.current.period
      if period.last <= sales.today() and progress.earlier.any(shape => shape.days_elapsed() > 12) {
        expect progress.project(:by_date)?.total == sales.total_between(period.first, period.last)
      }
    }
  }
}

test "if each period has its own steady level, a scaled projection is exact" (
  plan: Plan,
  later: Offset,
  kind: Kind,
  baseline: Baseline,
  alignment: Alignment,
  seed: u32,
) {
  always_open = Plan { ..plan, days_off: Set() }
  drawn = ModelCalendar { ..drawn_calendar(always_open), holidays: Set() }
  calendar = drawn.build()
  var rng = random.new(seed), level = 1
  sales = business(drawn, later, date => {
    if calendar.period_of(kind, date)?.first == date { level = 1 + rng.below(1000) }
    level
  })

  for progress in recent_reports(sales, kind, baseline) {
    if progress.project(alignment) is some(found)
        and found.method is :scaled
        and found.occasions_left.is_empty() {
      current = progress.current
      expect found.total == current.total() + current.days_left() * current.running_totals[0]
    }
  }
}

test "if each name always brings its own amount, and other days are steady, I see no change" (
  plan: Plan,
  later: Offset,
  kind: Kind,
  baseline: Baseline,
  daily: i32,
) {
  calendar = drawn_calendar(plan)
  var amounts = Map<Text, Int>(), rng = random.new(plan.seed)
  sales = business(calendar, later, date => {
    name = calendar.occasions.get(date) else return daily
    amounts.get_or_insert(name, rng.below(1_000_000))
  })

  progress = sales.through(kind, sales.today(), baseline)
  for alignment in Alignment.all {
    expect progress.compare(alignment).all(found => found.change == 0)
  }
}

// Projects the period through today, once the date's total has been changed to this one.
fn project_with(
  take sales: Tracker,
  date: Date,
  total: Int,
  kind: Kind,
  alignment: Alignment,
) -> so_far.Projection? {
  sales.add(date, total - sales.total_between(date, date))
  sales.through(kind, sales.today()).project(alignment)
}

test "what a refund takes beyond its day's takings counts just once, as does a gain among losses" (
  plan: Plan,
  later: Offset,
  kind: Kind,
  alignment: Alignment,
  is_losing: Bool,
  beyond: u32,
) {
  // A name that's repeated would repeat the refund too.
  calendar = drawn_calendar(Plan { ..plan, naming: :unnamed })
  var rng = random.new(plan.seed)
  sign = if is_losing { -1 } else { 1 }
  sales = business(calendar, later, _ => sign * rng.below(1000))
  elapsed = sales.through(kind, sales.today()).current.days_elapsed()
  date = shifted(sales.today(), -rng.below(elapsed))
  empty = project_with(sales, date, 0, kind, alignment) else return
  refunded = project_with(sales, date, -sign * beyond, kind, alignment) else panic("it had one")
  expect refunded.method == empty.method

  // A half is rounded away from 0, so it goes the other way if the projection changes sign.
  change = sign * (empty.total - refunded.total)
  expect change == beyond or (change == beyond + 1 and empty.total.sign() == -refunded.total.sign())
}

test "what an earlier refund took beyond its day's takings never raises a scaled projection" (
  plan: Plan,
  later: Offset,
  kind: Kind,
  alignment: Alignment,
  beyond: u16,
) {
  var rng = random.new(plan.seed)
  sales = business(drawn_calendar(plan), later, _ => rng.below(1000))
  last = sales.through(kind, sales.today()).earlier.first() else return
  date = shifted(last.period.first, rng.below(last.days_elapsed()))
  empty = project_with(sales, date, 0, kind, alignment) else return
  refunded = project_with(sales, date, -Int(beyond), kind, alignment) else panic("it had one")
  expect empty.method is :unscaled or refunded.method is :unscaled or refunded.total <= empty.total
}
