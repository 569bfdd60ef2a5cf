// A slow, plain model of the package, which keeps every amount and searches for everything.
// lockstep.tests runs the package beside it.

import big { Integer }
import so_far { Alignment, Baseline, Kind, Method, Occasion, Source, Weekly }
import time { Date }
import ./drawn_calendars { DrawnCalendar, falls_on }
import ./helpers { shifted }

pub data Model {
  calendar: DrawnCalendar,
  history: Int,
  amounts: Map<Date, List<Int>>,
  first_day: Date,
  today: Date,
}

// Lists the days of the period that the date is in.
pub fn Model.period(self, kind: Kind, date: Date) -> List<Date> {
  if kind is :week {
    var first = date
    while not falls_on(first, @calendar.plan.week_start) { first = shifted(first, -1) }
    return first.through(shifted(first, 6))
  }

  starts = @calendar.month_starts.filter(
    start => kind is :month or start.number == 0 or (kind is :quarter and start.number is 3 | 6 | 9)
  )
  next = starts.find_where(start => start.date > date) else panic("the model has too few years")
  starts[next - 1].date.through(shifted(starts[next].date, -1))
}

// Goes back this many periods. It's none if that one began before the days that are kept.
fn Model.period_before(self, kind: Kind, date: Date, count: Int) -> List<Date>? {
  var period = @period(kind, date)
  for _ in 0..count {
    if period[0] <= @first_day { return none }
    period = @period(kind, shifted(period[0], -1))
  }

  if period[0] < @first_day { none } else { period }
}

pub fn Model.total(self, days: [Date]) -> Int { days.sum(date => @amounts.get(date)?.sum() else 0) }

pub fn without_sign(total: i128) -> i128 {
  if total < 0 { -total } else { total }
}

// The largest total that the date could have, given the other days that are kept.
pub fn Model.room_on(self, date: Date) -> i128 {
  var room = i128(Int.max_value())
  for other, amounts in @amounts {
    if other != date { room -= without_sign(amounts.sum()) }
  }

  room
}

pub fn Model.works(self, date: Date) -> Bool {
  if @calendar.holidays.has(date) { return false }
  @calendar.extra_days.has(date) or not @calendar.plan.days_off.any(off => falls_on(date, off))
}

fn Model.is_ordinary(self, date: Date) -> Bool { not @calendar.occasions.has(date) }

fn Model.ordinary(self, days: [Date]) -> List<Date> { days.filter(date => @is_ordinary(date)) }

fn Model.called(self, name: Str, days: [Date]) -> List<Date> {
  days.filter(date => @calendar.occasions.get(date) == name)
}

pub fn Model.earlier(self, kind: Kind, date: Date, baseline: Baseline) -> List<List<Date>> {
  months = if @calendar.plan.months is :weekly(Weekly { pattern: :thirteen_fours, .. }) {
    13
  } else {
    12
  }

  per_year = match kind {
    :week => 52
    :month => months
    :quarter => 4
    :year => 1
  }

  step = if baseline is :previous_years { per_year } else { 1 }
  var found = List<List<Date>>(), later = date
  while found.size < @history and @period_before(kind, later, step) is some(period) {
    later = period[0]
    found.push(period)
  }

  found
}

// Places each day as a person would: "the second month's 10th", "the third Tuesday" or "the ninth
// working day". A day off has no place among working days.
fn Model.places(self, kind: Kind, days: [Date], alignment: Alignment) -> List<Text?> {
  var places = List<Text?>(), seen = Map<Int, Int>(), month = 0, day = 0, worked = 0
  for date in days {
    if kind is not :week and @calendar.begins_month.has(date) { (month, day) = (month + 1, 0) }
    day = if kind is not :week and @calendar.plan.months is :monthly(_) {
      date.day
    } else {
      day + 1
    }

    seen.increment(date.weekday())
    if @works(date) { worked += 1 }
    places.push(match alignment {
      :by_date if kind is not :week and @calendar.is_last_day(date) => some("{month}/last")
      :by_date => some("{month}/{day}")
      :by_weekday => some("{seen[date.weekday()]}/{date.weekday()}")
      :by_working_days => if @works(date) { some("{worked}") } else { none }
    })
  }

  places
}

// The pairs that there would be with no occasions.
fn Model.lined_up(
  self,
  kind: Kind,
  elapsed: [Date],
  earlier: [Date],
  alignment: Alignment,
) -> List<(Date, Date)> {
  theirs = @places(kind, earlier, alignment)
  var pairs = List<(Date, Date)>()
  for at, place in @places(kind, elapsed, alignment) {
    if place is none { continue }
    other = theirs.find(place) else continue
    pairs.push((elapsed[at], earlier[other]))
  }

  pairs
}

// The days that have partners, in this period and in the earlier one.
pub fn Model.partnered(
  self,
  kind: Kind,
  elapsed: [Date],
  earlier: [Date],
  alignment: Alignment,
) -> (List<Date>, List<Date>) {
  var pairs = @lined_up(kind, elapsed, earlier, alignment)
  pairs.retain(((now, then)) => @is_ordinary(now) and @is_ordinary(then))
  for name in Set.of(elapsed.filter_map(date => copy @calendar.occasions.get(date))) {
    theirs = @called(name, earlier)
    for nth, date in @called(name, elapsed) {
      if nth < theirs.size { pairs.push((date, theirs[nth])) }
    }
  }

  (pairs.map(pair => pair.0).sorted(), pairs.map(pair => pair.1).sorted())
}

fn Model.before_split(
  self,
  kind: Kind,
  elapsed: [Date],
  earlier: [Date],
  alignment: Alignment,
) -> List<Date> {
  partnered = @lined_up(kind, elapsed, earlier, alignment).map(pair => pair.1).sorted()
  if alignment is :by_weekday or partnered.is_empty() { return partnered }
  earlier[0].through(partnered[partnered.size - 1])
}

fn Model.is_alike(self, kind: Kind, a: Date, b: Date, alignment: Alignment) -> Bool {
  match alignment {
    :by_date => kind is :week or @calendar.is_last_day(a) == @calendar.is_last_day(b)
    :by_weekday => a.weekday() == b.weekday()
    :by_working_days => @works(a) == @works(b)
  }
}

// Walks back from the first of the days left, until it meets the name.
pub fn Model.occasions_left(self, left: [Date]) -> List<Occasion> {
  left.filter_map(date => {
    name = try @calendar.occasions.get(date)
    var past = shifted(left[0], -1)
    while past >= @first_day and @calendar.occasions.get(past) != name { past = shifted(past, -1) }
    source = Source { date: past, amount: @total([past]) }
    Occasion { date, name, expected_from: if past < @first_day { none } else { source } }
  })
}

// The model's own fractions, so that it shares no arithmetic with the package. `bottom` isn't 0.
data Exactly { top: Integer, bottom: Integer }

fn exactly(whole: Int) -> Exactly {
  Exactly { top: Integer.from_int(whole), bottom: Integer.from_int(1) }
}

fn Exactly.plus(self, other: Exactly) -> Exactly {
  Exactly {
    top: @top.mul(other.bottom).add(other.top.mul(@bottom)),
    bottom: @bottom.mul(other.bottom),
  }
}

fn Exactly.times(self, other: Exactly) -> Exactly {
  Exactly { top: @top.mul(other.top), bottom: @bottom.mul(other.bottom) }
}

fn Exactly.over(self, other: Exactly) -> Exactly {
  Exactly { top: @top.mul(other.bottom), bottom: @bottom.mul(other.top) }
}

fn Exactly.sign(self) -> Int { @top.sign() * @bottom.sign() }

// Moves half a unit away from 0, and then drops the fraction.
pub fn Exactly.nearest(self) -> Int? {
  moved = @plus(exactly(@sign()).over(exactly(2)))
  division = moved.top.div_rem_truncated(moved.bottom) else panic("the bottom isn't 0")
  division.quotient.to_int()
}

// Adds up the days, but each whose total has the sign `ignored` counts as 0.
fn Model.total_without(self, days: [Date], ignored: Int?) -> Int {
  @total(days.filter(date => ignored != @total([date]).sign()))
}

// Adds up, for each day, the average of the earlier days that are like it.
fn Model.usual(
  self,
  kind: Kind,
  days: [Date],
  near: [Date],
  far: [Date],
  alignment: Alignment,
  ignored: Int? = none,
) -> Exactly? {
  var total = exactly(0), left = copy days
  while left.first() is some(date) {
    var alike = near.filter(other => @is_alike(kind, date, other, alignment))
    if alike.is_empty() {
      alike = far.filter(other => @is_alike(kind, date, other, alignment))
    }

    if alike.is_empty() and (alignment is not :by_working_days or @works(date)) { return none }
    count = left.count(other => @is_alike(kind, date, other, alignment))
    if not alike.is_empty() {
      each_day = exactly(@total_without(alike, ignored)).over(exactly(alike.size))
      total = total.plus(each_day.times(exactly(count)))
    }

    left = left.filter(other => not @is_alike(kind, date, other, alignment))
  }

  total
}

// An earlier period's ordinary days on each side of its split.
data Split { so_far: List<Date>, rest: List<Date>, has_ordinary_pair: Bool }

fn Model.split(self, kind: Kind, elapsed: [Date], earlier: [Date], alignment: Alignment) -> Split {
  so_far = @ordinary(@before_split(kind, elapsed, earlier, alignment))
  Split {
    rest: Set.of(@ordinary(earlier)).difference(Set.of(so_far)).keys(),
    so_far,
    has_ordinary_pair: not @ordinary(@partnered(kind, elapsed, earlier, alignment).0).is_empty(),
  }
}

fn average(estimates: [Exactly]) -> Exactly {
  var sum = exactly(0)
  for estimate in estimates { sum = sum.plus(estimate) }
  sum.over(exactly(estimates.size))
}

// Whether the days so far usually bring from a tenth of the total to all of it.
fn is_enough_to_scale(usual_so_far: Exactly, usual_rest: Exactly) -> Bool {
  usual = usual_so_far.plus(usual_rest)
  if usual.sign() == 0 { return false }
  share = usual_so_far.over(usual)
  share.times(exactly(10)).plus(exactly(-1)).sign() >= 0 and share.plus(exactly(-1)).sign() <= 0
}

// This period's ordinary days so far over their usual, where a total with the sign `ignored` is 0.
fn Model.scale(
  self,
  kind: Kind,
  days_so_far: [Date],
  used: [Split],
  alignment: Alignment,
  ignored: Int,
) -> Exactly {
  usual = used.map(
    split => @usual(kind, days_so_far, split.so_far, split.rest, alignment, ignored)
      else panic("it's used")
  )
  exactly(@total_without(days_so_far, ignored)).over(average(usual))
}

// What's expected of the days left that are projected as ordinary.
fn Model.expected_rest(
  self,
  kind: Kind,
  elapsed: [Date],
  days_left: [Date],
  earlier: [List<Date>],
  alignment: Alignment,
) -> (Exactly, Method)? {
  days_so_far = @ordinary(elapsed)
  var used = List<Split>(), so_fars = List<Exactly>(), rests = List<Exactly>()
  for days in earlier {
    split = @split(kind, elapsed, days, alignment)
    so_far = @usual(kind, days_so_far, split.so_far, split.rest, alignment) else continue
    rest = @usual(kind, days_left, split.rest, split.so_far, alignment) else continue
    used.push(split)
    so_fars.push(so_far)
    rests.push(rest)
  }

  if used.is_empty() { return none }
  (usual_so_far, usual_rest) = (average(so_fars), average(rests))
  if used.any(split => split.has_ordinary_pair) and is_enough_to_scale(usual_so_far, usual_rest) {
    scale = @scale(kind, days_so_far, used, alignment, -usual_so_far.sign())
    return (usual_rest.times(scale), :scaled)
  }

  (usual_rest, :unscaled)
}

// The total so far, what the occasions left repeat, and what's expected of the other days left.
pub fn Model.projection(
  self,
  kind: Kind,
  elapsed: [Date],
  left: [Date],
  earlier: [List<Date>],
  alignment: Alignment,
) -> (Exactly, Method)? {
  var known = exactly(@total(elapsed)), repeating = Set<Date>()
  for occasion in @occasions_left(left) {
    source = occasion.expected_from else continue
    known = known.plus(exactly(source.amount))
    repeating.add(occasion.date)
  }

  days_left = left.filter(date => not repeating.has(date))
  (rest, method) = try @expected_rest(kind, elapsed, days_left, earlier, alignment)
  (known.plus(rest), method)
}

pub fn Model.running_totals(self, days: [Date]) -> List<Int> {
  var totals = List<Int>()
  for date in days { totals.push((totals.last() else 0) + @total([date])) }
  totals
}
