// A slow, plain model of the package, which keeps every amount and searches for everything.
// lockstep.tests runs the package beside it.

import big { Integer }
import so_far { Alignment, Baseline, Kind, Method, Occasion, Source, Weekly }
import time { Date }
import ./drawn_calendars { DrawnCalendar, falls_on }
import ./helpers { shifted }

pub data Model {
  calendar: DrawnCalendar,
  history: Int,
  amounts: Map<Date, List<Int>>,
  first_day: Date,
  today: Date,
}

// Lists the days of the period that the date is in.
pub fn Model.period(self, kind: Kind, date: Date) -> List<Date> {
  if kind is :week {
    var first = date
    while not falls_on(first, @calendar.plan.week_start) { first = shifted(first, -1) }
    return first.through(shifted(first, 6))
  }

  starts = @calendar.month_starts.filter(
    start => kind is :month or start.number == 0 or (kind is :quarter and start.number is 3 | 6 | 9)
  )
  next = starts.find_where(start => start.date > date) else panic("the model has too few years")
  starts[next - 1].date.through(shifted(starts[next].date, -1))
}

// Goes back this many periods. It's none if that one began before the days that are kept.
fn Model.period_before(self, kind: Kind, date: Date, count: Int) -> List<Date>? {
  var period = @period(kind, date)
  for _ in 0..count {
    if period[0] <= @first_day { return none }
    period = @period(kind, shifted(period[0], -1))
  }

  if period[0] < @first_day { none } else { period }
}

pub fn Model.total(self, days: [Date]) -> Int { days.sum(date => @amounts.get(date)?.sum() else 0) }

pub fn without_sign(total: i128) -> i128 {
  if total < 0 { -total } else { total }
}

// The largest total that the date could have, given the other days that are kept.
pub fn Model.room_on(self, date: Date) -> i128 {
  var room = i128(Int.max_value())
  for other, amounts in @amounts {
    if other != date { room -= without_sign(amounts.sum()) }
  }

  room
}

pub fn Model.works(self, date: Date) -> Bool {
  if @calendar.holidays.has(date) { return false }
  @calendar.extra_days.has(date) or not @calendar.plan.days_off.any(off => falls_on(date, off))
}

fn Model.is_ordinary(self, date: Date) -> Bool { not @calendar.occasions.has(date) }

fn Model.ordinary(self, days: [Date]) -> List<Date> { days.filter(date => @is_ordinary(date)) }

fn Model.called(self, name: Str, days: [Date]) -> List<Date> {
  days.filter(date => @calendar.occasions.get(date) == name)
}

pub fn Model.earlier(self, kind: Kind, date: Date, baseline: Baseline) -> List<List<Date>> {
  months = if @calendar.plan.months is :weekly(Weekly { pattern: :thirteen_fours, .. }) {
    13
  } else {
    12
  }

  per_year = match kind {
    :week => 52
    :month => months
    :quarter => 4
    :year => 1
  }

  step = if baseline is :previous_years { per_year } else { 1 }
  var found = List<List<Date>>(), later = date
  while found.size < @history and @period_before(kind, later, step) is some(period) {
    later = period[0]
    found.push(period)
  }

  found
}

// Names each day as a person would: "the second month's 10th", "the third Tuesday" or "the ninth
// working day". A day off has no name among working days.
fn Model.names(self, kind: Kind, days: [Date], alignment: Alignment) -> List<Text?> {
  var names = List<Text?>(), seen = Map<Int, Int>(), month = 0, day = 0, worked = 0
  for date in days {
    if kind is not :week and @calendar.begins_month.has(date) { (month, day) = (month + 1, 0) }
    day = if kind is not :week and @calendar.plan.months is :monthly(_) {
      date.day
    } else {
      day + 1
    }

    seen.increment(date.weekday())
    if @works(date) { worked += 1 }
    names.push(match alignment {
      :by_date if kind is not :week and @calendar.is_last_day(date) => some("{month}/last")
      :by_date => some("{month}/{day}")
      :by_weekday => some("{seen[date.weekday()]}/{date.weekday()}")
      :by_working_days => if @works(date) { some("{worked}") } else { none }
    })
  }

  names
}

// The pairs that there would be with no occasions.
fn Model.lined_up(
  self,
  kind: Kind,
  elapsed: [Date],
  earlier: [Date],
  alignment: Alignment,
) -> List<(Date, Date)> {
  theirs = @names(kind, earlier, alignment)
  var pairs = List<(Date, Date)>()
  for at, name in @names(kind, elapsed, alignment) {
    if name is none { continue }
    twin = theirs.find(name) else continue
    pairs.push((elapsed[at], earlier[twin]))
  }

  pairs
}

pub fn Model.matched(
  self,
  kind: Kind,
  elapsed: [Date],
  earlier: [Date],
  alignment: Alignment,
) -> (List<Date>, List<Date>) {
  var pairs = @lined_up(kind, elapsed, earlier, alignment)
  pairs.retain(((now, then)) => @is_ordinary(now) and @is_ordinary(then))
  for name in Set.of(elapsed.filter_map(date => copy @calendar.occasions.get(date))) {
    theirs = @called(name, earlier)
    for nth, date in @called(name, elapsed) {
      if nth < theirs.size { pairs.push((date, theirs[nth])) }
    }
  }

  (pairs.map(pair => pair.0).sorted(), pairs.map(pair => pair.1).sorted())
}

fn Model.before_split(
  self,
  kind: Kind,
  elapsed: [Date],
  earlier: [Date],
  alignment: Alignment,
) -> List<Date> {
  partnered = @lined_up(kind, elapsed, earlier, alignment).map(pair => pair.1).sorted()
  if alignment is :by_weekday or partnered.is_empty() { return partnered }
  earlier[0].through(partnered[partnered.size - 1])
}

fn Model.is_alike(self, kind: Kind, a: Date, b: Date, alignment: Alignment) -> Bool {
  match alignment {
    :by_date => kind is :week or @calendar.is_last_day(a) == @calendar.is_last_day(b)
    :by_weekday => a.weekday() == b.weekday()
    :by_working_days => @works(a) == @works(b)
  }
}

// Walks back from the first of the days left, until it meets the name.
pub fn Model.occasions_left(self, left: [Date]) -> List<Occasion> {
  left.filter_map(date => {
    name = try @calendar.occasions.get(date)
    var past = shifted(left[0], -1)
    while past >= @first_day and @calendar.occasions.get(past) != name { past = shifted(past, -1) }
    source = Source { date: past, amount: @total([past]) }
    Occasion { date, name, expected_from: if past < @first_day { none } else { source } }
  })
}

// The model's own fractions, so that it shares no arithmetic with the package. `bottom` isn't 0.
data Exactly { top: Integer, bottom: Integer }

fn exactly(whole: Int) -> Exactly {
  Exactly { top: Integer.from_int(whole), bottom: Integer.from_int(1) }
}

fn Exactly.plus(self, other: Exactly) -> Exactly {
  Exactly {
    top: @top.mul(other.bottom).add(other.top.mul(@bottom)),
    bottom: @bottom.mul(other.bottom),
  }
}

fn Exactly.times(self, factor: Int) -> Exactly {
  Exactly { top: @top.mul_int(factor), bottom: @bottom }
}

fn Exactly.over(self, other: Exactly) -> Exactly {
  Exactly { top: @top.mul(other.bottom), bottom: @bottom.mul(other.top) }
}

fn Exactly.sign(self) -> Int { @top.sign() * @bottom.sign() }

// Moves half a unit away from 0, and then drops the fraction.
pub fn Exactly.nearest(self) -> Int? {
  moved = @plus(exactly(@sign()).over(exactly(2)))
  division = moved.top.div_rem_truncated(moved.bottom) else panic("the bottom isn't 0")
  division.quotient.to_int()
}

// Adds up the days, but each whose total has the sign `ignored` counts as 0.
fn Model.total_without(self, days: [Date], ignored: Int?) -> Int {
  @total(days.filter(date => ignored != @total([date]).sign()))
}

// Adds up, for each day, the average of the earlier days that are like it.
fn Model.usual(
  self,
  kind: Kind,
  days: [Date],
  near: [Date],
  far: [Date],
  alignment: Alignment,
  ignored: Int? = none,
) -> Exactly? {
  var total = exactly(0), left = copy days
  while left.first() is some(date) {
    var alike = near.filter(other => @is_alike(kind, date, other, alignment))
    if alike.is_empty() {
      alike = far.filter(other => @is_alike(kind, date, other, alignment))
    }

    if alike.is_empty() and (alignment is not :by_working_days or @works(date)) { return none }
    count = left.count(other => @is_alike(kind, date, other, alignment))
    if not alike.is_empty() {
      total =
        total.plus(exactly(@total_without(alike, ignored)).times(count).over(exactly(alike.size)))
    }

    left = left.filter(other => not @is_alike(kind, date, other, alignment))
  }

  total
}

pub fn Model.projection(
  self,
  kind: Kind,
  elapsed: [Date],
  left: [Date],
  earlier: [List<Date>],
  alignment: Alignment,
) -> (Exactly, Method)? {
  var known = exactly(@total(elapsed)), repeating = Set<Date>()
  for occasion in @occasions_left(left) {
    source = occasion.expected_from else continue
    known = known.plus(exactly(source.amount))
    repeating.add(occasion.date)
  }

  days_so_far = @ordinary(elapsed)
  days_left = left.filter(date => not repeating.has(date))
  var all_so_far = exactly(0), all_rest = exactly(0), has_match = false
  var used = List<(List<Date>, List<Date>)>()
  for days in earlier {
    before = @ordinary(@before_split(kind, elapsed, days, alignment))
    after = Set.of(@ordinary(days)).difference(Set.of(before)).keys()
    own_so_far = @usual(kind, days_so_far, before, after, alignment) else continue
    own_rest = @usual(kind, days_left, after, before, alignment) else continue
    (all_so_far, all_rest) = (all_so_far.plus(own_so_far), all_rest.plus(own_rest))
    used.push((before, after))
    if not @ordinary(@matched(kind, elapsed, days, alignment).0).is_empty() { has_match = true }
  }

  if used.is_empty() { return none }
  count = exactly(used.size)
  (usual_so_far, usual_rest) = (all_so_far.over(count), all_rest.over(count))
  usual = usual_so_far.plus(usual_rest)
  if has_match and usual.sign() != 0 {
    share = usual_so_far.over(usual)
    is_a_tenth_or_more = share.times(10).plus(exactly(-1)).sign() >= 0
    is_all_or_less = share.plus(exactly(-1)).sign() <= 0
    if is_a_tenth_or_more and is_all_or_less {
      ignored = -usual_so_far.sign()
      var all_counted = exactly(0)
      for (before, after) in used {
        own = @usual(kind, days_so_far, before, after, alignment, ignored) else panic("it's used")
        all_counted = all_counted.plus(own)
      }

      scaled = usual_rest.times(@total_without(days_so_far, ignored)).over(all_counted.over(count))
      return (known.plus(scaled), :scaled)
    }
  }

  (known.plus(usual_rest), :unscaled)
}

pub fn Model.running_totals(self, days: [Date]) -> List<Int> {
  var totals = List<Int>()
  for date in days { totals.push((totals.last() else 0) + @total([date])) }
  totals
}
