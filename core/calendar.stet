// Divides time into weeks, months, quarters and years.
//
// The periods of each kind are numbered from 0, and only their first days are defined. Each one
// ends where the next begins, so there can be no gap or overlap between them.

part rules/calendar, promises/calendar, lemmas/calendar

import time { Date, DayNumber }
import ./workdays { WorkingDays }
import ./layout { InvalidLayout, Layout, Monthly }
import ./weekday { Weekday }

pub type Kind = week | month | quarter | year

// Both `first` and `last` are in the period.
pub data Period { kind: Kind, first: Date, last: Date }

pub fn Period.has(self, date: Date) -> Bool {
  @first.day_number() <= date.day_number() <= @last.day_number()
}

// What a calendar knows about one day of a period. An ordinary day has no name.
internal data Day { date: Date, place: Place, is_working: Bool, name: Text? }

// Days of two periods have "the same date" if they have the same place. `month` counts from the
// period's first month. A week counts as a single month, which has no last day.
internal data Place { month: Int, day: DayOfMonth }

// A last day has no number, so the 28th of a short month isn't the 28th of a long one.
internal type DayOfMonth = numbered(Int) | last

// What a calendar is made from. The defaults give ordinary months, and weeks that begin on Monday.
pub data Rules {
  layout: Layout = :monthly(Monthly {}),
  week_start: Weekday = :monday,
  working_days: WorkingDays = WorkingDays {},
  // A date with a name is an occasion, and any other is ordinary. Only identical names match.
  occasions: Map<Date, Text> = Map(),
}

pub type Calendar {
  layout: Layout,
  week_start: Weekday,
  working_days: WorkingDays,
  occasions: Map<Date, Text>,
}
  claim @layout.fault() is none

pub fn Calendar.new(take rules: Rules = Rules {}) -> Calendar fails InvalidLayout {
  claim succeeds == (rules.layout.fault() is none)
  claim if succeeds {
    result.layout == rules.layout
      and result.week_start == rules.week_start
      and identical(result.working_days, rules.working_days)
      and identical(result.occasions, rules.occasions)
  }

  if rules.layout.fault() is some(fault) { fail fault }
  Calendar {
    layout: rules.layout,
    week_start: rules.week_start,
    working_days: rules.working_days,
    occasions: rules.occasions,
  }
}

// Whether the date is in one of the calendar's years.
pub fn Calendar.covers(self, date: Date) -> Bool { @has_day(date.day_number()) }

internal fn Calendar.has_day(self, day: Int) -> Bool { @first_day() <= day < @end_day() }

pub fn Calendar.is_working_day(self, date: Date) -> Bool {
  claim result == @works_on(date)

  @working_days.has(date)
}

// Returns an occasion's name, or none for an ordinary day. The calendar needn't cover the date.
pub fn Calendar.name_of(self, date: Date) -> Text? {
  claim result == @name_on(date)

  @occasions.get(date)
}

// Finds each name's latest date from the day `first` up to `end`, which is left out.
internal fn Calendar.latest_dates(self, first: Int, end: Int) -> Map<Text, Date> {
  claim every name: Text { @is_latest(result.get(name), name, first, end) }

  var latest = Map<Text, Date>()
  for date, name in @occasions {
    invariant every key, found in latest {
      @name_on(found) == key and first <= time.epoch_day(found) < end
    }

    invariant every seen, key in @occasions {
      if not _rest.has(seen) and first <= time.epoch_day(seen) < end {
        latest.get(key) is some(found) and time.epoch_day(seen) <= time.epoch_day(found)
      }
    }

    if not (first <= date.day_number() < end) { continue }
    if latest.get(name) is some(later) and later.day_number() > date.day_number() { continue }
    latest[name] = date
  }

  latest
}

// Returns the period that the date is in, or none if the calendar doesn't cover the date.
pub fn Calendar.period_of(self, kind: Kind, date: Date) -> Period? {
  claim (result is not none) == @covers(date)
  claim if result is some(period) { period.kind == kind and period.has(date) }

  if not @covers(date) { return none }
  @period(kind, @number_of(kind, date.day_number()))
}

internal fn Calendar.period(self, kind: Kind, number: Int) -> Period {
  require 0 <= number < @count(kind)
  claim result.kind == kind
  claim result.first.day_number() == @start(kind, number)
  claim result.last.day_number() == @start(kind, number + 1) - 1

  first = Date.from_day_number(@start(kind, number))
  last = Date.from_day_number(@start(kind, number + 1) - 1)
  Period { kind, first, last }
}

// Lists a period's days in order.
internal fn Calendar.days_of(self, kind: Kind, number: Int) -> List<Day> {
  require 0 <= number < @count(kind)
  claim result.size == @start(kind, number + 1) - @start(kind, number)
  claim every at, day in result { time.epoch_day(day.date) == @start(kind, number) + at }
  claim @has_labeled(result, kind, @start(kind, number))
  claim have_own_places(result)

  first = @start(kind, number)
  List.filled_by(@start(kind, number + 1) - first, i => @day(kind, number, first + i))
}

fn Calendar.day(self, kind: Kind, number: Int, day: DayNumber) -> Day {
  proved require 0 <= number < @count(kind)
  claim time.epoch_day(result.date) == day
  claim result.is_working == @works_on(result.date)
  claim result.name == @name_on(result.date)
  claim @is_place_of(result.place, result.date, kind, @start(kind, number))

  date = Date.from_day_number(day)
  Day {
    date,
    place: @place(kind, number, date),
    is_working: @is_working_day(date),
    name: @name_of(date),
  }
}

fn Calendar.place(self, kind: Kind, number: Int, date: Date) -> Place {
  proved require 0 <= number < @count(kind)
  claim @is_place_of(result, date, kind, @start(kind, number))

  day = date.day_number()
  if kind is :week {
    return Place { month: 0, day: :numbered(day - @start(:week, number) + 1) }
  }

  month = @number_of(:month, day)
  proof number_of_start(self, :month, @first_month(kind, number))

  // Where months begin on a fixed date, the 10th is the 10th, however long the month before was,
  // and 31 March is a last day, wherever it falls in its month.
  (nth, is_last) = if @layout is :monthly(_) {
    (Int(date.day), date.day == time.days_in_month(date.year, date.month))
  } else {
    (day - @month_start(month) + 1, day + 1 == @month_start(month + 1))
  }

  Place {
    month: month - @first_month(kind, number),
    day: if is_last { :last } else { :numbered(nth) },
  }
}

// How many periods back the same one was a year ago. For weeks that's 52, which is 364 days.
internal fn Calendar.periods_per_year(self, kind: Kind) -> Int {
  claim result >= 1
  claim if kind is :week {
    result * 7 == 364
  } else {
    every year in 0..=@count(:year) { @start(kind, year * result) == @start(:year, year) }
  }

  match kind {
    :week => 52
    :month => @layout.months_per_year()
    :quarter => 4
    :year => 1
  }
}

// Returns the number of the period that the day is in.
internal fn Calendar.number_of(self, kind: Kind, day: DayNumber) -> Int {
  require @has_day(day)
  claim 0 <= result < @count(kind)
  claim @start(kind, result) <= day < @start(kind, result + 1)

  var low = 0, high = @count(kind)
  while high - low > 1 {
    invariant 0 <= low < high <= @count(kind) and @start(kind, low) <= day < @start(kind, high)
    decreases high - low

    middle = (low + high) / 2
    if @start(kind, middle) <= day { low = middle } else { high = middle }
  }

  low
}

// Returns a period's first day. The number after the last period's gives the day after that ends.
internal fn Calendar.start(self, kind: Kind, number: Int) -> DayNumber {
  require 0 <= number <= @count(kind)

  if kind is :week { return @first_week_start() + number * 7 }
  @month_start(@first_month(kind, number))
}

// Returns the number of the month that a period begins with.
fn Calendar.first_month(self, kind: Kind, number: Int) -> Int {
  require kind is not :week

  per_year = @layout.months_per_year()
  match kind {
    :week | :month => number
    :quarter => number / 4 * per_year + number % 4 * 3
    :year => number * per_year
  }
}

internal fn Calendar.count(self, kind: Kind) -> Int {
  match kind {
    :week => (@end_day() - @first_week_start()).ceil_div(7)
    :month => @layout.month_count()
    :quarter => @layout.year_count() * 4
    :year => @layout.year_count()
  }
}

fn Calendar.month_start(self, month: Int) -> DayNumber { @layout.month_start(month, @week_start) }

fn Calendar.first_week_start(self) -> Int { @week_start.on_or_before(@first_day()) }

fn Calendar.first_day(self) -> DayNumber { @month_start(0) }

// The day after the calendar's last.
fn Calendar.end_day(self) -> DayNumber { @month_start(@layout.month_count()) }
