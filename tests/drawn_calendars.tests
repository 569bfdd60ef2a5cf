// Draws calendars of every layout, and works out their months without the package.

import random
import so_far { Calendar, Layout, Monthly, Rules, Weekday, Weekly, WorkingDays }
import time { Date }
import ./helpers { shifted }

pub type Offset = Int where 0 <= it <= 500
type ShortLength = Int where 1 <= it <= 19
type UsualLength = Int where 20 <= it <= 45

// Drawn numbers lean small, so one range would seldom give months of a usual length.
pub type MonthLength = short(ShortLength) | usual(UsualLength)
type Margin = Int where -2 <= it <= 1000

// The months begin `lead` days before the records, and their last year has the day that's `reach`
// days after today. So with less than 0 of either, they may not cover the records.
pub data Listed { lengths: [MonthLength; 5], lead: Margin, reach: Margin }

pub type Months = monthly(Monthly) | weekly(Weekly) | listed(Listed)

// How many of a calendar's dates are occasions.
pub table Naming | percent: Int {
  unnamed        | 0
  rare           | 2
  common         | 15
  most           | 80
}

// What's drawn of a calendar. The seed picks its holidays, extra days and occasions.
pub data Plan {
  months: Months,
  week_start: Weekday,
  days_off: Set<Weekday>,
  naming: Naming,
  seed: u32,
}

// `number` is the month's position in its year, from 0.
pub data MonthStart { date: Date, number: Int }

pub data DrawnCalendar {
  plan: Plan,
  month_starts: List<MonthStart>,
  begins_month: Set<Date>,
  holidays: Set<Date>,
  extra_days: Set<Date>,
  occasions: Map<Date, Text>,
}

pub fn DrawnCalendar.new(take plan: Plan, first_day: Date, today: Date) -> DrawnCalendar {
  var rng = random.new(plan.seed)
  holidays = List.filled_by(100, _ => shifted(first_day, rng.below(1500)))
  extra_days = List.filled_by(100, _ => shifted(first_day, rng.below(1500)))
  closed = shifted(today, -rng.below(40))
  shutdown = closed.through(shifted(closed, rng.below(20)))
  occasions = draw_occasions(plan.naming, first_day, edit rng)
  month_starts = match plan.months {
    :monthly(rule) => monthly_starts(rule)
    :weekly(rule) => weekly_starts(rule, plan.week_start)
    :listed(listed) => listed_starts(listed, first_day, today)
  }

  DrawnCalendar {
    plan,
    begins_month: Set.of(month_starts.map(start => start.date)),
    month_starts,
    holidays: Set.of(holidays + shutdown),
    extra_days: Set.of(extra_days),
    occasions,
  }
}

// Some names recur often, and some seldom or never. The dates begin before the records, and are in
// no order.
fn draw_occasions(naming: Naming, first_day: Date, edit rng: random.Rng) -> Map<Date, Text> {
  var dates = shifted(first_day, -30).through(shifted(first_day, 1500))
  rng.shuffle(edit dates)
  var occasions = Map<Date, Text>()
  for date in dates[..dates.size * naming.percent / 100] {
    occasions[date] = match rng.below(4) {
      0 => "Sale"
      1 => "sale"
      2 => ""
      else => "Event {rng.below(100)}"
    }
  }

  occasions
}

fn date_of(year: Int, month: Int, day: Int) -> Date {
  Date.of(year, month, day) else panic("no such date")
}

pub fn falls_on(date: Date, weekday: Weekday) -> Bool { date.weekday() == Int(weekday) + 1 }

fn monthly_starts(rule: Monthly) -> List<MonthStart> {
  first = date_of(2015, rule.first_month, rule.start_day)
  List.filled_by(50 * 12, month => MonthStart {
    date: first.plus_months(month) else panic("too late"),
    number: month % 12,
  })
}

fn weekly_starts(rule: Weekly, week_start: Weekday) -> List<MonthStart> {
  earliest = match rule.year_start {
    :on_or_before => -6
    :nearest => -3
    :on_or_after => 0
  }

  weeks: List<Int> = match rule.pattern {
    :four_four_five => [4, 4, 5, 4, 4, 5, 4, 4, 5, 4, 4, 5]
    :four_five_four => [4, 5, 4, 4, 5, 4, 4, 5, 4, 4, 5, 4]
    :five_four_four => [5, 4, 4, 5, 4, 4, 5, 4, 4, 5, 4, 4]
    :thirteen_fours => List.filled(13, 4)
  }

  var starts = List<MonthStart>()
  for year in 2015..2065 {
    var date = shifted(date_of(year, rule.first_month, 1), earliest)
    while not falls_on(date, week_start) { date = shifted(date, 1) }
    for number in 0..weeks.size {
      starts.push(MonthStart { date: shifted(date, 7 * weeks[..number].sum()), number })
    }
  }

  starts
}

fn listed_starts(listed: Listed, first_day: Date, today: Date) -> List<MonthStart> {
  var starts = List<MonthStart>(), date = shifted(first_day, -listed.lead)
  while starts.is_empty() or date <= shifted(today, listed.reach) {
    for number in 0..12 {
      starts.push(MonthStart { date, number })
      date = match listed.lengths[starts.size % 5] {
        :short(days) => shifted(date, days)
        :usual(days) => shifted(date, days)
      }
    }
  }

  starts + [MonthStart { date, number: 0 }]
}

pub fn DrawnCalendar.rules(self) -> Rules {
  layout: Layout = match @plan.months {
    :monthly(rule) => :monthly(rule)
    :weekly(rule) => :weekly(rule)
    :listed(_) => :listed(@month_starts.map(start => start.date))
  }

  weekdays = Weekday.all.filter(weekday => not @plan.days_off.has(weekday))
  Rules {
    layout,
    week_start: @plan.week_start,
    working_days: WorkingDays { weekdays, holidays: @holidays, extra_days: @extra_days },
    occasions: @occasions,
  }
}

pub fn DrawnCalendar.build(self) -> Calendar { Calendar.new(@rules()) }

pub fn DrawnCalendar.covers(self, date: Date) -> Bool {
  @month_starts[0].date <= date < @month_starts[@month_starts.size - 1].date
}

pub fn DrawnCalendar.is_last_day(self, date: Date) -> Bool {
  next = shifted(date, 1)
  if @plan.months is :monthly(_) { next.day == 1 } else { @begins_month.has(next) }
}
