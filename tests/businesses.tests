// What simple businesses should see, on any calendar. These use none of the model's rules, so they
// would catch a wrong rule that the model shared.

import random
import so_far { Alignment, Baseline, Kind, Progress, Tracker }
import time { Date }
import ./drawn_calendars { DrawnCalendar, Offset, Plan }
import ./helpers { filled, on, shifted }

fn drawn_calendar(take plan: Plan) -> DrawnCalendar {
  DrawnCalendar.new(plan, on("2024-12-01"), on("2028-07-01"))
}

// Two years or more of records.
fn business(calendar: DrawnCalendar, later: Offset, amount_on: fn(Date) -> Int) -> Tracker {
  filled("2025-01-01", "{shifted(on("2027-01-01"), later)}", amount_on, calendar.rules())
}

// The period so far on each of the last 45 days, unless it began before the records.
fn recent_reports(tracker: Tracker, kind: Kind, baseline: Baseline) -> List<Progress> {
  var reports = List<Progress>()
  for date in shifted(tracker.today(), -44).through(tracker.today()) {
    reports.push(tracker.through(kind, date, baseline) catch :before_records { continue })
  }

  reports
}

test "if I take the same amount every day, I see no change" (
  plan: Plan,
  later: Offset,
  kind: Kind,
  baseline: Baseline,
  alignment: Alignment,
  amount: i32,
) {
  sales = business(drawn_calendar(plan), later, _ => amount)
  for progress in recent_reports(sales, kind, baseline) {
    for found in progress.compare(alignment) {
      expect found.current.days.size == found.earlier.days.size and found.change == 0
    }
  }
}

test "by date, if I bill on last days, I see no change and my projections are exact" (
  plan: Plan,
  later: Offset,
  baseline: Baseline,
  daily: i32,
  bill: i32,
) {
  // A name could pair a last day with another day.
  calendar = drawn_calendar(Plan { ..plan, naming: :unnamed })
  sales = business(calendar, later, date => if calendar.is_last_day(date) { bill } else { daily })
  for kind in [Kind.month, :quarter, :year] {
    for progress in recent_reports(sales, kind, baseline) {
      expect progress.compare(:by_date).all(found => found.change == 0)

      // A period of more than 12 days has days of both sorts, so it can be projected from.
      period = progress.current.period
      if period.last <= sales.today() and progress.earlier.any(shape => shape.days_elapsed() > 12) {
        expect progress.project(:by_date)?.total == sales.total_between(period.first, period.last)
      }
    }
  }
}

test "if each period has its own steady level, a scaled projection is exact" (
  plan: Plan,
  later: Offset,
  kind: Kind,
  baseline: Baseline,
  alignment: Alignment,
  seed: u32,
) {
  always_open = Plan { ..plan, days_off: Set() }
  drawn = DrawnCalendar { ..drawn_calendar(always_open), holidays: Set() }
  calendar = drawn.build()
  var rng = random.new(seed), level = 1
  sales = business(drawn, later, date => {
    if calendar.period_of(kind, date)?.first == date { level = 1 + rng.below(1000) }
    level
  })

  for progress in recent_reports(sales, kind, baseline) {
    if progress.project(alignment) is some(found)
        and found.method is :scaled
        and found.occasions_left.is_empty() {
      current = progress.current
      expect found.total == current.total() + current.days_left() * current.running_totals[0]
    }
  }
}

test "if each name always brings its own amount, and other days are steady, I see no change" (
  plan: Plan,
  later: Offset,
  kind: Kind,
  baseline: Baseline,
  daily: i32,
) {
  calendar = drawn_calendar(plan)
  var amounts = Map<Text, Int>(), rng = random.new(plan.seed)
  sales = business(calendar, later, date => {
    name = calendar.occasions.get(date) else return daily
    amounts.get_or_insert(name, rng.below(1_000_000))
  })

  progress = sales.through(kind, sales.today(), baseline)
  for alignment in Alignment.all {
    expect progress.compare(alignment).all(found => found.change == 0)
  }
}

// Projects the period through today, once the date's total has been changed to this one.
fn project_with(
  take sales: Tracker,
  date: Date,
  total: Int,
  kind: Kind,
  alignment: Alignment,
) -> so_far.Projection? {
  sales.add(date, total - sales.total_between(date, date))
  sales.through(kind, sales.today()).project(alignment)
}

test "what a refund takes beyond its day's takings counts just once, as does a gain among losses" (
  plan: Plan,
  later: Offset,
  kind: Kind,
  alignment: Alignment,
  is_losing: Bool,
  beyond: u32,
) {
  // A name that's repeated would repeat the refund too.
  calendar = drawn_calendar(Plan { ..plan, naming: :unnamed })
  var rng = random.new(plan.seed)
  sign = if is_losing { -1 } else { 1 }
  sales = business(calendar, later, _ => sign * rng.below(1000))
  elapsed = sales.through(kind, sales.today()).current.days_elapsed()
  date = shifted(sales.today(), -rng.below(elapsed))
  empty = project_with(sales, date, 0, kind, alignment) else return
  refunded = project_with(sales, date, -sign * beyond, kind, alignment) else panic("it had one")
  expect refunded.method == empty.method

  // A half is rounded away from 0, so it goes the other way if the projection changes sign.
  change = sign * (empty.total - refunded.total)
  expect change == beyond or (change == beyond + 1 and empty.total.sign() == -refunded.total.sign())
}

test "what an earlier refund took beyond its day's takings never raises a scaled projection" (
  plan: Plan,
  later: Offset,
  kind: Kind,
  alignment: Alignment,
  beyond: u16,
) {
  var rng = random.new(plan.seed)
  sales = business(drawn_calendar(plan), later, _ => rng.below(1000))
  last = sales.through(kind, sales.today()).earlier.first() else return
  date = shifted(last.period.first, rng.below(last.days_elapsed()))
  empty = project_with(sales, date, 0, kind, alignment) else return
  refunded = project_with(sales, date, -Int(beyond), kind, alignment) else panic("it had one")
  expect empty.method is :unscaled or refunded.method is :unscaled or refunded.total <= empty.total
}
