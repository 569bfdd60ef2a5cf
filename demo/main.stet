// A morning report for a shop that's closed on Sundays. Amounts are in whole dollars.

import random
import so_far { Calendar, Kind, Progress, Rules, Tracker, WorkingDays }
import time { Date }

table target_for(kind: Kind) -> Int {
  :week    => 9_000
  :month   => 42_000
  :quarter => 120_000
  :year    => 480_000
}

fn main() {
  var holidays = Map<Date, Text>()
  holidays[Date { year: 2027, month: 1, day: 1 }] = "New Year's Day"
  holidays[Date { year: 2027, month: 5, day: 31 }] = "Memorial Day"
  working_days = WorkingDays {
    weekdays: [:monday, :tuesday, :wednesday, :thursday, :friday, :saturday],
    holidays: Set.of(holidays.keys()),
  }

  // A name doesn't make a day off, so the holidays are given as both.
  calendar = Calendar.new(Rules { working_days, occasions: holidays })
  (since, today) = (Date { year: 2025, month: 1, day: 1 }, Date { year: 2027, month: 5, day: 20 })
  var sales = Tracker.new(calendar, since, today, history: 2)

  // Made-up sales, which grow over time and are best on Saturdays.
  var rng = random.new(7)
  for age, date in since.through(today) {
    if not calendar.is_working_day(date) { continue }
    sales.add(date, 800 + age / 2 + rng.below(300) + if date.weekday() == 6 { 700 } else { 0 })
  }

  // Today's sales are still coming in, so the report stops at last night.
  for kind in Kind.all { print_report(sales.before(kind, today), target_for(kind)) }
}

fn print_report(progress: Progress, target: Int) {
  period = progress.current.period
  Console.print(
    "This {period.kind} ({period.first} to {period.last}): {progress.total().with_commas()} so far"
  )

  for comparison in progress.compare(:by_working_days) {
    earlier = comparison.earlier
    change = comparison.percent_change().map(percent => "{percent.to_fixed(1)}%") else "no ratio"
    Console.print(
      "  {comparison.current.total.with_commas()} against {earlier.total.with_commas()} from {earlier.period.first}: {change}"
    )
  }

  if progress.project(:by_working_days) is some(projection) {
    Console.print("  heading for {projection.total.with_commas()}")
    for occasion in projection.occasions_left {
      basis = occasion.expected_from.map(source => "like {source.date}") else "the first on record"
      Console.print("    with {occasion.name} on {occasion.date}, {basis}")
    }
  }

  outlook = match progress.pace(target, :working_days) {
    :reached => "is reached"
    :needs(needed) => "needs {needed.per_day.with_commas()} a day for {needed.days} working days"
    :out_of_days(shortfall) => "is {shortfall.with_commas()} away, with no working days left"
  }

  Console.print("  the target of {target.with_commas()} {outlook}")
}
