import so_far { Calendar, Monthly, Rules, Tracker }
import time { Date }
import ./helpers { advance_in_steps, filled, on, restored, shifted }

fn january() -> Tracker {
  Tracker.new(Calendar.new(), on("2027-01-01"), on("2027-01-31"))
}

fn everything(tracker: Tracker) -> Int {
  tracker.total_between(tracker.first_day(), tracker.today())
}

fn earlier_years(tracker: Tracker, date: Str) -> List<Int> {
  tracker.through(:year, on(date)).earlier.map(shape => shape.period.first.year)
}

test "amounts add up by day, in whatever order they come" {
  var sales = january()
  sales.add(on("2027-01-31"), 500)
  sales.add(on("2027-01-01"), 20)
  sales.add(on("2027-01-31"), -100)
  expect everything(sales) == 420
  expect sales.total_between(on("2027-01-31"), on("2027-01-31")) == 400
  expect sales.total_between(on("2027-01-02"), on("2027-01-30")) == 0
}

test "a total between swapped dates is refused, unless one of them is outside the records" {
  sales = filled("2027-01-01", "2027-04-15", _ => 100)
  today = sales.today()
  expect sales.total_between(today, on(each("2027-04-01", "2027-04-14"))) fails :out_of_order
  expect sales.total_between(today, today) == 100
  expect sales.total_between(on("2027-04-16"), on("2027-04-01")) fails :after_today
  expect sales.total_between(today, on("2026-12-31")) fails :before_records
}

test "a date outside the records is refused" {
  var sales = january()
  expect sales.add(on("2026-12-31"), 1) fails :before_records
  expect sales.add(on(each("2027-02-01", "2207-01-15")), 1) fails :after_today
  expect sales == january()
  expect sales.total_between(on("2026-12-31"), on("2027-01-31")) fails :before_records
  expect sales.total_between(on("2027-01-01"), on("2027-02-01")) fails :after_today
}

test "a tracker begins no later than today, and inside its calendar" {
  expect Tracker.new(Calendar.new(), on("2027-01-02"), on("2027-01-01")) fails :after_today
  expect Tracker.new(Calendar.new(), on("0000-01-01"), on("2027-01-01")) fails :outside_calendar
  expect Tracker.new(Calendar.new(), on("2027-01-01"), on("9999-01-01")) fails :outside_calendar
}

test "totals are exact up to the largest Int, and nothing beyond it gets in" {
  var sales = january()
  expect sales.add(on("2027-01-01"), Int.min_value()) fails :too_large
  sales.add(on("2027-01-01"), Int.max_value() - 1)
  sales.add(on("2027-01-02"), 1)
  expect sales.add(on("2027-01-03"), each(1, -1)) fails :too_large
  expect everything(sales) == Int.max_value()

  // A correction makes room again.
  sales.add(on("2027-01-01"), -Int.max_value())
  sales.add(on("2027-01-03"), 7)
  expect everything(sales) == 7
}

test "years that are older than the history are kept, and still take amounts" {
  var sales = Tracker.new(Calendar.new(), on("2024-06-01"), on("2025-01-01"), history: 1)
  sales.add(on("2024-12-31"), 1)
  sales.add(on("2025-01-01"), 10)
  advance_in_steps(edit sales, on("2026-12-31"))
  sales.add(on("2026-12-31"), 100)
  expect (sales.first_day(), everything(sales)) == (on("2024-06-01"), 111)

  sales.advance_to(on("2027-01-01"))
  expect (sales.first_day(), everything(sales)) == (on("2024-06-01"), 111)
  sales.add(on("2024-12-31"), 1)
  expect everything(sales) == 112
}

test "amounts use up the room, however old they are" {
  var sales = january()
  sales.add(on("2027-01-05"), Int.max_value())
  advance_in_steps(edit sales, on("9000-05-05"))
  expect sales.add(on("9000-05-05"), 1) fails :too_large
  expect (sales.first_day(), everything(sales)) == (on("2027-01-01"), Int.max_value())
}

test "the longest history uses every complete earlier period" {
  var sales = Tracker.new(Calendar.new(), on("0001-01-01"), on("0001-01-01"), Int.max_value())
  (today, years) = each(("0001-01-02", 0), ("0030-01-01", 29))
  advance_in_steps(edit sales, on(today))
  expect earlier_years(sales, today) == List.filled_by(years, i => years - i)
}

test "today can stand still, but can't go back or leave the calendar" {
  var sales = january()
  sales.advance_to(on("2027-01-31"))
  expect sales.advance_to(on("2027-01-30")) fails :before_today
  expect sales.advance_to(on("9999-01-01")) fails :outside_calendar
  expect sales == january()
}

test "advancing by 365 days or more is refused, and changes nothing" {
  var sales = filled("2026-01-01", "2027-01-08", date => date.day)
  saved = sales.daily_totals()
  expect sales.advance_to(on(each("2072-01-09", "2028-01-08"))) fails :too_far_ahead
  expect sales.advance_to(on("9999-01-01")) fails :outside_calendar
  expect sales.today() == on("2027-01-08") and sales.daily_totals() == saved

  sales.advance_to(on("2028-01-07"))
  expect sales.today() == on("2028-01-07")
}

test "a mistyped year after a restart loses no history" {
  today = on("2072-04-16")
  var sales = Tracker.new(Calendar.new(), on("2023-01-01"), today)
  for date in on("2023-01-01").through(on("2027-04-15")) { sales.add(date, 100) }
  sales.record(on("2027-04-16"), 70)
  sales.advance_to(today)
  expect sales.first_day() == on("2023-01-01")
  expect sales.daily_totals().sum(((_, total)) => total) == 156_670
}

test "a mistyped year loses no history when the feed is ahead of the clock" {
  var sales = filled("2022-01-01", "2026-04-15", _ => 100)
  sales.record(on("2026-04-16"), 70)
  sales.advance_to(on("2027-04-15"))
  expect (sales.first_day(), everything(sales)) == (on("2022-01-01"), 156_670)
  expect earlier_years(sales, "2025-12-31") == [2024, 2023, 2022]
  expect sales.advance_to(on("2072-04-15")) fails :too_far_ahead
}

test "trying another calendar loses no history, and a report still uses just `history` years" {
  var sales = filled("2020-01-01", "2027-04-15", _ => 100)
  layout = so_far.Layout.monthly(Monthly { first_month: 4, start_day: 6 })
  sales.set_calendar(Calendar.new(Rules { layout }))
  sales.advance_to(on("2027-04-16"))
  sales.set_calendar(Calendar.new())
  expect sales.total_between(on("2020-01-01"), on("2020-12-31")) == 36_600
  expect earlier_years(sales, "2027-04-15") == [2026, 2025, 2024]
}

type DaysOpen = Int where 0 <= it <= 2500
type DaysIdle = Int where 0 <= it <= 364
type YearsOut = Int where -2000 <= it <= 7900

test "whatever year I type, advancing either is refused or only adds empty days" (
  days_open: DaysOpen,
  days_idle: DaysIdle,
  years_out: YearsOut,
) {
  today = shifted(on("2026-01-01"), days_open)
  var sales = filled("2026-01-01", "{today}", _ => 1)
  saved = sales.daily_totals()
  typed = shifted(today, days_idle).plus_months(12 * years_out) else panic("a Date has that year")
  sales.advance_to(typed) catch _ {
    expect not (today <= typed <= shifted(today, 364)) and sales.daily_totals() == saved
    return
  }

  expect sales.daily_totals() == saved + today.through(typed)[1..].map(date => (date, 0))
}

test "a new calendar has to cover the days that are kept" {
  var sales = january()
  first = on(each("2027-01-02", "2026-02-05"))
  layout = so_far.Layout.listed(List.filled_by(13, i => shifted(first, 30 * i)))
  expect sales.set_calendar(Calendar.new(Rules { layout })) fails :outside_calendar
  expect sales == january()
}

test "the daily totals restore a tracker" {
  var sales = january()
  sales.add(on("2027-01-05"), 40)
  sales.add(on("2027-01-31"), -2)
  expect restored(sales.daily_totals()) == sales
}

test "restoring from a later day sheds the years before it" {
  sales = filled("2020-01-01", "2027-04-15", date => date.day)
  recent = restored(sales.daily_totals().filter(((date, _)) => date.year >= 2024))
  expect recent.total_between(on("2023-12-31"), sales.today()) fails :before_records
  expect recent.through(:year, sales.today()) == sales.through(:year, sales.today())
}
