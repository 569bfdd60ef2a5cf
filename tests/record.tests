import so_far { Rules, Tracker, WorkingDays }
import ./helpers { against, filled, month_through, naming, on, restored, shifted }

fn mid_april(take rules: Rules = Rules {}) -> Tracker {
  filled("2027-03-01", "2027-04-15", _ => 100, rules)
}

test "recording a day's first amount moves today to it" {
  var sales = mid_april()
  sales.record(on("2027-04-16"), 70)
  sales.record(on("2027-04-16"), 30)
  expect sales.today() == on("2027-04-16")
  expect month_through(sales, "2027-04-16").total() == 1600
  expect against(month_through(sales, "2027-04-16"), :by_date) == (1600, 1600)
  expect month_through(sales, "2027-04-16").project(:by_date)?.total == 3000
}

test "days that recording skips count as 0, and can be given amounts later" {
  var sales = mid_april()
  sales.record(on("2027-04-19"), 300)
  expect against(month_through(sales, "2027-04-19"), :by_date) == (1800, 1900)

  sales.record(on("2027-04-17"), -50)
  expect sales.today() == on("2027-04-19")
  expect sales.total_between(on("2027-04-16"), on("2027-04-18")) == -50
  expect month_through(sales, "2027-04-19").total() == 1750
}

test "recording can begin a new month, on a day off" {
  var sales = mid_april()
  sales.record(on("2027-05-01"), 250)
  expect sales.today() == on("2027-05-01")
  expect month_through(sales, "2027-05-01").total() == 250
  expect month_through(sales, "2027-04-30").total() == 1500
}

test "recording 0 or a refund moves today" {
  var sales = mid_april()
  sales.record(on("2027-04-16"), 0)
  expect sales.today() == on("2027-04-16")
  expect against(month_through(sales, "2027-04-16"), :by_date) == (1500, 1600)

  sales.record(on("2027-04-17"), -20)
  expect sales.today() == on("2027-04-17")
  expect month_through(sales, "2027-04-17").total() == 1480
}

test "recording on a holiday or an occasion moves today" {
  date = on("2027-04-16")
  holiday = Rules { working_days: WorkingDays { holidays: Set.of([date]) } }
  var sales = mid_april(each(holiday, naming([("2027-04-16", "Sale")])))
  sales.record(date, 70)
  expect (sales.today(), sales.total_between(date, date)) == (date, 70)
}

test "recording 365 days ahead is refused, and 364 is accepted" {
  var sales = mid_april()
  expect sales.record(on("2028-04-14"), 5) fails :too_far_ahead
  expect sales == mid_april()

  sales.record(on("2028-04-13"), 5)
  expect sales.today() == on("2028-04-13")
  expect sales.total_between(on("2027-03-01"), on("2028-04-13")) == 4605
}

test "recording is refused after the calendar's end, or before the records" {
  starts = List.filled_by(13, i => on("2027-01-01").plus_months(i) else panic("that date exists"))
  rules = Rules { layout: :listed(starts) }
  var sales = mid_april(rules)
  expect sales.record(on(each("2028-01-01", "2029-01-01")), 5) fails :outside_calendar
  expect sales.record(on(each("2027-02-28", "2026-12-31")), 5) fails :before_records
  expect sales == mid_april(rules)

  sales.record(on("2027-12-31"), 5)
  expect sales.today() == on("2027-12-31")
}

test "plain adding is refused after today, until recording has reached that day" {
  var sales = mid_april()
  date = on("2027-04-16")
  expect sales.add(date, 70) fails :after_today
  sales.record(date, 70)
  sales.add(date, 30)
  expect sales.total_between(date, date) == 100
}

test "a report on a day that recording hasn't reached needs an advance" {
  var sales = mid_april()
  sales.record(on("2027-04-16"), 70)
  expect sales.before(:month, on("2027-04-17")) fails :after_today
  sales.advance_to(on("2027-04-17"))
  expect sales.before(:month, on("2027-04-17")).total() == 1570
}

test "recording an amount that's too large doesn't move today" {
  var sales = mid_april()
  (room, sign) = (Int.max_value() - 4600, each(1, -1))
  expect sales.record(on("2027-04-16"), sign * (room + 1)) fails :too_large
  expect sales.record(on("2027-04-16"), Int.min_value()) fails :too_large
  expect sales.record(on("2028-04-14"), Int.min_value()) fails :too_far_ahead
  expect sales == mid_april()

  sales.record(on("2027-04-16"), sign * room)
  expect month_through(sales, "2027-04-16").total() == 1500 + sign * room
}

test "recording a late amount with a mistyped year loses no history" {
  right = filled("2023-01-01", "2027-04-15", date => date.day)
  var wrong = copy right
  wrong.record(on("2028-03-10"), 5)
  expect wrong.advance_to(on("2027-04-16")) fails :before_today
  expect wrong.through(:year, right.today()) == right.through(:year, right.today())

  // A new tracker undoes the mistake.
  expect restored(wrong.daily_totals().filter(((date, _)) => date <= right.today())) == right
}

type DaysOpen = Int where 0 <= it <= 1000
type DaysAhead = Int where 1 <= it <= 364

test "recording is advancing and adding" (days_open: DaysOpen, days_ahead: DaysAhead, amount: i32) {
  today = shifted(on("2026-12-20"), days_open)
  var recorded = filled("2022-01-01", "{today}", _ => 1), advanced = copy recorded
  date = shifted(today, days_ahead)
  recorded.record(date, amount)
  advanced.advance_to(date)
  advanced.add(date, amount)
  expect recorded.first_day() == on("2022-01-01")
  expect recorded == advanced
}
