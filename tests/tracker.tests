import so_far { Calendar, Tracker }
import ./helpers { on }

fn january() -> Tracker {
  Tracker.new(Calendar.new(), on("2027-01-01"), on("2027-01-31"))
}

fn everything(tracker: Tracker) -> Int {
  tracker.total_between(tracker.first_day(), tracker.today())
}

test "amounts add up by day, in whatever order they come" {
  var sales = january()
  sales.add(on("2027-01-31"), 500)
  sales.add(on("2027-01-01"), 20)
  sales.add(on("2027-01-31"), -100)
  expect everything(sales) == 420
  expect sales.total_between(on("2027-01-31"), on("2027-01-31")) == 400
  expect sales.total_between(on("2027-01-02"), on("2027-01-30")) == 0
  expect sales.total_between(on("2027-01-31"), on("2027-01-01")) == 0
}

test "a date outside the records is refused" {
  var sales = january()
  expect sales.add(on("2026-12-31"), 1) fails :before_records
  expect sales.add(on(each("2027-02-01", "2207-01-15")), 1) fails :after_today
  expect sales == january()
  expect sales.total_between(on("2026-12-31"), on("2027-01-31")) fails :before_records
  expect sales.total_between(on("2027-01-01"), on("2027-02-01")) fails :after_today
}

test "a tracker begins no later than today, and inside its calendar" {
  expect Tracker.new(Calendar.new(), on("2027-01-02"), on("2027-01-01")) fails :after_today
  expect Tracker.new(Calendar.new(), on("0000-01-01"), on("2027-01-01")) fails :outside_calendar
  expect Tracker.new(Calendar.new(), on("2027-01-01"), on("9999-01-01")) fails :outside_calendar
}

test "totals are exact up to the largest Int, and nothing beyond it gets in" {
  var sales = january()
  expect sales.add(on("2027-01-01"), Int.min_value()) fails :too_large
  sales.add(on("2027-01-01"), Int.max_value() - 1)
  sales.add(on("2027-01-02"), 1)
  expect sales.add(on("2027-01-03"), each(1, -1)) fails :too_large
  expect everything(sales) == Int.max_value()

  // A correction makes room again.
  sales.add(on("2027-01-01"), -Int.max_value())
  sales.add(on("2027-01-03"), 7)
  expect everything(sales) == 7
}
