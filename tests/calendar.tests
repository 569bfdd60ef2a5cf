import so_far { Calendar, Kind, Layout, Monthly, Rules, Weekday }
import time { Date }
import ./helpers { on, shifted }

fn span(calendar: Calendar, kind: Kind, date: Str) -> Text {
  period = calendar.period_of(kind, on(date)) else return "none"
  "{period.first} to {period.last}"
}

test "the default calendar is the ordinary one" {
  calendar = Calendar.new()
  expect span(calendar, :week, "2027-01-01") == "2026-12-28 to 2027-01-03"
  expect span(calendar, :month, "2028-02-29") == "2028-02-01 to 2028-02-29"
  expect span(calendar, :month, "2100-02-01") == "2100-02-01 to 2100-02-28"
  expect span(calendar, :quarter, "2027-06-30") == "2027-04-01 to 2027-06-30"
  expect span(calendar, :year, "1969-12-31") == "1969-01-01 to 1969-12-31"
}

test "the UK's tax year begins on 6 April" {
  calendar = Calendar.new(Rules { layout: :monthly(Monthly { first_month: 4, start_day: 6 }) })
  expect span(calendar, :year, "2027-04-05") == "2026-04-06 to 2027-04-05"
  expect span(calendar, :year, "2027-04-06") == "2027-04-06 to 2028-04-05"
  expect span(calendar, :quarter, "2027-01-05") == "2026-10-06 to 2027-01-05"
  expect span(calendar, :month, "2027-03-01") == "2027-02-06 to 2027-03-05"
}

test "a week begins on the chosen day" (week_start: Weekday, date: Date) {
  week = Calendar.new(Rules { week_start }).period_of(:week, date) else return
  expect week.first.weekday() == Int(week_start) + 1
  expect time.days_between(week.first, week.last) == 6
}

test "the years at the ends of time aren't covered" {
  calendar = Calendar.new(Rules { week_start: :sunday })
  expect span(calendar, each(Kind.all), each("0000-12-31", "9999-01-01")) == "none"
  expect span(calendar, :week, "0001-01-01") == "0000-12-31 to 0001-01-06"
  expect span(calendar, :year, "9998-12-31") == "9998-01-01 to 9998-12-31"
}

test "periods meet with no gap or overlap" (layout: Layout, week_start: Weekday, date: Date) {
  calendar = Calendar.new(Rules { layout, week_start })
  for kind in Kind.all {
    period = calendar.period_of(kind, date) else continue
    expect period.first <= date <= period.last
    for edge in [period.first, period.last] {
      if calendar.covers(edge) { expect calendar.period_of(kind, edge) == period }
    }

    day_after = shifted(period.last, 1)
    if calendar.period_of(kind, day_after) is some(next) { expect next.first == day_after }
  }
}
