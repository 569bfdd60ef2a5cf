import so_far { WorkingDays, Calendar, Kind, Layout, Monthly, Rules, Weekday, Weekly, Pattern }
import time { Date }
import ./helpers { on, shifted }

fn span(calendar: Calendar, kind: Kind, date: Str) -> Text {
  period = calendar.period_of(kind, on(date)) else return "none"
  "{period.first} to {period.last}"
}

test "the default calendar is the ordinary one" {
  calendar = Calendar.new()
  expect span(calendar, :week, "2027-01-01") == "2026-12-28 to 2027-01-03"
  expect span(calendar, :month, "2028-02-29") == "2028-02-01 to 2028-02-29"
  expect span(calendar, :month, "2100-02-01") == "2100-02-01 to 2100-02-28"
  expect span(calendar, :quarter, "2027-06-30") == "2027-04-01 to 2027-06-30"
  expect span(calendar, :year, "1969-12-31") == "1969-01-01 to 1969-12-31"
}

test "the UK's tax year begins on 6 April" {
  calendar = Calendar.new(Rules { layout: :monthly(Monthly { first_month: 4, start_day: 6 }) })
  expect span(calendar, :year, "2027-04-05") == "2026-04-06 to 2027-04-05"
  expect span(calendar, :year, "2027-04-06") == "2027-04-06 to 2028-04-05"
  expect span(calendar, :quarter, "2027-01-05") == "2026-10-06 to 2027-01-05"
  expect span(calendar, :month, "2027-03-01") == "2027-02-06 to 2027-03-05"
}

test "a week begins on the chosen day" (week_start: Weekday, date: Date) {
  week = Calendar.new(Rules { week_start }).period_of(:week, date) else return
  expect week.first.weekday() == Int(week_start) + 1
  expect time.days_between(week.first, week.last) == 6
}

test "the years at the ends of time aren't covered" {
  calendar = Calendar.new(Rules { week_start: :sunday })
  expect span(calendar, each(Kind.all), each("0000-12-31", "9998-01-01")) == "none"
  expect span(calendar, :week, "0001-01-01") == "0000-12-31 to 0001-01-06"
  expect span(calendar, :year, "9997-12-31") == "9997-01-01 to 9997-12-31"
}

test "the last week of the latest calendar still has dates" {
  layout = Layout.monthly(Monthly { first_month: 12, start_day: 28 })
  calendar = Calendar.new(Rules { layout, week_start: each(Weekday.all) })
  expect calendar.period_of(:week, on("9998-12-27")) is not none
  expect calendar.period_of(:week, on("9999-12-27")) is none
}

test "periods meet with no gap or overlap" (layout: Layout, week_start: Weekday, date: Date) {
  calendar = Calendar.new(Rules { layout, week_start }) catch _ { return }
  for kind in Kind.all {
    period = calendar.period_of(kind, date) else continue
    expect period.first <= date <= period.last
    for edge in [period.first, period.last] {
      if calendar.covers(edge) { expect calendar.period_of(kind, edge) == period }
    }

    day_after = shifted(period.last, 1)
    expect period.has(period.first) and period.has(period.last)
    expect not period.has(shifted(period.first, -1)) and not period.has(day_after)
    if calendar.period_of(kind, day_after) is some(next) { expect next.first == day_after }
  }
}

// These dates are from the National Retail Federation's published 4-5-4 calendars.
test "a retail year has a 53rd week now and then" {
  layout = Layout.weekly(Weekly { pattern: :four_five_four, first_month: 2 })
  calendar = Calendar.new(Rules { layout, week_start: :sunday })
  expect span(calendar, :year, "2023-06-01") == "2023-01-29 to 2024-02-03"
  expect span(calendar, :year, "2024-06-01") == "2024-02-04 to 2025-02-01"
  expect span(calendar, :month, "2024-01-15") == "2023-12-31 to 2024-02-03"
  expect span(calendar, :month, "2024-03-15") == "2024-03-03 to 2024-04-06"
  expect span(calendar, :quarter, "2024-05-05") == "2024-05-05 to 2024-08-03"
}

test "a year can begin on either side of the 1st" {
  before = Weekly { pattern: :five_four_four, first_month: 10, year_start: :on_or_before }
  sundays = Calendar.new(Rules { layout: :weekly(before), week_start: :sunday })
  expect span(sundays, :year, "2023-01-01") == "2022-09-25 to 2023-09-30"

  after = Weekly { pattern: :four_four_five, year_start: :on_or_after }
  mondays = Calendar.new(Rules { layout: :weekly(after) })
  expect span(mondays, :year, "2024-06-01") == "2024-01-01 to 2025-01-05"
  expect span(mondays, :year, "2019-06-01") == "2019-01-07 to 2020-01-05"
}

test "the Monday nearest 1 January gives ISO years" (pattern: Pattern, date: Date) {
  calendar = Calendar.new(Rules { layout: :weekly(Weekly { pattern }) })
  year = calendar.period_of(:year, date) else return
  expect year.first.iso_week() == (date.iso_week().0, 1)
  expect year.last.iso_week().0 == date.iso_week().0
}

// The number of weeks in each period of this kind, in the year that begins on 4 January 2027.
fn weeks_in_each(pattern: Pattern, kind: Kind) -> List<Int> {
  calendar = Calendar.new(Rules { layout: :weekly(Weekly { pattern }) })
  days = on("2027-01-04").through(on("2028-01-02"))
  days.chunks_by(date => calendar.period_of(kind, date)).map(period => period.size / 7)
}

test weeks_in_each {
  :four_four_five, :month   => [4, 4, 5, 4, 4, 5, 4, 4, 5, 4, 4, 5]
  :four_five_four, :month   => [4, 5, 4, 4, 5, 4, 4, 5, 4, 4, 5, 4]
  :five_four_four, :month   => [5, 4, 4, 5, 4, 4, 5, 4, 4, 5, 4, 4]
  :thirteen_fours, :month   => [4, 4, 4, 4, 4, 4, 4, 4, 4, 4, 4, 4, 4]
  :four_four_five, :quarter => [13, 13, 13, 13]
  :thirteen_fours, :quarter => [12, 12, 12, 16]
}

fn every_30_days(first: Str, count: Int) -> List<Date> {
  List.filled_by(count, i => shifted(on(first), 30 * i))
}

fn listed(take starts: List<Date>) -> Calendar { Calendar.new(Rules { layout: :listed(starts) }) }

test "listed months cover just the listed years" {
  calendar = listed(every_30_days("2027-01-01", 13))
  expect span(calendar, :month, "2027-01-31") == "2027-01-31 to 2027-03-01"
  expect span(calendar, :quarter, "2027-01-31") == "2027-01-01 to 2027-03-31"
  expect span(calendar, :year, "2027-12-26") == "2027-01-01 to 2027-12-26"
  expect span(calendar, :week, "2027-01-01") == "2026-12-28 to 2027-01-03"
  expect span(calendar, each(Kind.all), each("2026-12-31", "2027-12-27")) == "none"
}

test "a list that doesn't make whole years in order is refused" {
  expect listed(every_30_days("2027-01-01", each(0, 1, 12, 14))) fails :not_whole_years
  expect listed(every_30_days("2027-01-01", 13).reversed()) fails :out_of_order
  expect listed([on("2027-01-01")] + every_30_days("2027-01-01", 12)) fails :out_of_order
  expect listed(every_30_days(each("0000-12-01", "9998-12-01"), 13)) fails :out_of_range
}

// The days of the month that are worked, from Monday 4 to Sunday 10 January 2027.
fn days_worked(take working_days: WorkingDays) -> List<Int> {
  calendar = Calendar.new(Rules { working_days })
  week = on("2027-01-04").through(on("2027-01-10"))
  week.filter(date => calendar.is_working_day(date)).map(date => Int(date.day))
}

test "working days follow the weekdays, the holidays and the extra days" {
  (wednesday, saturday) = (Set.of([on("2027-01-06")]), Set.of([on("2027-01-09")]))
  expect days_worked(WorkingDays {}) == [4, 5, 6, 7, 8]
  expect days_worked(WorkingDays { weekdays: [:sunday, :monday] }) == [4, 10]
  expect days_worked(WorkingDays { holidays: wednesday, extra_days: saturday }) == [4, 5, 7, 8, 9]
  expect days_worked(WorkingDays { holidays: saturday, extra_days: saturday }) == [4, 5, 6, 7, 8]
}
