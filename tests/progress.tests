import so_far { Calendar, Kind, Progress, Rules, Weekly, WorkingDays }
import ./helpers { filled, on, scaled }

fn earlier_starts(progress: Progress) -> List<Text> {
  progress.earlier.map(shape => "{shape.period.first}")
}

test "an amount counts in its week, month, quarter and year" {
  sales = filled("2027-01-01", "2027-05-20", _ => 1)
  expect Kind.all.map(kind => sales.through(kind, on("2027-05-12")).total()) == [3, 12, 42, 132]
}

test "a week that crosses into a new year stays whole" {
  sales = filled("2026-12-01", "2027-01-02", _ => 1)
  expect Kind.all.map(kind => sales.through(kind, on("2027-01-02")).total()) == [6, 2, 2, 2]
}

test "a shape has the running totals of the days that are counted" {
  sales = filled("2027-02-01", "2027-02-28", date => date.day)
  week = sales.through(:week, on("2027-02-10"))
  expect week.current.running_totals == [8, 17, 27]
  expect week.earlier.map(shape => shape.running_totals) == [[1, 3, 6, 10, 15, 21, 28]]
  expect (week.current.days_left(), week.current.working_days_left()) == (4, 2)
  expect sales.before(:week, on("2027-02-10")).current.running_totals == [8, 17]
}

test "on its first morning, a period has all of its days left" {
  month = filled("2027-01-01", "2027-02-01", _ => 5).before(:month, on("2027-02-01"))
  expect (month.total(), month.current.days_elapsed(), month.current.days_left()) == (0, 0, 28)
  expect earlier_starts(month) == ["2027-01-01"]
}

test "a period that began before the records is neither reported nor used" {
  sales = filled("2027-01-02", "2027-03-10", _ => 1)
  expect sales.through(:month, on("2027-01-31")) fails :before_records
  expect sales.through(:year, on("2027-03-10")) fails :before_records
  expect sales.through(:month, on("2027-03-11")) fails :after_today
  expect earlier_starts(sales.through(:month, on("2027-03-10"))) == ["2027-02-01"]
}

test "the baseline is the last few periods, or the same one in earlier years" {
  sales = filled("2025-01-01", "2027-03-10", _ => 1)
  today = sales.today()
  expect earlier_starts(sales.through(:month, today)) == ["2027-02-01", "2027-01-01", "2026-12-01"]
  expect earlier_starts(sales.through(:month, today, :previous_years))
    == ["2026-03-01", "2025-03-01"]
  expect earlier_starts(sales.through(:week, today, :previous_years))
    == ["2026-03-09", "2025-03-10"]
}

test "after a 53-week year, week 1 meets last year's week 2, and a month meets its own" {
  rules = Rules { layout: :weekly(Weekly { pattern: :four_four_five }) }
  sales = filled("2025-12-29", "2027-01-06", _ => 100, rules)
  expect earlier_starts(sales.through(:week, sales.today(), :previous_years)) == ["2026-01-05"]
  expect earlier_starts(sales.through(:month, sales.today(), :previous_years)) == ["2025-12-29"]
}

test "a report stays as it was when its tracker changes" {
  var sales = filled("2027-01-01", "2027-04-15", _ => 100)
  report = sales.through(:month, sales.today())
  sales.add(on("2027-04-10"), 500)
  expect report.total() == 1500 and report.project(:by_date) == scaled(3000)

  newer = sales.through(:month, sales.today())
  expect newer.total() == 2000 and newer.project(:by_date) == scaled(4000)
}

test "a new calendar's holidays apply to past days too" {
  var sales = filled("2027-01-01", "2027-01-08", _ => 1)
  expect sales.through(:month, sales.today()).current.working_days_elapsed() == 6
  working_days = WorkingDays { holidays: Set.of([on("2027-01-01")]) }
  sales.set_calendar(Calendar.new(Rules { working_days }))
  month = sales.through(:month, sales.today())
  expect (month.total(), month.current.working_days_elapsed()) == (8, 5)
}

test "the shortest calendar has months of one day, and a last week that outlasts it" {
  rules = Rules { layout: :listed(on("2027-01-04").through(on("2027-01-16"))) }
  sales = filled("2027-01-04", "2027-01-15", _ => 10, rules)
  expect Kind.all.map(kind => sales.through(kind, sales.today()).total()) == [50, 10, 30, 120]
  expect earlier_starts(sales.through(:month, sales.today()))
    == ["2027-01-14", "2027-01-13", "2027-01-12"]
  expect sales.through(:month, sales.today()).compare(:by_weekday).is_empty()
  expect sales.through(:week, sales.today()).project(:by_date)?.total == 70
}
