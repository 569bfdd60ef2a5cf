import so_far { Alignment, Comparison, Kind, Monthly, Part, Progress, Rules, Weekly, WorkingDays }
import ./helpers { against, filled, month_end_billing, on, shifted }

// Compares the period through this date with the one before. Each day's amount is its day of the
// month.
fn latest(
  kind: Kind,
  date: Str,
  alignment: Alignment,
  take rules: Rules = Rules {},
) -> Comparison? {
  sales = filled("{on(date).year - 3}-01-01", date, day => day.day, rules)
  sales.through(kind, on(date)).compare(alignment).first().map(found => found)
}

fn ends(part: Part) -> Text { "{part.days[0]}..{part.days[part.days.size - 1]}" }

fn spans(kind: Kind, date: Str, alignment: Alignment, take rules: Rules = Rules {}) -> Text {
  found = latest(kind, date, alignment, rules) else return "none"
  "{ends(found.current)} with {ends(found.earlier)}"
}

fn same_dates(kind: Kind, date: Str) -> Text { spans(kind, date, :by_date) }

test same_dates {
  :week, "2027-03-17"    => "2027-03-15..2027-03-17 with 2027-03-08..2027-03-10"
  :week, "2027-03-31"    => "2027-03-29..2027-03-31 with 2027-03-22..2027-03-24"
  :month, "2027-03-15"   => "2027-03-01..2027-03-15 with 2027-02-01..2027-02-15"
  :month, "2027-03-30"   => "2027-03-01..2027-03-27 with 2027-02-01..2027-02-27"
  :month, "2027-02-28"   => "2027-02-01..2027-02-28 with 2027-01-01..2027-01-31"
  :quarter, "2027-05-15" => "2027-04-01..2027-05-15 with 2027-01-01..2027-02-15"
  :year, "2028-02-29"    => "2028-01-01..2028-02-29 with 2027-01-01..2027-02-28"
  :year, "2028-03-01"    => "2028-01-01..2028-03-01 with 2027-01-01..2027-03-01"
}

// Both sides' totals by date, with 100 on every day.
fn steady_totals(kind: Kind, date: Str) -> (Int, Int) {
  against(filled("2027-01-01", date, _ => 100).through(kind, on(date)), :by_date)
}

test "by date, a day with no partner is left out on either side" {
  expect steady_totals(:quarter, each("2027-05-28", "2027-05-30")) == (5700, 5700)
  expect steady_totals(:quarter, "2027-05-31") == (5800, 5800)
  expect steady_totals(:quarter, "2027-06-01") == (5900, 5900)
  expect steady_totals(:year, "2028-02-29") == (5900, 5900)
  expect steady_totals(:year, "2028-03-01") == (6000, 6000)
  expect steady_totals(:year, "2029-03-01") == (6000, 6000)
}

test "months that begin on the 26th still line up by date" {
  rules = Rules { layout: :monthly(Monthly { start_day: 26 }) }
  expect spans(:month, "2027-03-10", :by_date, rules)
    == "2027-02-26..2027-03-10 with 2027-01-26..2027-02-10"
  expect spans(:month, "2027-03-30", :by_date, rules)
    == "2027-03-26..2027-03-27 with 2027-02-26..2027-02-27"
}

test "long listed months line up by how far into them a day is" {
  rules = Rules { layout: :listed(List.filled_by(37, i => shifted(on("2024-01-01"), 45 * i))) }
  expect spans(:month, "2027-01-27", :by_date, rules)
    == "2026-12-16..2027-01-27 with 2026-11-01..2026-12-13"
}

test "a 53rd week has no partners, except for its last day by date" {
  rules = Rules { layout: :weekly(Weekly { pattern: :four_four_five }) }
  expect spans(:year, "2027-01-01", :by_weekday, rules)
    == "2025-12-29..2026-12-27 with 2024-12-30..2025-12-28"
  expect spans(:year, "2027-01-01", :by_date, rules)
    == "2025-12-29..2026-12-26 with 2024-12-30..2025-12-27"
  expect spans(:year, "2027-01-03", :by_date, rules)
    == "2025-12-29..2027-01-03 with 2024-12-30..2025-12-28"
}

fn days_of_month(part: Part) -> List<Int> { part.days.map(date => Int(date.day)) }

// May 2027 begins on a Saturday, and April on a Thursday.
test "by weekday, a second weekend is compared with a second weekend" {
  found = latest(:month, "2027-05-09", :by_weekday) else panic("April is complete")
  expect days_of_month(found.current) == [1, 2, 3, 4, 5, 6, 7, 8, 9]
  expect days_of_month(found.earlier) == [1, 2, 3, 4, 5, 6, 7, 10, 11]
  expect (found.current.total, found.earlier.total, found.change) == (45, 49, -4)
}

test "by weekday, a fifth Saturday needs a fifth Saturday" {
  expect spans(:month, "2027-05-31", :by_weekday)
    == "2027-05-01..2027-05-28 with 2027-04-01..2027-04-28"
}

fn same_working_days(date: Str) -> Text {
  working_days = WorkingDays { holidays: Set.of([on("2027-05-03")]) }
  spans(:month, date, :by_working_days, Rules { working_days })
}

test same_working_days {
  "2027-05-03" => "none"
  "2027-05-04" => "2027-05-04..2027-05-04 with 2027-04-01..2027-04-01"
  "2027-05-09" => "2027-05-04..2027-05-07 with 2027-04-01..2027-04-06"
  "2027-03-31" => "2027-03-01..2027-03-26 with 2027-02-01..2027-02-26"
}

// The period through this date, with 100 on every day.
fn steady(kind: Kind, date: Str, take rules: Rules = Rules {}) -> Progress {
  filled("2026-01-01", date, _ => 100, rules).through(kind, on(date))
}

test "by date, a day with no partner is left out, though a later day has one" {
  month = steady(:month, "2027-04-01", Rules { layout: :monthly(Monthly { start_day: 26 }) })
  expect against(month, :by_date) == (400, 400)
  expect month.total() == 700

  quarter = steady(:quarter, "2027-06-01")
  expect against(quarter, :by_date) == (5900, 5900)
  expect quarter.total() == 6200
}

test "by date, a bill on a month's last day is only compared with another" {
  sales = filled("2026-01-01", "2027-03-31", month_end_billing)
  march = sales.through(:month, on("2027-03-30"))
  expect against(march, :by_date) == (2700, 2700)
  found = march.compare(:by_date)[0]
  expect ends(found.current) == "2027-03-01..2027-03-27"
  expect ends(found.earlier) == "2027-02-01..2027-02-27"
  expect against(sales.through(:month, on("2027-03-31")), :by_date) == (12_700, 12_700)
}

test "where months begin on the 26th, a last day is still the ordinary calendar's" {
  rules = Rules { layout: :monthly(Monthly { start_day: 26 }) }
  month = steady(:month, "2027-03-01", rules)
  expect against(month, :by_date) == (400, 400)
  march = month.compare(:by_date)[0]
  expect days_of_month(march.current) == [26, 27, 28, 1]
  expect days_of_month(march.earlier) == [26, 27, 31, 1]

  april = steady(:month, "2027-04-01", rules).compare(:by_date)[0]
  expect days_of_month(april.current) == [26, 27, 31, 1]
  expect days_of_month(april.earlier) == [26, 27, 28, 1]
}

test "by working days, a day off is never compared" {
  may = steady(:month, "2027-05-03")
  expect against(may, :by_working_days) == (100, 100)
  found = may.compare(:by_working_days)[0]
  expect found.current.days == [on("2027-05-03")] and found.earlier.days == [on("2027-04-01")]
}

test "there's nothing to compare on the first morning, or with no complete period" {
  sales = filled("2027-01-01", "2027-02-10", _ => 1)
  expect sales.before(:month, on("2027-02-01")).compare(each(Alignment.all)).is_empty()
  expect sales.through(:month, on("2027-01-31")).compare(each(Alignment.all)).is_empty()
}

fn percent(before: Int, now: Int) -> F64? {
  sales = filled("2027-01-01", "2027-02-10", date => if date.month == 1 { before } else { now })
  sales.through(:month, sales.today()).compare(:by_date)[0].percent_change()
}

test "a change is a percentage of the earlier total's size" {
  expect percent(40, 50) == 25.0
  expect percent(40, 0) == -100.0
  expect percent(-40, -30) == 25.0
  expect percent(0, 50) is none
}

test "a percentage gives back the change that it came from" (before: i32, change: i32) {
  found = percent(before, Int(before) + change) else {
    expect before == 0
    return
  }

  expect before != 0 and (found / 100.0 * F64(before).abs()).round() == F64(change)
}
