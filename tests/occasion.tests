import so_far { Alignment, Calendar, Days, Kind, Method, Progress, Rules, Tracker }
import time { Date }
import ./helpers { against, filled, last_working_days, naming, on }

test "a calendar gives a date's name, which can be any text" {
  name = each("Sale", "", " Fête ")
  calendar = Calendar.new(naming([("2027-03-01", name), ("2027-03-08", name)]))
  expect calendar.name_of(on(each("2027-03-01", "2027-03-08"))) == name
  expect calendar.name_of(on("2027-03-02")) is none
}

test "a date outside the calendar can have a name" {
  date = each("0000-01-01", "9999-12-31")
  calendar = Calendar.new(naming([(date, "Far off")]))
  expect not calendar.covers(on(date)) and calendar.name_of(on(date)) == "Far off"
}

test "a name changes no working status, period, total, shape or pace" {
  rules = naming([("2027-03-06", "Sale"), ("2027-03-09", "Sale"), ("2027-03-12", "Sale")])
  (kind, over, today) = (each(Kind.all), each(Days.all), "2027-03-10")
  plain = filled("2026-01-01", today, date => date.day).through(kind, on(today))
  named = filled("2026-01-01", today, date => date.day, rules).through(kind, on(today))
  expect named.current.period == plain.current.period
  expect named.current.running_totals == plain.current.running_totals
  expect named.current.working_days_elapsed() == plain.current.working_days_elapsed()
  expect named.earlier.map(shape => shape.running_totals)
    == plain.earlier.map(shape => shape.running_totals)
  expect named.pace(100_000, over) == plain.pace(100_000, over)
}

// Records up to 30 June 2027. Each occasion has its date, its name and its amount.
fn with_occasions(
  occasions: [(Str, Str, Int)],
  otherwise: fn(Date) -> Int,
  since: Str = "2026-01-01",
  history: Int = 3,
) -> Tracker {
  rules = naming(occasions.map(((date, name, _)) => (date, name)))
  amounts = Map.of(occasions, ((date, _, amount)) => (on(date), amount))
  filled(since, "2027-06-30", date => amounts.get(date) else otherwise(date), rules, history)
}

fn spring_holidays() -> Tracker {
  with_occasions(
    [("2026-05-25", "Spring holiday", 20), ("2027-05-31", "Spring holiday", 20)],
    date => if date.weekday() == 6 { 300 } else { 100 },
  )
}

fn fairs() -> Tracker {
  with_occasions([("2026-03-20", "Fair", 900), ("2027-03-05", "Fair", 1200)], _ => 100)
}

fn big_order() -> Tracker {
  with_occasions(
    [("2027-03-03", "Big order", 9100)],
    date => if date.year == 2027 and date.month == 3 { 120 } else { 100 },
  )
}

// Each month's last working day is a "Close".
fn closes() -> Tracker {
  calendar = Calendar.new()
  dates = last_working_days("2026-01-01", "2027-06-30").map(date => "{date}")
  with_occasions(
    dates.map(date => (date[..], "Close", if date == "2027-02-26" { 7000 } else { 6000 })),
    date => if calendar.is_working_day(date) { 1000 } else { 0 },
  )
}

fn monday_sales(history: Int = 3) -> Tracker {
  with_occasions(
    [("2027-03-01", "Sale", 400), ("2027-03-08", "Sale", 500)],
    _ => 100,
    history: history,
  )
}

fn refit() -> Tracker {
  february = on("2027-02-01").through(on("2027-02-28")).map(date => "{date}")
  with_occasions(february.map(date => (date[..], "Refit", 0)), _ => 100)
}

test "a holiday isn't compared with an ordinary day" {
  week = spring_holidays().through(:week, on("2027-06-01"))
  found = week.compare(:by_weekday)[0]
  expect (week.total(), found.current.total, found.earlier.total) == (120, 100, 100)
  expect found.current.days == [on("2027-06-01")] and found.earlier.days == [on("2027-05-25")]
}

test "a fair that moves meets last year's" {
  early = fairs().through(:month, on("2027-03-10"), :previous_years)
  expect against(early, :by_date) == (2100, 1800)
  expect early.compare(:by_date)[0].earlier.days
    == [1, 2, 3, 4, 6, 7, 8, 9, 10, 20].map(day => on("2026-03-01").with_day(day))

  found = fairs().through(:month, on("2027-03-25"), :previous_years).compare(:by_date)[0]
  expect (found.current.total, found.earlier.total) == (3500, 3200)
  expect (found.current.days.size, found.earlier.days.size) == (24, 24)
}

test "a new calendar renames past days, and only identical names match" {
  var sales = fairs()
  date = on("2027-03-10")
  name = each("fair", "Fair ", "")
  sales.set_calendar(Calendar.new(naming([("2026-03-20", "Fair"), ("2027-03-05", name)])))
  expect against(sales.through(:month, date, :previous_years), :by_date) == (900, 900)
  sales.set_calendar(Calendar.new())
  expect against(sales.through(:month, date, :previous_years), :by_date) == (2100, 1000)
}

test "names that encode an accent differently don't match" {
  (in_april, total) = each(("F\u{EA}te", 1500), ("Fe\u{302}te", 1400))
  rules = naming([("2027-03-20", "F\u{EA}te"), ("2027-04-10", in_april)])
  sales = filled("2027-01-01", "2027-04-15", _ => 100, rules)
  expect against(sales.through(:month, sales.today()), :by_date) == (total, total)
}

test "a pair is dropped whichever of its days is an occasion" {
  expect against(big_order().through(:month, on("2027-03-10")), :by_date) == (1080, 900)
  expect against(big_order().through(:month, on("2027-04-10")), :by_date) == (900, 1080)
}

test "a month's close meets the last one, however many working days came before" {
  expect against(closes().through(:month, on("2027-03-30")), :by_working_days) == (19_000, 19_000)
  expect against(closes().through(:month, on("2027-03-31")), :by_working_days) == (25_000, 26_000)
}

test "a pair of occasions is enough for a comparison" {
  expect against(monday_sales().through(:week, on("2027-03-08")), each(Alignment.all)) == (500, 400)
}

test "the nth day with a name meets the nth, even on a day off" {
  sales = with_occasions(
    [
      ("2027-02-20", "Sale", 1),
      ("2027-02-23", "Sale", 2),
      ("2027-03-02", "Sale", 10),
      ("2027-03-07", "Sale", 20),
      ("2027-03-09", "Sale", 40),
    ],
    _ => 0,
  )

  alignment = each(Alignment.all)
  expect against(sales.through(:month, on("2027-03-06")), alignment) == (10, 1)
  expect against(sales.through(:month, on("2027-03-10")), alignment) == (30, 3)
}

test "an earlier period with no pair gives no comparison" {
  found = refit().through(:month, on("2027-03-10")).compare(:by_date)
  expect found.map(one => one.earlier.period.first) == [on("2027-01-01"), on("2026-12-01")]
}

fn listed(progress: Progress) -> List<Text> {
  found = progress.project(each(Alignment.all)) else panic("there's no projection")
  found.occasions_left.map(left => if left.expected_from is some(source) {
    "{left.date} {left.name}: {source.amount} on {source.date}"
  } else {
    "{left.date} {left.name}: none"
  })
}

fn march_sales(since: Str) -> Tracker {
  with_occasions([("2027-03-03", "Sale", 500), ("2027-03-20", "Sale", 500)], _ => 100, since)
}

fn big_order_and_launch() -> Tracker {
  var sales = big_order()
  sales.set_calendar(Calendar.new(naming([("2027-03-03", "Big order"), ("2027-03-20", "Launch")])))
  sales
}

test "an occasion can be expected from a period that isn't compared, or from its own" {
  expect listed(spring_holidays().through(:month, on("2027-05-15")))
    == ["2027-05-31 Spring holiday: 20 on 2026-05-25"]
  expect listed(march_sales("2027-02-01").through(:month, on("2027-03-10")))
    == ["2027-03-20 Sale: 500 on 2027-03-03"]
}

test "an occasion is expected from the latest with its name, before the days left" {
  expect listed(closes().before(:quarter, on("2027-02-26")))
    == ["2027-02-26 Close: 6000 on 2027-01-29", "2027-03-31 Close: 6000 on 2027-01-29"]
  expect listed(closes().through(:quarter, on("2027-02-26")))
    == ["2027-03-31 Close: 7000 on 2027-02-26"]
}

test "a new name has nothing to be expected from" {
  expect listed(big_order_and_launch().through(:month, on("2027-03-10")))
    == ["2027-03-20 Launch: none"]
}

test "an occasion is expected from any day that's kept, however old, and from no other" {
  rules = naming([("2022-01-01", "Jubilee"), ("2027-03-20", "Jubilee")])
  var sales = filled("2022-01-01", "2027-03-10", _ => 0, rules)
  expect listed(sales.through(:month, sales.today())) == ["2027-03-20 Jubilee: 0 on 2022-01-01"]
  sales.advance_to(on("2027-03-11"))
  expect listed(sales.through(:month, sales.today())) == ["2027-03-20 Jubilee: 0 on 2022-01-01"]

  younger = filled("2022-01-02", "2027-03-11", _ => 0, rules)
  expect listed(younger.through(:month, younger.today())) == ["2027-03-20 Jubilee: none"]
}

fn finish(progress: Progress, alignment: Alignment) -> (Int, Method)? {
  progress.project(alignment).map(found => (found.total, found.method))
}

test "a holiday doesn't lower what's expected of the other days" {
  expect finish(spring_holidays().through(:week, on("2027-06-01")), :by_weekday) == (820, :scaled)
  expect finish(spring_holidays().through(:month, on("2027-05-15")), :by_weekday) == (4020, :scaled)
}

test "a big order is counted once, and isn't expected of the next month" {
  expect finish(big_order().through(:month, on("2027-03-10")), :by_date) == (12_700, :scaled)
  expect finish(big_order().through(:month, on("2027-04-10")), :by_date) == (3000, :scaled)
}

test "an occasion with nothing to be expected from is projected as an ordinary day" {
  expect finish(big_order_and_launch().through(:month, on("2027-03-10")), :by_date)
    == (12_700, :scaled)
}

test "each occasion that's left repeats its last amount" {
  date = on("2027-02-26")
  expect finish(closes().before(:quarter, date), :by_working_days) == (79_000, :scaled)
  expect finish(closes().through(:quarter, date), :by_working_days) == (81_000, :scaled)
}

test "a pair of occasions isn't enough to scale by" {
  week = monday_sales().through(:week, on("2027-03-08"))
  expect finish(week, each(Alignment.by_date, :by_weekday)) == (1100, :unscaled)
}

test "nor is an ordinary day whose pair was dropped" {
  sales = with_occasions(
    [("2027-03-01", "Sale", 400)],
    date => if date == on("2027-03-08") { 200 } else { 100 },
    history: 1,
  )

  expect finish(sales.through(:week, on("2027-03-08")), :by_date) == (800, :unscaled)
}

test "by weekday, an earlier week with an occasion can be passed over" {
  week = monday_sales(history: 1).through(:week, on("2027-03-16"))
  expect finish(week, :by_weekday) is none
  expect finish(week, :by_date) == (700, :scaled)
}

test "by date, an earlier month whose last day is an occasion is passed over" {
  rules = naming([("2027-03-31", "Stocktaking")])
  april = filled("2027-01-01", "2027-04-15", _ => 100, rules, history: 1)
    .through(:month, on("2027-04-15"))
  expect against(april, :by_date) == (1500, 1500)
  expect finish(april, :by_date) is none
  expect finish(april, :by_weekday) == (3000, :scaled)
}

test "an earlier occasion is no substitute for a complete earlier period" {
  date = on("2027-03-10")
  expect finish(march_sales("2027-03-01").through(:month, date), each(Alignment.all)) is none
  expect finish(march_sales("2027-02-01").through(:month, date), :by_date) == (3900, :scaled)
}

test "an earlier period with no ordinary day is passed over" {
  expect finish(refit().before(:month, on("2027-03-01")), :by_date) == (3100, :unscaled)
}

test "repeated amounts are refused only if the whole projection is too large" {
  // The three orders come to 2 more than an Int holds, and 28 ordinary days are left.
  order = Int.max_value() / 3 + 1
  orders = [("2027-03-01", "Order", order), ("2027-03-20", "Order", 0), ("2027-03-21", "Order", 0)]
  date = on("2027-03-01")
  expect finish(with_occasions(orders, _ => 0).through(:month, date), :by_date) fails :too_large
  expect finish(with_occasions(orders, _ => -1).through(:month, date), :by_date)
    == (Int.max_value() - 26, :unscaled)
}

test "a report is the same whatever its days left and later days brought" {
  var sales = closes()
  (kind, date) = (each(Kind.all), on("2027-02-26"))
  report = sales.before(kind, date)
  for later in date.through(sales.today()) { sales.add(later, 12_345) }
  expect sales.before(kind, date) == report
}

test "a bigger close adds just itself and its repeats to a projection" {
  var sales = closes()
  (date, alignment) = (on("2027-02-10"), each(Alignment.all))
  (total, method) = finish(sales.through(:quarter, date), alignment) else panic("no projection")
  sales.add(on("2026-10-30"), 50_000)
  sales.add(on("2027-01-29"), 1000)
  expect finish(sales.through(:quarter, date), alignment) == (total + 3 * 1000, method)
}
