import so_far { Alignment, Calendar, Kind, Projection, Rules, Weekday, Weekly, WorkingDays }
import time { Date }
import ./helpers { against, filled, month_end_billing, on, scaled, shifted, unscaled }

// Projects April 2027 by date, from March alone.
fn april(today: Str, in_march: fn(Int) -> Int, each_april_day: Int) -> Projection? {
  sales = filled("2027-03-01", today, date => if date.month == 3 {
    in_march(date.day)
  } else {
    each_april_day
  })

  sales.through(:month, sales.today()).project(:by_date)
}

test "there's no projection without a complete earlier period" {
  sales = filled("2027-01-02", "2027-02-28", _ => 10)
  expect sales.through(:month, on(each("2027-02-14", "2027-02-28"))).project(each(Alignment.all))
    is none
}

test "empty months count as complete, unless the records begin after them" {
  (since, finish) = each(("2027-01-01", 1133), ("2027-03-01", 3000))
  sales = filled(since, "2027-04-02", date => if date.month < 3 { 0 } else { 100 })
  expect sales.through(:month, sales.today()).project(:by_date) == unscaled(finish)
}

test "twice the usual so far projects twice the usual finish" {
  expect april("2027-04-15", _ => 100, 200) == scaled(6000)
}

test "a period that usually ends strongly is expected to again" {
  expect april("2027-04-15", day => if day <= 15 { 100 } else { 300 }, 110) == scaled(6600)
}

test "nothing is scaled until a tenth of the usual total is in" {
  expect april("2027-04-01", _ => 100, 0) == unscaled(2900)
  expect april("2027-04-02", _ => 100, 500) == unscaled(3800)
  expect april("2027-04-03", _ => 100, 500) == scaled(15_000)
  expect april("2027-04-15", day => if day == 31 { 1600 } else { 0 }, 2) == unscaled(1630)
}

test "losses scale as gains do, but a usual gain with a usual loss to follow doesn't" {
  expect april("2027-04-15", _ => -100, -200) == scaled(-6000)
  expect april("2027-04-15", day => if day <= 15 { 100 } else { -10 }, 200) == unscaled(2850)
}

test "a period with only losses, where gains are usual, is expected to gain nothing" {
  expect april("2027-04-15", _ => 100, -10) == scaled(-150)
}

test "a projection that's too large for an Int is refused" {
  expect april("2027-04-15", _ => 1, Int.max_value() / 16) fails :too_large
}

test "a projection is rounded once, with a half going away from 0" {
  // 15 to 30 March bring 8 or 7 in all, so 15 to 29 April bring 7.5 or 6.5625.
  sign = each(1, -1)
  expect april("2027-04-14", day => if day == 30 { 8 * sign } else { 0 }, 0) == unscaled(8 * sign)
  expect april("2027-04-14", day => if day == 30 { 7 * sign } else { 0 }, 0) == unscaled(7 * sign)

  // 28 less 7.5 is 20.5. Rounding the 7.5 first would give 20.
  expect april("2027-04-14", day => if day == 30 { -8 * sign } else { 0 }, 2 * sign)
    == unscaled(21 * sign)
}

test "a finished period projects its own total" {
  expect april("2027-04-30", day => day * day, 7) == scaled(210)
}

test "by date, a bill on a month's last day is expected on this month's" {
  sales = filled("2026-01-01", "2027-04-29", month_end_billing)
  expect sales.through(:month, on("2027-04-29")).project(:by_date) == scaled(12_900)
  expect sales.through(:month, on("2027-03-30")).project(:by_date) == scaled(13_000)
}

test "a large bill late in the month can put a projection far out" {
  sales = filled("2026-01-01", "2027-03-26", date => if date.day == 27 { 10_000 } else { 100 })
  march = sales.through(:month, sales.today())
  expect against(march, :by_date) == (2600, 2600)
  expect march.project(:by_date) == scaled(22_900)
}

// What a steady business takes in a day, where the alignment explains all of the variation.
fn steady(date: Date, alignment: Alignment, working_days: WorkingDays) -> Int {
  match alignment {
    :by_date => 100
    :by_weekday => 10 * date.weekday() * date.weekday()
    :by_working_days => if working_days.has(date) { 100 } else { 7 }
  }
}

test "a steady business is projected exactly, whatever the periods' lengths" {
  (kind, alignment) = (each(Kind.week, :month, :quarter), each(Alignment.all))
  working_days = WorkingDays { holidays: Set.of([on("2027-01-01"), on("2027-03-26")]) }
  sales = filled("2026-10-01", "2027-04-30", date => steady(date, alignment, working_days), Rules {
    working_days,
  })

  for date in on("2027-01-01").through(on("2027-03-31")) {
    progress = sales.before(kind, date)
    period = progress.current.period
    expect progress.project(alignment)?.total == sales.total_between(period.first, period.last)
  }
}

test "a business that's closed at weekends is served badly by date" {
  sales = filled("2027-01-01", "2027-05-03", date => if date.weekday() <= 5 { 100 } else { 0 })
  may = sales.through(:month, sales.today())
  expect against(may, :by_date) == (100, 200)
  expect may.project(:by_date) == scaled(848)

  alignment = each(Alignment.by_weekday, :by_working_days)
  expect against(may, alignment) == (100, 100)
  expect may.project(alignment) == unscaled(2100)
}

test "a shop's first day off is expected to bring nothing" {
  working_days = WorkingDays {
    weekdays: copy Weekday.all[..],
    holidays: Set.of([on("2026-12-25")]),
  }

  sales = filled("2026-11-01", "2026-12-10", _ => 100, Rules { working_days })
  expect sales.through(:month, sales.today()).project(:by_working_days) == scaled(3000)
}

test "a week that opens with a holiday isn't written off" {
  holiday = on("2027-05-03")
  working_days = WorkingDays { holidays: Set.of([holiday]) }
  var sales = filled(
    "2027-04-05",
    "2027-05-04",
    date => if date.weekday() <= 5 { 100 } else { 60 },
    Rules { working_days },
  )

  // It was closed on the holiday. Four working days and a weekend are still to come.
  sales.add(holiday, -100)
  expect sales.before(:week, sales.today()).project(:by_working_days) == unscaled(520)
}

data Rates { working_day: u16, day_off: u16, shutdown_day: u16 }

type ShutdownLength = Int where 1 <= it <= 12

test "until its first working day, a period's days left are expected to bring their usual" (
  rates: Rates,
  length: ShutdownLength,
  week_start: Weekday,
  kind: Kind,
) {
  period =
    Calendar.new(Rules { week_start }).period_of(kind, on("2027-01-01")) else panic("covered")
  shutdown = period.first.through(min(shifted(period.first, length - 1), period.last))
  working_days = WorkingDays { holidays: Set.of(shutdown) }
  sales = filled(
    "2026-01-01",
    "{shutdown[shutdown.size - 1]}",
    date => if shutdown.has(date) {
      rates.shutdown_day
    } else if working_days.has(date) {
      rates.working_day
    } else {
      rates.day_off
    },
    Rules { week_start, working_days },
  )

  progress = sales.through(kind, sales.today())
  to_work = progress.current.working_days_left()
  rest = to_work * rates.working_day + (progress.current.days_left() - to_work) * rates.day_off
  expect progress.project(:by_working_days)?.total == progress.total() + rest
}

test "a week's shutdown says nothing about working days" {
  working_days = WorkingDays { holidays: Set.of(on("2026-12-28").through(on("2027-01-01"))) }
  sales = filled("2026-12-28", "2027-01-05", _ => 100, Rules { working_days })
  expect sales.through(:week, sales.today()).project(:by_working_days) is none
}

test "an earlier week that was shut down is passed over" {
  working_days = WorkingDays { holidays: Set.of(on("2027-03-08").through(on("2027-03-12"))) }
  sales = filled(
    "2026-01-01",
    "2027-03-22",
    date => if working_days.has(date) { 100 } else { 0 },
    Rules { working_days },
  )
  expect sales.before(:week, sales.today()).project(:by_working_days) == unscaled(500)
}

test "a busy December doesn't inflate March's projection" {
  sales = filled(
    "2026-01-01",
    "2027-03-28",
    date => if on("2026-11-23") <= date <= on("2027-01-03") { 300 } else { 100 },
    Rules { layout: :weekly(Weekly { pattern: :four_four_five }) },
  )

  march = sales.through(:month, sales.today())
  expect march.project(each(Alignment.all)) == scaled(3500)

  // 28 February is a last day, and 28 March isn't.
  expect against(march, :by_date) == (2700, 2700)
}

test "the largest totals of either sign can be compared and projected" {
  var sales = filled("2027-03-01", "2027-04-30", _ => 0)
  half = Int.max_value() / 2
  sales.add(on("2027-03-02"), -half)
  sales.add(on("2027-04-02"), half + 1)
  month = sales.through(:month, on("2027-04-15"))
  alignment = each(Alignment.all)
  expect month.compare(alignment)[0].change == Int.max_value()
  expect month.project(alignment) == scaled(half + 1)
}

type Takings = [u16; 21]

test "with no refunds, a projection is never below what's already in" (
  takings: Takings,
  alignment: Alignment,
) {
  sales = filled("2027-02-01", "2027-02-21", date => takings[date.day - 1])
  for date in on("2027-02-08").through(sales.today()) {
    week = sales.through(:week, date)
    expect week.project(alignment) is some(projection) and projection.total >= week.total()
  }
}
