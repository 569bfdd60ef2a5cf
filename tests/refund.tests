import so_far { Projection, Tracker }
import ./helpers { against, filled, naming, on, scaled, unscaled }

fn project_month(sales: Tracker) -> Projection? {
  sales.through(:month, sales.today()).project(:by_date)
}

test "a refund beyond the day's takings counts once" {
  (refund, finish) = each((100, 2800), (1400, 1500), (1500, 1400), (1501, 1399))
  var sales = filled("2027-01-01", "2027-04-15", _ => 100)
  sales.add(sales.today(), -refund)
  expect project_month(sales) == scaled(finish)
  expect against(sales.through(:month, sales.today()), :by_date) == (1500 - refund, 1500)
}

test "among losses, a day's gain counts once" {
  sales =
    filled("2027-01-01", "2027-04-15", date => if date == on("2027-04-15") { 1300 } else { -100 })
  expect project_month(sales) == scaled(-1500)
}

test "last month's refund doesn't make this month look busy" {
  var sales = filled("2027-01-01", "2027-04-15", _ => 100, history: 1)
  sales.add(on("2027-03-10"), -1100)
  expect project_month(sales) == scaled(3107)
}

test "a refund late in last month is expected again, unless its day is named" {
  (rules, finish) = each((naming([]), 1973), (naming([("2027-03-20", "Refund")]), 3000))
  var sales = filled("2027-01-01", "2027-04-15", _ => 100, rules, history: 1)
  sales.add(on("2027-03-20"), -1100)
  expect against(sales.through(:month, sales.today()), :by_date) == (1500, 1500)
  expect project_month(sales) == scaled(finish)
}

test "a loss that comes every week isn't part of the scale" {
  (this_week, finish) = each((100, 400), (150, 700))
  sales = filled("2027-01-01", "2027-04-16", date => if date.weekday() == 5 {
    -200
  } else if date >= on("2027-04-12") {
    this_week
  } else {
    100
  })

  expect sales.through(:week, sales.today()).project(:by_weekday) == scaled(finish)
}

test "whether it scales still goes by every loss and gain" {
  // March's first 15 days come to 100, which is less than a tenth of its usual total.
  sales =
    filled("2027-03-01", "2027-04-15", date => if date == on("2027-03-10") { -1300 } else { 100 })
  expect project_month(sales) == unscaled(3000)
}

test "a refund up to the day's takings looks like a slow day, unless that day is named" {
  slow_day = on("2027-04-15")
  (rules, finish) = each((naming([]), 2880), (naming([("2027-04-15", "Refund")]), 2940))
  sales = filled("2027-01-01", "2027-04-15", date => if date == slow_day { 40 } else { 100 }, rules)
  expect project_month(sales) == scaled(finish)
}
