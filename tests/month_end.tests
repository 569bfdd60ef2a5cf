// A bill on each month's last working day, which the package only knows of if that day is named.

import so_far { Alignment, Rules, Tracker }
import ./helpers { against, filled, last_working_days, month_through }

fn billing(take rules: Rules = Rules {}) -> Tracker {
  closes = last_working_days("2027-01-01", "2027-12-31")
  filled(
    "2027-01-01",
    "2027-12-31",
    date => if closes.has(date) { 10_000 } else if date.weekday() <= 5 { 100 } else { 0 },
    rules,
  )
}

fn named_billing() -> Tracker {
  closes = last_working_days("2027-01-01", "2027-12-31")
  billing(Rules { occasions: Map.of(closes, date => (date, Text("Close"))) })
}

fn finishes(sales: Tracker, alignment: Alignment) -> List<Int?> {
  ["2027-03-25", "2027-12-30"].map(date => month_through(sales, date).project(alignment)?.total)
}

test "a month-end bill with no name can miss its partner, and put a projection far out" {
  sales = billing()
  expect sales.through(:month, sales.today()).total() == 12_200
  expect against(month_through(sales, "2027-12-31"), :by_working_days) == (2200, 12_100)
  expect against(month_through(sales, "2027-02-28"), :by_weekday) == (11_900, 2000)
  expect finishes(sales, :by_working_days) == [32_000, 2300]
  expect finishes(sales, :by_weekday) == [9725, 3560]
}

test "a month-end bill with a name meets the last one, and is projected exactly" {
  sales = named_billing()
  expect against(month_through(sales, "2027-12-31"), :by_working_days) == (12_100, 12_100)
  expect against(month_through(sales, "2027-02-28"), :by_weekday) == (11_900, 11_900)
  expect finishes(sales, each(Alignment.by_working_days, :by_weekday)) == [12_200, 12_200]
}
