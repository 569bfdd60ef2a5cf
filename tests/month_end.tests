// A bill on each month's last working day, which the package only knows of if that day is named.

import so_far { Alignment, Calendar, Rules, Tracker }
import time { Date }
import ./helpers { filled, on }

fn last_working_days() -> List<Date> {
  calendar = Calendar.new()
  worked = on("2027-01-01").through(on("2027-12-31")).filter(date => calendar.is_working_day(date))
  worked.chunks_by(date => date.month).map(month => month[month.size - 1])
}

fn billing(take rules: Rules = Rules {}) -> Tracker {
  closes = last_working_days()
  filled(
    "2027-01-01",
    "2027-12-31",
    date => if closes.has(date) { 10_000 } else if date.weekday() <= 5 { 100 } else { 0 },
    rules,
  )
}

fn named_billing() -> Tracker {
  billing(Rules { occasions: Map.of(last_working_days(), date => (date, Text("Close"))) })
}

fn against_last_month(sales: Tracker, date: Str, alignment: Alignment) -> (Int, Int) {
  found = sales.through(:month, on(date)).compare(alignment)[0]
  (found.current.total, found.earlier.total)
}

fn finishes(sales: Tracker, alignment: Alignment) -> List<Int?> {
  ["2027-03-25", "2027-12-30"].map(
    date => sales.through(:month, on(date)).project(alignment)?.total
  )
}

test "a month-end bill with no name can miss its partner, and put a projection far out" {
  sales = billing()
  expect sales.through(:month, sales.today()).total() == 12_200
  expect against_last_month(sales, "2027-12-31", :by_working_days) == (2200, 12_100)
  expect against_last_month(sales, "2027-02-28", :by_weekday) == (11_900, 2000)
  expect finishes(sales, :by_working_days) == [32_000, 2300]
  expect finishes(sales, :by_weekday) == [9725, 3560]
}

test "a month-end bill with a name meets the last one, and is projected exactly" {
  sales = named_billing()
  expect against_last_month(sales, "2027-12-31", :by_working_days) == (12_100, 12_100)
  expect against_last_month(sales, "2027-02-28", :by_weekday) == (11_900, 11_900)
  expect finishes(sales, each(Alignment.by_working_days, :by_weekday)) == [12_200, 12_200]
}
