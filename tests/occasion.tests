import so_far { Calendar, Days, Kind, Rules }
import ./helpers { filled, naming, on }

test "a calendar gives a date's name, which can be any text" {
  name = each("Sale", "", " Fête ")
  calendar = Calendar.new(naming([("2027-03-01", name), ("2027-03-08", name)]))
  expect calendar.name_of(on(each("2027-03-01", "2027-03-08"))) == name
  expect calendar.name_of(on("2027-03-02")) is none
}

test "a date outside the calendar can have a name" {
  date = each("0000-01-01", "9999-12-31")
  calendar = Calendar.new(naming([(date, "Far off")]))
  expect not calendar.covers(on(date)) and calendar.name_of(on(date)) == "Far off"
}

test "a name changes no working status, period, total, shape or pace" {
  rules = naming([("2027-03-06", "Sale"), ("2027-03-09", "Sale"), ("2027-03-12", "Sale")])
  (kind, over, today) = (each(Kind.all), each(Days.all), "2027-03-10")
  plain = filled("2026-01-01", today, date => date.day).through(kind, on(today))
  named = filled("2026-01-01", today, date => date.day, rules).through(kind, on(today))
  expect named.current.period == plain.current.period
  expect named.current.running_totals == plain.current.running_totals
  expect named.current.working_days_elapsed() == plain.current.working_days_elapsed()
  expect named.earlier.map(shape => shape.running_totals)
    == plain.earlier.map(shape => shape.running_totals)
  expect named.pace(100_000, over) == plain.pace(100_000, over)
}
