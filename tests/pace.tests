import so_far { Days, Needed, Pace }
import ./helpers { filled, on }

// January 2027 brings 10 a day, and ends on a Sunday.
fn pace(through: Str, target: Int, over: Days) -> Pace {
  filled("2027-01-01", through, _ => 10).through(:month, on(through)).pace(target, over)
}

test pace {
  "2027-01-21", 310, :all_days     => :needs(Needed { per_day: 10, days: 10, shortfall: 100 })
  "2027-01-21", 311, :all_days     => :needs(Needed { per_day: 11, days: 10, shortfall: 101 })
  "2027-01-21", 310, :working_days => :needs(Needed { per_day: 17, days: 6, shortfall: 100 })
  "2027-01-21", 210, :all_days     => :reached
  "2027-01-31", 310, :all_days     => :reached
  "2027-01-31", 311, :all_days     => :out_of_days(1)
  "2027-01-29", 300, :working_days => :out_of_days(10)
}

test "on the first morning, the target is spread over the whole period" {
  month = filled("2027-02-01", "2027-02-01", _ => 99).before(:month, on("2027-02-01"))
  expect month.pace(2000, :working_days)
    == :needs(Needed { per_day: 100, days: 20, shortfall: 2000 })
}

test "the most distant targets are met or refused" {
  month = filled("2027-01-01", "2027-01-01", _ => -1).through(:month, on("2027-01-01"))
  expect month.pace(Int.min_value(), :all_days) == :reached
  expect month.pace(Int.max_value() - 1, :all_days) is :needs(_)
  expect month.pace(Int.max_value(), :all_days) fails :too_large
}
