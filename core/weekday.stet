// Days of the week.

pub type Weekday = monday | tuesday | wednesday | thursday | friday | saturday | sunday

// Returns the latest day that falls on this weekday and isn't after `day`. Both are day numbers.
internal fn Weekday.on_or_before(self, day: Int) -> Int {
  claim day - 7 < result <= day

  // Day 0 was a Thursday.
  day - (day + Int(Weekday.thursday) - Int(self)).floor_mod(7)
}
