// Lines up a period so far with a complete earlier one.

import ./calendar { Day }

// - `by_date`: both run to the same date, such as the 15th of a quarter's second month.
// - `by_weekday`: each day is paired with its like, such as the period's second Tuesday.
// - `by_working_days`: both run to the end of the same working day, such as the tenth.
pub type Alignment = by_date | by_weekday | by_working_days

// The days of each period that are compared, by their positions in it.
internal data Matched { current: List<Int>, earlier: List<Int> }

// `elapsed` has the current period's days so far, and `earlier` has all of the other's. A day that
// the earlier period has no match for is left out.
internal fn line_up(elapsed: [Day], earlier: [Day], alignment: Alignment) -> Matched {
  match alignment {
    :by_date => by_date(elapsed, earlier)
    :by_weekday => by_weekday(elapsed, earlier)
    :by_working_days => by_working_days(elapsed, earlier)
  }
}

fn by_date(elapsed: [Day], earlier: [Day]) -> Matched {
  for at, day in reverse elapsed {
    if earlier.find_where(other => other.place == day.place) is some(found) {
      return first_days(at + 1, found + 1)
    }
  }

  first_days(0, 0)
}

// Sliding the earlier period by a few days would also line the weekdays up, but would push its
// first days out, or let another period's in.
fn by_weekday(elapsed: [Day], earlier: [Day]) -> Matched {
  var matched = Matched { current: [], earlier: [] }
  start = earlier.first() else return matched
  for at, day in elapsed {
    twin = at / 7 * 7 + (day.date.weekday() - start.date.weekday()).floor_mod(7)
    if twin < earlier.size {
      matched.current.push(at)
      matched.earlier.push(twin)
    }
  }

  matched
}

// Days off count once the next working day has, so both parts end on a working day.
fn by_working_days(elapsed: [Day], earlier: [Day]) -> Matched {
  shared_days = min(elapsed.count(day => day.is_working), earlier.count(day => day.is_working))
  first_days(days_to_work(elapsed, shared_days), days_to_work(earlier, shared_days))
}

// How many of the days it takes to get through this many working days.
fn days_to_work(days: [Day], working_days: Int) -> Int {
  var taken = 0, worked = 0
  while worked < working_days {
    decreases days.size - taken

    if days[taken].is_working { worked += 1 }
    taken += 1
  }

  taken
}

fn first_days(current: Size, earlier: Size) -> Matched {
  Matched { current: List.filled_by(current, i => i), earlier: List.filled_by(earlier, i => i) }
}
