// Lines up a period so far with a complete earlier one.

import time
import ./calendar { Day, Place }

// - `by_date`: both run to the same date, such as the 15th of a quarter's second month.
// - `by_weekday`: each day is paired with its like, such as the period's second Tuesday.
// - `by_working_days`: both run to the end of the same working day, such as the tenth.
pub type Alignment = by_date | by_weekday | by_working_days

// The days of each period that are compared, by their positions in it.
internal data Matched { current: List<Int>, earlier: List<Int> }

// `elapsed` has the current period's days so far, and `earlier` has all of the other's. Days at the
// end that the earlier period has no match for are left out.
internal fn line_up(elapsed: [Day], earlier: [Day], alignment: Alignment) -> Matched {
  proved require calendar.are_consecutive(elapsed), calendar.are_consecutive(earlier)
  claim match alignment {
    :by_date => runs_to_same_date(result, elapsed, earlier)
    :by_weekday =>
      pairs_weekdays(result, elapsed, earlier) and has_just_twins(result, elapsed, earlier)
    :by_working_days => runs_to_same_working_day(result, elapsed, earlier)
  }

  // Days are never set against no days, and a day that's still to come is never counted.
  claim result.current.is_empty() == result.earlier.is_empty()
  claim every at in result.current { 0 <= at < elapsed.size }
  claim every at in result.earlier { 0 <= at < earlier.size }

  // No day is counted twice, and there's something to compare whenever a day has a match.
  claim result.current.all_distinct(at => at) and result.earlier.all_distinct(at => at)
  claim result.current.is_empty() == not has_match(elapsed, earlier, alignment)
  claim every at in 0..earlier.size {
    result.earlier.has(at) == is_matched(elapsed, earlier, at, alignment)
  }

  match alignment {
    :by_date => by_date(elapsed, earlier)
    :by_weekday => by_weekday(elapsed, earlier)
    :by_working_days => by_working_days(elapsed, earlier)
  }
}

fn by_date(elapsed: [Day], earlier: [Day]) -> Matched {
  claim runs_to_same_date(result, elapsed, earlier)
  claim every at in 0..earlier.size {
    (at < result.earlier.size) == is_matched(elapsed, earlier, at, :by_date)
  }

  for at, day in reverse elapsed {
    if earlier.find_where(other => other.place == day.place) is some(found) {
      return first_days(at + 1, found + 1)
    }
  }

  first_days(0, 0)
}

// Sliding the earlier period by a few days would also line the weekdays up, but would push its
// first days out, or let another period's in.
fn by_weekday(elapsed: [Day], earlier: [Day]) -> Matched {
  proved require calendar.are_consecutive(earlier)
  claim pairs_weekdays(result, elapsed, earlier) and has_just_twins(result, elapsed, earlier)

  var matched = Matched { current: [], earlier: [] }
  start = earlier.first() else return matched
  for at, day in elapsed {
    invariant pairs_weekdays(matched, elapsed[..at], earlier)
    invariant has_every_pair(matched, elapsed[..at], earlier)

    twin = at / 7 * 7 + (day.date.weekday() - start.date.weekday()).floor_mod(7)
    if twin < earlier.size {
      matched.current.push(at)
      matched.earlier.push(twin)
    }
  }

  matched
}

// Days off count once the next working day has, so both parts end on a working day.
fn by_working_days(elapsed: [Day], earlier: [Day]) -> Matched {
  claim runs_to_same_working_day(result, elapsed, earlier)
  claim every at in 0..earlier.size {
    (at < result.earlier.size) == is_matched(elapsed, earlier, at, :by_working_days)
  }

  shared_days = min(elapsed.count(day => day.is_working), earlier.count(day => day.is_working))
  first_days(days_to_work(elapsed, shared_days), days_to_work(earlier, shared_days))
}

// How many of the days it takes to get through this many working days.
fn days_to_work(days: [Day], working_days: Size) -> Int {
  claim ends_on_working_day(days, result, working_days)

  var taken = 0, worked = 0
  while worked < working_days {
    // `worked` counts the working days among those that are taken.
    invariant worked == days[..taken].count(day => day.is_working)
    decreases days.size - taken

    if days[taken].is_working { worked += 1 }
    taken += 1
  }

  taken
}

fn first_days(current: Size, earlier: Size) -> Matched {
  Matched { current: List.filled_by(current, i => i), earlier: List.filled_by(earlier, i => i) }
}

// What each alignment means.

// Whether any day so far has a match.
internal spec fn has_match(elapsed: [Day], earlier: [Day], alignment: Alignment) -> Bool {
  match alignment {
    :by_date => any day in elapsed {
      any other in earlier { day.place == other.place }
    }
    :by_weekday => any at in 0..elapsed.size {
      any twin in 0..earlier.size { are_twins(elapsed, at, earlier, twin) }
    }
    :by_working_days => (any day in elapsed { day.is_working })
      and any day in earlier { day.is_working }
  }
}

// Whether the earlier period's day at this position is in the part that matches the days so far.
internal spec fn is_matched(elapsed: [Day], earlier: [Day], at: Int, alignment: Alignment) -> Bool {
  0 <= at < earlier.size and match alignment {
    :by_date => elapsed.find_last_where(day => has_place(earlier, day.place)) is some(latest)
      and not has_place(earlier[..at], elapsed[latest].place)
    :by_weekday => has_twin(earlier, at, elapsed)
    :by_working_days => earlier[..at].count(day => day.is_working)
      < min(elapsed.count(day => day.is_working), earlier.count(day => day.is_working))
  }
}

spec fn has_place(days: [Day], place: Place) -> Bool {
  any day in days { day.place == place }
}

spec fn starts_both_periods(matched: Matched) -> Bool {
  (every i, at in matched.current { at == i }) and every i, at in matched.earlier { at == i }
}

spec fn runs_to_same_date(matched: Matched, elapsed: [Day], earlier: [Day]) -> Bool {
  starts_both_periods(matched)
    and end_on_same_date(elapsed, matched.current.size, earlier, matched.earlier.size)
}

// The first `now` and `then` days end on the same date, which is the latest so far that the earlier
// period has.
internal spec fn end_on_same_date(elapsed: [Day], now: Int, earlier: [Day], then: Int) -> Bool {
  0 <= now <= elapsed.size
    and then <= earlier.size
    and (if now == 0 {
      then == 0
    } else {
      then > 0 and elapsed[now - 1].place == earlier[then - 1].place
    })
    and every at in now..elapsed.size {
      every other in earlier { other.place != elapsed[at].place }
    }
}

// Each pair has the same weekday, in the same seven days of its period. No day so far is used
// twice, and all are used until the earlier period's whole weeks run out.
spec fn pairs_weekdays(matched: Matched, elapsed: [Day], earlier: [Day]) -> Bool {
  matched.current.size == matched.earlier.size
    and (every i, at in matched.current { are_twins(elapsed, at, earlier, matched.earlier[i]) })
    and (every i in 1..matched.current.size { matched.current[i - 1] < matched.current[i] })
    and matched.current.size >= min(elapsed.size, earlier.size / 7 * 7)
}

spec fn has_every_pair(matched: Matched, elapsed: [Day], earlier: [Day]) -> Bool {
  every at in 0..elapsed.size {
    every twin in 0..earlier.size {
      if are_twins(elapsed, at, earlier, twin) {
        matched.current.has(at) and matched.earlier.has(twin)
      }
    }
  }
}

// Each side has just the days that have a twin on the other.
spec fn has_just_twins(matched: Matched, elapsed: [Day], earlier: [Day]) -> Bool {
  (every at in 0..elapsed.size { matched.current.has(at) == has_twin(elapsed, at, earlier) })
    and every at in 0..earlier.size { matched.earlier.has(at) == has_twin(earlier, at, elapsed) }
}

internal spec fn has_twin(days: [Day], at: Int, others: [Day]) -> Bool {
  any twin in 0..others.size { are_twins(days, at, others, twin) }
}

internal spec fn are_twins(elapsed: [Day], at: Int, earlier: [Day], twin: Int) -> Bool {
  0 <= at < elapsed.size
    and 0 <= twin < earlier.size
    and at / 7 == twin / 7
    and time.weekday_of(elapsed[at].date) == time.weekday_of(earlier[twin].date)
}

spec fn runs_to_same_working_day(matched: Matched, elapsed: [Day], earlier: [Day]) -> Bool {
  starts_both_periods(matched)
    and end_on_same_working_day(elapsed, matched.current.size, earlier, matched.earlier.size)
}

// The first `now` and `then` days have as many working days as they can share, and end on the last
// of them.
internal spec fn end_on_same_working_day(
  elapsed: [Day],
  now: Int,
  earlier: [Day],
  then: Int,
) -> Bool {
  most = min(elapsed.count(day => day.is_working), earlier.count(day => day.is_working))
  ends_on_working_day(elapsed, now, most) and ends_on_working_day(earlier, then, most)
}

spec fn ends_on_working_day(days: [Day], taken: Int, working_days: Int) -> Bool {
  0 <= taken <= days.size
    and days[..taken].count(day => day.is_working) == working_days
    and (taken == 0 or days[taken - 1].is_working)
}
