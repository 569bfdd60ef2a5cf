// Lines up a period so far with a complete earlier one, as if no day had a name.

part of pairing

// Finds the counterparts, which are the days that would be partners if no day had a name. `elapsed`
// has the current period's days so far, and `earlier` has all of the other's.
internal fn line_up(elapsed: [Day], earlier: [Day], alignment: Alignment) -> Pairs {
  proved require calendar.are_consecutive(elapsed), calendar.are_consecutive(earlier)
  proved require calendar.have_own_places(elapsed), calendar.have_own_places(earlier)

  // Both sides have as many days, and a day that's still to come is never counted.
  claim result.current.size == result.earlier.size
  claim every at in result.current { 0 <= at < elapsed.size }
  claim every at in result.earlier { 0 <= at < earlier.size }

  // No day is counted twice.
  claim result.current.all_distinct(at => at) and result.earlier.all_distinct(at => at)

  // Each side has just the days that have a counterpart on the other.
  claim every at in 0..elapsed.size {
    result.current.has(at) == has_counterpart(elapsed, at, earlier, alignment)
  }

  claim every at in 0..earlier.size {
    result.earlier.has(at) == has_counterpart(earlier, at, elapsed, alignment)
  }

  claim result.is_lined_up(elapsed, earlier, alignment)

  match alignment {
    :by_date => by_date(elapsed, earlier)
    :by_weekday => by_weekday(elapsed, earlier)
    :by_working_days => by_working_days(elapsed, earlier)
  }
}

fn by_date(elapsed: [Day], earlier: [Day]) -> Pairs {
  proved require calendar.have_own_places(earlier)
  claim has_only_pairs(result, elapsed, earlier, :by_date)
  claim has_every_pair(result, elapsed, earlier, :by_date)

  var positions = Map<Place, Int>()
  for at, day in earlier {
    invariant every place, seen in positions { 0 <= seen < at and earlier[seen].place == place }
    invariant every seen in 0..at { positions.has(earlier[seen].place) }

    positions[day.place] = at
  }

  var pairs = Pairs { current: [], earlier: [] }
  for at, day in elapsed {
    invariant has_only_pairs(pairs, elapsed[..at], earlier, :by_date)
    invariant has_every_pair(pairs, elapsed[..at], earlier, :by_date)

    if positions.get(day.place) is some(partner) {
      pairs.current.push(at)
      pairs.earlier.push(partner)
    }
  }

  pairs
}

// Sliding the earlier period by a few days would also line the weekdays up, but would push its
// first days out, or let another period's in.
fn by_weekday(elapsed: [Day], earlier: [Day]) -> Pairs {
  proved require calendar.are_consecutive(earlier)
  claim has_only_pairs(result, elapsed, earlier, :by_weekday)
  claim has_every_pair(result, elapsed, earlier, :by_weekday)

  // Every day so far is used, until the earlier period's whole weeks run out.
  claim result.current.size >= min(elapsed.size, earlier.size / 7 * 7)

  var pairs = Pairs { current: [], earlier: [] }
  start = earlier.first() else return pairs
  for at, day in elapsed {
    invariant has_only_pairs(pairs, elapsed[..at], earlier, :by_weekday)
    invariant has_every_pair(pairs, elapsed[..at], earlier, :by_weekday)

    partner = at / 7 * 7 + (day.date.weekday() - start.date.weekday()).floor_mod(7)
    if partner < earlier.size {
      pairs.current.push(at)
      pairs.earlier.push(partner)
    }
  }

  pairs
}

fn by_working_days(elapsed: [Day], earlier: [Day]) -> Pairs {
  claim has_only_pairs(result, elapsed, earlier, :by_working_days)
  claim has_every_pair(result, elapsed, earlier, :by_working_days)

  var now = working_positions(elapsed), then = working_positions(earlier)
  now.truncate(then.size)
  then.truncate(now.size)
  Pairs { current: now, earlier: then }
}

fn working_positions(days: [Day]) -> List<Int> {
  claim lists_working_days(result, days)

  var positions = List<Int>()
  for at, day in days {
    if day.is_working { positions.push(at) }
  }

  positions
}

// What each alignment means.

internal spec fn are_counterparts(
  days: [Day],
  at: Int,
  others: [Day],
  other: Int,
  alignment: Alignment,
) -> Bool {
  0 <= at < days.size and 0 <= other < others.size and match alignment {
    :by_date => days[at].place == others[other].place
    :by_weekday =>
      at / 7 == other / 7 and time.weekday_of(days[at].date) == time.weekday_of(others[other].date)
    :by_working_days => days[at].is_working
      and others[other].is_working
      and worked_before(days, at) == worked_before(others, other)
  }
}

// How many of the days before this position are working days.
spec fn worked_before(days: [Day], at: Int) -> Int {
  if 0 <= at <= days.size { days[..at].count(day => day.is_working) } else { 0 }
}

internal spec fn has_counterpart(
  days: [Day],
  at: Int,
  others: [Day],
  alignment: Alignment,
) -> Bool {
  any other in 0..others.size { are_counterparts(days, at, others, other, alignment) }
}

// These are the positions of just those days that have a counterpart among the others.
internal spec fn lists_counterparts(
  positions: [Int],
  days: [Day],
  others: [Day],
  alignment: Alignment,
) -> Bool {
  (every at in positions { 0 <= at < days.size }) and every at in 0..days.size {
    positions.has(at) == has_counterpart(days, at, others, alignment)
  }
}

// The lists hold counterparts, in the order of the days so far.
spec fn has_only_pairs(pairs: Pairs, elapsed: [Day], earlier: [Day], alignment: Alignment) -> Bool {
  pairs.current.size == pairs.earlier.size
    and (every i, at in pairs.current {
      are_counterparts(elapsed, at, earlier, pairs.earlier[i], alignment)
    })
    and every i in 1..pairs.current.size { pairs.current[i - 1] < pairs.current[i] }
}

spec fn has_every_pair(pairs: Pairs, elapsed: [Day], earlier: [Day], alignment: Alignment) -> Bool {
  every at in 0..elapsed.size {
    every other in 0..earlier.size {
      if are_counterparts(elapsed, at, earlier, other, alignment) {
        pairs.current.has(at) and pairs.earlier.has(other)
      }
    }
  }
}

// The nth position is that of the nth working day.
spec fn lists_working_days(positions: [Int], days: [Day]) -> Bool {
  positions.size == worked_before(days, days.size)
    and (every i, at in positions {
      0 <= at < days.size and days[at].is_working and worked_before(days, at) == i
    })
    and (every i in 1..positions.size { positions[i - 1] < positions[i] })
    and every at in 0..days.size {
      if days[at].is_working { positions.get(worked_before(days, at)) == at }
    }
}
