// Lines up a period so far with a complete earlier one, as if no day had a name.

part of pairing

// Finds the counterparts, which are the days that would be partners if no day had a name. `elapsed`
// has the current period's days so far, and `earlier` has all of the other's.
internal fn line_up(elapsed: [Day], earlier: [Day], alignment: Alignment) -> Pairs {
  proved require calendar.are_consecutive(elapsed), calendar.are_consecutive(earlier)
  proved require calendar.have_own_places(elapsed), calendar.have_own_places(earlier)

  // Both sides have as many days, and a day that's still to come is never counted.
  claim result.current.size == result.earlier.size
  claim every at in result.current { 0 <= at < elapsed.size }
  claim every at in result.earlier { 0 <= at < earlier.size }

  // No day is counted twice.
  claim result.current.all_distinct(at => at) and result.earlier.all_distinct(at => at)

  // Each side has just the days that have a counterpart on the other.
  claim every at in 0..elapsed.size {
    result.current.has(at) == has_counterpart(elapsed, at, earlier, alignment)
  }

  claim every at in 0..earlier.size {
    result.earlier.has(at) == has_counterpart(earlier, at, elapsed, alignment)
  }

  claim result.is_lined_up(elapsed, earlier, alignment)

  match alignment {
    :by_date => by_date(elapsed, earlier)
    :by_weekday => by_weekday(elapsed, earlier)
    :by_working_days => by_working_days(elapsed, earlier)
  }
}

fn by_date(elapsed: [Day], earlier: [Day]) -> Pairs {
  proved require calendar.have_own_places(earlier)
  claim has_only_pairs(result, elapsed, earlier, :by_date)
  claim has_every_pair(result, elapsed, earlier, :by_date)

  var positions = Map<Place, Int>()
  for at, day in earlier {
    invariant every place, seen in positions { 0 <= seen < at and earlier[seen].place == place }
    invariant every seen in 0..at { positions.has(earlier[seen].place) }

    positions[day.place] = at
  }

  var pairs = Pairs { current: [], earlier: [] }
  for at, day in elapsed {
    invariant has_only_pairs(pairs, elapsed[..at], earlier, :by_date)
    invariant has_every_pair(pairs, elapsed[..at], earlier, :by_date)

    if positions.get(day.place) is some(partner) {
      pairs.current.push(at)
      pairs.earlier.push(partner)
    }
  }

  pairs
}

// Sliding the earlier period by a few days would also line the weekdays up, but would push its
// first days out, or let another period's in.
fn by_weekday(elapsed: [Day], earlier: [Day]) -> Pairs {
  proved require calendar.are_consecutive(earlier)
  claim has_only_pairs(result, elapsed, earlier, :by_weekday)
  claim has_every_pair(result, elapsed, earlier, :by_weekday)

  // Every day so far is used, until the earlier period's whole weeks run out.
  claim result.current.size >= min(elapsed.size, earlier.size / 7 * 7)

  var pairs = Pairs { current: [], earlier: [] }
  start = earlier.first() else return pairs
  for at, day in elapsed {
    invariant has_only_pairs(pairs, elapsed[..at], earlier, :by_weekday)
    invariant has_every_pair(pairs, elapsed[..at], earlier, :by_weekday)

    partner = at / 7 * 7 + (day.date.weekday() - start.date.weekday()).floor_mod(7)
    if partner < earlier.size {
      pairs.current.push(at)
      pairs.earlier.push(partner)
    }
  }

  pairs
}

fn by_working_days(elapsed: [Day], earlier: [Day]) -> Pairs {
  claim has_only_pairs(result, elapsed, earlier, :by_working_days)
  claim has_every_pair(result, elapsed, earlier, :by_working_days)

  var now = working_positions(elapsed), then = working_positions(earlier)
  now.truncate(then.size)
  then.truncate(now.size)
  Pairs { current: now, earlier: then }
}

fn working_positions(days: [Day]) -> List<Int> {
  claim lists_working_days(result, days)

  var positions = List<Int>()
  for at, day in days {
    if day.is_working { positions.push(at) }
  }

  positions
}
