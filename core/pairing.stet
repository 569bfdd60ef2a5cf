// Finds the days that are compared: occasions by their names, and ordinary days as they line up.

part lining_up, rules/pairing, lemmas/pairing

import time
import ./calendar { Day, Place }

// Which two ordinary days are partners:
// - `by_date`: those with the same date, such as the 15th of a quarter's second month. A month's
//   last day pairs only with the corresponding month's last day.
// - `by_weekday`: those with the same weekday and number, such as the period's second Tuesday.
// - `by_working_days`: the same working day, such as the tenth. A day off has no partner.
//
// Occasions count in that numbering, but pair only by their names.
pub type Alignment = by_date | by_weekday | by_working_days

// Pairs of days, by their positions in their periods. The nth of one list goes with the nth of the
// other.
internal data Pairs { current: List<Int>, earlier: List<Int> }

// Days with no partner are left out on both sides.
internal fn pair_up(elapsed: [Day], earlier: [Day], alignment: Alignment) -> Pairs {
  proved require calendar.are_consecutive(elapsed), calendar.are_consecutive(earlier)
  proved require calendar.have_own_places(elapsed), calendar.have_own_places(earlier)

  // Both sides have as many days, and a day that's still to come is never counted.
  claim result.current.size == result.earlier.size
  claim every at in result.current { 0 <= at < elapsed.size }
  claim every at in result.earlier { 0 <= at < earlier.size }

  // No day is counted twice, and there's something to compare whenever a day has a partner.
  claim result.current.all_distinct(at => at) and result.earlier.all_distinct(at => at)
  claim result.current.is_empty() == not has_pair(elapsed, earlier, alignment)

  // Each side has just the days that have a partner on the other.
  claim every at in 0..elapsed.size {
    result.current.has(at) == has_partner(elapsed, at, earlier, alignment)
  }

  claim every at in 0..earlier.size {
    result.earlier.has(at) == has_partner(earlier, at, elapsed, alignment)
  }

  var pairs = ordinary_pairs(elapsed, earlier, alignment)
  named = by_name(elapsed, earlier)
  pairs.current.extend(named.current)
  pairs.earlier.extend(named.earlier)
  proof partners_are_one_to_one(pairs, elapsed, earlier, alignment)
  pairs
}

// Lines the days up, and drops a pair if either of its days is an occasion.
fn ordinary_pairs(elapsed: [Day], earlier: [Day], alignment: Alignment) -> Pairs {
  proved require calendar.are_consecutive(elapsed), calendar.are_consecutive(earlier)
  proved require calendar.have_own_places(elapsed), calendar.have_own_places(earlier)
  claim result.lists_ordinary_pairs(elapsed, earlier, alignment)

  lined_up = line_up(elapsed, earlier, alignment)
  proof ordinary_pairs_are_lined_up(lined_up, elapsed, earlier, alignment)

  // This only saves time, in periods that have no occasion.
  if elapsed.all(day => day.name is none) and earlier.all(day => day.name is none) {
    return lined_up
  }

  var kept = Pairs { current: [], earlier: [] }
  for done, at in lined_up.current {
    invariant kept.current.size == kept.earlier.size and kept.current.all_distinct(seen => seen)
    invariant every seen in kept.current { lined_up.current[..done].has(seen) }
    invariant every i, seen in kept.current {
      are_ordinary_partners(elapsed, seen, earlier, kept.earlier[i], alignment)
    }

    invariant every i in 0..done {
      if are_ordinary_partners(
        elapsed,
        lined_up.current[i],
        earlier,
        lined_up.earlier[i],
        alignment,
      ) {
        kept.current.has(lined_up.current[i])
      }
    }

    other = lined_up.earlier[done]
    if elapsed[at].name is none and earlier[other].name is none {
      kept.current.push(at)
      kept.earlier.push(other)
    }
  }

  kept
}

// Whether any of the pairs is of two ordinary days.
internal fn Pairs.has_ordinary_pair(self, elapsed: [Day], earlier: [Day]) -> Bool {
  claim every alignment: Alignment {
    if @is_lined_up(elapsed, earlier, alignment) {
      result == has_ordinary_pair(elapsed, earlier, alignment)
    }
  } by {
    ordinary_pairs_are_lined_up(self, elapsed, earlier, alignment)
  }

  any i, at in @current {
    elapsed[at].name is none and earlier[@earlier[i]].name is none
  }
}

fn by_name(elapsed: [Day], earlier: [Day]) -> Pairs {
  claim result.lists_namesakes(elapsed, earlier)

  (now, then) = (occasion_positions(elapsed), occasion_positions(earlier))
  var pairs = Pairs { current: [], earlier: [] }
  for occurrence, at in now {
    invariant pairs.current.size == pairs.earlier.size
    invariant pairs.current.all_distinct(seen => seen)
    invariant every i, seen in pairs.current {
      are_namesakes(elapsed, seen, earlier, pairs.earlier[i])
    }

    invariant every key, seen in now {
      pairs.current.has(seen) == (then.has(key) and not _rest.has(key))
    }

    if then.get(occurrence) is some(partner) {
      pairs.current.push(at)
      pairs.earlier.push(partner)
    }
  }

  pairs
}

// A period's nth day with this name, counting from 0.
data Occurrence { name: Text, nth: Int }

fn occasion_positions(days: [Day]) -> Map<Occurrence, Int> {
  claim every occurrence, at in result { occurrence.is_at(days, at) }
  claim every at, day in days {
    day.name is none or any _, found in result { found == at }
  }

  var positions = Map<Occurrence, Int>(), counts = Map<Text, Int>()
  for at, day in days {
    invariant every name: Text { (counts.get(name) else 0) == named_before(days, at, name) }
    invariant every key, seen in positions {
      key.is_at(days, seen) and key.nth < (counts.get(key.name) else 0)
    }

    invariant every seen in 0..at {
      days[seen].name is none or any _, found in positions { found == seen }
    }

    name = day.name else continue
    positions[Occurrence { name, nth: counts.get(name) else 0 }] = at
    counts.increment(name)
  }

  positions
}
