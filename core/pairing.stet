// Finds the days that are compared: occasions by their names, and ordinary days as they line up.

part of matching

// Days with no partner are left out on both sides.
internal fn pair_up(elapsed: [Day], earlier: [Day], alignment: Alignment) -> Matched {
  proved require calendar.are_consecutive(elapsed), calendar.are_consecutive(earlier)
  proved require calendar.have_own_places(elapsed), calendar.have_own_places(earlier)

  // Both sides have as many days, and a day that's still to come is never counted.
  claim result.current.size == result.earlier.size
  claim every at in result.current { 0 <= at < elapsed.size }
  claim every at in result.earlier { 0 <= at < earlier.size }

  // No day is counted twice, and there's something to compare whenever a day has a match.
  claim result.current.all_distinct(at => at) and result.earlier.all_distinct(at => at)
  claim result.current.is_empty() == not has_match(elapsed, earlier, alignment)

  // Each side has just the days that have a partner on the other.
  claim every at in 0..elapsed.size {
    result.current.has(at) == has_partner(elapsed, at, earlier, alignment)
  }

  claim every at in 0..earlier.size {
    result.earlier.has(at) == has_partner(earlier, at, elapsed, alignment)
  }

  var matched = ordinary_pairs(elapsed, earlier, alignment)
  named = by_name(elapsed, earlier)
  matched.current.extend(named.current)
  matched.earlier.extend(named.earlier)
  proof partners_are_one_to_one(matched, elapsed, earlier, alignment)
  matched
}

// Lines the days up, and drops a pair if either of its days is an occasion.
fn ordinary_pairs(elapsed: [Day], earlier: [Day], alignment: Alignment) -> Matched {
  proved require calendar.are_consecutive(elapsed), calendar.are_consecutive(earlier)
  proved require calendar.have_own_places(elapsed), calendar.have_own_places(earlier)
  claim result.lists_ordinary_pairs(elapsed, earlier, alignment)

  pairs = line_up(elapsed, earlier, alignment)
  proof ordinary_pairs_are_lined_up(pairs, elapsed, earlier, alignment)

  // This only saves time, in periods that have no occasion.
  if elapsed.all(day => day.name is none) and earlier.all(day => day.name is none) { return pairs }

  var kept = Matched { current: [], earlier: [] }
  for done, at in pairs.current {
    invariant kept.current.size == kept.earlier.size and kept.current.all_distinct(seen => seen)
    invariant every seen in kept.current { pairs.current[..done].has(seen) }
    invariant every i, seen in kept.current {
      are_ordinary_partners(elapsed, seen, earlier, kept.earlier[i], alignment)
    }

    invariant every i in 0..done {
      if are_ordinary_partners(elapsed, pairs.current[i], earlier, pairs.earlier[i], alignment) {
        kept.current.has(pairs.current[i])
      }
    }

    other = pairs.earlier[done]
    if elapsed[at].name is none and earlier[other].name is none {
      kept.current.push(at)
      kept.earlier.push(other)
    }
  }

  kept
}

// Whether any of the pairs is of two ordinary days.
internal fn Matched.has_ordinary_pair(self, elapsed: [Day], earlier: [Day]) -> Bool {
  claim every alignment: Alignment {
    if @is_lined_up(elapsed, earlier, alignment) {
      result == has_ordinary_match(elapsed, earlier, alignment)
    }
  } by {
    ordinary_pairs_are_lined_up(self, elapsed, earlier, alignment)
  }

  any i, at in @current {
    elapsed[at].name is none and earlier[@earlier[i]].name is none
  }
}

fn by_name(elapsed: [Day], earlier: [Day]) -> Matched {
  claim result.lists_namesakes(elapsed, earlier)

  (now, then) = (occasion_positions(elapsed), occasion_positions(earlier))
  var matched = Matched { current: [], earlier: [] }
  for occurrence, at in now {
    invariant matched.current.size == matched.earlier.size
    invariant matched.current.all_distinct(seen => seen)
    invariant every i, seen in matched.current {
      are_namesakes(elapsed, seen, earlier, matched.earlier[i])
    }

    invariant every key, seen in now {
      matched.current.has(seen) == (then.has(key) and not _rest.has(key))
    }

    if then.get(occurrence) is some(partner) {
      matched.current.push(at)
      matched.earlier.push(partner)
    }
  }

  matched
}

// A period's nth day with this name, counting from 0.
data Occurrence { name: Text, nth: Int }

fn occasion_positions(days: [Day]) -> Map<Occurrence, Int> {
  claim every occurrence, at in result { occurrence.is_at(days, at) }
  claim every at, day in days {
    day.name is none or any _, found in result { found == at }
  }

  var positions = Map<Occurrence, Int>(), counts = Map<Text, Int>()
  for at, day in days {
    invariant every name: Text { (counts.get(name) else 0) == named_before(days, at, name) }
    invariant every key, seen in positions {
      key.is_at(days, seen) and key.nth < (counts.get(key.name) else 0)
    }

    invariant every seen in 0..at {
      days[seen].name is none or any _, found in positions { found == seen }
    }

    name = day.name else continue
    positions[Occurrence { name, nth: counts.get(name) else 0 }] = at
    counts.increment(name)
  }

  positions
}

// The claims above are written in these terms.

internal spec fn are_partners(
  days: [Day],
  at: Int,
  others: [Day],
  other: Int,
  alignment: Alignment,
) -> Bool {
  are_ordinary_partners(days, at, others, other, alignment)
    or are_namesakes(days, at, others, other)
}

spec fn are_ordinary_partners(
  days: [Day],
  at: Int,
  others: [Day],
  other: Int,
  alignment: Alignment,
) -> Bool {
  are_counterparts(days, at, others, other, alignment)
    and days[at].name is none
    and others[other].name is none
}

// Each is its period's nth day with the same name.
spec fn are_namesakes(days: [Day], at: Int, others: [Day], other: Int) -> Bool {
  0 <= at < days.size
    and 0 <= other < others.size
    and days[at].name is some(name)
    and others[other].name == name
    and named_before(days, at, name) == named_before(others, other, name)
}

// How many of the days before this position have this name.
spec fn named_before(days: [Day], at: Int, name: Text) -> Int {
  if 0 <= at <= days.size { days[..at].count(day => day.name == name) } else { 0 }
}

internal spec fn has_partner(days: [Day], at: Int, others: [Day], alignment: Alignment) -> Bool {
  any other in 0..others.size { are_partners(days, at, others, other, alignment) }
}

// Whether any day so far has a partner.
internal spec fn has_match(elapsed: [Day], earlier: [Day], alignment: Alignment) -> Bool {
  any at in 0..elapsed.size { has_partner(elapsed, at, earlier, alignment) }
}

// Whether any ordinary day so far has a partner.
internal spec fn has_ordinary_match(elapsed: [Day], earlier: [Day], alignment: Alignment) -> Bool {
  any at, day in elapsed {
    day.name is none and has_partner(elapsed, at, earlier, alignment)
  }
}
