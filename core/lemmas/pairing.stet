// Steps in the proofs of `line_up` and `pair_up`, and the terms that only they use.

part of pairing

// These are the positions of just those days that have a counterpart among the others.
internal spec fn lists_counterparts(
  positions: [Int],
  days: [Day],
  others: [Day],
  alignment: Alignment,
) -> Bool {
  (every at in positions { 0 <= at < days.size }) and every at in 0..days.size {
    positions.has(at) == has_counterpart(days, at, others, alignment)
  }
}

// The lists hold counterparts, in the order of the days so far.
spec fn has_only_pairs(pairs: Pairs, elapsed: [Day], earlier: [Day], alignment: Alignment) -> Bool {
  pairs.current.size == pairs.earlier.size
    and (every i, at in pairs.current {
      are_counterparts(elapsed, at, earlier, pairs.earlier[i], alignment)
    })
    and every i in 1..pairs.current.size { pairs.current[i - 1] < pairs.current[i] }
}

spec fn has_every_pair(pairs: Pairs, elapsed: [Day], earlier: [Day], alignment: Alignment) -> Bool {
  every at in 0..elapsed.size {
    every other in 0..earlier.size {
      if are_counterparts(elapsed, at, earlier, other, alignment) {
        pairs.current.has(at) and pairs.earlier.has(other)
      }
    }
  }
}

// The nth position is that of the nth working day.
spec fn lists_working_days(positions: [Int], days: [Day]) -> Bool {
  positions.size == worked_before(days, days.size)
    and (every i, at in positions {
      0 <= at < days.size and days[at].is_working and worked_before(days, at) == i
    })
    and (every i in 1..positions.size { positions[i - 1] < positions[i] })
    and every at in 0..days.size {
      if days[at].is_working { positions.get(worked_before(days, at)) == at }
    }
}

// Each day so far is listed beside its counterpart, if it has one.
internal spec fn Pairs.is_lined_up(
  self,
  elapsed: [Day],
  earlier: [Day],
  alignment: Alignment,
) -> Bool {
  calendar.are_consecutive(earlier)
    and calendar.have_own_places(earlier)
    and has_only_pairs(self, elapsed, earlier, alignment)
    and lists_counterparts(@current, elapsed, earlier, alignment)
}

spec fn Pairs.lists_ordinary_pairs(
  self,
  elapsed: [Day],
  earlier: [Day],
  alignment: Alignment,
) -> Bool {
  @lists(
    elapsed,
    earlier,
    (at, other) => are_ordinary_partners(elapsed, at, earlier, other, alignment),
  )
}

spec fn Pairs.lists_namesakes(self, elapsed: [Day], earlier: [Day]) -> Bool {
  @lists(elapsed, earlier, (at, other) => are_namesakes(elapsed, at, earlier, other))
}

spec fn Pairs.lists_partners(self, elapsed: [Day], earlier: [Day], alignment: Alignment) -> Bool {
  @lists(elapsed, earlier, (at, other) => are_partners(elapsed, at, earlier, other, alignment))
}

// It has only such pairs, and each day so far that's in one is listed once.
spec fn Pairs.lists(self, elapsed: [Day], earlier: [Day], is_pair: fn(Int, Int) -> Bool) -> Bool {
  @current.size == @earlier.size
    and @current.all_distinct(at => at)
    and (every i, at in @current { is_pair(at, @earlier[i]) })
    and every at in 0..elapsed.size {
      every other in 0..earlier.size {
        if is_pair(at, other) { @current.has(at) }
      }
    }
}

spec fn Occurrence.is_at(self, days: [Day], at: Int) -> Bool {
  0 <= at < days.size and days[at].name == @name and named_before(days, at, @name) == @nth
}

proof fn ordinary_pairs_are_lined_up(
  pairs: Pairs,
  elapsed: [Day],
  earlier: [Day],
  alignment: Alignment,
) {
  require pairs.is_lined_up(elapsed, earlier, alignment)
  claim every i, at in pairs.current {
    every other in 0..earlier.size {
      if are_counterparts(elapsed, at, earlier, other, alignment) { other == pairs.earlier[i] }
    }
  }
}

proof fn has_one_partner(
  days: [Day],
  at: Int,
  others: [Day],
  a: Int,
  b: Int,
  alignment: Alignment,
) {
  require calendar.are_consecutive(others), calendar.have_own_places(others)
  require are_partners(days, at, others, a, alignment), are_partners(days, at, others, b, alignment)
  claim a == b
}

// What's known of the days so far holds of the earlier side too.
proof fn partners_are_one_to_one(
  pairs: Pairs,
  elapsed: [Day],
  earlier: [Day],
  alignment: Alignment,
) {
  require calendar.are_consecutive(elapsed), calendar.are_consecutive(earlier)
  require calendar.have_own_places(elapsed), calendar.have_own_places(earlier)
  require pairs.lists_partners(elapsed, earlier, alignment)
  claim pairs.earlier.all_distinct(at => at)
  claim every at in 0..earlier.size {
    pairs.earlier.has(at) == has_partner(earlier, at, elapsed, alignment)
  }

  prove every i, at in pairs.earlier {
    every j, other in pairs.earlier {
      if at == other { i == j }
    }
  } by {
    has_one_partner(earlier, at, elapsed, pairs.current[i], pairs.current[j], alignment)
  }

  prove every i, at in pairs.current {
    every other in 0..earlier.size {
      if are_partners(elapsed, at, earlier, other, alignment) { other == pairs.earlier[i] }
    }
  } by {
    has_one_partner(elapsed, at, earlier, other, pairs.earlier[i], alignment)
  }
}
