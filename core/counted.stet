// Which days count towards a sum. The others count as 0.
internal type Counted = all_days | gains | losses

// What a day with this total adds to the sum.
internal fn Counted.part_of(self, total: Int) -> Int {
  claim result == if @includes(total) { total } else { 0 }

  match self {
    :all_days => total
    :gains => max(total, 0)
    :losses => min(total, 0)
  }
}

internal spec fn Counted.includes(self, total: Int) -> Bool {
  not (self is :gains and total < 0) and not (self is :losses and total > 0)
}

internal spec fn Counted.sum(self, totals: [Int]) -> Int {
  totals.sum(total => if @includes(total) { total } else { 0 })
}
