// Which days should be partners.

part of pairing

// What each alignment means. Counterparts are days that would be partners if no day had a name.
internal spec fn are_counterparts(
  days: [Day],
  at: Int,
  others: [Day],
  other: Int,
  alignment: Alignment,
) -> Bool {
  0 <= at < days.size and 0 <= other < others.size and match alignment {
    :by_date => days[at].place == others[other].place
    :by_weekday =>
      at / 7 == other / 7 and time.weekday_of(days[at].date) == time.weekday_of(others[other].date)
    :by_working_days => days[at].is_working
      and others[other].is_working
      and worked_before(days, at) == worked_before(others, other)
  }
}

// How many of the days before this position are working days.
spec fn worked_before(days: [Day], at: Int) -> Int {
  if 0 <= at <= days.size { days[..at].count(day => day.is_working) } else { 0 }
}

internal spec fn has_counterpart(
  days: [Day],
  at: Int,
  others: [Day],
  alignment: Alignment,
) -> Bool {
  any other in 0..others.size { are_counterparts(days, at, others, other, alignment) }
}

internal spec fn are_partners(
  days: [Day],
  at: Int,
  others: [Day],
  other: Int,
  alignment: Alignment,
) -> Bool {
  are_ordinary_partners(days, at, others, other, alignment)
    or are_namesakes(days, at, others, other)
}

spec fn are_ordinary_partners(
  days: [Day],
  at: Int,
  others: [Day],
  other: Int,
  alignment: Alignment,
) -> Bool {
  are_counterparts(days, at, others, other, alignment)
    and days[at].name is none
    and others[other].name is none
}

// Each is its period's nth day with the same name.
spec fn are_namesakes(days: [Day], at: Int, others: [Day], other: Int) -> Bool {
  0 <= at < days.size
    and 0 <= other < others.size
    and days[at].name is some(name)
    and others[other].name == name
    and named_before(days, at, name) == named_before(others, other, name)
}

// How many of the days before this position have this name.
spec fn named_before(days: [Day], at: Int, name: Text) -> Int {
  if 0 <= at <= days.size { days[..at].count(day => day.name == name) } else { 0 }
}

internal spec fn has_partner(days: [Day], at: Int, others: [Day], alignment: Alignment) -> Bool {
  any other in 0..others.size { are_partners(days, at, others, other, alignment) }
}

// Whether any day so far has a partner.
internal spec fn has_pair(elapsed: [Day], earlier: [Day], alignment: Alignment) -> Bool {
  any at in 0..elapsed.size { has_partner(elapsed, at, earlier, alignment) }
}

// Whether any ordinary day so far has a partner.
internal spec fn has_ordinary_pair(elapsed: [Day], earlier: [Day], alignment: Alignment) -> Bool {
  any at, day in elapsed {
    day.name is none and has_partner(elapsed, at, earlier, alignment)
  }
}
