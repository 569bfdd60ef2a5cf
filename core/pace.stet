// Works out the daily amount that would reach a target.

import ./refusal { Refusal }

// Which of the days left a pace is spread over.
pub type Days = all_days | working_days

// `shortfall` is the target less the total so far.
pub type Pace = reached | needs(Needed) | out_of_days(shortfall: Int)

// `per_day` is rounded up, so the last day may need less.
pub data Needed { per_day: Int, days: Int, shortfall: Int }

internal fn to_reach(target: Int, total: Int, days: Size) -> Pace fails Refusal {
  if total >= target { return :reached }
  shortfall = target.checked_sub(total) else fail :too_large
  if days == 0 { return :out_of_days(shortfall) }
  :needs(Needed { per_day: shortfall.ceil_div(days), days, shortfall })
}
