# Notes

## Open questions about the spec
None.

## Rules that must always hold
1. Every amount that's accepted counts in exactly one week, one month, one quarter and one year.
2. My totals are exact. An amount that's refused changes nothing.
3. A period so far is only compared with the matching part of an earlier one. Both sides have the
   same number of days, so if I take the same amount every day, I see no change.
4. I'm never shown a projection unless a complete earlier period is behind it, and it's only scaled
   if a period that's used has a pair of ordinary days with this one.
5. If I keep the pace that I'm given, I reach my target, and no slower pace would.
6. Time passing never changes a day that's still kept. A mistyped year can't wipe out my history,
   and nor can any mistyped date on an amount.
7. If each period, including this one, takes its own fixed amount every day, no two of those amounts
   have opposite signs, no day is a day off, and no occasion is left, a scaled projection is exactly
   where this one ends.
8. A projection is never below the total so far, if no day that it draws on is negative.
9. What an occasion brought is only compared with a day of the same name, and never changes what's
   expected of an ordinary day.
10. A report never depends on the amounts of its days left, or of later days.
11. Once an amount is recorded, today is the later of its date and the today before, and that date's
    total has changed by just that amount.
12. No call makes a tracker forget a day, whatever date or calendar I give it.
13. A larger refund in this period never raises its projection.
14. If the days that a projection draws on have no losses, or no gains, all of its ordinary days so far
    count in its scale.

## Other rules
- A calendar that follows a rule covers the years that begin in 1 to 9997. Listed months cover just
  their own years, and their dates must be in 1 to 9998.
- A week that runs past a calendar's end still has seven days, which its projection and pace count.
- A month's fixed start day is from 1 to 28. Other cycles can be listed.
- A 53rd week goes in the year's last month, and a 13th month in its last quarter.
- A date that's both a holiday and an extra working day is a holiday.
- Even an empty text is a name. Case and spaces count, and so does how an accent is encoded.
- An amount is refused as too large if the kept days' totals, without their signs, would add up to
  more than an Int holds. So is a projection or a shortfall that doesn't fit in an Int.
- `record` judges the date before the amount. If it refuses either, today stays where it is.
- Days that `advance_to` or `record` skips count as 0.
- With `:previous_years`, a week is measured against those 52, 104 and so on weeks before it. So after
  a 53-week year, week 1 meets last year's week 2, while months and quarters still meet their own.
- A finished period is compared by the same rules as a partial one, so by date all of February 2027
  meets 1 to 27 and 31 January.
- An earlier period that matches none of the days so far gives no comparison.
- A projection is exact until it's rounded to the nearest whole number, with a half going away from 0.
- By working days, an earlier period that had no ordinary day off expects this one's ordinary days off
  to bring nothing.
- A kept occasion with no amounts brought 0, so the next with its name is expected to bring 0.
- An occasion is never expected from another that's left, even in a report on a past date.
- A percentage is of the earlier total's size, so a smaller loss is a rise. There's none against 0.
- A target is a floor: it's reached once the total is at least that much.
