# Notes

## Rules that must always hold
1. Every amount that's accepted counts in exactly one week, one month, one quarter and one year.
2. My totals are exact. An amount that's accepted changes its own day's total by just that much, and
   today is then the later of its date and the today before. One that's refused changes nothing.
3. No call makes a tracker forget a day, whatever date or calendar I give it, and only an amount changes
   a day's total. So neither time passing nor a mistyped date can wipe out my history.
4. A report never depends on the amounts of its days left, or of later days.
5. A period so far is only compared with the matching part of an earlier one. Both sides have the
   same number of days, so if I take the same amount every day, I see no change.
6. What an occasion brought is only compared with a day of the same name, and never changes what's
   expected of an ordinary day.
7. I'm never shown a projection unless a complete earlier period is behind it, and it's only scaled
   if a period that's used has a pair of ordinary days with this one.
8. If each period, including this one, takes its own fixed amount every day, no two of those amounts
   have opposite signs, no day is a day off, and no occasion is left, a scaled projection is exactly
   where this one ends.
9. A projection is never below the total so far, if no day that it draws on is negative.
10. A larger refund in this period never raises its projection.
11. If I keep the pace that I'm given, I reach my target, and no slower pace would.

## Other rules
- A calendar that follows a rule covers the years that begin in 1 to 9997. Listed months cover just
  their own years, and their dates must be in 1 to 9998.
- A week that runs past a calendar's end still has seven days, which its projection and pace count.
- A month's fixed start day is from 1 to 28. Other cycles can be listed.
- A 53rd week goes in the year's last month, and a 13th month in its last quarter.
- A date that's both a holiday and an extra working day is a holiday.
- Two names differ if their case, their spaces or the encoding of an accent does.
- An amount is refused as too large if the kept days' totals, without their signs, would add up to
  more than an Int holds. So is a pace whose shortfall doesn't fit in an Int.
- With `:previous_years`, after a 53-week year, week 1 meets last year's week 2, while months and
  quarters still meet their own.
- A finished period is compared by the same rules as a partial one, so by date all of February 2027
  meets 1 to 27 and 31 January.
- A projection is rounded to the nearest whole number, with a half going away from 0.
- By working days, an earlier period that had no ordinary day off expects this one's ordinary days off
  to bring nothing.
- A percentage is of the earlier total's size, so a smaller loss is a rise. There's none against 0.
- A target is a floor: it's reached once the total is at least that much.
