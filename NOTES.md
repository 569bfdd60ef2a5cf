# Notes

## Open questions about the spec
- **Are fractional amounts wanted?** The spec only promises exactness for whole numbers. Amounts are
  whole numbers of the caller's smallest unit, such as cents, and there are no floats.
- **What's the matching part when the earlier period is too short,** as February is on 30 March?
  Both sides stop at the last point that they share, so 1 to 28 March is compared with February.
- **What makes an earlier period complete?** Amounts can't show that, since a quiet day has none.
  The caller says on which day the records begin, and a period is complete if it began no earlier.

## Rules that must always hold
1. Every amount that's accepted counts in exactly one week, one month, one quarter and one year.
2. My totals are exact. An amount that's refused changes nothing.
3. A period so far is only compared with the matching part of an earlier one.
4. I'm never shown a projection unless a complete earlier period is behind it.
5. If I keep the pace that I'm given, I reach my target, and no slower pace would.
6. Time passing never changes a day that's still kept, and a mistyped date on an amount can't wipe
   out my history.
