# Reviews

## 8 January 2027, of 3668a21
One bug, in a narrow case. Unless a case says otherwise, it has the default calendar, a history of 3
and 100 on each day, and its report is of the month through that day, by date.

### Bug: once the feed is a day ahead of my clock, one mistyped year erases a year of history
- **Input.** Records are from 1 January 2022, and today is 15 April 2026. Record 70 on 16 April 2026,
  as a feed from a later time zone would. My own clock still says 15 April, and I advance to it, but
  type the year as 2027.
- **Right answer.** No day is lost. NOTES.md's rule 6 says that a mistyped year can't wipe out my
  history, and its open question counts the loss of one year as breaking that. README.md called it
  proved that "if you mean today or a later date, but type a later year, nothing changes". Without the
  `record`, the same call is refused with `:too_far_ahead`.
- **What it did.** It accepted the date, and forgot all of 2022, for good. `first_day()` became
  1 January 2023, the kept total fell from 156,670 to 120,170, and 2025 had two earlier years in place
  of three. Typed correctly, the call is refused with `:before_today`, and loses nothing.
- A past date does the same with no `record`: on 15 April 2027, advancing to 13 April 2028 erased 2023.

### For the owner to decide
Each of these follows the rules as they're written, but could mislead a user. README.md didn't warn of
the first three.

1. **A monthly bill late in the month is multiplied or thinned out, even before the 28th.** With 10,000
   on every 27th, 26 March 2027 shows no change, but projects 22,900, or 42,700 with a history of 1. It
   ends at 13,000. 26 February projects 5,550, and ends at 12,700. In 2027, the projection is 10% or
   more out on 48 days. For a bill on the 25th that's 30 days, and on the 20th, 13.
2. **Naming a holiday that falls on a last day moves that day's bill.** Take 10,000 on last days, and
   name README.md's own spring holidays, and 29 May 2028. 20 May 2027 projects 3,100, and 20 May 2028
   projects 22,900. Both end at 13,000.
3. **By date, a month whose last day is named is passed over.** With those names and a history of 1,
   there's no projection on 20 June 2027, or even once June is over.
4. **One mistyped date in the feed spoils later reports.** With records from 2023, on 15 April 2027,
   record 5 on 10 March 2028. The month before `today()` is then 0 against 0, and projects 0. A report
   on 25 April 2027, which hasn't come, is answered. `advance_to` refuses the real date for 11 months,
   and `advance_to(today())` erases 2023.
5. **Days that a feed skips count as complete.** With records from January 2027 and nothing from March
   to May, 15 June projects 1,500, which it already has. Likewise, with those records and a business
   that opened in March, 2 April projects 1,133. Both months would end at 3,000.
6. **A bill on the 28th misses its partner.** With 10,000 on each, February 2027 gives 12,700 against
   2,800, and 30 March projects 17,469 for 13,000.
7. **By working days, days off can mislead.** If weekends stop bringing anything in April 2027, the
   15th gives 1,100 against 1,100, where by date it's against 1,500. If Monday 12 April is instead an
   unnamed holiday that brings 0, the week through the 13th projects 350 for 600.
8. **A sale whose days share a name repeats its last day.** If they bring 5,000 and 1,000 each year,
   20 November projects 4,800 for 8,800.

### What was tried
All of it ran from a separate program that added the package with `stet add`. These found nothing:
- README.md's three examples print what they say.
- Month, quarter and year starts agree with a separate calculation, for all 1,344 monthly and weekly
  calendars, from 2075 to 2105.
- About 73,000 reports on 1,336 random trackers gave no panic, and no percentage that was infinite or
  had the wrong sign. Each tracker's `daily_totals()` restored its days. They had dates at both ends of
  time, amounts, targets and histories at an Int's limits, listed months of 1 to 400 days, no working
  days, and nearly every day named.
- Time grows in step with the history. Recording and advancing through all 9,997 years took 2 s.
  Comparing and projecting a week against all 521,616 before it, in all three alignments, took 4 s.
