# Reviews

## 8 January 2027, of 3668a21
One bug, in a narrow case. Unless a case says otherwise, it has the default calendar, a history of 3
and 100 on each day, and its report is of the month through that day, by date.

### Bug: once the feed is a day ahead of my clock, one mistyped year erases a year of history
- **Input.** Records are from 1 January 2022, and today is 15 April 2026. Record 70 on 16 April 2026,
  as a feed from a later time zone would. My own clock still says 15 April, and I advance to it, but
  type the year as 2027.
- **Right answer.** No day is lost. NOTES.md's rule 6 says that a mistyped year can't wipe out my
  history, and its open question counts the loss of one year as breaking that. README.md called it
  proved that "if you mean today or a later date, but type a later year, nothing changes". Without the
  `record`, the same call is refused with `:too_far_ahead`.
- **What it did.** It accepted the date, and forgot all of 2022, for good. `first_day()` became
  1 January 2023, the kept total fell from 156,670 to 120,170, and 2025 had two earlier years in place
  of three. Typed correctly, the call is refused with `:before_today`, and loses nothing.
- A past date does the same with no `record`: on 15 April 2027, advancing to 13 April 2028 erased 2023.

### For the owner to decide
Each of these follows the rules as they're written, but could mislead a user. README.md didn't warn of
the first three.

1. **A monthly bill late in the month is multiplied or thinned out, even before the 28th.** With 10,000
   on every 27th, 26 March 2027 shows no change, but projects 22,900, or 42,700 with a history of 1. It
   ends at 13,000. 26 February projects 5,550, and ends at 12,700. In 2027, the projection is 10% or
   more out on 48 days. For a bill on the 25th that's 30 days, and on the 20th, 13.
2. **Naming a holiday that falls on a last day moves that day's bill.** Take 10,000 on last days, and
   name README.md's own spring holidays, and 29 May 2028. 20 May 2027 projects 3,100, and 20 May 2028
   projects 22,900. Both end at 13,000.
3. **By date, a month whose last day is named is passed over.** With those names and a history of 1,
   there's no projection on 20 June 2027, or even once June is over.
4. **One mistyped date in the feed spoils later reports.** With records from 2023, on 15 April 2027,
   record 5 on 10 March 2028. The month before `today()` is then 0 against 0, and projects 0. A report
   on 25 April 2027, which hasn't come, is answered. `advance_to` refuses the real date for 11 months,
   and `advance_to(today())` erases 2023.
5. **Days that a feed skips count as complete.** With records from January 2027 and nothing from March
   to May, 15 June projects 1,500, which it already has. Likewise, with those records and a business
   that opened in March, 2 April projects 1,133. Both months would end at 3,000.
6. **A bill on the 28th misses its partner.** With 10,000 on each, February 2027 gives 12,700 against
   2,800, and 30 March projects 17,469 for 13,000.
7. **By working days, days off can mislead.** If weekends stop bringing anything in April 2027, the
   15th gives 1,100 against 1,100, where by date it's against 1,500. If Monday 12 April is instead an
   unnamed holiday that brings 0, the week through the 13th projects 350 for 600.
8. **A sale whose days share a name repeats its last day.** If they bring 5,000 and 1,000 each year,
   20 November projects 4,800 for 8,800.

### What was tried
All of it ran from a separate program that added the package with `stet add`. These found nothing:
- README.md's three examples print what they say.
- Month, quarter and year starts agree with a separate calculation, for all 1,344 monthly and weekly
  calendars, from 2075 to 2105.
- About 73,000 reports on 1,336 random trackers gave no panic, and no percentage that was infinite or
  had the wrong sign. Each tracker's `daily_totals()` restored its days. They had dates at both ends of
  time, amounts, targets and histories at an Int's limits, listed months of 1 to 400 days, no working
  days, and nearly every day named.
- Time grows in step with the history. Recording and advancing through all 9,997 years took 2 s.
  Comparing and projecting a week against all 521,616 before it, in all three alignments, took 4 s.

## 8 January 2027, a second review, of e448a81
It looked where the one above didn't, and its cases have the same defaults. One new bug. The code
hasn't changed, so the bug above is still open.

### Bug: after a restart, one mistyped year wipes out the whole history
- **Input.** Records are from 1 January 2023 to 15 April 2027, and I've saved their `daily_totals()`.
  The next morning my program starts again, and I type today as 16 April 2072. It makes
  `Tracker.new(calendar, 1 January 2023, today)`, adds the saved totals, records 70 on 16 April 2027,
  and calls `advance_to(today)` before it reports. README.md's feed example makes those calls too, and
  nothing there says which dates to give a tracker that's being restored.
- **Right answer.** No day is lost, and the kept total is 156,670. NOTES.md's rule 6 says, with no
  exception, that a mistyped year can't wipe out my history. 2072 for 2027 is the very slip that the
  ticket in ef07d4b had mended.
- **What it did.** It accepted every call, and forgot every amount. `first_day()` became 1 January 2068
  and the kept total 0, so saving `daily_totals()` again would lose them for good. Typing 2028 forgot
  all of 2023. If the new tracker is given the last saved day as its today, both dates are refused with
  `:too_far_ahead`, as they are by a tracker that kept running.

### For the owner to decide
Each of these follows the rules as they're written, but could mislead a user.

1. **A month-end bill shows a false change by working days or by weekday.** Take 10,000 on each last
   working day, 100 on other working days and nothing on days off. By working days, all of December 2027
   gives 2,200 against 12,100, though it took 12,200. 30 December projects 2,300, and 25 March projects
   25,400, for months that end at 12,200. By date, 29 January projects 70,392 for 12,000, with only a
   weekend left. With 10,000 on last days, the projection by weekday is 10% or more out on 331 days of
   2027. Limits warns of such projections, but not of the comparisons, and doesn't give the remedy:
   naming each last working day "Close" made all of 2027 exact under those two alignments.
2. **A refund is multiplied, and a larger one can raise the projection.** With records from January 2027,
   15 April projects 3,000. A refund of 1,400 that day makes it 200, one of 1,500 makes it 0, and one of
   1,501 makes it 1,499. Likewise, one Monday with no sales projects 0 for its week by weekday.
3. **Refunding a named order spoils the next month.** Name 10 April 2027, with an order of 9,000, and
   refund that on the 14th. The order is left out of the usual days, but its refund isn't. So 5 May, with
   500 so far and no refund of its own, projects -161 for a month that ends at 3,100.
4. **Trying another calendar can cost history.** With records from 2023, on 15 April 2027, set a year
   from 6 April, advance a day, and set the default calendar back. 1 January to 5 April 2023 are gone,
   so 2026 has two earlier years in place of three.
5. **Restoring with the original `since` turns forgotten years into complete, empty ones.** With records
   from 2020, advance on 15 April 2027, and restore from 1 January 2020. 2025 is then compared with a
   2022 of 0, and 2022 adds up to 0. The old tracker refused that with `:before_records`.
6. **By date, a closed weekend is taken for a usual day.** Take 100 from Monday to Friday only. 3 May 2027
   projects 848 for 2,100. In 4-4-5 months, where the weekdays do line up, 24 September projects 2,167
   for 2,500. With Good Friday named and closed, the week through 25 March projects 467 for 400.
   README.md's first example goes by date, and it doesn't say which alignment suits such a business.
7. **`total_between` gives 0 if its dates are swapped,** with no refusal. Only a comment in the code
   says so.

### What was tried
All of it ran from separate programs that added the package with `stet add`. These found nothing:
- 77,508 reports on 1,500 random trackers agree with a separate model of README.md's rules, in exact
  fractions. That covers their periods, totals, comparisons, projections, occasions left and paces, for
  every layout, kind, alignment and baseline. The reports were mixed with records, advances and changes
  of calendar, and the days that each advance kept agree too.
- A `Progress`, and a copy of a tracker, stay as they were when the tracker changes.
- A caller's `stet test`, `stet release` and `stet prove deps` pass, though proofs/ isn't copied to it.
- With many days named, from 1,009 names, time still grows in step with the history. Comparing and
  projecting against all of 1,000 years, in all three alignments, took about half a second for each kind.
