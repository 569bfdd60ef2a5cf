# This Period So Far

Halfway through a month, comparing its total with all of last month tells a manager nothing. This Stet
package keeps week, month, quarter and year-to-date totals under your own calendar, and compares each
with the same point in earlier periods. It also projects the finish, and gives the daily pace that
would reach a target. You pass in every date and amount, and it reads no clock and no files.

## Getting started
Make a program, and add this package to it:

```sh
stet new report tool empty
cd report
stet add PATH_TO_THIS_FOLDER local/so_far
```

Put this in src/main.stet, and run it with `stet run`. It reports on April for a business that trades
from Monday to Friday, and prints the four lines that its comments show.

```stet
import local/so_far { Calendar, Tracker }
import time { Date }

fn main() {
  calendar = Calendar.new()  // Ordinary months, with work from Monday to Friday.
  since = Date { year: 2027, month: 3, day: 1 }  // Your records are complete from this day on.
  today = Date { year: 2027, month: 4, day: 16 }
  var sales = Tracker.new(calendar, since, today)
  for date in since.through(today) {
    if calendar.is_working_day(date) { sales.add(date, if date.month == 3 { 100 } else { 120 }) }
  }

  // Today isn't over, so count the days before it.
  month = sales.before(:month, today)
  Console.print("so far {month.total()}")  // so far 1320

  // This business only trades on working days. For another, choose from the table below.
  for found in month.compare(:by_working_days) {
    Console.print("{found.current.total} against {found.earlier.total}")  // 1320 against 1100
  }

  if month.project(:by_working_days) is some(finish) {
    Console.print("heading for {finish.total}")  // heading for 2640
  }

  if month.pace(3300, :working_days) is :needs(needed) {
    Console.print("{needed.per_day} a day for {needed.days} days")  // 180 a day for 11 days
  }
}
```

A `Calendar` defines your periods and working days, and a `Tracker` keeps a total for each day. Asking
the tracker about a period so far gives a report, whose type is `Progress`.

For a longer example, with named holidays and all four kinds of period, run `stet run demo/main.stet`
in this folder.

## Choosing an alignment
An *alignment* says which days of an earlier period are set against the days so far. **Choose the one
that suits your business,** because the wrong one gives misleading answers with no warning.

| If your business | Use |
|-|-|
| only trades on working days | `:by_working_days` |
| has weekdays that differ, as with a shop's busy Saturday | `:by_weekday` |
| has days that are all alike, or amounts that follow the date | `:by_date` |

Going by date serves a Monday-to-Friday business badly. Say that it takes 100 on each working day from
January 2027. On Monday 3 May, the month by date gives 100 against April's 200, and projects 848. By
working days or by weekday, it gives 100 against 100, and projects the 2,100 that it will take.

## Calendars
`Calendar.new()` has ordinary months, weeks that begin on Monday, and work from Monday to Friday. To
change those, pass it `Rules { layout, week_start, working_days, occasions }`, with any left out.

| For | Write |
|-|-|
| A year from 6 April | `layout: :monthly(Monthly { first_month: 4, start_day: 6 })` |
| A 4-5-4 retail year | `layout: :weekly(Weekly { pattern: :four_five_four, first_month: 2 }), week_start: :sunday` |
| 13 months of four weeks | `layout: :weekly(Weekly { pattern: :thirteen_fours })` |
| Months of your own | `layout: :listed(dates)`, with 12 first days for each year, and then the day after the end |
| Other working days | `working_days: WorkingDays { weekdays: [:saturday, :sunday], holidays, extra_days }`, where the last two are Sets of dates |

`calendar.period_of(kind, date)` finds a date's `:week`, `:month`, `:quarter` or `:year`.

## Occasions
A date with a name is an *occasion*, and other days are *ordinary*. An occasion is only compared with a
day of the same name, and what it brought never changes what's expected of an ordinary day.

**Name your holidays,** in past years too, as well as sales and one-off days. By date or weekday, a
holiday with no name looks like a bad day, and spoils weeks of reports.

```stet
import local/so_far { Calendar, Rules, WorkingDays }
import time { Date }

fn main() {
  holidays = [Date { year: 2026, month: 5, day: 25 }, Date { year: 2027, month: 5, day: 31 }]
  var occasions = Map<Date, Text>()
  for date in holidays { occasions[date] = "Spring holiday" }
  occasions[Date { year: 2027, month: 3, day: 3 }] = "Big order"

  // A name doesn't make a day off, so give the holidays as both.
  working_days = WorkingDays { holidays: Set.of(holidays) }
  calendar = Calendar.new(Rules { working_days, occasions })
  Console.print(calendar.name_of(holidays[1]) else "ordinary")  // Spring holiday
}
```

Any text is a name, many dates can share one, and only identical names match. Dates outside the
calendar can have names too. A name changes no working status or period, and no total, shape or pace.

**If you bill on each month's last working day, give those days one name,** including the ones that are
still to come. Otherwise the bill can show a false change and spoil projections, as Limits says.

```stet
import local/so_far { Calendar, Rules, Tracker }
import time { Date }

fn main() {
  (since, today) = (Date { year: 2027, month: 1, day: 1 }, Date { year: 2027, month: 12, day: 31 })
  plain = Calendar.new()  // Give this the same working days and holidays as your own.
  worked = since.through(today).filter(date => plain.is_working_day(date))

  // The list has to reach a month's end, or that month's name would go on the wrong day.
  var occasions = Map<Date, Text>()
  for days in worked.chunks_by(date => date.month) { occasions[days[days.size - 1]] = "Close" }

  var sales = Tracker.new(Calendar.new(Rules { occasions }), since, today)
  for date in worked { sales.add(date, if occasions.has(date) { 10_000 } else { 100 }) }

  found = sales.through(:month, today).compare(:by_working_days)[0]
  Console.print("{found.current.total} against {found.earlier.total}")  // 12100 against 12100

  if sales.before(:month, today).project(:by_working_days) is some(finish) {
    Console.print("heading for {finish.total}")  // heading for 12200
  }
}
```

## Recording
Amounts are whole numbers, so count money in cents. A day with no amounts counts as 0, and an earlier
period is complete if it began no earlier than the records, however empty it is.

| Call | What it does |
|-|-|
| `Tracker.new(calendar, since, today, history: 3)` | Keeps every day from `since` on. `history` is how many earlier periods a report uses. |
| `add(date, amount)` | Adds to any day from `first_day()` to `today()`, in any order. Refunds are negative. |
| `record(date, amount)` | Adds too, but first moves today to the date if that's later, even for an amount of 0. Days that it skips count as 0, and can be given amounts later. It refuses a later date just as `advance_to` would. |
| `advance_to(today)` | Moves today forward, as when a day begins. It can't be undone, so a date 365 or more days after today is refused with `:too_far_ahead`. A tracker that was idle for longer advances in steps. |
| `before(kind, date)`, `through(kind, date)` | Returns the period's `Progress` at the start or the end of that date. Add `:previous_years` to measure it against the same period in earlier years. |
| `total_between(first, last)` | Adds up the days from `first` to `last`, including both. If both are kept, but `last` is before `first`, it's refused with `:out_of_order`. |
| `set_calendar(calendar)` | Changes the holidays, the names or the periods, for past days too. |
| `daily_totals()` | Lists every day with its total, for you to save. |

A call that can't be answered exactly fails with a `Refusal`, and changes nothing. So if your records
begin in July, asking for that year so far fails with `:before_records`.

Use `record` for a feed of dated amounts. **You still need to advance before you report on a day that
the feed hasn't reached,** or the report fails with `:after_today`.

```stet
import local/so_far { Calendar, Tracker }
import time { Date }

fn april(day: Int) -> Date { Date { year: 2027, month: 4, day } }

fn main() {
  var sales = Tracker.new(Calendar.new(), april(1), april(1))
  for (date, amount) in [(april(2), 70), (april(5), 300), (april(3), -50)] {
    sales.record(date, amount)
  }

  // Nothing has come in yet on the 6th.
  sales.advance_to(april(6))
  Console.print("so far {sales.before(:month, april(6)).total()}")  // so far 320
}
```

Give `advance_to` a date from your own clock, which may be one that the feed has just reached.

## Saving and restoring
Save `daily_totals()`, and your calendar's rules. To restore, **give a new tracker the first and last
saved days as its dates,** and add the totals. Only then advance to your clock's date, so that a
mistyped year can be refused.

```stet
import local/so_far { Calendar, Tracker }
import time { Date }

fn restore(saved: [(Date, Int)]) -> Tracker {
  (first, last) = (saved[0].0, saved[saved.size - 1].0)
  var sales = Tracker.new(Calendar.new(), first, last)
  for (date, total) in saved { sales.add(date, total) }
  sales
}

fn main() {
  (since, today) = (Date { year: 2020, month: 1, day: 1 }, Date { year: 2027, month: 4, day: 15 })
  var sales = Tracker.new(Calendar.new(), since, today)
  for date in since.through(today) { sales.add(date, 100) }
  saved = sales.daily_totals()

  // The next morning, after a restart.
  var restored = restore(saved)
  restored.advance_to(Date { year: 2027, month: 4, day: 16 })
  Console.print("{restored.first_day()} to {restored.today()}")  // 2020-01-01 to 2027-04-16

  recent = restore(saved.filter(((date, _)) => date.year >= 2023))
  Console.print("{recent.first_day()} to {recent.today()}")  // 2023-01-01 to 2027-04-15
}
```

A tracker never forgets a day, so **it grows with its days,** by one Int for each. To shed old years,
restore from a later day, as `recent` does.

## Reading a report
A report is a snapshot, which later changes to its tracker don't affect. Its `total()` is the total so
far. Its `current` and `earlier` are the periods' shapes, whose `running_totals` you can chart.

### Comparing
`compare(alignment)` pairs each day so far with its *partner* in an earlier period. It gives both sides'
days and totals for each complete earlier period, most recent first, with `change` and
`percent_change()`. An earlier period with no partner for any day so far gives no comparison.

| Alignment | Which ordinary days are partners |
|-|-|
| `:by_date` | Those with the same date, such as the 15th of a quarter's second month. In weekly or listed months, that's the month's 15th day. A last day pairs only with the corresponding month's last day. |
| `:by_weekday` | The first Monday and the first Monday, the second and the second, and so on. |
| `:by_working_days` | The nth working day and the nth. Only this one allows for holidays that have no name. |

Under every alignment, the nth day so far with a name pairs with the earlier period's nth day with that
name, wherever that falls, working day or not. An occasion has no other partner. It still counts in
numbering dates, weekdays and working days, but a pair from the table is dropped if either day is one.

Days with no partner are left out on both sides, wherever they fall, so both sides have the same number
of days. On 30 March 2027, only 1 to 27 March is compared by date with February, so show
`found.current.total` beside it, and not `total()`.

In the monthly layout, whatever its start day, a last day is the ordinary calendar's, such as 31 March.
In weekly and listed layouts, it's the month's own. Weeks have no last days.

### Projecting
`project(alignment)` estimates the period's final total. It starts from the total so far, and learns
from earlier periods what the days left would usually bring. If this period is running a fifth above
the usual so far, it expects the days left to be a fifth above the usual too. Early in a period there's
too little to go on, so it expects just the usual. An occasion that's still to come is expected to
bring what it did last time. There's no projection until there's a complete earlier period.

### A projection's exact rule
A projection's `total` adds up three things:
1. The whole total so far.
2. For each occasion that's left, what the latest kept day with its name brought, looking only before
   the days left. That's never scaled. If there's no such day, it's projected as an ordinary day.
3. What the days left that are projected as ordinary are expected to bring.

Its `occasions_left` are in date order. Each has a `date`, a `name` and `expected_from`, which is
that earlier day's `date` and `amount`, or none.

The rest of this rule gives the third of those. It covers only the days that are projected as ordinary,
even in "the total so far". From each earlier period alone, it works out what the days so far and the
days left would usually bring. Averaged over those periods, these are the *usual total so far* and the
*usual rest*. It then scales the usual rest by how this period is doing.

**The split.** Each earlier period is split into the days that stand for the days so far, and the rest.
By date or working days, it splits just after its last partnered day, and is all "rest" if it has none.
By weekday, it splits into its partnered days and the others. The split goes by the partners that there
would be with no names.

**Likes.** Each day of this period would usually bring the average of its *likes* on its own side of the
split, or failing those, on the other. Days are alike if they share a weekday, or a working status, as
the alignment says. By date, last days are like only last days, and other days like other days. An
earlier period's occasions are nobody's likes.

An earlier period is passed over if it has no like for some day of this one, though by working days a
day off needs none. If all are passed over, there's no projection.

**The scale.** The scale is the total so far over the usual total so far. If the usual total so far is a
gain, each day that's a loss counts as 0 in both, and in earlier periods that's before their days are
averaged. If it's a loss, each day that's a gain counts as 0 instead. Everything else counts every loss
and gain. So with 100 a day, a refund of 1,400 on 15 April takes the month's projection from 3,000 to
1,500: the 100 so far, and a usual rest of 1,500 that's scaled by 1,400 over 1,500.

It doesn't scale, and its `method` is `:unscaled`:
- until a period that's used has a pair of ordinary days with this one, so by working days, not before
  the first working day
- until the days so far would usually have brought a tenth of the total
- if one of the usual total so far and the usual rest is a gain, and the other a loss

### Reaching a target
`pace(target, over)` spreads the shortfall over the `:working_days` or `:all_days` that are left. It
returns `:needs(needed)`, `:reached` or `:out_of_days(shortfall)`.

## Limits

### Dates and records
- `record` and `advance_to` can't tell that a date less than 365 days ahead is mistyped, and
  `Tracker.new` takes any today in the calendar. No history is lost, but today can't move back. To undo
  it, restore from the `daily_totals()` up to the right day, and then add any amount that had the wrong
  date on its right one.
- Records that are said to begin before a business opened make its projections too low, since the empty
  periods count as complete.

### Refunds
- Only a day's total is kept, so a refund up to that day's takings looks like a slow day, and lowers the
  scale. An earlier period's refund can be expected again, as part of the usual rest. Naming a large
  refund's day keeps it out of what's expected of ordinary days.

### Monthly bills
- By date, a bill on a fixed 28th, 29th or 30th can miss its partner, since in some months that date is
  a last day, or doesn't exist.
- A large bill late in the month can put a projection far out, since it's averaged over months of
  different lengths. By date, with 100 a day and 10,000 on each 27th, 26 March 2027 projects 22,900 for
  a month that ends at 13,000.
- By working days or by weekday, a bill on each month's last working day can show a false change, and
  put a projection far out, with no warning. The package can't tell which day you bill on. Take 10,000
  on that day and 100 on other working days, from January 2027. By working days, December gives 2,200
  against 12,100, though it took 12,200, and 30 December projects 2,300. By weekday, February gives
  11,900 against 2,000, and 30 December projects 3,560. The remedy is to give every month's last working
  day the same name, as Occasions shows.
- A bill that falls on an occasion counts as what that occasion brought. So it's missing from the
  projection that time, and is expected again on the next day with that name.

### Days off
- By working days, what days off bring isn't compared.
- By working days, a holiday is a day off like any other. So if your weekends bring something, a holiday
  that has brought nothing makes a scaled projection too low, unless you name it.

### Occasions and projections
- An occasion is expected to repeat its last amount, with no growth. If a sale's days share one name,
  each that's left repeats just the latest of them, so give days that differ their own names.
- By weekday, an earlier week with an occasion can be passed over, since it has no like for that
  weekday. By date, so can a month whose last day is an occasion. That may leave no projection.

## What's proved
Stet's prover has shown that the following hold for every input, in every call that doesn't panic. A
refused call's `Refusal` is a true reason for it. To check the proofs, run `stet prove` in this folder.

**Recording**
- Every date that a tracker accepts is in exactly one period of each kind.
- A week has seven days, and begins on `week_start`.
- A new tracker has just the days from `since` to `today`, all at 0. It's refused only if those dates
  are out of order or outside the calendar.
- No call makes a tracker forget a day, whatever date or calendar it's given. Only `add` and `record`
  change a day's total.
- An accepted amount changes its own day by just that much, and no other day. An amount is refused
  only for its date or for overflow, and then nothing changes.
- After `record` accepts an amount, today is the later of its date and the today before, and any days
  that it skipped are at 0.
- `record` is refused just when the date is before the days that are kept, outside the calendar, or 365
  or more days ahead, or the amount is too large, in that order. Today doesn't move then.
- Advancing moves today to the date, and any days that it skipped are at 0.
- Advancing is refused just when the date is before today, outside the calendar, or 365 or more days
  ahead, in that order. So typing a later year by mistake changes nothing, as long as the date that you
  meant isn't before the tracker's `today()`. Limits, above, says what can happen if it is.
- A new calendar is accepted just when it covers the days that are kept, and it changes no day's total.
- `daily_totals()` lists every day that's kept, in order, with its total.
- `total_between` is the exact sum of its days. It's refused just when a date isn't kept, or failing
  that, when the last is before the first.

**A period so far**
- Its total, and every running total of it and of the earlier periods, is the exact sum of its days.
- The earlier periods are those just before this one, or with `:previous_years`, this one in earlier
  years, which for a week is 52 weeks back each time. They're most recent first, with none twice.
  There are `history` of them, unless the next would begin before the days that are kept.
- Each earlier period is complete. That means that all its days are kept, even if they got no amounts.
- Each day's name, its working status, its date in the period, and whether it's a last day, are the
  calendar's.
- A report never depends on the amounts of its days left, or of later days.

**Comparisons**
- There's one for each earlier period that has a partner for some day so far, in the same order.
- Each side lists days of its own period, each once, and none that's still to come. Its total is the
  exact sum of the recorded amounts on those dates, and `change` is the difference.
- Each side has just the days that have a partner on the other, and both have the same number of days.
  An occasion's only partner has its name, and an ordinary day's is ordinary.

**Projections and pace**
- There's no projection without a complete earlier period. With one, there's always a projection,
  unless it doesn't fit in an Int, or every earlier period is passed over.
- Its total and `method` follow the rule above, in exact arithmetic that's rounded once.
  core/rules/projection.stet gives that rule in full. Nothing says how good a forecast it is, and
  Limits, above, has cases where it's poor.
- It's only scaled if some ordinary day so far has a partner in an earlier period that's used.
- It lists just the occasions left, in order. Each is expected from the latest kept day with its name
  before the days left, at the amount that's recorded there, or from none if there's no such day.
- What occasions brought never changes `method`, or what's expected of the ordinary days left before
  rounding.
- A larger refund in this period never raises its projection.
- If the days that it draws on have no losses, or no gains, the scale is just the ordinary days' total
  so far over their usual total.
- If each period, including this one, takes its own fixed amount every day, no two of those amounts have
  opposite signs, and no occasion is left, a scaled projection is exactly where this one ends. By
  working days, that's only proved if this one has no day off.
- If no day that it draws on is negative, a projection is never below the total so far. A finished
  period's projection, if it has one, is its total.
- A pace reaches the target in the days left, or the calendar's working days among them, and one less
  a day wouldn't.

## What's only tested
Indexes and arithmetic are checked at run time. That those checks never fail is only tested, with
amounts up to the largest that's accepted. These are only tested too:
- Where months, quarters and years begin, which dates a calendar covers, and which lists of months are
  refused. The proofs take those periods as they are.
- That adding `daily_totals()` to a new tracker restores the old one.
- `percent_change()`.
- That names move no period.
- That a report stays as it was when its tracker changes.

To run the tests, run `stet test` in this folder. Besides examples, tests/lockstep.tests runs the
package beside a plain model. It draws every layout, listed months of 1 to 45 days, holidays,
shutdowns, extra days, no names or many, changes of calendar, and busy, sparse, losing and very large
amounts.

On the same calendars, and without the model's rules, tests/businesses.tests checks that a steady
business sees no change, even if each name brings an amount of its own. With no names, it also checks
that by date one that bills on last days is projected exactly, and that what a refund takes beyond its
day's takings counts just once.
