// Makes the same calls on a tracker and on the model, and expects the same answers.

import random
import so_far { Alignment, Baseline, Days, Kind, Progress, Tracker }
import time { Date }
import ./drawn_calendars { DrawnCalendar, Offset, Plan }
import ./helpers { advance_in_steps, on, restored, shifted }
import ./model { Model, without_sign }

// The amounts that a tracker starts with.
type Trade = busy | losing | sparse | tiny | huge | huge_lately

data Setup {
  plan: Plan,
  trade: Trade,
  since: Offset,
  days_open: Offset,
  history: Int where 1 <= it <= 3,
  seed: u32,
}

data Question {
  kind: Kind,
  days_ago: u8,
  has_ended: Bool,
  baseline: Baseline,
  alignment: Alignment,
  target: Int,
}

fn check(tracker: Tracker, model: Model, question: Question) {
  Question { kind, baseline, alignment, .. } = question
  date = shifted(model.today, -Int(question.days_ago))
  progress = (if question.has_ended {
    tracker.through(kind, date, baseline)
  } else {
    tracker.before(kind, date, baseline)
  }) catch e {
    expect e is :before_records
      and (date < model.first_day or model.period(kind, date)[0] < model.first_day)
    return
  }

  period = model.period(kind, date)
  count = period.count(day => day < date or (day == date and question.has_ended))
  (elapsed, left) = (period[..count], period[count..])
  expect period[0] >= model.first_day
  expect progress.current.period.first.through(progress.current.period.last) == period
  expect progress.total() == model.total(elapsed)
  expect progress.current.running_totals == model.running_totals(elapsed)
  expect progress.current.working_days_elapsed() == elapsed.count(day => model.works(day))
  expect progress.current.working_days_left() == left.count(day => model.works(day))
  check_pace(progress, question.target, :all_days, left.size)
  check_pace(progress, question.target, :working_days, left.count(day => model.works(day)))

  earlier = model.earlier(kind, date, baseline)
  expect progress.earlier.map(shape => shape.total()) == earlier.map(days => model.total(days))
  for at, shape in progress.earlier {
    expect shape.period.first.through(shape.period.last) == earlier[at]
    expect shape.running_totals == model.running_totals(earlier[at])
  }

  pairs = earlier
    .map(days => model.partnered(kind, elapsed, days, alignment))
    .filter(pair => not pair.0.is_empty())
  comparisons = progress.compare(alignment)
  expect comparisons.map(found => (found.current.days, found.earlier.days)) == pairs
  for found in comparisons {
    expect found.current.total == model.total(found.current.days)
    expect found.earlier.total == model.total(found.earlier.days)
    expect found.change == found.current.total - found.earlier.total
  }

  occasions_left = model.occasions_left(left)
  expected = model.projection(kind, elapsed, left, earlier, alignment)
  (finish, method) = expected else {
    expect progress.project(alignment) is none
    return
  }

  if finish.nearest() is some(total) {
    expect progress.project(alignment) == so_far.Projection { total, method, occasions_left }
  } else {
    expect progress.project(alignment) fails :too_large
  }
}

fn check_pace(progress: Progress, target: Int, over: Days, days: Int) {
  missing = i128(target) - progress.total()
  if missing > Int.max_value() {
    expect progress.pace(target, over) fails :too_large
    return
  }

  match progress.pace(target, over) {
    :reached => expect missing <= 0
    :out_of_days(shortfall) => expect days == 0 and shortfall == missing and missing > 0
    :needs(needed) => {
      expect needed.days == days and needed.shortfall == missing and missing > 0
      expect i128(needed.per_day - 1) * days < missing <= i128(needed.per_day) * days
    }
  }
}

type DaysAgo = Int where -3 <= it <= 1500
type DaysAhead = Int where -500 <= it <= 500

type Step =
  | add(days_ago: DaysAgo, amount: i16)
  | add_any(days_ago: u8, amount: Int)
  | fill_up(days_ago: u8, is_loss: Bool)
  | record(days_ahead: DaysAhead, amount: Int)
  | advance(Offset)
  | set_calendar(plan: Plan, days_short: Offset)
  | restore
  | ask(Question)

type Steps = List<Step> where it.size <= 8

// A tracker, and a model that has been told the same things.
data Lockstep { tracker: Tracker, model: Model }

fn Lockstep.new(setup: Setup) -> Lockstep {
  first_day = shifted(on("2023-06-01"), setup.since)
  today = shifted(first_day, 2 * setup.days_open)

  // The first calendar has to cover the records, whatever its margins are.
  calendar = DrawnCalendar.new(setup.plan, shifted(first_day, -2), shifted(today, 2))
  var both = Lockstep {
    tracker: Tracker.new(calendar.build(), first_day, today, setup.history),
    model: Model { calendar, history: setup.history, amounts: Map(), first_day, today },
  }

  var rng = random.new(setup.seed)
  days = first_day.through(today)
  for at, date in days {
    both.add(date, draw_amount(setup.trade, at, days.size, edit rng))
  }

  both
}

// The amount for the day at this position, of `days` in all.
fn draw_amount(trade: Trade, at: Int, days: Int, edit rng: random.Rng) -> Int {
  match trade {
    :busy => rng.below(1000) - 200
    :losing => 200 - rng.below(1000)
    // These two give totals of 0, exact halves and exact tenths.
    :sparse => if rng.below(12) == 0 { rng.below(12) - 2 } else { 0 }
    :tiny => rng.below(4) - 1
    // These use up the room about two thirds of the way through.
    :huge => Int.max_value() / max(days, 4) / 1000 * (rng.below(4000) - 500)
    // These fit, but a projection from them may not.
    :huge_lately => if at >= days - 3 {
      Int.max_value() / 4 - rng.below(1000)
    } else {
      rng.below(1000)
    }
  }
}

fn Lockstep.add(edit self, date: Date, amount: Int) {
  if date < @model.first_day {
    expect @tracker.add(date, amount) fails :before_records
  } else if date > @model.today {
    expect @tracker.add(date, amount) fails :after_today
  } else if without_sign(i128(@model.total([date])) + amount) > @model.room_on(date) {
    expect @tracker.add(date, amount) fails :too_large
  } else {
    @tracker.add(date, amount)
    @model.amounts.get_or_insert(date, []).push(amount)
  }
}

fn Lockstep.record(edit self, date: Date, amount: Int) {
  if date < @model.first_day {
    expect @tracker.record(date, amount) fails :before_records
  } else if not @model.calendar.covers(date) {
    expect @tracker.record(date, amount) fails :outside_calendar
  } else if date >= shifted(@model.today, 365) {
    expect @tracker.record(date, amount) fails :too_far_ahead
  } else if without_sign(i128(@model.total([date])) + amount) > @model.room_on(date) {
    expect @tracker.record(date, amount) fails :too_large
  } else {
    @tracker.record(date, amount)
    @model.today = max(@model.today, date)
    @model.amounts.get_or_insert(date, []).push(amount)
  }
}

// Gives the date the largest total that there's room for, and then tries one more.
fn Lockstep.fill_up(edit self, date: Date, is_loss: Bool) {
  sign = if is_loss { -1 } else { 1 }
  @add(date, -@model.total([date]))
  @add(date, sign * Int(@model.room_on(date)))
  @add(date, sign)
}

fn Lockstep.advance_to(edit self, today: Date) {
  if @model.calendar.covers(today) {
    if today < shifted(@model.today, 365) {
      @tracker.advance_to(today)
    } else {
      expect @tracker.advance_to(today) fails :too_far_ahead
      expect @tracker.today() == @model.today
      advance_in_steps(edit @tracker, today)
    }

    @model.today = today
  } else {
    expect @tracker.advance_to(today) fails :outside_calendar
  }
}

// Listed months are made for a today that's `days_short` too early, so some end too soon.
fn Lockstep.set_calendar(edit self, take plan: Plan, days_short: Int) {
  calendar = DrawnCalendar.new(plan, @model.first_day, shifted(@model.today, -days_short))
  if calendar.covers(@model.first_day) and calendar.covers(@model.today) {
    @tracker.set_calendar(calendar.build())
    @model.calendar = calendar
  } else {
    expect @tracker.set_calendar(calendar.build()) fails :outside_calendar
  }
}

// Carries on with a new tracker that's made from the saved totals, as after a restart.
fn Lockstep.restore(edit self) {
  restarted = restored(@tracker.daily_totals(), @model.calendar.rules(), @model.history)
  expect restarted == @tracker
  @tracker = restarted
}

test "a tracker agrees with a plain model" (setup: Setup, steps: Steps, last: Question) {
  set_time_limit(120s)
  var both = Lockstep.new(setup)
  for step in steps {
    match step {
      :add(days_ago, amount) => both.add(shifted(both.model.today, -days_ago), amount)
      :add_any(days_ago, amount) => both.add(shifted(both.model.today, -Int(days_ago)), amount)
      :fill_up(days_ago, is_loss) =>
        both.fill_up(shifted(both.model.today, -Int(days_ago)), is_loss)
      :record(days_ahead, amount) => both.record(shifted(both.model.today, days_ahead), amount)
      :advance(days) => both.advance_to(shifted(both.model.today, days))
      :set_calendar(plan, days_short) => both.set_calendar(plan, days_short)
      :restore => both.restore()
      :ask(question) => check(both.tracker, both.model, question)
    }

    expect both.tracker.first_day() == both.model.first_day
    expect both.tracker.today() == both.model.today
  }

  Lockstep { tracker, model } = both
  check(tracker, model, last)
  kept = model.first_day.through(model.today)
  expect tracker.daily_totals() == kept.map(date => (date, model.total([date])))
  expect tracker.total_between(model.first_day, model.today) == model.total(kept)
}

// Drawn questions are often about a period that has no earlier one, so this asks all of them.
test "every report on a day agrees with the model" (setup: Setup, has_ended: Bool, target: Int) {
  set_time_limit(120s)
  Lockstep { tracker, model } = Lockstep.new(setup)
  for kind in Kind.all {
    for baseline in Baseline.all {
      for alignment in Alignment.all {
        check(tracker, model, Question {
          kind,
          days_ago: 0,
          has_ended,
          baseline,
          alignment,
          target,
        })
      }
    }
  }
}
