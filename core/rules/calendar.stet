// What a calendar should say of its days and periods.

part of calendar

internal spec fn are_consecutive(days: [Day]) -> Bool {
  every at, day in days {
    time.epoch_day(day.date) == time.epoch_day(days[0].date) + at
  }
}

// No two of the days have the same place, so by date none can have two partners.
internal spec fn have_own_places(days: [Day]) -> Bool {
  every a in 0..days.size {
    every b in 0..a { days[a].place != days[b].place }
  }
}

// These are all of the period's days, in order.
internal spec fn Period.is_made_of(self, days: [Day]) -> Bool {
  days.size == time.epoch_day(@last) - time.epoch_day(@first) + 1
    and days.size >= 1
    and every at, day in days { time.epoch_day(day.date) == time.epoch_day(@first) + at }
}

internal spec fn Calendar.works_on(self, date: Date) -> Bool { @working_days.works_on(date) }

internal spec fn Calendar.name_on(self, date: Date) -> Text? { @occasions.get(date) }

// Of the days from `first` up to `end`, this is the last with the name, or none if none has it.
internal spec fn Calendar.is_latest(self, found: Date?, name: Text, first: Int, end: Int) -> Bool {
  (if found is some(date) {
    @name_on(date) == name and first <= time.epoch_day(date) < end
  })
    and every other: Date {
      if @name_on(other) == name and first <= time.epoch_day(other) < end {
        found is some(date) and time.epoch_day(other) <= time.epoch_day(date)
      }
    }
}

// The period is the one that has this kind and number.
internal spec fn Calendar.is_numbered(self, period: Period, kind: Kind, number: Int) -> Bool {
  0 <= number < @count(kind)
    and period.kind == kind
    and time.epoch_day(period.first) == @start(kind, number)
    and time.epoch_day(period.last) == @start(kind, number + 1) - 1
}

// The date has this place in the period of this kind that begins on the day `first`.
internal spec fn Calendar.is_place_of(
  self,
  place: Place,
  date: Date,
  kind: Kind,
  first: DayNumber,
) -> Bool {
  (month, day) = @month_and_day(date, kind, first)
  place.month == month and match place.day {
    :numbered(nth) => nth == day and not @is_last_day(date, kind)
    :last => @is_last_day(date, kind)
  }
}

internal spec fn Calendar.month_and_day(
  self,
  date: Date,
  kind: Kind,
  first: DayNumber,
) -> (Int, Int) {
  day = time.epoch_day(date)
  if kind is :week or not @has_day(first) or not @has_day(day) { return (0, day - first + 1) }
  month = @number_of(:month, day)
  day_of_month = match @layout {
    :monthly(_) => date.day
    :weekly(_) | :listed(_) => day - @start(:month, month) + 1
  }

  (month - @number_of(:month, first), day_of_month)
}

// Whether the date is a last day in a period of this kind. Weeks have none.
internal spec fn Calendar.is_last_day(self, date: Date, kind: Kind) -> Bool {
  kind is not :week and match @layout {
    :monthly(_) => time.date_of_epoch_day(time.epoch_day(date) + 1).day == 1
    :weekly(_) | :listed(_) => @period_of(:month, date) is some(month) and month.last == date
  }
}

// Each day has the working status, the name and the place that this calendar gives its date.
internal spec fn Calendar.has_labeled(self, days: [Day], kind: Kind, first: DayNumber) -> Bool {
  every day in days {
    day.is_working == @works_on(day.date)
      and day.name == @name_on(day.date)
      and @is_place_of(day.place, day.date, kind, first)
  }
}
