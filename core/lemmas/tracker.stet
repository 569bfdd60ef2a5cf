// A step in the proof of `advance_to`.

part of tracker

proof fn a_year_has_365_days_or_more(date: Date, later: Date) {
  claim if (later.month, later.day) == (date.month, date.day) and later.year > date.year {
    time.epoch_day(later) - time.epoch_day(date) >= 365
  }
}
