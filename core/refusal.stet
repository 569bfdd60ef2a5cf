// Why a call was refused. A call that's refused changes nothing.
pub type Refusal =
  | outside_calendar
  | before_records
  | after_today
  | before_today
  | too_large
  | too_far_ahead
  | out_of_order

Refusal is Shown {
  fn text(self) -> Text {
    match self {
      :outside_calendar => "the calendar doesn't cover that date"
      :before_records => "that reaches back before the first day that's kept"
      :after_today => "that date is after the tracker's today"
      :before_today => "the tracker's today can't move back"
      :too_large => "the amounts are too large to work with exactly"
      :too_far_ahead => "that date is 365 or more days after the tracker's today"
      :out_of_order => "the last date is before the first"
    }
  }
}
