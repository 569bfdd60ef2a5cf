// Keeps week, month, quarter and year-to-date totals under custom calendars, compares each with the
// same point in earlier periods, and projects the finish.

pub module

import ./core/calendar
import ./core/comparison
import ./core/layout
import ./core/occasion
import ./core/pace
import ./core/pairing
import ./core/progress
import ./core/projection
import ./core/refusal
import ./core/shape
import ./core/tracker
import ./core/weekday
import ./core/workdays

pub type StartDay = layout.StartDay

// Defining a calendar.
pub type Calendar = calendar.Calendar
pub type Rules = calendar.Rules
pub type Layout = layout.Layout
pub type Monthly = layout.Monthly
pub type Weekly = layout.Weekly
pub type Pattern = layout.Pattern
pub type YearStart = layout.YearStart
pub type InvalidLayout = layout.InvalidLayout
pub type Weekday = weekday.Weekday
pub type WorkingDays = workdays.WorkingDays
pub type Kind = calendar.Kind
pub type Period = calendar.Period

// Recording amounts.
pub type Tracker = tracker.Tracker
pub type History = tracker.History
pub type Refusal = refusal.Refusal

// Looking at a period so far.
pub type Baseline = tracker.Baseline
pub type Progress = progress.Progress
pub type Shape = shape.Shape
pub type Alignment = pairing.Alignment
pub type Comparison = comparison.Comparison
pub type Part = comparison.Part
pub type Projection = projection.Projection
pub type Method = projection.Method
pub type Occasion = occasion.Occasion
pub type Source = occasion.Source
pub type Days = pace.Days
pub type Pace = pace.Pace
pub type Needed = pace.Needed
