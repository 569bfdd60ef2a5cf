// A step in the proofs about a calendar's periods.

part of layout

internal proof fn months_rise(layout: Layout, week_start: Weekday, a: Int, b: Int) {
  require layout.fault() is none, 0 <= a < b <= layout.month_count()
  claim layout.month_start(a, week_start) < layout.month_start(b, week_start)
}
