// What a comparison should hold.

part of comparison

// Each side is a part of its shape, and their days are partners as the alignment says.
internal spec fn Comparison.is_of(
  self,
  current: Shape,
  earlier: Shape,
  alignment: Alignment,
) -> Bool {
  @current.is_of(current)
    and @earlier.is_of(earlier)
    and @current.days.size > 0
    and @current.days.size == @earlier.days.size
    and @change == @current.total - @earlier.total
    and @current.lists_partners(current.elapsed(), earlier.days, alignment)
    and @earlier.lists_partners(earlier.days, current.elapsed(), alignment)
}

// Of these days, the part lists just those that have a partner among the others.
internal spec fn Part.lists_partners(
  self,
  days: [Day],
  others: [Day],
  alignment: Alignment,
) -> Bool {
  every at, day in days {
    @days.has(day.date) == pairing.has_partner(days, at, others, alignment)
  }
}

// The part lists days that the shape has counted, each once and in order, and has their total.
internal spec fn Part.is_of(self, shape: Shape) -> Bool {
  @period == shape.period
    and (every date in @days { 0 <= shape.position_of(date) < shape.days_elapsed() })
    and (every i in 1..@days.size { time.epoch_day(@days[i - 1]) < time.epoch_day(@days[i]) })
    and @total == @days.sum(date => shape.total_at(shape.position_of(date)))
}
