// What a projection should be, in exact arithmetic, from the finish down to a single day's likes.
// `Progress.project` claims to follow this, and core/promises/projections.stet says what comes of
// it.

part of projection

// What a projection is made from.
internal spec data Basis {
  current: Shape,
  earlier: List<Shape>,
  occasions_left: List<Occasion>,
  alignment: Alignment,
}

// There's an earlier period that isn't passed over.
internal spec fn Basis.can_project(self) -> Bool { @used().size > 0 }

// The projected total, which is rounded just once.
internal spec fn Basis.finish(self) -> Int { rounded_sum(@known(), @expected_rest()) }

spec fn rounded_sum(known: Int, rest: Ratio) -> Int {
  Ratio { top: rest.top + known * rest.bottom, bottom: rest.bottom }.nearest()
}

// What's never scaled: the whole total so far, and what the occasions left are expected to repeat.
spec fn Basis.known(self) -> Int { @current.total() + repeats(@occasions_left) }

spec fn repeats(occasions_left: [Occasion]) -> Int {
  occasions_left.sum(left => left.expected_from?.amount else 0)
}

// What's expected of the days left that are projected as ordinary.
internal spec fn Basis.expected_rest(self) -> Ratio {
  if @method() is :unscaled {
    return Ratio { top: @usual(:rest, :all_days), bottom: @bottom() }
  }

  @scaled_rest(if @usual(:so_far, :all_days) > 0 { :gains } else { :losses })
}

// It scales if there's a pair of ordinary days, the days so far usually bring a tenth or more, and
// the usual total so far and the usual rest aren't a gain and a loss.
internal spec fn Basis.method(self) -> Method {
  so_far = @usual(:so_far, :all_days)
  whole = so_far + @usual(:rest, :all_days)
  are_gains = so_far > 0 and so_far <= whole <= 10 * so_far
  are_losses = so_far < 0 and 10 * so_far <= whole <= so_far
  if @has_ordinary_pair(@used()) and (are_gains or are_losses) { :scaled } else { :unscaled }
}

spec fn Basis.has_ordinary_pair(self, shapes: [Shape]) -> Bool {
  any shape in shapes {
    pairing.has_ordinary_pair(@current.elapsed(), shape.days, @alignment)
  }
}

// The usual rest, times the total so far over the usual total so far. Only the days that are
// counted are in those last two.
internal spec fn Basis.scaled_rest(self, counted: Counted) -> Ratio {
  total = @current.ordinary_sum(@current.days_elapsed(), counted)
  ratio = fraction.ratio_of(@usual(:rest, :all_days), @usual(:so_far, counted))
  Ratio { top: ratio.top * total, bottom: ratio.bottom }
}

// The usual total so far or the usual rest, times `bottom`. It's the average of what the periods
// that are used say, each on its own.
spec fn Basis.usual(self, side: Side, counted: Counted) -> Int {
  opaque
  @added_up(@used(), side, counted)
}

spec fn Basis.added_up(self, shapes: [Shape], side: Side, counted: Counted) -> Int {
  shapes.sum(shape => @precedent(shape).usual_total(@days(side), side, counted, @unit()))
}

spec fn Basis.bottom(self) -> Int { @unit() * @used().size }

// The days so far, or the days left, that are projected as ordinary.
spec fn Basis.days(self, side: Side) -> List<Day> {
  match side {
    :so_far => @current.elapsed().filter(day => day.name is none)
    :rest => @current.left().filter(day => not is_repeat(day, @occasions_left))
  }
}

// The day is an occasion that has an earlier one to be expected from.
spec fn is_repeat(day: Day, occasions_left: [Occasion]) -> Bool {
  any left in occasions_left { left.date == day.date and left.expected_from is not none }
}

// The earlier periods that aren't passed over.
internal spec fn Basis.used(self) -> List<Shape> { @used_of(@earlier) }

spec fn Basis.used_of(self, shapes: [Shape]) -> List<Shape> {
  shapes.filter(shape => @can_use(shape))
}

// The earlier period has a like for each day that's projected as ordinary.
spec fn Basis.can_use(self, shape: Shape) -> Bool {
  @precedent(shape).has_likes_for(@days(:so_far)) and @precedent(shape).has_likes_for(@days(:rest))
}

// A common denominator for every average, since any number of the earlier days divides it.
spec fn Basis.unit(self) -> Int { factorial(@earlier.sum(shape => shape.days.size)) }

spec fn factorial(n: Int) -> Int {
  claim result >= 1

  if n <= 0 { 1 } else { n * factorial(n - 1) }
}

// The totals' average, times `unit`.
spec fn average(totals: [Int], counted: Counted, unit: Int) -> Int {
  if totals.size == 0 { 0 } else { counted.sum(totals) * (unit / totals.size) }
}

// One earlier period, as a guide to the current one.
spec data Precedent { current: Shape, earlier: Shape, alignment: Alignment }

spec fn Basis.precedent(self, earlier: Shape) -> Precedent {
  Precedent { current: @current, earlier, alignment: @alignment }
}

// By working days, a day off needs none.
spec fn Precedent.has_likes_for(self, days: [Day]) -> Bool {
  every day in days {
    @has_like(day) or (@alignment is :by_working_days and not day.is_working)
  }
}

// Adds up, for each day, the average of the earlier days that are like it, times `unit`.
spec fn Precedent.usual_total(self, days: [Day], side: Side, counted: Counted, unit: Int) -> Int {
  days.sum(day => average(@likes_for(day, side), counted, unit))
}

// The likes from the day's own side of the split, or else those from the other.
spec fn Precedent.likes_for(self, day: Day, side: Side) -> List<Int> {
  own = @likes(day, side)
  if own.size > 0 { own } else { @likes(day, side.other()) }
}

spec fn Side.other(self) -> Side {
  if self is :so_far { :rest } else { :so_far }
}

// An occasion is nobody's like.
spec fn Precedent.has_like(self, day: Day) -> Bool {
  any other in @earlier.days { other.name is none and @are_alike(day, other) }
}

spec fn Precedent.are_alike(self, a: Day, b: Day) -> Bool {
  match @alignment {
    :by_date => (a.place.day is :last) == (b.place.day is :last)
    :by_weekday => time.weekday_of(a.date) == time.weekday_of(b.date)
    :by_working_days => a.is_working == b.is_working
  }
}

// The totals of the earlier days that are like this one, on one side of the split.
spec fn Precedent.likes(self, like: Day, side: Side) -> List<Int> {
  @likes_among(@earlier.days.size, like, side)
}

// The same, among the first `count` days.
spec fn Precedent.likes_among(self, count: Int, like: Day, side: Side) -> List<Int> {
  range_list(0, count).filter(at => @is_like(at, like, side)).map(at => @earlier.total_at(at))
}

spec fn Precedent.is_like(self, at: Int, like: Day, side: Side) -> Bool {
  @earlier.days.get(at) is some(day)
    and day.name is none
    and @are_alike(like, day)
    and (side is :so_far) == is_before_split(@current.elapsed(), @earlier.days, at, @alignment)
}

// By weekday, the days with counterparts stand for the days so far. Otherwise an earlier period
// splits just after the last of those. So names don't move the split.
spec fn is_before_split(elapsed: [Day], earlier: [Day], at: Int, alignment: Alignment) -> Bool {
  if alignment is :by_weekday {
    return pairing.has_counterpart(earlier, at, elapsed, alignment)
  }

  any later in at..earlier.size { pairing.has_counterpart(earlier, later, elapsed, alignment) }
}
