// Steps in the proof of `part`.

part of comparison

proof fn sorted_dates_add_up(shape: Shape, positions: [Int], days: [Date]) {
  require every at in positions { 0 <= at < shape.days.size }
  require is_permutation(days, positions.map(at => shape.days[at].date))
  claim days.sum(date => shape.total_at(shape.position_of(date)))
    == positions.sum(at => shape.total_at(at))
}

proof fn sorted_dates_rise(shape: Shape, positions: [Int], days: [Date]) {
  require positions.all_distinct(at => at), every at in positions { 0 <= at < shape.days.size }
  require is_permutation(days, positions.map(at => shape.days[at].date))
  require every i in 1..days.size { days[i - 1] <= days[i] }
  claim every i in 1..days.size { time.epoch_day(days[i - 1]) < time.epoch_day(days[i]) }
  claim every at, day in shape.days { days.has(day.date) == positions.has(at) }

  dates = positions.map(at => shape.days[at].date)
  prove dates.all_distinct(date => time.epoch_day(date))
  prove every at, day in shape.days { dates.has(day.date) == positions.has(at) }
}
