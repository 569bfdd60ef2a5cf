// Steps in the proof of `project`.

part of projection

proof fn likes_are_sampled(basis: Basis, day: Day) {
  claim basis.has_like(day) == (basis.samples(day, true).size + basis.samples(day, false).size > 0)

  likes_are_sampled_from(basis, basis.earlier, day)
}

proof fn likes_are_sampled_from(basis: Basis, shapes: [Shape], day: Day) {
  claim (any shape in shapes {
    any other in shape.days { basis.are_alike(day, other) }
  }) == (basis.samples_of(shapes, day, true).size + basis.samples_of(shapes, day, false).size > 0)

  if shapes.last() is some(shape) {
    likes_are_sampled_from(basis, shapes[..shapes.size - 1], day)
    likes_are_sampled_in(basis, shape, shape.days.size, day)
  }
}

proof fn likes_are_sampled_in(basis: Basis, shape: Shape, count: Int, day: Day) {
  require 0 <= count <= shape.days.size
  claim shape.days[..count].count(other => basis.are_alike(day, other))
    == basis.samples_in(shape, count, day, true).size
      + basis.samples_in(shape, count, day, false).size

  if count > 0 { likes_are_sampled_in(basis, shape, count - 1, day) }
}
