// One period so far, together with the earlier periods that it's measured against.

import ./comparison { Comparison }
import ./matching { Alignment }
import ./projection { Projection }
import ./refusal { Refusal }
import ./shape { Shape }

// A snapshot, which later changes to its tracker don't affect.
pub type Progress {
  pub readonly current: Shape,
  // Complete periods only, with the most recent first.
  pub readonly earlier: List<Shape>,
}
  claim every shape in @earlier { shape.days_left() == 0 }

internal fn Progress.new(take current: Shape, take earlier: List<Shape>) -> Progress {
  proved require every shape in earlier { shape.days_left() == 0 }

  Progress { current, earlier }
}

pub fn Progress.total(self) -> Int { @current.total() }

// Compares the period with each earlier one, most recent first. One that matches none of the days
// so far is left out.
pub fn Progress.compare(self, alignment: Alignment) -> List<Comparison> {
  @earlier.filter_map(shape => comparison.compare(@current, shape, alignment))
}

// Projects the final total. It's none if there's no complete earlier period, or if those have no
// day like one of this period's, as when they had no working days.
pub fn Progress.project(self, alignment: Alignment) -> Projection? fails Refusal {
  projection.project(@current, @earlier, alignment)
}
