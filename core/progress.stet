// One period so far, together with the earlier periods that it's measured against.

import ./comparison { Comparison }
import ./occasion { Occasion }
import ./pace { Days, Pace }
import ./pairing { Alignment }
import ./projection { Basis, Projection }
import ./refusal { Refusal }
import ./shape { Shape }

// A snapshot, which later changes to its tracker don't affect.
pub type Progress {
  pub readonly current: Shape,
  // Complete periods only, with the most recent first.
  pub readonly earlier: List<Shape>,
  internal readonly occasions_left: List<Occasion>,
}
  claim every shape in @earlier { shape.days_left() == 0 }

internal fn Progress.new(
  take current: Shape,
  take earlier: List<Shape>,
  take occasions_left: List<Occasion>,
) -> Progress {
  proved require every shape in earlier { shape.days_left() == 0 }

  Progress { current, earlier, occasions_left }
}

pub fn Progress.total(self) -> Int { @current.total() }

// Compares the period with each earlier one, most recent first. One with no partner for any day so
// far is left out.
pub fn Progress.compare(self, alignment: Alignment) -> List<Comparison> {
  spec partnered =
    @earlier.filter(shape => pairing.has_pair(@current.elapsed(), shape.days, alignment))

  claim result.size == partnered.size
  claim every i, found in result { found.is_of(@current, partnered[i], alignment) }

  // Neither side ever has more days than the other, whatever the alignment.
  claim every found in result { found.current.days.size == found.earlier.days.size }

  @earlier.filter_map(shape => comparison.compare(@current, shape, alignment))
}

// Projects the final total. An earlier period is passed over if it has no like for a day that's
// projected as ordinary, as when it had no working days. It's none if that leaves no earlier
// period.
pub fn Progress.project(self, alignment: Alignment) -> Projection? fails Refusal {
  spec basis = @basis(alignment)

  claim if @earlier.is_empty() { succeeds and result is none }
  claim (succeeds and result is none) == not basis.can_project()
  claim fails
    == (basis.can_project() and not (Int.min_value() <= basis.finish() <= Int.max_value()))
  claim if fails { fails :too_large }
  claim if succeeds and result is some(found) {
    found.total == basis.finish()
      and found.method == basis.method()
      and found.occasions_left == @occasions_left
  }

  // I'm only said to be ahead or behind if an ordinary day has a partner to be ahead of or behind.
  claim if succeeds and result is some(found) and found.method is :scaled {
    any shape in basis.used() {
      pairing.has_ordinary_pair(@current.elapsed(), shape.days, alignment)
    }
  }

  projection.project(@current, @earlier, @occasions_left, alignment)
}

internal spec fn Progress.basis(self, alignment: Alignment) -> Basis {
  Basis { current: @current, earlier: @earlier, occasions_left: @occasions_left, alignment }
}

// Says what each of the days left has to bring for the total to reach the target.
pub fn Progress.pace(self, target: Int, over: Days) -> Pace fails Refusal {
  spec days = if over is :all_days { @current.days_left() } else { @current.working_days_left() }

  claim fails == (target - @total() > Int.max_value())
  claim if fails { fails :too_large }
  claim if succeeds {
    match result {
      :reached => @total() >= target
      :out_of_days(shortfall) => days == 0 and shortfall == target - @total() and shortfall > 0
      :needs(needed) =>
        needed.days == days and needed.shortfall == target - @total() and needed.shortfall > 0
    }
  }

  // The pace is enough, and one less wouldn't be.
  claim if succeeds and result is :needs(needed) {
    @total() + (needed.per_day - 1) * days < target <= @total() + needed.per_day * days
  }

  pace.to_reach(target, @total(), match over {
    :all_days => @current.days_left()
    :working_days => @current.working_days_left()
  })
}
