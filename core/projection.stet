// Projects a period's final total from the shapes of earlier periods.
//
// Each earlier period is split where this one has got to. Its average day before the split says
// what the days so far would usually bring, and its average day after it says the same for the days
// left. Going by averages, and not by totals, allows for periods with different numbers of days.
//
// Only gains set the scale, or only losses if the days so far usually bring a loss. If it went by
// net totals, one day's refund would be expected again from all the days left.
//
// Occasions are left out of all that. One that's left is expected to repeat its last amount, or if
// it has none, is projected as an ordinary day.

part estimate, split, rules/projection
part lemmas/estimate, lemmas/split, lemmas/one_projection, lemmas/two_projections

import time
import ./calendar { Day }
import ./counted { Counted }
import ./fraction { Fraction, Ratio }
import ./occasion { Occasion }
import ./pairing { Alignment, Pairs }
import ./refusal { Refusal }
import ./shape { Shape }

// - `scaled`: the days left will be as far above or below the usual as the days so far were.
// - `unscaled`: the days left will bring what they usually do.
//
// Both are only about the days that are projected as ordinary.
pub type Method = scaled | unscaled

// `occasions_left` is in date order.
pub data Projection { total: Int, method: Method, occasions_left: List<Occasion> = [] }

// Scaling waits until a tenth of the usual total is in. Before that, one early or late order would
// be multiplied many times over.
const most_to_multiply = 9

// Returns none if there's no earlier period, or if all of them are passed over.
internal fn project(
  current: Shape,
  earlier: [Shape],
  occasions_left: [Occasion],
  alignment: Alignment,
) -> Projection? {
  require every shape in earlier { shape.days_left() == 0 }
  spec basis = Basis { current, earlier, occasions_left, alignment }

  claim (succeeds and result is none) == not basis.can_project()
  claim fails
    == (basis.can_project() and not (Int.min_value() <= basis.finish() <= Int.max_value()))
  claim if fails { fails :too_large }
  claim if succeeds and result is some(found) {
    found.total == basis.finish()
      and found.method == basis.method()
      and found.occasions_left == occasions_left
  }

  usual = try average_estimate(current, earlier, occasions_left, alignment)
  (rest, method) = expected_rest(current, usual)
  known = with_repeats(current.total(), occasions_left)
  spec bottom = basis.expected_rest().bottom
  prove known.equals(Ratio { top: basis.known() * bottom, bottom })

  total = rest.plus(known).rounded() else fail Refusal.too_large
  Projection { total, method, occasions_left }
}

// Adds what the occasions left are expected to repeat. That may not fit in an Int, even if the
// whole projection does.
fn with_repeats(total: Int, occasions_left: [Occasion]) -> Fraction {
  claim result.is_whole(total + repeats(occasions_left))

  var sum = Fraction(total)
  for done, left in occasions_left {
    invariant sum.is_whole(total + repeats(occasions_left[..done]))

    if left.expected_from is some(source) { sum = sum.plus(Fraction(source.amount)) }
  }

  sum
}

fn expected_rest(current: Shape, usual: Estimate) -> (Fraction, Method) {
  claim every basis: Basis {
    if usual.is_usual_for(basis) and identical(current, basis.current) {
      result.0.equals(basis.expected_rest()) and result.1 == basis.method()
    }
  } by {
    usual_total_is_gains_and_losses(basis)
  }

  // With no pair of ordinary days, as after an opening holiday, nothing shows how it's doing.
  if not usual.has_ordinary_pair { return (usual.rest, :unscaled) }

  // A ratio means nothing if it mixes gains with losses.
  usual_so_far = usual.gains.plus(usual.losses)
  ratio = usual.rest.over(usual_so_far) else return (usual.rest, :unscaled)
  if ratio.sign() < 0 or not ratio.is_at_most(most_to_multiply) { return (usual.rest, :unscaled) }

  (so_far, usual_counted) = if usual_so_far.sign() > 0 {
    (current.ordinary_total(:gains), usual.gains)
  } else {
    (current.ordinary_total(:losses), usual.losses)
  }

  multiplier =
    usual.rest.over(usual_counted) else panic("a net gain has gains, and a net loss losses")
  (multiplier.times(so_far), :scaled)
}
