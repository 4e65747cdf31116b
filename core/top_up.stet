// Finds the cheapest shelf stock that closes the gap to free shipping.

import ./baskets { Line }
import ./units { Cents }

// The last step on the way to a total: `quantity` copies of one candidate, on top of `base` cents.
type Step { base: Cents, candidate: Size, quantity: Size }

spec fn steps_add_up(steps: Map<Int, Step>, candidates: [Line]) -> Bool {
  every total, step in steps {
    step.candidate < candidates.size
      and total == step.base + candidates[step.candidate].price * step.quantity
  }
}

// Returns the cheapest choice of copies that costs from `gap` to `allowance`, or nothing if there's
// no such choice. A tie goes to the choice that reaches least far down the candidates.
//
// Taking candidates greedily would overspend, and on a tight allowance would miss answers, so this
// is a bounded subset sum. It visits each total below the gap at most twice for each candidate.
pub fn cheapest_top_up(candidates: [Line], gap: Cents, allowance: Cents) -> List<Line> {
  require gap > 0
  claim result.is_empty() or gap <= result.sum(line => line.price * line.quantity) <= allowance

  if gap > allowance or gap > candidates.sum(line => i128(line.price) * line.quantity) { return [] }

  var steps = Map<Int, Step>(), short_totals: List<Cents> = [0]
  var best: Cents = 0, ceiling: Int = allowance
  for candidate, line in candidates {
    // The totals that this candidate adds are left out, so that it isn't used twice.
    for at in 0..short_totals.size {
      base = short_totals[at]
      var total = base
      for quantity in 1..=line.quantity {
        invariant ceiling <= allowance and (best == 0 or gap <= best <= allowance)
        invariant total == base + line.price * (quantity - 1)

        if line.price == 0 or line.price > ceiling - total { break }
        total += line.price

        // A total that's already known gets its own turn as a base, with all the copies to spare.
        if steps.has(total) { break }
        steps[total] = Step { base, candidate, quantity }
        if total < gap {
          short_totals.push(total)
        } else {
          best = total
          ceiling = total - 1
        }
      }
    }

    if best == gap { break }
  }

  lines_for(best, steps, candidates)
}

// Follows the steps from a total back to zero.
fn lines_for(total: Cents, steps: Map<Int, Step>, candidates: [Line]) -> List<Line> {
  proved require steps_add_up(steps, candidates)
  claim result.sum(line => line.price * line.quantity) == total
  claim if total == 0 { result.is_empty() }

  var lines = List<Line>(), left = total
  while left > 0 {
    invariant left + lines.sum(line => line.price * line.quantity) == total

    step = steps.get(left) else panic("each total was reached by a step")
    lines.push(Line { ..candidates[step.candidate], quantity: step.quantity })
    left = step.base
  }

  lines.reversed()
}
