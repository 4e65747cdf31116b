// Finds the cheapest shelf stock that closes the gap to free shipping.

import ./baskets { Line, copies_of }
import ./units { Cents, Price }

// Returns the wanted stock that a supplier has, in the order that it was wished for.
pub fn wanted_lines(wishes: Map<Text, Size>, prices: Map<Text, Price>) -> List<Line> {
  claim every line in result { prices.get(line.isbn) == line.price }
  claim every isbn: Text {
    copies_of(result, isbn) == if prices.has(isbn) { wishes.get(isbn) else 0 } else { 0 }
  }

  var lines = List<Line>()
  for isbn, quantity in wishes {
    if quantity > 0 and prices.get(isbn) is some(price) {
      lines.push(Line { isbn, price, quantity })
    }
  }

  lines
}

// The last step on the way to a total: `quantity` copies of one candidate, on top of `base` cents.
type Step { base: Cents, candidate: Size, quantity: Size }

spec fn steps_add_up(steps: Map<Int, Step>, candidates: [Line]) -> Bool {
  every total, step in steps {
    step.candidate < candidates.size
      and total == step.base + candidates[step.candidate].price * step.quantity
  }
}

// Says whether a total is zero, or was reached with just the first `count` candidates.
spec fn is_reached_by(total: Int, count: Int, steps: Map<Int, Step>) -> Bool {
  total == 0 or (steps.get(total) is some(step) and step.candidate < count)
}

// Says whether each step takes no more than its candidate has, and follows only earlier candidates.
spec fn steps_use_each_once(steps: Map<Int, Step>, candidates: [Line]) -> Bool {
  every _, step in steps {
    step.candidate < candidates.size
      and step.quantity <= candidates[step.candidate].quantity
      and is_reached_by(step.base, step.candidate, steps)
  }
}

// Says whether the lines have only the candidates' titles and prices, and no more copies of any.
pub spec fn is_chosen_from(lines: [Line], candidates: [Line]) -> Bool {
  every line in lines {
    any candidate in candidates {
      candidate.isbn == line.isbn and candidate.price == line.price
    }
  } and every isbn: Text { copies_of(lines, isbn) <= copies_of(candidates, isbn) }
}

// Returns the cheapest choice of copies that costs from `gap` to `allowance`, or nothing if there's
// no such choice. A tie goes to the choice that reaches least far down the candidates.
//
// Taking candidates greedily would overspend, and on a tight allowance would miss answers, so this
// is a bounded subset sum. It visits each total below the gap at most twice for each candidate.
pub fn cheapest_top_up(candidates: [Line], gap: Cents, allowance: Cents) -> List<Line> {
  require gap > 0
  claim result.is_empty() or gap <= result.sum(line => line.price * line.quantity) <= allowance
  claim is_chosen_from(result, candidates)

  if gap > allowance or gap > candidates.sum(line => i128(line.price) * line.quantity) { return [] }

  var steps = Map<Int, Step>(), short_totals: List<Cents> = [0]
  var best: Cents = 0, ceiling: Int = allowance
  for candidate, line in candidates {
    invariant steps_use_each_once(steps, candidates)
    invariant every known in short_totals { is_reached_by(known, candidate, steps) }

    // The totals that this candidate adds are left out, so that it isn't used twice.
    spec bases = short_totals
    for at in 0..short_totals.size {
      invariant steps_use_each_once(steps, candidates) and bases.is_prefix_of(short_totals)
      invariant every known in bases { is_reached_by(known, candidate, steps) }
      invariant every known in short_totals { is_reached_by(known, candidate + 1, steps) }

      base = short_totals[at]
      var total = base
      for quantity in 1..=line.quantity {
        invariant ceiling <= allowance and (best == 0 or gap <= best <= allowance)
        invariant total == base + line.price * (quantity - 1)
        invariant steps_use_each_once(steps, candidates) and bases.is_prefix_of(short_totals)
        invariant every known in bases { is_reached_by(known, candidate, steps) }
        invariant every known in short_totals { is_reached_by(known, candidate + 1, steps) }

        if line.price == 0 or line.price > ceiling - total { break }
        total += line.price

        // A total that's already known gets its own turn as a base, with all the copies to spare.
        if steps.has(total) { break }
        steps[total] = Step { base, candidate, quantity }
        if total < gap {
          short_totals.push(total)
        } else {
          best = total
          ceiling = total - 1
        }
      }
    }

    if best == gap { break }
  }

  lines_for(best, steps, candidates)
}

// Follows the steps from a total back to zero.
fn lines_for(total: Cents, steps: Map<Int, Step>, candidates: [Line]) -> List<Line> {
  proved require steps_add_up(steps, candidates), steps_use_each_once(steps, candidates)
  claim is_chosen_from(result, candidates)
  claim result.sum(line => line.price * line.quantity) == total
  claim if total == 0 { result.is_empty() }

  var lines = List<Line>(), left = total
  spec var unused = candidates.size
  while left > 0 {
    invariant 0 <= unused <= candidates.size
      and (left == total and unused == candidates.size or is_reached_by(left, unused, steps))
    invariant every isbn: Text {
      copies_of(lines, isbn) <= copies_of(candidates[unused..], isbn)
    }

    invariant left + lines.sum(line => line.price * line.quantity) == total

    step = steps.get(left) else panic("each total was reached by a step")
    lines.push(Line { ..candidates[step.candidate], quantity: step.quantity })
    left = step.base
    spec unused = step.candidate
  }

  lines.reversed()
}
