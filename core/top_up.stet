// Finds the cheapest shelf stock that closes the gap to free shipping.

import ./baskets { Line, copies_of, cost, counted_lines, exact_cost }
import ./catalog { NetPrice, Terms }
import ./units { Cents, Price }

// Returns the wanted stock that a supplier has, in the order that it was wished for.
pub fn wanted_lines(wishes: Map<Text, Size>, prices: Map<Text, NetPrice>) -> List<Line> {
  claim every line in result { prices.get(line.isbn)?.charged == line.price }
  claim every isbn: Text {
    copies_of(result, isbn) == if prices.has(isbn) { wishes.get(isbn) else 0 } else { 0 }
  }

  var lines = List<Line>()
  for isbn, quantity in wishes {
    if quantity > 0 and prices.get(isbn) is some(price) {
      lines.push(Line { isbn, price: price.charged, quantity })
    }
  }

  lines
}

// Says whether the lines have only the candidates' titles and prices, and no more copies of any.
pub spec fn is_chosen_from(lines: [Line], candidates: [Line]) -> Bool {
  every line in lines {
    any candidate in candidates {
      candidate.isbn == line.isbn and candidate.price == line.price
    }
  } and every isbn: Text { copies_of(lines, isbn) <= copies_of(candidates, isbn) }
}

// Some copies to buy: those of step number `base`, or none if that's 0, and `quantity` of one more
// candidate.
type Choice { counted: Cents, charged: Cents, base: Size, quantity: Size }

// A choice that later ones build on. Steps are numbered from 1.
type Step { choice: Choice, candidate: Size }

spec fn counted_at(number: Int, steps: [Step]) -> Int {
  steps.get(number - 1)?.choice.counted else 0
}

spec fn charged_at(number: Int, steps: [Step]) -> Int {
  steps.get(number - 1)?.choice.charged else 0
}

// Says whether a step's number is 0, or the step was reached with just the first `count`
// candidates.
spec fn is_reached_by(number: Int, count: Int, steps: [Step]) -> Bool {
  number == 0 or (steps.get(number - 1) is some(step) and step.candidate < count)
}

// Says whether a choice's totals are its base's, and its copies at those prices.
spec fn Choice.adds_up(self, steps: [Step], counted: Int, charged: Int) -> Bool {
  @counted == counted_at(@base, steps) + counted * @quantity
    and @charged == charged_at(@base, steps) + charged * @quantity
}

// Says whether each choice is just a step, which was reached with the first `count` candidates.
spec fn are_steps(choices: [Choice], count: Int, steps: [Step]) -> Bool {
  every choice in choices {
    choice.quantity == 0
      and choice.adds_up(steps, 0, 0)
      and is_reached_by(choice.base, count, steps)
  }
}

// Says whether each step adds up, takes no more than its candidate has, and follows only earlier
// candidates.
spec fn are_sound(steps: [Step], candidates: [Line], terms: Terms) -> Bool {
  every step in steps {
    candidates.get(step.candidate) is some(line)
      and step.choice.adds_up(steps, terms.counted(line.isbn), line.price)
      and step.choice.quantity <= line.quantity
      and is_reached_by(step.choice.base, step.candidate, steps)
  }
}

// Returns the cheapest choice of copies that counts for `gap` and is charged at most `allowance`,
// or nothing if there's no such choice. A tie goes to the choice that reaches least far down the
// candidates, then to the one with fewer of its last title, and so on up the list.
pub fn cheapest_top_up(
  candidates: [Line],
  terms: Terms,
  gap: Cents,
  allowance: Cents,
) -> List<Line> {
  require gap > 0
  claim result.is_empty()
    or (gap <= counted_lines(result, terms) and exact_cost(result) <= allowance)
  claim is_chosen_from(result, candidates)

  if gap > allowance { return [] }

  // With the best value first, little is found that's later bettered, so this gives the least
  // charge in far less time and memory. Then the search for the right tie knows when to stop.
  by_value = candidates.sorted_by(line => value_rank(line, terms))
  least = cost(search(by_value, terms, gap, floor: gap, allowance: allowance))
  if least == 0 { return [] }

  // The tie is usually won near the top of the list, and a short list rules out more choices.
  var reach: Size = 1
  loop {
    lines = search(candidates.first_items(reach), terms, gap, floor: least, allowance: least)
    if not lines.is_empty() or reach >= candidates.size { return lines }
    reach *= 2
  }
}

// Ranks a title by how much it counts for each cent that's charged, with the lowest rank the best.
// A price that wasn't rounded counts in full, which nothing can beat, so those all come first. Any
// other loses one cent a copy, so the dearer it is, the smaller the share that it loses.
fn value_rank(line: Line, terms: Terms) -> Int {
  counted = terms.prices[line.isbn].counted
  if counted == line.price { Int.min_value() } else { -counted }
}

// Does the work of `cheapest_top_up`, given that no choice is charged less than `floor`.
//
// Taking candidates greedily would overspend, and on a tight allowance would miss answers, so this
// is a bounded knapsack. It keeps at most one choice for each total that counts less than the gap.
fn search(
  candidates: [Line],
  terms: Terms,
  gap: Cents,
  floor: Cents,
  allowance: Cents,
) -> List<Line> {
  claim result.is_empty()
    or (gap <= counted_lines(result, terms) and exact_cost(result) <= allowance)
  claim is_chosen_from(result, candidates)

  outlooks = outlooks_for(candidates, terms)
  var choices: List<Choice> = [Choice { counted: 0, charged: 0, base: 0, quantity: 0 }]
  var steps = List<Step>(), best: Size = 0, ceiling: Int = allowance
  for candidate, line in candidates {
    invariant are_sound(steps, candidates, terms) and are_steps(choices, candidate, steps)
    invariant ceiling <= allowance and every choice in choices { choice.charged <= allowance }
    invariant best <= steps.size
      and (best == 0 or (gap <= counted_at(best, steps) and charged_at(best, steps) <= allowance))

    if ceiling < floor or choices.is_empty() { break }
    counted = terms.prices[line.isbn].counted
    if counted == 0 { continue }

    // Any quantity can be made from bundles of 1, 2, 4 and so on, and one of what's left. Once a
    // bundle is no use, more copies won't be.
    most = min(line.quantity, ceiling / line.price)
    var bundled: Size = 0
    while bundled < most {
      invariant bundled <= line.quantity and every choice in choices {
        choice.adds_up(steps, counted, line.price)
          and choice.quantity <= bundled
          and choice.charged <= allowance
          and is_reached_by(choice.base, candidate, steps)
      }

      quantity = min(bundled + 1, most - bundled)
      bundle = Choice {
        counted: counted * quantity,
        charged: line.price * quantity,
        base: 0,
        quantity,
      }

      if not add_bundle(edit choices, bundle, outlooks[candidate], gap, ceiling) { break }
      bundled += quantity
    }

    if bundled == 0 { continue }
    add_steps(edit steps, edit choices, candidate)
    if choices.last() is some(last) and last.counted >= gap {
      best = last.base
      ceiling = last.charged - 1
    }
  }

  lines_for(best, steps, candidates, terms)
}

spec fn Choice.is_sum_of(self, was: Choice, bundle: Choice) -> Bool {
  @base == was.base
    and @counted == was.counted + bundle.counted
    and @charged == was.charged + bundle.charged
    and @quantity == was.quantity + bundle.quantity
}

// Merges in the choices that adding a bundle makes, and says whether any was worth keeping. They're
// in order of their charge, with ties in the order that they're preferred, and one is only kept if
// it counts for more than all before it. Only the last can count for the gap.
fn add_bundle(
  edit choices: List<Choice>,
  bundle: Choice,
  outlook: Outlook,
  gap: Cents,
  ceiling: Int,
) -> Bool {
  claim every choice in choices {
    choice.charged <= ceiling
      and any was in old choices { choice == was or (result and choice.is_sum_of(was, bundle)) }
  }

  var merged = List<Choice>(), plain: Size = 0, bundled: Size = 0, most = -1, is_useful = false
  merged.reserve(2 * choices.size)
  while bundled < choices.size and most < gap {
    var next = choices[bundled]
    is_plain = plain < choices.size and choices[plain].charged - next.charged <= bundle.charged
    if is_plain {
      next = choices[plain]
      plain += 1
    } else {
      if bundle.charged > ceiling - next.charged { break }
      next.counted += bundle.counted
      next.charged += bundle.charged
      next.quantity += bundle.quantity
      bundled += 1
    }

    if next.counted > most and outlook.may_close(gap - next.counted, ceiling - next.charged) {
      merged.push(next)
      most = next.counted
      if not is_plain { is_useful = true }
    }
  }

  choices = merged
  is_useful
}

// Makes a step of each choice that has some of a candidate, so that the next can build on it.
fn add_steps(edit steps: List<Step>, edit choices: [Choice], candidate: Size) {
  claim (old steps).is_prefix_of(steps)
  claim every at, step in steps {
    at < old steps.size or (step.candidate == candidate and (old choices).has(step.choice))
  }

  claim every at, was in old choices {
    choices[at] == Choice { ..was, base: choices[at].base, quantity: 0 }
      and if was.quantity == 0 {
        choices[at].base == was.base
      } else {
        steps.get(choices[at].base - 1) is some(step)
          and step.choice == was
          and step.candidate == candidate
      }
  }

  for edit choice in choices {
    if choice.quantity > 0 {
      steps.push(Step { choice, candidate })
      choice = Choice { ..choice, base: steps.size, quantity: 0 }
    }
  }
}

// What the candidates from some point on have to offer: the value of the copies whose prices
// weren't rounded, what the others count for, and the most that one of those does.
type Outlook { unrounded: i128 = 0, rounded: i128 = 0, dearest: Price = 0 }

fn outlooks_for(candidates: [Line], terms: Terms) -> List<Outlook> {
  var outlooks = List<Outlook>(), outlook = Outlook {}
  for _, line in reverse candidates {
    counted = terms.prices[line.isbn].counted
    if counted == line.price {
      outlook.unrounded += i128(counted) * line.quantity
    } else {
      outlook.rounded += i128(counted) * line.quantity
      outlook.dearest = max(outlook.dearest, counted)
    }

    outlooks.push(outlook)
  }

  outlooks.reversed()
}

// Returns false if there can't be copies that count for `gap` and are charged at most `allowance`.
// Each rounded copy is charged a cent more than it counts, which limits how many there can be.
fn Outlook.may_close(self, gap: Int, allowance: Int) -> Bool {
  allowance >= max(gap, 0) and gap <= @unrounded + min(@rounded, i128(allowance - gap) * @dearest)
}

// Follows the steps from number `last` back to the first.
fn lines_for(last: Size, steps: [Step], candidates: [Line], terms: Terms) -> List<Line> {
  proved require last <= steps.size, are_sound(steps, candidates, terms)
  claim is_chosen_from(result, candidates)
  claim counted_lines(result, terms) == counted_at(last, steps)
  claim exact_cost(result) == charged_at(last, steps)
  claim if last == 0 { result.is_empty() }

  var lines = List<Line>(), number = last
  spec var unused = candidates.size
  while number > 0 {
    invariant 0 <= unused <= candidates.size and is_reached_by(number, unused, steps)
    invariant every isbn: Text {
      copies_of(lines, isbn) <= copies_of(candidates[unused..], isbn)
    }

    invariant counted_at(number, steps) + counted_lines(lines, terms) == counted_at(last, steps)
    invariant charged_at(number, steps) + exact_cost(lines) == charged_at(last, steps)

    step = steps[number - 1]
    lines.push(Line { ..candidates[step.candidate], quantity: step.choice.quantity })
    number = step.choice.base
    spec unused = step.candidate
  }

  lines.reversed()
}
