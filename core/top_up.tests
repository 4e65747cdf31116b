fn line(isbn: Str, price: u16, quantity: Size = 1) -> Line { Line { isbn, price, quantity } }

test "a tight allowance is met where taking the first wish would miss it" {
  expect cheapest_top_up([line("a", 800), line("b", 1100)], 1000, 1200) == [line("b", 1100)]
}

test "the allowance is exact to the cent" {
  expect cheapest_top_up([line("a", 501, 9)], 1000, 1002) == [line("a", 501, 2)]
  expect cheapest_top_up([line("a", 501, 9)], 1000, 1001).is_empty()
}

test "a tie goes to the earlier wishes" {
  candidates = [line("a", 400), line("b", 600), line("c", 1000)]
  expect cheapest_top_up(candidates, 990, 5000) == [line("a", 400), line("b", 600)]
}

test "a tie goes to the choice that reaches least far down, even without the first wish" {
  candidates = [line("a", 100), line("b", 400), line("c", 600), line("d", 900)]
  expect cheapest_top_up(candidates, 1000, 5000) == [line("b", 400), line("c", 600)]
}

test "nothing is bought if the gap can't be closed" {
  expect cheapest_top_up([], 1, 5000).is_empty()
  expect cheapest_top_up([line("free", 0, 5), line("a", 400, 2)], 801, 5000).is_empty()
  expect cheapest_top_up([line("a", 400)], Int.max_value(), Int.max_value()).is_empty()
}

type Small = Int where 0 <= it <= 30
type Few = Int where 0 <= it <= 3
type Shelf = List<(Small, Few)> where it.size <= 5

// Lists the cost of every choice of copies.
fn every_total(candidates: [Line]) -> List<Int> {
  first = candidates.first() else return [0]
  var totals = List<Int>()
  for rest in every_total(candidates[1..]) {
    for quantity in 0..=first.quantity { totals.push(rest + quantity * first.price) }
  }

  totals
}

test "the search agrees with trying every choice" (shelf: Shelf, slack: Small) {
  candidates = List.filled_by(shelf.size, at => line("{at}", u16(shelf[at].0), shelf[at].1))
  totals = every_total(candidates)
  for gap in 1..=100 {
    allowance = gap - 1 + slack
    cheapest = totals.filter(total => gap <= total <= allowance).min()
    lines = cheapest_top_up(candidates, gap, allowance)
    expect lines.sum(chosen => chosen.price * chosen.quantity) == (cheapest else 0)
    for wish in candidates {
      expect lines.filter(chosen => chosen.isbn == wish.isbn).sum(chosen => chosen.quantity)
        <= wish.quantity
    }
  }
}
