import ./baskets { cost }

fn line(isbn: Str, price: u16, quantity: Size = 1) -> Line { Line { isbn, price, quantity } }

// The titles in `rounded` count for a cent less than they're charged.
fn top_up(candidates: [Line], gap: Cents, allowance: Cents, rounded: [Text] = []) -> List<Line> {
  prices = Map.of(candidates, wish => {
    counted = if rounded.has(wish.isbn) { wish.price - 1 } else { wish.price }
    (wish.isbn, NetPrice { counted, charged: wish.price })
  })

  cheapest_top_up(candidates, Terms { minimum: 0, lead_days: 0, prices }, gap, allowance)
}

test "a tight allowance is met where taking the first wish would miss it" {
  expect top_up([line("a", 800), line("b", 1100)], 1000, 1200) == [line("b", 1100)]
}

test "the allowance is exact to the cent" {
  expect top_up([line("a", 501, 9)], 1000, 1002) == [line("a", 501, 2)]
  expect top_up([line("a", 501, 9)], 1000, 1001).is_empty()
}

test "a tie goes to the earlier wishes" {
  candidates = [line("a", 400), line("b", 600), line("c", 1000)]
  expect top_up(candidates, 990, 5000) == [line("a", 400), line("b", 600)]
}

test "a tie goes to the choice that reaches least far down, even without the first wish" {
  candidates = [line("a", 100), line("b", 400), line("c", 600), line("d", 900)]
  expect top_up(candidates, 1000, 5000) == [line("b", 400), line("c", 600)]
}

test "nothing is bought if the gap can't be closed" {
  expect top_up([], 1, 5000).is_empty()
  expect top_up([line("free", 0, 5), line("a", 400, 2)], 801, 5000).is_empty()
  expect top_up([line("a", 400)], Int.max_value(), Int.max_value()).is_empty()
}

test "a gap that all the stock together can't close is given up at once" {
  // No two choices of these have the same total, so there are too many to try.
  candidates =
    List.filled_by(4, at => Line { isbn: "{at}", price: 2 + 1000.pow(at), quantity: 300 })
  expect top_up(candidates, 400_000_000_000, Int.max_value(), ["0", "1", "2", "3"]).is_empty()
}

test "a later choice can close a gap for less than an earlier one that counts the same" {
  candidates = [line("a", 501, 2), line("b", 1001), line("c", 1000)]
  expect top_up(candidates[..2], 1000, 5000, ["a", "b"]) == [line("b", 1001)]
  expect top_up(candidates, 1000, 5000, ["a", "b"]) == [line("c", 1000)]
}

test "a tie goes to the earlier wishes, even if a later choice counts for more" {
  candidates = [line("a", 501, 2), line("b", 1002)]
  expect top_up(candidates, 1000, 5000, ["a"]) == [line("a", 501, 2)]
}

type Small = Int where 0 <= it <= 30
type Few = Int where 0 <= it <= 4
type Many = Int where 0 <= it <= 20
type Shelf = List<(Small, Few, Bool)> where it.size <= 5
type DeepShelf = List<(Small, Many, Bool)> where it.size <= 3

type Purchase { lines: List<Line>, counted: Int }

// Lists every choice of copies, in the order that ties are preferred.
fn every_purchase(candidates: [Line], rounded: [Text]) -> List<Purchase> {
  last = candidates.last() else return [Purchase { lines: [], counted: 0 }]
  without = every_purchase(candidates[..candidates.size - 1], rounded)
  counted = if rounded.has(last.isbn) { last.price - 1 } else { last.price }
  var purchases = copy without
  for quantity in 1..=last.quantity {
    for rest in without {
      purchases.push(Purchase {
        lines: rest.lines + [Line { ..last, quantity }],
        counted: rest.counted + quantity * counted,
      })
    }
  }

  purchases
}

test "the search agrees with trying every choice" (shelf: Shelf, slack: Small) {
  compare(
    shelf.map(((price, quantity, is_rounded)) => (Int(price), Int(quantity), is_rounded)),
    slack,
  )
}

test "it agrees when many copies of a title are wanted" (shelf: DeepShelf, slack: Small) {
  compare(
    shelf.map(((price, quantity, is_rounded)) => (Int(price), Int(quantity), is_rounded)),
    slack,
  )
}

// Each title has a price and a quantity, and may have been rounded.
fn compare(shelf: [(Int, Int, Bool)], slack: Int) {
  var candidates = List<Line>(), rounded = List<Text>()
  for at, (price, quantity, is_rounded) in shelf {
    candidates.push(line("{at}", u16(price), quantity))
    if is_rounded and price > 0 { rounded.push("{at}") }
  }

  purchases = every_purchase(candidates, rounded).sorted_by(purchase => cost(purchase.lines))
  for gap in 1..=100 {
    allowance = gap - 1 + slack
    lines = top_up(candidates, gap, allowance, rounded)
    match purchases.first_where(purchase => purchase.counted >= gap) {
      some(cheapest) if cost(cheapest.lines) <= allowance => expect lines == cheapest.lines
      else => expect lines.is_empty()
    }
  }
}
