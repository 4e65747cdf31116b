// Finds what's wrong with a save that no pool could have written. Nothing here changes one.
//
// The reader has already tested the claims on Pool. These are the rules that take a tally, which a
// claim could only make by going through every copy for each order.

import ./catalog { Catalog }
import ./items { Item }
import ./orders { Order }
import ./refusal { Refusal }
import ./replies { Answer, Kind }
import ./units { Quantity, max_quantity }

pub fn check_names(catalog: Catalog, wishes: Map<Text, Size>) fails Refusal {
  for supplier, terms in catalog.suppliers {
    if supplier.is_blank() { fail :bad_save("a supplier's name is blank") }
    if terms.prices.any((isbn, _) => isbn.is_blank()) { fail :bad_save("an offer's ISBN is blank") }
  }

  if wishes.any((isbn, _) => isbn.is_blank()) { fail :bad_save("a wish's ISBN is blank") }
}

// A request's copies are added together, for one customer and one title, under an id of their own.
// A cancellation covers all that are open.
pub fn check_requests(items: [Item]) fails Refusal {
  var ids = Set<Text>()
  for copies in items.chunks_by(item => item.request[..]) {
    first = copies[0]
    if first.request.is_blank()
        or first.isbn.is_blank()
        or ids.has(first.request)
        or Quantity.of(copies.size) is none
        or copies.any(item => item.customer != first.customer or item.isbn != first.isbn) {
      fail :bad_save("the copies of request {first.request} aren't one request's")
    }

    if copies.any(item => item.place is :closed(:canceled) or item.is_canceled_on_order())
        and copies.any(item => item.place is not :closed(_) and not item.is_canceled_on_order()) {
      fail :bad_save("request {first.request} is only partly canceled")
    }

    ids.add(first.request)
  }
}

// An order lists only copies that were requested, and each copy that's on order or was received
// has a place on an order's list. A copy that was unavailable is still listed, so there may be
// more.
pub fn check_ordered_copies(items: [Item], orders: [Order]) fails Refusal {
  var requested = Map<Text, Int>()
  for item in items { requested.increment(item.isbn) }

  var spare_on_order = Map<(Size, Text), Int>(), spare = Map<Text, Int>()
  for order in orders {
    for line in order.requested {
      if line.quantity > (requested.get(line.isbn) else 0)
          or spare_on_order.put((order.number, line.isbn), line.quantity) is not none {
        fail :bad_save("order {order.number} lists copies of {line.isbn} that nobody requested")
      }

      spare.get_or_insert(line.isbn, 0) += line.quantity
    }
  }

  for item in items {
    is_listed = match item.place {
      :on_order(placement) => {
        use_one(edit spare_on_order, (placement.order, item.isbn))
          and use_one(edit spare, item.isbn)
      }
      :closed(:received) => use_one(edit spare, item.isbn)
      :in_basket(_) | :closed(:canceled) | :closed(:unobtainable) => true
    }

    if not is_listed {
      fail :bad_save("request {item.request} has a copy that wasn't ordered")
    }
  }
}

// A copy is only ordered if it would come in time, and is never given a date that its order won't
// meet.
pub fn check_dates(items: [Item], orders: [Order]) fails Refusal {
  for item in items {
    :on_order(placement) = item.place else continue
    is_late = item.promised < orders[placement.order - 1].expected
    if is_late and placement.excused_date != item.promised {
      fail :bad_save("request {item.request} has a copy that's expected after its date")
    }

    if not is_late and placement.excused_date is not none {
      fail :bad_save("request {item.request} has a copy with an excuse that it doesn't need")
    }
  }
}

// Takes one from a key's count, or returns false if it has none left.
fn use_one<K: Key>(edit counts: Map<K, Int>, key: K) -> Bool {
  edit count = counts.get(key) else return false
  if count == 0 { return false }
  count -= 1
  true
}

// A top-up has one line for a title that was wished for, at the price of any customer's copy.
//
// Unavailable stock is added to its wish, so a wish can be above a Quantity. But the shop's wishes
// only add one Quantity between an order and the next.
pub fn check_stock(orders: [Order], wishes: Map<Text, Size>) fails Refusal {
  for order in orders {
    prices = Map.of(order.requested, line => (line.isbn, line.price))
    var titles = Set<Text>()
    for stock in order.stock {
      line = stock.line
      if not wishes.has(line.isbn)
          or not titles.add(line.isbn)
          or (prices.get(line.isbn) is some(price) and price != line.price)
          or line.price == 0
          or not 1 <= line.quantity <= max_quantity * order.number {
        fail :bad_save("order {order.number} has stock that no top-up would buy")
      }
    }
  }

  for isbn, quantity in wishes {
    if quantity > max_quantity * (orders.size + 1) {
      fail :bad_save("too many copies of {isbn} are wanted")
    }
  }
}

// Counts the copies that each order lists and no longer awaits, by its number and their title.
// Call this after `check_ordered_copies`.
pub fn copies_gone(items: [Item], orders: [Order]) -> Map<(Size, Text), Int> {
  var gone = Map<(Size, Text), Int>()
  for order in orders {
    for line in order.requested {
      gone.get_or_insert((order.number, line.isbn), 0) += line.quantity
    }

    for stock in order.stock {
      gone.get_or_insert((order.number, stock.line.isbn), 0) += stock.received + stock.unavailable
    }
  }

  for item in items {
    if item.place is :on_order(placement) { gone[(placement.order, item.isbn)] -= 1 }
  }

  gone
}

// Each copy that an order lists is either still on it or answered for, by one reply. The checks
// after this one rely on it for the answers' orders and quantities.
pub fn check_answers(answers: [Answer], items: [Item], orders: [Order]) fails Refusal {
  var unanswered = copies_gone(items, orders), references = Set<(Size, Text, Kind, Text)>()
  for answer in answers {
    edit left = unanswered.get_or_insert((answer.order, answer.isbn), 0)
    if answer.quantity > left {
      fail :bad_save("order {answer.order} has a reply about {answer.isbn} that it didn't await")
    }

    left -= answer.quantity
    if answer.reference.is_empty() { continue }
    if not references.add((answer.order, answer.isbn, answer.kind, answer.reference)) {
      fail :bad_save("reply {answer.reference} was taken twice")
    }
  }

  for (order, isbn), left in unanswered {
    if left > 0 {
      fail :bad_save("order {order} lists a copy of {isbn} that's neither on it nor answered for")
    }
  }
}

// What the copies of a title say has become of them, less what the answers say.
type Balance { received: Int = 0, canceled: Int = 0, unrecorded: Int = 0 }

// A copy has been received just if it arrived and was wanted, and a canceled one that was answered
// for is closed. A closed copy doesn't name its order, so those are compared title by title.
pub fn check_outcomes(answers: [Answer], items: [Item], orders: [Order]) fails Refusal {
  var balances = Map<Text, Balance>(), answered = Map<(Size, Text, Kind), Int>()
  for answer in answers {
    answered.get_or_insert((answer.order, answer.isbn, answer.kind), 0) += answer.quantity
    edit balance = balances.get_or_insert(answer.isbn, Balance {})
    balance.canceled -= answer.canceled
    match answer.kind {
      :arrived => balance.received -= answer.quantity - answer.canceled
      :unavailable => {}
      :unrecorded => balance.unrecorded += answer.quantity
    }
  }

  for item in items {
    edit balance = balances.get_or_insert(item.isbn, Balance {})
    if item.place is :closed(:received) { balance.received += 1 }
    if item.place is :closed(:canceled) { balance.canceled += 1 }
  }

  for order in orders {
    for stock in order.stock {
      isbn = stock.line.isbn
      balances.get_or_insert(isbn, Balance {}).received += stock.received
      unrecorded = answered.get((order.number, isbn, :unrecorded)) else 0
      if stock.received > unrecorded + (answered.get((order.number, isbn, :arrived)) else 0)
          or stock.unavailable
            > unrecorded + (answered.get((order.number, isbn, :unavailable)) else 0) {
        fail :bad_save("order {order.number}'s stock of {isbn} isn't as its replies left it")
      }
    }
  }

  for isbn, balance in balances {
    if balance.canceled < 0 or not 0 <= balance.received <= balance.unrecorded {
      fail :bad_save("the copies of {isbn} aren't as their replies left them")
    }
  }
}

// A supplier has the day of a report for just the titles that it has reported unavailable. No more
// copies name it than it reported. There may be fewer, since shelf stock and an older save's copies
// don't record their reports.
pub fn check_reports(answers: [Answer], items: [Item], orders: [Order], catalog: Catalog)
    fails Refusal {
  var reports = Map<(Text, Text), Int>(), dated = Set<(Text, Text)>()
  for answer in answers {
    if answer.kind is :unavailable {
      reports.get_or_insert((orders[answer.order - 1].supplier, answer.isbn), 0) += answer.quantity
    }
  }

  for supplier, terms in catalog.suppliers {
    for isbn, _ in terms.reported { dated.add((supplier, isbn)) }
  }

  if Set.of(reports.keys()) != dated {
    fail :bad_save("the titles reported unavailable aren't those of the replies")
  }

  for item in items {
    for supplier in item.reported_by {
      if not use_one(edit reports, (supplier, item.isbn)) {
        fail :bad_save("request {item.request} has a report that {supplier} didn't make")
      }
    }
  }
}
