// Finds what's wrong with a save that no pool could have written.
//
// The reader has already tested the claims on Pool. These are the rules that take a tally, which a
// claim could only make by going through every copy for each order.

import ./catalog { Catalog }
import ./items { Item }
import ./orders { Order }
import ./refusal { Refusal }
import ./units { Quantity, max_quantity }

pub fn check_names(catalog: Catalog, wishes: Map<Text, Size>) fails Refusal {
  for supplier, terms in catalog.suppliers {
    if supplier.is_blank() { fail :bad_save("a supplier's name is blank") }
    if terms.prices.any((isbn, _) => isbn.is_blank()) { fail :bad_save("an offer's ISBN is blank") }
  }

  if wishes.any((isbn, _) => isbn.is_blank()) { fail :bad_save("a wish's ISBN is blank") }
}

// A request's copies are added together, for one customer and one title, under an id of their own.
pub fn check_requests(items: [Item]) fails Refusal {
  var ids = Set<Text>()
  for copies in items.chunks_by(item => item.request[..]) {
    first = copies[0]
    if first.request.is_blank()
        or first.isbn.is_blank()
        or ids.has(first.request)
        or Quantity.of(copies.size) is none
        or copies.any(item => item.customer != first.customer or item.isbn != first.isbn) {
      fail :bad_save("the copies of request {first.request} aren't one request's")
    }

    ids.add(first.request)
  }
}

// An order lists only copies that were requested, and each copy that's on order or was received
// has a place on an order's list. A copy that was unavailable is still listed, so there may be
// more.
pub fn check_ordered_copies(items: [Item], orders: [Order]) fails Refusal {
  var requested = Map<Text, Int>()
  for item in items { requested.increment(item.isbn) }

  var spare_on_order = Map<(Size, Text), Int>(), spare = Map<Text, Int>()
  for order in orders {
    for line in order.requested {
      if line.quantity > (requested.get(line.isbn) else 0)
          or spare_on_order.put((order.number, line.isbn), line.quantity) is not none {
        fail :bad_save("order {order.number} lists copies of {line.isbn} that nobody requested")
      }

      spare.get_or_insert(line.isbn, 0) += line.quantity
    }
  }

  for item in items {
    is_listed = match item.place {
      :on_order(placement) => {
        use_one(edit spare_on_order, (placement.order, item.isbn))
          and use_one(edit spare, item.isbn)
      }
      :closed(:received) => use_one(edit spare, item.isbn)
      :in_basket(_) | :closed(:canceled) | :closed(:unobtainable) => true
    }

    if not is_listed {
      fail :bad_save("request {item.request} has a copy that wasn't ordered")
    }
  }
}

// Takes one from a key's count, or returns false if it has none left.
fn use_one<K: Key>(edit counts: Map<K, Int>, key: K) -> Bool {
  edit count = counts.get(key) else return false
  if count == 0 { return false }
  count -= 1
  true
}

// Unavailable stock is added to its wish, so a wish can be above a Quantity. But the shop's wishes
// only add one Quantity between an order and the next.
pub fn check_stock(orders: [Order], wishes: Map<Text, Size>) fails Refusal {
  for order in orders {
    for stock in order.stock {
      line = stock.line
      if line.isbn.is_blank()
          or line.price == 0
          or not 1 <= line.quantity <= max_quantity * order.number {
        fail :bad_save("order {order.number} has stock that no top-up would buy")
      }
    }
  }

  for isbn, quantity in wishes {
    if quantity > max_quantity * (orders.size + 1) {
      fail :bad_save("too many copies of {isbn} are wanted")
    }
  }
}
