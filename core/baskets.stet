// Adds up the copies that are waiting for a supplier, and says when they have to be sent.

import ./catalog { Terms }
import ./items { Item }
import ./units { Cents, Day, Fee, Price }

pub data Line { isbn: Text, price: Price, quantity: Size }

pub fn cost(lines: [Line]) -> Cents { lines.sum(line => line.price * line.quantity) }

pub spec fn exact_cost(lines: [Line]) -> Int { lines.sum(line => line.price * line.quantity) }

// Adds up what some lines count toward their supplier's minimum.
pub spec fn counted_lines(lines: [Line], terms: Terms) -> Int {
  lines.sum(line => terms.counted(line.isbn) * line.quantity)
}

pub spec fn copies_of(lines: [Line], isbn: Text) -> Int {
  lines.sum(line => if line.isbn == isbn { line.quantity } else { 0 })
}

// Adds up the prices of the copies that are in a supplier's basket.
pub spec fn basket_value(items: [Item], supplier: Str) -> Int {
  items.sum(item => if item.place is :in_basket(quote) and quote.supplier == supplier {
    quote.price
  } else {
    0
  })
}

// Adds up what the copies in a supplier's basket count toward its minimum.
pub spec fn counted_copies(items: [Item], supplier: Str, terms: Terms) -> Int {
  items.sum(item => if item.waits_for(supplier) { terms.counted(item.isbn) } else { 0 })
}

pub spec fn is_short_or_empty(items: [Item], supplier: Str, terms: Terms) -> Bool {
  counted_copies(items, supplier, terms) < terms.minimum
    or every item in items { not item.waits_for(supplier) }
}

// `subtotal` is what's charged, and `shortfall` is how much more has to count for it to ship free.
// `send_by` is the last day that keeps every promise in the basket. `shipping` is the supplier's
// fee while the basket is short.
pub data Basket {
  supplier: Text,
  lines: List<Line>,
  subtotal: Cents,
  minimum: Cents,
  shortfall: Cents,
  send_by: Int,
  shipping: Fee,
}

// Returns a supplier's basket, or none if it's empty.
pub fn basket_for(items: [Item], supplier: Str, terms: Terms) -> Basket? {
  claim if result is some(basket) {
    basket.supplier == supplier
      and basket.minimum == terms.minimum
      and basket.shortfall == max(terms.minimum - counted_copies(items, supplier, terms), 0)
      and basket.shipping == (if basket.shortfall > 0 { terms.fee } else { 0 })
      and counted_lines(basket.lines, terms) == counted_copies(items, supplier, terms)
  }

  // A basket lists each of its copies once, and nothing else.
  claim every isbn: Text {
    items.count(item => item.isbn == isbn and item.is_in_basket(supplier))
      == if result is some(basket) { copies_of(basket.lines, isbn) } else { 0 }
  }

  claim every item in items {
    if item.place is :in_basket(quote) and quote.supplier == supplier {
      result is some(basket) and basket.send_by + quote.lead_days <= item.promised
    }
  }

  claim if result is some(basket) {
    basket.subtotal == exact_cost(basket.lines)
      and basket.lines.size > 0
      and every line in basket.lines { line.quantity > 0 }
  }

  // Its prices and its last day come from its own copies.
  claim if result is some(basket) {
    basket.subtotal == basket_value(items, supplier) and every line in basket.lines {
      any item in items {
        item.isbn == line.isbn
          and item.place is :in_basket(quote)
          and quote.supplier == supplier
          and quote.price == line.price
      }
    }
  }

  claim if result is some(basket) {
    any item in items { item.is_due_on(basket.send_by, supplier) }
  }

  var lines = List<Line>(), subtotal: Cents = 0, counted: Cents = 0, send_by = Int.max_value()
  for done, item in items {
    invariant if lines.is_empty() {
      send_by == Int.max_value()
    } else {
      any first in items[..done] { first.is_due_on(send_by, supplier) }
    }

    if item.place is :in_basket(quote) and quote.supplier == supplier {
      add_copy(edit lines, item.isbn, quote.price)
      subtotal += quote.price
      counted += terms.prices[item.isbn].counted
      send_by = min(send_by, item.promised - quote.lead_days)
    }
  }

  if lines.is_empty() { return none }
  shortfall = max(terms.minimum - counted, 0)
  shipping = if shortfall > 0 { terms.fee } else { 0 }
  Basket { supplier, lines, subtotal, minimum: terms.minimum, shortfall, send_by, shipping }
}

fn add_copy(edit lines: List<Line>, isbn: Str, price: Price) {
  match lines.find_where(line => line.price == price and line.isbn == isbn) {
    some(at) => lines[at].quantity += 1
    none => lines.push(Line { isbn, price, quantity: 1 })
  }
}

pub fn Basket.ships_free(self) -> Bool { @shortfall == 0 }

// Says whether the basket has to go now, if the next chance to send it is on `next_day`.
pub fn Basket.is_due(self, next_day: Day) -> Bool { @ships_free() or @send_by < next_day }
