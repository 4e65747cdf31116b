// Adds up the copies that are waiting for a supplier, and says when they have to be sent.

import ./catalog { Catalog, Quote, Terms }
import ./items { Item }
import ./units { Cents, Day, Fee, Price }

pub data Line { isbn: Text, price: Price, quantity: Size }

pub fn cost(lines: [Line]) -> Cents { lines.sum(line => line.price * line.quantity) }

pub spec fn exact_cost(lines: [Line]) -> Int { lines.sum(line => line.price * line.quantity) }

// Adds up what some lines count toward their supplier's minimum.
pub spec fn counted_lines(lines: [Line], terms: Terms) -> Int {
  lines.sum(line => terms.counted(line.isbn) * line.quantity)
}

pub spec fn copies_of(lines: [Line], isbn: Text) -> Int {
  lines.sum(line => if line.isbn == isbn { line.quantity } else { 0 })
}

// Adds up the prices of the copies that are in a supplier's basket.
pub spec fn basket_value(items: [Item], supplier: Str) -> Int {
  items.sum(item => if item.place is :in_basket(quote) and quote.supplier == supplier {
    quote.price
  } else {
    0
  })
}

// Adds up what the copies in a supplier's basket count toward its minimum.
pub spec fn counted_copies(items: [Item], supplier: Str, terms: Terms) -> Int {
  items.sum(item => if item.waits_for(supplier) { terms.counted(item.isbn) } else { 0 })
}

pub spec fn is_short_or_empty(items: [Item], supplier: Str, terms: Terms) -> Bool {
  counted_copies(items, supplier, terms) < terms.minimum
    or every item in items { not item.waits_for(supplier) }
}

// All that decides when a basket goes, both in pooling and in ordering. `shortfall` is how much
// more has to count for it to ship free, and `send_by` is the last day that keeps every promise in
// it.
pub data Tally { shortfall: Cents, send_by: Int }

fn Tally.empty(terms: Terms) -> Tally {
  Tally { shortfall: terms.minimum, send_by: Int.max_value() }
}

fn Tally.add(edit self, item: Item, quote: Quote, terms: Terms) {
  @shortfall = max(@shortfall - terms.prices[item.isbn].counted, 0)
  @send_by = min(@send_by, item.promised - quote.lead_days)
}

pub fn Tally.ships_free(self) -> Bool { @shortfall == 0 }
pub fn Tally.can_wait(self, next_day: Day) -> Bool { next_day <= @send_by }

// Says whether the basket has to go now, if the next chance to send it is on `next_day`.
pub fn Tally.is_due(self, next_day: Day) -> Bool { @ships_free() or not @can_wait(next_day) }

// Tallies each basket that has copies. Pooling does this for every supplier's turn, so unlike
// `basket_for`, it makes no lines and covers all the baskets in one pass over the items.
pub fn tally_baskets(items: [Item], catalog: Catalog) -> Map<Text, Tally> {
  claim every name, terms in catalog.suppliers {
    if result.get(name) is some(tally) {
      tally.shortfall == max(terms.minimum - counted_copies(items, name, terms), 0)
    } else {
      counted_copies(items, name, terms) == 0
    }
  }

  var tallies = Map<Text, Tally>()
  for done, item in items {
    // The proof is much quicker with this.
    invariant every name, terms in catalog.suppliers {
      if tallies.get(name) is some(tally) {
        tally.shortfall == max(terms.minimum - counted_copies(items[..done], name, terms), 0)
      } else {
        counted_copies(items[..done], name, terms) == 0
      }
    }

    :in_basket(quote) = item.place else continue
    terms = catalog.suppliers[quote.supplier]
    tallies.get_or_insert(quote.supplier, Tally.empty(terms)).add(item, quote, terms)
  }

  tallies
}

// A basket as the shop sees it, which has its tally's `shortfall` and `send_by`. `subtotal` is
// what's charged, and `shipping` is the supplier's fee while the basket is short.
pub data Basket {
  supplier: Text,
  lines: List<Line>,
  subtotal: Cents,
  minimum: Cents,
  shortfall: Cents,
  send_by: Int,
  shipping: Fee,
}

pub fn Basket.tally(self) -> Tally { Tally { shortfall: @shortfall, send_by: @send_by } }

// Returns a supplier's basket, or none if it's empty.
pub fn basket_for(items: [Item], supplier: Str, terms: Terms) -> Basket? {
  claim if result is some(basket) {
    basket.supplier == supplier
      and basket.minimum == terms.minimum
      and basket.shortfall == max(terms.minimum - counted_copies(items, supplier, terms), 0)
      and basket.shipping == (if basket.shortfall > 0 { terms.fee } else { 0 })
      and counted_lines(basket.lines, terms) == counted_copies(items, supplier, terms)
  }

  // A basket lists each of its copies once, and nothing else.
  claim every isbn: Text {
    items.count(item => item.isbn == isbn and item.is_in_basket(supplier))
      == if result is some(basket) { copies_of(basket.lines, isbn) } else { 0 }
  }

  claim every item in items {
    if item.place is :in_basket(quote) and quote.supplier == supplier {
      result is some(basket) and basket.send_by + quote.lead_days <= item.promised
    }
  }

  claim if result is some(basket) {
    basket.subtotal == exact_cost(basket.lines)
      and basket.lines.size > 0
      and every line in basket.lines { line.quantity > 0 }
  }

  // Its prices and its last day come from its own copies.
  claim if result is some(basket) {
    basket.subtotal == basket_value(items, supplier) and every line in basket.lines {
      any item in items {
        item.isbn == line.isbn
          and item.place is :in_basket(quote)
          and quote.supplier == supplier
          and quote.price == line.price
      }
    }
  }

  claim if result is some(basket) {
    any item in items { item.is_due_on(basket.send_by, supplier) }
  }

  var lines = List<Line>(), subtotal: Cents = 0, tally = Tally.empty(terms)
  for done, item in items {
    // The proof is much quicker with this.
    invariant counted_lines(lines, terms) == counted_copies(items[..done], supplier, terms)
      and tally.shortfall == max(terms.minimum - counted_lines(lines, terms), 0)
    invariant if lines.is_empty() {
      tally.send_by == Int.max_value()
    } else {
      any first in items[..done] { first.is_due_on(tally.send_by, supplier) }
    }

    if item.place is :in_basket(quote) and quote.supplier == supplier {
      add_copy(edit lines, item.isbn, quote.price)
      subtotal += quote.price
      tally.add(item, quote, terms)
    }
  }

  if lines.is_empty() { return none }
  Basket {
    supplier,
    lines,
    subtotal,
    minimum: terms.minimum,
    shortfall: tally.shortfall,
    send_by: tally.send_by,
    shipping: if tally.ships_free() { 0 } else { terms.fee },
  }
}

fn add_copy(edit lines: List<Line>, isbn: Str, price: Price) {
  match lines.find_where(line => line.price == price and line.isbn == isbn) {
    some(at) => lines[at].quantity += 1
    none => lines.push(Line { isbn, price, quantity: 1 })
  }
}
