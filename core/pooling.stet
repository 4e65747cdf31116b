// Moves waiting copies out of short baskets, where that costs less than their shipping.

import ./baskets { counted_copies, tally_baskets }
import ./catalog { Catalog, Quote, choose }
import ./items { Item }
import ./units { Day }

// Says whether these are the copies from `before`, with the same dates, and any that has changed
// has gone from one basket to another that would deliver it in time if it were ordered on `day`,
// and whose supplier has never reported it unavailable.
pub spec fn is_pooled(before: [Item], after: [Item], catalog: Catalog, day: Int) -> Bool {
  before.size == after.size and every at, was in before {
    after[at] == was
      or (was.place is :in_basket(_)
        and after[at] == Item { ..was, place: after[at].place }
        and after[at].can_wait_until(day, catalog)
        and after[at].place is :in_basket(quote)
        and not was.reported_by.has(quote.supplier))
  }
}

// Says whether the only copies that have changed were in one supplier's basket, which was short,
// and whether that has added less than its fee to what the books cost.
spec fn beats_fee(before: [Item], after: [Item], supplier: Str, catalog: Catalog) -> Bool {
  catalog.suppliers.get(supplier) is some(terms)
    and counted_copies(before, supplier, terms) < terms.minimum
    and books_cost(after) - books_cost(before) < terms.fee
    and before.size == after.size
    and every at, was in before { after[at] == was or was.waits_for(supplier) }
}

spec fn books_cost(items: [Item]) -> Int { items.sum(item => price_of(item)) }

spec fn price_of(item: Item) -> Int {
  if item.place is :in_basket(quote) { quote.price } else { 0 }
}

// Says whether each waiting copy is with the cheapest supplier that it may go to, if it were
// ordered on `day`.
pub spec fn are_cheapest(items: [Item], catalog: Catalog, day: Int) -> Bool {
  every item in items {
    if item.place is :in_basket(quote) {
      catalog.is_current(item.isbn, quote) and item.is_cheapest_from(quote.supplier, catalog, day)
    }
  }
}

// Call this once each copy has been routed, which puts it with the cheapest supplier that's in
// time, with those that have reported it unavailable coming last. Pooling is greedy, and needn't
// find the cheapest plan.
pub fn pool_baskets(edit items: [Item], catalog: Catalog, today: Day, next_day: Day) {
  proved require are_cheapest(items, catalog, today) and today < next_day
  claim is_pooled(old items, items, catalog, today)
  claim catalog.has_fees() or items == old items

  // With no fee to avoid nothing would move, so a shop that gives none doesn't wait for the search.
  if catalog.suppliers.all((_, terms) => terms.fee == 0) { return }

  for supplier, _ in catalog.suppliers {
    // A copy that's handed over goes to the cheapest supplier that it may, and that lets it wait.
    invariant are_cheapest(items, catalog, next_day)

    hand_over(edit items, supplier, catalog, next_day)
  }

  for supplier, _ in catalog.suppliers { join(edit items, supplier, catalog, today, next_day) }
}

// Lets a short basket wait, by giving its copies that can't to faster suppliers.
fn hand_over(edit items: [Item], supplier: Str, catalog: Catalog, next_day: Day) {
  // No alternative is a saving, so the copies that stay can't offset the cost of those that move.
  proved require are_cheapest(items, catalog, next_day)
  claim are_cheapest(items, catalog, next_day)

  claim is_pooled(old items, items, catalog, next_day)
  claim items == old items or beats_fee(old items, items, supplier, catalog)
  claim every at, was in old items {
    items[at] == was or not was.can_wait_until(next_day, catalog)
  }

  baskets = tally_baskets(items, catalog)
  basket = baskets.get(supplier) else return
  if basket.ships_free() or basket.can_wait(next_day) { return }

  // The copies that will stay are priced too, since otherwise the fee would only be put off.
  moves = alternatives(items, supplier, catalog, next_day, _ => true) else return
  opened =
    Set.of(moves.map(move => move.quote.supplier)).keys().filter(name => not baskets.has(name))
  new_fees = opened.sum(name => catalog.suppliers[name].fee)
  if extra(moves) + new_fees >= catalog.suppliers[supplier].fee { return }

  urgent = moves.filter(move => not items[move.at].can_wait(next_day))
  prove every move in moves { move.extra >= 0 }
  prove urgent.sum(move => move.extra) <= moves.sum(move => move.extra)
  prove new_fees >= 0
  prove every move in urgent {
    items[move.at].is_cheapest_from(move.quote.supplier, catalog, next_day)
  }

  make_moves(edit items, urgent)
}

// Empties a short basket into those that are due today anyway. One that can't wait may also go to
// suppliers that never charge shipping.
fn join(edit items: [Item], supplier: Str, catalog: Catalog, today: Day, next_day: Day) {
  claim is_pooled(old items, items, catalog, today)
  claim items == old items or beats_fee(old items, items, supplier, catalog)

  // The fee is really avoided, since nothing is left to ship.
  claim items == old items or every item in items { not item.waits_for(supplier) }

  baskets = tally_baskets(items, catalog)
  basket = baskets.get(supplier) else return
  if basket.ships_free() { return }

  moves = alternatives(
    items,
    supplier,
    catalog,
    today,
    name => (baskets.get(name) is some(other) and other.is_due(next_day))
      or (not basket.can_wait(next_day)
        and catalog.suppliers.get(name) is some(terms)
        and terms.never_charges_shipping()),
  ) else return

  // Even a fee of 0 may be above the extra, if a copy has just been handed over to this basket.
  if extra(moves) < catalog.suppliers[supplier].fee { make_moves(edit items, moves) }
}

// Another supplier for the copy at a position among the items, and how much more it charges.
type Move { at: Size, quote: Quote, extra: Int }

// Says whether the moves are of different copies, and each has its true extra.
spec fn are_moves_of(moves: [Move], items: [Item]) -> Bool {
  every move in moves {
    move.at < items.size and move.extra == move.quote.price - price_of(items[move.at])
  }
    and every i, move in moves {
      every j, other in moves { i == j or move.at != other.at }
    }
}

fn extra(moves: [Move]) -> Int { moves.sum(move => move.extra) }

// Finds each copy in a basket another allowed supplier that keeps its date if it's ordered on
// `day`, and has never reported it unavailable. Returns none if any copy has no such supplier.
fn alternatives(
  items: [Item],
  supplier: Str,
  catalog: Catalog,
  day: Day,
  is_allowed: pure fn(Str) -> Bool,
) -> List<Move>? {
  claim if result is some(moves) {
    are_moves_of(moves, items) and every move in moves {
      item = items[move.at]
      item.waits_for(supplier)
        and move.quote.supplier != supplier
        and not item.reported_by.has(move.quote.supplier)
        and catalog.is_current(item.isbn, move.quote)
        and day + move.quote.lead_days <= item.promised
    }
  }

  claim if result is some(moves) {
    every at, item in items {
      not item.waits_for(supplier) or any move in moves { move.at == at }
    }
  }

  claim if result is some(moves) {
    every move in moves {
      every name, terms in catalog.suppliers {
        if name != supplier
            and is_allowed(name)
            and not items[move.at].reported_by.has(name)
            and terms.prices.get(items[move.at].isbn) is some(price) {
          move.quote.price <= price.charged or items[move.at].promised < day + terms.lead_days
        }
      }
    }
  }

  var moves = List<Move>()
  for at, item in items {
    if item.place is :in_basket(quote) and quote.supplier == supplier {
      others = catalog.quotes(item.isbn).filter(
        other => other.supplier != supplier
          and is_allowed(other.supplier)
          and not item.reported_by.has(other.supplier)
      )
      route = try choose(others, item.promised, day)
      if route.promised != item.promised { return none }
      moves.push(Move { at, quote: route.quote, extra: route.quote.price - quote.price })
    }
  }

  moves
}

fn make_moves(edit items: [Item], moves: [Move]) {
  proved require are_moves_of(moves, items)
  claim books_cost(items) == books_cost(old items) + moves.sum(move => move.extra)
  claim every move in moves {
    items[move.at] == Item { ..(old items)[move.at], place: :in_basket(move.quote) }
  }

  claim every at, was in old items {
    items[at] == was or any move in moves { move.at == at }
  }

  for done, move in moves {
    invariant every later in moves[done..] { items[later.at] == (old items)[later.at] }

    items[move.at].place = :in_basket(move.quote)
  }
}
