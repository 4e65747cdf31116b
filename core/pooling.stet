// Moves waiting copies out of short baskets, where that costs less than their shipping.

import ./catalog { Catalog, Quote, choose }
import ./items { Item }
import ./units { Cents, Day }

// Call this once each copy is with its cheapest supplier. It's greedy, and needn't find the
// cheapest plan.
pub fn pool_baskets(edit items: [Item], catalog: Catalog, today: Day, next_day: Day) {
  // With no fee to avoid nothing would move, so a shop that gives none doesn't wait for the search.
  if catalog.suppliers.all((_, terms) => terms.fee == 0) { return }

  for supplier, _ in catalog.suppliers { hand_over(edit items, supplier, catalog, next_day) }
  for supplier, _ in catalog.suppliers { join(edit items, supplier, catalog, today, next_day) }
}

// Lets a short basket wait, by giving its copies that can't to faster suppliers.
fn hand_over(edit items: [Item], supplier: Str, catalog: Catalog, next_day: Day) {
  baskets = tally_baskets(items, catalog, next_day)
  basket = baskets.get(supplier) else return
  if not basket.is_short() or basket.can_wait { return }

  // The copies that will stay are priced too, since otherwise the fee would only be put off.
  moves = alternatives(items, supplier, catalog, next_day, _ => true) else return
  opened =
    Set.of(moves.map(move => move.quote.supplier)).keys().filter(name => not baskets.has(name))
  new_fees = opened.sum(name => catalog.suppliers[name].fee)
  if extra(moves) + new_fees >= catalog.suppliers[supplier].fee { return }

  make_moves(edit items, moves.filter(move => not items[move.at].can_wait(next_day)))
}

// Empties a short basket into those that are going today anyway.
fn join(edit items: [Item], supplier: Str, catalog: Catalog, today: Day, next_day: Day) {
  baskets = tally_baskets(items, catalog, next_day)
  basket = baskets.get(supplier) else return
  if not basket.is_short() { return }

  moves = alternatives(
    items,
    supplier,
    catalog,
    today,
    name => baskets.get(name) is some(other) and other.is_going(),
  ) else return

  // Even a fee of 0 may be above the extra, if a copy has just been handed over to this basket.
  if extra(moves) < catalog.suppliers[supplier].fee { make_moves(edit items, moves) }
}

// What pooling needs to know of a basket that has copies. It can wait if all of them can.
type Tally { minimum: Cents, counted: Cents = 0, can_wait: Bool = true }

fn Tally.is_short(self) -> Bool { @counted < @minimum }
fn Tally.is_going(self) -> Bool { not @is_short() or not @can_wait }

// Unlike `basket_for`, this covers every supplier in one pass over the items.
fn tally_baskets(items: [Item], catalog: Catalog, next_day: Day) -> Map<Text, Tally> {
  var baskets = Map<Text, Tally>()
  for item in items {
    :in_basket(quote) = item.place else continue
    terms = catalog.suppliers[quote.supplier]
    edit basket = baskets.get_or_insert(quote.supplier, Tally { minimum: terms.minimum })
    basket.counted += terms.prices[item.isbn].counted
    if not item.can_wait(next_day) { basket.can_wait = false }
  }

  baskets
}

// Another supplier for the copy at a position among the items, and how much more it charges.
type Move { at: Size, quote: Quote, extra: Int }

fn extra(moves: [Move]) -> Int { moves.sum(move => move.extra) }

// Finds each copy in a basket another allowed supplier that keeps its date if it's ordered on
// `day`. Returns none if any copy has no such supplier.
fn alternatives(
  items: [Item],
  supplier: Str,
  catalog: Catalog,
  day: Day,
  is_allowed: pure fn(Str) -> Bool,
) -> List<Move>? {
  var moves = List<Move>()
  for at, item in items {
    if item.place is :in_basket(quote) and quote.supplier == supplier {
      others = catalog.quotes(item.isbn)
        .filter(other => other.supplier != supplier and is_allowed(other.supplier))
      choice = try choose(others, item.promised, day)
      if choice.promised != item.promised { return none }
      moves.push(Move { at, quote: choice.quote, extra: choice.quote.price - quote.price })
    }
  }

  moves
}

fn make_moves(edit items: [Item], moves: [Move]) {
  for move in moves { items[move.at].place = :in_basket(move.quote) }
}
