// A slow, plain model of where a dispatch leaves each waiting copy. It follows the rules as they're
// worded, and shares no code with the library.

import random
import /core/items { Item }
import /core/orders { Order }
import /core/replies { Reply }
import /pooler { Dispatch, Offer, Pool, Request, Supplier }

// The suppliers are in the order that they were added. Prices are by supplier and title, and are in
// tenths of a cent, so they haven't been rounded.
pub data Market { suppliers: List<Supplier>, prices: Map<(Text, Text), Int> }

data Book { request: Text, isbn: Text, promised: Int, supplier: Text, reported_by: List<Text> }

type Model {
  market: Market,
  today: Int,
  next_day: Int,
  books: List<Book> = [],
  hand_overs: Int = 0,
  joins: Int = 0,
}

fn Model.charged(self, name: Text, book: Book) -> Int {
  (@market.prices[(name, book.isbn)] + 9) / 10
}

fn Model.basket(self, supplier: Supplier) -> List<Book> {
  @books.filter(book => book.supplier == supplier.name)
}

fn Model.is_short(self, supplier: Supplier) -> Bool {
  @basket(supplier).sum(book => @market.prices[(supplier.name, book.isbn)] / 10) < supplier.minimum
}

fn Model.cant_wait(self, supplier: Supplier, book: Book) -> Bool {
  @next_day + supplier.lead_days > book.promised
}

fn Model.is_going(self, supplier: Supplier) -> Bool {
  basket = @basket(supplier)
  basket.size > 0 and (not @is_short(supplier) or basket.any(book => @cant_wait(supplier, book)))
}

// Returns the allowed suppliers that are in time, with the cheapest first.
fn Model.ranked(self, book: Book, allowed: [Supplier], day: Int) -> List<Supplier> {
  allowed
    .filter(
      each => @market.prices.has((each.name, book.isbn)) and day + each.lead_days <= book.promised
    )
    .sorted_by(each => (@charged(each.name, book), each.lead_days))
}

// Returns the best of them that has never reported the copy unavailable.
fn Model.best(self, book: Book, allowed: [Supplier], day: Int) -> Supplier? {
  @ranked(book, allowed, day).first_where(each => not book.reported_by.has(each.name))
}

fn Model.add(edit self, item: Item) {
  var book = book_of(item)
  while @ranked(book, @market.suppliers, @today).is_empty() { book.promised += 1 }
  book.supplier = @best(book, @market.suppliers, @today)?.name
    else @ranked(book, @market.suppliers, @today)[0].name
  @books.push(book)
}

fn Model.hand_over(edit self, giver: Supplier) {
  basket = @basket(giver)
  if not @is_short(giver) or not basket.any(book => @cant_wait(giver, book)) { return }

  others = @market.suppliers.filter(other => other != giver)
  if basket.any(book => @best(book, others, @next_day) is none) { return }

  var extra = @extra(basket, others, @next_day)
  for other in others {
    if @basket(other).is_empty() and basket.any(book => @best(book, others, @next_day) == other) {
      extra += other.fee
    }
  }

  if extra >= giver.fee { return }
  @move(giver, basket.filter(book => @cant_wait(giver, book)), others, @next_day)
  @hand_overs += 1
}

fn Model.join(edit self, giver: Supplier) {
  basket = @basket(giver)
  if basket.is_empty() or not @is_short(giver) { return }

  is_urgent = basket.any(book => @cant_wait(giver, book))
  others = @market.suppliers.filter(
    other => other != giver and (@is_going(other) or (is_urgent and never_charges_shipping(other)))
  )
  if basket.any(book => @best(book, others, @today) is none) { return }
  if @extra(basket, others, @today) >= giver.fee { return }
  @move(giver, basket, others, @today)
  @joins += 1
}

fn never_charges_shipping(supplier: Supplier) -> Bool { supplier.fee == 0 or supplier.minimum == 0 }

// Whatever the steps, shipping is never paid on an order whose copies could all have come in time,
// for no more, from suppliers that never charge it.
fn Model.expect_fee_was_needed(self, order: Order, copies: [Item]) {
  if order.shipping == 0 { return }
  free = @market.suppliers.filter(never_charges_shipping)
  books =
    copies.filter(item => item.place is :on_order(on) and on.order == order.number).map(book_of)
  expect not books.all(
    book => @best(book, free, @today) is some(other)
      and @charged(other.name, book) <= @charged(order.supplier, book)
  )
}

fn Model.alternative(self, book: Book, allowed: [Supplier], day: Int) -> Text {
  @best(book, allowed, day)?.name else panic("each copy has an alternative")
}

fn Model.extra(self, books: [Book], allowed: [Supplier], day: Int) -> Int {
  books.sum(book => @charged(@alternative(book, allowed, day), book))
    - books.sum(book => @charged(book.supplier, book))
}

fn Model.move(edit self, giver: Supplier, books: [Book], allowed: [Supplier], day: Int) {
  expect @extra(books, allowed, day) < giver.fee
  @books = @books.map(book => if books.has(book) {
    Book { ..book, supplier: @alternative(book, allowed, day) }
  } else {
    book
  })
}

fn book_of(item: Item) -> Book {
  supplier = match item.place {
    :in_basket(quote) => quote.supplier
    :on_order(placement) => placement.supplier
    :closed(_) => ""
  }

  Book {
    request: item.request,
    isbn: item.isbn,
    promised: item.promised,
    supplier,
    reported_by: item.reported_by,
  }
}

// A dispatch's result, and how many times the model says that it pooled.
pub data Checked { dispatch: Dispatch, hand_overs: Int, joins: Int }

// Dispatches, and compares the copies, orders and notices with the model's. `requests` has the id
// of each request, in the order that they were made.
pub fn checked_dispatch(
  edit pool: Pool,
  requests: [Text],
  market: Market,
  today: Int,
  next_day: Int,
) -> Checked {
  before = requests.flat_map(id => pool.copies(id))
  waiting = List.filled_by(before.size, at => at).filter(at => before[at].place is :in_basket(_))

  var model = Model { market, today, next_day }
  for at in waiting { model.add(before[at]) }
  for supplier in market.suppliers { model.hand_over(supplier) }
  for supplier in market.suppliers { model.join(supplier) }

  dispatch = pool.dispatch(today, next_day)
  after = requests.flat_map(id => pool.copies(id))
  for order in dispatch.orders { model.expect_fee_was_needed(order, after) }
  expect waiting.map(at => book_of(after[at])) == model.books
  expect dispatch.orders.map(order => order.supplier)
    == market.suppliers.filter(supplier => model.is_going(supplier)).map(supplier => supplier.name)
  expect dispatch.notices.map(notice => (notice.item, notice.was_promised))
    == waiting
      .filter(at => book_of(after[at]) != book_of(before[at]))
      .map(at => (after[at], before[at].promised))

  Checked { dispatch, hand_overs: model.hand_overs, joins: model.joins }
}

// Orders every waiting copy. Its supplier reports it unavailable, and offers it again a week later.
fn order_in_vain(edit pool: Pool, market: Market, today: Int) {
  for order in pool.dispatch(today, 100).orders {
    for line in order.requested {
      reply = Reply { order: order.number, isbn: line.isbn, quantity: line.quantity }
      _ = pool.report_unavailable(reply, today)
    }
  }

  // At 90% off, a list price in cents becomes that many tenths.
  offers = market.prices.map((key, tenths) => Offer {
    supplier: key.0,
    isbn: key.1,
    list_price: tenths,
    discount: 9000,
  })

  _ = pool.put_offers(offers, today + 7)
}

// Five suppliers with close prices and lead times, so that ties and chains of moves are common.
fn crowded_dispatch(seed: u64, stale_weeks: Int = 0) -> Checked {
  var rng = random.new(seed), pool = Pool.new(), market = Market { suppliers: [], prices: Map() }
  for name in ["e", "a", "d", "b", "c"] {
    supplier = Supplier {
      name,
      minimum: rng.below(40),
      lead_days: rng.below(5),
      fee: rng.below(4) * rng.below(5),
    }

    market.suppliers.push(supplier)
    _ = pool.put_supplier(supplier, 0)
    for title in 0..6 {
      if rng.below(4) == 0 { continue }
      (list_price, off) = (5 + rng.below(4), rng.below(2))
      market.prices[(name, "{title}")] = list_price * (10 - off)
      _ = pool.put_offers(
        [Offer { supplier: name, isbn: "{title}", list_price, discount: off * 1000 }],
        0,
      )
    }
  }

  var requests = List<Text>()
  for slip in 0..1 + rng.below(8) {
    (id, isbn) = ("{slip}", "{rng.below(6)}")
    earliest = pool.earliest(isbn, 0) catch :not_carried(_) { continue }
    pool.request(
      Request {
        id,
        customer: "Ann",
        isbn,
        quantity: 1 + rng.below(2),
        promised: earliest + rng.below(6),
      },
      0,
    )
    requests.push(id)
  }

  for week in -stale_weeks..0 { order_in_vain(edit pool, market, 7 * week) }
  today = rng.below(2)
  checked_dispatch(edit pool, requests, market, today, today + 1 + rng.below(2))
}

test "a dispatch pools as the model does, in markets that often call for several moves" {
  set_time_limit(120s)
  runs = List.filled_by(40_000, seed => crowded_dispatch(u64(seed)))
  expect runs.count(run => run.hand_overs > 1) > 50
  expect runs.count(run => run.joins > 1) > 50
  expect runs.count(run => run.hand_overs > 0 and run.joins > 0) > 50
}

test "a dispatch pools as the model does, after suppliers have reported the copies unavailable" {
  set_time_limit(120s)
  runs = List.filled_by(6000, seed => crowded_dispatch(u64(seed), stale_weeks: 1 + seed % 3))
  expect runs.count(run => run.hand_overs > 0) > 50
  expect runs.count(run => run.joins > 0) > 50
}
