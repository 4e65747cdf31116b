// Runs a shop on generated events, and audits the pool against the shop's own paperwork, which has
// only what was passed to the exports and what they returned.

import json { Json }
import random
import /core/baskets { Line }
import /core/catalog { Quote }
import /core/items { Item, Notice, Outcome, Place, Placement }
import /core/orders { Order }
import /core/refusal { Refusal }
import /core/replies { Reply }
import /pooler { Offer, Pool, Request, Supplier }
import ./helpers { revision_fields, without_fields }
import ./pooling_model { Market, checked_dispatch }

type Title = emma | dune | kim
type Firm = ash | birch | cedar
type Few = Int where 1 <= it <= 3
type Some = Int where 0 <= it <= 12
type Tenths = Int where 0 <= it <= 10

type Event =
  | terms(Firm, Some, Some, Some)
  | offer(Firm, Title, Some, Tenths)
  | price_list(Firm, Some, Tenths)
  | withdraw(Firm, Title)
  | want(Title, Some)
  | budget(Some)
  | request(Title, Few, Some)
  | cancel(u8)
  | change_date(u8, Some)
  | close(Few)
  | oversleep(Few)
  | reply(u8, u8, Bool, Few)

type Shop {
  pool: Pool,
  today: Int = 0,
  suppliers: Map<Text, Supplier> = Map(),
  // These are after the discount, in tenths of a cent, so they haven't been rounded.
  prices: Map<(Text, Text), Int> = Map(),
  // Every report of unavailability, by its supplier, title and day.
  reports: List<(Text, Text, Int)> = [],
  // The suppliers that have reported each copy unavailable, by its position among the copies.
  reporters: Map<Int, List<Text>> = Map(),
  wishes: Map<Text, Int> = Map(),
  budget: Int = 0,
  spent: Int = 0,
  // For each request, the date that the customer last heard for each copy.
  told: Map<Text, List<Int>> = Map(),
  // The day that each order should come, by its number.
  expected: Map<Int, Int> = Map(),
  awaited: List<Ordered> = [],
  // The accepted replies that had a reference, and whether each was an arrival.
  referenced: List<(Reply, Bool)> = [],
}

// One copy that a supplier hasn't answered for. Only shelf stock has a price.
data Ordered { order: Int, supplier: Text, isbn: Text, stock_price: Int? }

fn Shop.copies(self) -> List<Item> { @told.keys().flat_map(id => @pool.copies(id)) }

fn Shop.charged(self, supplier: Text, isbn: Text) -> Int { (@prices[(supplier, isbn)] + 9) / 10 }
fn Shop.counted(self, supplier: Text, isbn: Text) -> Int { @prices[(supplier, isbn)] / 10 }

// Returns how far some lines are below the minimum, for a supplier who rounds every copy down.
fn Shop.shortfall(self, supplier: Text, lines: [Line]) -> Int {
  counted = lines.sum(line => @counted(supplier, line.isbn) * line.quantity)
  max(@suppliers[supplier].minimum - counted, 0)
}

fn Shop.fastest(self, isbn: Str) -> Int? {
  carriers = @suppliers.values().filter(supplier => @prices.has((supplier.name, Text(isbn))))
  carriers.map(supplier => @today + supplier.lead_days).min()
}

// Returns the suppliers that could keep a copy's date, if it were ordered today.
fn Shop.in_time(self, item: Item) -> List<Supplier> {
  @suppliers.values().filter(
    each => @prices.has((each.name, item.isbn)) and @today + each.lead_days <= item.promised
  )
}

// A copy is only with a supplier that reported it unavailable if no other could keep its date.
fn Shop.expect_no_needless_return(self, item: Item, supplier: Text) {
  if item.reported_by.has(supplier) {
    expect @in_time(item).all(each => item.reported_by.has(each.name))
  }
}

fn Shop.tell(edit self, notices: [Notice]) {
  for notice in notices {
    item = notice.item
    if item.place is :closed(:unobtainable) { expect @fastest(item.isbn) is none }
    if item.promised != notice.was_promised {
      expect item.promised > notice.was_promised and item.promised == @fastest(item.isbn)
    }

    edit dates = @told[item.request]
    at = dates.find(notice.was_promised) else panic("the customer never heard that date")
    dates[at] = item.promised
  }
}

fn Shop.act(edit self, event: Event) {
  match event {
    :terms(firm, size, lead_days, fee) => {
      supplier = Supplier { name: firm.name, minimum: size * 4, lead_days, fee }
      @suppliers[firm.name] = supplier
      @tell(@pool.put_supplier(supplier, @today))
    }
    :offer(firm, title, list_price, off) => @offer(firm, [title], list_price, off)
    :price_list(firm, list_price, off) => @offer(firm, Title.all, list_price, off)
    :withdraw(firm, title) => {
      _ = @prices.swap_remove((firm.name, title.name))
      @tell(@pool.withdraw(firm.name, title.name, @today))
    }
    :want(title, quantity) => {
      @wishes[title.name] = quantity
      @pool.want_stock(title.name, quantity)
    }
    :budget(size) => {
      @budget = @spent + size * 3
      @pool.set_stock_budget(@budget)
    }
    :request(title, quantity, slack) => {
      earliest = @fastest(title.name) else return
      id = "{@told.size}"
      promised = earliest + slack
      @pool.request(Request { id, customer: "Ann", isbn: title.name, quantity, promised }, @today)
      @told[id] = List.filled(quantity, promised)
    }
    :cancel(pick) => if @told.size > 0 { @pool.cancel("{Int(pick) % @told.size}") }
    :change_date(pick, days) => if @told.size > 0 {
      @change_date("{Int(pick) % @told.size}", @today - 2 + days)
    }
    :close(days) => @close_until(@today + days)
    :oversleep(days) => @today += days
    :reply(pick, share, has_arrived, note) =>
      @take_reply(pick, share, has_arrived, if note == 1 { "" } else { "N{note}" })
  }
}

fn Shop.offer(edit self, firm: Firm, titles: [Title], list_price: Int, off: Tenths) {
  for title in titles {
    is_stale = @reports.any(
      ((supplier, isbn, day)) => supplier == firm.name and isbn == title.name and @today - day < 7
    )
    if not is_stale { @prices[(firm.name, title.name)] = list_price * (10 - off) }
  }

  offers = titles.map(title => Offer {
    supplier: firm.name,
    isbn: title.name,
    list_price,
    discount: off * 1000,
  })

  @tell(@pool.put_offers(offers, @today))
}

fn Shop.change_date(edit self, id: Text, date: Int) {
  before = @pool
  copies = @copies()
  var expected = List<Item>(), notices = List<Notice>()
  for was in copies {
    now = (if was.request == id { @with_date(was, date) } else { was }) else {
      expect @pool.change_date(id, date, @today) fails :too_soon(_)
      expect @pool == before
      return
    }

    expected.push(now)
    if now.promised != was.promised or now.supplier() != was.supplier() {
      notices.push(Notice { item: now, was_promised: was.promised })
    }
  }

  expect @pool.change_date(id, date, @today) == notices
  expect @copies() == expected and @pool.orders_after(0) == before.orders_after(0)
  @told[id] = expected.filter(item => item.request == id).map(item => Int(item.promised))
}

// Returns a copy as a new date should leave it, or none if that's too soon for it.
fn Shop.with_date(self, item: Item, promised: Int) -> Item? {
  match item.place {
    :closed(_) => item
    :on_order(on) if on.is_canceled => item
    :on_order(on) if promised < @today or promised < @expected[on.order] => none
    :on_order(on) => Item {
      ..item,
      promised,
      place: :on_order(Placement { ..on, excused_date: none }),
    }
    :in_basket(_) => {
      ranked = @in_time(Item { ..item, promised })
        .sorted_by(each => (@charged(each.name, item.isbn), each.lead_days))
      best =
        try (ranked.first_where(each => not item.reported_by.has(each.name)) else ranked.first())
      price = @charged(best.name, item.isbn)
      quote = Quote { supplier: best.name, price, lead_days: best.lead_days }
      Item { ..item, promised, place: :in_basket(quote) }
    }
  }
}

fn Shop.close_until(edit self, next_day: Int) {
  market = Market { suppliers: @suppliers.values(), prices: @prices }
  dispatch = checked_dispatch(edit @pool, @told.keys(), market, @today, next_day).dispatch
  @tell(dispatch.notices)
  for order in dispatch.orders { @send(order, next_day) }

  for basket in @pool.baskets() {
    expect basket.send_by >= next_day and @shortfall(basket.supplier, basket.lines) > 0
  }

  @today = next_day
}

fn Shop.send(edit self, order: Order, next_day: Int) {
  supplier = @suppliers[order.supplier]
  copies = @copies().filter(item => item.place is :on_order(on) and on.order == order.number)
  expect copies.size > 0 and copies.all(item => @today + supplier.lead_days <= item.promised)
  for item in copies { @expect_no_needless_return(item, supplier.name) }

  subtotal = copies.sum(item => @charged(supplier.name, item.isbn))
  stock = order.stock.map(each => each.line)
  top_up = stock.sum(line => @charged(supplier.name, line.isbn) * line.quantity)
  gap = @shortfall(supplier.name, order.requested)
  is_forced = copies.any(item => next_day + supplier.lead_days > item.promised)
  expect order.total == subtotal + top_up
  expect order.shipping == if order.reason is :promise_due { supplier.fee } else { 0 }
  expect match order.reason {
    :minimum_met => gap == 0 and stock.is_empty()
    :topped_up => is_forced and gap > 0 and @shortfall(supplier.name, order.requested + stock) == 0
    :promise_due => is_forced and gap > 0 and stock.is_empty()
  }

  expect top_up == (@cheapest_top_up(supplier.name, gap) else 0)
  @spent += top_up
  @expected[order.number] = @today + supplier.lead_days
  for line in order.requested {
    ordered = Ordered {
      order: order.number,
      supplier: supplier.name,
      isbn: line.isbn,
      stock_price: none,
    }

    @awaited.grow_by(line.quantity, ordered)
  }

  for line in stock {
    ordered = Ordered {
      order: order.number,
      supplier: supplier.name,
      isbn: line.isbn,
      stock_price: line.price,
    }

    @awaited.grow_by(line.quantity, ordered)
    @wishes[line.isbn] -= line.quantity
  }
}

// Tries every choice of wanted stock, for the least charge that counts for a gap and is within the
// budget.
fn Shop.cheapest_top_up(self, supplier: Text, gap: Int) -> Int? {
  var totals: List<(Int, Int)> = [(0, 0)]
  for isbn, wanted in @wishes {
    if not @prices.has((supplier, isbn)) { continue }
    (down, up) = (@counted(supplier, isbn), @charged(supplier, isbn))
    totals = totals.flat_map(((counted, charged)) => {
      List.filled_by(wanted + 1, copies => (counted + copies * down, charged + copies * up))
    })
  }

  totals.retain(((counted, charged)) => counted >= gap and charged <= @budget - @spent)
  totals.map(((_, charged)) => charged).min()
}

fn Shop.take_reply(edit self, pick: Int, share: Int, has_arrived: Bool, reference: Text) {
  if @awaited.is_empty() { return }
  about = @awaited[pick % @awaited.size]
  var same = @awaited.filter(other => other.order == about.order and other.isbn == about.isbn)
  reply = Reply { order: about.order, isbn: about.isbn, quantity: 1 + share % same.size, reference }
  for (was, had_arrived) in @referenced {
    if (Reply { ..was, quantity: reply.quantity }) == reply and had_arrived == has_arrived {
      return expect_repeat(edit @pool, reply, was.quantity, has_arrived, @today)
    }
  }

  if reference != "" { @referenced.push((reply, has_arrived)) }
  @awaited.retain(other => not same.has(other))
  before = @count_on_order(about)
  needs = @needs(about)
  if has_arrived {
    @tell(@pool.receive(reply))
  } else {
    _ = @prices.swap_remove((about.supplier, about.isbn))
    @reports.push((about.supplier, about.isbn, @today))
    copies = @copies()
    @tell(@pool.report_unavailable(reply, @today))
    for at, item in @copies() {
      if copies[at].place is :on_order(_) and item.place is not :on_order(_) {
        @reporters.get_or_insert(at, []).push(about.supplier)
      }
    }
  }

  // Deliveries go to the copies that are most needed, and shortages fall on the least.
  left = needs.size - reply.quantity
  expect @needs(about) == if has_arrived { needs.last_items(left) } else { needs.first_items(left) }

  // Customers' copies come first in `same`. The rest of the reply has to be about shelf stock.
  for_customers = before - @count_on_order(about)
  expect 0 <= for_customers <= reply.quantity
  same.remove_range(0, for_customers)
  for _ in for_customers..reply.quantity {
    price = same.pop()?.stock_price else panic("part of the reply was ignored")
    if not has_arrived {
      @spent -= price
      @wishes[about.isbn] += 1
    }
  }

  @awaited.append(same)
}

// Passes a reply whose reference has been taken already, for `taken` copies.
fn expect_repeat(edit pool: Pool, reply: Reply, taken: Int, has_arrived: Bool, today: Int) {
  refusal: Refusal = if reply.quantity == taken {
    :duplicate_reply(reply.reference)
  } else {
    :conflicting_reply(reply.reference, taken)
  }

  if has_arrived {
    expect pool.receive(reply) fails why and why == refusal
  } else {
    expect pool.report_unavailable(reply, today) fails why and why == refusal
  }
}

// Loads the pool's save, as after a crash, and passes every reply that had a reference again, both
// as it was and for one more copy.
fn Shop.restart(edit self) {
  saved = @pool.save()
  @pool = Pool.load(saved)
  for (reply, has_arrived) in @referenced {
    for quantity in [reply.quantity, reply.quantity + 1] {
      expect_repeat(edit @pool, Reply { ..reply, quantity }, reply.quantity, has_arrived, @today)
    }
  }

  expect @pool.save() == saved
}

// Loads the pool as if an older version had saved it, with no record of replies or waits.
fn Shop.forget_replies(edit self) {
  lacked = revision_fields + ["answers", "has_answers", "reported", "reported_by"]
  @pool = Pool.load(without_fields(@pool.save(), lacked))
  @referenced.clear()
  @reports.clear()
  @reporters.clear()
}

// Loads the pool as if an older version had saved it, after bringing each ordered copy's date
// forward to before its order is expected.
fn Shop.promise_too_soon(edit self, days: Few) {
  var older = without_fields(@pool.save(), revision_fields)
  for id, _ in copy @told {
    for at, item in @pool.copies(id) {
      :on_order(on) = item.place else continue
      promised = @expected[on.order] - days
      older = older.replace(saved_copy(item), saved_copy(Item { ..item, promised }))
      edit dates = @told[id]
      dates[dates.find(item.promised) else panic("the customer heard that date")] = promised
    }
  }

  @pool = Pool.load(older)
}

// Ranks what an order awaits of a title: customers' copies by date, the shelf's, and canceled ones.
fn Shop.needs(self, like: Ordered) -> List<(Int, Int)> {
  var needs = List<(Int, Int)>()
  for item in @copies() {
    if item.isbn == like.isbn and item.place is :on_order(on) and on.order == like.order {
      needs.push(if on.is_canceled { (2, 0) } else { (0, item.promised) })
    }
  }

  for stock in @pool.orders_after(like.order - 1)[0].stock {
    if stock.line.isbn == like.isbn {
      needs.grow_by(stock.line.quantity - stock.received - stock.unavailable, (1, 0))
    }
  }

  needs.sorted()
}

fn Shop.count_on_order(self, like: Ordered) -> Int {
  @copies().count(
    item => item.isbn == like.isbn and item.place is :on_order(on) and on.order == like.order
  )
}

fn Shop.audit(self) {
  for id, dates in @told {
    expect @pool.copies(id).map(item => Int(item.promised)).sorted() == dates.sorted()
  }

  for title in Title.all {
    match @fastest(title.name) {
      some(day) => expect @pool.earliest(title.name, @today) == day
      none => expect @pool.earliest(title.name, @today) fails :not_carried(_)
    }
  }

  // The open copies are exactly what's in the baskets and what suppliers still owe to customers.
  var by_copy = List<Text>(), by_paper = List<Text>()
  baskets = @pool.baskets()
  for at, item in @copies() {
    expect item.reported_by == (@reporters.get(at) else [])
    match item.place {
      :in_basket(quote) => {
        expect @prices.has((quote.supplier, item.isbn))
        @expect_no_needless_return(item, quote.supplier)
        by_copy.push("{item.isbn} at {@charged(quote.supplier, item.isbn)} in {quote.supplier}")
        last_day = item.promised - @suppliers[quote.supplier].lead_days
        expect baskets.any(
          basket => basket.supplier == quote.supplier and basket.send_by <= last_day
        )
      }
      :on_order(on) => by_copy.push("{item.isbn} on {on.order}")
      :closed(_) => {}
    }
  }

  for basket in baskets {
    expect basket.shortfall == @shortfall(basket.supplier, basket.lines)
    expect basket.shipping == if basket.shortfall > 0 { @suppliers[basket.supplier].fee } else { 0 }
    for line in basket.lines {
      by_paper.grow_by(line.quantity, "{line.isbn} at {line.price} in {basket.supplier}")
    }
  }

  for ordered in @awaited {
    if ordered.stock_price is none { by_paper.push("{ordered.isbn} on {ordered.order}") }
  }

  expect by_copy.sorted() == by_paper.sorted()
  expect @pool.stock_budget().spent == @spent and @spent <= @budget
  for isbn, quantity in @wishes {
    expect quantity >= 0 and @pool.wanted_stock(isbn) == quantity
  }
}

// Gives each copy that has been ordered another place in the save, or a date that its order won't
// meet, and claims that each waiting one has arrived. The orders and replies then say otherwise, so
// none of those saves may load.
fn Shop.forge_saves(self) {
  saved = @pool.save()
  for item in @copies() {
    was = saved_copy(item)
    expect saved.contains(was)
    var forgeries = @false_places(item).map(place => Item { ..item, place })
    if item.place is :on_order(on) {
      forgeries.push(Item { ..item, promised: @expected[on.order] - 1 })
    }

    for forged in forgeries {
      expect Pool.load(saved.replace(was, saved_copy(forged))) fails :bad_save(_)
    }
  }
}

fn Shop.false_places(self, item: Item) -> List<Place> {
  if item.place is :in_basket(_) { return [:closed(:received)] }
  if item.place is :closed(:canceled) | :closed(:unobtainable) { return [] }

  var places = Outcome.all.map(outcome => Place.closed(outcome))
  for name, supplier in @suppliers {
    if @prices.has((name, item.isbn)) {
      places.push(:in_basket(Quote {
        supplier: name,
        price: @charged(name, item.isbn),
        lead_days: supplier.lead_days,
      }))
    }
  }

  places.filter(place => place != item.place)
}

data SavedCopy is Json { item: Item }

fn saved_copy(item: Item) -> Text {
  json.encode(SavedCopy { item }).trim_prefix(`{"item":`).trim_suffix("}")
}

fn open_shop(fee: Some) -> Shop {
  var shop = Shop { pool: Pool.new() }
  shop.act(:budget(12))
  for at, firm in Firm.all {
    shop.act(:terms(firm, 6, 7 - 3 * at, fee))
    for title in Title.all {
      shop.act(:offer(firm, title, 4 + at + 2 * Int(title), at))
      shop.act(:want(title, 2))
    }
  }

  shop
}

// Each round has a request, a dispatch and a reply, so that orders are always in flight.
data Round {
  title: Title,
  quantity: Few,
  slack: Some,
  days: Few,
  pick: u8,
  share: u8,
  has_arrived: Bool,
  note: Few,
  other: Event,
}

type FewRounds = List<Round> where it.size <= 12

fn Shop.play(edit self, rounds: [Round], events: [Event] = []) {
  var run = List<Event>()
  for round in rounds {
    run.push(:request(round.title, round.quantity, round.slack))
    run.push(round.other)
    run.push(:close(round.days))
    run.push(:reply(round.pick, round.share, round.has_arrived, round.note))
  }

  for event in run + events {
    @act(event)
    @audit()
    @restart()
  }
}

test "the rules hold through any run of events" (
  rounds: List<Round>,
  events: List<Event>,
  fee: Some,
) {
  set_time_limit(120s)
  var shop = open_shop(fee)
  shop.play(rounds, events)
}

test "the rules hold when customers keep changing their dates" (
  rounds: FewRounds,
  seed: u64,
  fee: Some,
) {
  set_time_limit(120s)
  var shop = open_shop(fee), rng = random.new(seed)
  for round in rounds {
    changes = List.filled_by(3, _ => Event.change_date(u8(rng.below(256)), rng.below(13)))
    shop.play([round], changes)
  }
}

test "the rules hold when nothing arrives, and price lists stay stale" (
  rounds: FewRounds,
  seed: u64,
  fee: Some,
) {
  set_time_limit(120s)
  var shop = open_shop(fee), rng = random.new(seed)
  for round in rounds {
    lists = Firm.all.map(firm => Event.price_list(firm, 4 + rng.below(4), rng.below(2)))
    change = Event.change_date(u8(rng.below(256)), rng.below(13))
    shop.play([Round { ..round, has_arrived: false }], lists + [change])
  }
}

// Writes some JSON again, with the keys of each object in a random order.
fn shuffled(value: json.Tree, edit rng: random.Rng) -> Text {
  var parts = List<Text>()
  match value {
    :list(items) => {
      for item in items { parts.push(shuffled(item, edit rng)) }
      "[" + parts.join(",") + "]"
    }
    :object(fields) => {
      for at, name in fields.names {
        parts.push(json.quote(name) + ":" + shuffled(fields.values[at], edit rng))
      }

      rng.shuffle(edit parts)
      "\{" + parts.join(",") + "}"
    }
    else => value.json()
  }
}

test "a shop trades the same whatever order its saves' keys come back in" (
  rounds: FewRounds,
  seed: u64,
  fee: Some,
) {
  set_time_limit(120s)
  var shop = open_shop(fee), rng = random.new(seed)

  // With one price for everything, the order of the suppliers and the wishes settles each tie.
  for firm in Firm.all { shop.act(:price_list(firm, 8, 0)) }
  var stored = copy shop
  for round in rounds {
    stored.pool = Pool.load(shuffled(json.parse(stored.pool.save()).tree(), edit rng))
    shop.play([round])
    stored.play([round])
    expect stored.pool == shop.pool and stored.pool.baskets() == shop.pool.baskets()
  }
}

test "no save loads with a copy out of its place, or due before its order" (
  rounds: FewRounds,
  fee: Some,
) {
  var shop = open_shop(fee)
  shop.play(rounds)
  shop.forge_saves()
}

test "a shop can go on from a save that has no replies" (before: FewRounds, after: FewRounds) {
  var shop = open_shop(0)
  shop.play(before)
  shop.forget_replies()
  shop.play(after)
}

test "a shop can go on from a save whose orders won't meet their dates" (
  before: FewRounds,
  days: Few,
  after: FewRounds,
) {
  var shop = open_shop(0)
  shop.play(before)
  shop.promise_too_soon(days)
  shop.audit()
  shop.play(after)
}
