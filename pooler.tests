import ./core/baskets { Line }
import ./core/orders { Reason }
import ./tests/helpers { ask, news, offer, shop_with, story, times }
import ./tests/shops { awaiting_emma, awaiting_two_x, emma, one_x, slow_and_quick }

test "the earliest promise is the fastest supplier's" {
  expect slow_and_quick().earliest("emma", 10) == 12
  expect slow_and_quick().earliest("dune", 10) == 17
  expect slow_and_quick().earliest("ulysses", 10) fails :not_carried("ulysses")
}

test "a batch of offers with a bad one changes nothing" {
  good = offer("Quick", "dune", 100)
  bad = each(
    offer("Nobody", "dune", 100),
    offer("Slow", " ", 100),
    offer("Slow", "dune", -1),
    Offer { ..good, discount: 10_001 },
  )
  var pool = slow_and_quick()
  expect pool.put_offers([good, bad], 0) fails _
  expect pool == slow_and_quick()
}

test "the last of a batch's offers for one supplier and title stands" {
  var pool = slow_and_quick()
  prices = [500, 700, 650]
  _ = pool.put_offers(prices.map(price => offer("Slow", "dune", price)), 0)
  ask(edit pool, "Ada", "dune", 20)
  expect pool.baskets()[0].subtotal == 650
}

test "a request goes to the cheapest basket that keeps its promise" {
  var pool = slow_and_quick()
  ask(edit pool, "Ada", "emma", 7, quantity: 2)
  ask(edit pool, "Ben", "emma", 6)
  expect story(pool, "Ada") == times(2, "Ada's emma in Slow for 7")
  expect story(pool, "Ben") == ["Ben's emma in Quick for 6"]
}

test "a request that can't be met is refused" {
  var pool = slow_and_quick()
  ask(edit pool, "Ada", "emma", 2)
  before = pool
  expect ask(edit pool, "Ada", "emma", 20) fails :duplicate_request("Ada")
  expect ask(edit pool, "Ben", "emma", 1) fails :too_soon("emma")
  expect ask(edit pool, "Ben", "ulysses", 20) fails :not_carried("ulysses")
  expect ask(edit pool, "Ben", "emma", 20, quantity: 0) fails :out_of_range("quantity")
  expect ask(edit pool, "Ben", "emma", Int.max_value()) fails :out_of_range("day")
  expect ask(edit pool, "", "emma", 20) fails :blank(_)
  expect pool == before
}

test "canceling closes one request's copies, and can be repeated" {
  var pool = slow_and_quick()
  ask(edit pool, "Ada", "emma", 20, quantity: 2)
  ask(edit pool, "Ben", "emma", 20)
  pool.cancel("Ada")
  pool.cancel("Ada")
  expect story(pool, "Ada") == times(2, "Ada's emma canceled for 20")
  expect story(pool, "Ben") == ["Ben's emma in Slow for 20"]
  expect pool.cancel("Cy") fails :unknown_request("Cy")
}

test "a waiting copy follows availability from basket to basket" {
  var pool = slow_and_quick()
  ask(edit pool, "Ada", "emma", 20)
  expect news(pool.withdraw("Slow", "emma", 1)) == ["Ada's emma in Quick for 20"]
  expect news(pool.put_offers([offer("Slow", "emma", 700)], 2)) == ["Ada's emma in Slow for 20"]
  expect pool.withdraw("Quick", "emma", 3).is_empty()
  expect news(pool.withdraw("Slow", "emma", 4)) == ["Ada's emma unobtainable for 20"]
}

test "a supplier that slows down loses the copies that another can deliver in time" {
  var pool = slow_and_quick()
  ask(edit pool, "Ada", "emma", 10)
  ask(edit pool, "Ben", "dune", 10)
  notices = pool.put_supplier(Supplier { name: "Slow", minimum: 3000, lead_days: 14 }, 1)
  expect news(notices) == ["Ada's emma in Quick for 10", "Ben's dune in Slow for 15, was 10"]
}

test "a basket adds up its copies, and goes by its tightest promise" {
  var pool = slow_and_quick()
  ask(edit pool, "Ada", "emma", 20)
  ask(edit pool, "Ben", "dune", 12)
  ask(edit pool, "Cy", "emma", 30)
  expect pool.baskets() == [
    Basket {
      supplier: "Slow",
      lines: [
        Line { isbn: "emma", price: 600, quantity: 2 },
        Line { isbn: "dune", price: 900, quantity: 1 },
      ],
      subtotal: 2100,
      minimum: 3000,
      shortfall: 900,
      send_by: 5,
      shipping: 0,
    },
  ]
}

test "a basket goes as soon as it ships free, and only once" {
  var pool = slow_and_quick()
  ask(edit pool, "Ada", "emma", 30, quantity: 4)
  expect pool.dispatch(0, 1).orders.is_empty()
  ask(edit pool, "Ben", "emma", 30)
  orders = pool.dispatch(0, 1).orders
  expect orders is [Order { number: 1, reason: :minimum_met, expected: 7, total: 3000, .. }]
  expect story(pool, "Ben") == ["Ben's emma on order 1 from Slow for 30"]
  expect pool.baskets().is_empty()
  expect pool.dispatch(0, 1).orders.is_empty()
  expect pool.orders_after(0) == orders
  expect pool.orders_after(1).is_empty()
}

test "a short basket is held until its last day" {
  var pool = slow_and_quick()
  ask(edit pool, "Ada", "dune", 12)
  expect pool.dispatch(4, 5).orders.is_empty()
  expect pool.dispatch(5, 6).orders is [Order { reason: :promise_due, expected: 12, .. }]
}

test "a basket goes early if the shop is shut on its last day" {
  var pool = slow_and_quick()
  ask(edit pool, "Ada", "dune", 12)
  expect pool.dispatch(3, 3) fails :out_of_range("next day")
  expect pool.dispatch(3, 6).orders is [Order { placed: 3, .. }]
}

test "after a missed day, a promise is saved if it can be, and revised if it can't" {
  var pool = slow_and_quick()
  ask(edit pool, "Ada", "emma", 12)
  ask(edit pool, "Ben", "dune", 12)
  dispatch = pool.dispatch(6, 7)
  expect news(dispatch.notices)
    == ["Ada's emma in Quick for 12", "Ben's dune on order 1 from Slow for 13, was 12"]
  expect dispatch.orders is [Order { supplier: "Slow", total: 900, .. }]
}

test "a copy that one dispatch moves and orders has a notice with its order" {
  var pool = slow_and_quick()
  ask(edit pool, "Ada", "emma", 12)
  notices = pool.dispatch(10, 11).notices
  expect story(pool, "Ada") == ["Ada's emma on order 1 from Quick for 12"]
  expect news(notices) == ["Ada's emma on order 1 from Quick for 12"]
}

// Slow's basket has two copies of Dune, so it's 1200 short, and it has to go on day 5.
fn short_basket(budget: Int) -> Pool {
  var pool = slow_and_quick()
  ask(edit pool, "Ada", "dune", 12, quantity: 2)
  pool.want_stock("ulysses", 9)
  pool.want_stock("emma", 3)
  pool.set_stock_budget(budget)
  pool
}

test "a basket is topped up on its last day, and not before" {
  var pool = short_basket(1200)
  expect pool.dispatch(4, 5).orders.is_empty()
  orders = pool.dispatch(5, 6).orders
  expect orders is [Order { reason: :topped_up, total: 3000, .. }]
  expect orders[0].stock == [StockLine { line: Line { isbn: "emma", price: 600, quantity: 2 } }]
  expect pool.wanted_stock("emma") == 1
  expect pool.stock_budget() == StockBudget { limit: 1200, spent: 1200 }
}

test "a budget that's a cent short buys nothing" {
  var pool = short_basket(1199)
  expect pool.dispatch(5, 6).orders is [Order { reason: :promise_due, total: 1800, .. }]
  expect pool.wanted_stock("emma") == 3
  expect pool.stock_budget().spent == 0
}

test "two baskets on one day share the budget" {
  var pool = short_basket(5999)
  pool.want_stock("emma", 20)
  ask(edit pool, "Ben", "emma", 2)
  expect pool.dispatch(0, 6).orders.map(order => order.total) == [3000, 800]
}

test "the budget can't be lowered past what's spent" {
  var pool = short_basket(5000)
  _ = pool.dispatch(5, 6)
  expect pool.set_stock_budget(1199) fails :already_spent(1200)
  pool.set_stock_budget(1200)
}

fn Pool.set_slow_fee(edit self, fee: Int) {
  _ = @put_supplier(Supplier { name: "Slow", minimum: 3000, lead_days: 7, fee }, 0)
}

test "a fee that's out of range is refused, and one that isn't given is 0" {
  var pool = short_basket(0)
  pool.set_slow_fee(4_294_967_295)
  expect pool.set_slow_fee(each(-1, 4_294_967_296)) fails :out_of_range("shipping fee")
  expect pool.baskets() is [Basket { shipping: 4_294_967_295, .. }]
  _ = pool.put_supplier(Supplier { name: "Slow", minimum: 3000, lead_days: 7 }, 0)
  expect pool.baskets() is [Basket { shipping: 0, .. }]
}

test "a basket shows shipping while it's short, outside its subtotal" {
  var pool = short_basket(0)
  pool.set_slow_fee(1400)
  expect pool.baskets() is [Basket { subtotal: 1800, shortfall: 1200, shipping: 1400, .. }]
  ask(edit pool, "Ben", "emma", 30, quantity: 2)
  expect pool.baskets() is [Basket { subtotal: 3000, shortfall: 0, shipping: 0, .. }]
  expect pool.dispatch(0, 1).orders is [Order { reason: :minimum_met, shipping: 0, .. }]
}

test "an order that goes short keeps that day's fee, outside its total and the budget" {
  var pool = short_basket(1199)
  pool.set_slow_fee(1400)
  orders = pool.dispatch(5, 6).orders
  expect orders is [Order { reason: :promise_due, total: 1800, shipping: 1400, .. }]
  expect pool.stock_budget().spent == 0

  pool.set_slow_fee(1500)
  expect Pool.load(pool.save()) == pool and pool.orders_after(0) == orders
}

test "an order that's topped up has no shipping, and a save that gives it some is refused" {
  var pool = short_basket(1200)
  pool.set_slow_fee(1400)
  expect pool.dispatch(5, 6).orders is [Order { reason: :topped_up, shipping: 0, .. }]
  (was, now) = each((`"shipping":0`, `"shipping":1400`), (`"fee":1400`, `"fee":-1`))
  expect Pool.load(pool.save().replace(was, now)) fails :bad_save(_)
}

// A copy of x is 599.4 cents, so it's charged at 600, and counts 599 toward A's minimum of 3000.
fn discounting_shop() -> Pool {
  shop_with(
    [Supplier { name: "A", minimum: 3000, lead_days: 2 }],
    [offer("A", "x", 999, discount: 4000)],
  )
}

test "a top-up reaches the minimum at rounded-down prices, and is charged at rounded-up ones" {
  (budget, reason, stock, total) = each(
    (5000, Reason.topped_up, "5 x at 600", 3600),
    (3000, Reason.topped_up, "5 x at 600", 3600),
    (2999, Reason.promise_due, "", 600),
  )
  var pool = discounting_shop()
  pool.want_stock("x", 9)
  pool.set_stock_budget(budget)
  ask(edit pool, "Ada", "x", 2)
  [order] = pool.dispatch(0, 1).orders else panic("there's one order")
  expect order.reason == reason and order.total == total
  expect describe_stock(order) == stock
  expect pool.stock_budget().spent == total - 600
}

fn describe_stock(order: Order) -> Text {
  order.stock
    .map(stock => "{stock.line.quantity} {stock.line.isbn} at {stock.line.price}")
    .join(", ")
}

test "a basket that only meets the minimum at rounded-up prices is held" {
  var pool = discounting_shop()
  ask(edit pool, "Ada", "x", 9, quantity: 5)
  expect pool.baskets() is [Basket { subtotal: 3000, shortfall: 5, .. }]
  expect pool.dispatch(0, 1).orders.is_empty()

  expect pool.put_offers([offer("A", "x", 1000, discount: 4000)], 1).is_empty()
  expect pool.baskets() is [Basket { subtotal: 3000, shortfall: 0, .. }]
  expect pool.dispatch(1, 2).orders is [Order { reason: :minimum_met, total: 3000, .. }]
}

test "a save keeps both roundings, and an older one's prices count in full until offered again" {
  var pool = discounting_shop()
  ask(edit pool, "Ada", "x", 9, quantity: 5)
  expect Pool.load(pool.save()) == pool
  for wrong in ["[598,600]", "[601,600]"] {
    expect Pool.load(pool.save().replace("[599,600]", wrong)) fails :bad_save(_)
  }

  var older = Pool.load(
    `{"catalog":{"suppliers":{"A":{"minimum":3000,"lead_days":2,"prices":{"x":600}}}},"items":[],"orders":[],"wishes":{},"budget":0}`
  )
  ask(edit older, "Ada", "x", 9, quantity: 5)
  expect older.baskets() is [Basket { subtotal: 3000, shortfall: 0, .. }]
  expect older.put_offers([offer("A", "x", 999, discount: 4000)], 0).is_empty()
  expect older == pool
}

test "a dearer title tops up a basket that a cheaper one would leave a cent short" {
  var pool = discounting_shop()
  _ = pool.put_offers([offer("A", "y", 2400), offer("A", "z", 601)], 0)
  pool.want_stock("x", 1)
  pool.want_stock("z", 1)
  pool.set_stock_budget(5000)
  ask(edit pool, "Ada", "y", 2)
  [order] = pool.dispatch(0, 1).orders else panic("there's one order")
  expect describe_stock(order) == "1 z at 601" and order.total == 3001
}

test "a saved pool loads as it was" {
  var pool = awaiting_emma()
  pool.cancel("fickle")
  _ = pool.receive(emma(1))
  ask(edit pool, "later", "dune", 40)
  expect Pool.load(pool.save()) == pool
}

test "a damaged save is refused" {
  saved = awaiting_emma().save()
  damaged = each(
    "",
    `{}`,
    saved.first_bytes(saved.size - 1),
    saved.replace(`"order":1`, `"order":2`),
    saved.replace(`"budget":1200`, `"budget":1199`),
    saved.replace(`"number":1`, `"number":2`),
    saved.replace(`"unavailable":0`, `"unavailable":3`),
  )
  expect Pool.load(damaged) fails :bad_save(_)
}

// Order 1 is from Slow, and a copy of Dune is waiting in Slow's basket.
fn saved_shop() -> Text {
  var pool = awaiting_emma()
  ask(edit pool, "later", "dune", 40)
  pool.save()
}

// Loads that save with some of its text replaced, and returns why it was refused.
fn complaint(was: Str, now: Str) -> Text {
  expect saved_shop().contains(was)
  _ = Pool.load(saved_shop().replace(was, now)) catch e { return e.message() }
  "it loaded"
}

test "a save is refused if an order's supplier was changed" {
  order = `"number":1,"supplier":"Slow"`
  expect complaint(order, order.replace("Slow", each("Nobody", "Quick")))
    .contains("another supplier's")

  // Here the order's copies agree with it.
  saved = awaiting_emma().save().replace(`"supplier":"Slow"`, `"supplier":"Nobody"`)
  expect Pool.load(saved) fails :bad_save(why) and why.contains("unknown supplier")
}

test "a save is refused if a waiting copy's supplier or terms were changed" {
  quote = `"supplier":"Slow","price":900,"lead_days":7`
  changed = each(
    quote.replace("Slow", "Nobody"),
    quote.replace("Slow", "Quick"),
    quote.replace("900", "899"),
    quote.replace("7", "6"),
  )
  expect complaint(quote, changed).contains("doesn't offer on those terms")
}

test "a save is refused if an order's total, prices or quantities don't agree" {
  (was, now) = each(
    (`"total":3000`, `"total":2999`),
    (`"price":600,"quantity":3`, `"price":600,"quantity":4`),
    (`"price":600,"quantity":3`, `"price":601,"quantity":3`),
    (`"price":600,"quantity":2`, `"price":600,"quantity":1`),
    (`"price":600,"quantity":2`, `"price":0,"quantity":2`),
    (`"price":600,"quantity":3`, `"price":4294967295,"quantity":72057594037927936`),
  )
  expect complaint(was, now).contains("doesn't add up")
}

test "a save is refused if an order's reason or dates don't fit it" {
  (was, now) = each((`"topped_up"`, `"minimum_met"`), (`"expected":7`, `"expected":-1`))
  expect complaint(was, now).contains("couldn't be placed")
}

test "a save is refused if an order's quantity was changed along with its total" {
  (quantity, total, why) = each((2, 2400, "wasn't ordered"), (4, 3600, "nobody requested"))
  saved = saved_shop()
    .replace(`"quantity":3`, "\"quantity\":{quantity}")
    .replace(`"total":3000`, "\"total\":{total}")
  expect Pool.load(saved) fails :bad_save(message) and message.contains(why)
}

test "a save is refused if its copies, names or stock couldn't have come from any calls" {
  waiting = `{"in_basket":{"supplier":"Slow","price":900,"lead_days":7}}`
  (was, now, why) = each(
    (waiting, `{"on_order":{"order":1,"supplier":"Slow"}}`, "wasn't ordered"),
    (waiting, `{"closed":"received"}`, "wasn't ordered"),
    (`"request":"later"`, `"request":"fickle"`, "aren't one request's"),
    (`"request":"fickle"`, `"request":"patient"`, "aren't one request's"),
    (`"request":"later"`, `"request":" "`, "aren't one request's"),
    (`"Quick"`, `""`, "name is blank"),
    (`"emma":[800`, `"":[800`, "offer's ISBN is blank"),
    (`"emma":0`, `"":0`, "wish's ISBN is blank"),
    (`"emma":0`, `"emma":131071`, "too many copies"),
    (`"stock":[`, `"stock":[{"line":{"isbn":"emma","price":0,"quantity":1}},`, "no top-up"),
  )
  expect complaint(was, now).contains(why)
}

// Returns the text of the copies in a save.
fn copies_in(saved: Str) -> Text {
  after = saved.cut_text(`"items":`).1 else panic("a save has copies")
  after.cut_text(`,"orders":`).0
}

test "a save is refused if an ordered copy was put back in its basket" {
  var pool = shop_with([Supplier { name: "A", minimum: 0, lead_days: 2 }], [offer("A", "x", 1000)])
  ask(edit pool, "Ada", "x", 9)
  first = pool.save()
  _ = pool.dispatch(0, 1)
  if each(false, true) { _ = pool.receive(one_x) }
  second = pool.save()

  expect Pool.load(second.replace(copies_in(second), copies_in(first))) fails :bad_save(_)
  expect Pool.load(first).save() == first and Pool.load(second).save() == second
}

test "a save is refused if an order is expected after one of its copies' dates" {
  (was, now) = each((`"expected":7`, `"expected":8`), (`"promised":7`, `"promised":6`))
  expect complaint(was, now).contains("after its date")
}

test "a save is refused if an order has stock that doesn't fit it" {
  (was, now, why) = each(
    (`"price":600,"quantity":2`, `"price":400,"quantity":3`, "no top-up"),
    (
      `"quantity":2}`,
      `"quantity":1}},{"line":{"isbn":"emma","price":600,"quantity":1}`,
      "no top-up",
    ),
    (`"emma":0`, `"dune":0`, "no top-up"),
  )
  expect complaint(was, now).contains(why)
}

test "a save is refused if a request is canceled but has a copy that's still wanted" {
  var pool = awaiting_two_x()
  _ = pool.report_unavailable(one_x, 1)
  (was, now) = each(
    (`"is_canceled":false`, `"is_canceled":true`),
    (`{"in_basket":{"supplier":"B","price":1200,"lead_days":3}}`, `{"closed":"canceled"}`),
  )
  expect Pool.load(pool.save().replace(was, now)) fails :bad_save(why)
    and why.contains("partly canceled")
}

test "a save is refused if its replies don't agree with its orders, copies or waits" {
  var pool = awaiting_emma()
  pool.cancel("fickle")
  _ = pool.receive(Reply { ..emma(1), reference: "N1" })
  _ = pool.receive(Reply { ..emma(2), reference: "N2" })
  _ = pool.report_unavailable(Reply { ..emma(2), reference: "N3" }, 3)
  saved = pool.save()
  expect Pool.load(saved) == pool

  first = `{"order":1,"isbn":"emma","kind":"arrived","reference":"N1","quantity":1,"canceled":0},`
  (was, now, why) = each(
    (first, "", "neither on it nor answered for"),
    (first, first + first.replace("N1", ""), "didn't await"),
    (`{"order":1,"isbn":"emma"`, `{"order":2,"isbn":"emma"`, "didn't await"),
    (`"has_answers":true`, `"has_answers":false`, "didn't await"),
    (`"N2"`, `"N1"`, "taken twice"),
    (`"arrived","reference":"N1"`, `"unavailable","reference":"N1"`, "as their replies left"),
    (`"received":1,"unavailable":1`, `"received":2,"unavailable":0`, "as their replies left"),
    (`"received":1,"unavailable":1`, `"received":0,"unavailable":1`, "didn't await"),
    (`"unavailable","reference":"N3"`, `"arrived","reference":"N3"`, "stock of emma"),
    (`{"closed":"canceled"}`, `{"closed":"unobtainable"}`, "as their replies left"),
    (`"reported":{"emma":3}`, `"reported":{}`, "reported unavailable"),
    (`"reported":{}`, `"reported":{"emma":3}`, "reported unavailable"),
  )
  expect saved.contains(was)
  expect Pool.load(saved.replace(was, now)) fails :bad_save(message) and message.contains(why)
}

test "a wish that unavailable stock has taken past the largest quantity can be saved" {
  var pool = Pool.new()
  pool.set_stock_budget(1_000_000)
  pool.want_stock("emma", 65_535)
  for order in 1..=2 {
    today = 7 * order
    _ = pool.put_supplier(Supplier { name: "Slow", minimum: 65_535 * order, lead_days: 0 }, today)
    _ = pool.put_offers([offer("Slow", "emma", 1), offer("Slow", "dune", 0)], today)
    ask(edit pool, "{order}", "dune", today)
    _ = pool.dispatch(today, today + 1)
    pool.want_stock("emma", 65_535)
    _ = pool.report_unavailable(emma(65_535 * order, order), today)
  }

  expect pool.wanted_stock("emma") == 3 * 65_535
  expect Pool.load(pool.save()) == pool
}
