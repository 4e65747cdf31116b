// Worked examples of offers, requests, baskets and orders. Those of dates, pooling, replies,
// reports and saves each have a file in tests/.

import ./core/baskets { Line }
import ./core/orders { Reason, StockLine }
import ./tests/helpers { ask, describe_stock, may_restart, news, offer, shop_with, story, times }
import ./tests/shops { discounting_shop, slow_and_quick }

test "the earliest promise is the fastest supplier's" {
  expect slow_and_quick().earliest("emma", 10) == 12
  expect slow_and_quick().earliest("dune", 10) == 17
  expect slow_and_quick().earliest("ulysses", 10) fails :not_carried("ulysses")
}

test "a batch of offers with a bad one changes nothing" {
  good = offer("Quick", "dune", 100)
  bad = each(
    offer("Nobody", "dune", 100),
    offer("Slow", " ", 100),
    offer("Slow", "dune", -1),
    Offer { ..good, discount: 10_001 },
  )
  var pool = slow_and_quick()
  expect pool.put_offers([good, bad], 0) fails _
  expect pool == slow_and_quick()
}

test "the last of a batch's offers for one supplier and title stands" {
  var pool = slow_and_quick()
  prices = [500, 700, 650]
  _ = pool.put_offers(prices.map(price => offer("Slow", "dune", price)), 0)
  ask(edit pool, "Ada", "dune", 20)
  expect pool.baskets()[0].subtotal == 650
}

test "a request goes to the cheapest basket that keeps its promise" {
  var pool = slow_and_quick()
  ask(edit pool, "Ada", "emma", 7, quantity: 2)
  ask(edit pool, "Ben", "emma", 6)
  expect story(pool, "Ada") == times(2, "Ada's emma in Slow for 7")
  expect story(pool, "Ben") == ["Ben's emma in Quick for 6"]
}

test "a request that can't be met is refused" {
  var pool = slow_and_quick()
  ask(edit pool, "Ada", "emma", 2)
  before = pool
  expect ask(edit pool, "Ada", "emma", 20) fails :duplicate_request("Ada")
  expect ask(edit pool, "Ben", "emma", 1) fails :too_soon("emma")
  expect ask(edit pool, "Ben", "ulysses", 20) fails :not_carried("ulysses")
  expect ask(edit pool, "Ben", "emma", 20, quantity: 0) fails :out_of_range("quantity")
  expect ask(edit pool, "Ben", "emma", Int.max_value()) fails :out_of_range("day")
  expect ask(edit pool, "", "emma", 20) fails :blank(_)
  expect pool == before
}

test "canceling closes one request's copies, and can be repeated" {
  var pool = slow_and_quick()
  ask(edit pool, "Ada", "emma", 20, quantity: 2)
  ask(edit pool, "Ben", "emma", 20)
  pool.cancel("Ada")
  pool.cancel("Ada")
  expect story(pool, "Ada") == times(2, "Ada's emma canceled for 20")
  expect story(pool, "Ben") == ["Ben's emma in Slow for 20"]
  expect pool.cancel("Cy") fails :unknown_request("Cy")
}

test "a waiting copy follows availability from basket to basket" {
  var pool = slow_and_quick()
  ask(edit pool, "Ada", "emma", 20)
  expect news(pool.withdraw("Slow", "emma", 1)) == ["Ada's emma in Quick for 20"]
  expect news(pool.put_offers([offer("Slow", "emma", 700)], 2)) == ["Ada's emma in Slow for 20"]
  expect pool.withdraw("Quick", "emma", 3).is_empty()
  expect news(pool.withdraw("Slow", "emma", 4)) == ["Ada's emma unobtainable for 20"]
}

test "a supplier that slows down loses the copies that another can deliver in time" {
  var pool = slow_and_quick()
  ask(edit pool, "Ada", "emma", 10)
  ask(edit pool, "Ben", "dune", 10)
  notices = pool.put_supplier(Supplier { name: "Slow", minimum: 3000, lead_days: 14 }, 1)
  expect news(notices) == ["Ada's emma in Quick for 10", "Ben's dune in Slow for 15, was 10"]
}

test "a tie goes to the supplier that was added first, even after the copy has left it" {
  z = Supplier { name: "Z", minimum: 5000, lead_days: 2 }
  var pool =
    shop_with([z, Supplier { ..z, name: "A" }], [offer("Z", "x", 1000), offer("A", "x", 1000)])
  may_restart(edit pool)
  ask(edit pool, "Ada", "x", 30)
  expect story(pool, "Ada") == ["Ada's x in Z for 30"]
  may_restart(edit pool)
  expect news(pool.put_supplier(Supplier { ..z, lead_days: 3 }, 0)) == ["Ada's x in A for 30"]
  may_restart(edit pool)
  expect news(pool.put_supplier(z, 0)) == ["Ada's x in Z for 30"]
}

test "a basket adds up its copies, and goes by its tightest promise" {
  var pool = slow_and_quick()
  ask(edit pool, "Ada", "emma", 20)
  ask(edit pool, "Ben", "dune", 12)
  ask(edit pool, "Cy", "emma", 30)
  expect pool.baskets() == [
    Basket {
      supplier: "Slow",
      lines: [
        Line { isbn: "emma", price: 600, quantity: 2 },
        Line { isbn: "dune", price: 900, quantity: 1 },
      ],
      subtotal: 2100,
      minimum: 3000,
      shortfall: 900,
      send_by: 5,
      shipping: 0,
    },
  ]
}

test "a basket goes as soon as it ships free, and only once" {
  var pool = slow_and_quick()
  ask(edit pool, "Ada", "emma", 30, quantity: 4)
  expect pool.dispatch(0, 1).orders.is_empty()
  ask(edit pool, "Ben", "emma", 30)
  orders = pool.dispatch(0, 1).orders
  expect orders is [Order { number: 1, reason: :minimum_met, expected: 7, total: 3000, .. }]
  expect story(pool, "Ben") == ["Ben's emma on order 1 from Slow for 30"]
  expect pool.baskets().is_empty()
  expect pool.dispatch(0, 1).orders.is_empty()
  expect pool.orders_after(0) == orders
  expect pool.orders_after(1).is_empty()
}

test "a short basket is held until its last day" {
  var pool = slow_and_quick()
  ask(edit pool, "Ada", "dune", 12)
  expect pool.dispatch(4, 5).orders.is_empty()
  expect pool.dispatch(5, 6).orders is [Order { reason: :promise_due, expected: 12, .. }]
}

test "a basket goes early if the shop is shut on its last day" {
  var pool = slow_and_quick()
  ask(edit pool, "Ada", "dune", 12)
  expect pool.dispatch(3, 3) fails :out_of_range("next day")
  expect pool.dispatch(3, 6).orders is [Order { placed: 3, .. }]
}

test "after a missed day, a promise is saved if it can be, and revised if it can't" {
  var pool = slow_and_quick()
  ask(edit pool, "Ada", "emma", 12)
  ask(edit pool, "Ben", "dune", 12)
  dispatch = pool.dispatch(6, 7)
  expect news(dispatch.notices)
    == ["Ada's emma in Quick for 12", "Ben's dune on order 1 from Slow for 13, was 12"]
  expect dispatch.orders is [Order { supplier: "Slow", total: 900, .. }]
}

test "a copy that one dispatch moves and orders has a notice with its order" {
  var pool = slow_and_quick()
  ask(edit pool, "Ada", "emma", 12)
  notices = pool.dispatch(10, 11).notices
  expect story(pool, "Ada") == ["Ada's emma on order 1 from Quick for 12"]
  expect news(notices) == ["Ada's emma on order 1 from Quick for 12"]
}

// Slow's basket has two copies of Dune, so it's 1200 short, and it has to go on day 5.
fn short_basket(budget: Int) -> Pool {
  var pool = slow_and_quick()
  ask(edit pool, "Ada", "dune", 12, quantity: 2)
  pool.want_stock("ulysses", 9)
  pool.want_stock("emma", 3)
  pool.set_stock_budget(budget)
  pool
}

test "a basket is topped up on its last day, and not before" {
  var pool = short_basket(1200)
  expect pool.dispatch(4, 5).orders.is_empty()
  orders = pool.dispatch(5, 6).orders
  expect orders is [Order { reason: :topped_up, total: 3000, .. }]
  expect orders[0].stock == [StockLine { line: Line { isbn: "emma", price: 600, quantity: 2 } }]
  expect pool.wanted_stock("emma") == 1
  expect pool.stock_budget() == StockBudget { limit: 1200, spent: 1200 }
}

test "a budget that's a cent short buys nothing" {
  var pool = short_basket(1199)
  expect pool.dispatch(5, 6).orders is [Order { reason: :promise_due, total: 1800, .. }]
  expect pool.wanted_stock("emma") == 3
  expect pool.stock_budget().spent == 0
}

test "two baskets on one day share the budget" {
  var pool = short_basket(5999)
  pool.want_stock("emma", 20)
  ask(edit pool, "Ben", "emma", 2)
  expect pool.dispatch(0, 6).orders.map(order => order.total) == [3000, 800]
}

test "a title keeps the place of its first wish, even if that was for no copies" {
  a = Supplier { name: "A", minimum: 2000, lead_days: 2 }
  var pool = shop_with([a], ["x", "s", "t"].map(isbn => offer("A", isbn, 1000)))
  for (isbn, quantity) in [("t", 0), ("s", 1), ("t", 1)] {
    may_restart(edit pool)
    pool.want_stock(isbn, quantity)
  }

  pool.set_stock_budget(1000)
  may_restart(edit pool)
  ask(edit pool, "Ada", "x", 2)
  may_restart(edit pool)
  expect pool.dispatch(0, 1).orders.map(describe_stock) == ["1 t at 1000"]
  expect pool.wanted_stock("s") == 1
}

test "the budget can't be lowered past what's spent" {
  var pool = short_basket(5000)
  _ = pool.dispatch(5, 6)
  expect pool.set_stock_budget(1199) fails :already_spent(1200)
  pool.set_stock_budget(1200)
}

fn Pool.set_slow_fee(edit self, fee: Int) {
  _ = @put_supplier(Supplier { name: "Slow", minimum: 3000, lead_days: 7, fee }, 0)
}

test "a fee that's out of range is refused, and one that isn't given is 0" {
  var pool = short_basket(0)
  pool.set_slow_fee(4_294_967_295)
  expect pool.set_slow_fee(each(-1, 4_294_967_296)) fails :out_of_range("shipping fee")
  expect pool.baskets() is [Basket { shipping: 4_294_967_295, .. }]
  _ = pool.put_supplier(Supplier { name: "Slow", minimum: 3000, lead_days: 7 }, 0)
  expect pool.baskets() is [Basket { shipping: 0, .. }]
}

test "a basket shows shipping while it's short, outside its subtotal" {
  var pool = short_basket(0)
  pool.set_slow_fee(1400)
  expect pool.baskets() is [Basket { subtotal: 1800, shortfall: 1200, shipping: 1400, .. }]
  ask(edit pool, "Ben", "emma", 30, quantity: 2)
  expect pool.baskets() is [Basket { subtotal: 3000, shortfall: 0, shipping: 0, .. }]
  expect pool.dispatch(0, 1).orders is [Order { reason: :minimum_met, shipping: 0, .. }]
}

test "an order that goes short keeps that day's fee, outside its total and the budget" {
  var pool = short_basket(1199)
  pool.set_slow_fee(1400)
  orders = pool.dispatch(5, 6).orders
  expect orders is [Order { reason: :promise_due, total: 1800, shipping: 1400, .. }]
  expect pool.stock_budget().spent == 0

  pool.set_slow_fee(1500)
  expect Pool.load(pool.save()) == pool and pool.orders_after(0) == orders
}

test "an order that's topped up has no shipping, and a save that gives it some is refused" {
  var pool = short_basket(1200)
  pool.set_slow_fee(1400)
  expect pool.dispatch(5, 6).orders is [Order { reason: :topped_up, shipping: 0, .. }]
  (was, now) = each((`"shipping":0`, `"shipping":1400`), (`"fee":1400`, `"fee":-1`))
  expect Pool.load(pool.save().replace(was, now)) fails :bad_save(_)
}

test "a top-up reaches the minimum at rounded-down prices, and is charged at rounded-up ones" {
  (budget, reason, stock, total) = each(
    (5000, Reason.topped_up, "5 x at 600", 3600),
    (3000, Reason.topped_up, "5 x at 600", 3600),
    (2999, Reason.promise_due, "", 600),
  )
  var pool = discounting_shop()
  pool.want_stock("x", 9)
  pool.set_stock_budget(budget)
  ask(edit pool, "Ada", "x", 2)
  [order] = pool.dispatch(0, 1).orders else panic("there's one order")
  expect order.reason == reason and order.total == total
  expect describe_stock(order) == stock
  expect pool.stock_budget().spent == total - 600
}

test "a basket that only meets the minimum at rounded-up prices is held" {
  var pool = discounting_shop()
  ask(edit pool, "Ada", "x", 9, quantity: 5)
  expect pool.baskets() is [Basket { subtotal: 3000, shortfall: 5, .. }]
  expect pool.dispatch(0, 1).orders.is_empty()

  expect pool.put_offers([offer("A", "x", 1000, discount: 4000)], 1).is_empty()
  expect pool.baskets() is [Basket { subtotal: 3000, shortfall: 0, .. }]
  expect pool.dispatch(1, 2).orders is [Order { reason: :minimum_met, total: 3000, .. }]
}

test "a dearer title tops up a basket that a cheaper one would leave a cent short" {
  var pool = discounting_shop()
  _ = pool.put_offers([offer("A", "y", 2400), offer("A", "z", 601)], 0)
  pool.want_stock("x", 1)
  pool.want_stock("z", 1)
  pool.set_stock_budget(5000)
  ask(edit pool, "Ada", "y", 2)
  [order] = pool.dispatch(0, 1).orders else panic("there's one order")
  expect describe_stock(order) == "1 z at 601" and order.total == 3001
}
