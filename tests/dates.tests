// Worked examples of changing a request's date. Each request is made on day 0.

import /core/baskets { Basket }
import /core/orders { Order }
import /core/replies { Reply }
import /pooler { Pool, Supplier }
import ./helpers { ask, may_restart, news, offer, restart, shop_with, story, times }
import ./shops { twins }

const first_day_of_year_10000 = 2_932_897

fn shop() -> Pool {
  a = Supplier { name: "A", minimum: 5000, lead_days: 5, fee: 900 }
  b = Supplier { name: "B", minimum: 5000, lead_days: 2, fee: 600 }
  shop_with([a, b], [offer("A", "x", 1000), offer("A", "y", 1000), offer("B", "x", 1200)])
}

fn Pool.order_from_a(edit self) {
  expect @dispatch(0, 1).orders is [Order { number: 1, supplier: "A", .. }]
}

fn reply(isbn: Str, quantity: Int = 1) -> Reply { Reply { order: 1, isbn, quantity } }

fn Pool.last_days(self) -> List<Text> {
  @baskets().map(basket => "{basket.supplier} {basket.send_by}")
}

test "a later date lets a basket wait, and the same change again has no notice" {
  var pool = shop()
  ask(edit pool, "Ada", "y", 5)
  expect pool.last_days() == ["A 0"]
  expect news(pool.change_date("Ada", 20, 0)) == ["Ada's y in A for 20, was 5"]
  expect pool.last_days() == ["A 15"]
  expect pool.dispatch(0, 1).orders.is_empty()
  expect pool.change_date("Ada", 20, 0).is_empty()
}

test "waiting copies go to the cheapest supplier for their new date, if anyone can meet it" {
  var pool = shop()
  ask(edit pool, "Ada", "x", 20, quantity: 2)
  ask(edit pool, "Ben", "y", 20)
  expect news(pool.change_date("Ada", 4, 1)) == times(2, "Ada's x in B for 4, was 20")
  expect pool.last_days() == ["A 15", "B 2"]
  expect story(pool, "Ben") == ["Ben's y in A for 20"]

  expect news(pool.change_date("Ada", 6, 1)) == times(2, "Ada's x in A for 6, was 4")
  expect pool.last_days() == ["A 1"]
  expect pool.change_date("Ada", 2, 1) fails :too_soon("x")
  expect story(pool, "Ada") == times(2, "Ada's x in A for 6")
}

test "an ordered copy's new date counts in a part delivery, and a tie goes to who asked first" {
  (date, delivery) = each((12, "Ben's y received for 9"), (9, "Ada's y received for 9"))
  var pool = shop()
  ask(edit pool, "Ada", "y", 5)
  ask(edit pool, "Ben", "y", 9)
  pool.order_from_a()
  orders = pool.orders_after(0)
  expect news(pool.change_date("Ada", date, 1)) == ["Ada's y on order 1 from A for {date}, was 5"]
  expect pool.orders_after(0) == orders
  expect news(pool.receive(reply("y"))) == [delivery]
}

test "an unavailable copy keeps its new date, and a received one keeps the date that it had" {
  var pool = shop()
  ask(edit pool, "Ada", "x", 5, quantity: 5)
  pool.order_from_a()
  expect news(pool.change_date("Ada", 30, 1)) == times(5, "Ada's x on order 1 from A for 30, was 5")
  _ = pool.receive(reply("x", 2))
  expect news(pool.report_unavailable(reply("x", 3), 6)) == times(3, "Ada's x in B for 30")
  expect news(pool.change_date("Ada", 10, 6)) == times(3, "Ada's x in B for 10, was 30")
  expect pool.last_days() == ["B 8"]
  expect story(pool, "Ada") == times(2, "Ada's x received for 30") + times(3, "Ada's x in B for 10")
}

test "a canceled copy keeps its date, and a bad id or day is still refused" {
  var pool = shop()
  ask(edit pool, "Ada", "y", 5)
  pool.order_from_a()
  pool.cancel("Ada")
  before = pool
  expect pool.change_date("Ada", 9, 1).is_empty()
  expect story(pool, "Ada") == ["Ada's y on order 1 from A for 5"]
  expect pool.change_date("Zed", 9, 1) fails :unknown_request("Zed")

  bad_day = each(first_day_of_year_10000, Int.max_value(), Int.min_value())
  expect pool.change_date("Ada", bad_day, 1) fails :out_of_range("day")
  expect pool.change_date("Ada", 9, bad_day) fails :out_of_range("day")
  expect pool == before
}

test "a request that was closed in its basket takes any date, and keeps its own" {
  var pool = shop()
  ask(edit pool, "Ada", "y", 5)
  if each(true, false) { pool.cancel("Ada") } else { _ = pool.withdraw("A", "y", 0) }
  before = pool
  expect pool.change_date("Ada", each(0, 20), 1).is_empty() and pool == before
}

// Ada's and Ben's copies are on an order that's expected on day 5.
pub fn awaiting_two_y() -> Pool {
  var pool = shop()
  ask(edit pool, "Ada", "y", 5)
  ask(edit pool, "Ben", "y", 9)
  pool.order_from_a()
  pool
}

test "an ordered copy can't be given a date before its order is expected, or before today" {
  var pool = awaiting_two_y()
  expect pool.change_date("Ben", each(4, 1, -3), 1) fails :too_soon("y")
  expect pool == awaiting_two_y()
  expect news(pool.change_date("Ben", 5, 1)) == ["Ben's y on order 1 from A for 5, was 9"]

  restart(edit pool)
  expect pool.change_date("Ben", 7, 8) fails :too_soon("y")
  expect pool.change_date("Ben", 5, 8) fails :too_soon("y")
  expect news(pool.change_date("Ben", 8, 8)) == ["Ben's y on order 1 from A for 8, was 5"]
  expect news(pool.receive(reply("y"))) == ["Ada's y received for 5"]
}

test "a date that only a request's waiting copies could meet is refused whole" {
  var pool = shop()
  ask(edit pool, "Ada", "x", 5, quantity: 5)
  pool.order_from_a()
  _ = pool.report_unavailable(reply("x"), 1)
  before = pool
  expect pool.change_date("Ada", 4, 1) fails :too_soon("x")
  expect pool == before
}

test "a date is never too soon for a canceled copy, since it isn't given it" {
  var pool = awaiting_two_y()
  pool.cancel("Ben")
  before = pool
  expect pool.change_date("Ben", 2, 8).is_empty() and pool == before
}

test "a request with copies on order and waiting is changed whole or not at all" {
  var pool = shop()
  ask(edit pool, "Ada", "x", 5, quantity: 5)
  pool.order_from_a()
  _ = pool.report_unavailable(reply("x"), 6)
  before = pool
  expect pool.change_date("Ada", 7, 6) fails :too_soon("x")
  expect pool == before

  // The waiting copy has already been put off to day 8.
  expect news(pool.change_date("Ada", 8, 6)) == times(4, "Ada's x on order 1 from A for 8, was 5")
}

test "a change chooses afresh for just its own request, even if the date is the same" {
  var pool = shop()
  ask(edit pool, "Ben", "x", 5)
  expect news(pool.dispatch(0, 1).notices) == ["Ben's x in B for 5"]
  ask(edit pool, "Ada", "x", 20)
  expect news(pool.change_date("Ada", 21, 0)) == ["Ada's x in A for 21, was 20"]
  expect pool.change_date("Ben", 5, 1).is_empty()
  expect news(pool.change_date("Ben", 5, 0)) == ["Ben's x in A for 5"]
}

test "a change that fills a basket orders nothing until the next dispatch" {
  var pool = shop()
  ask(edit pool, "Ada", "x", 20, quantity: 5)
  _ = pool.change_date("Ada", 2, 0)
  expect pool.baskets() is [Basket { supplier: "B", shortfall: 0, .. }]
  expect pool.orders_after(0).is_empty()
  expect pool.dispatch(0, 1).orders is [Order { supplier: "B", expected: 2, .. }]
}

test "a mistyped today puts a waiting copy off, until its date is changed back" {
  var pool = twins()
  ask(edit pool, "Ada", "x", 9)
  may_restart(edit pool)
  expect news(pool.withdraw("B", "y", 365)) == ["Ada's x in A for 367, was 9"]
  may_restart(edit pool)
  dispatch = pool.dispatch(7, 8)
  expect dispatch.orders.is_empty() and dispatch.notices.is_empty()
  may_restart(edit pool)

  expect news(pool.change_date("Ada", 9, 7)) == ["Ada's x in A for 9, was 367"]
  may_restart(edit pool)
  expect pool.dispatch(7, 8).orders
    is [Order { supplier: "A", reason: :promise_due, total: 1000, shipping: 900, .. }]
}
