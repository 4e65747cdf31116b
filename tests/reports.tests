// Worked examples of what follows a report that a title is unavailable: where its copies go, the
// seven-day wait, and the supplier coming last for the copies that it reported.

import /core/items { Notice }
import /core/orders { Order }
import /core/replies { Reply }
import /pooler { Pool, Supplier }
import ./helpers { ask, describe_stock, may_restart, news, offer, restart, shop_with, story }
import ./shops { awaiting_emma, awaiting_two_x, emma, one_x, rivals, topped_up_twins }

test "an unavailable title also leaves that supplier's next basket" {
  var pool = awaiting_emma()
  ask(edit pool, "later", "emma", 40)
  expect news(pool.report_unavailable(emma(1), 1)) == ["later's emma in Quick for 40"]
}

test "a copy that nobody else carries is closed, with a notice" {
  var pool = awaiting_emma()
  _ = pool.withdraw("Quick", "emma", 1)
  expect news(pool.report_unavailable(emma(3), 1)) == ["patient's emma unobtainable for 30"]
}

test "unavailable shelf stock is refunded and bought again, even if its wish was set to 0" {
  var pool = topped_up_twins()
  pool.want_stock("s", 0)
  may_restart(edit pool)
  expect pool.report_unavailable(Reply { order: 1, isbn: "s", quantity: 2 }, 1).is_empty()
  may_restart(edit pool)
  expect pool.wanted_stock("s") == 2 and pool.stock_budget().spent == 0

  ask(edit pool, "Ben", "y", 3, today: 1)
  may_restart(edit pool)
  [order] = pool.dispatch(1, 2).orders else panic("there's one order")
  expect order
    is Order { number: 2, supplier: "B", reason: :topped_up, total: 3000, shipping: 0, .. }
  expect describe_stock(order) == "2 s at 1000" and pool.stock_budget().spent == 2000
}

test "a shortage of shelf stock can close a request, which stays closed if the title comes back" {
  one_s = Reply { order: 1, isbn: "s", quantity: 1 }
  var pool = topped_up_twins()
  _ = pool.withdraw("B", "s", 1)
  may_restart(edit pool)
  ask(edit pool, "Ben", "s", 90, today: 1)
  may_restart(edit pool)
  expect news(pool.report_unavailable(one_s, 1)) == ["Ben's s unobtainable for 90"]
  may_restart(edit pool)
  expect pool.receive(one_s).is_empty()
  may_restart(edit pool)

  expect pool.put_offers([offer("B", "s", 1000)], 2).is_empty()
  may_restart(edit pool)
  expect pool.change_date("Ben", 95, 2).is_empty()
  expect story(pool, "Ben") == ["Ben's s unobtainable for 90"]
}

// Offers x from A, and returns the earliest day for it.
fn Pool.offer_x(edit self, today: Int) -> Int {
  _ = @put_offers([offer("A", "x", 1000)], today)
  @earliest("x", today)
}

test "a price list doesn't undo a report for seven days, even across a save" {
  var pool = rivals(5000)
  ask(edit pool, "Ada", "x", 2)
  expect pool.dispatch(0, 1).orders is [Order { number: 1, supplier: "A", .. }]
  expect news(pool.report_unavailable(one_x, 1)) == ["Ada's x in B for 4, was 2"]
  expect pool.put_offers([offer("A", "x", 1000), offer("A", "y", 500)], 1).is_empty()
  expect pool.earliest("y", 1) == 3
  expect pool.dispatch(1, 2).orders is [Order { supplier: "B", total: 1200, .. }]

  restart(edit pool)
  expect pool.offer_x(7) == 10
  expect pool.earliest("x", 8) == 11
  expect pool.offer_x(8) == 10
}

test "the wait runs from the greatest day of a report, whichever came last" {
  var pool = awaiting_two_x()
  for day in each([1, 5], [5, 1]) { _ = pool.report_unavailable(one_x, day) }
  expect pool.offer_x(0) == 3
  expect pool.offer_x(11) == 14
  expect pool.offer_x(12) == 14
}

test "a wait outlasts new terms, a withdrawal and an offer from after its end" {
  var pool = awaiting_two_x()
  _ = pool.report_unavailable(one_x, 1)
  expect pool.offer_x(8) == 10
  _ = pool.put_supplier(Supplier { name: "A", minimum: 1, lead_days: 2 }, 8)
  _ = pool.withdraw("A", "x", 8)
  expect pool.offer_x(7) == 10
}

test "a withdrawal starts no wait, and nor does a refused report" {
  var pool = awaiting_two_x()
  _ = pool.withdraw("A", "x", 1)
  expect pool.report_unavailable(Reply { ..one_x, quantity: 3 }, 1) fails :not_awaited("x")
  expect pool.offer_x(1) == 3
}

test "a malformed offer refuses its batch, even if it would be skipped" {
  var pool = awaiting_two_x()
  _ = pool.report_unavailable(one_x, 1)
  before = pool
  expect pool.put_offers([offer("A", "y", 500), offer("A", "x", -1)], 1) fails :out_of_range(_)
  expect pool == before
}

test "a report on the last day can be saved, and its wait never ends" {
  last_day = 2_932_896
  var pool = awaiting_two_x()
  _ = pool.report_unavailable(one_x, last_day)
  restart(edit pool)
  expect pool.offer_x(last_day) == last_day + 3
}

// A is the cheaper and the faster for x, and one copy meets its minimum.
fn shop() -> Pool {
  a = Supplier { name: "A", minimum: 1000, lead_days: 2 }
  b = Supplier { name: "B", minimum: 5000, lead_days: 3, fee: 600 }
  shop_with([a, b], [offer("A", "x", 1000), offer("B", "x", 1200)])
}

fn Pool.report(edit self, order: Int, today: Int) -> List<Notice> {
  @report_unavailable(Reply { order, isbn: "x", quantity: 1 }, today)
}

// Trades from day 0 until the eve of `end`. A offers x each morning, and reports each of its orders
// unavailable two days after it's placed.
pub fn stale_list_until(end: Int) -> Pool {
  var pool = shop()
  ask(edit pool, "Ada", "x", 30)
  for today in 0..end {
    _ = pool.put_offers([offer("A", "x", 1000)], today)
    for order in pool.orders_after(0) {
      if order.supplier == "A" and order.placed + 2 == today {
        _ = pool.report(order.number, today)
      }
    }

    restart(edit pool)
    _ = pool.dispatch(today, today + 1)
  }

  pool
}

test "a list that stays stale doesn't win back a copy that it reported unavailable" {
  pool = stale_list_until(33)
  expect pool.orders_after(0).map(order => "{order.supplier} {order.placed}") == ["A 0", "B 27"]
  expect story(pool, "Ada") == ["Ada's x on order 2 from B for 30"]
}

test "a reported copy only goes back if nobody else is in time, and other copies still go there" {
  var pool = stale_list_until(10)
  ask(edit pool, "Ben", "x", 30, today: 10)
  expect story(pool, "Ada") == ["Ada's x in B for 30"]
    and story(pool, "Ben") == ["Ben's x in A for 30"]
  expect news(pool.change_date("Ada", 12, 10)) == ["Ada's x in A for 12, was 30"]
  restart(edit pool)
  expect news(pool.change_date("Ada", 30, 10)) == ["Ada's x in B for 30, was 12"]
  expect news(pool.withdraw("B", "x", 10)) == ["Ada's x in A for 30"]
  expect news(pool.put_offers([offer("B", "x", 9999)], 10)) == ["Ada's x in B for 30"]
}

test "a price list with next week's day doesn't win back a copy on the evening of its report" {
  var pool = shop()
  ask(edit pool, "Ada", "x", 60)
  expect pool.dispatch(0, 7).orders is [Order { supplier: "A", .. }]
  _ = pool.report(1, 7)
  expect pool.dispatch(7, 14).orders.is_empty()
  expect pool.put_offers([offer("A", "x", 1000)], 14).is_empty()
  expect pool.dispatch(14, 21).orders.is_empty()
  expect story(pool, "Ada") == ["Ada's x in B for 60"]
}

test "a report counts against just the copies that it takes off the order" {
  var pool = shop()
  ask(edit pool, "Ada", "x", 30, quantity: 2)
  _ = pool.dispatch(0, 1)
  ask(edit pool, "Ben", "x", 30, today: 1)
  expect news(pool.report(1, 1)) == ["Ben's x in B for 30", "Ada's x in B for 30"]
  expect news(pool.put_offers([offer("A", "x", 1000)], 8)) == ["Ben's x in A for 30"]
  expect story(pool, "Ada") == ["Ada's x on order 1 from A for 30", "Ada's x in B for 30"]
}

test "among suppliers that have all reported a copy, the cheapest in time is chosen" {
  var pool = stale_list_until(28)
  _ = pool.change_date("Ada", 60, 28)
  expect news(pool.report(2, 28)) == ["Ada's x in A for 60"]
  expect pool.put_offers([offer("B", "x", 1000)], 35).is_empty()
  expect news(pool.put_offers([offer("B", "x", 999)], 35)) == ["Ada's x in B for 60"]
}

test "a date that nobody can keep is put off no further to avoid a supplier that reported it" {
  var pool = stale_list_until(10)
  expect news(pool.dispatch(29, 30).notices) == ["Ada's x on order 2 from A for 31, was 30"]
}

test "a copy isn't pooled into the going basket of a supplier that reported it" {
  var pool = stale_list_until(10)
  ask(edit pool, "Ben", "x", 30, today: 10)
  expect pool.dispatch(10, 11).orders is [Order { supplier: "A", total: 1000, .. }]
  expect story(pool, "Ada") == ["Ada's x in B for 30"]
}
