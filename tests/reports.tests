// Worked examples of where a copy goes once a supplier has reported it unavailable.

import /core/items { Item, Notice }
import /core/orders { Order }
import /pooler { Offer, Pool, Reply, Request, Supplier }

// A is the cheaper and the faster for x, and one copy meets its minimum.
fn shop() -> Pool {
  var pool = Pool.new()
  _ = pool.put_supplier(Supplier { name: "A", minimum: 1000, lead_days: 2 }, 0)
  _ = pool.put_supplier(Supplier { name: "B", minimum: 5000, lead_days: 3, fee: 600 }, 0)
  _ = pool.offer("A", 1000, 0)
  _ = pool.offer("B", 1200, 0)
  pool
}

fn Pool.offer(edit self, supplier: Str, list_price: Int, today: Int) -> List<Notice> {
  @put_offers([Offer { supplier, isbn: "x", list_price, discount: 0 }], today)
}

fn Pool.ask(edit self, id: Str, promised: Int, today: Int, quantity: Int = 1) {
  @request(Request { id, customer: "Ann", isbn: "x", quantity, promised }, today)
}

fn Pool.report(edit self, order: Int, today: Int) -> List<Notice> {
  @report_unavailable(Reply { order, isbn: "x", quantity: 1 }, today)
}

fn Pool.restart(edit self) { self = Pool.load(@save()) }

fn describe(item: Item) -> Text {
  match item.place {
    :in_basket(quote) => "{item.request} in {quote.supplier} for {item.promised}"
    :on_order(placement) => "{item.request} ordered from {placement.supplier} for {item.promised}"
    :closed(outcome) => "{item.request} {outcome.name}"
  }
}

fn Pool.story(self, request: Str) -> Text { @copies(request).map(describe).join(", ") }
fn news(notices: [Notice]) -> Text { notices.map(notice => describe(notice.item)).join(", ") }

// Trades from day 0 until the eve of `end`. A offers x each morning, and reports each of its orders
// unavailable two days after it's placed.
fn stale_list_until(end: Int) -> Pool {
  var pool = shop()
  pool.ask("a", 30, 0)
  for today in 0..end {
    _ = pool.offer("A", 1000, today)
    for order in pool.orders_after(0) {
      if order.supplier == "A" and order.placed + 2 == today {
        _ = pool.report(order.number, today)
      }
    }

    pool.restart()
    _ = pool.dispatch(today, today + 1)
  }

  pool
}

test "a list that stays stale doesn't win back a copy that it reported unavailable" {
  pool = stale_list_until(33)
  expect pool.orders_after(0).map(order => "{order.supplier} {order.placed}") == ["A 0", "B 27"]
  expect pool.story("a") == "a ordered from B for 30"
}

test "a reported copy only goes back if nobody else is in time, and other copies still go there" {
  var pool = stale_list_until(10)
  pool.ask("b", 30, 10)
  expect pool.story("a") == "a in B for 30" and pool.story("b") == "b in A for 30"
  expect news(pool.change_date("a", 12, 10)) == "a in A for 12"
  pool.restart()
  expect news(pool.change_date("a", 30, 10)) == "a in B for 30"
  expect news(pool.withdraw("B", "x", 10)) == "a in A for 30"
  expect news(pool.offer("B", 9999, 10)) == "a in B for 30"
}

test "a price list with next week's day doesn't win back a copy on the evening of its report" {
  var pool = shop()
  pool.ask("a", 60, 0)
  expect pool.dispatch(0, 7).orders is [Order { supplier: "A", .. }]
  _ = pool.report(1, 7)
  expect pool.dispatch(7, 14).orders.is_empty()
  expect pool.offer("A", 1000, 14).is_empty()
  expect pool.dispatch(14, 21).orders.is_empty()
  expect pool.story("a") == "a in B for 60"
}

test "a report counts against just the copies that it takes off the order" {
  var pool = shop()
  pool.ask("a", 30, 0, quantity: 2)
  _ = pool.dispatch(0, 1)
  pool.ask("b", 30, 1)
  expect news(pool.report(1, 1)) == "b in B for 30, a in B for 30"
  expect news(pool.offer("A", 1000, 8)) == "b in A for 30"
  expect pool.story("a") == "a ordered from A for 30, a in B for 30"
}

test "among suppliers that have all reported a copy, the cheapest in time is chosen" {
  var pool = stale_list_until(28)
  _ = pool.change_date("a", 60, 28)
  expect news(pool.report(2, 28)) == "a in A for 60"
  expect pool.offer("B", 1000, 35).is_empty()
  expect news(pool.offer("B", 999, 35)) == "a in B for 60"
}

test "a date that nobody can keep is put off no further to avoid a supplier that reported it" {
  var pool = stale_list_until(10)
  expect news(pool.dispatch(29, 30).notices) == "a ordered from A for 31"
}

test "a copy isn't pooled into the going basket of a supplier that reported it" {
  var pool = stale_list_until(10)
  pool.ask("b", 30, 10)
  expect pool.dispatch(10, 11).orders is [Order { supplier: "A", total: 1000, .. }]
  expect pool.story("a") == "a in B for 30"
}

test "a save is refused if a copy has a report that no reply made" {
  reporters = each(`["B"]`, `["Nobody"]`, `["A","A"]`)
  saved = stale_list_until(10).save().replace(`"reported_by":["A"]`, `"reported_by":` + reporters)
  expect Pool.load(saved) fails :bad_save(why) and why.contains("didn't make")
}

test "a save from before copies had reports loads, and its reports don't count" {
  var pool = Pool.load(stale_list_until(10).save().replace(`,"reported_by":["A"]`, ""))
  expect news(pool.offer("A", 1000, 10)) == "a in A for 30"
}
