// Worked examples of pooling. Each dispatch is on day 0, with day 1 next, unless it says otherwise.

import /core/baskets { Basket }
import /core/items { Notice }
import /core/orders { Order }
import /pooler { Offer, Pool, Request, Supplier }

const a = Supplier { name: "A", minimum: 5000, lead_days: 5, fee: 900 }
const b = Supplier { name: "B", minimum: 5000, lead_days: 2, fee: 600 }
const c = Supplier { name: "C", minimum: 5000, lead_days: 1, fee: 100 }

fn shop(suppliers: [Supplier] = [a, b]) -> Pool {
  var pool = Pool.new()
  for supplier in suppliers { _ = pool.put_supplier(supplier, 0) }
  for isbn in ["x", "y", "z"] { pool.offer("A", isbn, 1000) }
  for isbn in ["x", "y"] { pool.offer("B", isbn, 1200) }
  pool.offer("B", "w", 2000)
  pool
}

fn Pool.offer(edit self, supplier: Str, isbn: Str, list_price: Int, discount: Int = 0) {
  _ = @put_offers([Offer { supplier, isbn, list_price, discount }], 0)
}

fn Pool.ask(edit self, isbn: Str, promised: Int, quantity: Int = 1) {
  @request(Request { id: "{isbn}{promised}", customer: "Ann", isbn, quantity, promised }, 0)
}

// Dispatches, and describes each order and then each notice.
fn Pool.send(edit self, today: Int = 0, next_day: Int = 1) -> List<Text> {
  dispatch = @dispatch(today, next_day)
  dispatch.orders.map(describe_order) + dispatch.notices.map(describe_notice)
}

fn describe_order(order: Order) -> Text {
  "{order.supplier} {order.reason.name} {order.total} + {order.shipping}"
}

fn describe_notice(notice: Notice) -> Text {
  item = notice.item
  date = if item.promised == notice.was_promised { "" } else { ", not {notice.was_promised}" }
  match item.place {
    :in_basket(quote) => "{item.isbn} in {quote.supplier} for {item.promised}{date}"
    :on_order(placement) => "{item.isbn} on order {placement.order} for {item.promised}{date}"
    :closed(outcome) => "{item.isbn} {outcome.name}"
  }
}

fn Pool.subtotals(self) -> List<Text> {
  @baskets().map(basket => "{basket.supplier} {basket.subtotal}")
}

test "a copy that can't wait is handed over, and is ordered on its new last day" {
  var pool = shop()
  pool.ask("x", 5)
  expect pool.baskets() is [Basket { supplier: "A", shipping: 900, .. }]
  expect pool.send() == ["x in B for 5"]
  expect pool.baskets() is [Basket { supplier: "B", send_by: 3, .. }]
  expect pool.send(3, 4) == ["B promise_due 1200 + 600"]

  _ = pool.put_supplier(Supplier { ..b, fee: 700 }, 4)
  expect Pool.load(pool.save()).orders_after(0) is [Order { shipping: 600, .. }]
}

test "a copy isn't handed over if that saves nothing, or nobody else can wait for the next day" {
  (price, next_day) = each((1300, 1), (1200, 4))
  var pool = shop()
  pool.offer("B", "x", price)
  pool.ask("x", 5)
  expect pool.send(0, next_day) == ["A promise_due 1000 + 900"]
}

test "a copy is handed over even if a top-up could have shipped it free" {
  var pool = shop()
  pool.want_stock("z", 4)
  pool.set_stock_budget(5000)
  pool.ask("x", 5)
  expect pool.send() == ["x in B for 5"]
  expect pool.stock_budget().spent == 0
}

// x can't wait at A, and B's basket isn't empty.
fn urgent_x_with(other: Str, fee: Int) -> Pool {
  var pool = shop([Supplier { ..a, fee }, b])
  pool.ask("x", 5)
  pool.ask(other, 20)
  pool.ask("w", 20)
  pool
}

test "a hand-over leaves the copies that can wait" {
  var pool = urgent_x_with("y", 900)
  expect pool.send() == ["x in B for 5"]
  expect pool.subtotals() == ["A 1000", "B 3200"]
}

test "a copy that can wait needs an alternative too, and counts toward the extra" {
  (other, fee) = each(("z", 900), ("y", 400))
  var pool = urgent_x_with(other, fee)
  expect pool.send() == ["A promise_due 2000 + {fee}"]
  expect pool.subtotals() == ["B 2000"]
}

test "an empty basket's fee counts once, however many copies it would take" {
  var pool = shop([Supplier { ..a, fee: 1001 }, b])
  pool.ask("x", 5)
  pool.ask("y", 5)
  expect pool.send() == ["x in B for 5", "y in B for 5"]
}

test "an empty basket's fee counts even if only a copy that stays has that alternative" {
  (fee, sent) = each((301, "x in B for 5"), (300, "A promise_due 2000 + 300"))
  var pool = urgent_x_with("z", fee)
  _ = pool.put_supplier(c, 0)
  pool.offer("C", "z", 1001)
  pool.offer("B", "x", 1199)
  expect pool.send() == [sent]
}

test "a basket that ships free gives up nothing" {
  var pool = shop([Supplier { ..a, fee: 2000 }, b])
  pool.ask("x", 5, quantity: 5)
  pool.ask("w", 2)
  expect pool.baskets()[0].shipping == 0
  expect pool.send() == ["A minimum_met 5000 + 0", "B promise_due 2000 + 600"]
}

test "a basket that's only short at rounded-down prices is handed over" {
  var pool = shop([Supplier { ..a, minimum: 1000 }, b])
  pool.offer("A", "x", 1000, discount: 1)
  pool.ask("x", 5)
  expect pool.send() == ["x in B for 5"]
}

test "a hand-over can make a basket ship free" {
  var pool = shop()
  pool.ask("x", 5)
  pool.ask("w", 20, quantity: 2)
  expect pool.send() == ["B minimum_met 5200 + 0", "x on order 1 for 5"]
}

test "a second dispatch has no news of a copy that ends where it began" {
  var pool = shop()
  pool.ask("x", 5)
  _ = pool.send()
  before = pool
  expect pool.send().is_empty() and pool == before
}

test "another call chooses by price alone, and so undoes a hand-over until the next dispatch" {
  var pool = shop()
  pool.ask("x", 5)
  _ = pool.send()
  expect pool.put_offers([], 1).is_empty()
  expect pool.put_offers([], 0).map(describe_notice) == ["x in A for 5"]
  expect pool.send(1, 2) == ["x in B for 5"]
}
