// Worked examples of pooling. Each dispatch is on day 0, with day 1 next, unless it says otherwise.

import /core/baskets { Basket }
import /core/orders { Order }
import /pooler { Pool, Supplier }
import ./helpers { ask, news, offer, restart, shop_with }

const a = Supplier { name: "A", minimum: 5000, lead_days: 5, fee: 900 }
const b = Supplier { name: "B", minimum: 5000, lead_days: 2, fee: 600 }
const c = Supplier { name: "C", minimum: 5000, lead_days: 1, fee: 100 }

fn shop(suppliers: [Supplier] = [a, b]) -> Pool {
  from_a = [offer("A", "x", 1000), offer("A", "y", 1000), offer("A", "z", 1000)]
  from_b = [offer("B", "x", 1200), offer("B", "y", 1200), offer("B", "w", 2000)]
  shop_with(suppliers, from_a[..] + from_b[..])
}

// Dispatches, and describes each order and then each notice.
fn Pool.send(edit self, today: Int = 0, next_day: Int = 1) -> List<Text> {
  dispatch = @dispatch(today, next_day)
  dispatch.orders.map(describe_order) + news(dispatch.notices)
}

fn describe_order(order: Order) -> Text {
  "{order.supplier} {order.reason.name} {order.total} + {order.shipping}"
}

fn Pool.subtotals(self) -> List<Text> {
  @baskets().map(basket => "{basket.supplier} {basket.subtotal}")
}

test "a copy that can't wait is handed over, and is ordered on its new last day" {
  var pool = shop()
  ask(edit pool, "Xena", "x", 5)
  expect pool.baskets() is [Basket { supplier: "A", shipping: 900, .. }]
  expect pool.send() == ["Xena's x in B for 5"]
  expect pool.baskets() is [Basket { supplier: "B", send_by: 3, .. }]
  expect pool.send(3, 4) == ["B promise_due 1200 + 600"]

  _ = pool.put_supplier(Supplier { ..b, fee: 700 }, 4)
  expect Pool.load(pool.save()).orders_after(0) is [Order { shipping: 600, .. }]
}

test "a copy isn't handed over if that saves nothing, or nobody else can wait for the next day" {
  (price, next_day) = each((1300, 1), (1200, 4))
  var pool = shop()
  _ = pool.put_offers([offer("B", "x", price)], 0)
  ask(edit pool, "Xena", "x", 5)
  expect pool.send(0, next_day) == ["A promise_due 1000 + 900"]
}

test "a copy is handed over even if a top-up could have shipped it free" {
  var pool = shop()
  pool.want_stock("z", 4)
  pool.set_stock_budget(5000)
  ask(edit pool, "Xena", "x", 5)
  expect pool.send() == ["Xena's x in B for 5"]
  expect pool.stock_budget().spent == 0
}

// x can't wait at A, and B's basket isn't empty.
fn urgent_x_with(other: Str, fee: Int) -> Pool {
  var pool = shop([Supplier { ..a, fee }, b])
  ask(edit pool, "Xena", "x", 5)
  ask(edit pool, "Otto", other, 20)
  ask(edit pool, "Walt", "w", 20)
  pool
}

test "a hand-over leaves the copies that can wait" {
  var pool = urgent_x_with("y", 900)
  expect pool.send() == ["Xena's x in B for 5"]
  expect pool.subtotals() == ["A 1000", "B 3200"]
}

test "a copy that can wait needs an alternative too, and counts toward the extra" {
  (other, fee) = each(("z", 900), ("y", 400))
  var pool = urgent_x_with(other, fee)
  expect pool.send() == ["A promise_due 2000 + {fee}"]
  expect pool.subtotals() == ["B 2000"]
}

test "an empty basket's fee counts once, however many copies it would take" {
  var pool = shop([Supplier { ..a, fee: 1001 }, b])
  ask(edit pool, "Xena", "x", 5)
  ask(edit pool, "Yves", "y", 5)
  expect pool.send() == ["Xena's x in B for 5", "Yves's y in B for 5"]
}

test "an empty basket's fee counts even if only a copy that stays has that alternative" {
  (fee, sent) = each((301, "Xena's x in B for 5"), (300, "A promise_due 2000 + 300"))
  var pool = urgent_x_with("z", fee)
  _ = pool.put_supplier(c, 0)
  _ = pool.put_offers([offer("C", "z", 1001), offer("B", "x", 1199)], 0)
  expect pool.send() == [sent]
}

test "a basket that ships free gives up nothing" {
  var pool = shop([Supplier { ..a, fee: 2000 }, b])
  ask(edit pool, "Xena", "x", 5, quantity: 5)
  ask(edit pool, "Walt", "w", 2)
  expect pool.baskets()[0].shipping == 0
  expect pool.send() == ["A minimum_met 5000 + 0", "B promise_due 2000 + 600"]
}

test "a basket that's only short at rounded-down prices is handed over" {
  var pool = shop([Supplier { ..a, minimum: 1000 }, b])
  _ = pool.put_offers([offer("A", "x", 1000, discount: 1)], 0)
  ask(edit pool, "Xena", "x", 5)
  expect pool.send() == ["Xena's x in B for 5"]
}

test "a hand-over can make a basket ship free" {
  var pool = shop()
  ask(edit pool, "Xena", "x", 5)
  ask(edit pool, "Walt", "w", 20, quantity: 2)
  expect pool.send() == ["B minimum_met 5200 + 0", "Xena's x on order 1 from B for 5"]
}

test "a second dispatch has no news of a copy that ends where it began" {
  var pool = shop()
  ask(edit pool, "Xena", "x", 5)
  _ = pool.send()
  before = pool
  expect pool.send().is_empty() and pool == before
}

test "another call chooses by price alone, and so undoes a hand-over until the next dispatch" {
  var pool = shop()
  ask(edit pool, "Xena", "x", 5)
  _ = pool.send()
  expect pool.put_offers([], 1).is_empty()
  expect news(pool.put_offers([], 0)) == ["Xena's x in A for 5"]
  expect pool.send(1, 2) == ["Xena's x in B for 5"]
}

// x and y can wait at A, and B's basket has to go.
fn urgent_w(quantity: Int, fee: Int) -> Pool {
  var pool = shop([Supplier { ..a, fee }, b])
  ask(edit pool, "Xena", "x", 20)
  ask(edit pool, "Yves", "y", 20)
  ask(edit pool, "Walt", "w", 2, quantity)
  pool
}

test "a short basket joins one that's going, whose reason is judged afterward" {
  (quantity, order) = each((1, "B promise_due 4400 + 600"), (2, "B minimum_met 6400 + 0"))
  var pool = urgent_w(quantity, 900)
  expect pool.send()
    == [order, "Xena's x on order 1 from B for 20", "Yves's y on order 1 from B for 20"]
}

test "a basket doesn't join if that saves nothing" {
  var pool = urgent_w(1, 400)
  expect pool.send() == ["B promise_due 2000 + 600"]
}

test "a basket doesn't join if one of its copies would be left behind" {
  var pool = urgent_w(1, 900)
  ask(edit pool, "Zoe", "z", 20)
  expect pool.send() == ["B promise_due 2000 + 600"]
}

test "a top-up is judged on what has joined" {
  var pool = urgent_w(1, 900)
  _ = pool.put_offers([offer("B", "v", 700)], 0)
  pool.want_stock("v", 1)
  pool.set_stock_budget(1000)
  expect pool.send() == [
    "B topped_up 5100 + 0",
    "Xena's x on order 1 from B for 20",
    "Yves's y on order 1 from B for 20",
  ]
  expect pool.stock_budget().spent == 700 and pool.wanted_stock("v") == 0
}

test "of two baskets that could join each other, the first added gives way" {
  fast_a = Supplier { ..a, lead_days: 2 }
  (suppliers, sent) = each(
    ([fast_a, b], "B promise_due 3200 + 600; Xena's x on order 1 from B for 2"),
    ([b, fast_a], "A promise_due 3100 + 900; Walt's w on order 1 from A for 2"),
  )
  var pool = shop(suppliers)
  _ = pool.put_offers([offer("A", "w", 2100)], 0)
  ask(edit pool, "Xena", "x", 2)
  ask(edit pool, "Walt", "w", 2)
  expect pool.send().join("; ") == sent
}

test "a copy that's handed over and then joins has one notice" {
  var pool = shop([a, b, c])
  _ = pool.put_offers([offer("C", "x", 1250), offer("C", "w", 2300), offer("C", "u", 500)], 0)
  ask(edit pool, "Xena", "x", 5)
  ask(edit pool, "Walt", "w", 20)
  ask(edit pool, "Uma", "u", 1)
  expect pool.send() == [
    "C promise_due 4050 + 100",
    "Xena's x on order 1 from C for 5",
    "Walt's w on order 1 from C for 20",
  ]
}

test "a basket can join several, and a tie goes to the faster and then the first added" {
  (lead_days, sent) = each(
    (1, "B promise_due 3100 + 600; C promise_due 1700 + 100"),
    (2, "B promise_due 4300 + 600; C promise_due 500 + 100"),
  )
  var pool = urgent_w(1, 900)
  _ = pool.put_supplier(Supplier { ..c, lead_days }, 0)
  _ = pool.put_offers([offer("B", "y", 1100), offer("C", "x", 1200), offer("C", "u", 500)], 0)
  ask(edit pool, "Uma", "u", lead_days)
  expect pool.send()[..2].join("; ") == sent
}

test "a copy doesn't join a basket that would make it late" {
  var pool = shop()
  ask(edit pool, "Zoe", "z", 5)
  ask(edit pool, "Xena", "x", 4)
  expect pool.send() == ["A promise_due 1000 + 900"]
}

test "a copy that's put off and then joins has one notice, with the date that it had" {
  var pool = shop([Supplier { ..a, lead_days: 2 }, b])
  ask(edit pool, "Xena", "x", 2)
  ask(edit pool, "Walt", "w", 5)
  expect pool.send(3, 4) == ["B promise_due 3200 + 600", "Xena's x on order 1 from B for 5, was 2"]
}

test "a basket with no fee joins only if that lowers the books' cost" {
  (price, sent) = each(
    (
      2149,
      "C promise_due 3699 + 100; Xena's x on order 1 from C for 5; Walt's w on order 1 from C for 20",
    ),
    (2150, "C promise_due 500 + 100; Xena's x in B for 5"),
  )
  var pool = shop([a, Supplier { ..b, fee: 0 }, Supplier { ..c, lead_days: 5 }])
  _ = pool.put_offers([offer("C", "x", 1050), offer("C", "w", price), offer("C", "u", 500)], 0)
  ask(edit pool, "Xena", "x", 5)
  ask(edit pool, "Walt", "w", 20)
  ask(edit pool, "Uma", "u", 5)
  expect pool.send().join("; ") == sent
}

// C is as fast as A, and never charges shipping, since it has no minimum.
const free_c = Supplier { name: "C", minimum: 0, lead_days: 5, fee: 700 }

// A has x and y at 1000, and nobody else has anything yet.
fn only_a_stocked(suppliers: [Supplier]) -> Pool {
  shop_with(suppliers, [offer("A", "x", 1000), offer("A", "y", 1000)])
}

// Dispatches daily for a month, with a save and load each day, and describes the orders.
fn Pool.month(edit self) -> List<Text> {
  for today in 0..31 {
    _ = @dispatch(today, today + 1)
    restart(edit self)
  }

  @orders_after(0).map(order => "day {order.placed}: {describe_order(order)}")
}

test "a basket that can't wait joins a supplier that never charges shipping, if that costs less" {
  (other, price, order) = each(
    (free_c, 1000, "C minimum_met 1000 + 0"),
    (Supplier { ..free_c, minimum: 5000, fee: 0 }, 1000, "C promise_due 1000 + 0"),
    (free_c, 1899, "C minimum_met 1899 + 0"),
    (free_c, 1900, "A promise_due 1000 + 900"),
    (Supplier { ..free_c, lead_days: 6 }, 1000, "A promise_due 1000 + 900"),
    (Supplier { ..free_c, minimum: 1 }, 1000, "A promise_due 1000 + 900"),
  )
  var pool = only_a_stocked([a, other])
  _ = pool.put_offers([offer("C", "y", price)], 0)
  ask(edit pool, "Yves", "y", 30)
  expect pool.month() == ["day 25: {order}"]
}

test "a fee that a hand-over put off isn't paid later, if the copy that stayed can ship free" {
  var pool = only_a_stocked([a, Supplier { ..b, fee: 0 }, Supplier { ..free_c, fee: 0 }])
  _ = pool.put_offers([offer("B", "x", 1700), offer("C", "y", 1100)], 0)
  ask(edit pool, "Xena", "x", 5)
  ask(edit pool, "Yves", "y", 30)
  expect pool.month() == ["day 3: B promise_due 1700 + 0", "day 25: C minimum_met 1100 + 0"]
}

test "a copy that joins a basket with no fee waits there if it can" {
  var pool = only_a_stocked([a, Supplier { ..b, fee: 0 }, free_c])
  _ = pool.put_offers([offer("B", "y", 1100), offer("C", "x", 1100)], 0)
  ask(edit pool, "Xena", "x", 5)
  ask(edit pool, "Yves", "y", 30)
  expect pool.send()
    == ["C minimum_met 1100 + 0", "Xena's x on order 1 from C for 5", "Yves's y in B for 30"]
}
