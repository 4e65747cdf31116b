// Shops that the worked examples of several topics start from.

import /core/orders { Order }
import /core/replies { Reply }
import /pooler { Pool, Supplier }
import ./helpers { ask, describe_stock, may_restart, offer, shop_with }

// Both suppliers have Emma, and only Slow has Dune.
pub fn slow_and_quick() -> Pool {
  slow = Supplier { name: "Slow", minimum: 3000, lead_days: 7 }
  quick = Supplier { name: "Quick", minimum: 5000, lead_days: 2 }
  offers = [offer("Slow", "emma", 600), offer("Quick", "emma", 800), offer("Slow", "dune", 900)]
  shop_with([slow, quick], offers)
}

// Order 1 has five copies of Emma from Slow: one each for three customers, and two for the shelf.
pub fn awaiting_emma() -> Pool {
  var pool = slow_and_quick()
  ask(edit pool, "patient", "emma", 30)
  ask(edit pool, "urgent", "emma", 7)
  ask(edit pool, "fickle", "emma", 8)
  pool.want_stock("emma", 2)
  pool.set_stock_budget(1200)
  _ = pool.dispatch(0, 1)
  pool
}

pub fn emma(quantity: Int, order: Int = 1) -> Reply { Reply { order, isbn: "emma", quantity } }

// A is the cheaper and faster for x.
pub fn rivals(minimum: Int) -> Pool {
  a = Supplier { name: "A", minimum, lead_days: 2 }
  b = Supplier { name: "B", minimum, lead_days: 3 }
  shop_with([a, b], [offer("A", "x", 1000), offer("B", "x", 1200)])
}

// Order 1 has two copies of x from A.
pub fn awaiting_two_x() -> Pool {
  var pool = rivals(0)
  ask(edit pool, "Ada", "x", 9, quantity: 2)
  expect pool.dispatch(0, 1).orders is [Order { number: 1, supplier: "A", .. }]
  pool
}

pub const one_x = Reply { order: 1, isbn: "x", quantity: 1 }

// A copy of x is 599.4 cents, so it's charged at 600, and counts 599 toward A's minimum of 3000.
pub fn discounting_shop() -> Pool {
  shop_with(
    [Supplier { name: "A", minimum: 3000, lead_days: 2 }],
    [offer("A", "x", 999, discount: 4000)],
  )
}

// A and B have the same terms and prices. Both have s, but only A has x and only B has y.
pub fn twins() -> Pool {
  a = Supplier { name: "A", minimum: 3000, lead_days: 2, fee: 900 }
  titles = [("A", "x"), ("A", "s"), ("B", "y"), ("B", "s")]
  offers = titles.map(((supplier, isbn)) => offer(supplier, isbn, 1000))
  var pool = shop_with([a, Supplier { ..a, name: "B" }], offers)
  may_restart(edit pool)
  pool
}

// Order 1, from A, has Ada's x for day 2, and was topped up with two s for the whole budget.
pub fn topped_up_twins() -> Pool {
  var pool = twins()
  pool.want_stock("s", 2)
  pool.set_stock_budget(2000)
  may_restart(edit pool)
  ask(edit pool, "Ada", "x", 2)
  may_restart(edit pool)
  [order] = pool.dispatch(0, 1).orders else panic("there's one order")
  expect order is Order { number: 1, supplier: "A", reason: :topped_up, .. }
  expect describe_stock(order) == "2 s at 1000"
  may_restart(edit pool)
  pool
}

// This was written before `load` tested orders and waiting copies. It has a copy in each place.
const first_layout: [u8] = embed "first_layout.json"

pub fn first_save() -> Text { first_layout.trim().utf8() else panic("a save is text") }
