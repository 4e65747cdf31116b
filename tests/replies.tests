// Worked examples of whose copies a supplier's reply falls on, and of replies that are repeated.

import /core/orders { Order }
import /core/refusal { Refusal }
import /core/replies { Reply }
import /pooler { Supplier }
import ./helpers { ask, may_restart, news, offer, restart, story }
import ./shops {
  awaiting_emma, awaiting_two_x, emma, one_x, rivals, slow_and_quick, topped_up_twins,
}

test "a delivery goes to the earliest promises, and then to the shelf" {
  var pool = awaiting_emma()
  expect news(pool.receive(emma(2)))
    == ["urgent's emma received for 7", "fickle's emma received for 8"]
  expect news(pool.receive(emma(3))) == ["patient's emma received for 30"]
  expect pool.orders_after(0)[0].stock[0].received == 2
  expect pool.receive(emma(1)) fails :not_awaited("emma")
}

test "a shortage falls on canceled copies, then the shelf, and then the latest promises" {
  var pool = awaiting_emma()
  pool.cancel("fickle")
  expect pool.report_unavailable(emma(1), 6).is_empty()
  expect story(pool, "fickle") == ["fickle's emma canceled for 8"]
  expect pool.stock_budget().spent == 1200

  expect news(pool.report_unavailable(emma(3), 6)) == ["patient's emma in Quick for 30"]
  expect pool.stock_budget().spent == 0
  expect pool.wanted_stock("emma") == 2

  notices = pool.report_unavailable(emma(1), 6)
  expect news(notices) == ["urgent's emma in Quick for 8, was 7"]
  expect pool.dispatch(6, 7).orders is [Order { supplier: "Quick", expected: 8, .. }]
}

test "among customers with one date, a reply favors the one who asked first" {
  var pool = slow_and_quick()
  for id in ["first", "second", "third"] { ask(edit pool, id, "emma", 7) }
  _ = pool.dispatch(0, 1)
  expect news(pool.report_unavailable(emma(1), 1)) == ["third's emma in Quick for 7"]
  expect news(pool.receive(emma(1))) == ["first's emma received for 7"]
}

test "a copy that's canceled on order closes when it arrives, with no notice" {
  var pool = awaiting_emma()
  pool.cancel("urgent")
  expect story(pool, "urgent") == ["urgent's emma on order 1 from Slow for 7"]
  expect news(pool.receive(emma(5)))
    == ["fickle's emma received for 8", "patient's emma received for 30"]
  expect story(pool, "urgent") == ["urgent's emma canceled for 7"]
}

test "an overdue order stays open, with its dates unchanged, until the supplier replies" {
  var pool = topped_up_twins()
  dispatch = pool.dispatch(30, 31)
  expect dispatch.orders.is_empty() and dispatch.notices.is_empty()
  expect story(pool, "Ada") == ["Ada's x on order 1 from A for 2"]
  may_restart(edit pool)
  expect news(pool.receive(one_x)) == ["Ada's x received for 2"]
}

const n7 = Reply { ..one_x, reference: "N7" }

test "a reply with a reference takes effect once, even across a save" {
  var pool = awaiting_two_x()
  expect pool.report_unavailable(Reply { ..n7, quantity: 3 }, 1) fails :not_awaited("x")
  expect news(pool.report_unavailable(n7, 1)) == ["Ada's x in B for 9"]

  restart(edit pool)
  expect pool.report_unavailable(n7, 1) fails :duplicate_reply("N7")
  expect story(pool, "Ada") == ["Ada's x on order 1 from A for 9", "Ada's x in B for 9"]
  expect news(pool.receive(n7)) == ["Ada's x received for 9"]
  expect pool.receive(n7) fails :duplicate_reply("N7")
}

test "a repeat is a duplicate whatever its day, or a conflict if its quantity differs" {
  var pool = awaiting_two_x()
  _ = pool.report_unavailable(n7, 1)
  _ = pool.receive(n7)
  before = pool
  again = Reply { ..n7, quantity: each(-1, 0, 1, 2, Int.max_value()) }
  refusal: Refusal = if again == n7 { :duplicate_reply("N7") } else { :conflicting_reply("N7", 1) }
  expect pool.receive(again) fails why and why == refusal
  expect pool.report_unavailable(again, each(5, Int.max_value())) fails why and why == refusal
  expect pool == before
}

test "a note's second line for a title isn't mistaken for a repeat of its first" {
  var pool = rivals(5000)
  _ = pool.put_supplier(Supplier { name: "A", minimum: 3000, lead_days: 2 }, 0)
  pool.want_stock("x", 2)
  pool.set_stock_budget(2000)
  ask(edit pool, "Ada", "x", 2)
  expect pool.dispatch(0, 1).orders is [Order { supplier: "A", total: 3000, .. }]
  expect pool.report_unavailable(n7, 1).is_empty()

  if each(false, true) { restart(edit pool) }
  second_line = Reply { ..n7, quantity: 2 }
  expect pool.report_unavailable(second_line, 1) fails why
    and why.message() == "conflicting reply: N7 has already been taken with a quantity of 1"
  expect pool.report_unavailable(n7, 1) fails :duplicate_reply("N7")
  expect news(pool.report_unavailable(Reply { ..second_line, reference: "N7b" }, 1))
    == ["Ada's x in B for 4, was 2"]
}

test "references are compared exactly, and an empty one is never a repeat" {
  (first, second) = each(("N7", "n7"), ("N7", "N7 "), (" ", "  "), ("N7", ""), ("", ""))
  var pool = awaiting_two_x()
  _ = pool.receive(Reply { ..one_x, reference: first })
  if first != "" {
    expect pool.receive(Reply { ..one_x, reference: first }) fails :duplicate_reply(_)
  }

  expect news(pool.receive(Reply { ..one_x, reference: second })) == ["Ada's x received for 9"]
}

test "one reference can cover several titles and orders" {
  var pool = awaiting_two_x()
  _ = pool.put_offers([offer("A", "y", 500)], 0)
  ask(edit pool, "Ben", "x", 9)
  ask(edit pool, "Cy", "y", 9)
  _ = pool.dispatch(0, 1)
  expect news(pool.receive(n7)) == ["Ada's x received for 9"]
  expect news(pool.receive(Reply { ..n7, order: 2 })) == ["Ben's x received for 9"]
  expect news(pool.receive(Reply { ..n7, order: 2, isbn: "y" })) == ["Cy's y received for 9"]
}

test "a reply that doesn't fit its order changes nothing" {
  reply =
    each(emma(6), emma(0), emma(1, 2), emma(1, Int.min_value()), Reply { ..emma(1), isbn: "dune" })
  var pool = awaiting_emma()
  expect pool.receive(reply) fails _
  expect pool.report_unavailable(reply, 1) fails _
  expect pool == awaiting_emma()
}
