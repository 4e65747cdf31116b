// Saves and loads pools, and loads saves that have been damaged or had their keys moved.

import json
import /core/replies { Reply }
import /pooler { Pool, Supplier }
import ./dates { awaiting_two_y }
import ./helpers { ask, offer, shop_with, sorted }
import ./reports { stale_list_until }
import ./shops { awaiting_emma, awaiting_two_x, emma, first_save, one_x }

test "a saved pool loads as it was" {
  var pool = awaiting_emma()
  pool.cancel("fickle")
  _ = pool.receive(emma(1))
  ask(edit pool, "later", "dune", 40)
  expect Pool.load(pool.save()) == pool
}

test "a damaged save is refused" {
  saved = awaiting_emma().save()
  damaged = each(
    "",
    `{}`,
    saved.first_bytes(saved.size - 1),
    saved.replace(`"order":1`, `"order":2`),
    saved.replace(`"budget":1200`, `"budget":1199`),
    saved.replace(`"number":1`, `"number":2`),
    saved.replace(`"unavailable":0`, `"unavailable":3`),
  )
  expect Pool.load(damaged) fails :bad_save(_)
}

// Order 1 is from Slow, and a copy of Dune is waiting in Slow's basket.
fn saved_shop() -> Text {
  var pool = awaiting_emma()
  ask(edit pool, "later", "dune", 40)
  pool.save()
}

// Loads that save with some of its text replaced, and returns why it was refused.
fn complaint(was: Str, now: Str) -> Text {
  expect saved_shop().contains(was)
  _ = Pool.load(saved_shop().replace(was, now)) catch e { return e.message() }
  "it loaded"
}

test "a save is refused if an order's supplier was changed" {
  order = `"number":1,"supplier":"Slow"`
  expect complaint(order, order.replace("Slow", each("Nobody", "Quick")))
    .contains("another supplier's")

  // Here the order's copies agree with it.
  saved = awaiting_emma().save().replace(`"supplier":"Slow"`, `"supplier":"Nobody"`)
  expect Pool.load(saved) fails :bad_save(why) and why.contains("unknown supplier")
}

test "a save is refused if a waiting copy's supplier or terms were changed" {
  quote = `"supplier":"Slow","price":900,"lead_days":7`
  changed = each(
    quote.replace("Slow", "Nobody"),
    quote.replace("Slow", "Quick"),
    quote.replace("900", "899"),
    quote.replace("7", "6"),
  )
  expect complaint(quote, changed).contains("doesn't offer on those terms")
}

test "a save is refused if an order's total, prices or quantities don't agree" {
  (was, now) = each(
    (`"total":3000`, `"total":2999`),
    (`"price":600,"quantity":3`, `"price":600,"quantity":4`),
    (`"price":600,"quantity":3`, `"price":601,"quantity":3`),
    (`"price":600,"quantity":2`, `"price":600,"quantity":1`),
    (`"price":600,"quantity":2`, `"price":0,"quantity":2`),
    (`"price":600,"quantity":3`, `"price":4294967295,"quantity":72057594037927936`),
  )
  expect complaint(was, now).contains("doesn't add up")
}

test "a save is refused if an order's reason or dates don't fit it" {
  (was, now) = each((`"topped_up"`, `"minimum_met"`), (`"expected":7`, `"expected":-1`))
  expect complaint(was, now).contains("couldn't be placed")
}

test "a save is refused if an order's quantity was changed along with its total" {
  (quantity, total, why) = each((2, 2400, "wasn't ordered"), (4, 3600, "nobody requested"))
  saved = saved_shop()
    .replace(`"quantity":3`, "\"quantity\":{quantity}")
    .replace(`"total":3000`, "\"total\":{total}")
  expect Pool.load(saved) fails :bad_save(message) and message.contains(why)
}

test "a save is refused if its copies, names or stock couldn't have come from any calls" {
  waiting = `{"in_basket":{"supplier":"Slow","price":900,"lead_days":7}}`
  (was, now, why) = each(
    (waiting, `{"on_order":{"order":1,"supplier":"Slow"}}`, "wasn't ordered"),
    (waiting, `{"closed":"received"}`, "wasn't ordered"),
    (`"request":"later"`, `"request":"fickle"`, "aren't one request's"),
    (`"request":"fickle"`, `"request":"patient"`, "aren't one request's"),
    (`"request":"later"`, `"request":" "`, "aren't one request's"),
    (`"Quick"`, `""`, "name is blank"),
    (`"emma":[800`, `"":[800`, "offer's ISBN is blank"),
    (`"emma":0`, `"":0`, "wish's ISBN is blank"),
    (`"emma":0`, `"emma":131071`, "too many copies"),
    (`"stock":[`, `"stock":[{"line":{"isbn":"emma","price":0,"quantity":1}},`, "no top-up"),
  )
  expect complaint(was, now).contains(why)
}

// Returns the text of the copies in a save.
fn copies_in(saved: Str) -> Text { json.parse(saved).at("items").json() }

test "a save is refused if an ordered copy was put back in its basket" {
  var pool = shop_with([Supplier { name: "A", minimum: 0, lead_days: 2 }], [offer("A", "x", 1000)])
  ask(edit pool, "Ada", "x", 9)
  first = pool.save()
  _ = pool.dispatch(0, 1)
  if each(false, true) { _ = pool.receive(one_x) }
  second = pool.save()

  expect Pool.load(second.replace(copies_in(second), copies_in(first))) fails :bad_save(_)
  expect Pool.load(first).save() == first and Pool.load(second).save() == second
}

test "a save is refused if an order is expected after one of its copies' dates" {
  (was, now) = each((`"expected":7`, `"expected":8`), (`"promised":7`, `"promised":6`))
  expect complaint(was, now).contains("after its date")
}

test "a save is refused if an order has stock that doesn't fit it" {
  (was, now, why) = each(
    (`"price":600,"quantity":2`, `"price":400,"quantity":3`, "no top-up"),
    (
      `"quantity":2}`,
      `"quantity":1}},{"line":{"isbn":"emma","price":600,"quantity":1}`,
      "no top-up",
    ),
    (`"emma":0`, `"dune":0`, "no top-up"),
  )
  expect complaint(was, now).contains(why)
}

test "a save is refused if a request is canceled but has a copy that's still wanted" {
  var pool = awaiting_two_x()
  _ = pool.report_unavailable(one_x, 1)
  (was, now) = each(
    (`"is_canceled":false`, `"is_canceled":true`),
    (`{"in_basket":{"supplier":"B","price":1200,"lead_days":3}}`, `{"closed":"canceled"}`),
  )
  expect Pool.load(pool.save().replace(was, now)) fails :bad_save(why)
    and why.contains("partly canceled")
}

test "a save is refused if its replies don't agree with its orders, copies or waits" {
  var pool = awaiting_emma()
  pool.cancel("fickle")
  _ = pool.receive(Reply { ..emma(1), reference: "N1" })
  _ = pool.receive(Reply { ..emma(2), reference: "N2" })
  _ = pool.report_unavailable(Reply { ..emma(2), reference: "N3" }, 3)
  saved = pool.save()
  expect Pool.load(saved) == pool

  first = `{"order":1,"isbn":"emma","kind":"arrived","reference":"N1","quantity":1,"canceled":0},`
  (was, now, why) = each(
    (first, "", "neither on it nor answered for"),
    (first, first + first.replace("N1", ""), "didn't await"),
    (`{"order":1,"isbn":"emma"`, `{"order":2,"isbn":"emma"`, "didn't await"),
    (`"has_answers":true`, `"has_answers":false`, "didn't await"),
    (`"N2"`, `"N1"`, "taken twice"),
    (`"arrived","reference":"N1"`, `"unavailable","reference":"N1"`, "as their replies left"),
    (`"received":1,"unavailable":1`, `"received":2,"unavailable":0`, "as their replies left"),
    (`"received":1,"unavailable":1`, `"received":0,"unavailable":1`, "didn't await"),
    (`"unavailable","reference":"N3"`, `"arrived","reference":"N3"`, "stock of emma"),
    (`{"closed":"canceled"}`, `{"closed":"unobtainable"}`, "as their replies left"),
    (`"reported":{"emma":3}`, `"reported":{}`, "reported unavailable"),
    (`"reported":{}`, `"reported":{"emma":3}`, "reported unavailable"),
  )
  expect saved.contains(was)
  expect Pool.load(saved.replace(was, now)) fails :bad_save(message) and message.contains(why)
}

test "a wish that unavailable stock has taken past the largest quantity can be saved" {
  var pool = Pool.new()
  pool.set_stock_budget(1_000_000)
  pool.want_stock("emma", 65_535)
  for order in 1..=2 {
    today = 7 * order
    _ = pool.put_supplier(Supplier { name: "Slow", minimum: 65_535 * order, lead_days: 0 }, today)
    _ = pool.put_offers([offer("Slow", "emma", 1), offer("Slow", "dune", 0)], today)
    ask(edit pool, "{order}", "dune", today)
    _ = pool.dispatch(today, today + 1)
    pool.want_stock("emma", 65_535)
    _ = pool.report_unavailable(emma(65_535 * order, order), today)
  }

  expect pool.wanted_stock("emma") == 3 * 65_535
  expect Pool.load(pool.save()) == pool
}

test "a save is refused if Ben's date was altered to before his order is expected" {
  saved = awaiting_two_y().save().replace(`"promised":9`, `"promised":2`)
  expect Pool.load(saved) fails :bad_save(why) and why.contains("after its date")
}

test "a save is refused if a copy has a report that no reply made" {
  reporters = each(`["B"]`, `["Nobody"]`, `["A","A"]`)
  saved = stale_list_until(10).save().replace(`"reported_by":["A"]`, `"reported_by":` + reporters)
  expect Pool.load(saved) fails :bad_save(why) and why.contains("didn't make")
}

// Goes on from the first save to one that has a rounded price, and an answer of each kind.
fn later_save() -> Text {
  var pool = Pool.load(first_save())
  _ = pool.put_offers([offer("Quick", "emma", 1299, discount: 4000)], 0)
  _ = pool.dispatch(5, 6)
  _ = pool.receive(Reply { order: 1, isbn: "dune", quantity: 1, reference: "a" })
  _ = pool.report_unavailable(Reply { order: 2, isbn: "emma", quantity: 1, reference: "b" }, 6)
  _ = pool.put_offers([offer("Slow", "emma", 999, discount: 4000)], 6)
  pool.save()
}

const replacements: List<Text> = [
  "0",
  "1",
  "2",
  "-1",
  "65536",
  "4294967295",
  "72057594037927936",
  "9223372036854775807",
  `""`,
  `"a"`,
  `"b"`,
  `"Slow"`,
  `"Quick"`,
  `"Nobody"`,
  `"emma"`,
  `"dune"`,
  `"received"`,
]

const punctuation = ascii_set(`{}[]:,`)

// Returns each save that has one name or number replaced.
fn with_one_change(saved: Str, replacement: Str) -> List<Text> {
  var saves = List<Text>(), start = 0
  for at, byte in saved.bytes {
    if punctuation.has(byte) {
      if at > start { saves.push("{saved[..start]}{replacement}{saved[at..]}") }
      start = at + 1
    }
  }

  saves
}

// Sends every basket, and has the suppliers answer for all that their orders list.
fn Pool.wind_up(edit self, has_arrived: Bool) {
  _ = @dispatch(1, 2_000_000)
  for order in @orders_after(0) {
    for line in order.requested + order.stock.map(stock => stock.line) {
      reply = Reply { order: order.number, isbn: line.isbn, quantity: 1 }
      for _ in 0..line.quantity {
        _ = (if has_arrived {
          @receive(reply)
        } else {
          @report_unavailable(reply, 1)
        }) catch :not_awaited(_) {
          break
        }
      }
    }
  }
}

test "a changed save is either refused, or is a pool that can close every copy" {
  set_time_limit(120s)
  saved = each(first_save(), later_save())
  has_arrived = each(true, false)
  var loaded = 0
  for changed in replacements.flat_map(replacement => with_one_change(saved, replacement)) {
    var pool = Pool.load(changed) catch :bad_save(_) { continue }
    loaded += 1

    // An unavailable copy may try both suppliers.
    for _ in 0..3 { pool.wind_up(has_arrived) }
    expect not pool.save().contains("in_basket") and not pool.save().contains("on_order")
    expect Pool.load(pool.save()).save() == pool.save()
  }

  expect loaded > 100
}

// Z was added before A, and t was wished for before s. The budget covers one top-up.
pub fn unsorted_shop() -> Pool {
  z = Supplier { name: "Z", minimum: 2000, lead_days: 2, fee: 900 }
  a = Supplier { name: "A", minimum: 2000, lead_days: 2 }
  titles = [("Z", "y"), ("Z", "t"), ("Z", "s"), ("A", "x"), ("A", "s")]
  var pool = shop_with([z, a], titles.map(((supplier, isbn)) => offer(supplier, isbn, 1000)))
  for isbn in ["t", "s"] { pool.want_stock(isbn, 1) }
  pool.set_stock_budget(1000)
  ask(edit pool, "Ada", "x", 2)
  ask(edit pool, "Ben", "y", 2)
  pool
}

// Dispatches on day 0, and gives each order's supplier, top-up and shipping.
pub fn top_ups(edit pool: Pool) -> List<Text> {
  pool.dispatch(0, 1).orders.map(order => {
    top_up = order.stock.map(stock => stock.line.isbn).join(" ")
    "{order.number} {order.supplier} ({top_up}) {order.shipping}"
  })
}

test "a save whose keys were sorted keeps the order of its suppliers and wishes" {
  var pool = Pool.load(sorted(unsorted_shop().save()))
  expect top_ups(edit pool) == ["1 Z (t) 0", "2 A () 0"]
}

test "a save is refused unless its orders of suppliers and wishes list each of them once" {
  (was, now) = each(
    (`["Z","A"]`, `[]`),
    (`["Z","A"]`, `["Z"]`),
    (`["Z","A"]`, `["Z","Z"]`),
    (`["Z","A"]`, `["Z","A","B"]`),
    (`["t","s"]`, `["s"]`),
    (`["t","s"]`, `["t","s","t"]`),
    (`"revision":2`, `"revision":1`),
  )
  expect Pool.load(unsorted_shop().save().replace(was, now)) fails :bad_save(why)
    and why.contains("the order of the")
}
