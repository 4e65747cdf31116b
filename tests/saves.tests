// Loads saves that the pool didn't just write.

import json
import /pooler { Pool, Reply, Supplier }
import ./helpers { ask, offer, shop_with }

// This was written before `load` tested orders and waiting copies. It has a copy in each place.
const first_layout: [u8] = embed "first_layout.json"

fn first_save() -> Text { first_layout.trim().utf8() else panic("a save is text") }

test "a save from the first version loads as it was" {
  answer = `{"order":1,"isbn":"emma","kind":"unrecorded","reference":"","quantity":4,"canceled":0}`
  added = `"supplier_order":["Slow","Quick"],"wish_order":["emma"],"revision":2`
  upgraded = first_save()
    .replace(`{"minimum"`, `{"stet_version":2,"minimum"`)
    .replace(`,"prices"`, `,"fee":0,"prices"`)
    .replace(`}},{"request"`, `},"reported_by":[]},{"request"`)
    .replace(`}}],"orders"`, `},"reported_by":[]}],"orders"`)
    .replace(`"total":3300`, `"total":3300,"shipping":0`)
    .replace(`"dune":900}`, `"dune":[900,900]},"reported":{}`)
    .replace(`"emma":800}`, `"emma":[800,800]},"reported":{}`)
    .replace(
      `"budget":2500`,
      `"budget":2500,"answers":[` + answer + `],"has_answers":true,` + added,
    )
  expect Pool.load(first_layout).save() == upgraded
}

test "an older save's open orders are checked from then on" {
  on_order = `{"on_order":{"order":1,"supplier":"Slow","is_canceled":true}}`
  waiting = `{"in_basket":{"supplier":"Slow","price":900,"lead_days":7}}`
  saved = Pool.load(first_layout).save()
  expect Pool.load(saved.replace(on_order, waiting)) fails :bad_save(why)
    and why.contains("neither on it nor answered for")
}

// Goes on from the first save to one that has a rounded price, and an answer of each kind.
fn later_save() -> Text {
  var pool = Pool.load(first_layout)
  _ = pool.put_offers([offer("Quick", "emma", 1299, discount: 4000)], 0)
  _ = pool.dispatch(5, 6)
  _ = pool.receive(Reply { order: 1, isbn: "dune", quantity: 1, reference: "a" })
  _ = pool.report_unavailable(Reply { order: 2, isbn: "emma", quantity: 1, reference: "b" }, 6)
  _ = pool.put_offers([offer("Slow", "emma", 999, discount: 4000)], 6)
  pool.save()
}

const replacements: List<Text> = [
  "0",
  "1",
  "2",
  "-1",
  "65536",
  "4294967295",
  "72057594037927936",
  "9223372036854775807",
  `""`,
  `"a"`,
  `"b"`,
  `"Slow"`,
  `"Quick"`,
  `"Nobody"`,
  `"emma"`,
  `"dune"`,
  `"received"`,
]

const punctuation = ascii_set(`{}[]:,`)

// Returns each save that has one name or number replaced.
fn with_one_change(saved: Str, replacement: Str) -> List<Text> {
  var saves = List<Text>(), start = 0
  for at, byte in saved.bytes {
    if punctuation.has(byte) {
      if at > start { saves.push("{saved[..start]}{replacement}{saved[at..]}") }
      start = at + 1
    }
  }

  saves
}

// Sends every basket, and has the suppliers answer for all that their orders list.
fn Pool.wind_up(edit self, has_arrived: Bool) {
  _ = @dispatch(1, 2_000_000)
  for order in @orders_after(0) {
    for line in order.requested + order.stock.map(stock => stock.line) {
      reply = Reply { order: order.number, isbn: line.isbn, quantity: 1 }
      for _ in 0..line.quantity {
        _ = (if has_arrived {
          @receive(reply)
        } else {
          @report_unavailable(reply, 1)
        }) catch :not_awaited(_) {
          break
        }
      }
    }
  }
}

test "a changed save is either refused, or is a pool that can close every copy" {
  set_time_limit(120s)
  saved = each(first_save(), later_save())
  has_arrived = each(true, false)
  var loaded = 0
  for changed in replacements.flat_map(replacement => with_one_change(saved, replacement)) {
    var pool = Pool.load(changed) catch :bad_save(_) { continue }
    loaded += 1

    // An unavailable copy may try both suppliers.
    for _ in 0..3 { pool.wind_up(has_arrived) }
    expect not pool.save().contains("in_basket") and not pool.save().contains("on_order")
    expect Pool.load(pool.save()).save() == pool.save()
  }

  expect loaded > 100
}

// Z was added before A, and t was wished for before s. The budget covers one top-up.
fn unsorted_shop() -> Pool {
  z = Supplier { name: "Z", minimum: 2000, lead_days: 2, fee: 900 }
  a = Supplier { name: "A", minimum: 2000, lead_days: 2 }
  titles = [("Z", "y"), ("Z", "t"), ("Z", "s"), ("A", "x"), ("A", "s")]
  var pool = shop_with([z, a], titles.map(((supplier, isbn)) => offer(supplier, isbn, 1000)))
  for isbn in ["t", "s"] { pool.want_stock(isbn, 1) }
  pool.set_stock_budget(1000)
  ask(edit pool, "Ada", "x", 2)
  ask(edit pool, "Ben", "y", 2)
  pool
}

fn sorted(saved: Str) -> Text { json.sort_keys(saved) else panic("a save is JSON") }

// Dispatches on day 0, and gives each order's supplier, top-up and shipping.
fn Pool.send(edit self) -> List<Text> {
  @dispatch(0, 1).orders.map(order => {
    top_up = order.stock.map(stock => stock.line.isbn).join(" ")
    "{order.number} {order.supplier} ({top_up}) {order.shipping}"
  })
}

test "a save whose keys were sorted keeps the order of its suppliers and wishes" {
  var pool = Pool.load(sorted(unsorted_shop().save()))
  expect pool.send() == ["1 Z (t) 0", "2 A () 0"]
}

test "an older save's suppliers and wishes are in the order of its keys, and stay so" {
  older = unsorted_shop().save().cut_text(`,"supplier_order":`).0 + "}"
  (saved, sent) = each((older, "1 Z (t) 0; 2 A () 0"), (sorted(older), "1 A (s) 0; 2 Z () 900"))
  var pool = Pool.load(saved)
  if each(false, true) { pool = Pool.load(sorted(pool.save())) }
  expect pool.send().join("; ") == sent
}

test "a save is refused unless its orders of suppliers and wishes list each of them once" {
  (was, now) = each(
    (`["Z","A"]`, `[]`),
    (`["Z","A"]`, `["Z"]`),
    (`["Z","A"]`, `["Z","Z"]`),
    (`["Z","A"]`, `["Z","A","B"]`),
    (`["t","s"]`, `["s"]`),
    (`["t","s"]`, `["t","s","t"]`),
    (`"revision":2`, `"revision":1`),
  )
  expect Pool.load(unsorted_shop().save().replace(was, now)) fails :bad_save(why)
    and why.contains("the order of the")
}
