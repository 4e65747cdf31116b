// Loads saves that earlier versions wrote, and goes on from them.

import /core/baskets { Basket }
import /core/orders { Order }
import /core/replies { Reply }
import /pooler { Pool, Supplier }
import ./helpers {
  ask, may_restart, news, offer, restart, revision_fields, sorted, story, without_fields,
}
import ./reports { stale_list_until }
import ./saves { top_ups, unsorted_shop }
import ./shops { discounting_shop, first_save }

test "a save from the first version loads as it was" {
  answer = `{"order":1,"isbn":"emma","kind":"unrecorded","reference":"","quantity":4,"canceled":0}`
  added = `"supplier_order":["Slow","Quick"],"wish_order":["emma"],"revision":2`
  upgraded = first_save()
    .replace(`{"minimum"`, `{"stet_version":2,"minimum"`)
    .replace(`,"prices"`, `,"fee":0,"prices"`)
    .replace(`}},{"request"`, `},"reported_by":[]},{"request"`)
    .replace(`}}],"orders"`, `},"reported_by":[]}],"orders"`)
    .replace(`"total":3300`, `"total":3300,"shipping":0`)
    .replace(`"dune":900}`, `"dune":[900,900]},"reported":{}`)
    .replace(`"emma":800}`, `"emma":[800,800]},"reported":{}`)
    .replace(
      `"budget":2500`,
      `"budget":2500,"answers":[` + answer + `],"has_answers":true,` + added,
    )
  expect Pool.load(first_save()).save() == upgraded
}

test "an older save's open orders are checked from then on" {
  on_order = `{"on_order":{"order":1,"supplier":"Slow","is_canceled":true}}`
  waiting = `{"in_basket":{"supplier":"Slow","price":900,"lead_days":7}}`
  saved = Pool.load(first_save()).save()
  expect Pool.load(saved.replace(on_order, waiting)) fails :bad_save(why)
    and why.contains("neither on it nor answered for")
}

test "a save keeps both roundings, and an older one's prices count in full until offered again" {
  var pool = discounting_shop()
  ask(edit pool, "Ada", "x", 9, quantity: 5)
  expect Pool.load(pool.save()) == pool
  for wrong in ["[598,600]", "[601,600]"] {
    expect Pool.load(pool.save().replace("[599,600]", wrong)) fails :bad_save(_)
  }

  var older = Pool.load(
    `{"catalog":{"suppliers":{"A":{"minimum":3000,"lead_days":2,"prices":{"x":600}}}},"items":[],"orders":[],"wishes":{},"budget":0}`
  )
  ask(edit older, "Ada", "x", 9, quantity: 5)
  expect older.baskets() is [Basket { subtotal: 3000, shortfall: 0, .. }]
  expect older.put_offers([offer("A", "x", 999, discount: 4000)], 0).is_empty()
  expect older == pool
}

test "a save from before copies had reports loads, and its reports don't count" {
  var pool = Pool.load(without_fields(stale_list_until(10).save(), ["reported_by"]))
  expect news(pool.put_offers([offer("A", "x", 1000)], 10)) == ["Ada's x in A for 30"]
}

// A version that allowed it wrote this, after Ben's date had been changed to day 2.
const early_date: [u8] = embed "early_date.json"

test "an older save's early date loads unchanged, however often it's saved again" {
  var pool = Pool.load(early_date)
  if each(false, true) { pool.cancel("Ben") }
  for _ in 0..3 {
    expect story(pool, "Ben") == ["Ben's y on order 1 from A for 2"]
    restart(edit pool)
  }
}

test "an older save's early date excuses no other date, and can't be given again" {
  var pool = Pool.load(early_date)
  (was, now) = each(
    (`"promised":5`, `"promised":2`),
    (`"promised":2`, `"promised":1`),
    (`"promised":2`, `"promised":9`),
  )
  expect Pool.load(pool.save().replace(was, now)) fails :bad_save(_)
  expect pool.change_date("Ben", 2, 1) fails :too_soon("y")

  expect news(pool.change_date("Ben", 6, 1)) == ["Ben's y on order 1 from A for 6, was 2"]
  expect Pool.load(pool.save().replace(`"promised":6`, `"promised":2`)) fails :bad_save(_)
}

test "an older save's early date is no longer excused once its copy has left the order" {
  var pool = Pool.load(early_date)
  may_restart(edit pool)
  _ = pool.put_supplier(Supplier { name: "C", minimum: 0, lead_days: 3 }, 1)
  may_restart(edit pool)
  _ = pool.put_offers([offer("C", "y", 1100)], 1)
  may_restart(edit pool)
  expect news(pool.report_unavailable(Reply { order: 1, isbn: "y", quantity: 2 }, 1))
    == ["Ben's y in C for 4, was 2", "Ada's y in C for 5"]
  may_restart(edit pool)
  expect pool.dispatch(1, 2).orders
    is [Order { number: 2, supplier: "C", reason: :minimum_met, total: 2200, .. }]

  expect Pool.load(pool.save()) == pool
  expect Pool.load(pool.save().replace(`"promised":4`, `"promised":2`)) fails :bad_save(why)
    and why.contains("after its date")
}

test "an older save's suppliers and wishes are in the order of its keys, and stay so" {
  older = without_fields(unsorted_shop().save(), revision_fields)
  (saved, sent) = each((older, "1 Z (t) 0; 2 A () 0"), (sorted(older), "1 A (s) 0; 2 Z () 900"))
  var pool = Pool.load(saved)
  may_restart(edit pool)
  expect top_ups(edit pool).join("; ") == sent
}
