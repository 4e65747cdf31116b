// What the tests share: short ways to make a call, one way to describe its answer, and ways to
// rewrite a save.

import json
import /core/items { Item, Notice }
import /core/orders { Order }
import /pooler { Offer, Pool, Request, Supplier }

pub fn offer(supplier: Str, isbn: Str, list_price: Int, discount: Int = 0) -> Offer {
  Offer { supplier, isbn, list_price, discount }
}

// Adds the suppliers in order, and then their offers, on day 0.
pub fn shop_with(suppliers: [Supplier], offers: [Offer]) -> Pool {
  var pool = Pool.new()
  for supplier in suppliers { _ = pool.put_supplier(supplier, 0) }
  _ = pool.put_offers(offers, 0)
  pool
}

// The customer's name is also the request's id.
pub fn ask(
  edit pool: Pool,
  customer: Str,
  isbn: Str,
  promised: Int,
  quantity: Int = 1,
  today: Int = 0,
) {
  pool.request(Request { id: customer, customer, isbn, quantity, promised }, today)
}

pub fn restart(edit pool: Pool) { pool = Pool.load(pool.save()) }

// The test runs both with and without a restart here, from a save whose keys have been sorted.
pub fn may_restart(edit pool: Pool) {
  if each(false, true) { pool = Pool.load(sorted(pool.save())) }
}

// Gives, for example, "Ada's x in A for 9" or "Ada's x on order 1 from A for 9".
fn describe(item: Item) -> Text {
  expect item.request == item.customer
  place = match item.place {
    :in_basket(quote) => "in {quote.supplier}"
    :on_order(placement) => "on order {placement.order} from {placement.supplier}"
    :closed(outcome) => "{outcome.name}"
  }

  "{item.customer}'s {item.isbn} {place} for {item.promised}"
}

// Describes each copy of a request.
pub fn story(pool: Pool, request: Str) -> List<Text> { pool.copies(request).map(describe) }

// Describes each notice's copy, and adds its former date if that's different, as in ", was 5".
pub fn news(notices: [Notice]) -> List<Text> {
  notices.map(notice => {
    was = if notice.was_promised == notice.item.promised {
      ""
    } else {
      ", was {notice.was_promised}"
    }

    describe(notice.item) + was
  })
}

pub fn describe_stock(order: Order) -> Text {
  order.stock
    .map(stock => "{stock.line.quantity} {stock.line.isbn} at {stock.line.price}")
    .join(", ")
}

pub fn times(count: Size, text: Str) -> List<Text> { List.filled(count, Text(text)) }

// Returns a save as a store that sorts keys would give it back.
pub fn sorted(saved: Str) -> Text { json.sort_keys(saved) else panic("a save is JSON") }

// The fields that came with revision 2, at the top of a save.
pub const revision_fields: List<Text> = ["supplier_order", "wish_order", "revision"]

// Fakes an older save, by leaving out every field that has one of these names, wherever it comes.
// The other keys keep their order, since that's all that an older save has of it.
pub fn without_fields(saved: Str, names: [Text]) -> Text {
  written_without(json.parse(saved).tree(), names)
}

fn written_without(value: json.Tree, names: [Text]) -> Text {
  match value {
    :list(items) => "[" + items.map(item => written_without(item, names)).join(",") + "]"
    :object(fields) => {
      var kept = List<Text>()
      for at, name in fields.names {
        if names.has(name) { continue }
        kept.push(json.quote(name) + ":" + written_without(fields.values[at], names))
      }

      "\{" + kept.join(",") + "}"
    }
    else => value.json()
  }
}

expect without_fields(`{"z":[{"a":1,"y":2,"b":3}],"a":{},"c":4}`, ["a"])
  == `{"z":[{"y":2,"b":3}],"c":4}`
