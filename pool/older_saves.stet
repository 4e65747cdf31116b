// What each older layout of a save lacked, and how it's brought up to date.
//
// Three changes of layout need work on loading. Each left its own mark in the save, and is
// recognized by that alone. The oldest comes first.
//
// 1. A supplier's terms that have no version lack rounded-down prices, so the rounded-up ones count
//    in full. The JSON reader does this, by `Terms`' `upgrade`, which has to be beside that type
//    in core/catalog.stet.
// 2. A save without `has_answers` lacks a record of replies. It's given an unrecorded answer for
//    the copies of each title that have left each order.
// 3. A save without a `revision`, which is read as 1, lacks two things:
//    - The lists of its suppliers' and its wishes' order. They're taken from the order of its keys.
//    - The rule that a copy's date is no earlier than its order is expected. Each date that breaks
//      it is excused.
//
// Any other field that a save lacks takes its default. So a supplier's `fee` and an order's
// `shipping` are 0, no title is `reported`, which would start a wait, and no copy is `reported_by`
// anyone.

part of pooler

// Makes upgrades 2 and 3. They add to the lists, and don't replace them, so that a save which is
// marked as older but already has their contents is refused by the checks that follow.
fn bring_up_to_date(edit pool: Pool) {
  if not pool.has_answers {
    pool.answers += unrecorded_answers(pool.items, pool.orders)
    pool.has_answers = true
  }

  if pool.revision == 1 {
    pool.supplier_order += pool.catalog.suppliers.keys()
    pool.wish_order += pool.wishes.keys()
    excuse_dates(edit pool.items, pool.orders)
    pool.revision = 2
  }
}

// Whatever has left an order is taken to have been answered for, whether it arrived or not.
fn unrecorded_answers(items: [Item], orders: [Order]) -> List<Answer> {
  saves.copies_gone(items, orders).filter_map((key, quantity) => {
    if quantity == 0 { return none }
    Answer { order: key.0, isbn: key.1, kind: :unrecorded, reference: "", quantity, canceled: 0 }
  })
}

// A copy's date could once be brought forward to before its order is expected.
fn excuse_dates(edit items: [Item], orders: [Order]) {
  for edit item in items {
    promised = item.promised
    if edit item.place is :on_order(placement) and promised < orders[placement.order - 1].expected {
      placement.excused_date = promised
    }
  }
}
