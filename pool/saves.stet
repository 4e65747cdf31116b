// The calls that write a pool as JSON, and read it back.

part of pooler

// Returns the whole pool as JSON, for the caller to keep.
export fn Pool.save(self) -> Text { json.encode(self) }

// Reads what `save` returned, in this version or an earlier one. The first fault that's found is
// the one that's reported.
export fn Pool.load(saved: [u8]) -> Pool fails Refusal {
  claim if succeeds { result.lists_its_keys() }

  // The reader tests the claims on a Pool's fields.
  var pool = json.decode_strict<Pool>(saved) catch e { fail Refusal.bad_save("{e}") }

  // These are about what every layout has. They come before the upgrade, which counts the copies
  // that have left each order, and so needs the orders and the copies to agree.
  saves.check_names(pool.catalog, pool.wishes)
  saves.check_requests(pool.items)
  saves.check_ordered_copies(pool.items, pool.orders)
  saves.check_stock(pool.orders, pool.wishes)

  bring_up_to_date(edit pool)

  // The rest are about what an older save lacked, so it would fail them any earlier.
  saves.check_dates(pool.items, pool.orders)
  saves.check_answers(pool.answers, pool.items, pool.orders)
  saves.check_outcomes(pool.answers, pool.items, pool.orders)
  saves.check_reports(pool.answers, pool.items, pool.orders, pool.catalog)
  put_in_order(edit pool.catalog.suppliers, pool.supplier_order, "suppliers")
  put_in_order(edit pool.wishes, pool.wish_order, "wishes")
  pool
}

// Puts a map's entries in the order of `keys`, which has to list each of them once.
fn put_in_order<V: Owned>(edit map: Map<Text, V>, keys: [Text], what: Str) fails Refusal {
  claim if succeeds { map.keys() == keys }
  claim if succeeds {
    every key: Text { identical(map.get(key), (old map).get(key)) }
  }

  var ordered = Map<Text, V>()
  for done, key in keys {
    invariant ordered.keys() == keys[..done]
    invariant every name: Text {
      if ordered.has(name) {
        not map.has(name) and identical(ordered.get(name), (old map).get(name))
      } else {
        identical(map.get(name), (old map).get(name))
      }
    }

    value = map.swap_remove(key) else fail :bad_save("the order of the {what} has an extra {key}")
    ordered[key] = value
  }

  if not map.is_empty() { fail :bad_save("the order of the {what} leaves some out") }
  map = ordered
}
