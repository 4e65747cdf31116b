fn offer(supplier: Str, isbn: Str, price: Int) -> Offer {
  Offer { supplier, isbn, list_price: price, discount: 0 }
}

// Both suppliers have Emma, and only Slow has Dune.
fn shop() -> Pool {
  var pool = Pool.new()
  pool.put_supplier(Supplier { name: "Slow", minimum: 3000, lead_days: 7 })
  pool.put_supplier(Supplier { name: "Quick", minimum: 5000, lead_days: 2 })
  pool.put_offers([
    offer("Slow", "emma", 600),
    offer("Quick", "emma", 800),
    offer("Slow", "dune", 900),
  ])
  pool
}

test "the earliest promise is the fastest supplier's" {
  expect shop().earliest("emma", 10) == 12
  expect shop().earliest("dune", 10) == 17
  expect shop().earliest("ulysses", 10) fails :not_carried("ulysses")
}

test "a batch of offers with a bad one changes nothing" {
  good = offer("Quick", "dune", 100)
  bad = each(
    offer("Nobody", "dune", 100),
    offer("Slow", " ", 100),
    offer("Slow", "dune", -1),
    Offer { ..good, discount: 10_001 },
  )
  var pool = shop()
  expect pool.put_offers([good, bad]) fails _
  expect pool == shop()
}
