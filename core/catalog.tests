expect net_price(2000, 4000) == NetPrice { counted: 1200, charged: 1200 }
expect net_price(999, 4250) == NetPrice { counted: 574, charged: 575 }  // It's 574.425 exactly.
expect net_price(999, 0) == NetPrice { counted: 999, charged: 999 }
expect net_price(999, 10_000) == NetPrice { counted: 0, charged: 0 }

const slow = Quote { supplier: "Slow", price: 600, lead_days: 7 }
const quick = Quote { supplier: "Quick", price: 800, lead_days: 2 }

test "the cheapest supplier that keeps the promise is chosen" {
  expect choose([quick, slow], 17, 10) == Route { quote: slow, promised: 17 }
  expect choose([quick, slow], 16, 10) == Route { quote: quick, promised: 16 }
  expect choose([], 17, 10) is none
}

test "a promise that nobody can keep is put off to the earliest day" {
  expect choose([slow, quick], 11, 10) == Route { quote: quick, promised: 12 }
}

test "a tie goes to the faster supplier, and then to the first" {
  faster = Quote { ..slow, supplier: "Faster", lead_days: 6 }
  twin = Quote { ..faster, supplier: "A twin" }
  expect choose([slow, faster, twin], 30, 10)?.quote == faster
}

test "new terms keep a supplier's prices" {
  var catalog = Catalog {}
  catalog.put_supplier("Slow", 5000, 3, 0)
  catalog.suppliers["Slow"].prices["emma"] = net_price(600, 0)
  catalog.put_supplier("Slow", 5000, 7, 0)
  expect catalog.quotes("emma") == [slow]
  expect catalog.quotes("dune").is_empty()
}
