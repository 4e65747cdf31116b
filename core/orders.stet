// What has been ordered from suppliers, what a new order must be, and how one is made.

import ./baskets { Basket, Line, copies_of, cost, counted_lines, exact_cost }
import ./catalog { Catalog, Terms }
import ./items { Item }
import ./units { Cents, Day, Fee, PromisedDay }

// Why an order went. Only a `promise_due` order pays for shipping.
pub type Reason = minimum_met | topped_up | promise_due

// Shelf stock on an order, and how much of it the supplier has answered for.
pub data StockLine { line: Line, received: Size = 0, unavailable: Size = 0 }
  where received + unavailable <= line.quantity

pub fn StockLine.awaited(self) -> Size { @line.quantity - @received - @unavailable }

// Orders are numbered from 1. `requested` is for customers, and `stock` is the top-up, so a title
// can be in both. `total` is the price of the books, without `shipping`.
pub data Order {
  number: Size,
  supplier: Text,
  placed: Day,
  expected: PromisedDay,
  reason: Reason,
  requested: List<Line>,
  stock: List<StockLine>,
  total: Cents,
  shipping: Fee = 0,
}

// What an order's top-up cost when it was placed.
pub spec fn Order.top_up_cost(self) -> Int {
  @stock.sum(stock => stock.line.price * stock.line.quantity)
}

pub spec fn Order.stock_of(self, isbn: Text) -> Int {
  @stock.sum(stock => if stock.line.isbn == isbn { stock.line.quantity } else { 0 })
}

pub spec fn Order.adds_up(self) -> Bool { @total == exact_cost(@requested) + @top_up_cost() }

// Every order has a customer's copy. Only one that was topped up has shelf stock, and only one that
// went short has shipping.
pub spec fn Order.is_well_formed(self) -> Bool {
  @requested.size > 0
    and every line in @requested { line.quantity > 0 }
    and (@reason is :topped_up) == (@stock.size > 0)
    and (@reason is :promise_due or @shipping == 0)
    and @placed <= @expected <= @placed + 65_535
}

// Says whether this is the order `was`, apart from further answers about its stock of one title.
pub spec fn Order.follows(self, was: Order, isbn: Str) -> Bool {
  self == Order { ..was, stock: @stock }
    and @stock.size == was.stock.size
    and every at, before in was.stock {
      @stock[at].line == before.line
        and @stock[at].received >= before.received
        and @stock[at].unavailable >= before.unavailable
        and (before.line.isbn == isbn or @stock[at] == before)
    }
}

pub spec fn Order.stock_received(self) -> Int { @stock.sum(stock => stock.received) }
pub spec fn Order.stock_unavailable(self) -> Int { @stock.sum(stock => stock.unavailable) }

// Returns what the orders' top-ups have cost. Copies that were unavailable aren't paid for.
pub fn stock_spent(orders: [Order]) -> Cents {
  claim result == exact_stock_spent(orders)

  orders.sum(order => {
    order.stock.sum(stock => stock.line.price * (stock.line.quantity - stock.unavailable))
  })
}

pub spec fn exact_stock_spent(orders: [Order]) -> Int {
  orders.sum(order => {
    order.stock.sum(stock => stock.line.price * (stock.line.quantity - stock.unavailable))
  })
}

pub spec fn meets_minimum(order: Order, catalog: Catalog) -> Bool {
  catalog.suppliers.get(order.supplier) is some(terms)
    and terms.minimum
      <= counted_lines(order.requested, terms)
        + order.stock.sum(stock => terms.counted(stock.line.isbn) * stock.line.quantity)
}

// Says whether an order took its supplier's whole basket today, at that supplier's prices, either
// because it ships free or because one of its copies would have been late if ordered on `next_day`.
pub spec fn was_due(
  order: Order,
  items: [Item],
  catalog: Catalog,
  today: Int,
  next_day: Int,
) -> Bool {
  catalog.suppliers.get(order.supplier) is some(terms)
    and order.placed == today
    and order.expected == today + terms.lead_days
    and every item in items { not item.waits_for(order.supplier) }
    and every line in order.requested { terms.prices.get(line.isbn)?.charged == line.price }
    and (order.reason is :minimum_met) == (counted_lines(order.requested, terms) >= terms.minimum)
    and (order.reason is :minimum_met or any item in items {
      item.is_on_order(order.number) and item.promised < next_day + terms.lead_days
    })
}

// Says whether any shelf stock on a new order is at its supplier's prices, and makes it ship free.
pub spec fn is_fairly_topped_up(order: Order, catalog: Catalog) -> Bool {
  catalog.suppliers.get(order.supplier) is some(terms)
    and (order.stock.size == 0
      or (counted_lines(order.requested, terms) < terms.minimum and meets_minimum(order, catalog)))
    and every stock in order.stock {
      terms.prices.get(stock.line.isbn)?.charged == stock.line.price
        and stock.received == 0
        and stock.unavailable == 0
    }
}

// Says whether a new order has its supplier's fee if it went short, and otherwise no shipping.
pub spec fn records_its_shipping(order: Order, catalog: Catalog) -> Bool {
  catalog.suppliers.get(order.supplier) is some(terms)
    and order.shipping == (if order.reason is :promise_due { terms.fee } else { 0 })
}

pub spec fn lists_its_copies(order: Order, items: [Item]) -> Bool {
  every isbn: Text {
    copies_of(order.requested, isbn)
      == items.count(item => item.isbn == isbn and item.is_on_order(order.number))
  }
}

// Returns the order that sends a basket today. Any `top_up` has to be enough to make it ship free.
pub fn order_for(basket: Basket, top_up: [Line], terms: Terms, number: Size, today: Day) -> Order {
  // The order's stock counts for just what the top-up does.
  claim result.stock.sum(stock => terms.counted(stock.line.isbn) * stock.line.quantity)
    == counted_lines(top_up, terms)

  Order {
    number,
    supplier: basket.supplier,
    placed: today,
    expected: today + terms.lead_days,
    reason: if basket.tally().ships_free() {
      :minimum_met
    } else if top_up.is_empty() {
      :promise_due
    } else {
      :topped_up
    },
    requested: basket.lines,
    stock: top_up.map(line => StockLine { line }),
    total: basket.subtotal + cost(top_up),
    shipping: if top_up.is_empty() { basket.shipping } else { 0 },
  }
}
