// What has been ordered from suppliers.

import ./baskets { Line, exact_cost }
import ./units { Cents, Day, Fee, PromisedDay }

// Why an order went. Only a `promise_due` order pays for shipping.
pub type Reason = minimum_met | topped_up | promise_due

// Shelf stock on an order, and how much of it the supplier has answered for.
pub data StockLine { line: Line, received: Size = 0, unavailable: Size = 0 }
  where received + unavailable <= line.quantity

pub fn StockLine.awaited(self) -> Size { @line.quantity - @received - @unavailable }

// Orders are numbered from 1. `requested` is for customers, and `stock` is the top-up, so a title
// can be in both. `total` is the price of the books, without `shipping`.
pub data Order {
  number: Size,
  supplier: Text,
  placed: Day,
  expected: PromisedDay,
  reason: Reason,
  requested: List<Line>,
  stock: List<StockLine>,
  total: Cents,
  shipping: Fee = 0,
}

// What an order's top-up cost when it was placed.
pub spec fn Order.top_up_cost(self) -> Int {
  @stock.sum(stock => stock.line.price * stock.line.quantity)
}

pub spec fn Order.stock_of(self, isbn: Text) -> Int {
  @stock.sum(stock => if stock.line.isbn == isbn { stock.line.quantity } else { 0 })
}

pub spec fn Order.adds_up(self) -> Bool { @total == exact_cost(@requested) + @top_up_cost() }

// Every order has a customer's copy. Only one that was topped up has shelf stock, and only one that
// went short has shipping.
pub spec fn Order.is_well_formed(self) -> Bool {
  @requested.size > 0
    and every line in @requested { line.quantity > 0 }
    and (@reason is :topped_up) == (@stock.size > 0)
    and (@reason is :promise_due or @shipping == 0)
    and @placed <= @expected <= @placed + 65_535
}

// Says whether this is the order `was`, apart from further answers about its stock of one title.
pub spec fn Order.follows(self, was: Order, isbn: Str) -> Bool {
  self == Order { ..was, stock: @stock }
    and @stock.size == was.stock.size
    and every at, before in was.stock {
      @stock[at].line == before.line
        and @stock[at].received >= before.received
        and @stock[at].unavailable >= before.unavailable
        and (before.line.isbn == isbn or @stock[at] == before)
    }
}

pub spec fn Order.stock_received(self) -> Int { @stock.sum(stock => stock.received) }
pub spec fn Order.stock_unavailable(self) -> Int { @stock.sum(stock => stock.unavailable) }

// Returns what the orders' top-ups have cost. Copies that were unavailable aren't paid for.
pub fn stock_spent(orders: [Order]) -> Cents {
  claim result == exact_stock_spent(orders)

  orders.sum(order => {
    order.stock.sum(stock => stock.line.price * (stock.line.quantity - stock.unavailable))
  })
}

pub spec fn exact_stock_spent(orders: [Order]) -> Int {
  orders.sum(order => {
    order.stock.sum(stock => stock.line.price * (stock.line.quantity - stock.unavailable))
  })
}
