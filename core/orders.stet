// What has been ordered from suppliers.

import ./baskets { Line }
import ./units { Cents, Day, PromisedDay }

// Why an order went. Only a `promise_due` order pays for shipping.
pub type Reason = minimum_met | promise_due

// Orders are numbered from 1. `total` is the price of the books, without shipping.
pub data Order {
  number: Size,
  supplier: Text,
  placed: Day,
  expected: PromisedDay,
  reason: Reason,
  requested: List<Line>,
  total: Cents,
}
