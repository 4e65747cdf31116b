// Pools a bookshop's special orders into a basket for each supplier.
//
// This file has the Pool, and the rules that every call keeps. The calls are in pool/, with a file
// for each job. Each one states its claims, checks its arguments and leaves the work to core/.
//
// The exports take plain Ints and refuse those that are out of range, since a broken `where` would
// stop a call from C and cost the caller its pool.

part pool/suppliers, pool/stock, pool/requests, pool/dispatch, pool/replies
part pool/saves, pool/older_saves

import json { Json }
import ./core/baskets {
  Basket, Line, basket_for, basket_value, copies_of, counted_copies, counted_lines, exact_cost,
  is_short_or_empty,
}
import ./core/catalog { Catalog, NetPrice, choose, net_price }
import ./core/items {
  Item, Notice, Placement, announces, announces_changes, announces_moves, announces_new_dates,
  is_rerouted, is_true_news, notices_since, put_on_order, redate, reroute, route_waiting,
}
import ./core/orders {
  Order, exact_stock_spent, is_fairly_topped_up, lists_its_copies, meets_minimum, order_for,
  records_its_shipping, stock_spent, was_due,
}
import ./core/pooling { pool_baskets }
import ./core/refusal { Refusal }
import ./core/replies { Answer, Reply, copies_awaited }
import ./core/saves
import ./core/top_up { cheapest_top_up, wanted_lines }
import ./core/units { Cents, Day, Discount, Fee, LeadDays, Price, Quantity, is_day }

type Revision = Int where 1 <= it <= 2

// `wishes` has the copies of each title that the shop wants for its shelves and hasn't yet ordered.
// `answers` has every reply that was accepted.
//
// A store may reorder a JSON object's keys, so the two maps whose order matters also have their
// keys in lists, `supplier_order` and `wish_order`.
//
// The defaults are what an older save is read with. `has_answers` and `revision` are only there to
// tell such a save from a new one, as pool/older_saves.stet explains.
pub type Pool {
  catalog: Catalog,
  items: List<Item>,
  orders: List<Order>,
  wishes: Map<Text, Size>,
  budget: Cents,
  answers: List<Answer> = [],
  has_answers: Bool = false,
  supplier_order: List<Text> = [],
  wish_order: List<Text> = [],
  revision: Revision = 1,
}
  // Top-ups never cost more than the stock budget, leaving out copies that were unavailable.
  claim exact_stock_spent(@orders) <= @budget, "has spent more than its stock budget"
  claim every method except [set_stock_budget] { @budget == old @budget }
  // A waiting copy is in the basket of a supplier that carries it, on that supplier's terms.
  claim every item in @items {
    if item.place is :in_basket(quote) { @catalog.is_current(item.isbn, quote) }
  },
    "has a waiting copy that its supplier doesn't offer on those terms"
  // An ordered copy is on an order that exists, and no two orders share a number.
  claim every item in @items {
    if item.place is :on_order(placement) {
      1 <= placement.order <= @orders.size
        and @orders[placement.order - 1].supplier == placement.supplier
    }
  },
    "has a copy on an order that's missing, or is another supplier's"
  claim every at, order in @orders { order.number == at + 1 }, "has a misnumbered order"
  claim every order in @orders { @catalog.suppliers.has(order.supplier) },
    "has an order for an unknown supplier"
  // An order's total is the cost of its lines.
  claim every order in @orders { order.adds_up() }, "has an order that doesn't add up to its total"
  claim every order in @orders { order.is_well_formed() }, "has an order that couldn't be placed"
  // No copy is lost or reopened, and only a request adds any.
  claim every method {
    @items.size >= old @items.size and every at, was in old @items { @items[at].follows(was) }
  }
  claim every method except [request] { @items.size == old @items.size }
  // Only a supplier's reply takes a copy off its order.
  claim every method except [receive, report_unavailable] {
    every at, was in old @items {
      if was.place is :on_order(placement) { @items[at].is_on_order(placement.order) }
    }
  }
  // No copy joins an order that has already gone.
  claim every method {
    every at, was in old @items {
      if @items[at].place is :on_order(placement) and placement.order <= old @orders.size {
        was.is_on_order(placement.order)
      }
    }
  }
  claim every method except [put_supplier, put_offers, withdraw, report_unavailable] {
    identical(@catalog, old @catalog)
  }
  // Only a report of unavailability starts or changes a wait.
  claim every method except [report_unavailable] {
    every name: Text {
      every isbn: Text {
        @catalog.reported_on(name, isbn) == (old @catalog).reported_on(name, isbn)
      }
    }
  }
  // No report of a copy is forgotten, and no other call counts as one.
  claim every method except [report_unavailable] {
    every at, was in old @items { @items[at].reported_by == was.reported_by }
  }
  // Unless it's canceled, a waiting copy is only closed if nobody carries its title.
  claim every method except [cancel] {
    every at, was in old @items {
      if was.place is :in_basket(_) and @items[at].place is :closed(outcome) {
        outcome is :unobtainable and not @catalog.carries(was.isbn)
      }
    }
  }
  // A call that returns no notices moves no copy, unless it cancels it.
  claim every pub method except [
    put_supplier,
    put_offers,
    withdraw,
    cancel,
    change_date,
    dispatch,
    receive,
    report_unavailable,
  ] {
    every at, was in old @items { @items[at] == was }
  }
  // Only the shop brings a date forward.
  claim every method except [change_date] {
    every at, was in old @items { @items[at].promised >= was.promised }
  }
  // No call orders a copy too late for its date, or gives it a date before its order is expected.
  claim every method {
    every at, was in old @items {
      if @items[at].place is :on_order(placement) {
        @orders[placement.order - 1].expected <= @items[at].promised
          or (was.is_on_order(placement.order) and @items[at].promised == was.promised)
      }
    }
  }
  // Only a cancellation marks a copy as canceled.
  claim every method except [cancel] {
    every at, was in old @items { @items[at].is_canceled() == was.is_canceled() }
  }
  // Only a supplier's reply changes an order, and only news that stock is unavailable gives money
  // back.
  claim every method except [receive, report_unavailable] { (old @orders).is_prefix_of(@orders) }
  claim every method except [report_unavailable] {
    exact_stock_spent(@orders) >= exact_stock_spent(old @orders)
  }
  claim every pub method except [dispatch] { @orders.size == old @orders.size }
  claim every pub method except [want_stock, dispatch, report_unavailable] {
    identical(@wishes, old @wishes)
  }
  // No reply is forgotten, and no other call uses up a reference.
  claim every method { (old @answers).is_prefix_of(@answers) }
  claim every pub method except [receive, report_unavailable] { @answers == old @answers }
  // A save records the true order of the suppliers and the wishes.
  claim every method {
    if (old self).lists_its_keys() { @lists_its_keys() }
  }
  // A refused call changes nothing.
  claim every pub method {
    if fails { identical(self, old self) }
  }

Pool is Json { is_saved = true }

spec fn Pool.lists_its_keys(self) -> Bool {
  @supplier_order == @catalog.suppliers.keys() and @wish_order == @wishes.keys()
}

export fn Pool.new() -> Pool {
  // Nothing can be bought for the shelves until the shop has asked for it, and set a budget.
  claim result.budget == 0 and result.wishes.is_empty()
  claim result.lists_its_keys()

  Pool {
    catalog: Catalog {},
    items: [],
    orders: [],
    wishes: Map(),
    budget: 0,
    has_answers: true,
    revision: 2,
  }
}

fn checked_quantity(quantity: Int) -> Quantity fails Refusal {
  Quantity.of(quantity) else fail :out_of_range("quantity")
}

fn checked_day(day: Int) -> Day fails Refusal { Day.of(day) else fail :out_of_range("day") }
