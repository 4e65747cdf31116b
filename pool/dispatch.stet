// The calls that show the baskets, turn them into orders, and show those.

part of pooler

// The orders to send today, and news of each copy that ended up with another supplier or date.
pub data Dispatch { orders: List<Order>, notices: List<Notice> }

// Returns the baskets that have something in them.
export fn Pool.baskets(self) -> List<Basket> {
  // Each waiting copy's basket is listed, and a basket lists just the copies that wait for it.
  claim every item in @items {
    if item.place is :in_basket(quote) {
      any basket in result { basket.supplier == quote.supplier }
    }
  }

  claim every basket in result {
    basket.subtotal == basket_value(@items, basket.supplier) and every isbn: Text {
      copies_of(basket.lines, isbn)
        == @items.count(item => item.isbn == isbn and item.waits_for(basket.supplier))
    }
  }

  // It has its supplier's minimum, and the last day that keeps all of its promises.
  claim every basket in result {
    @catalog.suppliers.get(basket.supplier)?.minimum == basket.minimum
      and any item in @items { item.is_due_on(basket.send_by, basket.supplier) }
      and every item in @items {
        if item.waits_for(basket.supplier) { item.can_wait_until(basket.send_by, @catalog) }
      }
  }

  // It says how far it is from shipping free, and what it would pay as it is.
  claim every basket in result {
    @catalog.suppliers.get(basket.supplier) is some(terms)
      and basket.shortfall == max(terms.minimum - counted_lines(basket.lines, terms), 0)
      and basket.shipping == (if basket.shortfall > 0 { terms.fee } else { 0 })
  }

  @catalog.suppliers.filter_map((supplier, terms) => basket_for(@items, supplier, terms))
}

// Pools short baskets to avoid their fees. Then turns each basket that ships free, or that can't
// wait for `next_day`, into an order to send today. `next_day` is the next day on which the shop
// will dispatch.
export fn Pool.dispatch(edit self, today: Int, next_day: Int) -> Dispatch fails Refusal {
  claim succeeds == (is_day(today) and is_day(next_day) and today < next_day)
  claim if succeeds { announces_moves(result.notices, old @items, @items) }

  // Whatever is left in a basket can be ordered on `next_day`, and still arrive as promised.
  claim if succeeds {
    every item in @items {
      if item.place is :in_basket(_) { item.can_wait_until(next_day, @catalog) }
    }
  }

  // No basket that ships free is held, and no other goes while its promises can wait.
  claim if succeeds {
    every supplier, terms in @catalog.suppliers { is_short_or_empty(@items, supplier, terms) }
  }

  claim if succeeds {
    every order in result.orders { was_due(order, @items, @catalog, today, next_day) }
  }

  // An order that's said to ship free does, even if its supplier rounds every price down.
  claim if succeeds {
    every order in result.orders {
      order.reason is :promise_due or meets_minimum(order, @catalog)
    }
  }

  claim if succeeds {
    every order in result.orders { records_its_shipping(order, @catalog) }
  }

  // Shelf stock is only bought to make a short basket ship free. It's wanted stock, which comes off
  // the wishes, and the budget is charged for all of it at the supplier's prices.
  claim if succeeds {
    every order in result.orders { is_fairly_topped_up(order, @catalog) }
  }

  claim if succeeds {
    every isbn: Text {
      result.orders.sum(order => order.stock_of(isbn))
        == (old self).wanted_stock(isbn) - @wanted_stock(isbn)
    }
  }

  claim if succeeds {
    result.orders.sum(order => order.total - exact_cost(order.requested))
      == exact_stock_spent(@orders) - exact_stock_spent(old @orders)
  }

  // Each copy that was waiting is left with, or is ordered from, a supplier that's in time. That's
  // the cheapest that it may go to, unless there are fees to avoid. It may only go to one that has
  // reported it unavailable if no other is in time.
  claim if succeeds {
    every at, was in old @items {
      if was.place is :in_basket(_) {
        if @items[at].supplier() is some(supplier) {
          @items[at].is_in_time_from(supplier, was.promised, @catalog, today)
            and (@catalog.has_fees() or @items[at].is_cheapest_from(supplier, @catalog, today))
        } else {
          @items[at].is_well_placed(was.promised, @catalog, today)
        }
      } else {
        @items[at] == was
      }
    }
  }

  // Even pooling sends no copy back to a supplier that reported it unavailable, while one that
  // hasn't can keep its date.
  claim if succeeds {
    every at, was in old @items {
      if was.place is :in_basket(_) and @items[at].supplier() is some(supplier) {
        @items[at].may_go_to(supplier, @catalog, today)
      }
    }
  }

  // Each order asks for just the customers' copies that are now on it.
  claim if succeeds {
    result.orders == @orders[old @orders.size..]
      and every order in result.orders { lists_its_copies(order, @items) }
  }

  // A copy that's still in time is neither closed nor given a later date.
  claim every at, was in old @items {
    if was.can_wait_until(today, @catalog) {
      @items[at].promised == was.promised and @items[at].place is not :closed(_)
    }
  }

  day = checked_day(today)
  next = checked_day(next_day)
  if next <= day { fail :out_of_range("next day") }

  // If the shop has missed a day, a faster supplier may still keep the promise.
  starts = route_waiting(edit @items, @catalog, day)
  pool_baskets(edit @items, @catalog, day, next)
  earlier = @orders.size
  suppliers = @catalog.suppliers.keys()
  for done, supplier in suppliers {
    invariant every item in @items {
      if item.place is :in_basket(quote) {
        item.can_wait_until(
          if suppliers[..done].has(quote.supplier) { next } else { day },
          @catalog,
        )
      }
    }

    @order_if_due(supplier, day, next)
  }

  // A copy may have moved several times, so the notices are left until the end.
  Dispatch { orders: @orders[earlier..], notices: notices_since(starts, @items) }
}

// One supplier's turn in a dispatch, whose claims are built up from these.
fn Pool.order_if_due(edit self, supplier: Str, today: Day, next_day: Day) {
  proved require every item in @items {
    if item.waits_for(supplier) { item.can_wait_until(today, @catalog) }
  }

  claim @orders.size >= old @orders.size
  claim every at, order in @orders {
    if at >= old @orders.size or lists_its_copies((old @orders)[at], old @items) {
      lists_its_copies(order, @items)
    }
  }

  claim every at, was in old @items {
    @items[at] == was or (@items[at].promised == was.promised and @items[at].place is :on_order(_))
  }

  claim every item in @items {
    if item.place is :in_basket(quote) and quote.supplier == supplier {
      next_day + quote.lead_days <= item.promised
    }
  }

  claim every at, was in old @items {
    @items[at] == was
      or (was.waits_for(supplier)
        and @items[at].place is :on_order(placement)
        and placement.supplier == supplier)
  }

  claim every name, terms in @catalog.suppliers {
    name == supplier
      or counted_copies(@items, name, terms) == counted_copies(old @items, name, terms)
  }

  claim @catalog.suppliers.get(supplier) is some(terms)
    and is_short_or_empty(@items, supplier, terms)
  claim every at, order in @orders {
    if at >= old @orders.size or was_due(order, old @items, @catalog, today, next_day) {
      was_due(order, @items, @catalog, today, next_day)
    }
  }

  claim every order in @orders[old @orders.size..] { is_fairly_topped_up(order, @catalog) }
  claim every order in @orders[old @orders.size..] { records_its_shipping(order, @catalog) }
  claim every isbn: Text {
    @orders[old @orders.size..].sum(order => order.stock_of(isbn))
      == (old self).wanted_stock(isbn) - @wanted_stock(isbn)
  }

  claim @orders[old @orders.size..].sum(order => order.total - exact_cost(order.requested))
    == exact_stock_spent(@orders) - exact_stock_spent(old @orders)

  terms = @catalog.suppliers[supplier]
  basket = basket_for(@items, supplier, terms) else return
  if not basket.tally().is_due(next_day) { return }

  top_up = @top_up_for(basket)
  for done, line in top_up {
    invariant every isbn: Text {
      (@wishes.get(isbn) else 0) == (old self).wanted_stock(isbn) - copies_of(top_up[..done], isbn)
    }

    @wishes[line.isbn] -= line.quantity
  }

  number = @orders.size + 1
  @orders.push(order_for(basket, top_up, terms, number, today))
  put_on_order(edit @items, supplier, number)

  // The new order has just the copies that were in the basket.
  prove every isbn: Text {
    @items.count(item => item.isbn == isbn and item.is_on_order(number))
      == (old @items).count(item => item.isbn == isbn and item.is_in_basket(supplier))
  }
}

// Returns the wanted stock that makes a basket ship free, if it's short and the budget allows.
fn Pool.top_up_for(self, basket: Basket) -> List<Line> {
  claim exact_stock_spent(@orders) + result.sum(line => line.price * line.quantity) <= @budget
  claim result.is_empty()
    or 0 < basket.shortfall <= counted_lines(result, @catalog.suppliers[basket.supplier])
  claim every line in result {
    @catalog.price(basket.supplier, line.isbn)?.charged == line.price
  }

  claim every isbn: Text { copies_of(result, isbn) <= @wanted_stock(isbn) }

  if basket.tally().ships_free() { return [] }

  terms = @catalog.suppliers[basket.supplier]
  candidates = wanted_lines(@wishes, terms.prices)
  cheapest_top_up(candidates, terms, basket.shortfall, @budget - stock_spent(@orders))
}

// Returns the orders whose numbers are above `number`, so 0 gives them all.
export fn Pool.orders_after(self, number: Int) -> List<Order> {
  // After a crash, the shop relies on this to send each order once.
  claim every order in result { order.number > number and @orders.has(order) }
  claim every order in @orders {
    if order.number > number { result.has(order) }
  }

  claim result.size == @orders.count(order => order.number > number)
  claim every at, order in result { order.number == max(number, 0) + at + 1 }

  @orders.filter(order => order.number > number)
}
