// Pools a bookshop's special orders into a basket for each supplier.
//
// The exports take plain Ints and refuse those that are out of range, since a broken `where` would
// stop a call from C and cost the caller its pool.

part pool/dispatch, pool/replies

import json { Json }
import ./core/baskets {
  Basket, Line, basket_for, basket_value, copies_of, counted_copies, counted_lines, exact_cost,
  is_short_or_empty,
}
import ./core/catalog { Catalog, NetPrice, choose, net_price }
import ./core/items {
  Item, Notice, Placement, announces, announces_changes, announces_moves, announces_new_dates,
  is_rerouted, is_true_news, notices_since, put_on_order, redate, reroute, starts_of,
}
import ./core/orders {
  Order, exact_stock_spent, is_fairly_topped_up, lists_its_copies, meets_minimum, order_for,
  records_its_shipping, stock_spent, was_due,
}
import ./core/pooling { pool_baskets }
import ./core/refusal { Refusal }
import ./core/replies { Answer, Reply, copies_awaited }
import ./core/saves
import ./core/top_up { cheapest_top_up, wanted_lines }
import ./core/units { Cents, Day, Discount, Fee, LeadDays, Price, Quantity, is_day }

// `minimum` is what an order has to come to, at rounded-down prices, to ship free. Any other
// pays the `fee`.
pub data Supplier { name: Text, minimum: Int, lead_days: Int, fee: Int = 0 }

// A title that a supplier has. `discount` is in hundredths of a percent.
pub data Offer { supplier: Text, isbn: Text, list_price: Int, discount: Int }

// `id` is the shop's own name for the request, such as the number on its slip.
pub data Request { id: Text, customer: Text, isbn: Text, quantity: Int, promised: Int }

pub data StockBudget { limit: Cents, spent: Cents }

type Revision = Int where 1 <= it <= 2

// `wishes` has the copies of each title that the shop wants for its shelves and hasn't yet ordered.
// `answers` has every reply that was accepted. `has_answers` is only false in an older save, until
// `load` has filled them in.
//
// A store may reorder a JSON object's keys, so the two maps whose order matters also have their
// keys in lists, `supplier_order` and `wish_order`. A save whose `revision` is 1 has no such lists,
// and no excused dates, until `load` has filled those in.
pub type Pool {
  catalog: Catalog,
  items: List<Item>,
  orders: List<Order>,
  wishes: Map<Text, Size>,
  budget: Cents,
  answers: List<Answer> = [],
  has_answers: Bool = false,
  supplier_order: List<Text> = [],
  wish_order: List<Text> = [],
  revision: Revision = 1,
}
  // Top-ups never cost more than the stock budget, leaving out copies that were unavailable.
  claim exact_stock_spent(@orders) <= @budget, "has spent more than its stock budget"
  claim every method except [set_stock_budget] { @budget == old @budget }
  // A waiting copy is in the basket of a supplier that carries it, on that supplier's terms.
  claim every item in @items {
    if item.place is :in_basket(quote) { @catalog.is_current(item.isbn, quote) }
  },
    "has a waiting copy that its supplier doesn't offer on those terms"
  // An ordered copy is on an order that exists, and no two orders share a number.
  claim every item in @items {
    if item.place is :on_order(placement) {
      1 <= placement.order <= @orders.size
        and @orders[placement.order - 1].supplier == placement.supplier
    }
  },
    "has a copy on an order that's missing, or is another supplier's"
  claim every at, order in @orders { order.number == at + 1 }, "has a misnumbered order"
  claim every order in @orders { @catalog.suppliers.has(order.supplier) },
    "has an order for an unknown supplier"
  // An order's total is the cost of its lines.
  claim every order in @orders { order.adds_up() }, "has an order that doesn't add up to its total"
  claim every order in @orders { order.is_well_formed() }, "has an order that couldn't be placed"
  // No copy is lost or reopened, and only a request adds any.
  claim every method {
    @items.size >= old @items.size and every at, was in old @items { @items[at].follows(was) }
  }
  claim every method except [request] { @items.size == old @items.size }
  // Only a supplier's reply takes a copy off its order.
  claim every method except [receive, report_unavailable] {
    every at, was in old @items {
      if was.place is :on_order(placement) { @items[at].is_on_order(placement.order) }
    }
  }
  // No copy joins an order that has already gone.
  claim every method {
    every at, was in old @items {
      if @items[at].place is :on_order(placement) and placement.order <= old @orders.size {
        was.is_on_order(placement.order)
      }
    }
  }
  claim every method except [put_supplier, put_offers, withdraw, report_unavailable] {
    identical(@catalog, old @catalog)
  }
  // Only a report of unavailability starts or changes a wait.
  claim every method except [report_unavailable] {
    every name: Text {
      every isbn: Text {
        @catalog.reported_on(name, isbn) == (old @catalog).reported_on(name, isbn)
      }
    }
  }
  // No report of a copy is forgotten, and no other call counts as one.
  claim every method except [report_unavailable] {
    every at, was in old @items { @items[at].reported_by == was.reported_by }
  }
  // Unless it's canceled, a waiting copy is only closed if nobody carries its title.
  claim every method except [cancel] {
    every at, was in old @items {
      if was.place is :in_basket(_) and @items[at].place is :closed(outcome) {
        outcome is :unobtainable and not @catalog.carries(was.isbn)
      }
    }
  }
  // A call that returns no notices moves no copy, unless it cancels it.
  claim every pub method except [
    put_supplier,
    put_offers,
    withdraw,
    cancel,
    change_date,
    dispatch,
    receive,
    report_unavailable,
  ] {
    every at, was in old @items { @items[at] == was }
  }
  // Only the shop brings a date forward.
  claim every method except [change_date] {
    every at, was in old @items { @items[at].promised >= was.promised }
  }
  // No call orders a copy too late for its date, or gives it a date before its order is expected.
  claim every method {
    every at, was in old @items {
      if @items[at].place is :on_order(placement) {
        @orders[placement.order - 1].expected <= @items[at].promised
          or (was.is_on_order(placement.order) and @items[at].promised == was.promised)
      }
    }
  }
  // Only a cancellation marks a copy as canceled.
  claim every method except [cancel] {
    every at, was in old @items { @items[at].is_canceled() == was.is_canceled() }
  }
  // Only a supplier's reply changes an order, and only news that stock is unavailable gives money
  // back.
  claim every method except [receive, report_unavailable] { (old @orders).is_prefix_of(@orders) }
  claim every method except [report_unavailable] {
    exact_stock_spent(@orders) >= exact_stock_spent(old @orders)
  }
  claim every pub method except [dispatch] { @orders.size == old @orders.size }
  claim every pub method except [want_stock, dispatch, report_unavailable] {
    identical(@wishes, old @wishes)
  }
  // No reply is forgotten, and no other call uses up a reference.
  claim every method { (old @answers).is_prefix_of(@answers) }
  claim every pub method except [receive, report_unavailable] { @answers == old @answers }
  // A save records the true order of the suppliers and the wishes.
  claim every method {
    if (old self).lists_its_keys() { @lists_its_keys() }
  }
  // A refused call changes nothing.
  claim every pub method {
    if fails { identical(self, old self) }
  }

Pool is Json { is_saved = true }

spec fn Pool.lists_its_keys(self) -> Bool {
  @supplier_order == @catalog.suppliers.keys() and @wish_order == @wishes.keys()
}

export fn Pool.new() -> Pool {
  // Nothing can be bought for the shelves until the shop has asked for it, and set a budget.
  claim result.budget == 0 and result.wishes.is_empty()
  claim result.lists_its_keys()

  Pool {
    catalog: Catalog {},
    items: [],
    orders: [],
    wishes: Map(),
    budget: 0,
    has_answers: true,
    revision: 2,
  }
}

// Returns the whole pool as JSON, for the caller to keep.
export fn Pool.save(self) -> Text { json.encode(self) }

// Reads what `save` returned. The reader tests it against the claims on a Pool's fields.
export fn Pool.load(saved: [u8]) -> Pool fails Refusal {
  claim if succeeds { result.lists_its_keys() }

  var pool = json.decode_strict<Pool>(saved) catch e { fail Refusal.bad_save("{e}") }
  saves.check_names(pool.catalog, pool.wishes)
  saves.check_requests(pool.items)
  saves.check_ordered_copies(pool.items, pool.orders)
  saves.check_stock(pool.orders, pool.wishes)
  if pool.revision == 1 {
    saves.excuse_dates(edit pool.items, pool.orders)
    pool.supplier_order += pool.catalog.suppliers.keys()
    pool.wish_order += pool.wishes.keys()
    pool.revision = 2
  }

  saves.check_dates(pool.items, pool.orders)
  if not pool.has_answers {
    pool.answers += saves.unrecorded_answers(pool.items, pool.orders)
    pool.has_answers = true
  }

  saves.check_answers(pool.answers, pool.items, pool.orders)
  saves.check_outcomes(pool.answers, pool.items, pool.orders)
  saves.check_reports(pool.answers, pool.items, pool.orders, pool.catalog)
  saves.put_in_order(edit pool.catalog.suppliers, pool.supplier_order, "suppliers")
  saves.put_in_order(edit pool.wishes, pool.wish_order, "wishes")
  pool
}

// Adds a supplier, or changes its terms.
export fn Pool.put_supplier(edit self, supplier: Supplier, today: Int) -> List<Notice>
    fails Refusal {
  claim succeeds
    == (is_day(today)
      and not supplier.name.is_blank()
      and supplier.minimum >= 0
      and 0 <= supplier.lead_days <= 65_535
      and 0 <= supplier.fee <= 4_294_967_295)
  claim if succeeds { is_rerouted(old @items, @items, @catalog, today) }
  claim if succeeds { announces_moves(result, old @items, @items) }
  claim if succeeds { announces_new_dates(result, old @items, @items) }
  claim if succeeds { is_true_news(result, old @items, @items) }

  // The supplier has those terms, and no other terms or offers change.
  claim if succeeds {
    @catalog.suppliers.get(supplier.name) is some(terms)
      and terms.minimum == supplier.minimum
      and terms.lead_days == supplier.lead_days
      and terms.fee == supplier.fee
  }

  claim every name: Text {
    (name == supplier.name or @catalog.suppliers.get(name) == (old @catalog).suppliers.get(name))
      and every isbn: Text {
        @catalog.price(name, isbn) == (old @catalog).price(name, isbn)
      }
  }

  day = checked_day(today)
  if supplier.name.is_blank() { fail :blank("supplier's name") }
  minimum = Cents.of(supplier.minimum) else fail :out_of_range("minimum")
  lead_days = LeadDays.of(supplier.lead_days) else fail :out_of_range("lead time")
  fee = Fee.of(supplier.fee) else fail :out_of_range("shipping fee")

  if not @catalog.suppliers.has(supplier.name) { @supplier_order.push(supplier.name) }
  @catalog.put_supplier(supplier.name, minimum, lead_days, fee)
  reroute(edit @items, @catalog, day)
}

// Adds titles to suppliers' lists, or changes their prices. An offer is skipped until `today` is
// seven days after the `today` of its supplier's report that the title was unavailable.
export fn Pool.put_offers(edit self, offers: [Offer], today: Int) -> List<Notice> fails Refusal {
  claim succeeds
    == (is_day(today) and every offer in offers {
      (old @catalog).suppliers.has(offer.supplier)
        and not offer.isbn.is_blank()
        and 0 <= offer.list_price <= 4_294_967_295
        and 0 <= offer.discount <= 10_000
    })

  claim if succeeds { is_rerouted(old @items, @items, @catalog, today) }
  claim if succeeds { announces_moves(result, old @items, @items) }
  claim if succeeds { announces_new_dates(result, old @items, @items) }
  claim if succeeds { is_true_news(result, old @items, @items) }

  // Each title that isn't skipped is now carried, at an offer's price less its discount. Every
  // other price is as it was, so no title goes back to a supplier that has just reported it
  // unavailable.
  claim @catalog.has_terms_of(old @catalog)
  claim if succeeds {
    every offer in offers {
      (old @catalog).skips(offer.supplier, offer.isbn, today)
        or @catalog.price(offer.supplier, offer.isbn) is not none
    }
  }

  claim every name: Text {
    every isbn: Text {
      if succeeds
          and not (old @catalog).skips(name, isbn, today)
          and any offer in offers { offer.supplier == name and offer.isbn == isbn } {
        any offer in offers {
          offer.supplier == name
            and offer.isbn == isbn
            and offer.comes_to(@catalog.price(name, isbn))
        }
      } else {
        @catalog.price(name, isbn) == (old @catalog).price(name, isbn)
      }
    }
  }

  day = checked_day(today)
  prices = offers.map(offer => @checked_price(offer))

  for at, offer in offers {
    invariant every name: Text {
      every isbn: Text {
        if not (old @catalog).skips(name, isbn, today)
            and any done in offers[..at] { done.supplier == name and done.isbn == isbn } {
          any i, done in offers[..at] {
            done.supplier == name and done.isbn == isbn and @catalog.price(name, isbn) == prices[i]
          }
        } else {
          @catalog.price(name, isbn) == (old @catalog).price(name, isbn)
        }
      }
    }

    @catalog.put_offer(offer.supplier, offer.isbn, prices[at], day)
  }

  reroute(edit @items, @catalog, day)
}

// Says whether a price is the offer's after its discount, rounded down and up to a whole cent.
spec fn Offer.comes_to(self, price: NetPrice?) -> Bool {
  price is some(net)
    and 0 <= @list_price * (10_000 - @discount) - net.counted * 10_000 < 10_000
    and 0 <= net.charged * 10_000 - @list_price * (10_000 - @discount) < 10_000
}

fn Pool.checked_price(self, offer: Offer) -> NetPrice fails Refusal {
  if not @catalog.suppliers.has(offer.supplier) { fail :unknown_supplier(offer.supplier) }
  if offer.isbn.is_blank() { fail :blank("ISBN") }
  list_price = Price.of(offer.list_price) else fail :out_of_range("list price")
  discount = Discount.of(offer.discount) else fail :out_of_range("discount")
  net_price(list_price, discount)
}

// Takes a title off a supplier's list, until it's offered again.
export fn Pool.withdraw(edit self, supplier: Str, isbn: Str, today: Int) -> List<Notice>
    fails Refusal {
  claim succeeds == (is_day(today) and (old @catalog).suppliers.has(supplier))
  claim if succeeds { is_rerouted(old @items, @items, @catalog, today) }
  claim if succeeds { announces_moves(result, old @items, @items) }
  claim if succeeds { announces_new_dates(result, old @items, @items) }
  claim if succeeds { is_true_news(result, old @items, @items) }
  claim if succeeds { @catalog.is_without(old @catalog, supplier, isbn) }

  day = checked_day(today)
  if not @catalog.suppliers.has(supplier) { fail :unknown_supplier(supplier) }

  @catalog.withdraw(supplier, isbn)
  reroute(edit @items, @catalog, day)
}

// Sets how many more copies of a title the shop wants for its shelves, which may be 0.
export fn Pool.want_stock(edit self, isbn: Str, quantity: Int) fails Refusal {
  claim succeeds == (not isbn.is_blank() and 0 <= quantity <= 65_535)
  claim if succeeds {
    every title: Text {
      @wanted_stock(title) == if title == isbn { quantity } else { (old self).wanted_stock(title) }
    }
  }

  if isbn.is_blank() { fail :blank("ISBN") }
  wanted: Size = if quantity == 0 { 0 } else { checked_quantity(quantity) }
  if not @wishes.has(isbn) { @wish_order.push(isbn) }
  @wishes[isbn] = wanted
}

export fn Pool.wanted_stock(self, isbn: Str) -> Int { @wishes.get(isbn) else 0 }

// Sets the most that top-ups may cost in all, counting those that have been ordered already.
export fn Pool.set_stock_budget(edit self, cents: Int) fails Refusal {
  claim succeeds == (cents >= exact_stock_spent(@orders))
  claim if succeeds { @budget == cents }

  budget = Cents.of(cents) else fail :out_of_range("budget")
  spent = stock_spent(@orders)
  if budget < spent { fail :already_spent(spent) }

  @budget = budget
}

export fn Pool.stock_budget(self) -> StockBudget {
  claim result.limit == @budget and result.spent == exact_stock_spent(@orders)

  StockBudget { limit: @budget, spent: stock_spent(@orders) }
}

// Returns the earliest day that a title can be promised for, if it's ordered today.
export fn Pool.earliest(self, isbn: Str, today: Int) -> Int fails Refusal {
  claim succeeds == (is_day(today) and @catalog.carries(isbn))
  claim if succeeds {
    every day: Int {
      (result <= day) == any _, terms in @catalog.suppliers {
        terms.prices.has(isbn) and today + terms.lead_days <= day
      }
    }
  }

  day = checked_day(today)
  quotes = @catalog.quotes(isbn)
  fastest = quotes.min_by(quote => quote.lead_days) else fail :not_carried(isbn)
  day + fastest.lead_days
}

// Puts a customer's copies in the basket of the cheapest supplier that can keep the promise.
export fn Pool.request(edit self, request: Request, today: Int) fails Refusal {
  // A well-formed request is accepted if its id is new and someone can deliver in time.
  claim succeeds
    == (is_day(today)
      and is_day(request.promised)
      and 1 <= request.quantity <= 65_535
      and not request.id.is_blank()
      and every item in old @items { item.request != request.id }
      and any _, terms in @catalog.suppliers {
        terms.prices.has(request.isbn) and today + terms.lead_days <= request.promised
      })

  claim if succeeds { @items.size == old @items.size + request.quantity }
  claim every item in @items[old @items.size..] {
    item.request == request.id
      and item.isbn == request.isbn
      and item.customer == request.customer
      and item.promised == request.promised
      and item.reported_by.is_empty()
      and item.can_wait_until(today, @catalog)
  }

  claim every item in @items[old @items.size..] {
    item.is_well_placed(request.promised, @catalog, today)
  }

  day = checked_day(today)
  promised = checked_day(request.promised)
  quantity = checked_quantity(request.quantity)
  if request.id.is_blank() { fail :blank("request's id") }
  if @has_request(request.id) { fail :duplicate_request(request.id) }
  choice = choose(@catalog.quotes(request.isbn), promised, day) else fail :not_carried(request.isbn)
  if choice.promised > promised { fail :too_soon(request.isbn) }

  @items.grow_by(quantity, Item {
    request: request.id,
    customer: request.customer,
    isbn: request.isbn,
    promised,
    place: :in_basket(choice.quote),
  })
}

// Cancels each copy of a request that's still open.
export fn Pool.cancel(edit self, request: Str) fails Refusal {
  claim succeeds == any item in old @items { item.request == request }

  // No other request's copy is touched, and no date changes.
  claim every at, was in old @items {
    @items[at].promised == was.promised and (was.request == request or @items[at] == was)
  }

  claim every at, was in old @items {
    if was.request == request and was.place is not :closed(_) { @items[at].is_canceled() }
  }

  if not @has_request(request) { fail :unknown_request(request) }

  for edit item in @items {
    if item.request == request { item.cancel() }
  }
}

// Gives a new date, earlier or later, to each copy of a request that's open and isn't canceled. A
// waiting copy's supplier is chosen afresh. An ordered one stays on its order.
export fn Pool.change_date(edit self, request: Str, promised: Int, today: Int) -> List<Notice>
    fails Refusal {
  // A well-formed change is accepted if someone can meet the date for each waiting copy, and it's
  // no earlier than today, or than the order of any other copy that would be given it.
  claim succeeds
    == (is_day(today)
      and is_day(promised)
      and any item in old @items { item.request == request }
      and every item in old @items {
        if item.request == request and item.place is :in_basket(_) {
          any _, terms in @catalog.suppliers {
            terms.prices.has(item.isbn) and today + terms.lead_days <= promised
          }
        } else if item.is_wanted_by(request) and item.place is :on_order(placement) {
          today <= promised and @orders[placement.order - 1].expected <= promised
        }
      })

  // The request's open copies that aren't canceled have exactly that date.
  claim if succeeds {
    every item in @items {
      if item.is_wanted_by(request) { item.promised == promised }
    }
  }

  // No order changes, and nor does any other copy.
  claim @orders == old @orders
  claim every at, was in old @items { was.is_wanted_by(request) or @items[at] == was }

  // A waiting copy is with the cheapest supplier that's in time, and any other stays where it was.
  claim if succeeds {
    every at, was in old @items {
      if was.request == request and was.place is :in_basket(_) {
        @items[at].can_wait_until(today, @catalog)
          and @items[at].is_well_placed(promised, @catalog, today)
      } else if was.is_wanted_by(request) and was.place is :on_order(placement) {
        @items[at].place == :on_order(Placement { ..placement, excused_date: none })
      } else {
        @items[at].place == was.place
      }
    }
  }

  claim if succeeds { announces_changes(result, old @items, @items) }
  claim if succeeds { is_true_news(result, old @items, @items) }

  day = checked_day(today)
  date = checked_day(promised)
  if not @has_request(request) { fail :unknown_request(request) }
  for item in @items {
    if item.request != request { continue }
    is_too_soon = match item.place {
      :in_basket(_) => date < @earliest(item.isbn, day)
      :on_order(placement) =>
        not placement.is_canceled and date < max(day, @orders[placement.order - 1].expected)
      :closed(_) => false
    }

    if is_too_soon { fail :too_soon(item.isbn) }
  }

  redate(edit @items, request, date, @catalog, day)
}

// Returns each copy of a request, with its place and its date.
export fn Pool.copies(self, request: Str) -> List<Item> fails Refusal {
  if not @has_request(request) { fail :unknown_request(request) }
  @items.filter(item => item.request == request)
}

fn Pool.has_request(self, request: Str) -> Bool { @items.any(item => item.request == request) }

fn checked_quantity(quantity: Int) -> Quantity fails Refusal {
  Quantity.of(quantity) else fail :out_of_range("quantity")
}

fn checked_day(day: Int) -> Day fails Refusal { Day.of(day) else fail :out_of_range("day") }
