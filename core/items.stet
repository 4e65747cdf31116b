// The copies that customers have asked for, and where each one is.

import ./catalog { Catalog, Quote, choose }
import ./units { Day, PromisedDay }

// One requested copy. It has one place, and a basket is just the items that name its supplier, so a
// copy can't be in two places or in none. `reported_by` has the supplier of each order that it was
// taken off as unavailable.
pub data Item {
  request: Text,
  customer: Text,
  isbn: Text,
  promised: PromisedDay,
  place: Place,
  reported_by: List<Text> = [],
}

pub type Place = in_basket(Quote) | on_order(Placement) | closed(Outcome)
pub type Outcome = received | canceled | unobtainable

// An order can't be called back, so a copy that's canceled stays on it until the supplier replies.
// `excused_date` is a date before the order is expected, which the copy had in an older save and
// has kept since. No other such date may be loaded.
pub data Placement {
  order: Size,
  supplier: Text,
  is_canceled: Bool = false,
  excused_date: PromisedDay? = none,
}

// News of one copy: how it stands now, and the day that its customer had been promised.
pub data Notice { item: Item, was_promised: PromisedDay }

// Says whether this is the copy that `was` was, and hasn't been changed since it was closed.
pub spec fn Item.follows(self, was: Item) -> Bool {
  @request == was.request
    and @customer == was.customer
    and @isbn == was.isbn
    and (was.place is not :closed(_) or self == was)
}

pub spec fn Item.is_on_order(self, number: Int) -> Bool {
  @place is :on_order(placement) and placement.order == number
}

pub spec fn Item.waits_for(self, supplier: Str) -> Bool {
  @place is :in_basket(quote) and quote.supplier == supplier
}

// Says whether a copy is in a supplier's basket, and `day` is the last that keeps its promise.
pub spec fn Item.is_due_on(self, day: Int, supplier: Str) -> Bool {
  @place is :in_basket(quote) and quote.supplier == supplier and day + quote.lead_days == @promised
}

pub spec fn Item.is_canceled(self) -> Bool {
  @place is :closed(:canceled) or (@place is :on_order(placement) and placement.is_canceled)
}

// Says whether this is one of a request's copies, and is open and isn't canceled.
pub spec fn Item.is_wanted_by(self, request: Str) -> Bool {
  @request == request and @place is not :closed(_) and not @is_canceled()
}

// Says whether a copy is in the basket of a supplier that has it, and would deliver it as promised
// if it were ordered on `day`.
pub spec fn Item.can_wait_until(self, day: Int, catalog: Catalog) -> Bool {
  @place is :in_basket(quote)
    and catalog.is_current(@isbn, quote)
    and day + quote.lead_days <= @promised
}

// Says whether a supplier can deliver a copy in time, if it's ordered today, and whether the copy's
// date is `asked`, or has been put off only as far as it had to be.
pub spec fn Item.is_in_time_from(
  self,
  supplier: Str,
  asked: Int,
  catalog: Catalog,
  today: Int,
) -> Bool {
  catalog.suppliers.get(supplier) is some(chosen)
    and chosen.prices.has(@isbn)
    and today + chosen.lead_days <= @promised
    and @promised >= asked
    and every _, terms in catalog.suppliers {
      if terms.prices.has(@isbn) { @promised == asked or @promised <= today + terms.lead_days }
    }
}

// Says whether a supplier has never reported a copy unavailable, or else everyone has who would
// deliver it in time, if it were ordered on `day`.
pub spec fn Item.may_go_to(self, supplier: Text, catalog: Catalog, day: Int) -> Bool {
  not @reported_by.has(supplier) or every name, terms in catalog.suppliers {
    if terms.prices.has(@isbn) { @reported_by.has(name) or @promised < day + terms.lead_days }
  }
}

// Says whether a supplier is the cheapest that a copy may go to, of those that would deliver it in
// time if it were ordered on `day`.
pub spec fn Item.is_cheapest_from(self, supplier: Text, catalog: Catalog, day: Int) -> Bool {
  @may_go_to(supplier, catalog, day)
    and catalog.price(supplier, @isbn) is some(paid)
    and every name, terms in catalog.suppliers {
      if terms.prices.get(@isbn) is some(price) {
        paid.charged <= price.charged
          or @promised < day + terms.lead_days
          or (@reported_by.has(name) and not @reported_by.has(supplier))
      }
    }
}

// Says whether a copy that was promised for `asked` is in the best basket for it today, or has been
// closed because nobody carries its title.
pub spec fn Item.is_well_placed(self, asked: Int, catalog: Catalog, today: Int) -> Bool {
  match @place {
    :in_basket(quote) => catalog.is_current(@isbn, quote)
      and @is_in_time_from(quote.supplier, asked, catalog, today)
      and @is_cheapest_from(quote.supplier, catalog, today)
    :closed(:unobtainable) => not catalog.carries(@isbn) and @promised == asked
    else => false
  }
}

// Says whether each waiting copy has been put where it belongs, and the others left alone.
pub spec fn is_rerouted(before: [Item], after: [Item], catalog: Catalog, today: Int) -> Bool {
  before.size == after.size and every at, was in before {
    if was.place is :in_basket(_) {
      after[at].is_well_placed(was.promised, catalog, today)
    } else {
      after[at] == was
    }
  }
}

spec fn Item.comes_from(self, supplier: Str) -> Bool {
  @waits_for(supplier) or (@place is :on_order(placement) and placement.supplier == supplier)
}

// Says whether a waiting copy has been closed, or has another supplier or another date.
pub spec fn Item.has_moved_from(self, was: Item) -> Bool {
  was.place is :in_basket(quote) and (@promised != was.promised or not @comes_from(quote.supplier))
}

// Says whether each notice is of a copy that has changed and wasn't canceled, and gives it as it
// now stands, with the date that it had.
pub spec fn is_true_news(notices: [Notice], before: [Item], after: [Item]) -> Bool {
  before.size == after.size and every notice in notices {
    any at, was in before {
      notice.item == after[at]
        and notice.was_promised == was.promised
        and after[at] != was
        and not was.is_canceled()
    }
  }
}

// Says whether there's a notice with this copy as it stands, and the date that it had.
pub spec fn announces(notices: [Notice], item: Item, was: Item) -> Bool {
  any notice in notices { notice.item == item and notice.was_promised == was.promised }
}

// Counts the copies that have moved, among the first `count`.
pub spec fn moves_among(count: Int, before: [Item], after: [Item]) -> Int {
  range_list(0, count).count(
    at => after.get(at) is some(item) and before.get(at) is some(was) and item.has_moved_from(was)
  )
}

// Says whether each waiting copy that has moved has a true notice, and there are no more than that.
pub spec fn announces_moves(notices: [Notice], before: [Item], after: [Item]) -> Bool {
  is_true_news(notices, before, after)
    and notices.size == moves_among(before.size, before, after)
    and every at, was in before {
      if after[at].has_moved_from(was) { announces(notices, after[at], was) }
    }
}

// Says whether each copy whose date has changed has a notice, with the old date and the new.
pub spec fn announces_new_dates(notices: [Notice], before: [Item], after: [Item]) -> Bool {
  before.size == after.size and every at, was in before {
    after[at].promised == was.promised or any notice in notices {
      notice.item.request == was.request
        and notice.was_promised == was.promised
        and notice.item.promised == after[at].promised
    }
  }
}

// A new date is a move, so a call that only changes waiting copies needn't claim both.
pub proof fn moves_cover_new_dates(notices: [Notice], before: [Item], after: [Item]) {
  require announces_moves(notices, before, after)
  require every at, was in before {
    after[at].follows(was) and (was.place is :in_basket(_) or after[at] == was)
  }

  claim announces_new_dates(notices, before, after)
}

// Says whether each copy that has changed at all has a notice, and there are no more than that.
pub spec fn announces_changes(notices: [Notice], before: [Item], after: [Item]) -> Bool {
  before.size == after.size
    and notices.size == range_list(0, before.size).count(at => after.get(at) != before.get(at))
    and every at, was in before { after[at] == was or announces(notices, after[at], was) }
}

// Puts a copy in the best basket for it today, or closes it if nobody carries its title.
fn Item.route(edit self, catalog: Catalog, today: Day) {
  claim @is_well_placed(old @promised, catalog, today)
  claim @place is :closed(:unobtainable) or @can_wait_until(today, catalog)
  claim if (old self).can_wait_until(today, catalog) {
    @promised == old @promised and @place is :in_basket(_)
  }

  match choose(catalog.quotes(@isbn), @promised, today, @reported_by) {
    some(route) => {
      @promised = route.promised
      @place = :in_basket(route.quote)
    }
    none => @place = :closed(:unobtainable)
  }
}

pub fn Item.is_in_basket(self, supplier: Str) -> Bool {
  @place is :in_basket(quote) and quote.supplier == supplier
}

// Says whether a copy is in a basket, and would still be in time if that were ordered on
// `next_day`.
pub fn Item.can_wait(self, next_day: Day) -> Bool {
  @place is :in_basket(quote) and next_day + quote.lead_days <= @promised
}

pub fn Item.supplier(self) -> Str? {
  match @place {
    :in_basket(quote) => quote.supplier
    :on_order(placement) => placement.supplier
    :closed(_) => none
  }
}

pub fn Item.is_canceled_on_order(self) -> Bool {
  @place is :on_order(placement) and placement.is_canceled
}

// Closes an ordered copy that has arrived. Returns the news, if its customer still wants it.
pub fn Item.receive(edit self) -> Notice? {
  require @place is :on_order(_)

  if @is_canceled_on_order() {
    @place = :closed(:canceled)
    return none
  }

  @place = :closed(:received)
  Notice { item: self, was_promised: @promised }
}

// Takes a copy off its order, which `supplier` can't fill, and finds it a basket if it's still
// wanted.
pub fn Item.take_back(edit self, supplier: Str, catalog: Catalog, today: Day) -> Notice? {
  require @place is :on_order(_)

  @reported_by.push(supplier)
  if @is_canceled_on_order() {
    @place = :closed(:canceled)
    return none
  }

  was_promised = @promised
  @route(catalog, today)
  Notice { item: self, was_promised }
}

pub fn Item.cancel(edit self) {
  match edit @place {
    :in_basket(_) => @place = :closed(:canceled)
    :on_order(placement) => placement.is_canceled = true
    :closed(_) => {}
  }
}

// Where a waiting copy was when a call began. `at` is its position among the items.
pub type Start { at: Size, supplier: Text, promised: PromisedDay }

spec fn Start.is_left(self, items: [Item]) -> Bool {
  items.get(@at) is some(item) and (item.promised != @promised or not item.comes_from(@supplier))
}

// Routes each waiting copy afresh. Returns where each began, to be passed to `notices_since`.
pub fn route_waiting(edit items: [Item], catalog: Catalog, today: Day) -> List<Start> {
  claim is_rerouted(old items, items, catalog, today)
  claim every at, was in old items { items[at].reported_by == was.reported_by }
  claim every at, was in old items {
    items[at].follows(was)
      and if was.place is :in_basket(_) {
        items[at].place is not :on_order(_)
      } else {
        items[at] == was
      }
  }

  claim every item in items {
    if item.place is :in_basket(_) { item.can_wait_until(today, catalog) }
  }

  claim every at, was in old items {
    if was.can_wait_until(today, catalog) {
      items[at].promised == was.promised and items[at].place is :in_basket(_)
    }
  }

  claim every start in result {
    (old items).get(start.at) is some(was)
      and was.waits_for(start.supplier)
      and was.promised == start.promised
  }

  claim every at, was in old items {
    if was.place is :in_basket(_) {
      any start in result { start.at == at }
    }
  }

  // No copy is listed twice, so whatever becomes of them, each move is counted once.
  claim every after: [Item] {
    result.count(start => start.is_left(after)) == moves_among(items.size, old items, after)
  }

  var starts = List<Start>()
  for at, edit item in items {
    :in_basket(quote) = item.place else continue
    starts.push(Start { at, supplier: quote.supplier, promised: item.promised })
    item.route(catalog, today)
  }

  starts
}

// Returns a notice for each copy that has ended up with another supplier or date, however it got
// there. A notice gives its copy as it stands, so call this after the last change to the items.
pub fn notices_since(starts: [Start], items: [Item]) -> List<Notice> {
  claim result.size == starts.count(start => start.is_left(items))
  claim every start in starts {
    if start.is_left(items) {
      any notice in result {
        notice.item == items[start.at] and notice.was_promised == start.promised
      }
    }
  }

  claim every notice in result {
    any start in starts {
      start.is_left(items)
        and notice.item == items[start.at]
        and notice.was_promised == start.promised
    }
  }

  var notices = List<Notice>()
  for start in starts {
    item = items[start.at]
    if item.promised != start.promised or item.supplier() != start.supplier {
      notices.push(Notice { item, was_promised: start.promised })
    }
  }

  notices
}

// Routes each waiting copy afresh and gives the notices, for a call that moves them no further.
pub fn reroute(edit items: [Item], catalog: Catalog, today: Day) -> List<Notice> {
  claim announces_moves(result, old items, items)
  claim is_rerouted(old items, items, catalog, today)

  starts = route_waiting(edit items, catalog, today)
  notices_since(starts, items)
}

// Gives a date to each of a request's copies that's still wanted, and routes those that are waiting
// afresh. Returns a notice for each one whose date or supplier has changed.
pub fn redate(
  edit items: [Item],
  request: Str,
  promised: Day,
  catalog: Catalog,
  today: Day,
) -> List<Notice> {
  claim announces_changes(result, old items, items)

  var notices = List<Notice>()
  for edit item in items {
    if item.request != request or item.place is :closed(_) or item.is_canceled_on_order() {
      continue
    }

    var dated = Item { ..item, promised }
    if edit dated.place is :on_order(placement) { placement.excused_date = none }
    if dated.place is :in_basket(_) { dated.route(catalog, today) }
    if dated != item {
      notices.push(Notice { item: dated, was_promised: item.promised })
    }

    item = dated
  }

  notices
}

// Moves everything in a supplier's basket to an order.
pub fn put_on_order(edit items: [Item], supplier: Str, order: Size) {
  claim every at, was in old items {
    items[at]
      == if was.is_in_basket(supplier) {
        Item { ..was, place: :on_order(Placement { order, supplier }) }
      } else {
        was
      }
  }

  for edit item in items {
    if item.is_in_basket(supplier) { item.place = :on_order(Placement { order, supplier }) }
  }
}
