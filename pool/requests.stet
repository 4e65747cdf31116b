// The calls that take a customer's request, cancel it or change its date.

part of pooler

// `id` is the shop's own name for the request, such as the number on its slip.
pub data Request { id: Text, customer: Text, isbn: Text, quantity: Int, promised: Int }

// Returns the earliest day that a title can be promised for, if it's ordered today.
export fn Pool.earliest(self, isbn: Str, today: Int) -> Int fails Refusal {
  claim succeeds == (is_day(today) and @catalog.carries(isbn))
  claim if succeeds {
    every day: Int {
      (result <= day) == any _, terms in @catalog.suppliers {
        terms.prices.has(isbn) and today + terms.lead_days <= day
      }
    }
  }

  day = checked_day(today)
  quotes = @catalog.quotes(isbn)
  fastest = quotes.min_by(quote => quote.lead_days) else fail :not_carried(isbn)
  day + fastest.lead_days
}

// Puts a customer's copies in the basket of the cheapest supplier that can keep the promise.
export fn Pool.request(edit self, request: Request, today: Int) fails Refusal {
  // A well-formed request is accepted if its id is new and someone can deliver in time.
  claim succeeds
    == (is_day(today)
      and is_day(request.promised)
      and 1 <= request.quantity <= 65_535
      and not request.id.is_blank()
      and every item in old @items { item.request != request.id }
      and any _, terms in @catalog.suppliers {
        terms.prices.has(request.isbn) and today + terms.lead_days <= request.promised
      })

  claim if succeeds { @items.size == old @items.size + request.quantity }
  claim every item in @items[old @items.size..] {
    item.request == request.id
      and item.isbn == request.isbn
      and item.customer == request.customer
      and item.promised == request.promised
      and item.reported_by.is_empty()
      and item.can_wait_until(today, @catalog)
  }

  claim every item in @items[old @items.size..] {
    item.is_well_placed(request.promised, @catalog, today)
  }

  day = checked_day(today)
  promised = checked_day(request.promised)
  quantity = checked_quantity(request.quantity)
  if request.id.is_blank() { fail :blank("request's id") }
  if @has_request(request.id) { fail :duplicate_request(request.id) }
  route = choose(@catalog.quotes(request.isbn), promised, day) else fail :not_carried(request.isbn)
  if route.promised > promised { fail :too_soon(request.isbn) }

  @items.grow_by(quantity, Item {
    request: request.id,
    customer: request.customer,
    isbn: request.isbn,
    promised,
    place: :in_basket(route.quote),
  })
}

// Cancels each copy of a request that's still open.
export fn Pool.cancel(edit self, request: Str) fails Refusal {
  claim succeeds == any item in old @items { item.request == request }

  // No other request's copy is touched, and no date changes.
  claim every at, was in old @items {
    @items[at].promised == was.promised and (was.request == request or @items[at] == was)
  }

  claim every at, was in old @items {
    if was.request == request and was.place is not :closed(_) { @items[at].is_canceled() }
  }

  if not @has_request(request) { fail :unknown_request(request) }

  for edit item in @items {
    if item.request == request { item.cancel() }
  }
}

// Gives a new date, earlier or later, to each copy of a request that's open and isn't canceled. A
// waiting copy's supplier is chosen afresh. An ordered one stays on its order.
export fn Pool.change_date(edit self, request: Str, promised: Int, today: Int) -> List<Notice>
    fails Refusal {
  // A well-formed change is accepted if someone can meet the date for each waiting copy, and it's
  // no earlier than today, or than the order of any other copy that would be given it.
  claim succeeds
    == (is_day(today)
      and is_day(promised)
      and any item in old @items { item.request == request }
      and every item in old @items {
        if item.request == request and item.place is :in_basket(_) {
          any _, terms in @catalog.suppliers {
            terms.prices.has(item.isbn) and today + terms.lead_days <= promised
          }
        } else if item.is_wanted_by(request) and item.place is :on_order(placement) {
          today <= promised and @orders[placement.order - 1].expected <= promised
        }
      })

  // The request's open copies that aren't canceled have exactly that date.
  claim if succeeds {
    every item in @items {
      if item.is_wanted_by(request) { item.promised == promised }
    }
  }

  // No order changes, and nor does any other copy.
  claim @orders == old @orders
  claim every at, was in old @items { was.is_wanted_by(request) or @items[at] == was }

  // A waiting copy is with the cheapest supplier that's in time, with those that have reported it
  // unavailable coming last. Any other copy stays where it was.
  claim if succeeds {
    every at, was in old @items {
      if was.request == request and was.place is :in_basket(_) {
        @items[at].can_wait_until(today, @catalog)
          and @items[at].is_well_placed(promised, @catalog, today)
      } else if was.is_wanted_by(request) and was.place is :on_order(placement) {
        @items[at].place == :on_order(Placement { ..placement, excused_date: none })
      } else {
        @items[at].place == was.place
      }
    }
  }

  claim if succeeds { announces_changes(result, old @items, @items) }
  claim if succeeds { is_true_news(result, old @items, @items) }

  day = checked_day(today)
  date = checked_day(promised)
  if not @has_request(request) { fail :unknown_request(request) }
  for item in @items {
    if item.request != request { continue }
    is_too_soon = match item.place {
      :in_basket(_) => date < @earliest(item.isbn, day)
      :on_order(placement) =>
        not placement.is_canceled and date < max(day, @orders[placement.order - 1].expected)
      :closed(_) => false
    }

    if is_too_soon { fail :too_soon(item.isbn) }
  }

  redate(edit @items, request, date, @catalog, day)
}

// Returns each copy of a request, with its place and its date.
export fn Pool.copies(self, request: Str) -> List<Item> fails Refusal {
  if not @has_request(request) { fail :unknown_request(request) }
  @items.filter(item => item.request == request)
}

fn Pool.has_request(self, request: Str) -> Bool { @items.any(item => item.request == request) }
