// The calls that take a supplier's reply about an order.

part of pooler

// Records that copies have arrived. Returns a notice for each one that a customer is waiting for.
export fn Pool.receive(edit self, reply: Reply) -> List<Notice> fails Refusal {
  // A delivery only closes ordered copies, so it can't cause one to be ordered again.
  claim every at, was in old @items {
    @items[at] == was or (was.place is :on_order(_) and @items[at].place is :closed(_))
  }

  // It answers for just as many copies as it names, of that title and on that order.
  claim succeeds
    == (not reply.repeats(old @answers, :arrived)
      and 1 <= reply.quantity <= (old self).awaited(reply))
  claim if succeeds {
    @awaited(reply) == (old self).awaited(reply) - reply.quantity
  }

  claim reply.covers_changes(old @orders, @orders)
  claim every at, was in old @items { @items[at] == was or reply.is_about(was) }

  // Its reference can't be taken again, and a repeat is refused as one before anything else.
  claim if succeeds { reply.is_added(old @answers, @answers, :arrived) }
  claim if fails refusal { reply.may_get(refusal, old @answers, :arrived) }

  // It changes no date, and refunds nothing.
  claim every at, was in old @items { @items[at].promised == was.promised }
  claim every at, was in old @orders { @orders[at].stock_unavailable() == was.stock_unavailable() }

  // A customer who still wants a copy hears that it has come, and nobody else does.
  claim if succeeds { is_true_news(result, old @items, @items) }
  claim if succeeds {
    every at, was in old @items {
      if @items[at] != was and not was.is_canceled() {
        @items[at].place is :closed(:received) and announces(result, @items[at], was)
      }
    }
  }

  reply.check_is_new(@answers, :arrived)
  queue = reply.checked_queue(@items, @orders)

  arrived = queue.first_items(reply.quantity)
  @answers.push(reply.answer(:arrived, arrived, @items))
  edit order = @orders[reply.order - 1]
  var notices = List<Notice>()
  for done, awaited in arrived {
    invariant copies_awaited(@items, order, reply.isbn) == queue.size - done

    match awaited {
      :item(at) => if @items[at].receive() is some(notice) { notices.push(notice) }
      :stock(at) => order.stock[at].received += 1
    }
  }

  notices
}

// Records that a supplier can't send some copies, and takes the title off its list. Customers'
// copies move to another basket, and the shelf's are wanted again and refunded to the budget.
export fn Pool.report_unavailable(edit self, reply: Reply, today: Int) -> List<Notice>
    fails Refusal {
  // No other claim here says that a canceled copy's date isn't put off without a notice.
  claim if succeeds { announces_new_dates(result, old @items, @items) }
  claim if succeeds { is_true_news(result, old @items, @items) }

  // It answers for just as many copies as it names, of that title and on that order.
  claim succeeds
    == (not reply.repeats(old @answers, :unavailable)
      and is_day(today)
      and 1 <= reply.quantity <= (old self).awaited(reply))
  claim if succeeds {
    @awaited(reply) == (old self).awaited(reply) - reply.quantity
  }

  claim reply.covers_changes(old @orders, @orders)
  claim every at, was in old @items {
    @items[at] == was or reply.is_about(was) or was.place is :in_basket(_)
  }

  // Its reference can't be taken again, and a repeat is refused as one before anything else.
  claim if succeeds { reply.is_added(old @answers, @answers, :unavailable) }
  claim if fails refusal { reply.may_get(refusal, old @answers, :unavailable) }

  // Shelf stock that it marks unavailable is wanted again, copy for copy.
  claim every at, was in old @orders { @orders[at].stock_received() == was.stock_received() }
  claim if succeeds {
    every isbn: Text {
      @wanted_stock(isbn) - (old self).wanted_stock(isbn)
        == if isbn == reply.isbn {
          @orders[reply.order - 1].stock_unavailable()
            - (old @orders)[reply.order - 1].stock_unavailable()
        } else {
          0
        }
    }
  }

  // The title is off that supplier's list, so any basket that a copy goes to is another supplier's.
  claim if succeeds {
    @catalog.is_without(old @catalog, @orders[reply.order - 1].supplier, reply.isbn)
  }

  // That title's wait runs from the greatest day of its reports, and no other wait changes.
  claim if succeeds {
    every name: Text {
      every isbn: Text {
        if name == @orders[reply.order - 1].supplier and isbn == reply.isbn {
          @catalog.reported_on(name, isbn) is some(greatest)
            and greatest == max(today, (old @catalog).reported_on(name, isbn) else today)
        } else {
          @catalog.reported_on(name, isbn) == (old @catalog).reported_on(name, isbn)
        }
      }
    }
  }

  // It counts against that supplier for just the copies that it takes off the order.
  claim every at, was in old @items {
    if was.place is :on_order(placement) and @items[at].place is not :on_order(_) {
      @items[at].reported_by == was.reported_by + [placement.supplier]
    } else {
      @items[at].reported_by == was.reported_by
    }
  }

  // Each customer's copy that it takes off the order goes where it belongs, with a notice. So does
  // each one that was waiting.
  claim if succeeds {
    every at, was in old @items {
      if was.place is :in_basket(_) {
        @items[at].is_well_placed(was.promised, @catalog, today)
          and (not @items[at].has_moved_from(was) or announces(result, @items[at], was))
      } else if @items[at] != was and not was.is_canceled() {
        @items[at].is_well_placed(was.promised, @catalog, today)
          and announces(result, @items[at], was)
      }
    }
  }

  reply.check_is_new(@answers, :unavailable)
  day = checked_day(today)
  queue = reply.checked_queue(@items, @orders)

  missing = queue.last_items(reply.quantity)
  @answers.push(reply.answer(:unavailable, missing, @items))
  edit order = @orders[reply.order - 1]
  @catalog.report_unavailable(order.supplier, reply.isbn, day)
  var notices = reroute(edit @items, @catalog, day)
  spec rerouted = @items
  for done, awaited in missing {
    invariant order.number == reply.order
    invariant copies_awaited(@items, order, reply.isbn) == queue.size - done
    invariant every i, was in old @items {
      if was.place is :in_basket(_) {
        @items[i] == rerouted[i]
          and (not @items[i].has_moved_from(was) or announces(notices, @items[i], was))
      } else if @items[i] != was {
        reply.is_about(was)
          and if was.is_canceled() {
            @items[i].place is :closed(:canceled)
          } else {
            @items[i].is_well_placed(was.promised, @catalog, today)
              and announces(notices, @items[i], was)
          }
      }
    }

    invariant every i, was in old @items {
      if was.place is :on_order(placement) and @items[i].place is not :on_order(_) {
        @items[i].reported_by == was.reported_by + [placement.supplier]
      } else {
        @items[i].reported_by == was.reported_by
      }
    }

    invariant announces_new_dates(notices, old @items, @items)
    invariant every i, was in old @items {
      @items[i].follows(was) and (@items[i].place is not :on_order(_) or @items[i] == was)
    }

    match awaited {
      :item(at) => if @items[at].take_back(order.supplier, @catalog, day) is some(notice) {
        notices.push(notice)
      }
      :stock(at) => {
        order.stock[at].unavailable += 1
        @wishes[reply.isbn] += 1
      }
    }
  }

  notices
}

// Counts the copies of a reply's title that its order still awaits.
spec fn Pool.awaited(self, reply: Reply) -> Int {
  if @orders.get(reply.order - 1) is some(order) {
    copies_awaited(@items, order, reply.isbn)
  } else {
    0
  }
}
