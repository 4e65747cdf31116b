// A supplier's reply: what's kept of it, how a repeat is told from a new one, and whose copies it's
// about, since it only gives a title and a number.

import ./items { Item }
import ./orders { Order }
import ./refusal { Refusal }

// Some copies of one title on an order, which have arrived or can't be supplied. `reference` tells
// a repeat from a new reply, and may be a delivery note's number. An empty one is never a repeat.
pub data Reply { order: Int, isbn: Text, quantity: Int, reference: Text = "" }

// An `unrecorded` answer stands for the replies that came before a save had any record of them.
pub type Kind = arrived | unavailable | unrecorded

// A reply that was accepted. `canceled` is how many of its copies their customers had canceled.
pub data Answer {
  order: Size,
  isbn: Text,
  kind: Kind,
  reference: Text,
  quantity: Size,
  canceled: Size,
} where quantity > 0 and canceled <= quantity

// Says whether an answer has this reply's order, title and reference, and is of that kind.
spec fn Reply.matches(self, answer: Answer, kind: Kind) -> Bool {
  answer.order == @order
    and answer.isbn == @isbn
    and answer.kind == kind
    and answer.reference == @reference
}

pub spec fn Reply.repeats(self, answers: [Answer], kind: Kind) -> Bool {
  @reference != "" and any answer in answers { @matches(answer, kind) }
}

spec fn Reply.was_taken_for(self, quantity: Int, answers: [Answer], kind: Kind) -> Bool {
  any answer in answers { @matches(answer, kind) and answer.quantity == quantity }
}

// Says whether a refusal is for a repeat just if the reply is one, and is true of what was taken.
pub spec fn Reply.may_get(self, refusal: Refusal, answers: [Answer], kind: Kind) -> Bool {
  match refusal {
    :duplicate_reply(_) => @repeats(answers, kind) and @was_taken_for(@quantity, answers, kind)
    :conflicting_reply(_, taken) =>
      @repeats(answers, kind) and taken != @quantity and @was_taken_for(taken, answers, kind)
    else => not @repeats(answers, kind)
  }
}

// Says whether these are the answers from `before`, and then this reply's.
pub spec fn Reply.is_added(self, before: [Answer], after: [Answer], kind: Kind) -> Bool {
  after.size == before.size + 1
    and @matches(after[before.size], kind)
    and after[before.size].quantity == @quantity
}

// Refuses a reply whose reference has been taken for its order, title and kind.
pub fn Reply.check_is_new(self, answers: [Answer], kind: Kind) fails Refusal {
  if @reference.is_empty() { return }
  for answer in answers {
    if answer.order == @order
        and answer.kind == kind
        and answer.isbn == @isbn
        and answer.reference == @reference {
      if answer.quantity == @quantity { fail :duplicate_reply(@reference) }
      fail :conflicting_reply(@reference, answer.quantity)
    }
  }
}

// Returns what's kept of a reply that has been taken for these copies.
pub fn Reply.answer(self, kind: Kind, copies: [Awaited], items: [Item]) -> Answer {
  canceled = copies.count(awaited => awaited is :item(at) and items[at].is_canceled_on_order())
  Answer {
    order: @order,
    isbn: @isbn,
    kind,
    reference: @reference,
    quantity: copies.size,
    canceled,
  }
}

// Says whether these are the orders from `before`, with no change but to the reply's title and
// order.
pub spec fn Reply.covers_changes(self, before: [Order], after: [Order]) -> Bool {
  before.size == after.size and every at, was in before {
    if at + 1 == @order { after[at].follows(was, @isbn) } else { after[at] == was }
  }
}

pub spec fn Reply.is_about(self, item: Item) -> Bool {
  item.isbn == @isbn and item.is_on_order(@order)
}

// A copy that's still to come, by its position among the items or in its order's stock.
pub type Awaited = item(Size) | stock(Size)

// Counts the copies of a title that an order still awaits, for customers and for the shelf.
pub spec fn copies_awaited(items: [Item], order: Order, isbn: Str) -> Int {
  items.count(item => item.isbn == isbn and item.is_on_order(order.number))
    + order.stock.sum(stock => {
      if stock.line.isbn == isbn {
        stock.line.quantity - stock.received - stock.unavailable
      } else {
        0
      }
    })
}

// Returns the queue for a reply's order and title, or refuses a reply that doesn't fit it.
pub fn Reply.checked_queue(self, items: [Item], orders: [Order]) -> List<Awaited> fails Refusal {
  if not 1 <= @order <= orders.size { fail :unknown_order(@order) }
  if @quantity < 1 { fail :out_of_range("quantity") }
  queue = queue_for(items, orders[@order - 1], @isbn)
  if queue.size < @quantity { fail :not_awaited(@isbn) }
  queue
}

// Lists the copies of a title that an order still awaits, with the most needed first: customers' by
// their dates, then the shelf's, and then those that were canceled. Deliveries go to the front of
// this queue, and shortages fall on the back.
fn queue_for(items: [Item], order: Order, isbn: Str) -> List<Awaited> {
  claim result.size == copies_awaited(items, order, isbn)
  claim every awaited in result {
    match awaited {
      :item(at) =>
        at < items.size and items[at].isbn == isbn and items[at].is_on_order(order.number)
      :stock(at) => at < order.stock.size and order.stock[at].line.isbn == isbn
    }
  }

  var wanted = List<Size>(), canceled = List<Size>()
  for at, item in items {
    if item.place is :on_order(placement)
        and placement.order == order.number
        and item.isbn == isbn {
      if placement.is_canceled { canceled.push(at) } else { wanted.push(at) }
    }
  }

  wanted.sort_by(at => items[at].promised)
  var queue = wanted.map(at => Awaited.item(at))
  for at, stock in order.stock {
    if stock.line.isbn == isbn { queue.grow_by(stock.awaited(), :stock(at)) }
  }

  queue + canceled.map(at => Awaited.item(at))
}
