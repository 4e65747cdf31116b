// What's kept of a supplier's reply, and whose copies it's about, since it only gives a title and a
// number.

import ./items { Item }
import ./orders { Order }

// An `unrecorded` answer stands for the replies that came before a save had any record of them.
pub type Kind = arrived | unavailable | unrecorded

// A reply that was accepted. `canceled` is how many of its copies their customers had canceled.
pub data Answer {
  order: Size,
  isbn: Text,
  kind: Kind,
  reference: Text,
  quantity: Size,
  canceled: Size,
} where quantity > 0 and canceled <= quantity

// A copy that's still to come, by its position among the items or in its order's stock.
pub type Awaited = item(Size) | stock(Size)

// Counts the copies of a title that an order still awaits, for customers and for the shelf.
pub spec fn copies_awaited(items: [Item], order: Order, isbn: Str) -> Int {
  items.count(item => item.isbn == isbn and item.is_on_order(order.number))
    + order.stock.sum(stock => {
      if stock.line.isbn == isbn {
        stock.line.quantity - stock.received - stock.unavailable
      } else {
        0
      }
    })
}

// Lists the copies of a title that an order still awaits, with the most needed first: customers' by
// their dates, then the shelf's, and then those that were canceled. Deliveries go to the front of
// this queue, and shortages fall on the back.
pub fn queue_for(items: [Item], order: Order, isbn: Str) -> List<Awaited> {
  claim result.size == copies_awaited(items, order, isbn)
  claim every awaited in result {
    match awaited {
      :item(at) =>
        at < items.size and items[at].isbn == isbn and items[at].is_on_order(order.number)
      :stock(at) => at < order.stock.size and order.stock[at].line.isbn == isbn
    }
  }

  var wanted = List<Size>(), canceled = List<Size>()
  for at, item in items {
    if item.place is :on_order(placement)
        and placement.order == order.number
        and item.isbn == isbn {
      if placement.is_canceled { canceled.push(at) } else { wanted.push(at) }
    }
  }

  wanted.sort_by(at => items[at].promised)
  var queue = wanted.map(at => Awaited.item(at))
  for at, stock in order.stock {
    if stock.line.isbn == isbn { queue.grow_by(stock.awaited(), :stock(at)) }
  }

  queue + canceled.map(at => Awaited.item(at))
}
