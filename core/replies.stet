// Decides whose copies a supplier's reply is about, since it only gives a title and a number.

import ./items { Item }
import ./orders { Order }

// A copy that's still to come, by its position among the items or in its order's stock.
pub type Awaited = item(Size) | stock(Size)

// Lists the copies of a title that an order still awaits, with the most needed first: customers' by
// their dates, then the shelf's, and then those that were canceled. Deliveries go to the front of
// this queue, and shortages fall on the back.
pub fn queue_for(items: [Item], order: Order, isbn: Str) -> List<Awaited> {
  var wanted = List<Size>(), canceled = List<Size>()
  for at, item in items {
    if item.place is :on_order(placement)
        and placement.order == order.number
        and item.isbn == isbn {
      if placement.is_canceled { canceled.push(at) } else { wanted.push(at) }
    }
  }

  wanted.sort_by(at => items[at].promised)
  var queue = wanted.map(at => Awaited.item(at))
  for at, stock in order.stock {
    if stock.line.isbn == isbn { queue.grow_by(stock.awaited(), :stock(at)) }
  }

  queue + canceled.map(at => Awaited.item(at))
}
