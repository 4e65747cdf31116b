# Bookshop special order pooler
A library, written in Stet and called from Go, that holds customers' book requests in a basket for each supplier. A basket becomes an order when it meets the supplier's free shipping minimum, or on the last day that keeps its promises. To avoid a shipping fee, a short basket's copies may move to other suppliers. If it still has to go short, it's topped up with the cheapest wanted shelf stock that makes it ship free. A book that turns out to be unavailable moves to another basket, with a notice of its date.

Your program keeps the calendar, sends the orders and stores the pool.

## Build and run
You need Go 1.25 or later, and a C compiler for cgo.

    stet release pooler.stet --lib c -o go/lib
    cd go
    go run ./cmd/demo    # a fortnight at a small shop
    go test ./...

To use it from your own module, with the path of this project's go/ folder (`go mod vendor` doesn't work, since it leaves out the C files in go/lib):

    go mod edit -require bookshop/pooler@v0.0.0 -replace bookshop/pooler=../pooler/go

```go
package main

import (
	"fmt"
	"log"
	"time"

	"bookshop/pooler"
)

func main() {
	pool, err := pooler.New()
	check(err)
	defer pool.Close()
	today := pooler.DayOf(time.Now())

	// Money is in cents, and a discount of 4000 is 40%.
	_, err = pool.PutSupplier(pooler.Supplier{Name: "Harbor", Minimum: 3500, LeadDays: 5, Fee: 900}, today)
	check(err)
	const emma = "9780141439587"
	_, err = pool.PutOffers([]pooler.Offer{{Supplier: "Harbor", ISBN: emma, ListPrice: 2000, Discount: 4000}}, today)
	check(err)
	check(pool.WantStock(emma, 5))
	check(pool.SetStockBudget(5000))
	check(pool.Request(pooler.Request{ID: "slip-1", Customer: "Ada", ISBN: emma, Quantity: 1, Promised: today + 5}, today))

	orders, notices, err := pool.Dispatch(today, today+1)
	check(err)
	for _, order := range orders {
		fmt.Println(order.Supplier, order.Total, order.Reason) // Harbor 36.00 topped up
	}
	for _, notice := range notices {
		fmt.Println("tell", notice.Customer, notice.State, notice.Promised)
	}
}

func check(err error) {
	if err != nil {
		log.Fatal(err)
	}
}
```

## A day at the shop
| When | Call |
|-|-|
| A supplier's terms or titles change | `PutSupplier`, `PutOffers`, `Withdraw` |
| The shop plans its shelves | `WantStock`, `SetStockBudget` |
| A customer comes in | `Earliest`, `Request`, `Cancel`, `Copies` |
| A customer needs a book sooner, or later | `ChangeDate(id, date, today)` |
| A supplier replies | `Receive`, `ReportUnavailable` |
| The shop closes | `Dispatch(today, nextDay)`, with the next day that it will dispatch |
| You want to look | `Baskets`, `OrdersAfter`, `WantedStock`, `StockBudget` |

- Any call that can move a copy returns notices for its customers. The pool doesn't keep them, so store them with the save, or a crash will lose them.
- Store what `Save` returns after each change, and before you send an order. After a crash, `Load` it, and `OrdersAfter` the last number that you sent gives the orders still to go.
- Your store may reorder a save's JSON keys, but not its arrays. An older save has only its keys for the order in which suppliers were added and titles were wished for, so load it as it was written, and save it again.
- Once you've dispatched for the day, or while the shop is shut, pass the next dispatch day as `today`. Otherwise a call may give a basket a last day that comes before your next dispatch.
- `ChangeDate` gives its date to all of a request's open copies that aren't canceled, with a notice for each whose date or supplier changes. A waiting copy's supplier is chosen afresh, and if nobody can meet the date you get `ErrTooSoon` and nothing changes. Nothing is pooled or ordered until the next dispatch.
- A copy that's on an order stays on it, and its new date counts in a part delivery, or if it's reported unavailable. An earlier date doesn't hurry the order, so one that's before the order's `Expected`, or before the `today` that you pass, is refused whole with `ErrTooSoon`. An older save may have such dates, and they stay until you change them.
- Give each reply a `Reference`, such as its delivery note's number. If an accepted reply had the same reference, order, title, kind (arrived or unavailable) and quantity, you get `ErrDuplicateReply`, so it's safe to pass replies again after a crash. If just the quantity differs, you get `ErrConflictingReply`, whose message gives the quantity that was taken, and the new reply hasn't been. There are two limits:
  - **Two equal lines can't be told from a repeat,** so the second is refused as a duplicate. If a note has several lines for one title, add them up and pass one reply, or give each line its own reference.
  - **A reply with an empty reference isn't protected:** a repeat is taken as news of more copies, if the order still awaits them.
- For seven days after a supplier reports a title unavailable, counted in the days that you pass as `today`, its offers of that title are skipped and forgotten, since its price list may be stale. A title that really comes back sooner has to wait too, and be offered again afterward.
- A customer's copy that was reported unavailable only goes back to that supplier if nobody else can keep its date, whatever the prices and however long ago that was. Other copies of the title aren't affected, and reports in an older save don't count.
- A short basket's `Shipping` is its supplier's `Fee`, and a "promise due" order keeps that day's. It isn't in a `Subtotal`, a `Total` or the stock budget. An older save's fees are 0, so pass your terms again after you upgrade, and give the fee each time that you do.
- Suppliers round discounts differently, so a copy *counts* toward the minimum at its price rounded down, and is *charged* rounded up. Five books at $9.99 less 40% have a `Subtotal` of $30, and a `Shortfall` of 5 cents from a $30 minimum. An older save's prices count in full until they're offered again, so pass your price lists again after you upgrade.

NOTES.md has the finer rules. The library is pooler.stet and core/.

## Pooling
`Dispatch` first puts each copy with the cheapest supplier that's in time, with any that has reported it unavailable coming last. Then it makes two passes over the suppliers, in the order that they were added, and only then tops up and orders. Only a short basket gives up copies.

A copy *can't wait* if it would be late when ordered on `nextDay`. A basket is *going* if it has copies, and ships free or has one that can't wait. Its *extra* is how much more all its copies would be charged at their alternatives. An alternative is the cheapest of the suppliers allowed, then the faster, then the first added. It's never one that has reported that copy unavailable.

1. **Hand over.** This is for a basket with a copy that can't wait. Every copy in it needs another supplier that's in time if it's ordered on `nextDay`. If the extra, plus the fee of each alternative whose basket is empty, is less than this basket's fee, the copies that can't wait move, and the rest stay.
2. **Join.** Every copy needs another supplier whose basket is going, and that's in time today. If this basket has a copy that can't wait, a supplier that never charges shipping, because its fee or its minimum is 0, will do even if its basket isn't going. If the extra is less than this basket's fee, they all move. So a basket with no fee joins only if that lowers the books' cost.

Say that it's day 0, each minimum is $50, and three books have been requested:

| Supplier | Lead time | Fee | x, for day 5 | w, for day 20 | u, for day 1 |
|-|-|-|-|-|-|
| A | 5 | $9 | **$10** | | |
| B | 2 | $6 | $12 | **$20** | |
| C | 1 | $1 | $12.50 | $23 | **$5** |

Each starts at its price in bold. A would have to send x today, so it hands x over to B, since $2 is less than $9. C has to send u today, so B's basket then joins C's, since $3.50 is less than $6. There's one order, of $40.50 and $1 of shipping, where three would have come to $35 and $16. There's one notice for x, and one for w.

**These passes needn't find the cheapest plan.** Each supplier is visited once in a pass, so the order that they were added in matters. They take no account of top-ups or of later requests, so a basket may give up copies that would have shipped free. No other call pools, so a change to suppliers, offers or its date may move a copy back, with a notice, until the next dispatch.

## What's proved
These hold for every call into the library that returns. "Ships free" means that an order meets the minimum with each copy's price rounded down. They share three limits:
- Days are counted by the `today` that you pass, and by suppliers' lead times. Nothing notices a wrong day or an overdue order.
- That a pool is the same after `Save` and `Load`, in whatever order the keys come back, is only tested, and so is the Go package that carries your calls.
- Where a copy is said to get a notice, it's proved that its request gets one with that news. That each of several identical copies gets its own is only tested.

The rules are:
- **Each copy is in one basket, on one order or closed.** An accepted request adds exactly its copies, to a basket. Each copy has one place: the basket of a supplier that carries it, an order that exists, or closed. None is ever removed or reopened, and only a supplier's reply takes one off its order. A new order lists for customers exactly the copies that were put on it, and none joins it later. `Baskets` shows every waiting copy, and each basket's minimum, shortfall, shipping and last day.
- **No basket is held too long.** `Dispatch` accepts any two valid days in order. Each copy that it leaves in a basket could be ordered on `nextDay` and still arrive as promised, by its supplier's lead time. It doesn't close or put off a copy that's still in time. Calling it again by `nextDay`, and sending the orders, is up to you.
- **A basket goes when it ships free or has to, and not before.** `Dispatch` leaves no basket that meets its minimum. Each order takes a whole basket, as pooling left it, which either meets the minimum without shelf stock or has a copy that can't wait for `nextDay`. So a copy that could wait may go early, with others. No other call makes an order.
- **An order that's said to ship free meets the minimum at rounded-down prices.** Each offer's price is kept rounded both down and up, and a "minimum met" or "topped up" order gets there at the lower ones. A price from an older save counts in full, so it isn't covered until it's offered again.
- **An order's shipping is that day's fee if it's "promise due",** and otherwise 0. No call changes it afterward.
- **Top-ups never cost more than the stock budget,** adding up all the orders' stock, less what was reported unavailable. An order's lines are at its supplier's prices, after the discount and rounded up, and its total is their cost. The budget is charged for all of the total that isn't for customers, and only `ReportUnavailable` gives money back.
- **A top-up has only wanted stock,** which comes off the wishes copy for copy, and goes back if it's unavailable. It's only added to a short basket, and makes it ship free.
- **A reply answers for exactly as many copies as it says,** of that title and on that order. It's accepted if it doesn't repeat a reference, and the order awaits that many. A customer who still wants a copy gets a notice when it arrives.
- **A reply with a reference is taken at most once.** Another with the same reference, order, title and kind is refused, even if it's about other copies, and before any other refusal. **It's only called a duplicate if one was taken for exactly that quantity.** A conflict carries a different quantity, which was taken.
- **An unavailable book goes to another supplier's basket,** with a notice, and is only closed if it was canceled or nobody else carries it.
- **No price list undoes a report until its `today` is seven days after the report's.** With several reports of a title by one supplier, the greatest day counts. Every other offer is taken, and no other call starts or ends a wait. **That can be less than seven real days:** passing the next dispatch day as a price list's `today` shortens the wait, and if you dispatch weekly, it can leave none.
- **A waiting copy is only closed if its own request is canceled, or if nobody carries it,** and in that case there's a notice. A change to suppliers or offers changes only the terms and prices that it names.
- **A copy never goes back to a supplier that reported it unavailable while one that hasn't can keep its date,** and pooling never gives it to one. A report counts for just the copies that it takes off the order, and no call forgets it. Reports in an older save don't count.
- **Apart from that, a copy goes to the cheapest supplier that's in time,** whenever it's requested or moved, except by pooling. While every fee is 0, pooling moves nothing.
- **Unless you change it, a copy's date is only put off if nobody can keep it,** by no more than it has to be, and with a notice of the old date and the new. Only you can bring it forward.
- **After an accepted `ChangeDate`, each of the request's open copies that isn't canceled has exactly that date.** A waiting copy is then with the supplier that those rules give, and an ordered one is still on its order. There's a notice, with the old date, for each copy that changed, and no more. A change is refused just if the id is unknown, a day is invalid, nobody can meet the date for a waiting copy, or an ordered copy would have a date before today or before its order is expected.
- **No call gives a copy a date before its order is expected,** or puts it on an order that's expected after its date. An older save may already have such a copy.
- **Changing a date never changes an order, or another request's copies,** or a copy that's closed or canceled.
- **Each hand-over or join adds less to the books' cost than the fee of the basket that gives them up,** and that basket is short. A hand-over only moves copies that can't wait, to where they can, and a join leaves the basket empty. That's proved of each move by itself, and doesn't mean that the whole bill is lower. That pooling makes no other moves is only tested.
- **Pooling never changes a date, makes a copy late, or loses or doubles one.**
- **A notice shows its copy as the call left it,** and is never about a canceled copy. `Dispatch`, or a change to suppliers or offers, gives one for each waiting copy that ends up closed, or with another supplier or date.
- A well-formed request is accepted if its id is new and someone can deliver in time, and `Earliest` gives the first day that anyone can. Well-formed terms, offers and wishes are accepted too.
- `StockBudget` reports the budget as it stands, and `OrdersAfter` the orders, in sequence. A new pool's budget is zero.
- A refused call changes nothing.

## What's only tested
- That pooling makes just the moves described above: that it moves copies whenever it should, counts empty baskets' fees, and only joins the suppliers that it may. Each dispatch in the generated tests is compared with a plain model. None may pay shipping on an order whose copies could all have come in time, for no more, from suppliers that never charge it and haven't reported them unavailable.
- That a top-up is the cheapest, and is found if there is one.
- Whose copies a reply falls on, when it's about only some of those that the order awaits, and that a changed date counts in that.
- How a tie is broken, between suppliers or between top-ups, and which of a batch's offers stands if it repeats a title.
- That a reply gives no notice twice.
- Which error a refusal gives, except for a repeated reply, the wording of each message, and what `Copies` returns.
- That older saves load, and keep their dates.
- `ErrStopped`, and the use of a pool from several goroutines.

## What's checked at run time
Indexes and sums are checked on every call, and so is that a reply doesn't answer for one copy twice. Nothing proves that those checks pass. If one failed, or the library were refused memory, the call would return `ErrStopped` and close the pool. A pool has no memory limit of its own, so the system may end the process first.

`Load` refuses a save that's malformed, or that breaks one of these rules:
- It's within its budget, each order has a known supplier and adds up to its total, only a "promise due" order has shipping, each ordered copy is on an order of its supplier's, and each waiting copy has its supplier's current terms. Its lists of the suppliers' and the wishes' order name each of them once. Every pool is proved to keep these.
- Each order lists the copies that are on it, and no more of a title than were requested. It's expected by their dates, and has one price for a title. Each request has one customer and one title, and isn't partly canceled. No id, supplier's name or ISBN is blank, and the shelf's titles and quantities are ones that wishes could reach. That every pool keeps these is only tested.
- Each copy that an order lists is either still on it or answered for by a reply, so an ordered copy can't be put back in a basket. The replies agree with the received and canceled copies, with the orders' shelf stock, and with the titles and copies reported unavailable, and none is a duplicate. That every pool keeps these is only tested too.

A save has no checksum, so a change that contradicts nothing else in it still loads. That may be another date, reference or fee, or an order's price changed along with its total.

An older save has no record of replies, so `Load` takes any copy that had left its order as answered for, without knowing whether it arrived. Copies that were still on order are checked from then on. But for a title that had such replies, a later save's count of received copies only has to be one that they could explain. An older save's copy may have a date before its order is expected, which `ChangeDate` used to allow. It keeps that date, and later saves excuse just that one. An older version can't load a newer save.

## Size
A pool keeps its whole history. With 100,000 offers, a run of 20,000 requests over 1,000 days takes about 12 seconds, most of it in 600 top-ups from 1,000 wanted titles, and its save is 9 MB. The search for a top-up takes time in proportion to the gap in cents times the wanted titles, and keeps a choice for each cent of the gap. A gap of $500 with 2,000 titles takes up to a second. At worst, $2,500 with 5,000 titles takes 10 to 20, and $30,000 takes minutes, while other calls on the pool wait.

Pooling goes through the copies again for each supplier, unless every fee is 0. With 20,000 copies waiting and every supplier carrying every title, a dispatch takes about 0.06 seconds with 10 suppliers, 0.7 with 100 and 15 with 1,000. A long chain of joins is slower: 200 baskets of 100 copies, each joining the next, take 15.

Changing the date of the largest request, 65,535 waiting copies, takes about 0.15 seconds if 10 suppliers carry its title, 0.7 if 100 do and 5 if 1,000 do. Changing one copy's among a million takes 0.04.

A copy keeps the name of each supplier that has reported it unavailable, and goes through them whenever its supplier is chosen. If 100 suppliers each report all of the largest request, a dispatch, a price list and a report take about 2 seconds together, and the save is 41 MB.
