# Bookshop special order pooler
This library helps a small bookshop order its customers' books without paying needless shipping. It holds each requested copy in a basket for one supplier. A basket becomes an order when it meets that supplier's free shipping minimum, or on the last day that keeps its promises. If it's short on that day, the library may move its copies to other suppliers, or top it up with books that the shop wanted for its shelves anyway.

It's written in Stet and called from Go. Your program keeps the calendar, sends the orders, tells the customers and stores the pool.

## Getting started
You need Stet, Go 1.25 or later, and a C compiler. Build the library from this folder:

    stet release pooler.stet --lib c -o go/lib

Then make a module for your program:

    pooler="$PWD/go"
    mkdir ../shop && cd ../shop
    go mod init shop
    go mod edit -require bookshop/pooler@v0.0.0 -replace "bookshop/pooler=$pooler"

Save this there as main.go. Ada wants a book in five days, so its order has to go today, and two more copies for the shelf make it ship free.

```go
package main

import (
	"fmt"
	"log"
	"time"

	"bookshop/pooler"
)

func main() {
	pool, err := pooler.New()
	check(err)
	defer pool.Close()
	today := pooler.DayOf(time.Now())

	// Money is in cents, and a discount of 4000 is 40%.
	_, err = pool.PutSupplier(pooler.Supplier{Name: "Harbor", Minimum: 3500, LeadDays: 5, Fee: 900}, today)
	check(err)
	const emma = "9780141439587"
	_, err = pool.PutOffers([]pooler.Offer{{Supplier: "Harbor", ISBN: emma, ListPrice: 2000, Discount: 4000}}, today)
	check(err)
	check(pool.WantStock(emma, 5))
	check(pool.SetStockBudget(5000))
	check(pool.Request(pooler.Request{ID: "slip-1", Customer: "Ada", ISBN: emma, Quantity: 1, Promised: today + 5}, today))

	orders, notices, err := pool.Dispatch(today, today+1)
	check(err)
	for _, order := range orders {
		fmt.Println(order.Supplier, order.Total, order.Reason)
	}
	for _, notice := range notices {
		fmt.Println("tell", notice.Customer, notice.State, notice.Promised)
	}
}

func check(err error) {
	if err != nil {
		log.Fatal(err)
	}
}
```

`go run .` prints:

```text
Harbor 36.00 topped up
```

For a fortnight at a small shop, run `go run ./cmd/demo` in this project's go/ folder. Don't use `go mod vendor`, since it leaves out the library's C files.

## A day at the shop
| When | Call |
|-|-|
| A supplier's terms or titles change | `PutSupplier`, `PutOffers`, `Withdraw` |
| The shop plans its shelves | `WantStock`, `SetStockBudget` |
| A customer comes in | `Earliest`, `Request`, `Cancel`, `Copies` |
| A customer needs a book sooner, or later | `ChangeDate` |
| A supplier replies | `Receive`, `ReportUnavailable` |
| The shop closes | `Dispatch`, with today and the next day that you will dispatch |
| You want to look | `Baskets`, `OrdersAfter`, `WantedStock`, `StockBudget` |

**Saving.** Store what `Save` returns after each change, and before you send an order. A call that moves a copy returns notices for its customers. The pool doesn't keep those, so store them with the save. After a crash, call `Load`, and pass the number of the last order that you sent to `OrdersAfter`. Your store may reorder a save's JSON keys, but not its arrays.

**Prices.** Suppliers round discounts differently, so a copy counts toward the minimum at its price rounded down, and is charged at its price rounded up. Five books at $9.99 less 40% cost $30, but are 5 cents short of a $30 minimum. A short order pays its supplier's `Fee` as `Shipping`, which is never part of a `Subtotal`, a `Total` or the stock budget.

**Changing a date.** `ChangeDate` gives its date to all of a request's open copies that aren't canceled. A waiting copy's supplier is chosen afresh, and an ordered copy stays on its order. You get `ErrTooSoon`, and nothing changes, if nobody can meet the date for a waiting copy, or if an ordered copy would have a date before `today` or before its order is expected.

**Replies.** Give each reply a `Reference`, such as its delivery note's number, so that it's safe to pass it again after a crash. If an accepted reply had the same reference, order, title, kind (arrived or unavailable) and quantity, you get `ErrDuplicateReply`. If just the quantity differs, you get `ErrConflictingReply`, whose message gives the quantity that was taken. In both cases the new reply is refused.

**Unavailable books.** A copy that's reported unavailable moves to another basket, or is closed if nobody else carries it. It never goes back to that supplier while one that hasn't reported it can keep its date. The supplier's price list may be stale, so its offers of that title are skipped for seven days.

### What could catch you out
- **Two equal lines on a delivery note look like a repeat,** so the second is refused. Add up a note's lines for each title, or give each line its own reference.
- **A reply with no reference isn't protected.** A repeat is taken as news of more copies, if the order still awaits them.
- **The pool trusts your `today`.** One that's too late puts off waiting copies' dates until you change them back, and in a report it lengthens the seven days. An overdue order stays open, with its dates unchanged and no warning, until the supplier replies.
- **Once you've dispatched, or while the shop is shut, pass the next dispatch day as `today`.** Otherwise a basket may get a last day that comes before your next dispatch.
- **The seven days are counted by `today` too.** So passing the next dispatch day with a price list shortens the wait, and if you dispatch weekly it can leave none. A title that really comes back sooner has to wait, and be offered again afterward.
- **A waiting copy is closed for good as soon as nobody carries its title.** So offer a title from its new supplier before you withdraw it from the old one.
- **Give a supplier's fee each time that you pass its terms,** or it becomes 0.
- **Write each ISBN in one way.** With and without hyphens, it's two titles.
- **A save has no checksum.** `Load` refuses one that contradicts itself, but a changed date or fee may still load.

## How baskets are pooled
`Dispatch` first puts each waiting copy with the cheapest supplier that's in time, with any that has reported it unavailable coming last. Then it makes two passes over the short baskets, in the order that their suppliers were added, and only then tops up and orders.

A copy *can't wait* if it would be late when ordered at the next dispatch. A basket is *due* if it ships free or has such a copy. A copy's *alternative* is the cheapest other supplier that the pass allows, and is never one that has reported it unavailable. A basket's *extra* is how much more all its copies would cost at their alternatives.

1. **A basket may hand over its copies that can't wait.** Every copy in it needs an alternative that lets it wait. If the extra, plus the fee of each alternative whose basket is empty, is less than this basket's fee, the copies that can't wait move and the rest stay.
2. **A basket may join others.** Every copy needs an alternative that's in time today, and whose basket is due. If this basket has a copy that can't wait, any supplier whose fee or minimum is 0 will do too. If the extra is less than this basket's fee, all its copies move.

Say that it's day 0, each minimum is $50, and three books have been requested:

| Supplier | Lead time | Fee | x, for day 5 | w, for day 20 | u, for day 1 |
|-|-|-|-|-|-|
| A | 5 | $9 | **$10** | | |
| B | 2 | $6 | $12 | **$20** | |
| C | 1 | $1 | $12.50 | $23 | **$5** |

Each starts at its price in bold. A would have to send x today, so it hands x over to B, since $2 is less than $9. C has to send u today, so B's basket then joins C's, since $3.50 is less than $6. One order costs $40.50 and $1 of shipping, where three would have cost $35 and $16.

**Pooling needn't find the cheapest plan,** and can even raise the bill, since it takes no account of top-ups or of later requests. No other call pools, so a change to suppliers, offers or a copy's date may move it back, with a notice, until the next dispatch.

## What's proved
Stet proves these of every call that returns. Days are counted by the `today` that you pass, and by suppliers' lead times.

- **Each copy is in one basket, on one order or closed.** None is lost or reopened, and only a supplier's reply takes one off its order. A new order lists exactly the copies that were put on it, and `Baskets` shows every waiting copy.
- **No basket is held too long.** Each copy that `Dispatch` leaves waiting could be ordered on the next dispatch day and still arrive as promised. Dispatching on that day is up to you.
- **A basket goes when it ships free or has to, and not before.** It goes whole, so a copy that could wait may go early with others. Only `Dispatch` makes an order.
- **An order that's said to ship free meets the minimum at rounded-down prices.** Any other has that day's fee as its shipping, which never changes.
- **Top-ups never cost more than the stock budget.** They have only wanted stock, at the supplier's prices, and are only bought to make a short basket ship free. Only stock that's reported unavailable is refunded and wanted again.
- **Except in pooling, a copy goes to the cheapest supplier that's in time,** with those that reported it unavailable coming last. Pooling never gives it to one of those.
- **Pooling never changes a date or makes a copy late,** and moves nothing while every fee is 0. Each hand-over or join adds less to the books' cost than the fee of the short basket that gives them up.
- **Unless you change it, a date is only put off if nobody can keep it,** by no more than it has to be, and with a notice. Only you can bring one forward. No call gives a copy a date before its order is expected, or puts it on an order that would be late.
- **`ChangeDate` gives exactly its date,** and changes no order and no other request. It's only refused for the reasons above, an unknown id or an invalid day.
- **A reply answers for exactly as many copies as it says,** of that title and on that order. With a reference it's taken at most once, and is only called a duplicate if it was taken for that quantity.
- **An unavailable book goes to another supplier's basket,** unless it was canceled or nobody else carries it. No price list undoes the report until its `today` is seven days later.
- **A waiting copy is only closed if its request is canceled, or if nobody carries it.**
- **Customers get notices.** A request gets one when a copy that it still wants arrives, changes supplier or date, or proves unobtainable. A notice shows its copy as the call left it.
- **A well-formed request is accepted** if its id is new and someone can deliver in time, and `Earliest` gives the first day that anyone can. Well-formed terms, offers and wishes are accepted too.
- **A refused call changes nothing.**

## What's only tested
- Pooling makes just the moves described above, and makes them whenever it should. Generated dispatches are compared with a plain model.
- A top-up is the cheapest, and is found if there is one.
- Ties, and replies about only some of an order's copies, are settled as NOTES.md says.
- Each of several identical copies gets its own notice, and none gets two.
- A pool is the same after `Save` and `Load`, in whatever order the keys come back. `Load` refuses a save whose requests, orders and replies don't agree.
- Each refusal has the right error and message, and `Copies` returns the right copies.
- The Go package carries your calls faithfully, goroutines can share a pool, and `ErrStopped` works as described below.

Indexes and sums are checked on every call, and so is that a reply doesn't answer for one copy twice. Nothing proves that those checks pass. If one failed, or the library were refused memory, the call would return `ErrStopped` and close the pool.

To run the proofs and the tests, use `stet prove --thorough` and `stet test --thorough --scripts`.

## Speed and size
A pool keeps its whole history in memory, with no limit of its own, and its calls take turns. These times were measured, and none is a bound.

| Job | Time |
|-|-|
| 1,000 days of trade, with 100,000 offers, 20,000 requests and 600 top-ups, ending in a 9 MB save | about 12 seconds in all |
| A top-up for a gap of $500, from 2,000 wanted titles | about a second |
| A top-up for a gap of $2,500, from 5,000 wanted titles | 10 to 20 seconds, but 45 to 60 with contrived prices |
| A top-up for a gap of $30,000 | minutes |
| Pooling 20,000 waiting copies among 10, 100 or 1,000 suppliers | 0.04, 0.4 or 5 seconds |
| Pooling a chain of 200 baskets of 100 copies, each joining the next | 15 to 30 seconds |
| Changing the date of 65,535 copies that 10, 100 or 1,000 suppliers carry | 0.1, 0.7 or 10 seconds |
| A dispatch, a report and a price list, once 100 suppliers have each reported all those copies, which makes a 41 MB save | 2 to 5 seconds in all |

## Upgrading
Saves from earlier versions still load, which is tested. An earlier version can't load a new save. When you upgrade:

1. Load your save as it was written, and save it again. An older one may have only the order of its JSON keys to say in which order suppliers were added and titles were wished for.
2. Pass your suppliers' terms again. A save from before there were fees has fees of 0.
3. Pass your price lists again. A save from before prices were rounded down counts them in full, so the proof that an order ships free doesn't cover a price until it's offered again.

What an older save didn't record isn't checked, and isn't covered by the proofs:
- Replies that it didn't record can't be recognized if they're repeated, and start no seven-day wait. Any copy that had left its order is taken as answered for, whether or not it arrived.
- A report that it didn't record against a copy doesn't keep that copy from going back to the supplier.
- An ordered copy may have a date before its order is expected. It keeps just that date, through later saves, until you change it or the copy leaves the order.

## Finding your way around
SPEC.md is the brief, and NOTES.md has the finer rules. pooler.stet has the pool and the claims that every call keeps. The calls are in pool/, and the logic that they use is in core/. The Go package is in go/, and most of the tests are in tests/, filed by topic.
