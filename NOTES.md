# Notes

## Rules that must always hold
1. Each requested copy is in exactly one basket, on one order or closed. None is lost or ordered twice. A waiting copy is only closed if its request is canceled, or if nobody carries it.
2. A basket is held until it ships free or a promise forces it out, and never past the last day that keeps its promises.
3. Topping up only buys stock that the shop wanted, and never spends more than its stock budget, counted in whole cents at rounded-up prices. Only a reply gives money back.
4. An order that's said to ship free meets the minimum even at rounded-down prices, and has no shipping. A "promise due" order has that day's fee. Neither changes afterward.
5. A customer's date never changes, and their copy is never closed as unobtainable, without a notice. A notice shows its copy as the call left it.
6. A book that's reported unavailable moves to another basket if anyone carries it. It never goes back to a supplier that reported it while one that hasn't can keep its date. For seven days, counted in the days that the shop passes as `today`, no price list puts the title back with that supplier.
7. A reply answers for just the copies that it names. One with a reference takes effect at most once, and is only refused as a duplicate if it has been taken for exactly that quantity.
8. A dispatch only orders a copy from, or leaves it with, a supplier dearer than its cheapest in time to avoid a fee, to lower the books' cost in all, or to avoid one that reported it unavailable. Each hand-over or join adds less to the books' cost than the fee of the basket that gives them up. Pooling never changes a date or makes a copy late, and moves nothing while every fee is 0.
9. After an accepted change of date, each of the request's open copies that isn't canceled has exactly that date, which is never before its order is expected. No order changes, and nor do another request's copies.
10. Whatever the pool saves can be loaded, and means the same in whatever order its JSON keys come back, so all these rules hold across a save and load. A save whose parts contradict each other is refused. Older saves load, and what they didn't record isn't checked.

## Other rules
### Requests and suppliers
- A request is refused if its id has been used, if nobody carries its title, or if nobody can keep its promise.
- Ids, suppliers' names, ISBNs and references are compared exactly. Only a reference may be blank, and an ISBN's form isn't checked.
- A cancellation covers all of a request's open copies, and can be repeated. A copy that's canceled after it was ordered still comes, and isn't charged to the stock budget.
- Lead times are in calendar days, and belong to the supplier. Discounts belong to the offer.
- If a batch has several offers of one title from one supplier, the last stands.
- Suppliers are compared by their rounded-up prices. Among equally cheap ones, the faster is chosen, and then the one that was added first. That goes for pooling's alternatives too.
- Every waiting copy's supplier is chosen afresh at each change to the suppliers or their titles. That takes no account of fees. A date that nobody can keep is put off to the earliest that anyone can, which makes that basket due at once.
- `today` needn't rise from call to call.
- Days are in the years 0 to 9999. To keep totals and dates from overflowing, a list price or a fee is at most 4,294,967,295 cents, and a request's or a wish's quantity and a lead time are at most 65,535.

### Baskets and top-ups
- A basket shows its supplier's fee as its shipping if it's short, and otherwise 0.
- A dispatch gives one notice for each copy whose supplier or date ends up other than it began, however often it moved.
- The stock budget is one running total, which starts at 0. The shop can raise it, or lower it as far as what's spent.
- Shelf stock is never ordered without a customer's copy, and once ordered it isn't given to customers whose copies are elsewhere.
- A top-up is the cheapest at rounded-up prices that closes the gap at rounded-down ones. Among equally cheap ones, the one that reaches least far down the wishes is chosen, and then the one with fewer of its last title. A title keeps the place that it got when it was first named in a wish, even one for no copies.

### Changes of date
- A change is accepted, and does nothing, if all the request's copies are closed or canceled.
- A change to the date that a copy already has is treated like any other. So it can undo a waiting copy's pooling, and can be too soon for an ordered copy.
- A change gives one notice for each copy whose date or supplier it changes.

### Replies and reports
- A part delivery goes to customers with the earliest dates, then the shelf, and then canceled copies. Dates count as they now stand, and among customers with one date, the first to have made their request comes first. A shortage falls in the opposite order.
- A reply about more copies than its order awaits is refused, and a refused reply doesn't use up its reference.
- A duplicate or a conflict is refused as one before anything else, even if its quantity or its day is out of range.
- A report takes the title off that supplier's list, and leaves its other copies that are on order there. With several reports, the seven days run from the greatest day. Withdrawing a title starts no wait.
- A skipped offer is forgotten, and the rest of its batch is taken. A malformed one still refuses its batch.
- A report only counts against its supplier for the customers' copies that it takes off the order, and not for others of that title or request.
- Suppliers that have reported a copy are in the usual order among themselves. They still count when its date is revised, so it isn't put off further to avoid them.
- Unavailable shelf stock is wanted again even if its wish has since been set to 0.

### Saves
`Load` refuses a save that's malformed, or that breaks one of these:
- It's within its budget, and each waiting copy has its supplier's current terms. Its lists of the suppliers' and the wishes' order name each of them once.
- Each order has a known supplier, one price for a title and the right total, and only a "promise due" order has shipping. It lists the copies that are on it, and no more of a title than were requested, and is expected by their dates.
- Each request has one customer and one title, and isn't partly canceled. No id, supplier's name or ISBN is blank, and the shelf's titles and quantities are ones that wishes could reach.
- Each copy that an order lists is either still on it or answered for by a reply. The replies agree with the received and canceled copies, with the shelf stock and with the reports, and none is a duplicate. If an older save didn't record some of a title's replies, its count of received copies only has to be one that they could explain.
