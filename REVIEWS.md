# Reviews

## 2027-01-08, at 9750d56
One bug was found. Money is in cents, and each case starts from a new pool on day 0. Unless it says otherwise, A (lead time 2) offers x at 1000, B (lead time 3, minimum 5000) offers it at 1200, and there are no fees.

### Bug: following README.md's advice on `today` cuts the seven-day wait short, or to nothing
README.md and the Go package say to pass the next dispatch day as `today` once you've dispatched. Take a shop that dispatches weekly, and loads A's price list afterward. A's minimum is 1000.

1. On day 0, request one x for day 60. `Dispatch(0, 7)` orders it from A.
2. On day 7, report it unavailable, with `today` 7. It moves to B's basket. `Dispatch(7, 14)` orders nothing.
3. That evening, pass A's stale list, which still has x, with `today` 14, as advised.
4. On day 14, call `Dispatch(14, 21)`.

**The right answer:** the offer is skipped and x stays with B, since the report is only hours old. NOTES.md's rule 11 says that for seven days no price list puts the title back, and README.md says the same.

**What it did:** step 3 moved x back to A, and step 4 ordered it from A again. Repeating the week made orders 2, 3 and 4 to A and none to B, which is the loop that the wait was added to stop. With `today` 7 in step 3, the offer is skipped. A shop that dispatches on days 3, 7 and 10 likewise had a report of day 3 undone by a list loaded after day 7's dispatch.

### For the owner to decide
Each of these was seen, and follows the rules as they're written.

1. **A title that's on an order twice can lose a customer's reply.** A's minimum is 3000, and one x for a customer is topped up with two x. Delivery note N7 says that all are unavailable, and it's passed line by line. The report of one falls on the shelf, and the report of two is refused as a duplicate, which a caller would take as "already done". On day 30 the customer's copy is still on order for day 2, with no notice. README.md doesn't say to add up a note's lines for each title first.
2. **A date can be promised that its order won't meet.** With A's lead time at 14, a copy that's ordered on day 0 was changed to day 4, and its notice gave day 4. This is NOTES.md's open question. An overdue order gives no warning either.
3. **Pooling can raise the bill.** A has a lead time of 5, a minimum of 5000 and a fee of 900. B has a lead time of 2 and a fee of 1400, and also offers w at 2500. One x is requested for day 5 and one w for day 30, and on day 10 another w for day 30. With daily dispatches, x is handed over to B and forces the first w out early, and the shop pays 9000 in all. Unpooled, the two w ship free, and it would pay 6900.
4. **A top-up isn't weighed against the fee.** With 30000 in the budget and one wanted title at that price, it bought that title to close a gap of 2000 and save a fee of 100.
5. **The order of two calls can close a request for good.** With only A carrying x, withdrawing it and then offering it from B on the same day left a copy for day 60 unobtainable. It has to be entered again under a new id.
6. **One mistyped `today` puts off waiting copies.** Withdrawing an unrelated title with `today` 365 moved a copy from day 9 to day 367, with a notice, and the dispatch on day 7 left it there. The owner has settled that `today` is trusted.
7. **A reply with no reference can be taken twice.** Passing "one of two is unavailable" twice moved both copies, and the one that arrived was refused. The owner has settled this too.
8. **Some damaged saves load.** One with a waiting copy's date changed from 9 to 90 loads. One with an ordered copy put back in its basket is refused, but if `has_answers` is deleted too, it passes for an older save, and the copy is ordered again.
9. **A contrived top-up is slower than README.md's "at worst".** Five copies each of 5,000 titles are wanted, at 301, 302 and so on less 0.01%, except that the last is 250499 with no discount. A gap of 249999 took 45 seconds, against the 10 to 20 given. Prices like a real shop's took under a second, for $500 and 2,000 titles.

### What else was tried, with nothing found
All of it went through the Go package, on a release build.
- 6,000 runs of 250 calls, against a separate model of the rules, comparing copies, orders, notices, errors and the budget. They had ties, free books, missed and backward days, odd names, and saves and loads along the way.
- 6,000 top-ups against a plain search, including their ties.
- 7,500 saves written by five earlier versions, each loaded, traded on and saved again.
- A save cut at every byte, doubled, or with any one or two of its numbers changed, and deeply nested JSON. None stopped the pool.
- Three million offers and two million copies, whose 373 MB save loaded in 2 seconds.
- 32 goroutines on one pool, 20,000 pools at once, memory over 300,000 rounds of calls, and overwriting the caller's strings after a call.

## 2027-01-08, at 3d6c928
A second review, of what the first didn't try. No new bug was found. The code hasn't changed, so the bug above is still open.

Money is in cents, each case starts from a new pool on day 0, and suppliers are added in the order given. Dispatches are daily, and `today` is the true day.

### For the owner to decide
Each of these was seen, and follows the rules as they're written. The first three matter most.

1. **A hand-over can pay more for a book, and then pay the fee anyway.** It takes no later request, unlike item 3 above. x is requested for day 5 and y for day 30, with these suppliers:

   | Supplier | Minimum | Lead time | Fee | Offers |
   |-|-|-|-|-|
   | A | 5000 | 5 | 900 | x and y at 1000 |
   | B | 5000 | 2 | 0 | x at 1700 |
   | C | 0 | 5 | 0 | y at 1100 |

   On day 0, x is handed over to B, because y has an alternative in C. But C is no faster than A, so on day 25 it's too late to hand y over, and A's fee is paid. The bill is 3600, against 2900 unpooled. These are the steps that README.md gives, but NOTES.md's rule 13 allows a dearer supplier only "to avoid a fee", and this one was just put off.
2. **A fee is paid though another supplier has the book at the same price, as fast, with free shipping.** Take A and C from that table, with y at 1000 from both, and request just y, for day 30. On day 25 it was ordered from A for 1900, where C would have cost 1000. A copy is only handed over to a faster supplier, and only joins a basket that's going.
3. **A list that stays stale outlasts the seven-day wait, and the customer's date is missed.** Mending the bug above won't stop this. A (minimum 1000, lead time 2) lists x at 1000 every day, and reports each order unavailable two days later. B (minimum 5000, lead time 3) has it all along, at 1200. A copy for day 30 was ordered from A on days 0, 9, 18 and 27, and only then from B, for day 32.
4. **A shortage of shelf stock can close a customer's request.** Only A carries x, an order has three for the shelf, and a customer then asks for one for day 90. A reported one of the three unavailable, and the request was closed as unobtainable. The other two arrived, with no notice. Changing the request's date was accepted, and did nothing.
5. **A top-up that saves nothing can use up the budget for one that would.** A (no fee) and Z (fee 900) are both due and 1000 short, and the budget is 1000. With A first, A was topped up and Z's fee was paid. With Z first, no shipping was paid.
6. **A save depends on the order of its JSON keys, and README.md doesn't say so.** Item 5's pool, with Z first, was saved and passed through a Go map and `encoding/json`, which sorts keys. It loaded with no error, but now A was first, and the dispatch paid 900 that the original didn't. Any store that reorders keys would do the same.
7. **Stock can be bought after its wish was set to 0.** Two x were on an order when the shop set that wish to 0. They were reported unavailable, and the next top-up bought two from another supplier, for 2400.
8. **Some slips outlast their correction.**
   - A lead time of 50, typed for 5 and corrected at once, put a copy off from day 10 to day 50, with a notice. The correction gave no notice, and the copy was held until day 45. Each such request needs a `ChangeDate`. The correction also left out the fee, so the order showed no shipping.
   - A report with `today` 366, typed for 1, kept the title off that supplier's list until day 373. Its offers were skipped with no sign, and no call ends a wait.
   - A copy that was reported unavailable and then arrived couldn't be received, and was ordered again from another supplier.
9. **One ISBN with and without hyphens is two titles.** A's offer at 500, with hyphens, was passed over for B's at 1200. When B withdrew it, the copy was closed as unobtainable.
10. **A refused price list doesn't say which offer is wrong.** One negative price refuses the whole batch, with just "the list price is out of range".

### What else was tried, with nothing found
All of it went through the Go package, on a release build, from a separate module that was set up as README.md says.
- Every Unicode character in names, ISBNs, ids and references, names that look like a save's own keys, a 10 MB name, and the largest minimum, budget, price and day, through a save and load.
- 300,000 saves with fields deleted, or parts repeated, shuffled or copied from elsewhere. None stopped the pool, and each of the 49,000 that loaded was traded on, saved and loaded again.
- Arguments and saves that end at an unreadable page, and that become unreadable after the call.
- 40,000 short-lived threads, each loading a pool, with the profiler on. Memory stayed level. That also ran under the race detector, and under `cgocheck2` with constant garbage collection.
- Ties among 200 suppliers, and among up to 5,000 customers on one order, with changed dates, in a part delivery and a shortage.
- 4,000 top-ups from up to 70 titles against a separate table search, including their ties, and budgets within a cent of the answer.
- 270 shop-like wish lists of 2,000 titles, sorted and unsorted, for a gap of about $490. The slowest took 0.2 seconds.
- An order of 40,000 titles, received line by line in 4 seconds, and 100,000 titles withdrawn one at a time in 13.
