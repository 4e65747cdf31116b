# Notes

## Open questions
None.

## Rules that must always hold
1. Each requested copy is in exactly one basket, on one order or closed. None is lost or ordered twice.
2. A basket is never held past the last day that keeps its promises.
3. A basket is held until it ships free or a promise forces it out, and no longer.
4. Topping up never spends more than the shop's stock budget, counted in whole cents.
5. Topping up only buys stock that the shop wanted.
6. A book that's reported unavailable moves to another basket if anyone carries it, and a customer's date never changes without a notice. A notice shows its copy as the call left it.
7. A reply answers for just the copies that it names, and only a reply gives money back to the stock budget.
8. A waiting copy is only closed if its request is canceled, or, with a notice, if nobody carries it.
9. Whatever the pool saves can be loaded, and a save whose parts contradict each other is refused. Each customer's copy that an order lists is either still on it or answered for by a reply. Older saves load, and what they didn't record isn't checked.
10. An order that's said to ship free meets the minimum even at rounded-down prices, and top-ups stay within the budget at rounded-up ones.
11. For seven days, counted in the days that the shop passes as `today`, no price list puts a title back with the supplier that reported it unavailable, even across a save and load.
12. A reply with a reference takes effect at most once, even across a save and load.
13. A dispatch only orders a copy from, or leaves it with, a supplier dearer than its cheapest in time to avoid a fee, to lower the books' cost in all, or to avoid one that reported it unavailable. Each hand-over or join adds less to the books' cost than the fee of the basket that gives them up.
14. Pooling never changes a customer's date, makes a copy late, or loses or doubles one.
15. While every fee is 0, pooling moves nothing.
16. An order's shipping is that day's fee if it's "promise due", and otherwise 0. It never changes afterward.
17. After an accepted change of date, each of the request's open copies that isn't canceled has exactly the date that was given.
18. Changing a date never changes an order, or another request's copies.
19. A copy never goes back to a supplier that reported it unavailable while one that hasn't can keep its date.
20. No change of date gives a copy a date before its order is expected.
21. A reply that's refused as a duplicate has been taken already, for exactly that quantity.
22. A new save means the same in whatever order its JSON keys come back. An older save's suppliers and wishes are taken in the order of its keys.

## Other rules
- A request is refused if its id has been used, if nobody carries its title, or if nobody can keep its promise.
- Ids, suppliers' names and ISBNs are compared exactly, and can't be blank. An ISBN's form isn't checked.
- Among equally cheap suppliers, the faster is chosen, and then the one that was added first.
- Suppliers that have ever reported a copy unavailable come after all the others that are in time for it, and in the usual order among themselves. Pooling never gives it to one. They still count when its date is revised, so it isn't put off further to avoid them.
- A report only counts against its supplier for the customers' copies that it takes off the order, and not for others of that title or request. A report from an older save counts for none.
- If a batch has several offers of one title from one supplier, the last stands.
- Every waiting copy's supplier is chosen afresh at each change to the suppliers or their titles, and at each dispatch. That takes no account of fees, or of where pooling last left it.
- Only a dispatch pools, after that choice and before any top-up. It hands over, and then joins, each in one pass over the suppliers in the order that they were added. Only a short basket gives up copies.
- A short basket with a copy that can't wait may also join suppliers whose fee or minimum is 0, even if their baskets aren't going. They have no preference over those that are, and a copy that can wait in its new basket isn't ordered until that's due.
- A basket with no fee joins others if its extra is below 0, which lowers the books' cost. All its copies go, even those that go to a dearer supplier.
- A hand-over counts the fee of each alternative whose basket is empty, even if the copies would make it ship free, or only a copy that stays has that alternative.
- A dispatch gives one notice for each copy whose supplier or date ends up other than it began, however often it moved.
- Unless the shop changes it, a date is only revised if nobody can keep it, and then to the earliest that anyone can, which makes that basket due at once. Only the shop brings a date forward.
- A change of date may be earlier or later, and leaves closed and canceled copies as they are. If there are no others, it's accepted and does nothing.
- A change of date chooses a supplier afresh for just that request's waiting copies, even if the date is the same, so it can undo their pooling. It's refused whole if nobody can meet the date for one of them, or if an ordered copy that isn't canceled would have a date before today, or before its order is expected. That holds even if the copy has that date already.
- A copy that's on an order stays on it whatever its new date. That date counts in a part delivery, in a shortage and in where it goes next, and its customer is still taken to have asked when they first did.
- A save whose order is expected after one of its copies' dates is refused, unless it's an older save. Such a copy keeps its date in later saves, and in a part delivery, until the shop changes it or it leaves the order. No other date is excused.
- A change of date gives one notice for each copy whose date or supplier it changes.
- The caller's `today` is trusted, and needn't rise from call to call. So one that's too late puts off waiting copies' dates until the shop changes them, and a report with such a day keeps the title off that supplier's list until `today` is a week after it.
- Lead times are in calendar days, and belong to the supplier. Discounts belong to the offer.
- A copy *counts* toward the minimum at its discounted price rounded down. It's *charged* rounded up, in lines, subtotals, totals, the budget and the choice of supplier. An older save's prices count in full until they're offered again.
- A supplier's fee is 0 if it isn't given, even if it had one before, and so are an older save's fees and shipping. A basket shows the fee as its shipping if it's short, and otherwise 0.
- Shipping isn't counted in a subtotal, a total or the stock budget.
- The stock budget is one running total, which the shop can raise, or lower as far as what's spent. A copy that's canceled after it was ordered still comes, and isn't charged to it.
- A basket is only topped up when a promise forces it out, and only if that makes it ship free.
- Shelf stock is never ordered without a customer's copy. A top-up is the cheapest, as charged, that counts for the shortfall. Among equally cheap ones, the one that reaches least far down the wishes is chosen, and then the one with fewer of its last title. A title keeps the place that it got when it was first named in a wish, even one for no copies.
- A cancellation covers all of a request's open copies, and can be repeated.
- A part delivery goes to customers with the earliest dates, then the shelf, and then canceled copies. Among customers with one date, the first to ask comes first. A shortage falls in the opposite order.
- A reply about more copies than its order awaits is refused.
- A reply is a duplicate if an accepted one had the same reference, compared exactly, and the same order, title, kind and quantity. If just the quantity differs, it's a conflicting reply, and the message gives the quantity that was taken. Those refusals come before any other, so they're given even if the quantity or the day is out of range. A refused reply doesn't use up its reference.
- A title that's reported unavailable stays off that supplier's list until it's offered again. After a report on day d, such offers are skipped while `today` is before d + 7, and with several reports the greatest d counts. Its other copies that are on order stay there.
- A skipped offer is forgotten, and the rest of its batch is taken. A malformed one still refuses its batch. Withdrawing a title starts no wait, and nor does a report that an older save didn't record.
- A waiting copy that nobody carries any more is closed as unobtainable, and doesn't reopen if the title comes back. Shelf copies on another order aren't given to customers.
- Unavailable shelf stock is refunded to the budget, and is wanted again, even if its wish has since been set to 0.
- An order that's overdue stays open, with its dates unchanged, until the supplier replies.
- A save has no checksum and no unsent notices. Both are the caller's job.
- Days are in the years 0 to 9999. To keep totals and dates from overflowing, a list price or a fee is at most 4,294,967,295 cents, and a request's or a wish's quantity and a lead time are at most 65,535.
