# Notes

## Open questions
- **When is a basket topped up?** The spec doesn't say. Here it's only when a promise forces out a basket that's short of free shipping, and only if the top-up gets it there. Topping up sooner would get books to customers sooner, but would spend the budget on gaps that later requests might have filled.
- **Does the stock budget have a period?** Here it's one total for the life of the pool, which the shop can raise, or lower as far as what's spent. For a monthly allowance, set it each month to what's spent plus the allowance.
- **Should shipping fees affect the choice of supplier?** Here they don't. A copy goes to the cheapest supplier that keeps its promise, even if a dearer one's basket is about to ship free.
- **Who pays for a copy that's canceled after it was ordered?** Here it still comes, and it isn't charged to the stock budget, since it wasn't a top-up.
- **Should the pool doubt `today`?** Here one call with a year that's too late puts off every waiting copy's date for good, with notices, and the baskets are then held to those dates. The alternative is to remember the next dispatch day, and refuse a day that's before it or long after it.
- **May a customer have a copy that was ordered for the shelf?** Here only if their own copy is on that order. So a waiting copy can close as unobtainable while shelf copies of its title are on their way.
- **Does a save need a checksum, or the notices that haven't been sent?** Here it has neither, so guarding it against edits, and keeping notices through a crash, are up to the caller.

## Rules that must always hold
1. Each requested copy is in exactly one basket, on one order or closed. None is lost or ordered twice.
2. A basket is never held past the last day that keeps its promises.
3. A basket is held until it ships free or a promise forces it out, and no longer.
4. Topping up never spends more than the shop's stock budget, counted in whole cents.
5. Topping up only buys stock that the shop wanted.
6. A book that's reported unavailable moves to another basket if anyone carries it, and a customer's date never changes without a notice. A notice shows its copy as the call left it.
7. A reply answers for just the copies that it names, and only a reply gives money back to the stock budget.
8. A waiting copy is only closed if its request is canceled, or, with a notice, if nobody carries it.
9. Whatever the pool saves can be loaded, and a save whose parts contradict each other is refused. Each customer's copy that an order lists is either still on it or answered for by a reply. Older saves load, and what they didn't record isn't checked.
10. An order that's said to ship free meets the minimum even at rounded-down prices, and top-ups stay within the budget at rounded-up ones.
11. For seven days, no price list puts a title back with the supplier that reported it unavailable, even across a save and load.
12. A reply with a reference takes effect at most once, even across a save and load.

## Other rules
- A request is refused if its id has been used, if nobody carries its title, or if nobody can keep its promise.
- Ids, suppliers' names and ISBNs are compared exactly, and can't be blank. An ISBN's form isn't checked.
- Among equally cheap suppliers, the faster is chosen, and then the one that was added first.
- If a batch has several offers of one title from one supplier, the last stands.
- Every waiting copy's supplier is chosen afresh at each change to the suppliers or their titles, and at each dispatch.
- A date is only revised if nobody can keep it, and then to the earliest that anyone can, which makes that basket due at once. A date is never brought forward.
- The caller's `today` is trusted, and needn't rise from call to call.
- Lead times are in calendar days, and belong to the supplier. Discounts belong to the offer.
- A copy *counts* toward the minimum at its discounted price rounded down. It's *charged* rounded up, in lines, subtotals, totals, the budget and the choice of supplier. An older save's prices count in full until they're offered again.
- Shipping fees aren't counted in an order's total or in the stock budget.
- Shelf stock is never ordered without a customer's copy. A top-up is the cheapest, as charged, that counts for the shortfall. Among equally cheap ones, the one that reaches least far down the wishes is chosen, and then the one with fewer of its last title. A title keeps the place that it got when it was first named in a wish, even one for no copies.
- A cancellation covers all of a request's open copies, and can be repeated.
- A part delivery goes to customers with the earliest dates, then the shelf, and then canceled copies. Among customers with one date, the first to ask comes first. A shortage falls in the opposite order.
- A reply about more copies than its order awaits is refused.
- A reply is a duplicate if an accepted one had the same reference, compared exactly, and the same order, title and kind. That refusal comes before any other, so it's given whatever the quantity or the day. A refused reply doesn't use up its reference.
- A title that's reported unavailable stays off that supplier's list until it's offered again. After a report on day d, such offers are skipped while `today` is before d + 7, and with several reports the greatest d counts. Its other copies that are on order stay there.
- A skipped offer is forgotten, and the rest of its batch is taken. A malformed one still refuses its batch. Withdrawing a title starts no wait, and nor does a report that an older save didn't record.
- A waiting copy that nobody carries any more is closed as unobtainable, and doesn't reopen if the title comes back.
- Unavailable shelf stock is refunded to the budget, and is wanted again, even if its wish has since been set to 0.
- An order that's overdue stays open, with its dates unchanged, until the supplier replies.
- Days are in the years 0 to 9999. To keep totals and dates from overflowing, a list price is at most 4,294,967,295 cents, and a request's or a wish's quantity and a lead time are at most 65,535.
