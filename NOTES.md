# Notes

## Open questions
- **When is a basket topped up?** The spec doesn't say. Here it's only when a promise forces out a basket that's short of free shipping, and only if the top-up gets it there. Topping up sooner would get books to customers sooner, but would spend the budget on gaps that later requests might have filled.
- **Does the stock budget have a period?** Here it's one total for the life of the pool, which the shop can raise, or lower as far as what's spent. For a monthly allowance, set it each month to what's spent plus the allowance.
- **Should shipping fees affect the choice of supplier?** Here they don't. A copy goes to the cheapest supplier that keeps its promise, even if a dearer one's basket is about to ship free.
- **Who pays for a copy that's canceled after it was ordered?** Here it still comes, and it isn't charged to the stock budget, since it wasn't a top-up.

## Rules that must always hold
1. Each requested copy is in exactly one basket, on one order or closed. None is lost or ordered twice.
2. A basket is never held past the last day that keeps its promises.
3. A basket is held until it ships free or a promise forces it out, and no longer.
4. Topping up never spends more than the shop's stock budget, counted in whole cents.
5. Topping up only buys stock that the shop wanted.
6. A book that's reported unavailable moves to another basket if anyone carries it, and a customer's date never changes without a notice.
