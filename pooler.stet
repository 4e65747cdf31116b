// Pools a bookshop's special orders into a basket for each supplier.
//
// The exports take plain Ints and refuse those that are out of range, since a broken `where` would
// stop a call from C and cost the caller its pool.

import ./core/catalog { Catalog, net_price }
import ./core/refusal { Refusal }
import ./core/units { Cents, Day, Discount, LeadDays, Price }

// `minimum` is what an order has to come to, after discounts, to ship free.
pub data Supplier { name: Text, minimum: Int, lead_days: Int }

// A title that a supplier has. `discount` is in hundredths of a percent.
pub data Offer { supplier: Text, isbn: Text, list_price: Int, discount: Int }

pub type Pool { catalog: Catalog = Catalog {} }

export fn Pool.new() -> Pool { Pool {} }

// Adds a supplier, or changes its terms.
export fn Pool.put_supplier(edit self, supplier: Supplier) fails Refusal {
  if supplier.name.is_blank() { fail :blank("supplier's name") }
  minimum = Cents.of(supplier.minimum) else fail :out_of_range("minimum")
  lead_days = LeadDays.of(supplier.lead_days) else fail :out_of_range("lead time")

  @catalog.put_supplier(supplier.name, minimum, lead_days)
}

// Adds titles to suppliers' lists, or changes their prices.
export fn Pool.put_offers(edit self, offers: [Offer]) fails Refusal {
  prices = offers.map(offer => @checked_price(offer))

  for at, offer in offers {
    @catalog.suppliers[offer.supplier].prices[offer.isbn] = prices[at]
  }
}

fn Pool.checked_price(self, offer: Offer) -> Price fails Refusal {
  if not @catalog.suppliers.has(offer.supplier) { fail :unknown_supplier(offer.supplier) }
  if offer.isbn.is_blank() { fail :blank("ISBN") }
  list_price = Price.of(offer.list_price) else fail :out_of_range("list price")
  discount = Discount.of(offer.discount) else fail :out_of_range("discount")
  net_price(list_price, discount)
}

// Returns the earliest day that a title can be promised for, if it's ordered today.
export fn Pool.earliest(self, isbn: Str, today: Int) -> Int fails Refusal {
  day = checked_day(today)
  quotes = @catalog.quotes(isbn)
  fastest = quotes.min_by(quote => quote.lead_days) else fail :not_carried(isbn)
  day + fastest.lead_days
}

fn checked_day(day: Int) -> Day fails Refusal { Day.of(day) else fail :out_of_range("day") }
