// The calls that change suppliers' terms and titles. Each then routes every waiting copy afresh.

part of pooler

// `minimum` is what an order has to come to, at rounded-down prices, to ship free. Any other
// pays the `fee`.
pub data Supplier { name: Text, minimum: Int, lead_days: Int, fee: Int = 0 }

// A title that a supplier has. `discount` is in hundredths of a percent.
pub data Offer { supplier: Text, isbn: Text, list_price: Int, discount: Int }

// Adds a supplier, or changes its terms.
export fn Pool.put_supplier(edit self, supplier: Supplier, today: Int) -> List<Notice>
    fails Refusal {
  claim succeeds
    == (is_day(today)
      and not supplier.name.is_blank()
      and supplier.minimum >= 0
      and 0 <= supplier.lead_days <= 65_535
      and 0 <= supplier.fee <= 4_294_967_295)
  claim if succeeds { is_rerouted(old @items, @items, @catalog, today) }
  claim if succeeds { announces_moves(result, old @items, @items) }

  // The supplier has those terms, and no other terms or offers change.
  claim if succeeds {
    @catalog.suppliers.get(supplier.name) is some(terms)
      and terms.minimum == supplier.minimum
      and terms.lead_days == supplier.lead_days
      and terms.fee == supplier.fee
  }

  claim every name: Text {
    (name == supplier.name or @catalog.suppliers.get(name) == (old @catalog).suppliers.get(name))
      and every isbn: Text {
        @catalog.price(name, isbn) == (old @catalog).price(name, isbn)
      }
  }

  day = checked_day(today)
  if supplier.name.is_blank() { fail :blank("supplier's name") }
  minimum = Cents.of(supplier.minimum) else fail :out_of_range("minimum")
  lead_days = LeadDays.of(supplier.lead_days) else fail :out_of_range("lead time")
  fee = Fee.of(supplier.fee) else fail :out_of_range("shipping fee")

  if not @catalog.suppliers.has(supplier.name) { @supplier_order.push(supplier.name) }
  @catalog.put_supplier(supplier.name, minimum, lead_days, fee)
  reroute(edit @items, @catalog, day)
}

// Adds titles to suppliers' lists, or changes their prices. An offer is skipped until `today` is
// seven days after the `today` of its supplier's report that the title was unavailable.
export fn Pool.put_offers(edit self, offers: [Offer], today: Int) -> List<Notice> fails Refusal {
  claim succeeds
    == (is_day(today) and every offer in offers {
      (old @catalog).suppliers.has(offer.supplier)
        and not offer.isbn.is_blank()
        and 0 <= offer.list_price <= 4_294_967_295
        and 0 <= offer.discount <= 10_000
    })

  claim if succeeds { is_rerouted(old @items, @items, @catalog, today) }
  claim if succeeds { announces_moves(result, old @items, @items) }

  // Each title that isn't skipped is now carried, at an offer's price less its discount. Every
  // other price is as it was, so no title goes back to a supplier that has just reported it
  // unavailable.
  claim @catalog.has_terms_of(old @catalog)
  claim if succeeds {
    every offer in offers {
      (old @catalog).skips(offer.supplier, offer.isbn, today)
        or @catalog.price(offer.supplier, offer.isbn) is not none
    }
  }

  claim every name: Text {
    every isbn: Text {
      if succeeds
          and not (old @catalog).skips(name, isbn, today)
          and any offer in offers { offer.supplier == name and offer.isbn == isbn } {
        any offer in offers {
          offer.supplier == name
            and offer.isbn == isbn
            and offer.comes_to(@catalog.price(name, isbn))
        }
      } else {
        @catalog.price(name, isbn) == (old @catalog).price(name, isbn)
      }
    }
  }

  day = checked_day(today)
  prices = offers.map(offer => @checked_price(offer))

  for at, offer in offers {
    invariant every name: Text {
      every isbn: Text {
        if not (old @catalog).skips(name, isbn, today)
            and any done in offers[..at] { done.supplier == name and done.isbn == isbn } {
          any i, done in offers[..at] {
            done.supplier == name and done.isbn == isbn and @catalog.price(name, isbn) == prices[i]
          }
        } else {
          @catalog.price(name, isbn) == (old @catalog).price(name, isbn)
        }
      }
    }

    @catalog.put_offer(offer.supplier, offer.isbn, prices[at], day)
  }

  reroute(edit @items, @catalog, day)
}

// Says whether a price is the offer's after its discount, rounded down and up to a whole cent.
spec fn Offer.comes_to(self, price: NetPrice?) -> Bool {
  price is some(net)
    and 0 <= @list_price * (10_000 - @discount) - net.counted * 10_000 < 10_000
    and 0 <= net.charged * 10_000 - @list_price * (10_000 - @discount) < 10_000
}

fn Pool.checked_price(self, offer: Offer) -> NetPrice fails Refusal {
  if not @catalog.suppliers.has(offer.supplier) { fail :unknown_supplier(offer.supplier) }
  if offer.isbn.is_blank() { fail :blank("ISBN") }
  list_price = Price.of(offer.list_price) else fail :out_of_range("list price")
  discount = Discount.of(offer.discount) else fail :out_of_range("discount")
  net_price(list_price, discount)
}

// Takes a title off a supplier's list, until it's offered again.
export fn Pool.withdraw(edit self, supplier: Str, isbn: Str, today: Int) -> List<Notice>
    fails Refusal {
  claim succeeds == (is_day(today) and (old @catalog).suppliers.has(supplier))
  claim if succeeds { is_rerouted(old @items, @items, @catalog, today) }
  claim if succeeds { announces_moves(result, old @items, @items) }
  claim if succeeds { @catalog.is_without(old @catalog, supplier, isbn) }

  day = checked_day(today)
  if not @catalog.suppliers.has(supplier) { fail :unknown_supplier(supplier) }

  @catalog.withdraw(supplier, isbn)
  reroute(edit @items, @catalog, day)
}
