// Which suppliers carry which titles, and which of them a copy should come from.

import json { Json }
import ./units { Cents, Day, Discount, Fee, LeadDays, Price, PromisedDay }

// One copy's price after its discount. Suppliers round differently, so it's rounded down where it
// counts toward a minimum, and up where it's charged.
pub data NetPrice { counted: Price, charged: Price } where counted <= charged <= counted + 1

// Prices are much of a save, so each is written as just a pair.
pub NetPrice is StandIn {
  fn stand_in(self) -> (Price, Price) { (@counted, @charged) }

  rejection = "must be a price rounded down and then up"

  fn from_stand_in(take pair: (Price, Price)) -> NetPrice? {
    (counted, charged) = pair
    if counted <= charged <= counted + 1 { NetPrice { counted, charged } } else { none }
  }
}

// What it takes to get one copy of a title from one supplier. `price` is what's charged.
pub data Quote { supplier: Text, price: Price, lead_days: LeadDays }

// A supplier's terms, and its prices by ISBN after the discount. `reported` has the greatest day on
// which it reported each title unavailable. That's never dropped, since `today` needn't rise.
pub data Terms {
  minimum: Cents,
  lead_days: LeadDays,
  fee: Fee = 0,
  prices: Map<Text, NetPrice> = Map(),
  reported: Map<Text, Day> = Map(),
}

pub Terms is Json {
  version = 2

  // This is the first of the upgrades that pool/older_saves.stet lists.
  fn upgrade(take old: TermsV1) -> Terms {
    var prices = Map<Text, NetPrice>()
    for isbn, price in old.prices { prices[isbn] = NetPrice { counted: price, charged: price } }
    Terms { minimum: old.minimum, lead_days: old.lead_days, prices }
  }
}

data TermsV1 { minimum: Cents, lead_days: LeadDays, prices: Map<Text, Price> = Map() }
pub TermsV1 is Json

pub spec fn Terms.counted(self, isbn: Str) -> Int { @prices.get(isbn)?.counted else 0 }

pub fn Terms.never_charges_shipping(self) -> Bool { @fee == 0 or @minimum == 0 }

pub data Catalog { suppliers: Map<Text, Terms> = Map() }

// Adds a supplier, or changes its terms and keeps its prices.
pub fn Catalog.put_supplier(edit self, name: Str, minimum: Cents, lead_days: LeadDays, fee: Fee) {
  edit terms = @suppliers.get_or_insert(name, Terms { minimum, lead_days })
  terms.minimum = minimum
  terms.lead_days = lead_days
  terms.fee = fee
}

// Until its `today` is this many days after a report's, a price list that still has the title is
// taken to be stale.
const days_stale = 7

// Sets a supplier's price for a title, unless it has lately reported that title unavailable.
pub fn Catalog.put_offer(edit self, supplier: Str, isbn: Str, price: NetPrice, today: Day) {
  edit terms = @suppliers[supplier]
  if terms.reported.get(isbn) is some(day) and today < day + days_stale { return }
  terms.prices[isbn] = price
}

pub fn Catalog.withdraw(edit self, supplier: Str, isbn: Str) {
  _ = @suppliers[supplier].prices.swap_remove(isbn)
}

pub fn Catalog.report_unavailable(edit self, supplier: Str, isbn: Str, today: Day) {
  @withdraw(supplier, isbn)
  edit greatest = @suppliers[supplier].reported.get_or_insert(isbn, today)
  greatest = max(greatest, today)
}

pub spec fn Catalog.reported_on(self, supplier: Str, isbn: Str) -> Day? {
  if @suppliers.get(supplier) is some(terms) { terms.reported.get(isbn) } else { none }
}

pub spec fn Catalog.skips(self, supplier: Str, isbn: Str, today: Int) -> Bool {
  @reported_on(supplier, isbn) is some(day) and today < day + 7
}

pub spec fn Catalog.price(self, supplier: Str, isbn: Str) -> NetPrice? {
  if @suppliers.get(supplier) is some(terms) { terms.prices.get(isbn) } else { none }
}

// Says whether the suppliers are those of `was`, with the same minimums, lead times and fees.
pub spec fn Catalog.has_terms_of(self, was: Catalog) -> Bool {
  every name: Text {
    @suppliers.get(name)?.minimum == was.suppliers.get(name)?.minimum
      and @suppliers.get(name)?.lead_days == was.suppliers.get(name)?.lead_days
      and @suppliers.get(name)?.fee == was.suppliers.get(name)?.fee
  }
}

// Says whether this is `was`, less one supplier's offer of one title.
pub spec fn Catalog.is_without(self, was: Catalog, supplier: Str, isbn: Str) -> Bool {
  @has_terms_of(was) and every name: Text {
    every title: Text {
      @price(name, title)
        == if name == supplier and title == isbn { none } else { was.price(name, title) }
    }
  }
}

// Says whether a quote gives a supplier's terms for a title as they stand.
pub spec fn Catalog.is_current(self, isbn: Str, quote: Quote) -> Bool {
  @suppliers.get(quote.supplier) is some(terms)
    and terms.lead_days == quote.lead_days
    and terms.prices.get(isbn)?.charged == quote.price
}

pub spec fn Catalog.has_fees(self) -> Bool {
  any _, terms in @suppliers { terms.fee > 0 }
}

pub spec fn Catalog.carries(self, isbn: Str) -> Bool {
  any _, terms in @suppliers { terms.prices.has(isbn) }
}

// Returns a quote from each supplier that carries the title, in the order that they were added.
pub fn Catalog.quotes(self, isbn: Str) -> List<Quote> {
  claim result.is_empty() == not @carries(isbn)
  claim every quote in result { @is_current(isbn, quote) }
  claim every quote: Quote {
    if @is_current(isbn, quote) { result.has(quote) }
  }

  @suppliers.filter_map((supplier, terms) => {
    price = try terms.prices.get(isbn)
    Quote { supplier, price: price.charged, lead_days: terms.lead_days }
  })
}

pub fn net_price(list_price: Price, discount: Discount) -> NetPrice {
  claim 0 <= list_price * (10_000 - discount) - result.counted * 10_000 < 10_000
  claim 0 <= result.charged * 10_000 - list_price * (10_000 - discount) < 10_000

  exact = list_price * (10_000 - discount)
  NetPrice { counted: exact / 10_000, charged: exact.ceil_div(10_000) }
}

// Where a copy should come from, and the date that it can then be promised for.
pub data Route { quote: Quote, promised: PromisedDay }

// Chooses the cheapest quote that keeps a promise, after putting the promise off if none can. A tie
// goes to the faster supplier, and then to the earlier quote. The suppliers in `last_resorts` come
// after all the others, whatever their prices.
pub fn choose(
  quotes: [Quote],
  promised: PromisedDay,
  today: Day,
  last_resorts: [Text] = [],
) -> Route? {
  claim (result is none) == quotes.is_empty()
  claim if result is some(route) {
    quotes.has(route.quote)
      and today + route.quote.lead_days <= route.promised
      and route.promised >= promised
  }

  // A date is only put off if nobody can keep it, and by no more than it has to be.
  claim if result is some(route) and route.promised != promised {
    every quote in quotes { route.promised <= today + quote.lead_days }
  }

  // Of those who could deliver by that date, it's only a last resort if they all are, and none of
  // its own kind is cheaper.
  claim if result is some(route) {
    every quote in quotes {
      if today + quote.lead_days <= route.promised {
        if last_resorts.has(route.quote.supplier) {
          last_resorts.has(quote.supplier) and route.quote.price <= quote.price
        } else {
          last_resorts.has(quote.supplier) or route.quote.price <= quote.price
        }
      }
    }
  }

  fastest = try quotes.min_by(quote => quote.lead_days)
  deadline = max(promised, today + fastest.lead_days)

  // The late quotes are ranked last, since filtering them out would copy the rest.
  best = try quotes.min_by(quote => {
    is_late = today + quote.lead_days > deadline
    (is_late, is_late or last_resorts.has(quote.supplier), quote.price, quote.lead_days)
  })

  Route { quote: best, promised: deadline }
}
