// The calls that say what the shop wants for its shelves, and what it may spend on that.

part of pooler

pub data StockBudget { limit: Cents, spent: Cents }

// Sets how many more copies of a title the shop wants for its shelves, which may be 0.
export fn Pool.want_stock(edit self, isbn: Str, quantity: Int) fails Refusal {
  claim succeeds == (not isbn.is_blank() and 0 <= quantity <= 65_535)
  claim if succeeds {
    every title: Text {
      @wanted_stock(title) == if title == isbn { quantity } else { (old self).wanted_stock(title) }
    }
  }

  if isbn.is_blank() { fail :blank("ISBN") }
  wanted: Size = if quantity == 0 { 0 } else { checked_quantity(quantity) }
  if not @wishes.has(isbn) { @wish_order.push(isbn) }
  @wishes[isbn] = wanted
}

export fn Pool.wanted_stock(self, isbn: Str) -> Int { @wishes.get(isbn) else 0 }

// Sets the most that top-ups may cost in all, counting those that have been ordered already.
export fn Pool.set_stock_budget(edit self, cents: Int) fails Refusal {
  claim succeeds == (cents >= exact_stock_spent(@orders))
  claim if succeeds { @budget == cents }

  budget = Cents.of(cents) else fail :out_of_range("budget")
  spent = stock_spent(@orders)
  if budget < spent { fail :already_spent(spent) }

  @budget = budget
}

export fn Pool.stock_budget(self) -> StockBudget {
  claim result.limit == @budget and result.spent == exact_stock_spent(@orders)

  StockBudget { limit: @budget, spent: stock_spent(@orders) }
}
