// Why a call was refused.

pub type Refusal =
  | out_of_range(Text)
  | blank(Text)
  | unknown_supplier(Text)
  | not_carried(Text)
  | too_soon(Text)
  | duplicate_request(Text)
  | unknown_request(Text)
  | already_spent(Int)
  | unknown_order(Int)
  | not_awaited(Text)
  | duplicate_reply(Text)
  | conflicting_reply(reference: Text, taken: Int)
  | bad_save(Text)

pub Refusal is Shown {
  fn text(self) -> Text {
    match self {
      :out_of_range(what) => "the {what} is out of range"
      :blank(what) => "the {what} is blank"
      :unknown_supplier(name) => "there's no supplier named {name}"
      :not_carried(isbn) => "no supplier carries {isbn}"
      :too_soon(isbn) => "no supplier can deliver {isbn} by the promised day"
      :duplicate_request(id) => "there's already a request {id}"
      :unknown_request(id) => "there's no request {id}"
      :already_spent(cents) => "{cents} cents of the stock budget are already spent"
      :unknown_order(number) => "there's no order {number}"
      :not_awaited(isbn) => "the order isn't waiting for that many copies of {isbn}"
      :duplicate_reply(reference) => "reply {reference} has already been taken"
      :conflicting_reply(reference, taken) =>
        "conflicting reply: {reference} has already been taken with a quantity of {taken}"
      :bad_save(why) => "the saved pool can't be read: {why}"
    }
  }
}

// Says what was wrong, for a caller in another language.
export fn Refusal.message(self) -> Text { @text() }
