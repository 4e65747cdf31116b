// Why a call was refused.

pub type Refusal = out_of_range(Text) | blank(Text) | unknown_supplier(Text) | not_carried(Text)

pub Refusal is Shown {
  fn text(self) -> Text {
    match self {
      :out_of_range(what) => "the {what} is out of range"
      :blank(what) => "the {what} is blank"
      :unknown_supplier(name) => "there's no supplier named {name}"
      :not_carried(isbn) => "no supplier carries {isbn}"
    }
  }
}
