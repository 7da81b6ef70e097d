// Which currencies go together. Pay is never converted, so all the ads have to be in one.
import unicode

// `dollars` is a bare $, which doesn't say whose they are.
pub type Currency = unstated | dollars | named(Text)

pub fn from_name(name: Str) -> Currency {
  if name.is_empty() { :unstated } else { :named(unicode.upper(name)) }
}

pub fn from_sign_or_name(text: Str) -> Currency {
  match text {
    "$" => :dollars
    "£" => :named("GBP")
    "€" => :named("EUR")
    else => from_name(text)
  }
}

// Returns the more exact of the two, or none if they can't be the same currency.
pub fn in_common(a: Currency, b: Currency) -> Currency? {
  match (a, b) {
    (:unstated, other) | (other, :unstated) => other
    (:dollars, :named(name)) | (:named(name), :dollars) => if name is "USD" | "CAD" | "AUD"
        | "NZD" {
      :named(name)
    } else {
      none
    }
    else => if a == b { a } else { none }
  }
}

pub fn Currency.label(self) -> Text {
  match self {
    :unstated => "no currency"
    :dollars => "$"
    :named(name) => name
  }
}
