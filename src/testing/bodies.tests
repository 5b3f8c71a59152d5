// Builds the bodies of requests. None of this uses the server's own types, so that a change to the
// API fails a test.
import json { Json }

data Question is Json { sku: Text, customer: Text, quantity: Int?, limit: Int? }

// Asks a store for substitutes. A number that isn't given isn't sent.
pub fn question(sku: Str, customer: Str, quantity: Int? = none, limit: Int? = none) -> Text {
  json.encode(Question { sku, customer, quantity, limit })
}

// `must` is a JSON object.
pub fn restriction(attribute: Str, must: Str, category: Str? = none) -> Text {
  scope = if category is some(id) { ",\"category\":\"{id}\"" } else { "" }
  "\{\"attribute\":\"{attribute}\",\"must\":{must}{scope}}"
}

pub fn listing(restrictions: [Str]) -> Text { "\{\"restrictions\":[{restrictions.join(",")}]}" }

// `lines` is a JSON object.
pub fn placement(customer: Str, lines: Str, store: Str = "north") -> Text {
  "\{\"store\":\"{store}\",\"customer\":\"{customer}\",\"lines\":{lines}}"
}

// `picks` is JSON, and isn't sent if it's empty.
pub fn bag(found: Int, picks: Str = "") -> Text {
  if picks.is_empty() { "\{\"found\":{found}}" } else { "\{\"found\":{found},\"picks\":{picks}}" }
}
