// Builds the bodies of requests. None of this uses the server's own types, so that a change to the
// API fails a test.
import json { Json, RawJson }

// A product as a manager sends it. Its fields have no limits, so a test can send a bad one.
pub data ProductBody is Json {
  name: Text,
  category: Text,
  amount: Int,
  unit: Text,
  price_cents: Int,
  attributes: Map<Text, RawJson>,
  earlier_categories: List<Text>? = none,
}

// A new attribute goes last, and one that the product already has keeps its place.
pub fn ProductBody.with_value<T: Json>(take self, attribute: Str, value: T) -> ProductBody {
  @attributes[attribute] = json.encode_raw(value)
  self
}

pub fn ProductBody.without_value(take self, attribute: Str) -> ProductBody {
  @attributes.retain((name, _) => name != attribute)
  self
}

pub fn ProductBody.in_category(self, category: Str) -> ProductBody {
  ProductBody { ..self, category }
}

pub fn ProductBody.json(self) -> Text { json.encode(self) }

// A category. `rules` is a JSON object, and each range is a `min` and a `max`.
pub fn profile(
  name: Str,
  rules: Str,
  amount_percent: (Int, Int) = (90, 125),
  price_percent: (Int, Int) = (0, 130),
) -> Text {
  json.object()
    .put("name", name)
    .raw("attributes", rules)
    .object("amount_percent", range(amount_percent))
    .object("price_percent", range(price_percent))
    .finish()
}

pub fn range(ends: (Int, Int)) -> json.Writer {
  json.object().put("min", ends.0).put("max", ends.1)
}

data Question is Json { sku: Text, customer: Text, quantity: Int?, limit: Int? }

// Asks a store for substitutes. A number that isn't given isn't sent.
pub fn question(sku: Str, customer: Str, quantity: Int? = none, limit: Int? = none) -> Text {
  json.encode(Question { sku, customer, quantity, limit })
}

// `must` is a JSON object.
pub fn restriction(attribute: Str, must: Str, category: Str? = none) -> Text {
  scope = if category is some(id) { ",\"category\":\"{id}\"" } else { "" }
  "\{\"attribute\":\"{attribute}\",\"must\":{must}{scope}}"
}

pub fn listing(restrictions: [Str]) -> Text { "\{\"restrictions\":[{restrictions.join(",")}]}" }

// `lines` is a JSON object.
pub fn placement(customer: Str, lines: Str, store: Str = "north") -> Text {
  "\{\"store\":\"{store}\",\"customer\":\"{customer}\",\"lines\":{lines}}"
}

// `picks` is JSON, and isn't sent if it's empty.
pub fn bag(found: Int, picks: Str = "") -> Text {
  if picks.is_empty() { "\{\"found\":{found}}" } else { "\{\"found\":{found},\"picks\":{picks}}" }
}
