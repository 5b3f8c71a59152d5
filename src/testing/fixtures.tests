// Builds values for the tests that need no server.
import json
import ../attribute { Values }
import ../category { Category, Rules, Tolerance }
import ../product { Amount, Cents, Product }
import ../ranking { Ranking }

// `rules` is a JSON object. The category allows 90% to 125% of the amount, at up to 130% of the
// price.
pub fn category_with(rules: Str) -> Category {
  Category {
    name: "Milk",
    attributes: json.decode<Rules>(rules),
    amount_percent: Tolerance { min: 90, max: 125 },
    price_percent: Tolerance { min: 0, max: 130 },
  }
}

// `values` is a JSON object.
pub fn product_with(values: Str, amount: Amount = 1_000, price_cents: Cents = 200) -> Product {
  attributes = Frozen.of(json.decode<Values>(values))
  Product { name: "Milk", category: "milk", amount, unit: :ml, price_cents, attributes }
}

// Writes each basket as in "2 a + 1 b".
pub fn written(ranking: Ranking) -> List<Text> {
  ranking.baskets.map(basket => {
    basket.portions.map(portion => "{portion.packs} {portion.candidate.sku}").join(" + ")
  })
}
