// What a picker is told. These types are apart from the stored ones, so that a new stored field
// isn't sent by accident.
import json { Json }
import ./packs { Basket, Line }
import ./product { Unit }
import ./ranking { Missing, Ranking }
import ./search

// `ruled_out` counts the products in stock whose content won't do, by reason. It doesn't name them,
// as that would spell out the customer's restrictions.
pub data Answer {
  ordered: Order,
  suggestions: List<Suggestion>,
  complete: Bool,
  ruled_out: Map<Text, Int>,
}

pub Answer is Json

// Here and in a Suggestion, `amount` and `price_cents` are totals.
pub data Order { sku: Text, name: Text, packs: Int, amount: Int, unit: Unit, price_cents: Int }

pub data Suggestion { picks: List<Pick>, closeness_percent: Tenths, amount: Int, price_cents: Int }

pub data Pick { sku: Text, name: Text, packs: Int, pack_amount: Int, pack_price_cents: Int }

pub type Tenths = Decimal(1)

pub fn of(missing: Missing, ranking: Ranking) -> Answer {
  Missing { sku, product, quantity } = missing
  ordered = Order {
    sku,
    name: product.name,
    packs: quantity,
    amount: product.amount * quantity,
    unit: product.unit,
    price_cents: product.price_cents * quantity,
  }

  var ruled_out = Map<Text, Int>()
  for objection in ranking.ruled_out { ruled_out.increment(objection.name) }

  suggestions = ranking.baskets.map(basket => suggest(basket))
  Answer { ordered, suggestions, complete: ranking.is_complete, ruled_out }
}

fn suggest(basket: Basket) -> Suggestion {
  Suggestion {
    picks: basket.lines.map(line => pick(line)),
    closeness_percent: Tenths.units(search.closeness_of(basket)),
    amount: basket.amount,
    price_cents: basket.price_cents,
  }
}

fn pick(line: Line) -> Pick {
  product = line.candidate.product
  Pick {
    sku: line.candidate.sku,
    name: product.name,
    packs: line.packs,
    pack_amount: product.amount,
    pack_price_cents: product.price_cents,
  }
}
