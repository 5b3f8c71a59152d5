// Judges a substitute that a picker has chosen, which needn't have been suggested.
import ./category { Category }
import ./closeness
import ./packs { Basket, Candidate, Need }
import ./product { Packs, Product }
import ./ranking { Missing }
import ./restriction { Restriction }
import ./screening

pub type Positive = Int where it >= 1
pub data Chosen { sku: Text, product: Product, packs: Positive }

// Returns the basket that a ranking would make of these packs, or none if they break a rule of a
// suggestion. Whether they're in stock is left to the caller.
pub fn basket_of(
  category: Category,
  restrictions: [Restriction],
  missing: Missing,
  chosen: [Chosen],
) -> Basket? uses nothing {
  if chosen.size > category.max_products { return none }

  var basket = Basket {}
  for it in chosen {
    Chosen { sku, product, .. } = it
    count = try Packs.of(it.packs)  // No profile allows nearly as many as a count can hold.
    if sku == missing.sku or product.category != missing.product.category { return none }
    if screening.objection(category, restrictions, missing.product, product) is not none {
      return none
    }

    score = closeness.between(category, missing.product, product)
    candidate = Candidate { sku, product, stock: count, closeness: score }
    basket = packs.with_line(basket, Frozen.of(candidate), count)
  }

  need = Need(category, missing.product, missing.quantity)
  is_in_range = need.min_amount <= basket.amount <= need.max_amount
    and need.min_price <= basket.price_cents <= need.max_price
    and basket.packs <= need.max_packs
  if not is_in_range { return none }

  basket.lines.sort_by(line => (-line.candidate.closeness, line.candidate.sku[..]))
  basket
}
