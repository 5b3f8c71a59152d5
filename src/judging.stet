// Judges a substitute that a picker has chosen, which needn't have been suggested.
import ./category { Category }
import ./closeness
import ./packs { Basket, Candidate, Portion, Need }
import ./product { Packs, Product }
import ./promises
import ./ranking { Missing }
import ./restriction { Restriction }
import ./screening

pub type Positive = Int where it >= 1
pub data Chosen { sku: Text, product: Product, packs: Positive }

// Returns the basket that a ranking would make of these packs, or none if they break a rule of a
// suggestion. Whether they're in stock is left to the caller.
pub fn basket_of(
  category: Category,
  restrictions: [Restriction],
  missing: Missing,
  chosen: [Chosen],
) -> Basket? uses nothing {
  claim if result is some(basket) {
    promises.adds_up(basket)
      and promises.is_in_range(basket.amount, basket.price_cents, basket.packs, category, missing)
      and basket.portions.size == chosen.size <= category.max_products
      and every portion in basket.portions {
        any it in chosen { is_portion_for(portion, it, category, missing) }
          and promises.may_replace(
            portion.candidate.sku, portion.candidate.product, category, restrictions, missing,
          )
      }
  }

  claim if are_distinct(chosen) and result is some(basket) { promises.has_no_repeats(basket) }

  if chosen.size > category.max_products { return none }

  var basket = Basket {}
  for at, it in chosen {
    invariant promises.adds_up(basket) and basket.portions.size == at
    invariant every i, portion in basket.portions {
      is_portion_for(portion, chosen[i], category, missing)
        and promises.may_replace(
          portion.candidate.sku, portion.candidate.product, category, restrictions, missing,
        )
    }

    Chosen { sku, product, .. } = it
    count = try Packs.of(it.packs)  // No profile allows nearly as many as a count can hold.
    if sku == missing.sku or product.category != missing.product.category { return none }
    if screening.objection(category, restrictions, missing.product, product) is not none {
      return none
    }

    score = closeness.between(category, missing.product, product)
    candidate = Candidate { sku, product, stock: count, closeness: score }
    basket = packs.with_portion(basket, Frozen.of(candidate), count)
  }

  need = Need(category, missing.product, missing.quantity)
  is_in_range = need.min_amount <= basket.amount <= need.max_amount
    and need.min_price <= basket.price_cents <= need.max_price
    and basket.packs <= need.max_packs
  if not is_in_range { return none }

  basket.portions.sort_by(portion => (-portion.candidate.closeness, portion.candidate.sku[..]))
  basket
}

pub spec fn is_portion_for(
  portion: Portion,
  chosen: Chosen,
  category: Category,
  missing: Missing,
) -> Bool {
  portion.candidate.sku == chosen.sku
    and identical(portion.candidate.product, chosen.product)
    and portion.packs == chosen.packs
    and portion.candidate.closeness == promises.closeness(category, missing.product, chosen.product)
}

pub spec fn are_distinct(chosen: [Chosen]) -> Bool {
  every j in 0..chosen.size {
    every i in 0..j { chosen[i].sku != chosen[j].sku }
  }
}
