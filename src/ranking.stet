// Ranks the substitutes for a missing item.
import ./category { Category }
import ./closeness
import ./packs { Basket, Candidate, Need, Quantity }
import ./product { Product }
import ./promises
import ./restriction { Restriction }
import ./screening { Objection }
import ./search { Limit }

// `quantity` packs of the product are missing.
pub data Missing { sku: Text, product: Product, quantity: Quantity }

// One of the category's products, and how many packs of it the store has.
pub data Shelf { sku: Text, product: Product, stock: Size }

// `ruled_out` has an entry for each product that's in stock, and whose content won't do.
// `is_complete` is false if there were too many mixes to try them all.
pub data Ranking { baskets: List<Basket>, is_complete: Bool, ruled_out: List<Objection> }

pub fn rank(
  category: Category,
  restrictions: [Restriction],
  missing: Missing,
  shelves: [Shelf],
  limit: Limit,
  steps: Int = search.usual_steps,
) -> Ranking uses nothing {
  claim every basket in result.baskets {
    promises.adds_up(basket)
      and promises.is_in_range(basket.amount, basket.price_cents, basket.packs, category, missing)
  }

  claim every basket in result.baskets {
    every portion in basket.portions {
      promises.respects(restrictions, portion.candidate.product)
        and promises.is_fair(category, missing.product, portion.candidate.product)
        and promises.is_in_stock(portion, shelves)
        and portion.candidate.sku != missing.sku
        and portion.candidate.closeness
          == promises.closeness(category, missing.product, portion.candidate.product)
    }
  }

  claim if promises.lists_each_once(shelves) {
    every basket in result.baskets { promises.has_no_repeats(basket) }
  }

  claim every basket in result.baskets { 1 <= basket.portions.size <= category.max_products }
  claim result.baskets.size <= limit
  claim promises.is_in_order(result.baskets, promises.amount_of(missing))

  // A product that would do alone is only left out for better ones, even if the steps run out.
  claim promises.has_every_single(result.baskets, limit, shelves, category, restrictions, missing)

  var candidates = List<Frozen<Candidate>>(), ruled_out = List<Objection>()
  for at, shelf in shelves {
    invariant if promises.lists_each_once(shelves) { search.are_distinct(candidates) }
    invariant every candidate in candidates {
      candidate.closeness == promises.closeness(category, missing.product, candidate.product)
        and any earlier in shelves[..at] {
          is_from(candidate, earlier)
            and promises.is_suitable(earlier, category, restrictions, missing)
        }
    }

    invariant every earlier in shelves[..at] {
      if promises.is_suitable(earlier, category, restrictions, missing) {
        any candidate in candidates { is_from(candidate, earlier) }
      }
    }

    Shelf { sku, product, stock } = shelf

    // The picker has seen the missing item's shelf, so that outweighs its count.
    if sku == missing.sku or stock == 0 { continue }
    if screening.objection(category, restrictions, missing.product, product) is some(objection) {
      ruled_out.push(objection)
      continue
    }

    score = closeness.between(category, missing.product, product)
    candidates.push(Frozen.of(Candidate { sku, product, stock, closeness: score }))
  }

  need = Need(category, missing.product, missing.quantity)
  (baskets, is_complete) =
    search.best_baskets(need, candidates, category.max_products, limit, steps)
  Ranking { baskets, is_complete, ruled_out }
}

spec fn is_from(candidate: Candidate, shelf: Shelf) -> Bool {
  candidate.sku == shelf.sku
    and identical(candidate.product, shelf.product)
    and candidate.stock == shelf.stock
}
