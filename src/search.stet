// Finds the best baskets that can be made from the products that passed screening.
import ./closeness { Score }
import ./packs { Basket, Candidate, Need }

pub type Limit = Int where 1 <= it <= 50

pub fn best_baskets(need: Need, candidates: [Frozen<Candidate>], limit: Limit) -> List<Basket> {
  var best = List<Basket>()
  for candidate in candidates {
    if packs.best_single(need, candidate) is some(basket) { keep(edit best, basket, need, limit) }
  }

  best
}

fn keep(edit best: List<Basket>, take basket: Basket, need: Need, limit: Limit) {
  place = best.find_where(other => outranks(basket, other, need)) else best.size
  best.insert(place, basket)
  best.truncate(limit)
}

// No two baskets have the same SKUs, so there are no ties.
fn outranks(a: Basket, b: Basket, need: Need) -> Bool {
  (first, second) = (standing(a, need), standing(b, need))
  if first == second { skus(a) < skus(b) } else { first < second }
}

// Lower is better: the closest content, the nearest amount, the least to pick, and the lowest
// price.
fn standing(basket: Basket, need: Need) -> (Int, Int, Int, Int, Int) {
  (
    -closeness_of(basket),
    need.gap(basket.amount),
    basket.lines.size,
    basket.packs,
    basket.price_cents,
  )
}

// A basket is only as close as its least close product.
pub fn closeness_of(basket: Basket) -> Score {
  basket.lines.map(line => line.candidate.closeness).min() else panic("a basket is never empty")
}

fn skus(basket: Basket) -> List<Text> { basket.lines.map(line => line.candidate.sku).sorted() }
