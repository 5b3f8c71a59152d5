// Works out how many packs of some given products come nearest to what was ordered.
import ./category { Category }
import ./closeness { Score }
import ./product { Product }
import ./promises

pub type Quantity = Int where 1 <= it <= 1_000

// A product that may be offered. It's frozen because many baskets share it.
pub data Candidate { sku: Text, product: Product, stock: Size, closeness: Score }

// The packs of one product in a basket.
pub data Portion { candidate: Frozen<Candidate>, packs: Int }

pub data Basket {
  portions: List<Portion> = [],
  amount: Int = 0,
  price_cents: Int = 0,
  packs: Int = 0,
}

// What a basket should hold, and its limits, which include their ends.
pub data Need {
  amount: Int,
  min_amount: Int,
  max_amount: Int,
  min_price: Int,
  max_price: Int,
  max_packs: Int,
}

// The limits are rounded inward, so that rounding never lets a basket past a percentage.
pub fn Need.new(category: Category, ordered: Product, quantity: Quantity) -> Need {
  (amount, price) = (ordered.amount * quantity, ordered.price_cents * quantity)
  Need {
    amount,
    min_amount: (amount * category.amount_percent.min).ceil_div(100),
    max_amount: amount * category.amount_percent.max / 100,
    min_price: (price * category.price_percent.min).ceil_div(100),
    max_price: price * category.price_percent.max / 100,
    max_packs: category.max_packs_per_item * quantity,
  }
}

// What's left for the other products, once these packs are in the basket.
pub fn Need.after(self, product: Product, packs: Int) -> Need {
  (amount, price) = (product.amount * packs, product.price_cents * packs)
  Need {
    amount: @amount - amount,
    min_amount: @min_amount - amount,
    max_amount: @max_amount - amount,
    min_price: @min_price - price,
    max_price: @max_price - price,
    max_packs: @max_packs - packs,
  }
}

pub spec fn Need.allows(self, amount: Int, price_cents: Int, packs: Int) -> Bool {
  @min_amount <= amount <= @max_amount
    and @min_price <= price_cents <= @max_price
    and packs <= @max_packs
}

pub spec fn Basket.fits(self, need: Need) -> Bool {
  promises.adds_up(self)
    and need.allows(@amount, @price_cents, @packs)
    and every portion in @portions { 1 <= portion.packs <= portion.candidate.stock }
}

pub fn Need.gap(self, amount: Int) -> Int { (amount - @amount).abs() }

// The most packs of this product that are in stock and pass no upper limit.
pub fn Need.room_for(self, candidate: Candidate) -> Int {
  by_amount = @max_amount.floor_div(candidate.product.amount)
  by_price = @max_price.floor_div(candidate.product.price_cents)
  min(min(by_amount, by_price), min(@max_packs, candidate.stock))
}

pub spec fn Need.allows_count(self, candidate: Candidate, packs: Int) -> Bool {
  1 <= packs <= candidate.stock
    and @allows(packs * candidate.product.amount, packs * candidate.product.price_cents, packs)
}

pub spec fn Need.is_as_good(self, candidate: Candidate, packs: Int, other: Int) -> Bool {
  amount = candidate.product.amount
  ((packs * amount - @amount).abs(), packs) <= ((other * amount - @amount).abs(), other)
}

// Returns the allowed number of packs that comes nearest to the amount, or the lower of two that
// are equally near.
fn Need.best_count(self, candidate: Candidate) -> Int? {
  // A count is found whenever there is one, and no other is better.
  claim if result is some(packs) { @allows_count(candidate, packs) }
  claim every other: Int {
    if @allows_count(candidate, other) {
      result is some(packs) and @is_as_good(candidate, packs, other)
    }
  }

  Product { amount, price_cents, .. } = candidate.product
  fewest = max(1, max(@min_amount.ceil_div(amount), @min_price.ceil_div(price_cents)))
  most = @room_for(candidate)
  if fewest > most { return none }

  nearest = (2 * @amount - amount).ceil_div(2 * amount)
  nearest.clamp(fewest, most)
}

// Returns the best basket that has at least one pack of each of these products, and no others. Each
// count that it tries takes a step, and the answer means nothing once the steps have run out.
pub fn best_basket(need: Need, set: [Frozen<Candidate>], edit steps_left: Int) -> Basket? {
  require not set.is_empty()
  claim terminates
  claim if result is some(basket) {
    basket.fits(need)
      and basket.portions.size == set.size
      and every i, portion in basket.portions { identical(portion.candidate, set[i]) }
  }

  // One product alone gets its best count, however few steps are left.
  claim every other: Int {
    if set.size == 1 and need.allows_count(set[0], other) {
      result is some(basket) and need.is_as_good(set[0], basket.packs, other)
    }
  }

  steps_left -= 1
  (others, last) = (set[..set.size - 1], set[set.size - 1])
  if others.is_empty() {
    return with_portion(Basket {}, last, try need.best_count(last))
  }

  // Fewer than this can't reach the amount, even with all that the others can give.
  supply = others.sum(other => max(need.room_for(other), 0) * other.product.amount)
  fewest = max(1, (need.min_amount - supply).ceil_div(last.product.amount))

  var best: Basket? = none
  for packs in fewest..=need.room_for(last) {
    invariant if best is some(found) {
      found.fits(need)
        and found.portions.size == set.size
        and every i, portion in found.portions { identical(portion.candidate, set[i]) }
    }

    if steps_left <= 0 { break }

    // allow(deep-input): a mix has at most five products
    rest = best_basket(need.after(last.product, packs), others, edit steps_left) else continue
    basket = with_portion(rest, last, packs)
    if best is some(earlier) and cost(earlier, need) <= cost(basket, need) { continue }
    best = basket
  }

  best
}

pub fn with_portion(take basket: Basket, candidate: Frozen<Candidate>, packs: Int) -> Basket {
  basket.portions.push(Portion { candidate, packs })
  basket.amount += candidate.product.amount * packs
  basket.price_cents += candidate.product.price_cents * packs
  basket.packs += packs
  basket
}

// Lower is better: the nearest amount, then the least to pick, and then the lowest price.
pub fn cost(basket: Basket, need: Need) -> (Int, Int, Int, Int) {
  (need.gap(basket.amount), basket.portions.size, basket.packs, basket.price_cents)
}
