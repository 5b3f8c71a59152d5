// Works out how many packs of some given products come nearest to what was ordered.
import ./category { Category }
import ./closeness { Score }
import ./product { Packs, Product }

pub type Quantity = Int where 1 <= it <= 1_000

// A product that may be offered. It's frozen because many baskets share it.
pub data Candidate { sku: Text, product: Product, stock: Packs, closeness: Score }

pub data Line { candidate: Frozen<Candidate>, packs: Int }
pub data Basket { lines: List<Line>, amount: Int, price_cents: Int, packs: Int }

// What a basket should hold, and its limits, which include their ends.
pub data Need {
  amount: Int,
  min_amount: Int,
  max_amount: Int,
  min_price: Int,
  max_price: Int,
  max_packs: Int,
}

// The limits are rounded inward, so that rounding never lets a basket past a percentage.
pub fn Need.new(category: Category, ordered: Product, quantity: Quantity) -> Need {
  (amount, price) = (ordered.amount * quantity, ordered.price_cents * quantity)
  Need {
    amount,
    min_amount: (amount * category.amount_percent.min).ceil_div(100),
    max_amount: amount * category.amount_percent.max / 100,
    min_price: (price * category.price_percent.min).ceil_div(100),
    max_price: price * category.price_percent.max / 100,
    max_packs: category.max_packs_per_item * quantity,
  }
}

// What's left for the other products, once these packs are in the basket.
pub fn Need.after(self, product: Product, packs: Int) -> Need {
  (amount, price) = (product.amount * packs, product.price_cents * packs)
  Need {
    amount: @amount - amount,
    min_amount: @min_amount - amount,
    max_amount: @max_amount - amount,
    min_price: @min_price - price,
    max_price: @max_price - price,
    max_packs: @max_packs - packs,
  }
}

pub fn Need.gap(self, amount: Int) -> Int { (amount - @amount).abs() }

// The most packs of this product that are in stock and pass no upper limit.
pub fn Need.room_for(self, candidate: Candidate) -> Int {
  by_amount = @max_amount.floor_div(candidate.product.amount)
  by_price = @max_price.floor_div(candidate.product.price_cents)
  min(min(by_amount, by_price), min(@max_packs, candidate.stock))
}

// Returns the allowed number of packs that comes nearest to the amount, or the lower of two that
// are equally near.
fn Need.best_count(self, candidate: Candidate) -> Int? {
  Product { amount, price_cents, .. } = candidate.product
  fewest = max(1, max(@min_amount.ceil_div(amount), @min_price.ceil_div(price_cents)))
  most = @room_for(candidate)
  if fewest > most { return none }

  nearest = (2 * @amount - amount).ceil_div(2 * amount)
  nearest.clamp(fewest, most)
}

// Returns the best basket of this product alone.
pub fn best_single(need: Need, candidate: Frozen<Candidate>) -> Basket? {
  packs = try need.best_count(candidate)
  Product { amount, price_cents, .. } = candidate.product
  Basket {
    lines: [Line { candidate, packs }],
    amount: amount * packs,
    price_cents: price_cents * packs,
    packs,
  }
}
