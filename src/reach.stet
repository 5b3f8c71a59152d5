// Tells when some products can't be part of a basket, without trying their counts.
//
// A yardstick gives packs points for their amount, and takes points off for their price and their
// number. Whatever its weights are, a basket that keeps to the limits scores at least as much as
// the least amount would, at the highest price and in the most packs. So if products fall short of
// that even at their best, no counts of them will do.
import ./packs { Candidate, Need }

type Weight = i128 where it >= 0

data Yardstick { per_amount: Weight, per_cent: Weight = 0, per_pack: Weight = 0 }

fn Yardstick.score(self, amount: Int, price_cents: Int, packs: Int) -> i128 {
  @per_amount * amount - @per_cent * price_cents - @per_pack * packs
}

fn Yardstick.least_for_basket(self, need: Need) -> i128 {
  @score(need.min_amount, need.max_price, need.max_packs)
}

// The most that a product can add to a basket, which has at least one pack of it.
fn Yardstick.most_from(self, need: Need, candidate: Candidate) -> i128 {
  one_pack = @score(candidate.product.amount, candidate.product.price_cents, 1)
  max(one_pack, one_pack * need.room_for(candidate))
}

const yardstick_count = 7

// The first shows up too little stock, the second packs that are too small, and the rest high
// prices. Other weights would change how soon the search finishes, but not what it then finds.
fn yardsticks_for(need: Need) -> [Yardstick; yardstick_count] {
  [
    Yardstick { per_amount: 1 },
    Yardstick { per_amount: Weight(need.max_packs), per_pack: Weight(need.min_amount) },
    price_yardstick(need, 100),
    price_yardstick(need, 110),
    price_yardstick(need, 125),
    price_yardstick(need, 150),
    price_yardstick(need, 200),
  ]
}

// A product scores 0 if its unit price is `percent` of the highest that a basket can average.
fn price_yardstick(need: Need, percent: Int) -> Yardstick {
  Yardstick {
    per_amount: Weight(percent * need.max_price),
    per_cent: Weight(100 * need.min_amount),
  }
}

// A number of points by each yardstick.
pub type Points = [i128; yardstick_count]

fn measure(yardsticks: [Yardstick; yardstick_count], score: fn(Yardstick) -> i128) -> Points {
  var points: Points = [0; yardstick_count]
  for i, yardstick in yardsticks { points[i] = score(yardstick) }
  points
}

// What each of a list of candidates can add to a basket.
pub type Reach {
  pub readonly needed: Points,  // by any basket
  most_from: List<Points>,
  most_through: List<Points>,  // from that candidate or an earlier one
}

pub fn Reach.new(need: Need, candidates: [Frozen<Candidate>]) -> Reach {
  yardsticks = yardsticks_for(need)
  most_from = candidates.map(candidate => measure(yardsticks, it => it.most_from(need, candidate)))
  var most_through = copy most_from
  for at in 1..most_through.size {
    for i in 0..yardstick_count {
      most_through[at][i] = max(most_from[at][i], most_through[at - 1][i])
    }
  }

  Reach { needed: measure(yardsticks, it => it.least_for_basket(need)), most_from, most_through }
}

// Returns the points that are still needed once the candidate `at` is in a mix, or none if `more`
// of the earlier candidates couldn't make them up.
pub fn Reach.needed_after(self, needed: Points, at: Int, more: Int) -> Points? {
  if at < more { return none }
  var left = needed
  for i in 0..yardstick_count {
    left[i] -= @most_from[at][i]
    most_from_rest = if more == 0 { 0 } else { more * @most_through[at - 1][i] }
    if left[i] > most_from_rest { return none }
  }

  left
}
