// Finds the best baskets that can be made from the products that passed screening.
//
// It tries each product alone, then each pair, and so on, with the closest products first. Each set
// of products gives at most one basket, and sets that plainly can't make one are passed over.
part proofs/search

import ./category { MixLimit }
import ./closeness { Score }
import ./packs { Basket, Candidate, Need }
import ./promises { accounts_for, is_ahead, is_in_order, Standing, standing }
import ./reach { Points, Reach }

pub type Limit = Int where 1 <= it <= 50

// There can be too many mixes to try while a picker waits. The search is limited by its steps and
// not by the clock, so that it stops at the same place every time.
pub const usual_steps = 2_000_000

type Search {
  need: Need,
  candidates: [Frozen<Candidate>],
  max_products: MixLimit,
  limit: Limit,
  steps_left: Int,
  best: List<Basket> = [],
  tried_alone: ProofOnly<List<Frozen<Candidate>>> = proof_only([]),
}
  claim every basket in @best { is_sound(basket, @need, @candidates) }
  claim every basket in @best { 1 <= basket.portions.size <= @max_products }
  claim @best.size <= @limit and is_in_order(@best, @need.amount)
  claim every candidate in @tried_alone { is_ranked_alone(candidate, @best, @need, @limit) }

pub spec fn is_ranked_alone(candidate: Candidate, best: [Basket], need: Need, limit: Int) -> Bool {
  every count: Int {
    if need.allows_count(candidate, count) {
      accounts_for(best, limit, alone(candidate, count, need), need.amount)
    }
  }
}

spec fn alone(candidate: Candidate, count: Int, need: Need) -> Standing {
  promises.standing_alone(candidate.sku, candidate.product, candidate.closeness, count, need.amount)
}

pub spec fn is_sound(basket: Basket, need: Need, candidates: [Frozen<Candidate>]) -> Bool {
  basket.fits(need)
    and every portion in basket.portions { is_among(portion.candidate, candidates) }
    and if are_distinct(candidates) { promises.has_no_repeats(basket) }
}

pub spec fn are_distinct(candidates: [Frozen<Candidate>]) -> Bool {
  every i, a in candidates {
    every j, b in candidates {
      if i != j { a.sku != b.sku }
    }
  }
}

pub spec fn is_among(candidate: Frozen<Candidate>, candidates: [Frozen<Candidate>]) -> Bool {
  any other in candidates { identical(other, candidate) }
}

// Returns the best baskets in order, and false if the steps ran out first.
pub fn best_baskets(
  need: Need,
  candidates: [Frozen<Candidate>],
  max_products: MixLimit,
  limit: Limit,
  steps: Int = usual_steps,
) -> (List<Basket>, Bool) {
  claim every basket in result.0 { is_sound(basket, need, candidates) }
  claim every basket in result.0 { 1 <= basket.portions.size <= max_products }
  claim result.0.size <= limit and is_in_order(result.0, need.amount)
  claim every candidate in candidates { is_ranked_alone(candidate, result.0, need, limit) }

  var search = Search { need, candidates, max_products, limit, steps_left: steps }
  var mixable = List<Frozen<Candidate>>()
  closest_first = candidates.sorted_by(it => (-it.closeness, it.sku[..]))
  prove if are_distinct(candidates) { are_distinct(closest_first) }
  for at, candidate in closest_first {
    invariant every earlier in mixable { is_among(earlier, closest_first[..at]) }
    invariant if are_distinct(candidates) { are_distinct(mixable) }
    invariant identical(search.tried_alone[..], closest_first[..at])

    // No mix can come nearer than a product that makes the exact amount alone.
    if search.try_alone(candidate) != 0 { mixable.push(candidate) }
  }

  reach = Reach(need, mixable)
  for size in 2..=max_products {
    for at, least_close in mixable {
      if not search.could_place(least_close.closeness, size) { break }
      needed = reach.needed_after(reach.needed, at, size - 1) else continue
      room = need.after(least_close.product, 1)
      search.try_mixes([least_close], mixable[..at], size, room, reach, needed)
    }
  }

  (search.best, search.steps_left > 0)
}

// Returns how far this product alone is from the amount, or none if it can't make a basket. It's
// tried however few steps are left.
fn Search.try_alone(edit self, candidate: Frozen<Candidate>) -> Int? {
  proved require is_among(candidate, @candidates)
  claim identical(@tried_alone[..], old @tried_alone + [candidate])

  var gap: Int? = none
  if packs.best_basket(@need, [candidate], edit @steps_left) is some(basket) {
    spec kept = basket
    gap = @need.gap(basket.amount)
    @keep(basket)
    proof best_count_stands_for_all(candidate, kept, @best, @need, @limit)
  }

  @tried_alone = proof_only(@tried_alone + [candidate])
  gap
}

// Returns whether a basket of `size` products could still make the list, if its amount were exact.
fn Search.could_place(self, closeness: Score, size: Int) -> Bool {
  last = @best.get(@limit - 1) else return true
  (-closeness, 0, size) <= (-closeness_of(last), @need.gap(last.amount), last.portions.size)
}

// Tries each way of filling `chosen` up to `size` products from `others`. `room` is what one pack
// of each chosen product leaves, and `needed` is the points that the rest have to add. `others` are
// the first of `reach`'s candidates.
fn Search.try_mixes(
  edit self,
  chosen: [Frozen<Candidate>],
  others: [Frozen<Candidate>],
  size: Int,
  room: Need,
  reach: Reach,
  needed: Points,
) {
  proved require 1 <= chosen.size <= size <= @max_products
  proved require every candidate in chosen { is_among(candidate, @candidates) }
  proved require every candidate in others { is_among(candidate, @candidates) }
  proved require if are_distinct(@candidates) {
    are_distinct(chosen) and are_distinct(others) and every a in chosen {
      every b in others { a.sku != b.sku }
    }
  }

  claim terminates

  if chosen.size == size { return @try_mix(chosen) }
  for at, next in others {
    if @steps_left <= 0 { return }
    @steps_left -= 1
    if room.room_for(next) < 1 { continue }
    still_needed = reach.needed_after(needed, at, size - chosen.size - 1) else continue

    // allow(deep-input): a mix has at most five products
    @try_mixes(
      [next] + chosen,
      others[..at],
      size,
      room.after(next.product, 1),
      reach,
      still_needed,
    )
  }
}

fn Search.try_mix(edit self, set: [Frozen<Candidate>]) {
  proved require 1 <= set.size <= @max_products
  proved require every candidate in set { is_among(candidate, @candidates) }
  proved require if are_distinct(@candidates) { are_distinct(set) }

  basket = packs.best_basket(@need, set, edit @steps_left) else return
  if @best.get(@limit - 1) is some(last) and not outranks(basket, last, @need) { return }
  if has_part_as_near(@need, set, @need.gap(basket.amount), edit @steps_left) { return }
  if @steps_left > 0 { @keep(basket) }
}

// Returns whether only some of these products can come within `gap` of the amount. Mixing in the
// rest would then be extra work for nothing, and would crowd real alternatives off the list.
fn has_part_as_near(need: Need, set: [Frozen<Candidate>], gap: Int, edit steps_left: Int) -> Bool {
  claim terminates

  if set.size == 1 { return false }
  for left_out in 0..set.size {
    part = set[..left_out] + set[left_out + 1..]
    basket = packs.best_basket(need, part, edit steps_left)
    if basket is some(found) and need.gap(found.amount) <= gap { return true }

    // allow(deep-input): a mix has at most five products
    if has_part_as_near(need, part, gap, edit steps_left) { return true }
  }

  false
}

fn Search.keep(edit self, take basket: Basket) {
  proved require is_sound(basket, @need, @candidates) and 1 <= basket.portions.size <= @max_products
  claim accounts_for(@best, @limit, standing(basket, @need.amount), @need.amount)

  spec before = @best
  spec new = basket
  place = @best.find_where(other => outranks(basket, other, @need)) else @best.size
  prove every i in place..@best.size { not is_ahead(@best[i], basket, @need.amount) } by {
    order_is_total(basket, @best[place], @best[i], @need.amount)
  }

  @best.insert(place, basket)
  @best.truncate(@limit)
  proof keeping_loses_nothing(
    @tried_alone,
    Insertion { before, after: @best, new, place },
    @need,
    @limit,
  )
}

// Content comes first. No two baskets have the same SKUs, so there are no ties.
fn outranks(a: Basket, b: Basket, need: Need) -> Bool {
  claim result == is_ahead(a, b, need.amount)

  first = (-closeness_of(a), packs.cost(a, need))
  second = (-closeness_of(b), packs.cost(b, need))
  if first == second { skus(a) < skus(b) } else { first < second }
}

// A basket is only as close as its least close product.
pub fn closeness_of(basket: Basket) -> Score {
  portion = basket.portions.min_by(portion => portion.candidate.closeness)
    else panic("a basket is never empty")
  portion.candidate.closeness
}

fn skus(basket: Basket) -> List<Text> {
  basket.portions.map(portion => portion.candidate.sku).sorted()
}
