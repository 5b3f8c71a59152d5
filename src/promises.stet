// The rules of NOTES.md, in the form that claims use. Nothing here runs, and none of it calls the
// code that it judges, so that one slip can't change both. Only the wording of a sentence is
// shared.
import ./answer { Listed, OrderedPacks, Pick, Suggestion }
import ./attribute { Name, Value, Values }
import ./category { Better, Category, Rule, Tolerance }
import ./dictionary { Dictionary }
import ./explain { Difference }
import ./packs { Basket, Portion }
import ./product { Product, Unit }
import ./ranking { Missing, Shelf }
import ./restriction { Condition, Restriction }

pub spec fn covers(restriction: Restriction, product: Product) -> Bool {
  id = restriction.category else return true
  id == product.category or (product.earlier_categories is some(earlier) and earlier.has(id))
}

// The product has the data for each restriction that covers it, and meets them all.
pub spec fn respects(restrictions: [Restriction], product: Product) -> Bool {
  every restriction in restrictions {
    if covers(restriction, product) {
      product.attributes.get(restriction.attribute) is some(value)
        and meets(value, restriction.must)
    }
  }
}

// An unknown value breaks nothing.
pub spec fn breaks(values: Values, restriction: Restriction) -> Bool {
  values.get(restriction.attribute) is some(value) and not meets(value, restriction.must)
}

// The product breaks a restriction that covers it, which its `earlier` values don't break.
pub spec fn newly_breaks(restrictions: [Restriction], earlier: Values, product: Product) -> Bool {
  any restriction in restrictions {
    covers(restriction, product)
      and breaks(product.attributes, restriction)
      and not breaks(earlier, restriction)
  }
}

pub spec fn meets(value: Value, condition: Condition) -> Bool {
  match condition {
    :be(wanted) => value is :flag(flag) and flag == wanted
    :be_one_of(options) => value is :option(name) and options.has(name)
    :avoid(options) => value is :option(name) and not options.has(name)
    :be_at_least(least) => value is :number(number) and number >= least
    :be_at_most(most) => value is :number(number) and number <= most
  }
}

// Both products have each value that must match or may only improve, and the offered one's is the
// same or, where that's allowed, better.
pub spec fn is_fair(category: Category, ordered: Product, offered: Product) -> Bool {
  offered.unit == ordered.unit and every name, rule in category.attributes {
    if rule is not :closeness(_) {
      ordered.attributes.get(name) is some(was)
        and offered.attributes.get(name) is some(now)
        and (now == was or (rule is :may_only_improve(better) and improves(better, was, now)))
    }
  }
}

pub spec fn improves(better: Better, was: Value, now: Value) -> Bool {
  match (better, was, now) {
    (:higher, :flag(false), :flag(true)) | (:lower, :flag(true), :flag(false)) => true
    (:higher, :number(from), :number(to)) => to > from
    (:lower, :number(from), :number(to)) => to < from
    (:worst_to_best(order), :option(from), :option(to)) =>
      order.find(from) is some(i) and order.find(to) is some(j) and j > i
    else => false
  }
}

// The weighted average of the scores of the attributes that count, in tenths of a percent.
pub spec fn closeness(category: Category, ordered: Product, offered: Product) -> Int {
  opaque
  rules = category.attributes.entry_list()
  if weight(rules) == 0 { 1_000 } else { points(rules, ordered, offered) / weight(rules) }
}

pub spec fn weight(rules: [MapEntry<Name, Rule>]) -> Int {
  rules.sum(rule => weight_of(rule.value))
}

pub spec fn points(rules: [MapEntry<Name, Rule>], ordered: Product, offered: Product) -> Int {
  rules.sum(rule => {
    weight_of(rule.value)
      * score(ordered.attributes.get(rule.key), offered.attributes.get(rule.key))
  })
}

spec fn weight_of(rule: Rule) -> Int {
  if rule is :closeness(given) { given } else { 0 }
}

// Equal values score 100%, two numbers the smaller over the larger, and anything else nothing.
pub spec fn score(was: Value?, now: Value?) -> Int {
  if was is not none and was == now { return 1_000 }
  (some(:number(a)), some(:number(b))) = (was, now) else return 0
  if a < b { 1_000 * a.units / b.units } else { 1_000 * b.units / a.units }
}

// The portion takes at least one pack from one of the shelves, and no more than it holds.
pub spec fn is_in_stock(portion: Portion, shelves: [Shelf]) -> Bool {
  any shelf in shelves {
    shelf.sku == portion.candidate.sku
      and identical(shelf.product, portion.candidate.product)
      and 1 <= portion.packs <= shelf.stock
  }
}

// The basket's totals are those of its packs.
pub spec fn adds_up(basket: Basket) -> Bool {
  basket.amount == basket.portions.sum(portion => portion.packs * portion.candidate.product.amount)
    and basket.price_cents
      == basket.portions.sum(portion => portion.packs * portion.candidate.product.price_cents)
    and basket.packs == basket.portions.sum(portion => portion.packs)
}

pub spec fn is_in_range(
  amount: Int,
  price_cents: Int,
  packs: Int,
  category: Category,
  missing: Missing,
) -> Bool {
  is_within(amount, category.amount_percent, amount_of(missing))
    and is_within(
      price_cents,
      category.price_percent,
      missing.product.price_cents * missing.quantity,
    )
    and packs <= category.max_packs_per_item * missing.quantity
}

pub spec fn amount_of(missing: Missing) -> Int { missing.product.amount * missing.quantity }

spec fn is_within(offered: Int, percent: Tolerance, ordered: Int) -> Bool {
  percent.min * ordered <= 100 * offered <= percent.max * ordered
}

// Two portions of one product could each be in stock, and take too many packs between them.
pub spec fn has_no_repeats(basket: Basket) -> Bool {
  every i, a in basket.portions {
    every j, b in basket.portions {
      if i != j { a.candidate.sku != b.candidate.sku }
    }
  }
}

pub spec fn lists_each_once(shelves: [Shelf]) -> Bool {
  every i, a in shelves {
    every j, b in shelves {
      if i != j { a.sku != b.sku }
    }
  }
}

// Where a suggestion stands in README.md's order, in which lower is better: its closeness, negated,
// its distance from the amount, its numbers of products and of packs, its price, and its SKUs.
pub type Standing = (Int, Int, Int, Int, Int, [Text])

pub spec fn standing(basket: Basket, wanted: Int) -> Standing {
  opaque
  (
    -(basket.portions.map(portion => portion.candidate.closeness).min() else 0),
    (basket.amount - wanted).abs(),
    basket.portions.size,
    basket.packs,
    basket.price_cents,
    basket.portions.map(portion => portion.candidate.sku).sorted(),
  )
}

// The same, from what the picker is shown.
pub spec fn shown_standing(suggestion: Suggestion, wanted: Int) -> Standing {
  opaque
  (
    -suggestion.closeness_percent.units,
    (suggestion.amount - wanted).abs(),
    suggestion.picks.size,
    suggestion.picks.sum(pick => pick.packs),
    suggestion.price_cents,
    suggestion.picks.map(pick => pick.sku).sorted(),
  )
}

pub spec fn is_ahead(a: Basket, b: Basket, wanted: Int) -> Bool {
  opaque
  standing(a, wanted) < standing(b, wanted)
}

pub spec fn is_in_order(baskets: [Basket], wanted: Int) -> Bool {
  every j in 0..baskets.size {
    every i in 0..j { not is_ahead(baskets[j], baskets[i], wanted) }
  }
}

// The shelf has something other than the missing item, whose content will do.
pub spec fn is_suitable(
  shelf: Shelf,
  category: Category,
  restrictions: [Restriction],
  missing: Missing,
) -> Bool {
  shelf.sku != missing.sku
    and shelf.stock > 0
    and respects(restrictions, shelf.product)
    and is_fair(category, missing.product, shelf.product)
}

// It's another product of the missing item's category, whose content will do.
pub spec fn may_replace(
  sku: Text,
  product: Product,
  category: Category,
  restrictions: [Restriction],
  missing: Missing,
) -> Bool {
  sku != missing.sku
    and product.category == missing.product.category
    and respects(restrictions, product)
    and is_fair(category, missing.product, product)
}

// The shelf has this many packs, and they'd be within the allowed ranges by themselves.
pub spec fn is_enough(shelf: Shelf, packs: Int, category: Category, missing: Missing) -> Bool {
  Product { amount, price_cents, .. } = shelf.product
  1 <= packs <= shelf.stock
    and is_in_range(packs * amount, packs * price_cents, packs, category, missing)
}

// Where a suggestion of just these packs would stand.
pub spec fn standing_alone(
  sku: Text,
  product: Product,
  closeness: Int,
  packs: Int,
  wanted: Int,
) -> Standing {
  (
    -closeness,
    (packs * product.amount - wanted).abs(),
    1,
    packs,
    packs * product.price_cents,
    [sku],
  )
}

// The list has the same products in quantities that are at least as good, or else it's full, and
// nothing on it is worse.
pub spec fn accounts_for(baskets: [Basket], limit: Int, other: Standing, wanted: Int) -> Bool {
  any basket in baskets {
    standing(basket, wanted).5 == other.5 and standing(basket, wanted) <= other
  } or (baskets.size == limit and every basket in baskets { standing(basket, wanted) <= other })
}

pub spec fn has_every_single(
  baskets: [Basket],
  limit: Int,
  shelves: [Shelf],
  category: Category,
  restrictions: [Restriction],
  missing: Missing,
) -> Bool {
  every shelf in shelves {
    every packs: Int {
      if is_suitable(shelf, category, restrictions, missing)
          and is_enough(shelf, packs, category, missing) {
        its_closeness = closeness(category, missing.product, shelf.product)
        alone = standing_alone(shelf.sku, shelf.product, its_closeness, packs, amount_of(missing))
        accounts_for(baskets, limit, alone, amount_of(missing))
      }
    }
  }
}

// The list has each attribute whose values differ, and each one in the profile that neither product
// has. It has them once each, by name, with both true values, and has nothing else.
pub spec fn lists_differences(
  listed: [Difference],
  category: Category,
  ordered: Product,
  offered: Product,
) -> Bool {
  opaque
  every name: Name {
    if differs(name, category, ordered, offered) {
      any it in listed { it.attribute == name }
    }
  }
    and every it in listed { is_true_of(it, category, ordered, offered) }
    and every j in 1..listed.size { listed[j - 1].attribute < listed[j].attribute }
}

pub spec fn differs(name: Text, category: Category, ordered: Product, offered: Product) -> Bool {
  (was, now) = (ordered.attributes.get(name), offered.attributes.get(name))
  was != now or (was is none and category.attributes.has(name))
}

pub spec fn is_true_of(
  difference: Difference,
  category: Category,
  ordered: Product,
  offered: Product,
) -> Bool {
  name = difference.attribute
  is_better = category.attributes.get(name) is some(:may_only_improve(better))
    and difference.ordered is some(was)
    and difference.offered is some(now)
    and improves(better, was, now)

  differs(name, category, ordered, offered)
    and difference.ordered == ordered.attributes.get(name)
    and difference.offered == offered.attributes.get(name)
    and difference.is_better == is_better
}

// It has a sentence for each difference in each product's content, then one for its amount and one
// for its price, and no others. How they're worded is left to explain.stet's tests.
pub spec fn is_explained(
  suggestion: Suggestion,
  ordered: OrderedPacks,
  dictionary: Dictionary,
) -> Bool {
  opaque
  Suggestion { picks, explanation, amount, price_cents, .. } = suggestion
  count = picks.sum(pick => pick.differences.size)
  suggestion.amount_difference == amount - ordered.amount
    and suggestion.price_difference_cents == price_cents - ordered.price_cents
    and explanation.size == count + 2
    and every i, pick in picks {
      start = picks[..i].sum(earlier => earlier.differences.size)
      name = name_among(picks, pick, ordered.unit)
      has_sentences(explanation, start, name, pick.differences, dictionary)
    }
    and explanation.get(count) == explain.amount(ordered.amount, amount, ordered.unit)
    and explanation.get(count + 1) == explain.price(ordered.price_cents, price_cents)
}

// A pick goes by its name alone, unless another in the suggestion has exactly that name.
pub spec fn name_among(picks: [Pick], pick: Pick, unit: Unit) -> Text {
  if every other in picks { other.sku == pick.sku or other.name != pick.name } { return pick.name }
  explain.pack(pick.name, pick.pack_amount, unit, pick.sku)
}

// Each sentence has a place of its own, so that one can't stand in for another.
pub spec fn has_sentences(
  explanation: [Text],
  start: Int,
  name: Str,
  differences: [Difference],
  dictionary: Dictionary,
) -> Bool {
  every j, difference in differences {
    dictionary.row(difference.attribute) is some(definition)
      and explanation.get(start + j) == explain.content(name, difference, definition)
  }
}

// The pick tells the truth about the offered product, and about how it differs.
pub spec fn describes(pick: Pick, category: Category, ordered: Product, offered: Product) -> Bool {
  pick.name == offered.name
    and pick.pack_amount == offered.amount
    and pick.pack_price_cents == offered.price_cents
    and lists_differences(pick.differences, category, ordered, offered)
}

// The suggestion's totals are those of its picks, which have this many packs between them.
pub spec fn picks_add_up(suggestion: Suggestion, packs: Int) -> Bool {
  suggestion.amount == suggestion.picks.sum(pick => pick.packs * pick.pack_amount)
    and suggestion.price_cents == suggestion.picks.sum(pick => pick.packs * pick.pack_price_cents)
    and packs == suggestion.picks.sum(pick => pick.packs)
}

// They're the missing item's packs, with their totals.
pub spec fn describes_missing(ordered: OrderedPacks, missing: Missing) -> Bool {
  Missing { sku, product, quantity } = missing
  (ordered.sku, ordered.name, ordered.unit, ordered.packs)
      == (sku, product.name, product.unit, quantity)
    and ordered.amount == product.amount * quantity
    and ordered.price_cents == product.price_cents * quantity
}

pub spec fn is_alone(suggestion: Suggestion, sku: Text) -> Bool {
  suggestion.picks.size == 1 and suggestion.picks[0].sku == sku
}

// It's these suggestions, in their order, and none is marked as a backup.
pub spec fn lists_unmarked(listed: [Listed], suggestions: [Suggestion]) -> Bool {
  listed.size == suggestions.size and every i, it in listed {
    identical(it.suggestion.value, suggestions[i]) and it.is_backup is none
  }
}

// The backup is first, alone and marked. After it comes as much of the usual list as there's room
// for, apart from its own suggestion of the backup alone.
pub spec fn puts_first(listed: [Listed], backup: Text, usual: [Suggestion], limit: Int) -> Bool {
  others = usual.filter(it => not is_alone(it, backup))
  1 <= listed.size == min(others.size + 1, limit)
    and listed[0].is_backup == true
    and is_alone(listed[0].suggestion.value, backup)
    and lists_unmarked(listed[1..], others[..listed.size - 1])
}

pub spec fn marked_first(listed: [Listed]) -> Suggestion? {
  first = try listed.first()
  if first.is_backup == true { first.suggestion.value } else { none }
}
