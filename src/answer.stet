// What a picker is told. These types are apart from the catalog's, so that a new stored field isn't
// sent by accident. An order saves a Suggestion just as it's shown.
import format { Flat }
import json { Json }
import ./category { Category }
import ./dictionary { Dictionary, fits_product, fits_profile }
import ./explain { Difference }
import ./packs { Basket, Portion }
import ./product { Product, Unit }
import ./promises
import ./ranking { Missing, Ranking }
import ./search { Limit }

// `ruled_out` counts the products in stock whose content won't do, by reason. It doesn't name them,
// as that would spell out the customer's restrictions.
pub data Answer {
  ordered: OrderedPacks,
  suggestions: List<Suggestion>,
  complete: Bool,
  ruled_out: Map<Text, Int>,
}

pub Answer is Json

// The answer for an order's line, whose list may begin with the customer's backup.
pub data LineAnswer {
  ordered: OrderedPacks,
  suggestions: List<Listed>,
  complete: Bool,
  ruled_out: Map<Text, Int>,
}

pub LineAnswer is Json

// `is_backup` is true or left out. It's outside the Suggestion, so that no record can have it.
pub data Listed { suggestion: Flat<Suggestion>, is_backup: Bool? = none }

// The packs of one product that are missing. Here and in a Suggestion, `amount` and `price_cents`
// are totals.
pub data OrderedPacks {
  sku: Text,
  name: Text,
  packs: Int,
  amount: Int,
  unit: Unit,
  price_cents: Int,
}

pub data Suggestion {
  picks: List<Pick>,
  closeness_percent: Tenths,
  amount: Int,
  amount_difference: Int,
  price_cents: Int,
  price_difference_cents: Int,
  explanation: List<Text>,
}

pub data Pick {
  sku: Text,
  name: Text,
  packs: Int,
  pack_amount: Int,
  pack_price_cents: Int,
  differences: List<Difference>,
}

pub type Tenths = Decimal(1)

pub fn of(
  dictionary: Dictionary,
  category: Category,
  missing: Missing,
  ranking: Ranking,
) -> Answer {
  claim promises.describes_missing(result.ordered, missing)
  claim result.complete == ranking.is_complete and result.suggestions.size == ranking.baskets.size
  claim every i, suggestion in result.suggestions {
    reports(suggestion, ranking.baskets[i], category, missing.product)
      and promises.is_explained(suggestion, result.ordered, dictionary)
  }

  (product, ordered) = (missing.product, ordered_packs(missing))
  var ruled_out = Map<Text, Int>()
  for objection in ranking.ruled_out { ruled_out.increment(objection.name) }

  suggestions = ranking.baskets.map(it => suggest(it, category, product, ordered, dictionary))
  Answer { ordered, suggestions, complete: ranking.is_complete, ruled_out }
}

pub fn with_backup_first(take usual: Answer, take backup: Suggestion?, limit: Limit) -> LineAnswer {
  require backup is not some(first) or first.picks.size == 1
  claim identical(result.ordered, usual.ordered)
    and result.complete == usual.complete
    and identical(result.ruled_out, usual.ruled_out)
  claim if backup is some(first) {
    promises.puts_first(result.suggestions, first.picks[0].sku, usual.suggestions, limit)
      and identical(result.suggestions[0].suggestion.value, first)
  } else {
    promises.lists_unmarked(result.suggestions, usual.suggestions)
  }

  Answer { ordered, suggestions, complete, ruled_out } = take usual
  var listed = List<Listed>(), rest = suggestions
  if backup is some(first) {
    rest.retain(it => not it.is_only(first.picks[0].sku))
    rest.truncate(limit - 1)
    listed.push(Listed { suggestion: Flat(first), is_backup: true })
  }

  for it in take rest { listed.push(Listed { suggestion: Flat(it) }) }
  LineAnswer { ordered, suggestions: listed, complete, ruled_out }
}

fn Suggestion.is_only(self, sku: Str) -> Bool { @picks is [only] and only.sku == sku }

pub fn ordered_packs(missing: Missing) -> OrderedPacks {
  claim promises.describes_missing(result, missing)

  Missing { sku, product, quantity } = missing
  OrderedPacks {
    sku,
    name: product.name,
    packs: quantity,
    amount: product.amount * quantity,
    unit: product.unit,
    price_cents: product.price_cents * quantity,
  }
}

pub fn suggest(
  basket: Basket,
  category: Category,
  product: Product,
  ordered: OrderedPacks,
  dictionary: Dictionary,
) -> Suggestion {
  claim reports(result, basket, category, product)
  claim promises.is_explained(result, ordered, dictionary)

  picks = basket.portions.map(portion => pick(portion, category, product))
  var explanation = List<Text>()
  for i, each_pick in picks {
    invariant explanation.size == picks[..i].sum(it => it.differences.size)

    name = name_among(picks, each_pick, ordered.unit)
    for j, difference in each_pick.differences {
      invariant explanation.size == picks[..i].sum(it => it.differences.size) + j
      invariant every k, it in picks[..i] {
        promises.has_sentences(
          explanation,
          picks[..k].sum(earlier => earlier.differences.size),
          promises.name_among(picks, it, ordered.unit),
          it.differences,
          dictionary,
        )
      }

      invariant promises.has_sentences(
        explanation,
        explanation.size - j,
        name,
        each_pick.differences[..j],
        dictionary,
      )

      explanation.push(sentence_for(name, difference, dictionary))
    }
  }

  explanation.push(explain.amount(ordered.amount, basket.amount, ordered.unit))
  explanation.push(explain.price(ordered.price_cents, basket.price_cents))
  Suggestion {
    picks,
    closeness_percent: Tenths.units(search.closeness_of(basket)),
    amount: basket.amount,
    amount_difference: basket.amount - ordered.amount,
    price_cents: basket.price_cents,
    price_difference_cents: basket.price_cents - ordered.price_cents,
    explanation,
  }
}

// Returns what the pick's sentences call it.
fn name_among(picks: [Pick], pick: Pick, unit: Unit) -> Text {
  is_shared = picks.any(other => other.sku != pick.sku and other.name == pick.name)
  if is_shared { explain.pack(pick.name, pick.pack_amount, unit, pick.sku) } else { pick.name }
}

fn sentence_for(name: Str, difference: Difference, dictionary: Dictionary) -> Text {
  dictionary.read(difference.attribute, it => explain.content(name, difference, it))
    else panic("an attribute is never removed")
}

fn pick(portion: Portion, category: Category, ordered: Product) -> Pick {
  product = portion.candidate.product
  Pick {
    sku: portion.candidate.sku,
    name: product.name,
    packs: portion.packs,
    pack_amount: product.amount,
    pack_price_cents: product.price_cents,
    differences: explain.differences(category, ordered, product),
  }
}

// The suggestion has the basket's packs, totals and closeness, and lists each product's
// differences.
pub spec fn reports(
  suggestion: Suggestion,
  basket: Basket,
  category: Category,
  ordered: Product,
) -> Bool {
  suggestion.amount == basket.amount
    and suggestion.price_cents == basket.price_cents
    and suggestion.closeness_percent.units
      == basket.portions.map(it => it.candidate.closeness).min()
    and suggestion.picks.size == basket.portions.size
    and every i, pick in suggestion.picks {
      Portion { candidate, packs } = basket.portions[i]
      pick.sku == candidate.sku
        and pick.packs == packs
        and promises.describes(pick, category, ordered, candidate.product)
    }
}

// Nothing calls this. It proves that any two products that fit the dictionary, as all saved ones
// do, can be compared and explained without a panic.
pub fn explains_without_panic(
  dictionary: Dictionary,
  category: Category,
  ordered: Product,
  portion: Portion,
  picks: [Pick],
) {
  proved require fits_profile(dictionary, category)
  proved require fits_product(dictionary, ordered)
    and fits_product(dictionary, portion.candidate.product)
  claim never panics

  offered = pick(portion, category, ordered)
  name = name_among(picks, offered, ordered.unit)
  for difference in offered.differences { _ = sentence_for(name, difference, dictionary) }
}
