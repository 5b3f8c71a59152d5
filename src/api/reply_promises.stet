// What a picker's reply promises, in terms of the saved rows alone. Nothing here runs, and it finds
// each row by its key, without the route's code.
import /src/access
import /src/answer { Answer, OrderedPacks, Pick, Suggestion }
import /src/attribute { Name }
import /src/category { Category }
import /src/order { Line }
import /src/packs { Quantity }
import /src/promises { Standing }
import /src/ranking { Missing, Shelf }
import /src/restriction { Restriction }
import /src/state { State }

// One question, and the rows that it names.
pub spec data Case {
  state: State,
  store: Name,
  missing: Missing,
  category: Category,
  restrictions: [Restriction],
  put_back: [Pick],
}

pub spec fn case_of(
  state: State,
  store: Name,
  sku: Text,
  customer: Text,
  quantity: Quantity,
  put_back: [Pick],
) -> Case? {
  product = try state.products.row(sku)
  Case {
    state,
    store,
    missing: Missing { sku, product, quantity },
    category: try state.categories.row(product.category),
    restrictions: access.restrictions_in(try state.customers.row(customer)),
    put_back,
  }
}

pub spec fn line_of(state: State, id: Text, sku: Text) -> Line? {
  (try state.orders.row(id)).lines.first_where(it => it.sku == sku)
}

// The question about a line is for its order's store and customer, and the shortfall, with the
// packs that are picked for it put back.
pub spec fn case_of_line(state: State, id: Text, sku: Text, found: Int) -> Case? {
  order = try state.orders.row(id)
  line = try line_of(state, id, sku)
  shortfall = try Quantity.of(line.quantity - found)
  put_back: [Pick] = if line.record is some(record) and record.substitute is some(substitute) {
    substitute.picks
  } else {
    []
  }

  case_of(state, order.store, sku, order.customer, shortfall, put_back)
}

// The store's count, and any packs that are treated as back on the shelf.
pub spec fn available(state: State, store: Str, sku: Str, put_back: [Pick]) -> Int {
  put_back.sum(pick => if pick.sku == sku { pick.packs } else { 0 })
    + (state.stock.row((store, sku)) else 0)
}

// The store has the product in stock. It's in the missing item's category, isn't that item, suits
// the profile and meets the customer's restrictions.
pub spec fn Case.suitable_shelf(self, sku: Text) -> Shelf? {
  shelf = Shelf {
    sku,
    product: try @state.products.row(sku),
    stock: try Size.of(available(@state, @store, sku, @put_back)),
  }

  if shelf.product.category != @missing.product.category { return none }
  if promises.is_suitable(shelf, @category, @restrictions, @missing) { shelf } else { none }
}

pub spec fn Case.allows_pick(self, pick: Pick) -> Bool {
  @suitable_shelf(pick.sku) is some(shelf)
    and 1 <= pick.packs <= shelf.stock
    and promises.describes(pick, @category, @missing.product, shelf.product)
}

// It has no product twice, and its totals are those of its picks, and within the profile's limits.
pub spec fn Case.allows_totals(self, suggestion: Suggestion) -> Bool {
  Suggestion { picks, amount, price_cents, .. } = suggestion
  packs = picks.sum(pick => pick.packs)
  1 <= picks.size <= @category.max_products
    and every j in 0..picks.size {
      every i in 0..j { picks[i].sku != picks[j].sku }
    }
    and promises.picks_add_up(suggestion, packs)
    and promises.is_in_range(amount, price_cents, packs, @category, @missing)
}

pub spec fn Case.closeness(self, sku: Text) -> Int {
  product = @state.products.row(sku) else return 0
  promises.closeness(@category, @missing.product, product)
}

pub spec fn Case.standing(self, suggestion: Suggestion) -> Standing {
  promises.shown_standing(suggestion, promises.amount_of(@missing))
}

// It shows the closeness of its least close product.
pub spec fn Case.shows_closeness(self, suggestion: Suggestion) -> Bool {
  opaque
  shown = suggestion.closeness_percent.units
  every pick in suggestion.picks { shown <= @closeness(pick.sku) }
    and any pick in suggestion.picks { shown == @closeness(pick.sku) }
}

// It keeps every rule of a suggestion, apart from being in stock.
pub spec fn Case.allows_substitute(self, substitute: Suggestion) -> Bool {
  opaque
  every pick in substitute.picks {
    @state.products.row(pick.sku) is some(offered)
      and pick.packs >= 1
      and promises.may_replace(pick.sku, offered, @category, @restrictions, @missing)
      and promises.describes(pick, @category, @missing.product, offered)
  }
    and @allows_totals(substitute)
    and @shows_closeness(substitute)
}

pub spec fn Case.is_ranking(self, listed: [Suggestion], limit: Int) -> Bool {
  listed.size <= limit
    and every it in listed { @shows_closeness(it) }
    and every j in 0..listed.size {
      every i in 0..j { @standing(listed[i]) <= @standing(listed[j]) }
    }
}

// If some packs of one product would do, that product is listed alone with a count that's at least
// as good, or else the list is full and nothing on it is worse.
pub spec fn Case.has_every_single(self, listed: [Suggestion], limit: Int) -> Bool {
  opaque
  every sku: Text {
    every packs: Int {
      if @suitable_shelf(sku) is some(shelf)
          and promises.is_enough(shelf, packs, @category, @missing) {
        wanted = promises.amount_of(@missing)
        alone = promises.standing_alone(sku, shelf.product, @closeness(sku), packs, wanted)
        any it in listed { @standing(it).5 == [sku] and @standing(it) <= alone }
          or (listed.size == limit and every it in listed { @standing(it) <= alone })
      }
    }
  }
}

// The usual answer, with no backup. Each suggestion keeps every rule and is explained, the list is
// in order, and a product that would do alone is only left out for better ones.
pub spec fn Case.allows_answer(self, answer: Answer, limit: Int) -> Bool {
  Answer { ordered, suggestions, .. } = answer
  promises.describes_missing(ordered, @missing)
    and every it in suggestions { @allows_offer(it, ordered) }
    and @is_ranking(suggestions, limit)
    and @has_every_single(suggestions, limit)
}

// It keeps every rule of a suggestion, and is explained.
pub spec fn Case.allows_offer(self, suggestion: Suggestion, ordered: OrderedPacks) -> Bool {
  every pick in suggestion.picks { @allows_pick(pick) }
    and @allows_totals(suggestion)
    and @shows_closeness(suggestion)
    and promises.is_explained(suggestion, ordered, @state.attributes)
}

// If some packs of the product would do alone, there's a suggestion, with a count that's at least
// as good.
pub spec fn Case.has_best_count(self, offer: Suggestion?, sku: Text) -> Bool {
  every packs: Int {
    if @suitable_shelf(sku) is some(shelf)
        and promises.is_enough(shelf, packs, @category, @missing) {
      wanted = promises.amount_of(@missing)
      offer is some(it)
        and @standing(it)
          <= promises.standing_alone(sku, shelf.product, @closeness(sku), packs, wanted)
    }
  }
}
