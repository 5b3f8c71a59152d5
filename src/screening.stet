// Decides whether a product's content lets it stand in for the one that was ordered, and
// whether an ordered product's content has changed in a way that its customer rules out.
import ./attribute { Value, Values }
import ./category { Better, Category }
import ./product { Product }
import ./promises
import ./restriction { Condition, Restriction }

pub type Objection =
  | other_unit
  | mismatch      // in an attribute that must match
  | worse         // in an attribute that may only improve
  | missing_data  // for one of those two kinds, on either product
  | breaks_restriction
  | unchecked_restriction  // The product lacks the data for it.

// Returns the first reason not to offer the product. The profile goes first, so that the answer
// says as little as it can about the customer.
pub fn objection(
  category: Category,
  restrictions: [Restriction],
  ordered: Product,
  offered: Product,
) -> Objection? {
  claim (result is none)
    == (promises.is_fair(category, ordered, offered) and promises.respects(restrictions, offered))

  profile_objection(category, ordered, offered) else customer_objection(restrictions, offered)
}

fn profile_objection(category: Category, ordered: Product, offered: Product) -> Objection? {
  claim (result is none) == promises.is_fair(category, ordered, offered)

  if offered.unit != ordered.unit { return :other_unit }
  for name, rule in category.attributes {
    if rule is :closeness(_) { continue }
    was = ordered.attributes.get(name) else return :missing_data
    now = offered.attributes.get(name) else return :missing_data
    if now == was { continue }
    :may_only_improve(better) = rule else return :mismatch
    if not is_improvement(better, was, now) { return :worse }
  }

  none
}

pub fn is_improvement(better: Better, was: Value, now: Value) -> Bool {
  claim result == promises.improves(better, was, now)

  match better {
    :higher => is_below(was, now)
    :lower => is_below(now, was)
    :worst_to_best(order) => {
      (:option(from), :option(to)) = (was, now) else return false
      (order.find(from) else return false) < (order.find(to) else return false)
    }
  }
}

fn is_below(low: Value, high: Value) -> Bool {
  match (low, high) {
    (:flag(a), :flag(b)) => a < b
    (:number(a), :number(b)) => a < b
    else => false
  }
}

pub fn customer_objection(restrictions: [Restriction], offered: Product) -> Objection? {
  claim (result is none) == promises.respects(restrictions, offered)

  for restriction in restrictions {
    if not covers(restriction, offered) { continue }
    value = offered.attributes.get(restriction.attribute) else return :unchecked_restriction
    if not allows(restriction.must, value) { return :breaks_restriction }
  }

  none
}

// Returns whether an ordered product breaks a restriction that its `earlier` values didn't. The
// customer chose it, so here an unknown value breaks nothing.
pub fn newly_breaks(restrictions: [Restriction], earlier: Values, product: Product) -> Bool {
  claim result == promises.newly_breaks(restrictions, earlier, product)

  restrictions.any(it => {
    covers(it, product) and breaks(product.attributes, it) and not breaks(earlier, it)
  })
}

fn covers(restriction: Restriction, product: Product) -> Bool {
  restriction.category is not some(only) or product.has_been_in(only)
}

fn breaks(values: Values, restriction: Restriction) -> Bool {
  values.get(restriction.attribute) is some(value) and not allows(restriction.must, value)
}

fn allows(condition: Condition, value: Value) -> Bool {
  match (condition, value) {
    (:be(wanted), :flag(flag)) => flag == wanted
    (:be_one_of(options), :option(name)) => options.has(name)
    (:avoid(options), :option(name)) => not options.has(name)
    (:be_at_least(least), :number(number)) => number >= least
    (:be_at_most(most), :number(number)) => number <= most
    else => false
  }
}
