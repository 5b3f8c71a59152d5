// The rules of NOTES.md, in the form that claims use. Nothing here runs, and none of it calls the
// code that it judges, so that one slip can't change both.
import ./attribute { Value }
import ./category { Better, Category }
import ./product { Product }
import ./restriction { Condition, Restriction }

// The product has the data for each restriction that applies to it, and meets them all.
pub spec fn respects(restrictions: [Restriction], product: Product) -> Bool {
  every restriction in restrictions {
    if restriction.category is none or restriction.category == product.category {
      product.attributes.get(restriction.attribute) is some(value)
        and meets(value, restriction.must)
    }
  }
}

pub spec fn meets(value: Value, condition: Condition) -> Bool {
  match condition {
    :be(wanted) => value is :flag(flag) and flag == wanted
    :be_one_of(options) => value is :option(name) and options.has(name)
    :avoid(options) => value is :option(name) and not options.has(name)
    :be_at_least(least) => value is :number(number) and number >= least
    :be_at_most(most) => value is :number(number) and number <= most
  }
}

// Both products have each value that must match or may only improve, and the offered one's is the
// same or, where that's allowed, better.
pub spec fn is_fair(category: Category, ordered: Product, offered: Product) -> Bool {
  offered.unit == ordered.unit and every name, rule in category.attributes {
    if rule is not :closeness(_) {
      ordered.attributes.get(name) is some(was)
        and offered.attributes.get(name) is some(now)
        and (now == was or (rule is :may_only_improve(better) and improves(better, was, now)))
    }
  }
}

pub spec fn improves(better: Better, was: Value, now: Value) -> Bool {
  match (better, was, now) {
    (:higher, :flag(false), :flag(true)) | (:lower, :flag(true), :flag(false)) => true
    (:higher, :number(from), :number(to)) => to > from
    (:lower, :number(from), :number(to)) => to < from
    (:worst_to_best(order), :option(from), :option(to)) =>
      order.find(from) is some(i) and order.find(to) is some(j) and j > i
    else => false
  }
}
