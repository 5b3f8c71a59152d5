// The rules for changes to attributes, categories and products.
import server/saved_state { Tx }
import /src/access { Role }
import /src/dictionary
import /src/state { State }

// Each ranking reads a whole category, so this keeps a picker's wait short.
const max_category_size = 5_000

pub fn check(before: State, after: State, edit tx: Tx) {
  State { attributes, categories, products, deleted_products, .. } = after
  is_manager = tx.role >= Role.manager.level

  by_manager = attributes.all_changes(before.attributes, (_, _, _) => is_manager)
    and categories.all_changes(before.categories, (_, _, _) => is_manager)
    and products.all_changes(before.products, (_, _, _) => is_manager)
    and deleted_products.all_changes(before.deleted_products, (_, _, _) => is_manager)
  tx.guard_rule("only managers change the catalog", by_manager)

  keeps_meaning = attributes.all_changes(before.attributes, (_, was, now) => match (was, now) {
    (some(earlier), some(later)) => earlier.can_become(later)
    (some(_), none) => false
    (none, _) => true
  })

  kept_meaning = tx.keeps_rule("an attribute keeps its meaning", keeps_meaning)
  proved require kept_meaning

  // With the rule above, a row that fits when it's saved fits for good.
  values_fit = products.all_changes(before.products, (_, _, now) => {
    now is not some(product) or dictionary.allows_product(attributes, product)
  })

  kept_values_fit = tx.keeps_rule("a product's values fit the dictionary", values_fit)
  proved require kept_values_fit

  profiles_fit = categories.all_changes(before.categories, (_, _, now) => {
    now is not some(category) or dictionary.allows_profile(attributes, category)
  })

  kept_profiles_fit = tx.keeps_rule("a profile's rules fit the dictionary", profiles_fit)
  proved require kept_profiles_fit

  has_category = products.all_new_values(
    before.products,
    row => row.category,
    id => categories.has(id),
  )
    and categories.all_changes(before.categories, (id, _, _) => {
      categories.has(id) or products.count_by(it => it.category, id) == 0
    })

  kept_has_category = tx.keeps_rule("a product's category exists", has_category)
  proved require kept_has_category

  remembers = products.all_changes(before.products, (_, was, now) => {
    (some(previous), some(next)) = (was, now) else return true
    next.has_been_in(previous.category) and previous.earlier().all(id => next.has_been_in(id))
  })

  kept_remembers = tx.keeps_rule("a product remembers its categories", remembers)
  proved require kept_remembers

  has_room = products.all_new_values(
    before.products,
    row => row.category,
    id => {
      products.count_by(it => it.category, id) <= max_category_size
    },
  )

  tx.guard_rule("a category's size is limited", has_room, message: "That category is full.")
}
