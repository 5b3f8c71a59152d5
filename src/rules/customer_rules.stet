// The rules for changes to customers' restrictions.
import server/saved_state { Tx }
import /src/access
import /src/dictionary
import /src/state { Customer, State }

pub fn check(before: State, after: State, edit tx: Tx) {
  State { attributes, categories, customers, .. } = after

  restrictions_fit = customers.all_changes(before.customers, (_, _, now) => {
    stored = now else return true
    Customer { restrictions } = access.record_being_saved(tx, stored) else return false
    saved = before.saved_restrictions(tx)
    restrictions.all(it => {
      dictionary.allows_restriction(attributes, it)
        and (it.category is not some(id) or categories.has(id) or saved.has(it))
    })
  })

  kept_restrictions_fit = tx.keeps_rule("restrictions fit the catalog", restrictions_fit)
  proved require kept_restrictions_fit

  by_owner = customers.all_changes(before.customers, (id, _, _) => id == tx.user_id)
    and customers.all_new_values(before.customers, row => row.owner, id => id == tx.user_id)

  kept_by_owner = tx.keeps_rule("only a customer changes their restrictions", by_owner)
  proved require kept_by_owner
}
