// The stored data, and the rules that every change to it has to pass.
import server/saved_state { Tx }
import server/store
import ./access { Role }
import ./attribute { Attribute }
import ./category { Category }

pub type State {
  pub attributes: store.Table<Text, Attribute> = store.Table(),
  pub categories: store.Table<Text, Category> = store.Table(),
}

pub State is store.Tables

pub const database = saved_state.Database<State>.new()

pub State is saved_state.Stored {
  keeps_members = true

  fn rules(before: State, after: State, edit tx: Tx) {
    // A new table won't compile until it's listed here.
    State { attributes, categories } = after

    is_manager = tx.role >= Role.manager.level
    by_manager = attributes.all_changes(before.attributes, (_, _, _) => is_manager)
      and categories.all_changes(before.categories, (_, _, _) => is_manager)
    tx.guard_rule("only managers change the catalog", by_manager)

    keeps_meaning = attributes.all_changes(before.attributes, (_, was, now) => match (was, now) {
      (some(earlier), some(later)) => earlier.can_become(later)
      (some(_), none) => false
      (none, _) => true
    })

    tx.guard_rule("an attribute keeps its meaning", keeps_meaning)
  }
}
