// What any change to the saved data promises about stores and their counts. Nothing here runs, and
// none of it calls the code that it judges.
import ./state { State, StoreAndSku }

pub spec fn is_store_open(state: State, store: Text) -> Bool { state.stores.row(store) is not none }

// Each count is as it was, or is gone, or is at a store that was already open.
pub spec fn counts_at_open_stores(before: State, after: State) -> Bool {
  every key: StoreAndSku {
    count = after.stock.row(key)
    count == before.stock.row(key) or count is none or is_store_open(before, key.0)
  }
}
