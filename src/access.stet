// Who may do what. A handler names the least role that may call it, by its first parameter.
import error
import json { Json }
import server/http
import server/private_rows { Private }
import server/saved_state { Tx }
import server/verbs { HasRole }
import ./order { Order }
import ./restriction { Restriction, Restrictions }
import ./state { Customer }

const picker_level = 1
const manager_level = 2

// Each role includes those before it. `level` is what's saved with an account.
pub table Role | level: Int {
  customer     | 0
  picker       | picker_level
  manager      | manager_level
  admin        | 3
}

pub Role is Json

pub type Picker = HasRole<Text, picker_level>
pub type Manager = HasRole<Text, manager_level>
pub type Admin = http.Staff<Text>  // main sets the staff role to an admin's level.

pub fn may_see_order(caller: http.SignedIn<Text>, order: Order) -> Bool {
  caller.role >= picker_level or caller.id == order.customer
}

// Only staff can tell someone else's order from one that doesn't exist.
pub fn check_own_order(tx: Tx, order: Order) {
  if tx.user_id == order.customer { return }
  if tx.role >= picker_level {
    fail error.forbidden("only the order's customer can do that")
  }

  fail error.not_found()
}

// Returns none if the record is someone else's.
pub fn own_record(caller: http.SignedIn<Text>, stored: Private<Customer>) -> Customer? {
  claim (result is not none) == (stored.owner == caller.id)

  stored.read(private_rows.read_as(caller.id))
}

// What a customer saves is checked against the catalog, and against the record that it replaces.
// Returns none if the record is someone else's.
pub fn record_being_saved(tx: Tx, stored: Private<Customer>) -> Customer? {
  claim (result is not none) == (stored.owner == tx.user_id)

  stored.read(private_rows.read_as(tx.user_id))
}

// A picker's request may apply any customer's restrictions, but mustn't show them.
pub fn restrictions_to_apply(_picker: Picker, stored: Private<Customer>) -> Restrictions {
  claim identical(result[..], restrictions_in(stored))

  customer = stored.read(private_rows.read_as(stored.owner)) else panic("an owner can read a row")
  customer.restrictions
}

// What a row holds, for claims about it.
pub spec fn restrictions_in(stored: Private<Customer>) -> [Restriction] {
  if stored.read(private_rows.read_as(stored.owner)) is some(customer) {
    customer.restrictions
  } else {
    []
  }
}
