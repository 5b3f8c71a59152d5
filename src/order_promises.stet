// What any change to the saved data promises about orders. Nothing here runs, and none of it calls
// the code that it judges.
import ./access
import ./api/reply_promises
import ./attribute { Name }
import ./order { Line, Order, PlacedValues }
import ./packs { Quantity }
import ./promises
import ./state { State, StoreAndSku }

// The packs of a product that were found or picked for this line.
pub spec fn bagged(line: Line, sku: Str) -> Int {
  record = line.record else return 0
  found = if sku == line.sku { record.found } else { 0 }
  substitute = record.substitute else return found
  found + substitute.picks.sum(pick => if pick.sku == sku { pick.packs } else { 0 })
}

pub spec fn counted(state: State, key: StoreAndSku) -> Int { state.stock.row(key) else 0 }

// The packs on one shelf, and those from it that are in one order's bag.
pub spec fn accounted_for(state: State, id: Str, key: StoreAndSku) -> Int {
  order = state.orders.row(id) else return counted(state, key)
  in_bag = if order.store == key.0 { order.lines.sum(line => bagged(line, key.1)) } else { 0 }
  counted(state, key) + in_bag
}

// Only this order has changed, and each count has moved by just what its bag has gained or lost.
pub spec fn moves_packs_exactly(before: State, after: State, id: Text) -> Bool {
  after.orders.differs_only_at(before.orders, id) and every key: StoreAndSku {
    accounted_for(after, id, key) == accounted_for(before, id, key)
  }
}

// The order has gone with its customer's account, and no count has changed.
spec fn goes_with_account(before: State, after: State, id: Text) -> Bool {
  before.orders.row(id) is some(was)
    and after.orders.row(id) is none
    and after.customers.row(was.customer) is none
    and identical(after.stock, before.stock)
}

pub spec fn loses_no_pack(before: State, after: State) -> Bool {
  every id: Text {
    identical(after.orders.row(id), before.orders.row(id))
      or moves_packs_exactly(before, after, id)
      or goes_with_account(before, after, id)
  }
}

// Its record has the catalog's prices, and any substitute would do as a suggestion for the
// shortfall. That the packs were in stock follows from `loses_no_pack`, as no count is below 0.
pub spec fn is_rightly_recorded(state: State, store: Name, customer: Text, line: Line) -> Bool {
  opaque
  record = line.record else return false
  product = state.products.row(line.sku) else return false
  found_cents = record.found * product.price_cents
  substitute = record.substitute
    else return record.found <= line.quantity and record.price_cents == found_cents

  record.price_cents == found_cents + substitute.price_cents
    and Quantity.of(line.quantity - record.found) is some(shortfall)
    and reply_promises.case_of(state, store, line.sku, customer, shortfall, []) is some(case)
    and case.allows_substitute(substitute)
}

pub spec fn records_only_what_is_allowed(before: State, after: State) -> Bool {
  every id: Text {
    if after.orders.row(id) is some(now) and not identical(before.orders.row(id), some(now)) {
      every at, line in now.lines {
        line.record is none
          or (before.orders.row(id) is some(was)
            and at < was.lines.size
            and identical(Line { ..was.lines[at], backup: line.backup }, line))
          or is_rightly_recorded(before, now.store, now.customer, line)
      }
    }
  }
}

// The line is recorded, and each product that's picked for it meets the customer's restrictions.
pub spec fn is_ready(state: State, customer: Text, line: Line) -> Bool {
  line.record is some(record)
    and if record.substitute is some(substitute) {
      every pick in substitute.picks {
        state.products.row(pick.sku) is some(product)
          and state.customers.row(customer) is some(stored)
          and promises.respects(access.restrictions_in(stored), product)
      }
    }
}

pub spec fn finishes_only_when_ready(before: State, after: State) -> Bool {
  every id: Text {
    if after.orders.row(id) is some(now) and now.status is :finished {
      identical(before.orders.row(id), some(now))
        or every line in now.lines { is_ready(after, now.customer, line) }
    }
  }
}

// The values are those that the catalog has for each of the order's lines.
pub spec fn are_values_of(placed: PlacedValues, state: State, order: Order) -> Bool {
  every line in order.lines {
    state.products.row(line.sku) is some(product)
      and identical(placed.by_sku.get(line.sku), some(product.attributes))
  }
}

// An order is placed with its products' values, and keeps them for as long as it's open.
pub spec fn remembers_placed_values(before: State, after: State) -> Bool {
  every id: Text {
    if after.orders.row(id) is some(now) and now.status is :open {
      if before.orders.row(id) is none {
        after.placed_values.row(id) is some(placed) and are_values_of(placed, before, now)
      } else {
        identical(after.placed_values.row(id), before.placed_values.row(id))
      }
    }
  }
}

// Packs were found for the line, and its product has come to break one of the customer's
// restrictions since its values were `placed`.
pub spec fn is_corrected(state: State, customer: Text, placed: PlacedValues?, line: Line) -> Bool {
  line.record is some(record)
    and record.found > 0
    and placed is some(values)
    and values.by_sku.get(line.sku) is some(earlier)
    and state.products.row(line.sku) is some(product)
    and state.customers.row(customer) is some(stored)
    and promises.newly_breaks(access.restrictions_in(stored), earlier, product)
}

pub spec fn finishes_nothing_corrected(before: State, after: State) -> Bool {
  every id: Text {
    if after.orders.row(id) is some(now) and now.status is :finished {
      identical(before.orders.row(id), some(now)) or every line in now.lines {
        not is_corrected(after, now.customer, before.placed_values.row(id), line)
      }
    }
  }
}

// An order is placed with no backups, and keeps those that it has unless `member` is its customer.
pub spec fn leaves_backups_to(member: Text, before: State, after: State) -> Bool {
  every id: Text {
    match (before.orders.row(id), after.orders.row(id)) {
      (none, some(placed)) => every line in placed.lines { line.backup is none }
      (some(was), some(now)) => was.customer == member or has_same_backups(was, now)
      (_, none) => true
    }
  }
}

spec fn has_same_backups(was: Order, now: Order) -> Bool {
  now.customer == was.customer
    and now.lines.size == was.lines.size
    and every at, line in now.lines {
      line.sku == was.lines[at].sku and line.backup == was.lines[at].backup
    }
}

// Only this order has changed, and only in the backup of its line for `sku`.
pub spec fn sets_only_backup(
  before: State,
  after: State,
  id: Text,
  sku: Text,
  backup: Text?,
) -> Bool {
  identical(after, State { ..before, orders: after.orders })
    and after.orders.differs_only_at(before.orders, id)
    and before.orders.row(id) is some(was)
    and after.orders.row(id) is some(now)
    and identical(now, Order { ..was, lines: now.lines })
    and was.lines.find_where(line => line.sku == sku) is some(place)
    and now.lines.size == was.lines.size
    and every at, line in was.lines {
      identical(now.lines[at], if at == place { Line { ..line, backup } } else { line })
    }
}
