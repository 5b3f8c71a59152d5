// A customer's order at one store.
import json { Json }
import ./answer { Pick, Suggestion }
import ./attribute { Name, Values }
import ./order_promises { bagged }
import ./packs { Quantity }
import ./product { Packs }

// `customer` is a member's id, and `lines` are in SKU order.
pub data Order { store: Name, customer: Text, lines: List<Line>, status: Status = :open }

pub type Status = open | finished
pub Status is Json

// `name` is the product's when the order was placed. `backup` is the SKU that the customer would
// like instead, which may since have left the catalog.
pub data Line {
  sku: Text,
  name: Text,
  quantity: Quantity,
  record: Record? = none,
  backup: Text? = none,
}

// What's in the bag for one line. It's priced and explained as it's recorded, so the catalog can't
// alter it. A substitute can be large, so it's frozen, and copies of the order share it.
pub data Record { found: Packs, price_cents: Int, substitute: Frozen<Suggestion>? = none }

// What each ordered product's values were when the order was placed, by SKU. They can be large, so
// they're stored apart from the order, which is saved again for each line that's recorded. An order
// from before they were kept has none.
pub data PlacedValues { by_sku: Map<Text, Frozen<Values>> }

// Returns the products that are ordered or picked, some perhaps more than once.
pub fn Order.skus(self) -> List<Text> { @lines.flat_map(line => line.skus()) }

pub fn Line.skus(self) -> List<Text> {
  claim every sku: Text { result.has(sku) or bagged(self, sku) == 0 }

  [@sku] + @picks().map(pick => pick.sku)
}

pub fn Line.picks(self) -> [Pick] {
  if @record is some(record) and record.substitute is some(substitute) {
    substitute.picks
  } else {
    []
  }
}

// Returns how many packs of a product this line has taken off the shelf.
pub fn Line.packs_of(self, sku: Str) -> Int {
  claim result == bagged(self, sku)

  record = @record else return 0
  found = if sku == @sku { record.found } else { 0 }
  packs_among(@picks(), sku) + found
}

pub fn packs_among(picks: [Pick], sku: Str) -> Int {
  picks.sum(pick => if pick.sku == sku { pick.packs } else { 0 })
}

pub fn Order.total_cents(self) -> Int { @lines.sum(line => line.record?.price_cents else 0) }

// Returns the order without what has happened to it since it was placed.
pub fn Order.as_placed(self) -> Order {
  lines = @lines.map(it => Line { sku: it.sku, name: it.name, quantity: it.quantity, backup: none })
  Order { store: @store, customer: @customer, lines }
}

pub fn Order.without_backups(self) -> Order {
  Order { ..self, lines: @lines.map(line => Line { ..line, backup: none }) }
}

// Returns each backup, by the SKU of its line.
pub fn Order.backups(self) -> List<(Text, Text)> {
  @lines.filter_map(line => (line.sku, try line.backup))
}
