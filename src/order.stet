// A customer's order at one store.
import json { Json }
import ./attribute { Name }
import ./packs { Quantity }

// `customer` is a member's id, and `lines` are in SKU order.
pub data Order { store: Name, customer: Text, lines: List<Line>, status: Status = :open }

pub type Status = open | finished
pub Status is Json

// `name` is the product's when the order was placed.
pub data Line { sku: Text, name: Text, quantity: Quantity }

// Returns the products that the order names, some perhaps more than once.
pub fn Order.skus(self) -> List<Text> { @lines.map(line => line.sku) }
