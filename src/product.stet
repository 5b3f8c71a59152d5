// A product, which is sold in whole packs.
import json { Json }
import ./attribute { Label, Name, Values }

pub type Sku = Text where is_sku(it), "must be 1 to 64 of A-Z, a-z, 0-9, _ and -"

fn is_sku(text: Str) -> Bool { Name.of(text.lower_ascii()) is not none }

// `amount` and `price_cents` are for one pack. An attribute that's left out is unknown.
pub data Product {
  name: Label,
  category: Name,
  amount: Amount,
  unit: Unit,
  price_cents: Cents,
  attributes: Frozen<Values>,  // frozen, so that a ranking doesn't copy a whole category's values
  earlier_categories: Frozen<List<Name>>? = none,  // frozen too, and none if there aren't any
}

pub Product is Json

// All that's kept of a deleted product, in case its SKU is saved again: each category it was in.
pub data DeletedProduct { categories: List<Name> }

pub const max_earlier_categories = 100

pub fn Product.earlier(self) -> [Name] {
  if @earlier_categories is some(names) { names } else { [] }
}

pub fn Product.has_been_in(self, category: Name) -> Bool {
  @category == category or @earlier().has(category)
}

// Returns each category that it has been in, including its present one.
pub fn Product.categories(self) -> List<Name> {
  claim every name: Name { result.has(name) == @has_been_in(name) }

  @earlier() + [@category]
}

// Returns what to save when a manager sends this product, under a SKU that has `been_in` those
// categories.
pub fn Product.with_history(self, been_in: [Name]) -> Product {
  claim identical(result, Product { ..self, earlier_categories: result.earlier_categories })
  claim every name: Name {
    is_added = @earlier().has(name) or been_in.has(name)
    result.earlier().has(name) == (is_added and name != @category)
  }

  claim every i in 1..result.earlier().size { result.earlier()[i - 1] < result.earlier()[i] }

  var names = @earlier() + been_in
  names.retain(name => name != @category)
  names.sort()
  names.dedup()
  Product { ..self, earlier_categories: if names.is_empty() { none } else { Frozen.of(names) } }
}

pub type Amount = Int where 1 <= it <= 1_000_000
pub type Cents = Int where 1 <= it <= 100_000_000
pub type Packs = Int where 0 <= it <= 1_000_000

pub type Unit = g | ml | pieces
pub Unit is Json
