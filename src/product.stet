// A product, which is sold in whole packs.
import json { Json }
import ./attribute { Label, Name, Values }

pub type Sku = Text where is_sku(it), "must be 1 to 64 of A-Z, a-z, 0-9, _ and -"

fn is_sku(text: Str) -> Bool { Name.of(text.lower_ascii()) is not none }

// `amount` and `price_cents` are for one pack. An attribute that's left out is unknown.
pub data Product {
  name: Label,
  category: Name,
  amount: Amount,
  unit: Unit,
  price_cents: Cents,
  attributes: Frozen<Values>,  // frozen, so that a ranking doesn't copy a whole category's values
}

pub Product is Json

pub type Amount = Int where 1 <= it <= 1_000_000
pub type Cents = Int where 1 <= it <= 100_000_000
pub type Packs = Int where 0 <= it <= 1_000_000

pub type Unit = g | ml | pieces
pub Unit is Json
