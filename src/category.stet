// A category's profile: what makes one of its products a fair replacement for another.
import json { Json }
import ./attribute { Attribute, Label, Name, Options }

pub data Category {
  name: Label,
  attributes: Rules,
  amount_percent: Tolerance,
  price_percent: Tolerance,
  max_packs_per_item: PackLimit = 6,  // for each pack that was ordered
  max_products: MixLimit = 3,         // different products in one suggestion
}

pub Category is Json

pub type Rules = Map<Name, Rule> where it.size <= 100, "can have at most 100 rules"
pub type PackLimit = Int where 1 <= it <= 100
pub type MixLimit = Int where 1 <= it <= 5

pub type Rule = must_match | may_only_improve(Better) | closeness(Weight)
pub Rule is Json

pub type Weight = Int where 1 <= it <= 100

// Which values are the better ones. For a flag, true is higher than false.
pub type Better = higher | lower | worst_to_best(Options)
pub Better is Json

// The allowed share of what was ordered, including both ends.
pub data Tolerance { min: Percent, max: Percent } where min <= max, "min can't be over max"
pub Tolerance is Json

pub type Percent = Int where 0 <= it <= 1_000

// Returns whether the rule makes sense for an attribute of this type.
pub fn Rule.suits(self, definition: Attribute) -> Bool {
  match self {
    :must_match | :closeness(_) => true
    :may_only_improve(:higher | :lower) => definition is :flag | :number(_)
    :may_only_improve(:worst_to_best(order)) =>
      definition is :choice(choice) and choice.has_all(order)
  }
}
