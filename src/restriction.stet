// What a customer won't accept.
import json { Json }
import ./attribute { Attribute, Name, Number, Options }

// It applies to each product that's in `category` or has been, or with none, to every product.
pub data Restriction { attribute: Name, must: Condition, category: Name? }
pub Restriction is Json

pub type Condition =
  | be(Bool)
  | be_one_of(Options)
  | avoid(Options)
  | be_at_least(Number)
  | be_at_most(Number)

pub Condition is Json

pub type Restrictions = List<Restriction> where it.size <= 100, "can have at most 100 restrictions"

// Returns whether the condition makes sense for an attribute of this type. Options are checked
// too, because avoiding a misspelled one would protect nobody.
pub fn Condition.suits(self, definition: Attribute) -> Bool {
  match self {
    :be(_) => definition is :flag
    :be_one_of(options) | :avoid(options) =>
      definition is :choice(choice) and choice.has_all(options)
    :be_at_least(_) | :be_at_most(_) => definition is :number(_)
  }
}
