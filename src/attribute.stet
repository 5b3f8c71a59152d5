// The dictionary of attributes. All categories and restrictions share it, so that a name means the
// same thing in a customer's restriction as it does on any product.
import json { Json }

// Names are in lower case, so that each has one spelling.
pub type Name = Text where is_name(it), "must be 1 to 64 of a-z, 0-9, _ and -"

const name_bytes = ascii_set_where(c => c is 'a'..='z' | '0'..='9' | '_' | '-')

fn is_name(text: Str) -> Bool {
  1 <= text.size <= 64 and text.bytes.all(c => name_bytes.has(c))
}

pub type Label = Text where not it.is_blank() and it.size <= 200, "must have 1 to 200 bytes"

pub type Options = List<Name>
  where 1 <= it.size <= 1_000 and Set.of(it).size == it.size, "must have 1 to 1,000 different names"

pub type Attribute = flag | number(Measure) | choice(Choice)
pub Attribute is Json { tag = :member("type") }

pub data Measure { unit: Label }
pub Measure is Json

pub data Choice { options: Options }
pub Choice is Json

// Both lists can be long, and other writers wait while a change checks them.
pub fn Choice.has_all(self, names: Options) -> Bool {
  claim result == every name in names { @options.has(name) }

  defined = Set.of(@options)
  names.all(name => defined.has(name))
}

// A definition can gain options, but nothing else about it can change. Otherwise the values that
// products and restrictions already hold could change their meaning.
pub fn Attribute.can_become(self, next: Attribute) -> Bool {
  match (self, next) {
    (:choice(before), :choice(after)) => after.has_all(before.options)
    else => self == next
  }
}

// In JSON, a value is just `true`, `3.5` or `"oat"`.
pub type Value = flag(Bool) | number(Number) | option(Name)
pub Value is Json { tag = :untagged }

pub type Thousandths = Decimal(3)
pub type Number = Thousandths where 0 <= it <= 1_000_000_000

pub type Values = Map<Name, Value> where it.size <= 200, "can have at most 200 values"

pub fn Attribute.accepts(self, value: Value) -> Bool {
  match value {
    :flag(_) => self is :flag
    :number(_) => self is :number(_)
    :option(name) => self is :choice(choice) and choice.options.has(name)
  }
}
