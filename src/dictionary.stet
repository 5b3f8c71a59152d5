// Whether a product, a profile or a restriction fits the dictionary of attributes. The store's
// rules run the first three functions. The rest say what fitting means, and call none of the code.
import server/store
import ./attribute { Attribute, Value }
import ./category { Category, Rule }
import ./product { Product }
import ./restriction { Condition, Restriction }

pub type Dictionary = store.Table<Text, Attribute>

pub fn allows_product(dictionary: Dictionary, product: Product) -> Bool {
  claim result == fits_product(dictionary, product)

  product.attributes.all((name, value) => dictionary.read(name, it => it.accepts(value)) == true)
}

pub fn allows_profile(dictionary: Dictionary, category: Category) -> Bool {
  claim result == fits_profile(dictionary, category)

  category.attributes.all((name, rule) => dictionary.read(name, it => rule.suits(it)) == true)
}

pub fn allows_restriction(dictionary: Dictionary, restriction: Restriction) -> Bool {
  claim result == fits_restriction(dictionary, restriction)

  dictionary.read(restriction.attribute, it => restriction.must.suits(it)) == true
}

pub spec fn fits_product(dictionary: Dictionary, product: Product) -> Bool {
  opaque
  every name, value in product.attributes {
    dictionary.row(name) is some(definition) and fits_value(definition, value)
  }
}

pub spec fn fits_profile(dictionary: Dictionary, category: Category) -> Bool {
  opaque
  every name, rule in category.attributes {
    dictionary.row(name) is some(definition) and fits_rule(definition, rule)
  }
}

pub spec fn fits_restriction(dictionary: Dictionary, restriction: Restriction) -> Bool {
  opaque
  dictionary.row(restriction.attribute) is some(definition)
    and fits_condition(definition, restriction.must)
}

// Each attribute is still there, with its type, its unit and all of its options.
pub spec fn keeps_meanings(before: Dictionary, after: Dictionary) -> Bool {
  every name: Text {
    match (before.row(name), after.row(name)) {
      (none, _) | (some(:flag), some(:flag)) => true
      (some(:number(was)), some(:number(now))) => was.unit == now.unit
      (some(:choice(was)), some(:choice(now))) => every it in was.options { now.options.has(it) }
      else => false
    }
  }
}

pub spec fn fits_value(definition: Attribute, value: Value) -> Bool {
  match (definition, value) {
    (:flag, :flag(_)) | (:number(_), :number(_)) => true
    (:choice(choice), :option(name)) => choice.options.has(name)
    else => false
  }
}

pub spec fn fits_rule(definition: Attribute, rule: Rule) -> Bool {
  match (definition, rule) {
    (_, :must_match | :closeness(_)) => true
    (:flag | :number(_), :may_only_improve(:higher | :lower)) => true
    (:choice(choice), :may_only_improve(:worst_to_best(order))) => every name in order {
      choice.options.has(name)
    }
    else => false
  }
}

pub spec fn fits_condition(definition: Attribute, condition: Condition) -> Bool {
  match (definition, condition) {
    (:flag, :be(_)) | (:number(_), :be_at_least(_) | :be_at_most(_)) => true
    (:choice(choice), :be_one_of(named) | :avoid(named)) => every name in named {
      choice.options.has(name)
    }
    else => false
  }
}
