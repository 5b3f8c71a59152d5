// Says how a substitute differs from what was ordered, as data and in sentences.
import json { Json }
import ./attribute { Attribute, Value }
import ./category { Category }
import ./product { Product, Unit }
import ./promises
import ./screening

// A value that's null is unknown.
pub data Difference { attribute: Text, ordered: Value?, offered: Value?, is_better: Bool }
pub Difference is Json { writes_null = true }

// Lists each attribute whose values differ, by name, even if the profile doesn't mention it. One
// that the profile does mention is also listed if neither product has it, as that lowers the score.
pub fn differences(category: Category, ordered: Product, offered: Product) -> List<Difference> {
  claim promises.lists_differences(result, category, ordered, offered)

  var names = category.attributes.keys() + ordered.attributes.keys() + offered.attributes.keys()
  names.sort()
  names.dedup()

  var found = List<Difference>()
  prove every name in names {
    category.attributes.has(name) or ordered.attributes.has(name) or offered.attributes.has(name)
  }

  prove every name: attribute.Name {
    if promises.differs(name, category, ordered, offered) { names.has(name) }
  }

  for at, name in names {
    // What's listed so far is true, and no difference has been passed over.
    invariant every it in found { promises.is_true_of(it, category, ordered, offered) }
    invariant every done in names[..at] {
      if promises.differs(done, category, ordered, offered) {
        any it in found { it.attribute == done }
      }
    }

    invariant every j in 1..found.size { found[j - 1].attribute < found[j].attribute }
    invariant if found.last() is some(last) { at > 0 and last.attribute <= names[at - 1] }

    (was, now) = (ordered.attributes.get(name), offered.attributes.get(name))
    if was is not none and was == now { continue }
    is_better = category.attributes.get(name) is some(:may_only_improve(better))
      and was is some(before)
      and now is some(after)
      and screening.is_improvement(better, before, after)

    found.push(Difference { attribute: name, ordered: was, offered: now, is_better })
  }

  found
}

// Names a product in a way that tells it from others with the same name.
pub fn pack(name: Str, size: Int, unit: Unit, sku: Str) -> Text {
  "{name} ({measured(size, unit)}, {sku})"
}

pub fn content(product_name: Str, difference: Difference, definition: Attribute) -> Text {
  Difference { attribute, ordered, offered, is_better } = difference
  subject = "{product_name}: {attribute}"
  if ordered is none and offered is none { return "{subject} is unknown for both products." }

  verdict = if is_better { ", which is better" } else { "" }
  "{subject} is {shown(offered, definition)} instead of {shown(ordered, definition)}{verdict}."
}

fn shown(value: Value?, definition: Attribute) -> Text {
  match value else return "unknown" {
    :flag(flag) => if flag { "yes" } else { "no" }
    :option(name) => name
    :number(number) => {
      :number(measure) = definition else panic("an attribute keeps its type")
      "{number.text().without_trailing_zeros()} {measure.unit}"
    }
  }
}

pub fn amount(ordered: Int, offered: Int, unit: Unit) -> Text {
  if offered == ordered { return "The amount is the same, {measured(offered, unit)}." }
  change = "{measured((offered - ordered).abs(), unit)} {more_or_less(ordered, offered)}"
  "The amount is {change}, {measured(offered, unit)} instead of {measured(ordered, unit)}."
}

pub fn price(ordered: Int, offered: Int) -> Text {
  if offered == ordered { return "The price is the same, {Money.units(offered)}." }
  change = "{Money.units((offered - ordered).abs())} {more_or_less(ordered, offered)}"
  "The price is {change}, {Money.units(offered)} instead of {Money.units(ordered)}."
}

type Money = Decimal(2)

fn measured(size: Int, unit: Unit) -> Text {
  if unit is :pieces { size.with_noun("piece", "pieces") } else { "{size} {unit.name}" }
}

fn more_or_less(ordered: Int, offered: Int) -> Str {
  if offered > ordered { "more" } else { "less" }
}
