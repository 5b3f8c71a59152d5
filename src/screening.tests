import json
import ./testing/fixtures { category_with, product_with }

// Compares two products whose attribute x has these JSON values, where "" leaves it out.
fn under_rule(rule: Str, ordered: Str, offered: Str) -> Objection? {
  objection(category_with("\{\"x\":{rule}}"), [], with_x(ordered), with_x(offered))
}

fn under_condition(condition: Str, offered: Str, category: attribute.Name? = none) -> Objection? {
  restriction = Restriction { attribute: "x", must: json.decode<Condition>(condition), category }
  objection(category_with("\{}"), [restriction], with_x(""), with_x(offered))
}

fn with_x(value: Str) -> Product {
  product_with(if value == "" { "\{}" } else { "\{\"x\":{value}}" })
}

test "a value that must match has to be known and equal" {
  expect under_rule(`"must_match"`, "3.5", "3.50") is none
  expect under_rule(`"must_match"`, `"cow"`, `"oat"`) == :mismatch
  expect under_rule(`"must_match"`, each("", "true"), "") == :missing_data
  expect under_rule(`"must_match"`, "", "true") == :missing_data
}

test "a value that may only improve can stay or get better" {
  (rule, worse, better) = each(
    (`{"may_only_improve":"higher"}`, "false", "true"),
    (`{"may_only_improve":"lower"}`, "true", "false"),
    (`{"may_only_improve":"higher"}`, "1", "1.001"),
    (`{"may_only_improve":"lower"}`, "10", "9"),
    (`{"may_only_improve":{"worst_to_best":["caged","barn","free"]}}`, `"caged"`, `"barn"`),
  )

  expect under_rule(rule, worse, worse) is none and under_rule(rule, worse, better) is none
  expect under_rule(rule, better, worse) == :worse
  expect under_rule(rule, worse, "") == :missing_data
}

test "an option that the order leaves out only replaces itself" {
  rule = `{"may_only_improve":{"worst_to_best":["caged","barn"]}}`
  expect under_rule(rule, `"wild"`, `"wild"`) is none
  expect under_rule(rule, `"wild"`, `"barn"`) == :worse
  expect under_rule(rule, `"caged"`, `"wild"`) == :worse
}

test "closeness rules nothing out, but another unit does" {
  expect under_rule(`{"closeness":1}`, "1", each("", "900")) is none
  by_weight = Product { ..with_x(""), unit: :g }
  expect objection(category_with("\{}"), [], with_x(""), by_weight) == :other_unit
}

test "a restriction needs a known value that meets it" {
  (condition, good, bad) = each(
    (`{"be":false}`, "false", "true"),
    (`{"be_one_of":["oat","soy"]}`, `"soy"`, `"cow"`),
    (`{"avoid":["cow","goat"]}`, `"oat"`, `"goat"`),
    (`{"be_at_least":2}`, "2", "1.999"),
    (`{"be_at_most":2}`, "2", "2.001"),
  )

  category = each(none, some("milk"))
  expect under_condition(condition, good, category) is none
  expect under_condition(condition, bad, category) == :breaks_restriction
  expect under_condition(condition, "", category) == :unchecked_restriction
  expect under_condition(condition, bad, "cheese") is none
}
