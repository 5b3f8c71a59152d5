test "a definition can gain options, and can't change in any other way" {
  milk = Attribute.choice(Choice { options: ["cow", "oat"] })
  expect milk.can_become(:choice(Choice { options: ["soy", "oat", "cow"] }))
  expect not milk.can_become(:choice(Choice { options: ["cow", "soy"] }))
  expect not milk.can_become(:flag)

  grams = Attribute.number(Measure { unit: "g" })
  expect grams.can_become(grams)
  expect not grams.can_become(:number(Measure { unit: "mg" }))
}

test "a name has one spelling" {
  expect Name.of("contains_peanuts") is not none
  expect Name.of(each("", "Peanuts", "peanuts ", "é", "a".repeat(65))) is none
}
