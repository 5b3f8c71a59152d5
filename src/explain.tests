import ./testing/fixtures { category_with, product_with }

test "each difference in content is listed, whether or not the profile mentions it" {
  category = category_with(`{"organic":{"may_only_improve":"higher"},"brand":{"closeness":1}}`)
  ordered = product_with(`{"source":"cow","organic":false,"lactose":true,"fat":3.5}`)
  offered = product_with(`{"source":"cow","organic":true,"fat":10,"farm":"hill"}`)
  percent = Attribute.number(attribute.Measure { unit: "%" })
  expect differences(category, ordered, offered).map(it => content("Gold", it, percent)) == [
    "Gold: brand is unknown for both products.",
    "Gold: farm is hill instead of unknown.",
    "Gold: fat is 10 % instead of 3.5 %.",
    "Gold: lactose is unknown instead of yes.",
    "Gold: organic is yes instead of no, which is better.",
  ]
}

test "the differences turn the ordered product's values into the offered one's" (
  category: Category,
  ordered: Product,
  offered: Product,
) {
  var values = Map.of_pairs(ordered.attributes.map((name, value) => (Text(name), value)))
  for difference in differences(category, ordered, offered) {
    expect values.swap_remove(difference.attribute) == difference.ordered
    if difference.offered is some(value) { values[difference.attribute] = value }
  }

  expect values == Map.of_pairs(offered.attributes.map((name, value) => (Text(name), value)))
}

test "an amount is compared in its unit" {
  expect amount(500, 500, :g) == "The amount is the same, 500 g."
  expect amount(1_000, 950, :ml) == "The amount is 50 ml less, 950 ml instead of 1000 ml."
  expect amount(11, 12, :pieces) == "The amount is 1 piece more, 12 pieces instead of 11 pieces."
}

test "a pack's amount is written as in the sentence about amounts" {
  expect pack("Milk", 1_000, :ml, "M-1") == "Milk (1000 ml, M-1)"
  expect pack("Eggs", 1, :pieces, "e1") == "Eggs (1 piece, e1)"
  expect pack("Eggs", 6, :pieces, "e6") == "Eggs (6 pieces, e6)"
}

test "a price is compared to the cent" {
  expect price(200, 200) == "The price is the same, 2.00."
  expect price(200, 205) == "The price is 0.05 more, 2.05 instead of 2.00."
  expect price(200, 99) == "The price is 1.01 less, 0.99 instead of 2.00."
}

// The largest order's price at 1,000%.
type Total = Int where 1 <= it <= 1_000_000_000_000

fn in_money(cents: Int) -> Text { "{cents / 100}.{(cents % 100).zero_pad(2)}" }

test "a sentence gives both totals, and which way and how far they differ" (
  low: Total,
  gap: Total,
) {
  high = low + gap
  expect amount(low, high, :g) == "The amount is {gap} g more, {high} g instead of {low} g."
  expect amount(high, low, :g) == "The amount is {gap} g less, {low} g instead of {high} g."

  (cheap, dear, change) = (in_money(low), in_money(high), in_money(gap))
  expect price(low, high) == "The price is {change} more, {dear} instead of {cheap}."
  expect price(high, low) == "The price is {change} less, {cheap} instead of {dear}."
}

test "a number is written in full, with only the zeros that it needs" {
  number = each("0", "0.001", "0.01", "100", "100.1", "999999999.999", "1000000000")
  (ordered, offered) = (product_with(`{"salt":7}`), product_with("\{\"salt\":{number}}"))
  milligrams = Attribute.number(attribute.Measure { unit: "mg" })
  expect differences(category_with("\{}"), ordered, offered).map(it => content("A", it, milligrams))
    == ["A: salt is {number} mg instead of 7 mg."]
}
