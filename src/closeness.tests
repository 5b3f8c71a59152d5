import ./testing/fixtures { category_with, product_with }

fn score(ordered: Str, offered: Str) -> Score {
  category = category_with(`{"fat":{"closeness":3},"brand":{"closeness":1},"source":"must_match"}`)
  between(category, product_with(ordered), product_with(offered))
}

test "each attribute counts by its weight, and numbers by their ratio" {
  ordered = `{"fat":4,"brand":"acme"}`
  expect score(ordered, ordered) == 1_000
  expect score(ordered, `{"fat":4,"brand":"other"}`) == 750
  expect score(ordered, `{"fat":2,"brand":"acme"}`) == 625
  expect score(ordered, `{"fat":8,"brand":"acme"}`) == 625
  expect score(ordered, `{"fat":0,"brand":"other"}`) == 0
}

test "the smallest difference loses the perfect score" {
  expect score(`{"fat":1000000000,"brand":"a"}`, `{"fat":999999999.999,"brand":"a"}`) == 999
  expect score(`{"fat":0,"brand":"a"}`, `{"fat":0,"brand":"a"}`) == 1_000
}

test "an unknown value scores nothing, even against another" {
  expect score(`{"fat":4,"brand":"acme"}`, `{"fat":4}`) == 750
  expect score(`{"fat":4}`, `{"fat":4}`) == 750
}

test "with nothing to count, all products are equally close" {
  expect between(category_with("\{}"), product_with(`{"fat":1}`), product_with("\{}")) == 1_000
}
