import ./fixtures { category_with, product_with }

const cow = `{"source":"cow","fat":4}`

fn shelf(
  sku: Str,
  amount: product.Amount,
  price: product.Cents,
  stock: Packs = 9,
  values: Str = cow,
) -> Shelf {
  Shelf { sku, product: product_with(values, amount, price), stock }
}

fn milk() -> Category {
  category_with(`{"source":"must_match","fat":{"closeness":1}}`)
}

// One pack of 1,000 ml at 200 cents.
fn liter() -> Missing {
  Missing { sku: "missing", product: product_with(cow), quantity: 1 }
}

// Writes each basket as in "2 a + 1 b".
fn written(ranking: Ranking) -> List<Text> {
  ranking.baskets.map(basket => {
    basket.lines.map(line => "{line.packs} {line.candidate.sku}").join(" + ")
  })
}

fn ranked(shelves: [Shelf], limit: Limit = 10) -> List<Text> {
  written(rank(milk(), [], liter(), shelves, limit))
}

test "content comes first, and then amount, packs, price and SKU" {
  shelves = [
    shelf("skim", 1_000, 100, values: `{"source":"cow","fat":1}`),
    shelf("short", 950, 100),
    shelf("half", 500, 50),
    shelf("dear", 1_000, 250),
    shelf("twin-b", 1_000, 200),
    shelf("twin-a", 1_000, 200),
  ]

  expected: List<Text> = ["1 twin-a", "1 twin-b", "1 dear", "2 half", "1 short", "1 skim"]
  expect ranked(shelves) == expected and ranked(shelves.reversed()) == expected
  expect ranked(shelves, limit: 2) == expected[..2]
}

test "the missing item is never offered, whatever its count says" {
  expect ranked([shelf("missing", 1_000, 200)]).is_empty() and ranked([]).is_empty()
}

test "only products that are in stock count as ruled out" {
  oat = `{"source":"oat"}`
  shelves = [shelf("a", 1_000, 200, values: oat), shelf("b", 1_000, 200, 0, oat)]
  ranking = rank(milk(), [], liter(), shelves, 10)
  expect ranking.baskets.is_empty() and ranking.ruled_out == [:mismatch]
}
