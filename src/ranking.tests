import random
import ./testing/fixtures { category_with, product_with, written }

const cow = `{"source":"cow","fat":4}`

fn shelf(
  sku: Str,
  amount: product.Amount,
  price: product.Cents,
  stock: Size = 9,
  values: Str = cow,
) -> Shelf {
  Shelf { sku, product: product_with(values, amount, price), stock }
}

fn same_source() -> Category {
  category_with(`{"source":"must_match","fat":{"closeness":1}}`)
}

// One pack of 1,000 ml at 200 cents.
fn liter() -> Missing {
  Missing { sku: "missing", product: product_with(cow), quantity: 1 }
}

fn ranked(shelves: [Shelf], limit: Limit = 10) -> List<Text> {
  written(rank(same_source(), [], liter(), shelves, limit))
}

test "content comes first, and then amount, packs, price and SKU" {
  shelves = [
    shelf("skim", 1_000, 100, values: `{"source":"cow","fat":1}`),
    shelf("short", 950, 100),
    shelf("half", 500, 50),
    shelf("dear", 1_000, 250),
    shelf("twin-b", 1_000, 200),
    shelf("twin-a", 1_000, 200),
  ]

  expected: List<Text> = ["1 twin-a", "1 twin-b", "1 dear", "2 half", "1 short", "1 skim"]
  expect ranked(shelves) == expected and ranked(shelves.reversed()) == expected
  expect ranked(shelves, limit: 2) == expected[..2]
}

test "the missing item is never offered, whatever its count says" {
  expect ranked([shelf("missing", 1_000, 200)]).is_empty() and ranked([]).is_empty()
}

test "only products that are in stock count as ruled out" {
  oat = `{"source":"oat"}`
  shelves = [shelf("a", 1_000, 200, values: oat), shelf("b", 1_000, 200, 0, oat)]
  ranking = rank(same_source(), [], liter(), shelves, 10)
  expect ranking.baskets.is_empty() and ranking.ruled_out == [:mismatch]
}

test "packs of different products are combined" {
  expect ranked([shelf("a", 750, 150), shelf("b", 250, 50, 1)]) == ["1 a + 1 b"]
  expect ranked([shelf("a", 500, 90, 1), shelf("b", 250, 50, 3)]) == ["1 a + 2 b"]
}

test "a mix has no more products than the category allows" {
  shelves = [shelf("a", 500, 90, 1), shelf("b", 300, 60, 1), shelf("c", 200, 40, 1)]
  expect ranked(shelves) == ["1 a + 1 b + 1 c"]
  expect rank(Category { ..same_source(), max_products: 2 }, [], liter(), shelves, 10).baskets
    .is_empty()
}

test "a mix is listed only if it comes nearer than any part of it can" {
  expect ranked([shelf("a", 500, 90), shelf("b", 500, 95)]) == ["2 a", "2 b"]
  expect ranked([shelf("a", 900, 90), shelf("b", 100, 10, 1)]) == ["1 a + 1 b", "1 a"]
  expect ranked([shelf("a", 600, 9, 1), shelf("b", 400, 9, 1), shelf("c", 10, 1)]) == ["1 a + 1 b"]
}

test "a mix is only as close as its least close product" {
  light = `{"source":"cow","fat":2}`
  shelves = [shelf("a", 900, 90), shelf("b", 100, 10, 1, light)]
  expect ranked(shelves) == ["1 a", "1 a + 1 b"]
}

test "a mix's total price is limited, and a ruled-out product is never part of one" {
  expect ranked([shelf("a", 750, 200), shelf("b", 250, 61, 1)]).is_empty()
  expect ranked([shelf("a", 750, 150), shelf("b", 250, 50, 1, `{"source":"oat"}`)]).is_empty()
}

test "a large order isn't lost among mixes that are too small for it" {
  small = List.filled_by(40, i => shelf("a{i}", 500, 90, 20))
  large = List.filled_by(3, i => shelf("z{i}", 1_500, 300, 20))
  ranking = rank(same_source(), [], Missing { ..liter(), quantity: 100 }, small + large, 5)
  expect ranking.is_complete and written(ranking) == ["20 z0 + 20 z1 + 20 z2"]
}

test "a mix isn't lost among closer products that are too dear" {
  dear = List.filled_by(150, i => shelf("a{i}", 500, 300, 24))
  cheap = List.filled_by(3, i => shelf("z{i}", 1_000, 200, 2, `{"source":"cow","fat":3}`))
  ranking = rank(same_source(), [], Missing { ..liter(), quantity: 6 }, dear + cheap, 5)
  expect (written(ranking), ranking.is_complete) == (["2 z0 + 2 z1 + 2 z2"], true)
}

// Makes a shelf that's no use in any mix for an order of this many liters, in one of three ways.
fn useless_shelf(edit rng: random.Rng, sku: Str, liters: Int, way: Int) -> Shelf {
  (amount, cents_per_liter, stock) = match way {
    0 => (250 * (1 + rng.below(4)), 600 + rng.below(300), 100)  // too dear
    1 => (50 * (1 + rng.below(2)), 200, 1 + rng.below(liters))  // too few
    else => (10 * (1 + rng.below(3)), 200, 1_000)               // too many packs to pick
  }

  price = amount * cents_per_liter / 1_000
  shelf(sku, product.Amount(amount), product.Cents(price), Size(stock))
}

// The model can only check small shops, so here the mix is planted.
test "a mix is found among hundreds of products that are no use, wherever it ranks" {
  var rng = random.new(4)
  for ways in [[0, 0], [1, 1], [2, 2], [0, 1], [0, 2], [1, 2]] {
    for _ in 0..20 {
      (size, each_stock) = (2 + rng.below(2), 1 + rng.below(16))
      liters = size * each_stock
      planted = List.filled_by(size, i => {
        values = "\{\"source\":\"cow\",\"fat\":{3 + rng.below(2)}}"
        shelf("{rng.below(400)}-{i}", 1_000, 200, Size(each_stock), values)
      })

      others = List.filled_by(100 + rng.below(300), i => {
        useless_shelf(edit rng, "{i}", liters, ways[i % 2])
      })

      missing = Missing { ..liter(), quantity: Quantity(liters) }
      ranking = rank(same_source(), [], missing, others + planted, 5)
      listed = ranking.baskets.map(it => it.portions.map(portion => portion.candidate.sku).sorted())
      expect (ways, liters, others.size, listed, ranking.is_complete)
        == (ways, liters, others.size, [planted.map(it => it.sku).sorted()], true)
    }
  }
}
