import ./testing/fixtures { category_with, product_with }

// Returns how many packs replace `quantity` of 1,000 ml at 200 cents.
fn count(
  amount: product.Amount,
  price: product.Cents,
  stock: Size = 99,
  quantity: Quantity = 1,
) -> Int? {
  need = Need(category_with("\{}"), product_with("\{}"), quantity)
  product = product_with("\{}", amount, price)
  var steps_left = 1
  candidate = Frozen.of(Candidate { sku: "a", product, stock, closeness: 0 })
  best_basket(need, [candidate], edit steps_left)?.packs
}

test "smaller packs add up to the nearest amount" {
  expect count(500, 100) == 2
  expect count(330, 10) == 3
  expect count(180, 10) == 6
  expect count(220, 10) == 5
  expect count(1_500, 300, quantity: 3) == 2
}

test "of two amounts that are equally near, the smaller wins" {
  expect count(400, 10, quantity: 3) == 7
}

test "the limits on amount and price include their ends" {
  expect count(900, 260) == 1 and count(1_250, 260) == 1
  expect count(899, 10) is none and count(1_251, 10) is none and count(1_000, 261) is none
}

test "fewer packs are taken if stock, price or the pack limit allow no more" {
  expect count(500, 10, stock: 9, quantity: 5) == 9
  expect count(500, 140, quantity: 5) == 9
  expect count(150, 10) == 6
  expect count(500, 10, stock: 1) is none and count(100, 1) is none
}

test "a limit that isn't whole is rounded inward" {
  need = Need(category_with("\{}"), product_with("\{}", 6, 99), 1)
  expect (need.min_amount, need.max_amount, need.max_price) == (6, 7, 128)
}
