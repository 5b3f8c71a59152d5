import ./category { Category, Tolerance }
import ./testing/fixtures { category_with, product_with }
import ./packs { Quantity }
import ./product { Amount, Cents }

type Count = Int where 1 <= it <= 100
data Part { amount: Amount, price_cents: Cents, packs: Count, spare: Count, is_sold_out: Bool }

// Each limit is as tight as it can be, and the numbers go up to the largest that can be saved.
test "products that do make a basket are never passed over" (first: Part, rest: List<Part>) {
  parts = [first] + rest.first_items(4)
  amount = parts.sum(it => it.amount * it.packs)
  price = parts.sum(it => it.price_cents * it.packs)
  need = Need {
    amount,
    min_amount: amount,
    max_amount: amount * each(1, 10),
    min_price: price,
    max_price: price,
    max_packs: parts.sum(it => it.packs),
  }

  reach = Reach(need, parts.map(it => Frozen.of(Candidate {
    sku: "a",
    product: product_with("\{}", it.amount, it.price_cents),
    stock: if it.is_sold_out { it.packs } else { it.packs + it.spare },
    closeness: 0,
  })))

  var needed = reach.needed
  for at in reverse 0..parts.size {
    needed = reach.needed_after(needed, at, at) else panic("the basket was passed over")
  }

  expect needed.all(points => points <= 0)
}

test "the largest order doesn't overflow" {
  widest = Tolerance { min: 1_000, max: 1_000 }
  category = Category {
    ..category_with("\{}"),
    amount_percent: widest,
    price_percent: widest,
    max_packs_per_item: 100,
  }

  need = Need(category, product_with("\{}", 1_000_000, 100_000_000), 1_000)
  (amount, price) = (each(1, 1_000_000), each(1, 100_000_000))
  product = product_with("\{}", amount, price)
  candidate = Frozen.of(Candidate { sku: "a", product, stock: 1_000_000, closeness: 0 })
  reach = Reach(need, List.filled(5, candidate))
  expect (reach.needed_after(reach.needed, 4, 4) is not none) == (amount == 1_000_000)
}
