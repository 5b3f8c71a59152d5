import ./testing/fixtures { category_with, product_with }
import ./product { Amount }

test "when the steps run out it says so, and still ranks every single product" {
  need = Need(category_with("\{}"), product_with("\{}"), 1)
  candidates = [("a", 750), ("b", 250), ("c", 950)].map(((sku, amount)) => {
    product = product_with("\{}", Amount(amount), 10)
    Frozen.of(Candidate { sku, product, stock: 1, closeness: 0 })
  })

  (cut_short, is_complete) = best_baskets(need, candidates, 3, 5, steps: 0)
  expect not is_complete and cut_short.map(basket => skus(basket).join("+")) == ["c"]

  (all, is_whole) = best_baskets(need, candidates, 3, 5)
  expect is_whole and all.map(basket => skus(basket).join("+")) == ["a+b", "c"]
}
