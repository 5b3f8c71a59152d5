// Compares the ranking with a slow model that tries every number of packs of every product. The
// model follows README.md's words, and calls none of the code that it checks.
import random
import ./category { Category, MixLimit, PackLimit, Percent, Tolerance }
import ./fixtures { category_with, product_with }
import ./packs { Quantity }
import ./product { Amount, Cents, Packs, Product }
import ./ranking { Missing, Shelf }
import ./restriction { Restriction }
import ./search { Limit }

// The missing item has 12 ml, costs 12 cents and has 4% fat. The customer avoids nuts.
data Item { sku: Text, amount: Int, price: Int, stock: Int, fat: Int, nuts: Bool? }

data World {
  items: List<Item>,
  quantity: Int,
  amount_percent: (Int, Int),
  price_percent: (Int, Int),
  packs_per_item: Int,
  max_products: Int,
  limit: Int,
}

// There are few values, so that ties and exact fits are common.
fn make_world(edit rng: random.Rng) -> World {
  var items = List<Item>()
  for i in 0..1 + rng.below(6) {
    items.push(Item {
      sku: "p{i}",
      amount: 1 + rng.below(14),
      price: 1 + rng.below(10),
      stock: rng.below(4),
      fat: [4, 4, 4, 2, 1][rng.below(5)],
      nuts: match rng.below(12) {
        0 => none
        1 => true
        else => false
      },
    })
  }

  World {
    items,
    quantity: 1 + rng.below(3),
    amount_percent: [(90, 125), (100, 100), (50, 200), (0, 80), (110, 150)][rng.below(5)],
    price_percent: [(0, 130), (0, 1_000), (80, 120), (0, 70)][rng.below(4)],
    packs_per_item: 1 + rng.below(6),
    max_products: 1 + rng.below(5),
    limit: [1, 2, 5, 50][rng.below(4)],
  }
}

type Choice = List<(Item, Int)>

fn score(item: Item) -> Int { 250 * item.fat }
fn amount(choice: Choice) -> Int { choice.sum(((item, packs)) => item.amount * packs) }
fn price(choice: Choice) -> Int { choice.sum(((item, packs)) => item.price * packs) }
fn pack_count(choice: Choice) -> Int { choice.sum(((_, packs)) => packs) }
fn skus(choice: Choice) -> List<Text> { choice.map(((item, _)) => item.sku).sorted() }

fn World.gap(self, choice: Choice) -> Int { (amount(choice) - 12 * @quantity).abs() }

fn World.allows(self, choice: Choice) -> Bool {
  whole = 12 * @quantity
  1 <= choice.size <= @max_products
    and pack_count(choice) <= @packs_per_item * @quantity
    and whole * @amount_percent.0 <= 100 * amount(choice) <= whole * @amount_percent.1
    and whole * @price_percent.0 <= 100 * price(choice) <= whole * @price_percent.1
}

fn World.expected(self) -> List<Text> {
  var choices: List<Choice> = [[]]
  for item in @items.filter(it => it.nuts == false).sorted_by(it => (-score(it), it.sku[..])) {
    for earlier in copy choices {
      for packs in 1..=item.stock { choices.push(earlier + [(item, packs)]) }
    }
  }

  allowed = choices.filter(choice => @allows(choice)).sorted_by(choice => {
    lowest = choice.map(((item, _)) => score(item)).min() else panic("it isn't empty")
    counts = choice.map(((_, packs)) => packs).reversed()
    (-lowest, @gap(choice), choice.size, pack_count(choice), price(choice), skus(choice), counts)
  })

  // A choice is left out if a better one has only products that it has too, and is as near.
  var listed = List<Text>()
  for at, choice in allowed {
    is_covered = allowed[..at].any(other => {
      @gap(other) <= @gap(choice) and other.all(((item, _)) => choice.any(it => it.0 == item))
    })

    if not is_covered {
      listed.push(choice.map(((item, n)) => "{n} {item.sku}").join(" + "))
    }
  }

  listed.truncate(@limit)
  listed
}

fn World.actual(self) -> List<Text> {
  category = Category {
    ..category_with(`{"fat":{"closeness":1}}`),
    amount_percent: Tolerance { min: Percent(@amount_percent.0), max: Percent(@amount_percent.1) },
    price_percent: Tolerance { min: Percent(@price_percent.0), max: Percent(@price_percent.1) },
    max_packs_per_item: PackLimit(@packs_per_item),
    max_products: MixLimit(@max_products),
  }

  shelves = @items.map(item => {
    label = if item.nuts is some(nuts) { ",\"nuts\":{nuts}" } else { "" }
    product = product_with("\{\"fat\":{item.fat}{label}}", Amount(item.amount), Cents(item.price))
    Shelf { sku: item.sku, product, stock: Packs(item.stock) }
  })

  ordered = product_with(`{"fat":4}`, 12, 12)
  missing = Missing { sku: "missing", product: ordered, quantity: Quantity(@quantity) }
  no_nuts = Restriction { attribute: "nuts", must: :be(false), category: none }
  found = ranking.rank(category, [no_nuts], missing, shelves, Limit(@limit))
  expect found.is_complete
  found.baskets.map(it => it.lines.map(line => "{line.packs} {line.candidate.sku}").join(" + "))
}

test "the ranking agrees with the model, in whatever order the products come" {
  var rng = random.new(1), with_mixes = 0, with_large_mixes = 0
  for _ in 0..10_000 {
    var world = make_world(edit rng)
    expected = world.expected()
    rng.shuffle(edit world.items)
    expect (world, world.actual()) == (world, expected)
    if expected.any(it => it.count("+") == 1) { with_mixes += 1 }
    if expected.any(it => it.count("+") > 1) { with_large_mixes += 1 }
  }

  // The worlds really do reach the mixes.
  expect with_mixes > 1_000 and with_large_mixes > 200
}
