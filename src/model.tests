// Compares the ranking with a slow model that tries every number of packs of every product. The
// model follows README.md's words, and calls none of the code that it checks.
import random
import ./category { Category, MixLimit, PackLimit, Percent, Tolerance }
import ./judging { Chosen, Positive }
import ./testing/fixtures { category_with, product_with, written }
import ./packs { Quantity }
import ./product { Amount, Cents, Packs, Product }
import ./ranking { Missing, Shelf }
import ./restriction { Restriction }
import ./search { Limit }

// The missing item has 12 ml, costs 12 cents and has 4% fat. The customer avoids nuts.
pub data Item { sku: Text, amount: Int, price: Int, stock: Int, fat: Int, nuts: Bool? }

pub data World {
  items: List<Item>,
  quantity: Int,
  amount_percent: (Int, Int),
  price_percent: (Int, Int),
  packs_per_item: Int,
  max_products: Int,
  limit: Int,
}

// There are few values, so that ties and exact fits are common.
pub fn make_world(edit rng: random.Rng) -> World {
  var items = List<Item>()
  for i in 0..1 + rng.below(6) {
    items.push(Item {
      sku: "p{i}",
      amount: 1 + rng.below(14),
      price: 1 + rng.below(10),
      stock: rng.below(4),
      fat: [4, 4, 4, 2, 1][rng.below(5)],
      nuts: match rng.below(12) {
        0 => none
        1 => true
        else => false
      },
    })
  }

  World {
    items,
    quantity: 1 + rng.below(3),
    amount_percent: [(90, 125), (100, 100), (50, 200), (0, 80), (110, 150)][rng.below(5)],
    price_percent: [(0, 130), (0, 1_000), (80, 120), (0, 70)][rng.below(4)],
    packs_per_item: 1 + rng.below(6),
    max_products: 1 + rng.below(5),
    limit: [1, 2, 5, 50][rng.below(4)],
  }
}

type Selection = List<(Item, Int)>

fn score(item: Item) -> Int { 250 * item.fat }
fn amount(selection: Selection) -> Int { selection.sum(((item, packs)) => item.amount * packs) }
fn price(selection: Selection) -> Int { selection.sum(((item, packs)) => item.price * packs) }
fn pack_count(selection: Selection) -> Int { selection.sum(((_, packs)) => packs) }
fn skus(selection: Selection) -> List<Text> { selection.map(((item, _)) => item.sku).sorted() }

fn World.gap(self, selection: Selection) -> Int { (amount(selection) - 12 * @quantity).abs() }

fn World.allows(self, selection: Selection) -> Bool {
  whole = 12 * @quantity
  1 <= selection.size <= @max_products
    and pack_count(selection) <= @packs_per_item * @quantity
    and whole * @amount_percent.0 <= 100 * amount(selection) <= whole * @amount_percent.1
    and whole * @price_percent.0 <= 100 * price(selection) <= whole * @price_percent.1
}

// The whole ranking, before it's cut to the limit.
fn World.unlimited(self) -> List<Text> {
  var selections: List<Selection> = [[]]
  for item in @items.filter(it => it.nuts == false).sorted_by(it => (-score(it), it.sku[..])) {
    for earlier in copy selections {
      for packs in 1..=item.stock { selections.push(earlier + [(item, packs)]) }
    }
  }

  allowed = selections.filter(selection => @allows(selection)).sorted_by(selection => {
    lowest = selection.map(((item, _)) => score(item)).min() else panic("it isn't empty")
    counts = selection.map(((_, packs)) => packs).reversed()
    (
      -lowest,
      @gap(selection),
      selection.size,
      pack_count(selection),
      price(selection),
      skus(selection),
      counts,
    )
  })

  // A selection is left out if a better one has only products that it has too, and is as near.
  var listed = List<Text>()
  for at, selection in allowed {
    is_covered = allowed[..at].any(other => {
      @gap(other) <= @gap(selection) and other.all(((item, _)) => selection.any(it => it.0 == item))
    })

    if not is_covered {
      listed.push(selection.map(((item, n)) => "{n} {item.sku}").join(" + "))
    }
  }

  listed
}

pub fn World.expected(self) -> List<Text> { copy @unlimited().first_items(@limit) }

// The list for a line: the backup alone, if that's anywhere in the ranking, and then the rest.
pub fn World.expected_with(self, backup: Str) -> List<Text> {
  whole = @unlimited()
  alone = whole.first_where(it => not it.contains("+") and it.ends_with(" {backup}"))
    else return @expected()
  listed = ["backup: {alone}"] + whole.filter(it => it != alone)
  copy listed.first_items(@limit)
}

data Question { category: Category, missing: Missing, shelves: List<Shelf>, limit: Limit }

fn World.question(self) -> Question {
  category = Category {
    ..category_with(`{"fat":{"closeness":1}}`),
    amount_percent: Tolerance { min: Percent(@amount_percent.0), max: Percent(@amount_percent.1) },
    price_percent: Tolerance { min: Percent(@price_percent.0), max: Percent(@price_percent.1) },
    max_packs_per_item: PackLimit(@packs_per_item),
    max_products: MixLimit(@max_products),
  }

  shelves = @items.map(item => {
    label = if item.nuts is some(nuts) { ",\"nuts\":{nuts}" } else { "" }
    product = product_with("\{\"fat\":{item.fat}{label}}", Amount(item.amount), Cents(item.price))
    Shelf { sku: item.sku, product, stock: Packs(item.stock) }
  })

  ordered = product_with(`{"fat":4}`, 12, 12)
  missing = Missing { sku: "missing", product: ordered, quantity: Quantity(@quantity) }
  Question { category, missing, shelves, limit: Limit(@limit) }
}

// Returns the suggestions, each written as in "2 a + 1 b", and whether the search finished.
fn Question.ask(self, steps: Int = search.usual_steps) -> (List<Text>, Bool) {
  no_nuts = Restriction { attribute: "nuts", must: :be(false), category: none }
  found = ranking.rank(@category, [no_nuts], @missing, @shelves, @limit, steps)
  (written(found), found.is_complete)
}

test "the ranking agrees with the model, in whatever order the products come" {
  var rng = random.new(1), with_mixes = 0, with_large_mixes = 0
  for _ in 0..10_000 {
    var world = make_world(edit rng)
    expected = world.expected()
    rng.shuffle(edit world.items)
    expect (world, world.question().ask()) == (world, (expected, true))
    if expected.any(it => it.count("+") == 1) { with_mixes += 1 }
    if expected.any(it => it.count("+") > 1) { with_large_mixes += 1 }
  }

  // The worlds really do reach the mixes.
  expect with_mixes > 1_000 and with_large_mixes > 200
}

// The search is stopped after each number of steps in turn, so also in the middle of every mix.
test "a search that's cut short lists only what the model does, in any order of products" {
  var rng = random.new(2), with_some_mixes = 0
  for _ in 0..2_000 {
    world = make_world(edit rng)
    (whole, expected, question) = (world.unlimited(), world.expected(), world.question())
    var shuffled = copy question, found = whole.filter(it => not it.contains("+"))
    for steps in 0..=search.usual_steps {
      (listed, is_complete) = question.ask(steps)
      rng.shuffle(edit shuffled.shelves)
      expect (world, steps, shuffled.ask(steps)) == (world, steps, (listed, is_complete))

      // It lists the best of the single products and the mixes found so far. So no mix has counts
      // that a finished search would change, and a further step never loses one.
      found = whole.filter(it => found.has(it) or listed.has(it))
      expect (world, steps, listed[..]) == (world, steps, found.first_items(world.limit))

      if is_complete {
        expect (world, listed) == (world, expected)
        break
      }

      if listed != expected and listed.any(it => it.contains("+")) { with_some_mixes += 1 }
    }
  }

  // Many searches really are stopped between one mix and another.
  expect with_some_mixes > 1_000
}

test "a picker's own choice is allowed just when the model would allow it" {
  no_nuts = Restriction { attribute: "nuts", must: :be(false), category: none }
  var rng = random.new(4), allowed_mixes = 0
  for _ in 0..5_000 {
    world = make_world(edit rng)
    Question { category, missing, shelves, .. } = world.question()
    for _ in 0..10 {
      var picked: Selection = [], chosen = List<Chosen>()
      for at, item in world.items {
        if rng.below(2) == 0 { continue }
        packs = Positive(1 + rng.below(3))
        picked.push((item, packs))
        chosen.push(Chosen { sku: item.sku, product: shelves[at].product, packs })
      }

      if picked.is_empty() { continue }
      is_allowed = world.allows(picked) and picked.all(((item, _)) => item.nuts == false)
      basket = judging.basket_of(category, [no_nuts], missing, chosen)
      expect (world, picked, basket is not none) == (world, picked, is_allowed)
      if is_allowed and picked.size > 1 { allowed_mixes += 1 }
    }
  }

  expect allowed_mixes > 500
}
