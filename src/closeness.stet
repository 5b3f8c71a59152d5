// How close one product's content is to another's.
import ./attribute { Value }
import ./category { Category }
import ./product { Product }
import ./promises

// In tenths of a percent. It's rounded down, so a perfect score means that nothing counted differs.
pub type Score = Int where 0 <= it <= perfect

const perfect = 1_000

// Returns the weighted average of the scores of the attributes that count toward closeness.
pub fn between(category: Category, ordered: Product, offered: Product) -> Score {
  claim result == promises.closeness(category, ordered, offered)

  var points = 0, total_weight = 0
  spec rules = category.attributes.entry_list()
  spec var done = 0
  for name, rule in category.attributes {
    invariant done == rules.size - _rest.size() and 0 <= done <= rules.size
    invariant total_weight == promises.weight(rules[..done])
    invariant points == promises.points(rules[..done], ordered, offered)

    spec done += 1
    :closeness(weight) = rule else continue
    points += weight * of_values(ordered.attributes.get(name), offered.attributes.get(name))
    total_weight += weight
  }

  if total_weight == 0 { perfect } else { Score(points / total_weight) }
}

// An unknown value scores nothing, so leaving data out never lifts a product's rank.
fn of_values(was: Value?, now: Value?) -> Score {
  claim result == promises.score(was, now)

  match (was, now) {
    (some(a), some(b)) if a == b => perfect
    (some(:number(a)), some(:number(b))) => Score(perfect * min(a, b).units / max(a, b).units)
    else => 0
  }
}
