// The routes for categories and their profiles.
import error
import format { Flat }
import json { Json }
import server/http { Request, Response, SignedIn }
import server/verbs { Verbs }
import /src/access { Manager }
import /src/attribute { Name }
import /src/category { Category }
import /src/dictionary
import /src/state { database, State }
import ./attributes
import ./paging { Page, Wanted }
import ./tags

pub fn add_routes(edit router: http.Router<Text>) {
  router.read("GET /categories", list)
  router.read("GET /categories/:id", show)
  router.write("DELETE /categories/:id", delete)

  // allow(mass-assignment): a manager sets the whole profile
  router.write("PUT /categories/:id", save)
}

data Entry is Json { id: Text, category: Flat<Category> }

fn list(_: SignedIn<Text>, request: Request, wanted: Wanted) -> Page<Entry> {
  database.read(request, state => {
    paging.of(state.categories.all().page(wanted.from, wanted.limit, (id, category) => {
      Entry { id, category: Flat(category) }
    }))
  })
}

fn show(_: SignedIn<Text>, id: Name) -> Response {
  tags.reply(error.found(database.state().categories.get(id)))
}

fn save(manager: Manager, request: Request, id: Name, category: Category) -> Response {
  database.write(request, manager.caller, (state, _) => {
    tags.check(request, state.categories.get(id))
    check_rules(state, category)
    state.categories.put(id, category)
    http.json_of(200, category)
  })
}

fn check_rules(state: State, category: Category) {
  claim succeeds == dictionary.fits_profile(state.attributes, category)

  for name, rule in category.attributes {
    attributes.check_use(state, name, "attributes.{name}", definition => rule.suits(definition))
  }
}

// Refuses the request's `field` unless the category exists.
pub fn check_exists(state: State, id: Str, field: Str) {
  if not state.categories.has(id) {
    fail error.with_field(error.bad_request("isn't a category"), field)
  }
}

fn delete(manager: Manager, request: Request, id: Name) -> Response {
  database.write(request, manager.caller, (state, _) => {
    if not state.categories.has(id) { fail error.not_found() }
    if state.products.count_by(it => it.category, id) > 0 {
      fail error.conflict("the category still has products", code: "not_empty")
    }

    state.categories.remove(id)
    http.empty(204)
  })
}
