// The routes for the dictionary of attributes.
import error
import format { Flat }
import json { Json }
import server/http { Request, Response, SignedIn }
import server/verbs { Verbs }
import /src/access { Manager }
import /src/attribute { Attribute, Name }
import /src/state { database, State }
import ./paging { Page, Wanted }

pub fn add_routes(edit router: http.Router<Text>) {
  router.read("GET /attributes", list)

  // allow(mass-assignment): a manager sets the whole definition
  router.write("PUT /attributes/:name", define)
}

data Entry is Json { name: Text, definition: Flat<Attribute> }

fn list(_: SignedIn<Text>, request: Request, wanted: Wanted) -> Page<Entry> {
  database.read(request, state => {
    paging.of(state.attributes.all().page(wanted.from, wanted.limit, (name, definition) => {
      Entry { name, definition: Flat(definition) }
    }))
  })
}

fn define(manager: Manager, request: Request, name: Name, definition: Attribute) -> Response {
  database.write(request, manager.caller, (state, _) => {
    if state.attributes.get(name) is some(current) and not current.can_become(definition) {
      fail error.conflict("an attribute can only gain options", code: "meaning_changed")
    }

    state.attributes.put(name, definition)
    http.json_of(200, definition)
  })
}

// Refuses the request's `field` unless the attribute is in the dictionary and its definition
// `suits` that use. A definition never loses anything, so what passes once stays valid.
pub fn check_use(state: State, name: Str, field: Str, suits: fn(Attribute) -> Bool) {
  fits = error.check_field(field, state.attributes.read(name, suits), "isn't a defined attribute")
  if not fits {
    fail error.with_field(error.bad_request("doesn't fit the attribute's type or options"), field)
  }
}
