// The routes for the dictionary of attributes.
import error
import format { Flat }
import json { Json }
import server/http { Request, Response, SignedIn }
import server/verbs { Verbs }
import /src/access { Manager }
import /src/attribute { Attribute, Name }
import /src/state { database }
import ./paging { Page, Wanted }

pub fn add_routes(edit router: http.Router<Text>) {
  router.read("GET /attributes", list)

  // allow(mass-assignment): a manager sets the whole definition
  router.write("PUT /attributes/:name", define)
}

data Entry is Json { name: Text, definition: Flat<Attribute> }

fn list(_: SignedIn<Text>, request: Request, wanted: Wanted) -> Page<Entry> {
  database.read(request, state => {
    paging.of(state.attributes.all().page(wanted.from, wanted.limit, (name, definition) => {
      Entry { name, definition: Flat(definition) }
    }))
  })
}

fn define(manager: Manager, request: Request, name: Name, definition: Attribute) -> Response {
  database.write(request, manager.caller, (state, _) => {
    if state.attributes.get(name) is some(current) and not current.can_become(definition) {
      fail error.conflict("an attribute can only gain options", code: "meaning_changed")
    }

    state.attributes.put(name, definition)
    http.json_of(200, definition)
  })
}
