// The routes for the dictionary of attributes.
import error
import server/http { Request, Response }
import server/verbs { Verbs }
import /src/access { Manager }
import /src/attribute { Attribute, Name }
import /src/state { database }

pub fn add_routes(edit router: http.Router<Text>) {
  // allow(mass-assignment): a manager sets the whole definition
  router.write("PUT /attributes/:name", define)
}

fn define(manager: Manager, request: Request, name: Name, definition: Attribute) -> Response {
  database.write(request, manager.caller, (state, _) => {
    if state.attributes.get(name) is some(current) and not current.can_become(definition) {
      fail error.conflict("an attribute can only gain options", code: "meaning_changed")
    }

    state.attributes.put(name, definition)
    http.json_of(200, definition)
  })
}
