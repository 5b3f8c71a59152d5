// The routes for a customer's own restrictions.
import error
import json { Json }
import server/http { Request, Response, SignedIn }
import server/private_rows { Private }
import server/saved_state { Tx }
import server/verbs { Verbs }
import /src/access
import /src/dictionary
import /src/restriction { Restriction, Restrictions }
import /src/state { Customer, database, State }
import ./attributes
import ./categories
import ./tags

pub fn add_routes(edit router: http.Router<Text>) {
  router.read("GET /me/restrictions", show)

  // Anyone can sign up, so this keeps what each customer stores small.
  router.with(http.Options { max_body: 65_536 }, group => {
    // allow(mass-assignment): a customer sets the whole of each restriction
    group.write("PUT /me/restrictions", save)
  })
}

data Listing is Json { restrictions: Restrictions }

fn show(caller: SignedIn<Text>) -> Response {
  tags.reply(error.found(listing_of(database.state(), caller)))
}

fn listing_of(state: State, caller: SignedIn<Text>) -> Listing? {
  stored = try state.customers.get(caller.id)
  Listing { restrictions: (try access.own_record(caller, stored)).restrictions }
}

fn save(caller: SignedIn<Text>, request: Request, new: Listing) -> Response {
  database.write(request, caller, (state, tx) => {
    tags.check(request, listing_of(state, caller))
    check_restrictions(state, tx, new.restrictions)
    state.customers.put(tx.user_id, Private(tx.user_id, Customer {
      restrictions: new.restrictions,
    }))

    // There's no body, since the store would keep a copy of it for repeats of the request.
    http.empty(204)
  })
}

// What the customer whom the change is for has saved, for claims about it.
spec fn saved_by(state: State, tx: Tx) -> [Restriction] {
  stored = state.customers.row(tx.user_id) else return []
  if stored.owner == tx.user_id { access.restrictions_in(stored) } else { [] }
}

fn check_restrictions(state: State, tx: Tx, restrictions: Restrictions) {
  // Whatever managers have done since, a customer can keep what they've saved.
  claim if state.is_valid() and every it in restrictions { saved_by(state, tx).has(it) } {
    succeeds
  }

  claim succeeds == every restriction in restrictions {
    dictionary.fits_restriction(state.attributes, restriction)
      and if restriction.category is some(id) {
        state.categories.row(id) is not none or saved_by(state, tx).has(restriction)
      }
  }

  saved = state.saved_restrictions(tx)
  for i, restriction in restrictions {
    field = "restrictions[{i}]"
    attributes.check_use(state, restriction.attribute, field, it => restriction.must.suits(it))

    // One that's already saved may name a category that has since been deleted.
    if restriction.category is some(id) and not saved.has(restriction) {
      categories.check_exists(state, id, "{field}.category")
    }
  }
}
