// A service that ranks substitutes for a missing grocery item. NOTES.md lists the rules that must
// always hold, and README.md says what checks each of them.

import cores
import settings
import system
import server/auth
import server/config
import server/http
import server/members
import server/private_rows
import server/saved_state
import ./access { Role }
import ./api/accounts
import ./api/attributes
import ./api/categories
import ./api/products
import ./api/stores
import ./api/stock
import ./api/restrictions
import ./api/substitutes
import ./api/orders
import ./api/backups
import ./api/asking
import ./api/recording
import ./api/finishing
import ./state { database }

// A customer's restrictions can be opened only for that customer, to check them as they're saved,
// or to rank or judge substitutes.
claim never uses private_rows.read_as except [
  access.own_record,
  access.record_being_saved,
  access.restrictions_to_apply,
]

claim never uses private_rows.Private.read_for_index

claim never uses access.record_being_saved except [
  state.State.rules,
  restrictions.check_restrictions,
]

claim never uses access.restrictions_to_apply except [
  substitutes.suggest,
  asking.answer_for_line,
  recording.substitute_for,
  finishing.check_ready,
]

fn add_routes(edit router: http.Router<Text>) {
  accounts.add_routes(edit router)
  attributes.add_routes(edit router)
  categories.add_routes(edit router)
  products.add_routes(edit router)
  stores.add_routes(edit router)
  stock.add_routes(edit router)
  restrictions.add_routes(edit router)
  substitutes.add_routes(edit router)
  orders.add_routes(edit router)
  backups.add_routes(edit router)
  asking.add_routes(edit router)
  recording.add_routes(edit router)
  finishing.add_routes(edit router)
  router.health("/healthz", () => true)
}

fn sign_in(request: http.SignInRequest) -> auth.SignIn<Text> {
  members.identify_caller(request, database.members())
}

pub fn main() {
  system.private_file_modes()  // so that this machine's other users can't read what it saves
  host = settings.host("HOST") else "127.0.0.1"
  port = settings.port("PORT") else 8080
  http_config = http.Config { max_body: 262_144, staff_role: Role.admin.level }

  // Check the settings first, since opening the data may upgrade it, and that can't be undone.
  http_config.validate(host)
  with saved_state.Store = database.open() {
    accounts.add_admin_from_env()
    stores.open_those_with_counts()
    cores.each(config.core_count(port), _ => {
      http.serve(
        host,
        port,
        http_config,
        sign_in,
        http.coded_errors,
        add_routes,
        store: database.upkeep(),
      )
    })
  }
}
