// A service that checks a tower's monthly meter readings and issues its bills.
//
// What must never happen, and what stops it:
// - A resident is billed for more or less than their meter measured, or at the wrong rates, or
//   catch-up usage pushes them into a higher tier. `State.rules` proves that every new bill is as
//   books.stet says, and statement.stet that such bills add up.
// - A late reading changes estimates that were right. statement.stet proves that it doesn't.
// - A reading is swapped or changed, or an odd one is billed, without the manager's approval. The
//   same rule ties a bill to the round's decisions, and `State.rules` guards those.
// - A decision ends, and the reading that it overruled is billed. Round claims that the meter is
//   then held, and that same rule bills no meter that's held.
// - A removed meter's last reading is far too high, and nobody is asked. round_routes.stet refuses
//   it until it's confirmed, and statement.stet proves that retracting it refunds the slip.
// - Registering an apartment again loses an adjustment. The claims below say what may remove one.
// - A retracted reading sets what's expected, or a dial's full turn is lost in a usual reading.
//   outlook.stet proves that the first can't happen, and books.stet that such a reading is held.
// - A round is accepted by rates that were set after its review. `State.rules` proves that those
//   get a new revision.
// - A round is billed other totals than its preview showed. one_bill.stet proves that it can't be.
// - A bill is left out, is issued twice, or changes. `State.rules` proves that no route does that.
// - A stopped water meter passes for a small household's. books.stet has that held too.
// - A household pays for the other's days in a move, or the two don't pay the base exactly once.
//   `State.rules` holds closing bills to books.stet too, and statement.stet proves what follows.
// - A bill is issued when a preview was asked for in the URL. query.stet refuses any query there.
// - A closing bill changes, or its month's rates do. `State.rules` proves that no route does that.
// - Last year's figure is one that had already been corrected, or changes what's paid.
//   last_year.stet proves that it's the latest, and bill_views.stet that the total is as stored.
// - Someone learns about another apartment's bill, or one from outside their stay. The claims
//   below, in access.stet and in privacy.stet rule that out. README.md says what a move gives away.
// - A former manager can't be shut out. Each new one outranks the others (accounts.stet).

import cores
import settings
import system
import server/auth
import server/config
import server/http
import server/members
import server/private_rows
import server/saved_state
import ./access
import ./accounts
import ./apartment_routes
import ./bill_routes
import ./bill_views
import ./move_routes
import ./privacy
import ./promise
import ./rate_routes
import ./record_routes
import ./round
import ./round_routes
import ./settling
import ./statement
import ./state { database }

// No route can show a stored bill except through access.stet.
claim never uses private_rows.read_as except [access.read_bill, access.read_closing_bill]

// Only the replies that privacy.stet covers call those.
claim never uses access.read_bill except [bill_views.one, bill_views.all]
claim never uses access.read_closing_bill except [bill_views.one, bill_views.moves]

// The stored rules let any of the manager's requests add a decision. This keeps an upload or an
// acceptance from making one for them, such as a suggested swap.
claim never uses round.Round.decide except [round_routes.decide]

// Nor can anything else withdraw one. Round claims that a decision which ends in any other way
// leaves its meter held, unless the apartment is removed.
claim never uses round.Round.withdraw except [round_routes.decide]

// An adjustment stays in its round until the manager sends another, a move bills it or its
// apartment is removed. Round claims that none of its other methods touches one.
claim never uses round.Round.adjust except [
  round_routes.adjust,
  settling.record,
  apartment_routes.remove,
]

claim never uses round.Round.forget except [apartment_routes.remove]

pub fn add_routes(edit router: http.Router<Text>) {
  accounts.add_routes(edit router)
  apartment_routes.add_routes(edit router)
  rate_routes.add_routes(edit router)
  round_routes.add_routes(edit router)
  record_routes.add_routes(edit router)
  move_routes.add_routes(edit router)
  bill_routes.add_routes(edit router)
  router.health("/healthz", () => true)
}

pub fn sign_in(request: http.SignInRequest) -> auth.SignIn<Text> {
  members.identify_caller(request, database.members())
}

pub const http_config = http.Config {
  max_body: 65_536,
  staff_role: access.manager_role,
  logged_params: ["month", "number", "id"],
}

pub fn main() {
  system.private_file_modes()  // so that this machine's other users can't read what it saves
  host = settings.host("HOST") else "127.0.0.1"
  port = settings.port("PORT") else 8080

  // Check the settings first, since opening the data may upgrade it, and that can't be undone.
  http_config.validate(host)
  with saved_state.Store = database.open() {
    accounts.add_manager_from_env()
    cores.each(config.core_count(port), _ => {
      http.serve(
        host,
        port,
        http_config,
        sign_in,
        http.coded_errors,
        add_routes,
        store: database.upkeep(),
      )
    })
  }
}
