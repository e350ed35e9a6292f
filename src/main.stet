// A service that checks a tower's monthly meter readings and issues its bills.
//
// What must never happen, and what stops it. The numbers are those of the rules in NOTES.md.
//
// A wrong amount is billed. `State.rules` proves that every new bill is as books.stet says, and
// statement.stet proves what follows from that:
// 1. A resident is billed for more or less than their meter measured. It proves that the bills add
//    up to that, even after a retraction.
// 2. A late reading changes estimates that were right, or is billed all in one month or at the
//    wrong rates. It proves that right estimates stand, and that each month has its own price.
// 3. A household pays for the other's days in a move, or the two don't pay the base exactly once.
//    It proves that each has a run of bills of its own, and that the two parts make up the whole.
//
// The manager is bypassed:
// 4. A reading is swapped or changed without their decision, or is billed once the decision that
//    overruled it has ended. `State.rules` lets only them decide. Round claims that a meter whose
//    decision lapses is held, and books.stet bills by the decision, and bills no meter that's held.
// 5. An odd reading is billed unasked. books.stet needs a decision for one that's unusual, such as
//    a stopped water meter's, or that may hide a full turn. outlook.stet proves that a retracted
//    reading doesn't set what's usual. round_routes.stet refuses a removed meter's last reading
//    that's far too high, until it's confirmed.
// 6. Registering an apartment again loses an adjustment. The claims below say what may remove one.
//
// A bill isn't final, or isn't what was shown:
// 7. A bill is left out or issued twice, or it changes, or its month's rates do. `State.rules`
//    proves that no route does that.
// 8. A round is billed other totals than its preview showed, or a preview issues a bill.
//    exact_preview.stet proves that the same round, meters and rates allow one total, and
//    `State.rules` that a change to those gets a new revision. query.stet refuses a preview that's
//    asked for in the URL.
// 9. Last year's figure is one that had already been corrected, or changes what's paid.
//    last_year.stet proves that it's the latest, and bill_views.stet that the total is as stored.
//
// The wrong person gets in:
// 10. Someone learns about another apartment's bill, or one from outside their stay. The claims
//     below, in access.stet and in privacy.stet rule that out. README.md says what a move gives
//     away. A former manager can be shut out, since each new one outranks them (accounts.stet).

import cores
import settings
import system
import server/auth
import server/config
import server/http
import server/members
import server/private_rows
import server/saved_state
import ./access
import ./accounts
import ./apartment_routes
import ./bill_routes
import ./bill_views
import ./move_routes
import ./privacy
import ./rate_routes
import ./record_routes
import ./round
import ./round_routes
import ./settling
import ./statement
import ./state { database }

// No route can show a stored bill except through access.stet.
claim never uses private_rows.read_as except [access.read_bill, access.read_closing_bill]

// Only the replies that privacy.stet covers call those.
claim never uses access.read_bill except [bill_views.one, bill_views.all]
claim never uses access.read_closing_bill except [bill_views.one, bill_views.moves]

// The stored rules let any of the manager's requests add a decision. This keeps an upload or an
// acceptance from making one for them, such as a suggested swap.
claim never uses round.Round.decide except [round_routes.decide]

// Nor can anything else withdraw one. Round claims that a decision which ends in any other way
// leaves its meter held, unless the apartment is removed.
claim never uses round.Round.withdraw except [round_routes.decide]

// An adjustment stays in its round until the manager sends another, a move bills it or its
// apartment is removed. Round claims that none of its other methods touches one.
claim never uses round.Round.adjust except [
  round_routes.adjust,
  settling.record,
  apartment_routes.remove,
]

claim never uses round.Round.forget except [apartment_routes.remove]

pub fn add_routes(edit router: http.Router<Text>) {
  accounts.add_routes(edit router)
  apartment_routes.add_routes(edit router)
  rate_routes.add_routes(edit router)
  round_routes.add_routes(edit router)
  record_routes.add_routes(edit router)
  move_routes.add_routes(edit router)
  bill_routes.add_routes(edit router)
  router.health("/healthz", () => true)
}

pub fn sign_in(request: http.SignInRequest) -> auth.SignIn<Text> {
  members.identify_caller(request, database.members())
}

pub const http_config = http.Config {
  max_body: 65_536,
  staff_role: access.manager_role,
  logged_params: ["month", "number", "id"],
}

pub fn main() {
  system.private_file_modes()  // so that this machine's other users can't read what it saves
  host = settings.host("HOST") else "127.0.0.1"
  port = settings.port("PORT") else 8080

  // Check the settings first, since opening the data may upgrade it, and that can't be undone.
  http_config.validate(host)
  with saved_state.Store = database.open() {
    accounts.add_manager_from_env()
    cores.each(config.core_count(port), _ => {
      http.serve(
        host,
        port,
        http_config,
        sign_in,
        http.coded_errors,
        add_routes,
        store: database.upkeep(),
      )
    })
  }
}
