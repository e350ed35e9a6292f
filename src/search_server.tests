// The server that the request search talks to. The search can't follow a review's revision, so this
// has two more routes, which fill that in and then call the real handlers.
import json { Json }
import time { YearMonth }
import server/http { Request, Response, Staff }
import server/saved_state
import server/verbs { Verbs }
import ./accounts
import ./main as service
import ./round_routes { Acceptance, Decisions, MeterDecision }
import ./state { database }

data Decided is Json { decisions: List<MeterDecision> }

fn decide_latest(
  manager: Staff<Text>,
  request: Request,
  month: YearMonth,
  sent: Decided,
) -> Response {
  revision = database.state().revision
  round_routes.decide(manager, request, month, Decisions { revision, decisions: sent.decisions })
}

fn accept_latest(manager: Staff<Text>, request: Request, month: YearMonth) -> Response {
  revision = database.state().revision
  round_routes.accept(manager, request, month, Acceptance { revision })
}

fn add_routes(edit router: http.Router<Text>) {
  service.add_routes(edit router)
  router.write("POST /rounds/:month/decide-latest", decide_latest)
  router.write("POST /rounds/:month/accept-latest", accept_latest)
}

pub fn main() {
  with saved_state.Store = database.open() {
    accounts.add_manager_from_env()
    http.serve(
      "127.0.0.1",
      8090,
      service.http_config,
      service.sign_in,
      http.coded_errors,
      add_routes,
      store: database.upkeep(),
    )
  }
}
