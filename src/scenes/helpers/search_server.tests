// The server that the request search talks to. The search can't follow a review's revision, or the
// month that a move has to be in, so this has three more routes, which fill those in and then call
// the real handlers.
import json { Json }
import time { YearMonth }
import server/http { Request, Response, Staff }
import server/saved_state
import server/verbs { Verbs }
import ../../accounts
import ../../main as service
import ../../move_routes { NewMove }
import ../../round_routes { Acceptance, Decisions, MeterDecision }
import ../../state { database }
import ../../tower { Number }

data Decided is Json { decisions: List<MeterDecision> }

fn decide_latest(
  manager: Staff<Text>,
  request: Request,
  month: YearMonth,
  sent: Decided,
) -> Response {
  revision = database.state().revision
  round_routes.decide(manager, request, month, Decisions { revision, decisions: sent.decisions })
}

fn accept_latest(manager: Staff<Text>, request: Request, month: YearMonth) -> Response {
  revision = database.state().revision
  round_routes.accept(manager, request, month, Acceptance { revision })
}

fn move_next(manager: Staff<Text>, request: Request, number: Number, sent: NewMove) -> Response {
  last = database.state().last_billed_month() else panic("the set-up bills a month")
  date = sent.date.plus_months(sent.date.year_month().months_until(last) + 1) else never
  move_routes.settle(manager, request, number, NewMove { ..sent, date })
}

fn add_routes(edit router: http.Router<Text>) {
  service.add_routes(edit router)
  router.write("POST /rounds/:month/decide-latest", decide_latest)
  router.write("POST /rounds/:month/accept-latest", accept_latest)
  router.write("POST /apartments/:number/move-next", move_next)
}

pub fn main() {
  with saved_state.Store = database.open() {
    accounts.add_manager_from_env()
    http.serve(
      "127.0.0.1",
      8090,
      service.http_config,
      service.sign_in,
      http.coded_errors,
      add_routes,
      store: database.upkeep(),
    )
  }
}
