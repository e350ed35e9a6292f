// The routes for fetching bills. Put any new logic in bill_views.stet, which the proofs cover.
import time { YearMonth }
import server/http { Request, SignedIn }
import server/verbs { Verbs }
import ./bill_views { BillList, BillView, MoveList }
import ./state { database }
import ./tower { Number }

pub fn add_routes(edit router: http.Router<Text>) {
  router.read("GET /apartments/:number/bills", list)
  router.read("GET /apartments/:number/bills/:month", show)
  router.read("GET /apartments/:number/moves", list_moves)
}

fn show(caller: SignedIn<Text>, request: Request, number: Number, month: YearMonth) -> BillView {
  database.read(request, state => bill_views.one(state, caller, number, month))
}

fn list(caller: SignedIn<Text>, request: Request, number: Number) -> BillList {
  database.read(request, state => bill_views.all(state, caller, number))
}

fn list_moves(caller: SignedIn<Text>, request: Request, number: Number) -> MoveList {
  database.read(request, state => bill_views.moves(state, caller, number))
}
