// The routes for fetching bills.
import error
import json { Json }
import time { YearMonth }
import server/http { Request, SignedIn }
import server/verbs { Verbs }
import ./access
import ./bill { Line }
import ./rates { Won }
import ./state { database }
import ./tower { Number }

pub fn add_routes(edit router: http.Router<Text>) {
  router.read("GET /apartments/:number/bills", list)
  router.read("GET /apartments/:number/bills/:month", show)
}

data BillView is Json {
  apartment: Number,
  month: YearMonth,
  water: Line,
  heating: Line,
  total: Won,
}

fn show(caller: SignedIn<Text>, request: Request, number: Number, month: YearMonth) -> BillView {
  database.read(request, state => {
    found = error.found(access.read_bill(state, caller, number, month))
    BillView {
      apartment: number,
      month,
      water: found.water,
      heating: found.heating,
      total: found.total(),
    }
  })
}

data Summary { month: YearMonth, total: Won }
data BillList is Json { bills: List<Summary> }

// Lists the bills that the caller may see, newest first.
fn list(caller: SignedIn<Text>, request: Request, number: Number) -> BillList {
  database.read(request, state => {
    bills = state.bills.all().under(number).reversed().keys().filter_map(((_, month)) => {
      found = try access.read_bill(state, caller, number, month)
      Summary { month, total: found.total() }
    })

    BillList { bills }
  })
}
