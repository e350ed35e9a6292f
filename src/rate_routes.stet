// The routes for the office's rates.
import error
import json { Json }
import time { YearMonth }
import server/http { Request, Response, SignedIn, Staff }
import server/verbs { Verbs }
import ./rates { Rates }
import ./state { database }

pub fn add_routes(edit router: http.Router<Text>) {
  router.read("GET /rates", list)

  // allow(mass-assignment): the manager sets every field of the rates.
  router.write("PUT /rates/:month", set_rates)
}

data Period { from: YearMonth, rates: Rates }
data Schedule is Json { periods: List<Period> }

// Residents may see the rates, so that they can check their bills.
fn list(_: SignedIn<Text>, request: Request) -> Schedule {
  database.read(request, state => {
    Schedule {
      periods: state.rates.all().map(row => Period { from: row.key(), rates: row.value() }),
    }
  })
}

fn set_rates(manager: Staff<Text>, request: Request, month: YearMonth, new: Rates) -> Response {
  database.write(request, manager, (state, _) => {
    if state.is_billed(month) {
      fail error.conflict("that month has been billed", code: "billed")
    }

    state.rates.put(month, new)
    state.revise_for_rates()
    http.json_of(200, new)
  })
}
