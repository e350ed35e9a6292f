// The routes for the office's rates.
import error
import time { YearMonth }
import server/http { Request, Response, Staff }
import server/verbs { Verbs }
import ./rates { Rates }
import ./state { database }

pub fn add_routes(edit router: http.Router<Text>) {
  // allow(mass-assignment): the manager sets every field of the rates.
  router.write("PUT /rates/:month", set_rates)
}

fn set_rates(manager: Staff<Text>, request: Request, month: YearMonth, new: Rates) -> Response {
  database.write(request, manager, (state, _) => {
    if state.is_billed(month) {
      fail error.conflict("that month has been billed", code: "billed")
    }

    state.rates.put(month, new)
    http.json_of(200, new)
  })
}
