// The route for settling a move. bill_routes.stet has the one for fetching closing bills.
import json { Json }
import time { Date }
import server/http { Request, Response, Staff }
import server/verbs { Verbs }
import ./bill_views
import ./move { ClosingReading, Move }
import ./query
import ./settling
import ./state { database }
import ./tower { Number }

pub fn add_routes(edit router: http.Router<Text>) {
  router.write("POST /apartments/:number/moves", settle)
}

pub data NewMove is Json {
  date: Date,
  water: ClosingReading,
  heating: ClosingReading,
  preview: Bool = false,
}

pub fn settle(manager: Staff<Text>, request: Request, number: Number, sent: NewMove) -> Response {
  query.check_absent(request)
  move = Move { date: sent.date, water: sent.water, heating: sent.heating }
  database.write(request, manager, (state, tx) => {
    if sent.preview {
      closing = settling.work_out(state, number, move, tx.now).closing
      return http.json_of(200, bill_views.closing_view(number, closing))
    }

    closing = settling.record(edit state, number, move, tx.now)
    http.json_of(201, bill_views.closing_view(number, closing))
  })
}
