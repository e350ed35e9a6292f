// The routes that show what was uploaded and decided in each round, whether it's open or accepted.
import error
import json { Json }
import time { YearMonth }
import server/http { Request }
import server/verbs { Verbs }
import ./access { ReaderOrManager }
import ./dial { Reading }
import ./round { Adjustment, Decision, Round }
import ./state { database }
import ./tower { MeterId, Number, Utility }

pub fn add_routes(edit router: http.Router<Text>) {
  router.read("GET /rounds", list)
  router.read("GET /rounds/:month", show)
}

data RoundList { accepted: List<YearMonth>, open: YearMonth? }
RoundList is Json { writes_null = true }

fn list(_: ReaderOrManager, request: Request) -> RoundList {
  database.read(request, state => {
    RoundList { accepted: state.accepted_rounds.all().keys(), open: state.open_month() }
  })
}

data Entry {
  apartment: Number,
  utility: Utility,
  reading: Reading?,
  adjustment: Adjustment?,
  decision: Decision?,
}

data RoundView is Json {
  month: YearMonth,
  accepted_by: Text? = none,
  accepted_at: Moment? = none,
  meters: List<Entry>,
}

fn entries(round: Round) -> List<Entry> {
  ids = Set.of(round.readings.keys() + round.adjustments.keys() + round.decisions.keys()).keys()
  ids.sorted_by(id => (id.apartment, Int(id.utility))).map(id => Entry {
    apartment: id.apartment,
    utility: id.utility,
    reading: round.readings.get(id),
    adjustment: round.adjustments.get(id),
    decision: round.decisions.get(id),
  })
}

fn show(_: ReaderOrManager, request: Request, month: YearMonth) -> RoundView {
  database.read(request, state => {
    if state.open_rounds.get(month) is some(open) {
      return RoundView { month, meters: entries(open) }
    }

    accepted = error.found(state.accepted_rounds.get(month))
    RoundView {
      month,
      accepted_by: accepted.by,
      accepted_at: accepted.at,
      meters: entries(accepted.round),
    }
  })
}
