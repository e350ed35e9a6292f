// The routes for a month's round, from the reader's upload to the manager's acceptance.
import error
import json { Json }
import time { YearMonth }
import server/http { Request, Response, Staff }
import server/verbs { Verbs }
import ./access { ReaderOrManager }
import ./billing
import ./books
import ./calendar
import ./dial { Dial, Digits, Movement, Reading }
import ./meter { Meter, Observation, Replacement }
import ./outlook
import ./query
import ./review { Review }
import ./round { Adjustment, Decision, Misfit, Round }
import ./state { database, State }
import ./tower { MeterId, Number, Utility }
import ./verdict

pub fn add_routes(edit router: http.Router<Text>) {
  router.read("GET /rounds/:month/review", show_review)
  router.write("DELETE /rounds/:month", discard)

  // These have room and time for every meter of the largest tower.
  router.with(http.Options { max_body: 1 << 20, cpu: 5s, memory: 512 << 20 }, group => {
    group.write("POST /rounds/:month/readings", upload)
    group.write("POST /rounds/:month/adjustments", adjust)
    group.write("POST /rounds/:month/decisions", decide)
    group.write("POST /rounds/:month/accept", accept)
  })
}

fn review_of(state: State, month: YearMonth) -> Review {
  round = error.found(state.open_rounds.get(month))
  review.of(state.meters(round), round, state.revision)
}

fn show_review(_: ReaderOrManager, request: Request, month: YearMonth) -> Review {
  database.read(request, state => review_of(state, month))
}

fn registered_meter(state: State, id: MeterId) -> Meter {
  apartment = state.apartments.get(id.apartment)
    else fail error.bad_request("{id.apartment} isn't registered", code: "no_apartment")
  apartment.meter(id.utility)
}

// Fails unless each of these meters is registered, and is named only once.
fn check_meters(state: State, ids: [MeterId]) {
  var seen = Set<MeterId>()
  for id in ids {
    _ = registered_meter(state, id)
    error.check(not seen.has(id), "{id.apartment}'s {id.utility} is listed twice", "listed_twice")
    seen.add(id)
  }
}

data MeterReading { apartment: Number, utility: Utility, reading: Reading }
data Upload is Json { readings: List<MeterReading> }

fn MeterReading.id(self) -> MeterId { MeterId { apartment: @apartment, utility: @utility } }

fn upload(by: ReaderOrManager, request: Request, month: YearMonth, sent: Upload) -> Response {
  database.write(request, by.caller, (state, tx) => {
    var round = calendar.round_to_edit(state, month, tx.now)
    check_meters(state, sent.readings.map(row => row.id()))
    for row in sent.readings { round.upload(row.id(), row.reading) }
    state.save_round(month, round)
    http.json_of(200, review_of(state, month))
  })
}

data MeterChange {
  old_reading: Reading,
  old_movement: Movement = :forward,
  new_digits: Digits,
  new_reading: Reading,
} where new_reading < dial.full_turn(new_digits), "new_reading has more digits than the dial"

fn MeterChange.to_replacement(self) -> Replacement {
  Replacement {
    removed: Observation { reading: @old_reading, movement: @old_movement },
    installed: Dial { digits: @new_digits, reading: @new_reading },
  }
}

type MeterChanges = List<MeterChange> where it.size <= 10, "must have at most 10 replacements"

// This takes the place of any that was sent for that meter and month, so an empty one undoes it.
pub data MeterAdjustment is Json {
  apartment: Number,
  utility: Utility,
  retract_last_reading: Bool = false,
  retract_replacements: Bool = false,
  replacements: MeterChanges = [],
  confirm: Bool = false,  // The replacements are right, however odd.
}

pub fn adjust(
  manager: Staff<Text>,
  request: Request,
  month: YearMonth,
  sent: MeterAdjustment,
) -> Response {
  id = MeterId { apartment: sent.apartment, utility: sent.utility }
  adjustment = Adjustment {
    retract_last_reading: sent.retract_last_reading,
    retract_replacements: sent.retract_replacements,
    replacements: sent.replacements.map(change => change.to_replacement()),
  }

  database.write(request, manager, (state, tx) => {
    var round = calendar.round_to_edit(state, month, tx.now)
    meter = registered_meter(state, id)
    adjusted = adjustment.applied_to(meter) catch misfit {
      fail error.bad_request(explain(misfit), code: "impossible")
    }

    if sent.retract_replacements and state.has_lost_dial(id, adjusted) {
      fail error.bad_request(explain(:no_replacement), code: "impossible")
    }

    if not sent.replacements.is_empty() and not sent.confirm {
      check_removed_usage(adjusted, id.utility)
    }

    round.adjust(id, adjustment)
    state.save_round(month, round)
    http.json_of(200, review_of(state, month))
  })
}

// A finding shows only the new meter's reading, so a slip in a removed one's has to be caught here.
fn check_removed_usage(meter: Meter, utility: Utility) {
  spec standing = books.of(meter).now
  claim fails == (standing.carried > standing.usual_high(utility, standing.part_to_bill()))

  usual = outlook.of(meter, utility)
  if meter.carried > usual.high {
    fail error.conflict(
      "the removed meters measured {meter.carried} since the last real reading, where {usual.expected} was expected",
      code: "odd_replacement",
    )
  }
}

fn explain(misfit: Misfit) -> error.Sentence {
  match misfit {
    :no_reading => "that meter has no reading to retract"
    :no_replacement => "that meter has no replacement that can be retracted"
    :impossible_removal => "the old dial can't have moved like that"
  }
}

// Fails unless the round is open, and is as it was when the manager reviewed it.
fn check_revision(state: State, month: YearMonth, revision: Int) {
  if state.accepted_rounds.has(month) {
    fail error.conflict("that round has been accepted", code: "billed")
  }

  if not state.open_rounds.has(month) { fail error.not_found() }
  if revision != state.revision {
    fail error.conflict("the round has changed since that review", code: "stale_review")
  }
}

// Leaving `decision` out withdraws an earlier one.
pub data MeterDecision { apartment: Number, utility: Utility, decision: Decision? }
pub data Decisions is Json { revision: Int, decisions: List<MeterDecision> }

fn MeterDecision.id(self) -> MeterId { MeterId { apartment: @apartment, utility: @utility } }

pub fn decide(
  manager: Staff<Text>,
  request: Request,
  month: YearMonth,
  sent: Decisions,
) -> Response {
  database.write(request, manager, (state, _) => {
    check_revision(state, month, sent.revision)
    check_meters(state, sent.decisions.map(row => row.id()))
    var round = error.found(state.open_rounds.get(month))
    for row in sent.decisions {
      if row.decision is some(decision) {
        round.decide(row.id(), decision)
      } else {
        round.withdraw(row.id())
      }
    }

    for row in sent.decisions { check_decision(state, round, row) }
    state.save_round(month, round)
    http.json_of(200, review_of(state, month))
  })
}

// Fails unless the decision still stands after the others that came with it, and can be carried
// out.
fn check_decision(state: State, round: Round, row: MeterDecision) {
  id = row.id()
  stands = round.decisions.get(id) == row.decision
  error.check(stands, "the decisions about {id.apartment}'s {id.utility} disagree", "contradictory")
  if row.decision is none { return }

  check_can_be_billed(state, round, id)
  if row.decision is some(:swap(partner)) {
    error.check(partner.apartment != id.apartment, "a swap takes two apartments", "impossible")
    check_can_be_billed(state, round, id.at(partner.apartment))
  }
}

fn check_can_be_billed(state: State, round: Round, id: MeterId) {
  meter = round.adjusted(id, registered_meter(state, id))
  is_possible = verdict.of(meter, id, round) is not :held(_)
  error.check(
    is_possible,
    "{id.apartment}'s {id.utility} dial can't have moved like that",
    "impossible",
  )
}

pub data Acceptance is Json { revision: Int, preview: Bool = false }

pub fn accept(
  manager: Staff<Text>,
  request: Request,
  month: YearMonth,
  sent: Acceptance,
) -> Response {
  query.check_absent(request)
  if sent.preview {
    return database.read(request, state => {
      check_revision(state, month, sent.revision)
      http.json_of(200, billing.preview(state, month))
    })
  }

  database.write(request, manager, (state, tx) => {
    check_revision(state, month, sent.revision)
    billing.accept(edit state, month, tx.user_id, tx.now)
    http.empty(204)
  })
}

fn discard(manager: Staff<Text>, request: Request, month: YearMonth) -> Response {
  database.write(request, manager, (state, _) => {
    if not state.open_rounds.has(month) { fail error.not_found() }
    state.discard_round(month)
    http.empty(204)
  })
}
