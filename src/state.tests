// These tests break each rule in `State.rules` on purpose. The routes never do, so nothing else
// would notice if a rule were weakened or removed.
import ./bill { Line }
import ./billing
import ./dial { Dial }
import ./meter { Observation, Replacement }
import ./move { ClosingReading, Move }
import ./rates { Tariff, Tier }
import ./round { Adjustment, Decision, Partner }
import ./settling

const january = YearMonth { year: 2026, month: 1 }
const february = YearMonth { year: 2026, month: 2 }
const march = YearMonth { year: 2026, month: 3 }
const flat = Tariff { base: 0, tiers: [Tier { above: 0, price: 1 }] }
const resident = 0
const reader = access.reader_role
const manager = access.manager_role

fn water(apartment: Number) -> MeterId { MeterId { apartment, utility: :water } }

fn apartment_at(reading: Int) -> Apartment {
  meter = Meter(Dial { digits: 4, reading }, [15])
  Apartment { water: meter, heating: meter }
}

// January is billed. February is open, and the manager has confirmed 101's reading.
fn sample() -> State {
  var state = State {}, round = Round()
  state.rates.put(january, Rates { water: flat, heating: flat })
  for number in [101, 102] { state.apartments.put(number, apartment_at(0)) }
  state.save_round(january, round)
  billing.accept(edit state, january, "someone", Moment.epoch())
  for number in [101, 102] { round.upload(water(number), 30) }
  round.decide(water(101), :confirm)
  state.save_round(february, round)
  state
}

// Returns the name of the rule that this edit of the sample breaks, or "" if it's allowed.
fn broken_by(role: Int, make_edit: fn(edit State)) -> Text {
  broken_from(sample(), role, make_edit)
}

fn broken_from(before: State, role: Int, make_edit: fn(edit State)) -> Text {
  var after = copy before, tx = saved_state.fake_tx("someone", Moment.epoch(), role)
  make_edit(edit after)
  saved_state.run_rules(before, after, edit tx)
  tx.broken_rule.map(rule => "{rule}") else ""
}

fn broken_in_round(role: Int, make_edit: fn(edit Round)) -> Text {
  broken_by(role, state => {
    var round = state.open_rounds.get(february) else panic("February is open")
    make_edit(edit round)
    state.save_round(february, round)
  })
}

fn free_bill() -> Private<Bill> {
  line = Line { reading: none, usage: 0, charge: 0 }
  Private("101", Bill { water: line, heating: line })
}

test "only the manager changes rates, meters and residents" {
  choice = each(0..3)
  for role in [reader, manager] {
    broken = broken_by(role, state => {
      state.revision += 1
      match choice {
        0 => state.rates.put(march, Rates { water: flat, heating: flat })
        1 => state.apartments.put(103, apartment_at(0))
        else => state.residents.put("ann", Residence { apartment: 101, since: january })
      }
    })

    expect broken.contains("only the manager changes") == (role == reader)
  }
}

test "a reader can upload, and a resident can't" {
  expect broken_in_round(reader, round => round.upload(water(101), 31)) == ""
  expect broken_in_round(resident, round => round.upload(water(101), 31)).contains("only a reader")
}

test "only the manager approves a swap, or adjusts a meter" {
  swap = Decision.swap(Partner { apartment: 102 })
  retraction = Adjustment { retract_last_reading: true }
  expect broken_in_round(manager, round => round.decide(water(101), swap)) == ""
  expect broken_in_round(reader, round => round.decide(water(101), swap)).contains("approves")
  expect broken_in_round(reader, round => round.adjust(water(102), retraction)).contains("approves")
}

test "a reader can't slip another reading under an approval" {
  broken = broken_in_round(reader, round => {
    round.upload(water(101), 900)
    round.decide(water(101), :confirm)
  })

  expect broken.contains("approves")
}

test "a reader can't withdraw a decision, even one that has lapsed" {
  var before = sample()
  if each(false, true) {
    _ = before.open_rounds.update(february, round => round.lapse(water(101)))
  }

  for role in [reader, manager] {
    broken = broken_from(before, role, state => {
      _ = state.open_rounds.update(february, round => round.withdraw(water(101)))
      state.revision += 1
    })

    expect broken.contains("approves") == (role == reader)
  }
}

test "one round is open at a time, and each change to it gets a new revision" {
  expect broken_by(manager, state => state.save_round(march, Round())).contains("one round")
  expect broken_by(manager, state => state.open_rounds.put(february, Round())).contains("revision")
  expect broken_by(manager, state => state.apartments.put(103, apartment_at(0)))
    .contains("revision")
}

// Edits the rates, and gives the open round the new revision that this calls for.
fn broken_by_rates(before: State, make_edit: fn(edit State)) -> Text {
  broken_from(before, manager, state => {
    make_edit(edit state)
    state.revision += 1
  })
}

test "new rates need a new revision while a round is open, and none is used again" {
  rates = Rates { water: flat, heating: flat }
  expect broken_by(manager, state => state.rates.put(march, rates)).contains("revision")
  expect broken_by(manager, state => state.revision -= 1).contains("revision")

  var closed = sample()
  closed.open_rounds.remove(february)
  expect broken_from(closed, manager, state => state.rates.put(march, rates)) == ""
}

test "a bill is issued only by accepting its round, and never changes" {
  expect broken_by(
    manager,
    state => billing.accept(edit state, february, "someone", Moment.epoch()),
  ) == ""
  expect broken_by(reader, state => state.bills.put((101, february), free_bill()))
    .contains("only the manager issues")
  expect broken_by(manager, state => state.bills.put((101, february), free_bill()))
    .contains("issued only")
  expect broken_by(manager, state => state.bills.put((101, january), free_bill()))
    .contains("never change")
  expect broken_by(manager, state => state.accepted_rounds.remove(january)).contains("never change")
}

test "a billed apartment's meters and a billed month's rates are fixed" {
  expect broken_by_rates(sample(), state => state.rates.remove(january)).contains("billed month")
  broken = broken_by(manager, state => {
    state.apartments.put(101, apartment_at(5))
    state.revision += 1
  })

  expect broken.contains("only with a new bill")
}

// Accepts a round for each of these months, with a bill for each of these apartments.
fn broken_by_accepting(months: [YearMonth], billed: [Number]) -> Text {
  broken_by(manager, state => {
    for month in months {
      accepted = AcceptedRound { round: Round(), by: "someone", at: Moment.epoch() }
      state.accepted_rounds.insert(month, accepted)
      for number in billed { state.bills.insert((number, month), free_bill()) }
    }
  })
}

test "accepting a round bills every apartment, for just the next month" {
  december = YearMonth { year: 2025, month: 12 }
  expect broken_by_accepting([february], [101, 102]) == ""
  expect broken_by_accepting([february], [each(101, 102)]).contains("every apartment")
  out_of_order: [[YearMonth]] = [[march], [december], [february, march]]
  for months in out_of_order {
    expect broken_by_accepting(months, [101, 102]).contains("none is skipped")
  }
}

test "a dial is lost just by an earlier version's replacement since the last real reading" {
  (is_earlier_version, is_read) = (each(false, true), each(false, true))
  var state = sample(), round = Round()
  dead = Replacement {
    removed: Observation { reading: 0 },
    installed: Dial { digits: 4, reading: 7 },
  }

  round.adjust(water(101), Adjustment { replacements: [dead] })
  if is_read { round.upload(water(101), 37) }
  state.save_round(february, round)
  billing.accept(edit state, february, "someone", Moment.epoch())
  if is_earlier_version {
    state.accepted_rounds.put(february, AcceptedRound { round, by: "someone", at: Moment.epoch() })
  }

  lost = state.meters(Round())
    .filter_map((id, meter) => if state.has_lost_dial(id, meter) { some(id) } else { none })
  expect lost == if is_earlier_version and not is_read { [water(101)] } else { [] }
}

fn record_move(edit state: State) {
  (date, sent) = (february.last_day(), ClosingReading { reading: 30 })
  _ = settling.record(
    edit state,
    101,
    Move { date, water: sent, heating: sent },
    date.start_of_day(),
  )
}

// 101's household has left at the end of February.
fn moved_sample() -> State {
  var state = sample()
  record_move(edit state)
  state
}

test "a closing bill is the manager's to issue, for the next month to bill, and never changes" {
  closing = moved_sample().moves.get((101, february)) else panic("101 has moved")
  expect broken_by(manager, state => record_move(edit state)) == ""
  expect broken_by(reader, state => state.moves.put((101, february), closing))
    .contains("only the manager issues")
  for month in [january, march] {
    expect broken_by(manager, state => state.moves.put((101, month), closing))
      .contains("latest bill")
  }

  expect broken_by(manager, state => state.moves.put((103, february), closing))
    .contains("latest bill")
  expect broken_from(moved_sample(), manager, state => state.moves.remove((101, february)))
    .contains("never change")
}

test "a closing bill fixes its month's rates" {
  rates = Rates { water: flat, heating: flat }
  expect broken_by_rates(sample(), state => state.rates.put(february, rates)) == ""
  expect broken_by_rates(moved_sample(), state => state.rates.put(february, rates))
    .contains("billed month")
}
