// The rules that every change to the stored data has to pass. A `guard_rule` is checked at each
// change, and a `keeps_rule` is also proved of every route.
part of state

pub State is saved_state.Stored {
  keeps_members = true

  // The routes refuse these things themselves. This is for the day that one of them has a bug.
  fn rules(before: State, after: State, edit tx: Tx) {
    guard_roles(before, after, edit tx)
    keep_review_current(before, after, edit tx)
    keep_history(before, after, edit tx)
    keep_billing_in_step(before, after, edit tx)

    // Each new bill is right, which is what statement.stet starts from. These are proved and never
    // run, so accepting a round doesn't work each bill out twice. Only a test can skip a proof
    // (package.stet).
    if not tx.skips_proof {
      proved require every number: Number, month: YearMonth {
        if after.bills.row((number, month)) is not none
            and before.bills.row((number, month)) is none {
          after.has_issued(number, month, before)
        }
      }

      proved require every number: Number, month: YearMonth {
        if after.moves.row((number, month)) is not none
            and before.moves.row((number, month)) is none {
          after.has_settled(number, month, before)
        }
      }

      proved require every number: Number {
        if after.apartments.row(number) is some(apartment)
            and after.bills.count_in(:under(number)) == 0 {
          identical(before.apartments.row(number), apartment)
            or (apartment.water.is_unbilled() and apartment.heating.is_unbilled())
        }
      }
    }
  }
}

// Who may change each table. The manager may change any.
fn guard_roles(before: State, after: State, edit tx: Tx) {
  if access.is_manager(tx.role) { return }

  // A new table won't compile until it's listed here.
  State {
    rates,
    apartments,
    residents,
    open_rounds,
    accepted_rounds: _,
    bills,
    moves,
    revision: _,
  } = after

  same_records = rates.all_changes(before.rates, (_, _, _) => false)
    and apartments.all_changes(before.apartments, (_, _, _) => false)
    and residents.all_changes(before.residents, (_, _, _) => false)
  tx.guard_rule("only the manager changes rates, meters and residents", same_records)

  rounds_by_staff =
    open_rounds.all_changes(before.open_rounds, (_, _, _) => access.may_upload(tx.role))
  tx.guard_rule("only a reader or the manager changes a round", rounds_by_staff)

  decides_nothing = open_rounds.all_changes(before.open_rounds, (_, earlier, later) => {
    later is some(round) and round.decides_nothing_new(earlier else Round())
  })

  tx.guard_rule("only the manager approves a swap or makes any other decision", decides_nothing)

  same_bills = bills.all_changes(before.bills, (_, _, _) => false)
    and moves.all_changes(before.moves, (_, _, _) => false)
  tx.guard_rule("only the manager issues a monthly or a closing bill", same_bills)
}

// A revision stands for one round, and for all that it would bill.
fn keep_review_current(before: State, after: State, edit tx: Tx) {
  State { rates, apartments, open_rounds, revision, .. } = after
  tx.guard_rule("one round is open at a time", open_rounds.size() <= 1)

  // A round's bills go by just the round, the meters and the rates.
  is_as_reviewed = open_rounds.all_changes(before.open_rounds, (_, _, round) => round is none)
    and apartments.all_changes(before.apartments, (_, _, _) => false)
    and rates.all_changes(before.rates, (_, _, _) => open_rounds.size() == 0)
  kept_revision = tx.keeps_rule(
    "a change to a review, or to what it would bill, gets a new revision",
    revision > before.revision or (is_as_reviewed and revision == before.revision),
  )
  proved require kept_revision
}

// What has been billed is final.
fn keep_history(before: State, after: State, edit tx: Tx) {
  State { rates, accepted_rounds, bills, moves, .. } = after

  history_is_fixed = bills.all_old_rows(before.bills, _ => false)
    and moves.all_old_rows(before.moves, _ => false)
    and accepted_rounds.all_old_rows(before.accepted_rounds, _ => false)
  kept_history = tx.keeps_rule("bills and accepted rounds never change", history_is_fixed)
  proved require kept_history

  past_rates_are_fixed =
    rates.all_changes(before.rates, (month, _, _) => not before.is_billed(month))
  kept_rates = tx.keeps_rule("a billed month's rates never change", past_rates_are_fixed)
  proved require kept_rates
}

// Each month is billed in its turn, for every apartment, and the meters move on with their bills.
fn keep_billing_in_step(before: State, after: State, edit tx: Tx) {
  State { apartments, accepted_rounds, bills, moves, .. } = after

  billed_on_acceptance = bills.all_changes(before.bills, ((_, month), _, _) => {
    accepted_rounds.has(month) and not before.accepted_rounds.has(month)
  })

  tx.guard_rule("a bill is issued only as its round is accepted", billed_on_acceptance)

  moves_in_turn = moves.all_changes(before.moves, ((number, month), _, _) => {
    before.is_next_to_bill(number, month)
  })

  kept_turn =
    tx.keeps_rule("a move is in the month after its apartment's latest bill", moves_in_turn)
  proved require kept_turn

  months_in_order = accepted_rounds.all_changes(before.accepted_rounds, (month, _, _) => {
    accepted_rounds.size() == before.accepted_rounds.size() + 1
      and (before.last_billed_month()?.months_until(month) else 1) == 1
  })

  kept_order = tx.keeps_rule("months are billed one by one, and none is skipped", months_in_order)
  proved require kept_order

  everyone_is_billed = accepted_rounds.all_changes(before.accepted_rounds, (month, _, _) => {
    before.apartments.all().keys().all(number => bills.has((number, month)))
  })

  kept_everyone = tx.keeps_rule("accepting a round bills every apartment", everyone_is_billed)
  proved require kept_everyone

  // Otherwise a meter could move on without its usage being billed.
  meters_move_with_bills = apartments.all_changes(before.apartments, (number, _, _) => {
    not before.has_bills(number)
      or bills.count_under(number) > before.bills.count_under(number)
      or moves.count_under(number) > before.moves.count_under(number)
  })

  kept_meters =
    tx.keeps_rule("a billed apartment's meters change only with a new bill", meters_move_with_bills)
  proved require kept_meters
}
