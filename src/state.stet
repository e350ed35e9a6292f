// The stored data, and the rules that every change to it has to pass.
part open_round

import json { Json }
import time { YearMonth }
import server/private_rows { Private }
import server/saved_state { Tx }
import server/store
import ./access
import ./bill { Bill }
import ./books
import ./meter { Meter }
import ./move { ClosingBill }
import ./rates { Rates }
import ./round { Round }
import ./tower { Apartment, MeterId, Number, Utility }

// A resident's apartment, and the first and last months whose bills are theirs. Their own move
// may end that sooner.
pub data Residence { apartment: Number, since: YearMonth, until: YearMonth? = none }
pub Residence is Json

pub data AcceptedRound {
  round: Round,
  by: Text,  // the manager's member id
  at: Moment,
  kept_replaced_dials: Bool = false,  // false if it was accepted before meters kept those
}

pub type State {
  pub rates: store.Table<YearMonth, Rates> = store.Table(),  // by the first month they apply to
  pub apartments: store.Table<Number, Apartment> = store.Table(),
  pub residents: store.Table<Text, Residence> = store.Table(),              // by member id
  pub readonly open_rounds: store.Table<YearMonth, Round> = store.Table(),  // at most one
  pub accepted_rounds: store.Table<YearMonth, AcceptedRound> = store.Table(),
  pub bills: store.Table<(Number, YearMonth), Private<Bill>> = store.Table(),
  pub moves: store.Table<(Number, YearMonth), Private<ClosingBill>> = store.Table(),
  pub readonly revision: Int = 0,  // open_round.stet changes this and `open_rounds`
}

pub State is store.Tables

pub const database = saved_state.Database<State>.new()

// Whether these are the rates that were set for the latest month up to this one.
pub spec fn State.charges_by(self, rates: Rates, month: YearMonth) -> Bool {
  any from: YearMonth {
    from <= month and @rates.row(from) == rates and every later: YearMonth {
      if from < later <= month { @rates.row(later) is none }
    }
  }
}

pub fn State.rates_in(self, month: YearMonth) -> Rates? {
  claim match result {
    some(rates) => @charges_by(rates, month)
    none => every from: YearMonth {
      if from <= month { @rates.row(from) is none }
    }
  }

  latest = try @rates.all().keys().filter(from => from <= month).max()
  prove every later: YearMonth {
    if latest < later <= month { @rates.row(later) is none }
  }

  @rates.get(latest)
}

pub fn State.last_billed_month(self) -> YearMonth? {
  claim if result is some(last) { @accepted_rounds.row(last) is not none }
  claim every month: YearMonth {
    if @accepted_rounds.row(month) is not none { result is some(last) and month <= last }
  }

  @accepted_rounds.all().reversed().limit(1).keys().first()
}

// Whether this month or a later one has any bill, even just a closing one.
pub fn State.is_billed(self, month: YearMonth) -> Bool {
  claim result
    == ((@last_billed_month() is some(last) and month <= last)
      or any key: (Number, YearMonth) { month <= key.1 and @moves.row(key) is not none })

  (@last_billed_month() is some(last) and month <= last)
    or @moves.all().keys().any(((_, moved)) => month <= moved)
}

pub fn State.has_bills(self, apartment: Number) -> Bool { @bills.count_under(apartment) > 0 }

// Whether the apartment's latest monthly bill is for the month before this one.
pub fn State.is_next_to_bill(self, apartment: Number, month: YearMonth) -> Bool {
  // The move route and `State.rules` both go by this, so a slip here would get past the rule.
  claim result
    == (@bills.count_in(:under(apartment)) > 0 and any last: YearMonth {
      last.months_until(month) == 1
        and @accepted_rounds.row(last) is not none
        and every later: YearMonth {
          if last < later { @accepted_rounds.row(later) is none }
        }
    })

  @has_bills(apartment) and @last_billed_month()?.months_until(month) == 1
}

// The months in which the apartment has a move, oldest first.
pub fn State.move_months(self, apartment: Number) -> List<YearMonth> {
  claim every month: YearMonth {
    result.has(month) == (@moves.row((apartment, month)) is not none)
  }

  keys = @moves.keys_in(:under(apartment))
  prove every key in keys { key.0 == apartment and @moves.row(key) is not none }
  keys.map(((_, month)) => month)
}

// The month in which the household moved out, which is the apartment's first move after `since`.
pub fn State.own_move(self, home: Residence) -> YearMonth? {
  claim if result is some(own) {
    home.since < own and @moves.row((home.apartment, own)) is not none
  }

  claim every month: YearMonth {
    if home.since < month and @moves.row((home.apartment, month)) is not none {
      result is some(own) and own <= month
    }
  }

  @move_months(home.apartment).filter(month => month > home.since).min()
}

// Whether the meter was replaced since its last real reading, by a round that didn't keep the dial
// of that reading. A retraction can't then get back to it.
pub fn State.has_lost_dial(self, id: MeterId, meter: Meter) -> Bool {
  meter.estimated.any(billed => {
    accepted = @accepted_rounds.get(billed.month) else panic("a billed month's round is accepted")
    not accepted.kept_replaced_dials
      and accepted.round.adjustments.get(id) is some(adjustment)
      and not adjustment.replacements.is_empty()
  })
}

// Whether the change from `before` accepted the month's round as it stood, billed the apartment by
// that round and that month's rates, and moved its meters on by just what it billed.
pub spec fn State.has_issued(self, number: Number, month: YearMonth, before: State) -> Bool {
  before.open_rounds.row(month) is some(round)
    and before.accepted_rounds.row(month) is none
    and identical(@accepted_rounds.row(month)?.round, round)
    and before.apartments.row(number) is some(was)
    and @apartments.row(number) is some(left)
    and @bills.row((number, month)) is some(stored)
    and any rates: Rates {
      before.charges_by(rates, month)
        and books.is_issued(stored, number, month, round, rates, was, left)
    }
}

// Whether the change from `before` issued the apartment's closing bill by that month's rates, moved
// its meters on by just what it billed, and left the open round nothing to adjust a second time.
pub spec fn State.has_settled(self, number: Number, month: YearMonth, before: State) -> Bool {
  round = before.open_rounds.row(month) else Round()
  before.apartments.row(number) is some(was)
    and @apartments.row(number) is some(left)
    and @moves.row((number, month)) is some(stored)
    and stored.read(private_rows.read_as("{number}")) is some(closing)
    and closing.move.date.year_month() == month
    and any rates: Rates {
      before.charges_by(rates, month) and books.settles(closing, number, round, rates, was, left)
    }
    and if @open_rounds.row(month) is some(open) {
      every utility: Utility {
        not open.adjustments.has(MeterId { apartment: number, utility })
      }
    }
}

// Every meter, after the round's adjustments.
pub fn State.meters(self, round: Round) -> Map<MeterId, Meter> {
  var meters = Map<MeterId, Meter>()
  for row in @apartments.all() {
    for utility in Utility.all {
      id = MeterId { apartment: row.key(), utility }
      meters[id] = round.adjusted(id, row.value().meter(utility))
    }
  }

  meters
}

pub State is saved_state.Stored {
  keeps_members = true

  // The routes refuse these things themselves. This is for the day that one of them has a bug.
  fn rules(before: State, after: State, edit tx: Tx) {
    // A new table won't compile until it's listed here.
    State { rates, apartments, residents, open_rounds, accepted_rounds, bills, moves, revision } =
      after
    by_manager = access.is_manager(tx.role)

    records_by_manager = rates.all_changes(before.rates, (_, _, _) => by_manager)
      and apartments.all_changes(before.apartments, (_, _, _) => by_manager)
      and residents.all_changes(before.residents, (_, _, _) => by_manager)
    tx.guard_rule("only the manager changes rates, meters and residents", records_by_manager)

    rounds_by_staff =
      open_rounds.all_changes(before.open_rounds, (_, _, _) => access.may_upload(tx.role))
    tx.guard_rule("only a reader or the manager changes a round", rounds_by_staff)

    only_manager_decides = open_rounds.all_changes(before.open_rounds, (_, earlier, later) => {
      by_manager or (later is some(round) and round.decides_nothing_new(earlier else Round()))
    })

    tx.guard_rule(
      "only the manager approves a swap or makes any other decision",
      only_manager_decides,
    )
    tx.guard_rule("one round is open at a time", open_rounds.size() <= 1)

    // A round's bills go by just the round, the meters and the rates.
    is_as_reviewed = open_rounds.all_changes(before.open_rounds, (_, _, round) => round is none)
      and apartments.all_changes(before.apartments, (_, _, _) => false)
      and rates.all_changes(before.rates, (_, _, _) => open_rounds.size() == 0)
    kept_revision = tx.keeps_rule(
      "a change to a review, or to what it would bill, gets a new revision",
      revision > before.revision or (is_as_reviewed and revision == before.revision),
    )
    proved require kept_revision

    history_is_fixed = bills.all_old_rows(before.bills, _ => false)
      and moves.all_old_rows(before.moves, _ => false)
      and accepted_rounds.all_old_rows(before.accepted_rounds, _ => false)
    kept_history = tx.keeps_rule("bills and accepted rounds never change", history_is_fixed)
    proved require kept_history

    billed_on_acceptance = bills.all_changes(before.bills, ((_, month), _, _) => {
      by_manager and accepted_rounds.has(month) and not before.accepted_rounds.has(month)
    })

    tx.guard_rule("a bill is issued only as the manager accepts its round", billed_on_acceptance)

    moves_by_manager = moves.all_changes(before.moves, (_, _, _) => by_manager)
    tx.guard_rule("only the manager issues a closing bill", moves_by_manager)

    moves_in_turn = moves.all_changes(before.moves, ((number, month), _, _) => {
      before.is_next_to_bill(number, month)
    })

    kept_turn =
      tx.keeps_rule("a move is in the month after its apartment's latest bill", moves_in_turn)
    proved require kept_turn

    months_in_order = accepted_rounds.all_changes(before.accepted_rounds, (month, _, _) => {
      accepted_rounds.size() == before.accepted_rounds.size() + 1
        and (before.last_billed_month()?.months_until(month) else 1) == 1
    })

    kept_order = tx.keeps_rule("months are billed one by one, and none is skipped", months_in_order)
    proved require kept_order

    everyone_is_billed = accepted_rounds.all_changes(before.accepted_rounds, (month, _, _) => {
      before.apartments.all().keys().all(number => bills.has((number, month)))
    })

    kept_everyone = tx.keeps_rule("accepting a round bills every apartment", everyone_is_billed)
    proved require kept_everyone

    // Otherwise a meter could move on without its usage being billed.
    meters_move_with_bills = apartments.all_changes(before.apartments, (number, _, _) => {
      not before.has_bills(number)
        or bills.count_under(number) > before.bills.count_under(number)
        or moves.count_under(number) > before.moves.count_under(number)
    })

    kept_meters = tx.keeps_rule(
      "a billed apartment's meters change only with a new bill",
      meters_move_with_bills,
    )
    proved require kept_meters

    past_rates_are_fixed =
      rates.all_changes(before.rates, (month, _, _) => not before.is_billed(month))
    kept_rates = tx.keeps_rule("a billed month's rates never change", past_rates_are_fixed)
    proved require kept_rates

    // These are proved and never run, so accepting a round doesn't work each bill out twice.
    // They're what statement.stet starts from. Only a test can skip a proof (package.stet).
    if not tx.skips_proof {
      proved require every number: Number, month: YearMonth {
        if bills.row((number, month)) is not none and before.bills.row((number, month)) is none {
          after.has_issued(number, month, before)
        }
      }

      proved require every number: Number, month: YearMonth {
        if moves.row((number, month)) is not none and before.moves.row((number, month)) is none {
          after.has_settled(number, month, before)
        }
      }

      proved require every number: Number {
        if apartments.row(number) is some(apartment) and bills.count_in(:under(number)) == 0 {
          identical(before.apartments.row(number), apartment)
            or (apartment.water.is_unbilled() and apartment.heating.is_unbilled())
        }
      }
    }
  }
}
