// The stored data. state_rules.stet has the rules that every change to it has to pass.
part open_round, state_rules

import json { Json }
import time { YearMonth }
import server/private_rows { Private }
import server/saved_state { Tx }
import server/store
import ./access
import ./bill { Bill }
import ./books
import ./meter { Meter }
import ./move { ClosingBill }
import ./rates { Rates }
import ./round { Round }
import ./tower { Apartment, MeterId, Number, Utility }

// A resident's apartment, and the first and last months whose bills are theirs. Their own move
// may end that sooner.
pub data Residence { apartment: Number, since: YearMonth, until: YearMonth? = none }
pub Residence is Json

pub data AcceptedRound {
  round: Round,
  by: Text,  // the manager's member id
  at: Moment,
  kept_replaced_dials: Bool = false,  // false if it was accepted before meters kept those
}

pub type State {
  pub rates: store.Table<YearMonth, Rates> = store.Table(),  // by the first month they apply to
  pub apartments: store.Table<Number, Apartment> = store.Table(),
  pub residents: store.Table<Text, Residence> = store.Table(),              // by member id
  pub readonly open_rounds: store.Table<YearMonth, Round> = store.Table(),  // at most one
  pub accepted_rounds: store.Table<YearMonth, AcceptedRound> = store.Table(),
  pub bills: store.Table<(Number, YearMonth), Private<Bill>> = store.Table(),
  pub moves: store.Table<(Number, YearMonth), Private<ClosingBill>> = store.Table(),
  pub readonly revision: Int = 0,  // open_round.stet changes this and `open_rounds`
}

pub State is store.Tables

pub const database = saved_state.Database<State>.new()

// Whether these are the rates that were set for the latest month up to this one.
pub spec fn State.charges_by(self, rates: Rates, month: YearMonth) -> Bool {
  any from: YearMonth {
    from <= month and @rates.row(from) == rates and every later: YearMonth {
      if from < later <= month { @rates.row(later) is none }
    }
  }
}

pub fn State.rates_in(self, month: YearMonth) -> Rates? {
  claim match result {
    some(rates) => @charges_by(rates, month)
    none => every from: YearMonth {
      if from <= month { @rates.row(from) is none }
    }
  }

  latest = try @rates.all().keys().filter(from => from <= month).max()
  prove every later: YearMonth {
    if latest < later <= month { @rates.row(later) is none }
  }

  @rates.get(latest)
}

pub fn State.last_billed_month(self) -> YearMonth? {
  claim if result is some(last) { @accepted_rounds.row(last) is not none }
  claim every month: YearMonth {
    if @accepted_rounds.row(month) is not none { result is some(last) and month <= last }
  }

  @accepted_rounds.all().reversed().limit(1).keys().first()
}

// Whether this month or a later one has any bill, even just a closing one.
pub fn State.is_billed(self, month: YearMonth) -> Bool {
  claim result
    == ((@last_billed_month() is some(last) and month <= last)
      or any key: (Number, YearMonth) { month <= key.1 and @moves.row(key) is not none })

  (@last_billed_month() is some(last) and month <= last)
    or @moves.all().keys().any(((_, moved)) => month <= moved)
}

pub fn State.has_bills(self, apartment: Number) -> Bool { @bills.count_under(apartment) > 0 }

// Whether the apartment's latest monthly bill is for the month before this one.
pub fn State.is_next_to_bill(self, apartment: Number, month: YearMonth) -> Bool {
  // The move route and `State.rules` both go by this, so a slip here would get past the rule.
  claim result
    == (@bills.count_in(:under(apartment)) > 0 and any last: YearMonth {
      last.months_until(month) == 1
        and @accepted_rounds.row(last) is not none
        and every later: YearMonth {
          if last < later { @accepted_rounds.row(later) is none }
        }
    })

  @has_bills(apartment) and @last_billed_month()?.months_until(month) == 1
}

// The months in which the apartment has a move, oldest first.
pub fn State.move_months(self, apartment: Number) -> List<YearMonth> {
  claim every month: YearMonth {
    result.has(month) == (@moves.row((apartment, month)) is not none)
  }

  keys = @moves.keys_in(:under(apartment))
  prove every key in keys { key.0 == apartment and @moves.row(key) is not none }
  keys.map(((_, month)) => month)
}

// The month in which the household moved out, which is the apartment's first move after `since`.
pub fn State.own_move(self, home: Residence) -> YearMonth? {
  claim if result is some(own) {
    home.since < own and @moves.row((home.apartment, own)) is not none
  }

  claim every month: YearMonth {
    if home.since < month and @moves.row((home.apartment, month)) is not none {
      result is some(own) and own <= month
    }
  }

  @move_months(home.apartment).filter(month => month > home.since).min()
}

// Whether the meter was replaced since its last real reading, by a round that didn't keep the dial
// of that reading. A retraction can't then get back to it.
pub fn State.has_lost_dial(self, id: MeterId, meter: Meter) -> Bool {
  meter.estimated.any(billed => {
    accepted = @accepted_rounds.get(billed.month) else panic("a billed month's round is accepted")
    not accepted.kept_replaced_dials
      and accepted.round.adjustments.get(id) is some(adjustment)
      and not adjustment.replacements.is_empty()
  })
}

// Whether the change from `before` accepted the month's round as it stood, billed the apartment by
// that round and that month's rates, and moved its meters on by just what it billed.
pub spec fn State.has_issued(self, number: Number, month: YearMonth, before: State) -> Bool {
  before.open_rounds.row(month) is some(round)
    and before.accepted_rounds.row(month) is none
    and identical(@accepted_rounds.row(month)?.round, round)
    and before.apartments.row(number) is some(was)
    and @apartments.row(number) is some(left)
    and @bills.row((number, month)) is some(stored)
    and any rates: Rates {
      before.charges_by(rates, month)
        and books.is_issued(stored, number, month, round, rates, was, left)
    }
}

// Whether the change from `before` issued the apartment's closing bill by that month's rates, moved
// its meters on by just what it billed, and left the open round nothing to adjust a second time.
pub spec fn State.has_settled(self, number: Number, month: YearMonth, before: State) -> Bool {
  round = before.open_rounds.row(month) else Round()
  before.apartments.row(number) is some(was)
    and @apartments.row(number) is some(left)
    and @moves.row((number, month)) is some(stored)
    and stored.read(private_rows.read_as("{number}")) is some(closing)
    and closing.move.date.year_month() == month
    and any rates: Rates {
      before.charges_by(rates, month) and books.settles(closing, number, round, rates, was, left)
    }
    and if @open_rounds.row(month) is some(open) {
      every utility: Utility {
        not open.adjustments.has(MeterId { apartment: number, utility })
      }
    }
}

// Every meter, after the round's adjustments.
pub fn State.meters(self, round: Round) -> Map<MeterId, Meter> {
  var meters = Map<MeterId, Meter>()
  for row in @apartments.all() {
    for utility in Utility.all {
      id = MeterId { apartment: row.key(), utility }
      meters[id] = round.adjusted(id, row.value().meter(utility))
    }
  }

  meters
}
