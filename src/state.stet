// The stored data, and the rules that every change to it has to pass.
import time { YearMonth }
import server/saved_state { Tx }
import server/store
import ./access
import ./rates { Rates }
import ./tower { Apartment, Number }

pub type State {
  pub rates: store.Table<YearMonth, Rates> = store.Table(),  // by the first month they apply to
  pub apartments: store.Table<Number, Apartment> = store.Table(),
}

pub State is store.Tables

pub const database = saved_state.Database<State>.new()

pub State is saved_state.Stored {
  keeps_members = true

  // The routes refuse these things themselves. This is for the day that one of them has a bug.
  fn rules(before: State, after: State, edit tx: Tx) {
    State { rates, apartments } = after  // A new table won't compile until it's listed here.
    by_manager = access.is_manager(tx.role)

    records_by_manager = rates.all_changes(before.rates, (_, _, _) => by_manager)
      and apartments.all_changes(before.apartments, (_, _, _) => by_manager)
    tx.guard_rule("only the manager changes rates and meters", records_by_manager)
  }
}
