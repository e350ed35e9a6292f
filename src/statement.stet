// What a resident finds when they add up all of one meter's bills, however many there are. The
// server bills each month as `books.is_billed` says, and this proves where any run of those ends.
part proofs/statement

import ./bill { Correction, Line }
import ./books { Books, Entry, Standing }
import ./dial { Dial, Movement, Reading }
import ./meter { BilledMonth, Meter, Observation, Replacement }
import ./month_part { Part }
import ./round { Adjustment, Round }
import ./tower { MeterId }

// An accepted round, the meter's entry on its bill, and the meter as that left it.
pub spec data Step { round: Round, entry: Entry, after: Meter }

spec fn all_but_last(steps: [Step]) -> [Step] { steps[..max(steps.size - 1, 0)] }

spec fn meter_after(first: Meter, steps: [Step]) -> Meter { steps.last()?.after else first }

// Whether a newly registered meter can have had these bills.
pub spec fn is_history(first: Meter, id: MeterId, steps: [Step]) -> Bool {
  last = steps.last() else return first.is_unbilled()
  earlier = all_but_last(steps)
  is_history(first, id, earlier)
    and every step in earlier { step.entry.month < last.entry.month }
    and books.is_billed(meter_after(first, earlier), id, last.round, last.entry, last.after)
}

// The month as a bill's line leaves it.
spec fn amended(billed: BilledMonth, line: Line) -> BilledMonth {
  correction = line.corrections.first_where(it => it.month == billed.month) else return billed
  BilledMonth { ..billed, usage: correction.usage, charge: correction.charge }
}

// Each month with the tariff that it was first billed by, and its usage on the latest bill that
// names it.
pub spec fn final_months(steps: [Step]) -> [BilledMonth] {
  claim result.size == steps.size
  claim every i, month in result {
    month.month == steps[i].entry.month and month.tariff == steps[i].entry.tariff
  }

  last = steps.last() else return []
  final_months(all_but_last(steps)).map(month => amended(month, last.entry.line))
    + [last.entry.own_month()]
}

// Where the present dial was last seen, and how far all of the dials had turned by then.
pub spec data Trail { dial: Dial, units: Int }

spec fn Trail.read_at(self, reading: Int, movement: Movement) -> Trail {
  turn = @dial.turn()
  Trail {
    dial: Dial { ..@dial, reading: reading.floor_mod(turn) },
    units: @units + movement.turns() * turn + (reading - @dial.reading).floor_mod(turn),
  }
}

// The readings and replacements that stand, each with all that came before it.
pub spec type Past = registered(Dial) | reading(Past, Observation) | replacement(Past, Replacement)

spec fn Past.trail(self) -> Trail {
  match self {
    :registered(dial) => Trail { dial, units: 0 }
    :reading(earlier, seen) => earlier.trail().read_at(seen.reading, seen.movement)
    :replacement(earlier, made) => Trail {
      dial: made.installed,
      units: earlier.trail().read_at(made.removed.reading, made.removed.movement).units,
    }
  }
}

spec fn Past.up_to_last_reading(self) -> Past {
  claim result is not :replacement(_, _)

  if self is :replacement(earlier, _) { earlier.up_to_last_reading() } else { self }
}

// Drops everything since the last real reading before the latest replacement.
spec fn Past.without_replacements(self) -> Past {
  if self is :reading(earlier, _) { earlier.without_replacements() } else { @up_to_last_reading() }
}

spec fn Past.retracted(self, adjustment: Adjustment) -> Past {
  if adjustment.retract_replacements { return @without_replacements() }
  if adjustment.retract_last_reading and self is :reading(earlier, _) { earlier } else { self }
}

spec fn Past.replaced(self, replacements: [Replacement]) -> Past {
  last = replacements.last() else return self
  :replacement(@replaced(replacements[..replacements.size - 1]), last)
}

// The bills' readings and the rounds' replacements, as if those that were retracted had never been
// made.
pub spec fn what_stands(first: Dial, id: MeterId, steps: [Step]) -> Past {
  last = steps.last() else return :registered(first)
  adjustment = last.round.adjustment(id)
  before = what_stands(first, id, all_but_last(steps))
    .retracted(adjustment)
    .replaced(adjustment.replacements)
  if last.entry.observation() is some(seen) { :reading(before, seen) } else { before }
}

// At each real reading, the bills' net usage is all that the dials have measured. So that's also
// true of the bills between any two.
pub proof fn usage_is_what_was_measured(first: Meter, id: MeterId, steps: [Step]) {
  require is_history(first, id, steps)
  require steps.last()?.entry.line.reading is not none

  claim steps.sum(step => step.entry.line.net_usage())
    == what_stands(first.dial, id, steps).trail().units

  follows_the_dials(first, id, steps)
}

// All that has been charged, less all that has been refunded, is each month's final usage at that
// month's own rates. Those months' usage is all that has been billed.
pub proof fn charges_are_each_months_price(first: Meter, id: MeterId, steps: [Step]) {
  require is_history(first, id, steps)

  claim steps.sum(step => step.entry.line.net_won())
    == final_months(steps).sum(month => month.tariff.price(month.usage, month.part))
  claim steps.sum(step => step.entry.line.net_usage())
    == final_months(steps).sum(month => month.usage)

  follows_the_months(first, id, steps)
}

spec fn Step.retracts(self, id: MeterId) -> Bool {
  adjustment = @round.adjustment(id)
  adjustment.retract_last_reading or adjustment.retract_replacements
}

// Whether the months since the last real reading were just estimated, and none was reopened.
spec fn are_only_estimates(id: MeterId, steps: [Step]) -> Bool {
  last = steps.last() else return true
  last.entry.line.reading is not none
    or (not last.retracts(id) and are_only_estimates(id, all_but_last(steps)))
}

// If the estimates were right, so that a late reading adds just its own month's estimate to what
// they billed, then it changes none of them.
pub proof fn right_estimates_stand(first: Meter, id: MeterId, steps: [Step], late: Step) {
  require is_history(first, id, steps), are_only_estimates(id, steps), not late.retracts(id)
  require books.is_billed(meter_after(first, steps), id, late.round, late.entry, late.after)
  require late.entry.line.net_usage()
    == books.of(meter_after(first, steps)).now.estimate(id.utility, late.entry.part)

  claim every it in late.entry.line.corrections {
    it.usage == it.billed_usage and it.charge == it.billed_charge
  }

  open_months_are_estimates(first, id, steps)
  before = books.of(meter_after(first, steps))
  adjustment = late.round.adjustment(id)
  adjusted = before.adjusted(adjustment) else return
  replacements_keep_months(before, adjustment.replacements)
  if late.entry.line.reading is none { return }
  corrections_net_out(adjusted.now.open, late.entry.line.corrections)
  estimates = adjusted.now.estimates(id.utility, late.entry.part)
  prove estimates
    == before.now.open.map(month => month.usage)
      + [before.now.estimate(id.utility, late.entry.part)]
}

// Water has no seasons, so whole months differ by at most one unit, and the earliest have the more.
pub proof fn water_is_spread_evenly(standing: Standing, measured: Int, month: Int) {
  require measured >= 0, 0 <= month <= standing.open.size
  require every usage in standing.history { usage >= 0 }
  require every billed in standing.open { billed.part is :whole }

  spec count = standing.open.size + 1
  spec days = standing.days(:whole)
  claim books.share(standing.estimates(:water, :whole), days, measured, month)
    == measured / count + if month < measured % count { 1 } else { 0 }

  equal_estimates_share_evenly(
    standing.estimates(:water, :whole),
    days,
    standing.estimate(:water, :whole),
    measured,
    month,
  )
}
