// What a resident finds when they add up all of one meter's bills, however many there are. The
// server bills each month as `books.is_billed` says, and this proves where any run of those ends.
part proofs/statement

import ./bill { Correction, Line }
import ./books { Books, Entry, Standing }
import ./dial { Dial, Movement, Reading }
import ./meter { BilledMonth, Meter, Replacement }
import ./round { Adjustment, Round }
import ./tower { MeterId }

// An accepted round, the meter's entry on its bill, and the meter as that left it.
pub spec data Step { round: Round, entry: Entry, after: Meter }

spec fn all_but_last(steps: [Step]) -> [Step] { steps[..max(steps.size - 1, 0)] }

spec fn meter_after(first: Meter, steps: [Step]) -> Meter { steps.last()?.after else first }

// Whether a newly registered meter can have had these bills.
pub spec fn is_history(first: Meter, id: MeterId, steps: [Step]) -> Bool {
  last = steps.last() else return first.is_unbilled()
  earlier = all_but_last(steps)
  is_history(first, id, earlier)
    and every step in earlier { step.entry.month < last.entry.month }
    and books.is_billed(meter_after(first, earlier), id, last.round, last.entry, last.after)
}

// The month as a bill's line leaves it.
spec fn amended(billed: BilledMonth, line: Line) -> BilledMonth {
  correction = line.corrections.first_where(it => it.month == billed.month) else return billed
  BilledMonth { ..billed, usage: correction.usage, charge: correction.charge }
}

// Each month with the tariff that it was first billed by, and its usage on the latest bill that
// names it.
pub spec fn final_months(steps: [Step]) -> [BilledMonth] {
  claim result.size == steps.size
  claim every i, month in result {
    month.month == steps[i].entry.month and month.tariff == steps[i].entry.tariff
  }

  last = steps.last() else return []
  final_months(all_but_last(steps)).map(month => amended(month, last.entry.line))
    + [last.entry.own_month()]
}

// Where the present dial was last seen, and how far all of the dials had turned by then.
pub spec data Trail { dial: Dial, units: Int }

spec fn Trail.read_at(self, reading: Int, movement: Movement) -> Trail {
  turn = @dial.turn()
  Trail {
    dial: Dial { ..@dial, reading: reading.floor_mod(turn) },
    units: @units + movement.turns() * turn + (reading - @dial.reading).floor_mod(turn),
  }
}

spec fn Trail.through(self, replacements: [Replacement]) -> Trail {
  last = replacements.last() else return self
  removed = @through(replacements[..replacements.size - 1])
    .read_at(last.removed.reading, last.removed.movement)
  Trail { dial: last.installed, units: removed.units }
}

// Follows the dials through the bills' readings and the rounds' replacements, as if a retracted
// reading had never been made. `is_retracted` says that the last reading in `steps` is one of
// those.
pub spec fn trail(first: Dial, id: MeterId, steps: [Step], is_retracted: Bool) -> Trail {
  last = steps.last() else return Trail { dial: first, units: 0 }
  adjustment = last.round.adjustment(id)
  reading = last.entry.line.reading
  skips_earlier = adjustment.retract_last_reading or (is_retracted and reading is none)
  before = trail(first, id, all_but_last(steps), skips_earlier).through(adjustment.replacements)
  if reading is some(it) and not is_retracted {
    before.read_at(it, last.entry.movement)
  } else {
    before
  }
}

// At each real reading, the bills' net usage is all that the dials have measured. So that's also
// true of the bills between any two.
pub proof fn usage_is_what_was_measured(first: Meter, id: MeterId, steps: [Step]) {
  require is_history(first, id, steps)
  require steps.last()?.entry.line.reading is not none

  claim steps.sum(step => step.entry.line.net_usage()) == trail(first.dial, id, steps, false).units

  follows_the_dials(first, id, steps)
}

// All that has been charged, less all that has been refunded, is each month's final usage at that
// month's own rates. Those months' usage is all that has been billed.
pub proof fn charges_are_each_months_price(first: Meter, id: MeterId, steps: [Step]) {
  require is_history(first, id, steps)

  claim steps.sum(step => step.entry.line.net_won())
    == final_months(steps).sum(month => month.tariff.price(month.usage))
  claim steps.sum(step => step.entry.line.net_usage())
    == final_months(steps).sum(month => month.usage)

  follows_the_months(first, id, steps)
}
