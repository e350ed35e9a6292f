// What a resident finds when they add up all of one meter's bills, however many there are. The
// server bills each month as `books.is_billed` says, and this proves where any run of those ends.
part proofs/statement

import time { Date }
import ./bill { Correction, Line }
import ./books { Books, Entry, Standing }
import ./dial { Dial, Movement, Reading }
import ./meter { BilledMonth, Meter, Observation, Replacement }
import ./month_part { Part }
import ./round { Adjustment, Round }
import ./tower { MeterId, Utility }

// A round, the meter's entry on a monthly or closing bill, and the meter as that left it.
pub spec data Step { round: Round, entry: Entry, after: Meter }

spec fn all_but_last(steps: [Step]) -> [Step] { steps[..max(steps.size - 1, 0)] }

spec fn meter_after(first: Meter, steps: [Step]) -> Meter { steps.last()?.after else first }

// Whether one household can have had these bills, since the meter was registered or handed to them.
pub spec fn is_history(first: Meter, id: MeterId, steps: [Step]) -> Bool {
  last = steps.last() else return first.is_settled()
  earlier = all_but_last(steps)
  is_history(first, id, earlier)
    and every step in earlier { step.entry.month < last.entry.month }
    and books.is_billed(meter_after(first, earlier), id, last.round, last.entry, last.after)
}

// The month as a bill's line leaves it.
spec fn amended(billed: BilledMonth, line: Line) -> BilledMonth {
  correction = line.corrections.first_where(it => it.month == billed.month) else return billed
  BilledMonth { ..billed, usage: correction.usage, charge: correction.charge }
}

// Each month with the tariff and part that it was first billed by, and its usage on the latest bill
// that names it.
pub spec fn final_months(steps: [Step]) -> [BilledMonth] {
  claim result.size == steps.size
  claim every i, month in result {
    month.month == steps[i].entry.month
      and month.tariff == steps[i].entry.tariff
      and month.part() == steps[i].entry.part
  }

  last = steps.last() else return []
  final_months(all_but_last(steps)).map(month => amended(month, last.entry.line))
    + [last.entry.own_month()]
}

// Where the present dial was last seen, and how far all of the dials had turned by then.
pub spec data Trail { dial: Dial, units: Int }

spec fn Trail.read_at(self, reading: Int, movement: Movement) -> Trail {
  turn = @dial.turn()
  Trail {
    dial: Dial { ..@dial, reading: reading.floor_mod(turn) },
    units: @units + movement.turns() * turn + (reading - @dial.reading).floor_mod(turn),
  }
}

// The readings and replacements that stand, each with all that came before it.
pub spec type Past = registered(Dial) | reading(Past, Observation) | replacement(Past, Replacement)

spec fn Past.trail(self) -> Trail {
  match self {
    :registered(dial) => Trail { dial, units: 0 }
    :reading(earlier, seen) => earlier.trail().read_at(seen.reading, seen.movement)
    :replacement(earlier, made) => Trail {
      dial: made.installed,
      units: earlier.trail().read_at(made.removed.reading, made.removed.movement).units,
    }
  }
}

spec fn Past.up_to_last_reading(self) -> Past {
  claim result is not :replacement(_, _)

  if self is :replacement(earlier, _) { earlier.up_to_last_reading() } else { self }
}

// Drops everything since the last real reading before the latest replacement.
spec fn Past.without_replacements(self) -> Past {
  if self is :reading(earlier, _) { earlier.without_replacements() } else { @up_to_last_reading() }
}

spec fn Past.retracted(self, adjustment: Adjustment) -> Past {
  if adjustment.retract_replacements { return @without_replacements() }
  if adjustment.retract_last_reading and self is :reading(earlier, _) { earlier } else { self }
}

spec fn Past.replaced(self, replacements: [Replacement]) -> Past {
  last = replacements.last() else return self
  :replacement(@replaced(replacements[..replacements.size - 1]), last)
}

// The bills' readings and the rounds' replacements, as if those that were retracted had never been
// made.
pub spec fn what_stands(first: Dial, id: MeterId, steps: [Step]) -> Past {
  last = steps.last() else return :registered(first)
  adjustment = last.round.adjustment(id)
  before = what_stands(first, id, all_but_last(steps))
    .retracted(adjustment)
    .replaced(adjustment.replacements)
  if last.entry.observation() is some(seen) { :reading(before, seen) } else { before }
}

// At each real reading, the bills' net usage is all that the dials have measured. So that's also
// true of the bills between any two.
pub proof fn usage_is_what_was_measured(first: Meter, id: MeterId, steps: [Step]) {
  require is_history(first, id, steps)
  require steps.last()?.entry.line.reading is not none

  claim steps.sum(step => step.entry.line.net_usage())
    == what_stands(first.dial, id, steps).trail().units

  follows_the_dials(first, id, steps)
}

// All that has been charged, less all that has been refunded, is each month's final usage at that
// month's own rates. Those months' usage is all that has been billed.
pub proof fn charges_are_each_months_price(first: Meter, id: MeterId, steps: [Step]) {
  require is_history(first, id, steps)

  claim steps.sum(step => step.entry.line.net_won())
    == final_months(steps).sum(month => month.tariff.price(month.usage, month.part()))
  claim steps.sum(step => step.entry.line.net_usage())
    == final_months(steps).sum(month => month.usage)

  follows_the_months(first, id, steps)
}

// A bill corrects only months that the same household was billed for, and goes by its own part of
// each.
pub proof fn corrections_are_the_households_own(
  first: Meter,
  id: MeterId,
  steps: [Step],
  next: Step,
) {
  require is_history(first, id, steps)
  require books.is_billed(meter_after(first, steps), id, next.round, next.entry, next.after)

  spec corrections = next.entry.line.corrections
  claim corrections.size <= steps.size and every i, it in corrections {
    meter.corrects(it, final_months(steps)[steps.size - corrections.size + i])
  }

  follows_the_months(first, id, steps)
  adjustment = next.round.adjustment(id)
  retracted = books.of(meter_after(first, steps)).retracted(adjustment) else return
  replacements_keep_months(retracted, adjustment.replacements)
}

// A closing bill leaves nothing to correct or retract, so the newcomer's bills are a run of their
// own, which starts at the closing reading.
pub proof fn closing_bill_is_final(before: Meter, id: MeterId, closing: Step) {
  require books.is_billed(before, id, closing.round, closing.entry, closing.after)
  require closing.entry.part is :leaver(_)

  claim is_history(closing.after, id, [])
    and closing.entry.line.reading == closing.after.dial.reading
}

// The two households together are billed for just what the dials measured, the leaver up to the
// closing reading and the newcomer from there.
pub proof fn households_share_what_was_measured(
  first: Meter,
  id: MeterId,
  leavers: [Step],
  newcomers: [Step],
) {
  require is_history(first, id, leavers), leavers.last()?.entry.part is some(:leaver(_))
  require is_history(meter_after(first, leavers), id, newcomers)
  require newcomers.last()?.entry.line.reading is not none

  spec closed = what_stands(first.dial, id, leavers).trail()
  claim leavers.sum(step => step.entry.line.net_usage()) == closed.units
  claim newcomers.sum(step => step.entry.line.net_usage())
    == what_stands(closed.dial, id, newcomers).trail().units

  // The leaver's run ends at the dial that the newcomer's starts from.
  follows_the_dials(first, id, leavers)

  // The leaver's bills add up by themselves.
  usage_is_what_was_measured(first, id, leavers)

  // So do the newcomer's.
  usage_is_what_was_measured(meter_after(first, leavers), id, newcomers)
}

// The monthly bill after a closing one is for the rest of that month, so by one tariff the two have
// its base exactly once.
pub proof fn base_is_billed_once(
  before: Meter,
  id: MeterId,
  date: Date,
  closing: Step,
  next: Step,
) {
  require books.is_billed(before, id, closing.round, closing.entry, closing.after)
  require books.is_billed(closing.after, id, next.round, next.entry, next.after)
  require closing.entry.part == :leaver(date), next.entry.part is not :leaver(_)

  spec tariff = closing.entry.tariff
  claim next.entry.part == :newcomer(date) and next.entry.line.corrections.is_empty()
  claim tariff.price(0, closing.entry.part) + tariff.price(0, next.entry.part) == tariff.base

  replacements_keep_months(books.of(closing.after), next.round.adjustment(id).replacements)
}

// A part that has no days gets none of a catch-up that covers any other month.
pub proof fn no_days_get_no_usage(
  standing: Standing,
  utility: Utility,
  own: Part,
  line: Line,
  date: Date,
) {
  require standing.is_spread(utility, own, line), line.corrections.size == standing.open.size
  require date.day == time.days_in_month(date.year, date.month)

  claim every i, billed in standing.open {
    if billed.part() == :newcomer(date) { line.corrections[i].usage == 0 }
  }
}

spec fn Step.retracts(self, id: MeterId) -> Bool {
  adjustment = @round.adjustment(id)
  adjustment.retract_last_reading or adjustment.retract_replacements
}

// Whether the months since the last real reading were just estimated, and none was reopened.
spec fn are_only_estimates(id: MeterId, steps: [Step]) -> Bool {
  last = steps.last() else return true
  last.entry.line.reading is not none
    or (not last.retracts(id) and are_only_estimates(id, all_but_last(steps)))
}

// If the estimates were right, so that a late reading adds just its own month's estimate to what
// they billed, then it changes none of them.
pub proof fn right_estimates_stand(first: Meter, id: MeterId, steps: [Step], late: Step) {
  require is_history(first, id, steps), are_only_estimates(id, steps), not late.retracts(id)
  require books.is_billed(meter_after(first, steps), id, late.round, late.entry, late.after)
  require late.entry.line.net_usage()
    == books.of(meter_after(first, steps)).now.estimate(id.utility, late.entry.part)

  claim every it in late.entry.line.corrections {
    it.usage == it.billed_usage and it.charge == it.billed_charge
  }

  open_months_are_estimates(first, id, steps)
  before = books.of(meter_after(first, steps))
  adjustment = late.round.adjustment(id)
  adjusted = before.adjusted(adjustment) else return
  replacements_keep_months(before, adjustment.replacements)
  if late.entry.line.reading is none { return }
  corrections_net_out(adjusted.now.open, late.entry.line.corrections)
  estimates = adjusted.now.estimates(id.utility, late.entry.part)
  prove estimates
    == before.now.open.map(month => month.usage)
      + [before.now.estimate(id.utility, late.entry.part)]
  line = late.entry.line
  prove line.usage + line.corrections.sum(it => it.usage) == estimates.sum()
  no_surplus_changes_nothing(estimates, adjusted.now.days(late.entry.part))
}

// Water has no seasons, so whole months differ by at most one unit, and the earliest have the more.
pub proof fn water_is_spread_evenly(standing: Standing, measured: Int, month: Int) {
  require measured >= 0, 0 <= month <= standing.open.size
  require every usage in standing.history { usage >= 0 }
  require every billed in standing.open { billed.part() is :whole }

  spec count = standing.open.size + 1
  spec days = standing.days(:whole)
  claim books.share(standing.estimates(:water, :whole), days, measured, month)
    == measured / count + if month < measured % count { 1 } else { 0 }

  equal_estimates_share_evenly(
    standing.estimates(:water, :whole),
    days,
    standing.estimate(:water, :whole),
    measured,
    month,
  )
}
