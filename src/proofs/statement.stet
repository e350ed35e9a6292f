// The inductions behind statement.stet's claims.
part of statement

// Whether the standing is at this past's dial, knows how far the bills are ahead of the dials, and
// can go back to its last real reading.
spec fn agrees(standing: Standing, past: Past, billed: Int) -> Bool {
  seen = past.trail()
  last_read = past.up_to_last_reading().trail()
  standing.dial == seen.dial
    and standing.open.sum(month => month.usage) - standing.carried == billed - seen.units
    and standing.carried == seen.units - last_read.units
    and standing.replaced_dial
      == if past is :replacement(_, _) { some(last_read.dial) } else { none }
}

// The books agree both as they stand and as retracting the last reading would leave them.
spec fn books_agree(kept: Books, past: Past, billed: Int) -> Bool {
  agrees(kept.now, past, billed)
    and if kept.if_retracted is some(standing) {
      past is :reading(earlier, _) and agrees(standing, earlier, billed)
    }
}

// The trail counts the same units to a reading as the dial does.
proof fn reading_agrees(seen: Trail, reading: Reading, movement: Movement) {
  claim if seen.dial.units_to(reading, movement) is some(units) {
    seen.read_at(reading, movement)
      == Trail { dial: Dial { ..seen.dial, reading }, units: seen.units + units }
  }
}

proof fn retraction_agrees(kept: Books, adjustment: Adjustment, past: Past, billed: Int) {
  require books_agree(kept, past, billed)

  claim if kept.retracted(adjustment) is some(after) {
    books_agree(after, past.retracted(adjustment), billed)
  }
}

proof fn replacements_agree(kept: Books, replacements: [Replacement], past: Past, billed: Int) {
  require books_agree(kept, past, billed)

  claim if kept.replaced(replacements) is some(after) {
    books_agree(after, past.replaced(replacements), billed)
  }

  last = replacements.last() else return
  earlier = replacements[..replacements.size - 1]
  replacements_agree(kept, earlier, past, billed)
  reading_agrees(past.replaced(earlier).trail(), last.removed.reading, last.removed.movement)
}

// Corrections take back what the open months were billed, and bill them as corrected.
proof fn corrections_net_out(open: [BilledMonth], corrections: [Correction]) {
  require open.size == corrections.size
  require every i, it in corrections { meter.corrects(it, open[i]) }

  claim corrections.sum(it => it.usage - it.billed_usage)
    == corrections.sum(it => it.usage) - open.sum(it => it.usage)
  claim corrections.sum(it => it.charge - it.billed_charge)
    == corrections.sum(it => it.charge) - open.sum(it => it.charge)
  claim books.corrected(open, corrections).sum(it => it.usage) == corrections.sum(it => it.usage)
  claim books.corrected(open, corrections).sum(it => it.charge) == corrections.sum(it => it.charge)

  if open.size > 0 {
    corrections_net_out(open[..open.size - 1], corrections[..open.size - 1])
  }
}

proof fn entry_agrees(kept: Books, entry: Entry, after: Books, past: Past, billed: Int) {
  require books_agree(kept, past, billed), kept.lead_to(entry, after)

  claim books_agree(
    after,
    if entry.observation() is some(seen) { :reading(past, seen) } else { past },
    billed + entry.line.net_usage(),
  )

  if entry.line.reading is some(reading) {
    corrections_net_out(kept.now.open, entry.line.corrections)
    reading_agrees(past.trail(), reading, entry.movement)
  }
}

proof fn follows_the_dials(first: Meter, id: MeterId, steps: [Step]) {
  require is_history(first, id, steps)

  spec billed = steps.sum(step => step.entry.line.net_usage())
  claim books_agree(books.of(meter_after(first, steps)), what_stands(first.dial, id, steps), billed)

  last = steps.last() else return
  earlier = all_but_last(steps)
  follows_the_dials(first, id, earlier)
  before = books.of(meter_after(first, earlier))
  past = what_stands(first.dial, id, earlier)
  adjustment = last.round.adjustment(id)
  billed_before = earlier.sum(step => step.entry.line.net_usage())
  retracted = before.retracted(adjustment) else return
  adjusted = before.adjusted(adjustment) else return
  retraction_agrees(before, adjustment, past, billed_before)
  replacements_agree(retracted, adjustment.replacements, past.retracted(adjustment), billed_before)
  adjusted_past = past.retracted(adjustment).replaced(adjustment.replacements)
  entry_agrees(adjusted, last.entry, books.of(last.after), adjusted_past, billed_before)
}

spec fn ends_with(months: [BilledMonth], open: [BilledMonth]) -> Bool {
  open.size <= months.size
    and every i, month in open { month == months[months.size - open.size + i] }
}

spec fn in_order(months: [BilledMonth]) -> Bool {
  every j in 0..months.size {
    every i in 0..j { months[i].month < months[j].month }
  }
}

proof fn replacements_keep_months(books: Books, replacements: [Replacement]) {
  claim if books.replaced(replacements) is some(after) {
    after.now.open == books.now.open
      and after.now.history == books.now.history
      and after.now.handover == books.now.handover
      and (after == books or after.if_retracted is none)
  }
}

// No two months have the same name, so each correction lands on its own open month.
proof fn only_open_months_change(months: [BilledMonth], standing: Standing, entry: Entry) {
  require in_order(months), ends_with(months, standing.open), standing.allows(entry)

  spec settled = months.size - standing.open.size
  claim months.map(month => amended(month, entry.line))
    == if entry.line.reading is none {
      months
    } else {
      months[..settled] + books.corrected(standing.open, entry.line.corrections)
    }
}

// The months that the meter may still correct are the last of the resident's, as last billed.
proof fn follows_the_months(first: Meter, id: MeterId, steps: [Step]) {
  require is_history(first, id, steps)

  spec months = final_months(steps)
  spec kept = books.of(meter_after(first, steps))
  claim in_order(months) and ends_with(months, kept.now.open)
  claim if kept.if_retracted is some(standing) { ends_with(months, standing.open) }
  claim every month in months {
    month.charge == month.tariff.price(month.usage, month.part())
  }

  claim steps.sum(step => step.entry.line.net_won()) == months.sum(month => month.charge)
  claim steps.sum(step => step.entry.line.net_usage()) == months.sum(month => month.usage)

  last = steps.last() else return
  earlier = all_but_last(steps)
  follows_the_months(first, id, earlier)
  before = books.of(meter_after(first, earlier))
  adjustment = last.round.adjustment(id)
  adjusted = before.adjusted(adjustment) else return
  retracted = before.retracted(adjustment) else return
  replacements_keep_months(retracted, adjustment.replacements)
  was = final_months(earlier)
  prove ends_with(was, adjusted.now.open)
  only_open_months_change(was, adjusted.now, last.entry)
  line = last.entry.line
  if line.reading is not none { corrections_net_out(adjusted.now.open, line.corrections) }
  prove was == was[..was.size - adjusted.now.open.size] + adjusted.now.open
}

proof fn open_months_are_estimates(first: Meter, id: MeterId, steps: [Step]) {
  require is_history(first, id, steps), are_only_estimates(id, steps)

  spec now = books.of(meter_after(first, steps)).now
  claim every i, month in now.open {
    month.usage == month.part().share_of(books.forecast(now.history, id.utility, i))
      and month.charge == month.tariff.price(month.usage, month.part())
  }

  last = steps.last() else return
  if last.entry.line.reading is not none { return }
  earlier = all_but_last(steps)
  open_months_are_estimates(first, id, earlier)
  replacements_keep_months(
    books.of(meter_after(first, earlier)),
    last.round.adjustment(id).replacements,
  )
}

proof fn no_surplus_changes_nothing(estimates: [Int], days: [Int]) {
  claim every i, estimate in estimates {
    books.share(estimates, days, estimates.sum(), i) == estimate
  }
}

proof fn equal_estimates_share_evenly(
  estimates: [Int],
  days: [Int],
  estimate: Int,
  measured: Int,
  month: Int,
) {
  require estimate >= 0, measured >= 0, 0 <= month < estimates.size, days.size == estimates.size
  require every it in estimates { it == estimate }
  require every it in days { it == 30 }

  spec count = estimates.size
  claim books.share(estimates, days, measured, month)
    == measured / count + if month < measured % count { 1 } else { 0 }

  expected = estimates.sum()
  if measured < expected {
    equal_weights_share_evenly(estimates, estimate, measured, month)
  } else {
    equal_weights_share_evenly(days, 30, measured - expected, month)
  }
}

proof fn equal_weights_share_evenly(weights: [Int], weight: Int, units: Int, month: Int) {
  require weight > 0, units >= 0, 0 <= month < weights.size
  require every it in weights { it == weight }

  spec count = weights.size
  claim books.portion(weights, units, month)
    == units / count + if month < units % count { 1 } else { 0 }

  total = weights.sum()
  prove total == count * weight
  prove weights.sum(it => books.in_proportion(it, units, total)) == count * (units / count)
}
