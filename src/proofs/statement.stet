// The two inductions behind statement.stet's claims.
part of statement

// Whether the standing is at this dial, and knows how far the bills are ahead of the dials.
spec fn agrees(standing: Standing, seen: Trail, billed: Int) -> Bool {
  standing.dial == seen.dial
    and standing.open.sum(month => month.usage) - standing.carried == billed - seen.units
}

// The trail counts the same units to a reading as the dial does.
proof fn reading_agrees(seen: Trail, reading: Reading, movement: Movement) {
  claim if seen.dial.units_to(reading, movement) is some(units) {
    seen.read_at(reading, movement)
      == Trail { dial: Dial { ..seen.dial, reading }, units: seen.units + units }
  }
}

proof fn replacements_agree(books: Books, replacements: [Replacement], seen: Trail, billed: Int) {
  require agrees(books.now, seen, billed)

  claim if books.replaced(replacements) is some(after) {
    agrees(after.now, seen.through(replacements), billed)
      and after.now.open == books.now.open
      and (if replacements.is_empty() { after == books } else { after.if_retracted is none })
  }

  if replacements.size > 0 {
    replacements_agree(books, replacements[..replacements.size - 1], seen, billed)
  }
}

// Corrections take back what the open months were billed, and bill them as corrected.
proof fn corrections_net_out(open: [BilledMonth], corrections: [Correction]) {
  require open.size == corrections.size
  require every i, it in corrections { meter.corrects(it, open[i]) }

  claim corrections.sum(it => it.usage - it.billed_usage)
    == corrections.sum(it => it.usage) - open.sum(it => it.usage)
  claim corrections.sum(it => it.charge - it.billed_charge)
    == corrections.sum(it => it.charge) - open.sum(it => it.charge)
  claim books.corrected(open, corrections).sum(it => it.usage) == corrections.sum(it => it.usage)
  claim books.corrected(open, corrections).sum(it => it.charge) == corrections.sum(it => it.charge)

  if open.size > 0 {
    corrections_net_out(open[..open.size - 1], corrections[..open.size - 1])
  }
}

// The meter agrees with the dials, both as it stands and as a retraction would leave it.
proof fn follows_the_dials(first: Meter, id: MeterId, steps: [Step]) {
  require is_history(first, id, steps)

  spec billed = steps.sum(step => step.entry.line.net_usage())
  spec kept = books.of(meter_after(first, steps))
  claim agrees(kept.now, trail(first.dial, id, steps, false), billed)
  claim if kept.if_retracted is some(standing) {
    agrees(standing, trail(first.dial, id, steps, true), billed)
  }

  last = steps.last() else return
  earlier = all_but_last(steps)
  follows_the_dials(first, id, earlier)
  before = books.of(meter_after(first, earlier))
  adjustment = last.round.adjustment(id)
  billed_before = earlier.sum(step => step.entry.line.net_usage())
  prove billed == billed_before + last.entry.line.net_usage()
  adjusted = before.adjusted(adjustment) else return
  if adjustment.retract_last_reading {
    standing = before.if_retracted else return
    replacements_agree(
      Books { now: standing, if_retracted: none },
      adjustment.replacements,
      trail(first.dial, id, earlier, true),
      billed_before,
    )
  } else {
    replacements_agree(
      before,
      adjustment.replacements,
      trail(first.dial, id, earlier, false),
      billed_before,
    )
  }

  line = last.entry.line
  if line.reading is some(reading) {
    corrections_net_out(adjusted.now.open, line.corrections)
    from = trail(first.dial, id, earlier, adjustment.retract_last_reading)
      .through(adjustment.replacements)
    prove agrees(adjusted.now, from, billed_before)
    reading_agrees(from, reading, last.entry.movement)
  }
}

spec fn ends_with(months: [BilledMonth], open: [BilledMonth]) -> Bool {
  open.size <= months.size
    and every i, month in open { month == months[months.size - open.size + i] }
}

spec fn in_order(months: [BilledMonth]) -> Bool {
  every j in 0..months.size {
    every i in 0..j { months[i].month < months[j].month }
  }
}

proof fn replacements_keep_months(books: Books, replacements: [Replacement]) {
  claim if books.replaced(replacements) is some(after) {
    after.now.open == books.now.open and (after == books or after.if_retracted is none)
  }
}

// No two months have the same name, so each correction lands on its own open month.
proof fn only_open_months_change(months: [BilledMonth], standing: Standing, entry: Entry) {
  require in_order(months), ends_with(months, standing.open), standing.allows(entry)

  spec settled = months.size - standing.open.size
  claim months.map(month => amended(month, entry.line))
    == if entry.line.reading is none {
      months
    } else {
      months[..settled] + books.corrected(standing.open, entry.line.corrections)
    }
}

// The months that the meter may still correct are the last of the resident's, as last billed.
proof fn follows_the_months(first: Meter, id: MeterId, steps: [Step]) {
  require is_history(first, id, steps)

  spec months = final_months(steps)
  spec kept = books.of(meter_after(first, steps))
  claim in_order(months) and ends_with(months, kept.now.open)
  claim if kept.if_retracted is some(standing) { ends_with(months, standing.open) }
  claim every month in months { month.charge == month.tariff.price(month.usage) }
  claim steps.sum(step => step.entry.line.net_won()) == months.sum(month => month.charge)
  claim steps.sum(step => step.entry.line.net_usage()) == months.sum(month => month.usage)

  last = steps.last() else return
  earlier = all_but_last(steps)
  follows_the_months(first, id, earlier)
  before = books.of(meter_after(first, earlier))
  adjustment = last.round.adjustment(id)
  adjusted = before.adjusted(adjustment) else return
  replacements_keep_months(before, adjustment.replacements)
  if before.if_retracted is some(standing) {
    replacements_keep_months(Books { now: standing, if_retracted: none }, adjustment.replacements)
  }

  was = final_months(earlier)
  prove ends_with(was, adjusted.now.open)
  only_open_months_change(was, adjusted.now, last.entry)
  line = last.entry.line
  if line.reading is not none { corrections_net_out(adjusted.now.open, line.corrections) }
  prove was == was[..was.size - adjusted.now.open.size] + adjusted.now.open
}
