// One apartment's account for water or for heating. All billed usage comes from this module.
import time { Date, YearMonth }
import server/store
import ./bill { Correction, Line }
import ./books { Books, Entry }
import ./catch_up
import ./dial { Dial, Movement, Reading }
import ./month_part { Part }
import ./outlook
import ./rates { Tariff, Usage, Won }
import ./tower { Utility }

pub type History = List<Usage> where 1 <= it.size <= 12, "must have 1 to 12 months"

// A month that a later reading may correct. It keeps its tariff, since the rates may have changed
// by then.
pub data BilledMonth {
  month: YearMonth,
  tariff: Tariff,
  usage: Usage,
  charge: Won,
  split: Part? = none,  // A whole month is none, which is smaller to save than `:whole`.
}

pub fn BilledMonth.part(self) -> Part { @split else :whole }

// A move whose month isn't in the history yet, and the leaver's usage in that month. The rest of it
// is the first month that the next real reading covers.
pub data Handover { date: Date, usage: Usage }

// A real reading, and how the dial got there.
pub data Observation { reading: Reading, movement: Movement = :forward }

// The last reading of a meter that was taken out, and the dial of the one that was put in.
pub data Replacement { removed: Observation, installed: Dial }

// What retracting the last real reading goes back to. It's how the account would stand if that
// reading's months had only been estimated, at what they were billed.
pub data RestorePoint {
  dial: Dial,
  history: History,
  estimated: List<BilledMonth>,
  carried: Usage,
  replaced_dial: Dial? = none,
  handover: Handover? = none,
}

pub type Meter {
  pub readonly dial: Dial,  // as it was last really read, or installed
  pub readonly history: History,  // whole months' usage up to the last real reading, oldest first
  pub readonly estimated: List<BilledMonth> = [],  // the months since that reading
  pub readonly carried: Usage = 0,  // what replaced meters have measured since that reading
  pub readonly replaced_dial: Dial? = none,  // the dial at that reading, if it's been taken out
  pub readonly handover: Handover? = none,  // none unless that was a closing reading
  pub readonly restore_point: RestorePoint? = none,  // none if that reading can't be retracted
}

pub Meter is store.Row { restore_point as "unread" }

pub fn Meter.new(dial: Dial, take history: History) -> Meter {
  claim result.is_unbilled()

  Meter { dial, history }
}

pub spec fn Meter.is_unbilled(self) -> Bool { @is_settled() and @handover is none }

// Whether nothing so far is left to bill, or can be corrected or retracted.
pub spec fn Meter.is_settled(self) -> Bool {
  @estimated.is_empty() and @carried == 0 and @replaced_dial is none and @restore_point is none
}

// The part of the present month that the next monthly bill is for.
pub fn Meter.part_to_bill(self) -> Part {
  claim result == books.of(self).now.part_to_bill()

  if @handover is some(moved) and @estimated.is_empty() { :newcomer(moved.date) } else { :whole }
}

// Bills a month that has no reading.
pub fn Meter.bill_estimate(edit self, month: YearMonth, tariff: Tariff, usage: Usage) -> Line {
  spec own_part = books.of(old self).now.part_to_bill()
  claim result.usage == usage
  claim result.reading is none
    and books.of(old self)
      .lead_to(Entry { month, part: own_part, tariff, line: result }, books.of(self))

  part = @part_to_bill()
  charge = tariff.charge(usage, part)
  @estimated.push(BilledMonth { month, tariff, usage, charge, split: part.unless_whole() })
  Line { reading: none, usage, charge }
}

// Returns the usage since the last real reading, or none if the dial can't have moved that way.
pub fn Meter.measured(self, seen: Observation) -> Usage? {
  @carried + try @dial.units_to(seen.reading, seen.movement)
}

// Changes the meter, and keeps what the old one measured for the next real reading. Returns false
// if the old dial can't have reached its last reading in that way.
pub fn Meter.replace(edit self, replacement: Replacement) -> Bool {
  claim match books.of(old self).replaced([replacement]) {
    some(after) => result and books.of(self) == after
    none => not result and self == old self
  }

  @carried = @measured(replacement.removed) else return false
  if @replaced_dial is none { @replaced_dial = @dial }
  @dial = replacement.installed
  @restore_point = none
  true
}

// Bills a month that has a real reading, and corrects the estimates since the last one.
pub fn Meter.bill_reading(
  edit self,
  utility: Utility,
  month: YearMonth,
  tariff: Tariff,
  seen: Observation,
) -> Line {
  require @measured(seen) is not none

  spec before = books.of(old self)
  spec own_part = before.now.part_to_bill()
  spec entry = Entry { month, part: own_part, tariff, line: result, movement: seen.movement }
  claim result.reading == seen.reading and before.now.is_spread(utility, own_part, result)
  claim before.lead_to(entry, books.of(self))

  part = @part_to_bill()
  line = @line_for(utility, part, tariff, seen)
  own = BilledMonth {
    month,
    tariff,
    usage: line.usage,
    charge: line.charge,
    split: part.unless_whole(),
  }

  @keep_restore_point(line.corrections, own)
  @move_on(seen.reading, @real_months(line), handover: none)
  line
}

// Bills the leaver's part of the month up to `date`, corrects their estimates and hands the meter
// to the newcomer. The reading can't be retracted.
pub fn Meter.bill_closing(
  edit self,
  utility: Utility,
  date: Date,
  tariff: Tariff,
  seen: Observation,
) -> Line {
  require @measured(seen) is not none

  spec before = books.of(old self)
  spec entry = Entry {
    month: date.year_month(),
    part: :leaver(date),
    tariff,
    line: result,
    movement: seen.movement,
  }

  claim result.reading == seen.reading and before.now.is_spread(utility, :leaver(date), result)
  claim before.lead_to(entry, books.of(self))

  line = @line_for(utility, :leaver(date), tariff, seen)
  var months = @real_months(line)
  handover = Handover { date, usage: months.pop() else never }
  @restore_point = none
  @move_on(seen.reading, months, handover)
  line
}

// Splits what was measured over the estimated months and this part of the present one, and prices
// each by its own tariff.
fn Meter.line_for(self, utility: Utility, part: Part, tariff: Tariff, seen: Observation) -> Line {
  require @measured(seen) is not none
  proved require part is :leaver(_) or part == @part_to_bill()

  claim result.reading == seen.reading and books.of(self).now.is_spread(utility, part, result)
  claim result.usage + result.corrections.sum(correction => correction.usage) == @measured(seen)
  claim result.charge == tariff.price(result.usage, part)
  claim result.corrections.size == @estimated.size
  claim every i, correction in result.corrections { corrects(correction, @estimated[i]) }

  measured = @measured(seen) else panic("the caller has checked the reading")

  // The present part can have no days only if it's the only month, and then it takes everything.
  days = @estimated.map(billed => billed.part().days()) + [max(part.days(), 1)]
  prove days == books.of(self).now.days(part)
  usages = catch_up.shares(measured, outlook.estimates(self, utility, part), days)
  usage = usages[@estimated.size]
  corrections = reprice(@estimated, usages[..@estimated.size])
  Line { reading: seen.reading, usage, charge: tariff.charge(usage, part), corrections }
}

// Retracting a reading reopens the months that it corrected, and its `own`, as it billed them. This
// takes the estimated months out of the meter, so as not to copy each one's tariff.
fn Meter.keep_restore_point(edit self, corrections: [Correction], take own: BilledMonth) {
  require corrections.size == @estimated.size

  var months = rebilled(replace(edit @estimated, []), corrections)
  months.push(own)
  @restore_point = RestorePoint {
    dial: @dial,
    history: @history,
    estimated: months,
    carried: @carried,
    replaced_dial: @replaced_dial,
    handover: @handover,
  }
}

// The usage of each month that the line covers. A move's month has both households'.
fn Meter.real_months(self, line: Line) -> List<Usage> {
  var months = line.corrections.map(correction => correction.usage) + [line.usage]
  if @handover is some(moved) { months[0] += moved.usage }
  months
}

// Starts afresh from a real reading, and adds the whole months up to it to the history.
fn Meter.move_on(edit self, reading: Reading, months: [Usage], handover: Handover?) {
  history = @history + months
  @history = copy history.last_items(12)
  @dial = Dial { digits: @dial.digits, reading }
  @estimated = []
  @carried = 0
  @replaced_dial = none
  @handover = handover
}

// Takes back the last real reading, which was wrong, so that the next one corrects its months like
// any other estimates. Returns false if there's none, or the meter has been replaced since.
pub fn Meter.retract_reading(edit self) -> Bool {
  claim match books.of(old self).if_retracted {
    some(standing) => result and books.of(self) == Books { now: standing, if_retracted: none }
    none => not result and self == old self
  }

  RestorePoint { dial, history, estimated, carried, replaced_dial, handover } =
    @restore_point.take() else return false
  self = Meter {
    dial,
    history,
    estimated: estimated + @estimated,
    carried,
    replaced_dial,
    handover,
  }

  true
}

// Goes back to the last real reading before the latest replacement, so that the next one corrects
// the months since like any other estimates. Returns false if there's no replacement, or it's
// behind a reading that can't be retracted.
pub fn Meter.retract_replacements(edit self) -> Bool {
  claim match books.of(old self).without_replacements() {
    some(standing) => result and books.of(self) == Books { now: standing, if_retracted: none }
    none => not result and self == old self
  }

  if @replaced_dial is none and @restore_point?.replaced_dial is not none { _ = @retract_reading() }
  @dial = @replaced_dial else return false
  @carried = 0
  @replaced_dial = none
  @restore_point = none
  true
}

pub spec fn corrects(correction: Correction, billed: BilledMonth) -> Bool {
  correction.month == billed.month
    and correction.billed_usage == billed.usage
    and correction.billed_charge == billed.charge
    and correction.charge == billed.tariff.price(correction.usage, billed.part())
}

// Prices each of the `earlier` months again, for its usage in `usages`.
fn reprice(earlier: [BilledMonth], usages: [Usage]) -> List<Correction> {
  require usages.size == earlier.size

  claim result.size == earlier.size and result.sum(correction => correction.usage) == usages.sum()
  claim every i, correction in result {
    corrects(correction, earlier[i]) and correction.usage == usages[i]
  }

  var corrections = List<Correction>()
  for i, billed in earlier {
    corrections.push(Correction {
      month: billed.month,
      billed_usage: billed.usage,
      billed_charge: billed.charge,
      usage: usages[i],
      charge: billed.tariff.charge(usages[i], billed.part()),
    })
  }

  corrections
}

// The months as those corrections leave them.
fn rebilled(take months: List<BilledMonth>, corrections: [Correction]) -> List<BilledMonth> {
  require corrections.size == months.size

  claim result == books.corrected(old months, corrections)

  for i, edit billed in months {
    billed.usage = corrections[i].usage
    billed.charge = corrections[i].charge
  }

  months
}
