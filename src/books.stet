// What it means to bill a meter's month rightly, in terms that only proofs use. `State.rules` holds
// every new bill to this, and statement.stet shows what follows from that over any run of months.
import time { Date, YearMonth }
import server/private_rows { Private }
import ./bill { Bill, Correction, Line }
import ./dial { Dial, Movement }
import ./meter { BilledMonth, Handover, Meter, Observation, Replacement, RestorePoint }
import ./month_part { Part }
import ./move { ClosingBill, ClosingReading, Move }
import ./rates { Rates, Tariff }
import ./round { Adjustment, Round }
import ./tower { Apartment, MeterId, Number, Utility }

// What the next real reading is measured from, and the `open` months that it will correct.
// `carried` is what replaced meters have measured in those months, and `history` is the usage of
// the months before them. `replaced_dial` is the dial at the last real reading, if it's been taken
// out, and there's a `handover` if that was a closing reading.
pub spec data Standing {
  dial: Dial,
  open: List<BilledMonth>,
  carried: Int,
  history: List<Int>,
  replaced_dial: Dial?,
  handover: Handover?,
}

// `if_retracted` is how things would stand without the last real reading, if it can be retracted.
pub spec data Books { now: Standing, if_retracted: Standing? }

pub spec fn of(meter: Meter) -> Books {
  now = Standing {
    dial: meter.dial,
    open: meter.estimated,
    carried: meter.carried,
    history: meter.history,
    replaced_dial: meter.replaced_dial,
    handover: meter.handover,
  }

  point = meter.restore_point else return Books { now, if_retracted: none }
  RestorePoint { dial, history, estimated, carried, replaced_dial, handover } = point
  open = estimated + meter.estimated
  Books { now, if_retracted: Standing { dial, open, carried, history, replaced_dial, handover } }
}

// Returns none if a removed meter's dial can't have moved that way.
pub spec fn Books.replaced(self, replacements: [Replacement]) -> Books? {
  Replacement { removed, installed } = replacements.last() else return self
  before = (try @replaced(replacements[..replacements.size - 1])).now
  carried = before.carried + try before.dial.units_to(removed.reading, removed.movement)
  replaced_dial = before.replaced_dial else before.dial
  Books { now: Standing { ..before, dial: installed, carried, replaced_dial }, if_retracted: none }
}

// How things would stand at the last real reading before the latest replacement, if they can be
// taken back that far.
pub spec fn Books.without_replacements(self) -> Standing? {
  replaced = if @now.replaced_dial is none { try @if_retracted } else { @now }
  Standing { ..replaced, dial: try replaced.replaced_dial, carried: 0, replaced_dial: none }
}

// The books after the adjustment's retraction, or none if there's nothing for it to take back.
pub spec fn Books.retracted(self, adjustment: Adjustment) -> Books? {
  if adjustment.retract_replacements {
    Books { now: try @without_replacements(), if_retracted: none }
  } else if adjustment.retract_last_reading {
    Books { now: try @if_retracted, if_retracted: none }
  } else {
    self
  }
}

// Returns none if the adjustment doesn't fit.
pub spec fn Books.adjusted(self, adjustment: Adjustment) -> Books? {
  (try @retracted(adjustment)).replaced(adjustment.replacements)
}

spec fn last_months(usages: [Int], count: Int) -> [Int] {
  usages[max(usages.size - max(count, 0), 0)..]
}

// The likely usage of the month that follows `between` open ones. Heating goes by the same month of
// the year where the history has it. Anything else is the mean of the last three real months,
// rounded.
pub spec fn forecast(history: [Int], utility: Utility, between: Int) -> Int {
  if utility is :heating and history.get((history.size + between) % 12) is some(usage) {
    return usage
  }

  recent = last_months(history, 3)
  if recent.is_empty() { 0 } else { (2 * recent.sum() + recent.size) / (2 * recent.size) }
}

// The monthly bill after a closing one is for the rest of that month.
pub spec fn Standing.part_to_bill(self) -> Part {
  match @handover {
    some(moved) if @open.is_empty() => :newcomer(moved.date)
    else => :whole
  }
}

// Here and below, `own` is the part of the present month that's being billed.
pub spec fn Standing.estimate(self, utility: Utility, own: Part) -> Int {
  own.share_of(forecast(@history, utility, @open.size))
}

// The estimate of each open month, and then of the present one.
pub spec fn Standing.estimates(self, utility: Utility, own: Part) -> [Int] {
  range_list(0, @open.size + 1).map(between => {
    (@open.get(between)?.part() else own).share_of(forecast(@history, utility, between))
  })
}

// The days that each of those months counts as. A part that has none counts only if it's alone.
pub spec fn Standing.days(self, own: Part) -> [Int] {
  if @open.is_empty() and days_of(own) == 0 { return [1] }
  @open.map(month => days_of(month.part())) + [days_of(own)]
}

pub spec fn days_of(part: Part) -> Int {
  match part {
    :whole => 30
    :leaver(date) => date.day
    :newcomer(date) => time.days_in_month(date.year, date.month) - date.day
  }
}

// One month's share of what was measured over months with these estimates and days. If that's at
// least the estimates' sum, it's the month's estimate and its days' portion of the rest. Otherwise
// it's in proportion to the estimate.
pub spec fn share(estimates: [Int], days: [Int], measured: Int, month: Int) -> Int {
  estimate = estimates.get(month) else return 0
  surplus = measured - estimates.sum()
  if surplus >= 0 {
    estimate + portion(days, surplus, month)
  } else {
    portion(estimates, measured, month)
  }
}

// One month's units, in proportion to its weight and rounded down. Units that are left go to the
// earliest months, but to none whose weight is 0.
pub spec fn portion(weights: [Int], units: Int, month: Int) -> Int {
  weight = weights.get(month) else return 0
  total = weights.sum()
  left = units - weights.sum(it => in_proportion(it, units, total))
  gets_one = weight != 0 and weights[..month].count(it => it != 0) < left
  in_proportion(weight, units, total) + if gets_one { 1 } else { 0 }
}

pub spec fn in_proportion(weight: Int, units: Int, total: Int) -> Int {
  if total > 0 { weight * units / total } else { 0 }
}

// Whether the line gives each open month, and its own, that month's share of what was measured.
pub spec fn Standing.is_spread(self, utility: Utility, own: Part, line: Line) -> Bool {
  estimates = @estimates(utility, own)
  days = @days(own)
  measured = line.usage + line.corrections.sum(correction => correction.usage)
  line.usage == share(estimates, days, measured, @open.size)
    and every i, correction in line.corrections {
      correction.usage == share(estimates, days, measured, i)
    }
}

spec fn slack(utility: Utility) -> Int {
  if utility is :water { 5 } else { 300 }
}

pub spec fn Standing.usual_high(self, utility: Utility, own: Part) -> Int {
  2 * @estimates(utility, own).sum() + slack(utility)
}

// Whether this much usage since the last real reading is in the usual range. A water meter that
// has stopped isn't, unless next to nothing was expected.
pub spec fn Standing.is_usual(self, utility: Utility, own: Part, usage: Int) -> Bool {
  expected = @estimates(utility, own).sum()
  if utility is :water and usage == 0 and expected >= 3 { return false }
  expected / 2 - slack(utility) <= usage <= @usual_high(utility, own)
}

// One meter's line of a bill, with the month and the part of it that it's for, that month's tariff,
// and how the dial got to the line's reading.
pub spec data Entry {
  month: YearMonth,
  part: Part,
  tariff: Tariff,
  line: Line,
  movement: Movement = :forward,
  is_confirmed: Bool = false,  // whether the manager vouched for a closing reading
}

pub spec fn Entry.observation(self) -> Observation? {
  Observation { reading: try @line.reading, movement: @movement }
}

pub spec fn Entry.own_month(self) -> BilledMonth {
  BilledMonth {
    month: @month,
    tariff: @tariff,
    usage: @line.usage,
    charge: @line.charge,
    split: @part.unless_whole(),
  }
}

// An estimate corrects nothing. A real reading spreads exactly what was measured over its own month
// and the open ones, and each is priced by its own tariff and part.
pub spec fn Standing.allows(self, entry: Entry) -> Bool {
  line = entry.line
  if entry.part is not :leaver(_) and entry.part != @part_to_bill() { return false }
  if line.charge != entry.tariff.price(line.usage, entry.part) { return false }
  seen = entry.observation() else return line.corrections.is_empty()

  @dial.units_to(seen.reading, seen.movement) is some(units)
    and line.usage + line.corrections.sum(correction => correction.usage) == @carried + units
    and line.corrections.size == @open.size
    and every i, correction in line.corrections { meter.corrects(correction, @open[i]) }
}

pub spec fn corrected(open: [BilledMonth], corrections: [Correction]) -> [BilledMonth] {
  range_list(0, min(open.size, corrections.size)).map(i => {
    BilledMonth { ..open[i], usage: corrections[i].usage, charge: corrections[i].charge }
  })
}

spec fn Standing.plus(self, entry: Entry) -> Standing {
  Standing { ..self, open: @open + [entry.own_month()] }
}

// The usage of each month that a real reading covers. A move's month has both households'.
spec fn Standing.real_months(self, line: Line) -> [Int] {
  claim result.size == line.corrections.size + 1

  usages = line.corrections.map(correction => correction.usage) + [line.usage]
  moved = @handover else return usages
  [usages[0] + moved.usage] + usages[1..]
}

// Whether the entry is right for these books, and `after` is what it leaves. A closing reading
// can't be retracted, and its own month stays out of the history until the next real reading.
pub spec fn Books.lead_to(self, entry: Entry, after: Books) -> Bool {
  if not @now.allows(entry) { return false }
  reading = entry.line.reading
    else return after.now == @now.plus(entry)
      and after.if_retracted == @if_retracted.map(standing => standing.plus(entry))

  rebilled = Standing { ..@now, open: corrected(@now.open, entry.line.corrections) }
  usages = @now.real_months(entry.line)
  after.now.dial.digits == @now.dial.digits
    and after.now.dial.reading == reading
    and after.now.open.is_empty()
    and after.now.carried == 0
    and after.now.replaced_dial is none
    and if entry.part is :leaver(date) {
      after.now.history == last_months(@now.history + usages[..usages.size - 1], 12)
        and after.now.handover is some(moved)
        and moved.date == date
        and moved.usage == usages[usages.size - 1]
        and after.if_retracted is none
    } else {
      after.now.history == last_months(@now.history + usages, 12)
        and after.now.handover is none
        and after.if_retracted == rebilled.plus(entry)
    }
}

// Whether the line has the reading that the round calls for, rightly spread, or else the right
// estimate. A reading that looks wrong needs a decision, and so does one that would look right with
// another full turn of the dial. A closing reading isn't the round's, and is confirmed instead.
pub spec fn Standing.goes_by(self, round: Round, id: MeterId, entry: Entry) -> Bool {
  line = entry.line
  if entry.part is :leaver(_) {
    return line.reading is not none
      and @is_spread(id.utility, entry.part, line)
      and (entry.is_confirmed or @looks_right(id.utility, entry))
  }

  if not round.calls_for(id, entry.observation()) { return false }
  if line.reading is none { return line.usage == @estimate(id.utility, entry.part) }
  @is_spread(id.utility, entry.part, line)
    and (round.decisions.has(id) or @looks_right(id.utility, entry))
}

spec fn Standing.looks_right(self, utility: Utility, entry: Entry) -> Bool {
  usage = entry.line.usage + entry.line.corrections.sum(correction => correction.usage)
  @is_usual(utility, entry.part, usage) and not @is_usual(utility, entry.part, usage + @dial.turn())
}

// The part of its month that a round bills this meter for.
pub spec fn part_in(round: Round, id: MeterId, before: Meter) -> Part {
  adjusted = of(before).adjusted(round.adjustment(id)) else of(before)
  adjusted.now.part_to_bill()
}

// The entry for a line, with the movement that the round has for its meter.
pub spec fn entry_in(
  round: Round,
  id: MeterId,
  month: YearMonth,
  part: Part,
  tariff: Tariff,
  line: Line,
) -> Entry {
  Entry { month, part, tariff, line, movement: round.movement(id) }
}

// Whether this is the entry that the round calls for, and the meter has moved on with it.
pub spec fn is_billed(
  before: Meter,
  id: MeterId,
  round: Round,
  entry: Entry,
  after: Meter,
) -> Bool {
  opaque
  of(before).adjusted(round.adjustment(id)) is some(books)
    and books.now.goes_by(round, id, entry)
    and books.lead_to(entry, of(after))
}

// Whether this is the apartment's own bill, with the right line for each of its meters.
pub spec fn is_issued(
  stored: Private<Bill>,
  number: Number,
  month: YearMonth,
  round: Round,
  rates: Rates,
  before: Apartment,
  after: Apartment,
) -> Bool {
  opaque
  issued = stored.read(private_rows.read_as("{number}")) else return false
  water_id = MeterId { apartment: number, utility: :water }
  heating_id = MeterId { apartment: number, utility: :heating }
  water_part = part_in(round, water_id, before.water)
  heating_part = part_in(round, heating_id, before.heating)
  water = entry_in(round, water_id, month, water_part, rates.water, issued.water)
  heating = entry_in(round, heating_id, month, heating_part, rates.heating, issued.heating)
  is_billed(before.water, water_id, round, water, after.water)
    and is_billed(before.heating, heating_id, round, heating, after.heating)
}

// Whether the line bills the leaver up to the reading that was sent, after the round's adjustments.
pub spec fn is_closed(
  before: Meter,
  id: MeterId,
  round: Round,
  date: Date,
  tariff: Tariff,
  sent: ClosingReading,
  line: Line,
  after: Meter,
) -> Bool {
  entry = Entry {
    month: date.year_month(),
    part: :leaver(date),
    tariff,
    line,
    movement: sent.movement,
    is_confirmed: sent.confirm,
  }

  line.reading == sent.reading and is_billed(before, id, round, entry, after)
}

// Whether the closing bill has the right line for each of the apartment's meters.
pub spec fn settles(
  closing: ClosingBill,
  number: Number,
  round: Round,
  rates: Rates,
  before: Apartment,
  after: Apartment,
) -> Bool {
  opaque
  Move { date, water, heating } = closing.move
  water_id = MeterId { apartment: number, utility: :water }
  heating_id = MeterId { apartment: number, utility: :heating }
  lines = closing.bill
  is_closed(before.water, water_id, round, date, rates.water, water, lines.water, after.water)
    and is_closed(
      before.heating, heating_id, round, date, rates.heating, heating, lines.heating, after.heating,
    )
}
