// A plain model of two neighbors' real meters, written from SPEC.md. It talks to the server as the
// office would, and calls none of the server's code.
import json
import server/scenarios { Reply }
import ./helpers/bodies { Apartment, Meter, Rates, tariff }
import ./helpers/office { Office, add_resident, open_office, with_server }

type Used = Int where 0 <= it <= 60
type Start = Int where 0 <= it <= 999

// `garbled` is corrected before it's billed. `misread` is billed, and retracted in the next month
// that isn't `overlooked`. That's like `missed`, but nobody looks at the last reading either,
// unless the meter is replaced.
type Visit = missed | right | garbled | misread | overlooked

// If there's a new meter, the old one's last reading is first typed too high by `slip`. That's put
// right at once, unless `keeps_slip` has it billed, and then retracted when a misreading would be.
data HomeMonth {
  used: Used,
  visit: Visit,
  new_meter: Start?,
  slip: Used = 0,
  keeps_slip: Bool = false,
}

data Month { homes: [HomeMonth; 2], is_swapped: Bool, upper_price: Used }
type Months = List<Month> where it.size <= 14

type MonthIndex = Int where 1 <= it <= 13  // A move needs an earlier bill.
type Day = Int where 1 <= it <= 31

// The first home changes hands, after that month's usage and any replacement. The newcomer then
// uses `used` more.
data Move { month: MonthIndex, day: Day, used: Used }

// The days of a month that one bill is for, which are those after `after`, up to `last`.
data Span { month: Int, after: Int = 0, last: Int, is_part: Bool = false }

fn month_length(index: Int) -> Int { [31, 30, 31, 31, 28, 31, 30, 31, 30, 31, 31, 30][index % 12] }

fn Span.share(self, figure: Int) -> Int {
  figure * @last / month_length(@month) - figure * @after / month_length(@month)
}

fn Span.days(self) -> Int {
  if @is_part { @last - @after } else { 30 }
}

data Home {
  number: Int,
  history: List<Int>,  // as it was registered
  month: Int = 0,      // the one that's being played, from 0
  dial: Int,
  known: Int,                     // the dial at its last real reading, or as it was installed
  turned: Int = 0,                // the units that have passed through it since then
  unread: List<Int> = [],         // what was really used in each span since that reading
  replacements: List<Text> = [],  // those since that reading, as they really were
  removed: Int = 0,               // what their meters measured
  was_misread: Bool = false,
  was_mistyped: Bool = false,
  spans: List<Span> = [],
  moved_in: Int = 0,      // the present household's first span
  usage: List<Int> = [],  // each span's usage, as the bills so far have it
  paid: Int = 0,
  issued: List<Text> = [],  // each monthly bill, as it was first fetched
}

fn month_name(index: Int) -> Text {
  "{2025 + (index + 9) / 12}-{((index + 9) % 12 + 1).zero_pad(2)}"
}

fn charge(usage: Int, span: Span, month: Month) -> Int {
  var won = span.share(500)
  for unit in 1..=usage {
    won += if unit <= span.share(20) { 7 } else { month.upper_price }
  }

  won
}

fn slack(utility: Str) -> Int {
  if utility == "water" { 5 } else { 300 }
}

// What each month comes to once a reading has measured this much, dealt out a unit at a time.
fn catch_up(estimates: [Int], days: [Int], measured: Int) -> List<Int> {
  if estimates.size == 1 { return [measured] }

  expected = estimates.sum()
  is_short = measured < expected
  var months = List.filled_by(estimates.size, i => {
    if is_short { return estimates[i] * measured / expected }
    estimates[i] + (measured - expected) * days[i] / days.sum()
  })

  takers = List
    .filled_by(months.size, i => i)
    .filter(i => days[i] != 0 and (not is_short or estimates[i] != 0))
  for unit in 0..measured - months.sum() { months[takers[unit % takers.size]] += 1 }

  months
}

// How the dial moved, in JSON, if this many units have passed since it was last known.
fn Home.movement(self, units: Int) -> Text {
  if units >= 1_000 {
    return json.object().put("full_turns", units / 1_000).finish()
  }

  json.quote(if @known + units >= 1_000 { "rollover" } else { "forward" })
}

fn Home.use_up(edit self, units: Int) {
  @dial = (@dial + units) % 1_000
  @turned += units
}

fn Home.row(self, utility: Str, name: Str, value: Str) -> Text {
  "\{\"apartment\":{@number},\"utility\":\"{utility}\",\"{name}\":{value}}"
}

// The estimate for each span since the last real reading.
fn Home.estimates(self, utility: Str) -> List<Int> {
  open = @spans.last_items(@unread.size)
  var real = List.filled(open[0].month, 0)
  for i, span in @spans {
    if span.month < real.size { real[span.month] += @usage[i] }
  }

  var months = @history + real
  recent = months.last_items(3)
  mean = (2 * recent.sum() + recent.size) / (2 * recent.size)
  for _ in @unread {
    months.push(
      if utility == "heating" and months.size >= 12 { months[months.size - 12] } else { mean }
    )
  }

  List.filled_by(open.size, i => open[i].share(months.last_items(open.size)[i]))
}

// The meter's replacement in JSON, with its last reading too high by `slip`.
fn Home.replacement(self, start: Start, slip: Int) -> Text {
  removed = "\"old_reading\":{(@dial + slip) % 1_000},\"old_movement\":{@movement(@turned + slip)}"
  "\{{removed},\"new_digits\":3,\"new_reading\":{start}}"
}

// Records an adjustment, by which removed meters have measured this much since the last real
// reading. It has to be refused until it's confirmed, if and only if that's above the usual range.
fn Home.adjust(
  self,
  tower: Office,
  utility: Str,
  retractions: Str,
  replacements: [Text],
  removed: Int,
) {
  path = "/rounds/{month_name(@month)}/adjustments"
  fields = "{retractions},\"replacements\":[{replacements.join(",")}]"
  body = "\{\"apartment\":{@number},\"utility\":\"{utility}\",{fields}"
  reply = tower.manager.post(path, body + "}")
  high = 2 * @estimates(utility).sum() + slack(utility)
  if not replacements.is_empty() and removed > high {
    expect reply.status() == 409 and reply.text_at("error") == "odd_replacement"
    expect tower.manager.post(path, body + `,"confirm":true}`).status() == 200
  } else {
    expect reply.status() == 200
  }
}

// Runs the month's usage through the meter, and has the manager record what happened to it. A
// replacement comes halfway.
fn Home.live(
  edit self,
  tower: Office,
  month: HomeMonth,
  scale: Int,
  utility: Str,
  is_moving: Bool,
) {
  used = month.used * scale
  @use_up(used / 2)
  measured = @unread.sum() + used / 2
  @unread.push(used)
  @spans.push(Span { month: @month, last: month_length(@month) })
  is_looked_at = is_moving or month.visit is not :overlooked or month.new_meter is not none
  mends = is_looked_at and @was_mistyped
  retractions =
    "\"retract_last_reading\":{is_looked_at and @was_misread},\"retract_replacements\":{mends}"
  if is_looked_at {
    @was_misread = false
    @was_mistyped = false
  }

  restated: List<Text> = if mends { @replacements } else { [] }
  if month.new_meter is some(start) {
    // One adjustment has room to restate ten replacements, and a closing bill is final.
    @was_mistyped = month.keeps_slip and @replacements.size < 9 and not is_moving
    slip = month.slip * scale
    @adjust(tower, utility, retractions, restated + [@replacement(start, slip)], measured + slip)
    if not @was_mistyped {
      @adjust(tower, utility, retractions, restated + [@replacement(start, 0)], measured)
    }

    @replacements.push(@replacement(start, 0))
    @removed = measured
    @dial = start
    @known = start
    @turned = 0
  } else {
    @adjust(tower, utility, retractions, restated, @removed)
  }

  @use_up(used - used / 2)
}

// The reading that the manager takes to be this meter's.
fn Home.believed(self, visit: Visit) -> Int {
  if visit is :misread { (@dial + 7) % 1_000 } else { @dial }
}

fn Home.written(self, visit: Visit) -> Int {
  if visit is :garbled { @dial * 10 + 1 } else { @believed(visit) }
}

// Returns the decision that puts the upload right, where it needs one.
fn Home.decision(self, visit: Visit, uploaded: Int, is_reported: Bool) -> Text? {
  reading = @believed(visit)
  units = @turned + if visit is :misread { 7 } else { 0 }
  if uploaded != reading or units >= 1_000 {
    return "\{\"type\":\"correct\",\"reading\":{reading},\"movement\":{@movement(units)}}"
  }

  if not is_reported { return none }
  if reading < @known { `{"type":"rollover"}` } else { `{"type":"confirm"}` }
}

fn Home.check_bill(edit self, bill: Reply, utility: Str, visit: Visit, months: [Month]) {
  @usage.push(bill.int_at("{utility}.usage"))
  @paid += bill.int_at("total")
  for i in 0..bill.int_at("{utility}.corrections.size") {
    name = bill.text_at("{utility}.corrections.{i}.month")
    own = @spans[@moved_in..].map(span => month_name(span.month))
    index = @moved_in + (own.find(name) else panic("this household was billed for that month"))
    expect bill.int_at("{utility}.corrections.{i}.billed_usage") == @usage[index]
    @usage[index] = bill.int_at("{utility}.corrections.{i}.usage")
  }

  // All that has been paid is what each month costs, at its own rates.
  expect @paid
    == List.filled_by(@usage.size, i => charge(@usage[i], @spans[i], months[@spans[i].month])).sum()

  // Until a slip is retracted, the server's estimates go by it.
  if visit is :missed | :overlooked and not @was_misread and not @was_mistyped {
    expect @usage.last() == @estimates(utility).last()
  }

  if visit is :misread { @was_misread = true }
  if visit is :right | :garbled and not @was_mistyped {
    billed = @usage.last_items(@unread.size)
    expect billed.sum() == @unread.sum()
    spans = @spans.last_items(@unread.size)
    expect billed == catch_up(@estimates(utility), spans.map(span => span.days()), @unread.sum())
    if utility == "water" and not spans.any(span => span.is_part) {
      expect billed.all(one => billed.all(other => one - other <= 1))
    }

    @unread = []
    @replacements = []
    @removed = 0
    @known = @dial
    @turned = 0
  }
}

// Last year's figure is that month's usage as the bills so far have it, and after a move it's the
// newcomer's part. The household gets it only if it was billed for that itself.
fn Home.check_last_year(self, tower: Office, bill: Reply, utility: Str) {
  field = "{utility}.last_year"
  index = @spans.find_last_where(span => span.month == @month - 12) else {
    expect bill.json_at(field) == "null"
    return
  }

  expect bill.int_at(field) == @usage[index]
  since = month_name(@spans[@moved_in].month)
  resident = add_resident(tower.manager, "r{@number}-{@month}", @number, since)
  expect resident.get("/apartments/{@number}/bills/{month_name(@month)}").json_at(field)
    == if index >= @moved_in { "{@usage[index]}" } else { "null" }
}

// Settles with the leaver. The reading has to be refused until it's confirmed, if and only if it's
// unusual or ambiguous. `other` is the field for the other utility.
fn Home.hand_over(edit self, tower: Office, utility: Str, other: Str, day: Int, months: [Month]) {
  @spans[@spans.size - 1] = Span { month: @month, last: day, is_part: true }
  path = "/apartments/{@number}/moves"
  reading = "\"reading\":{@dial},\"movement\":{@movement(@turned)}"
  body = "\{\"date\":\"{month_name(@month)}-{day.zero_pad(2)}\",{other},\"{utility}\":\{{reading}"
  var reply = tower.manager.post(path, body + "}}")
  (expected, measured) = (@estimates(utility).sum(), @unread.sum())
  high = 2 * expected + slack(utility)
  has_stopped = utility == "water" and measured == 0 and expected >= 3
  if has_stopped
      or measured < expected / 2 - slack(utility)
      or measured > high
      or measured + 1_000 <= high {
    expect reply.status() == 409 and reply.text_at("error") == "odd_reading"
    reply = tower.manager.post(path, body + `,"confirm":true}}`)
  }

  expect reply.status() == 201
  @check_bill(reply, utility, :right, months)
  @moved_in = @spans.size
  @spans.push(Span { month: @month, after: day, last: month_length(@month), is_part: true })
}

fn read_meters(tower: Office, name: Str, utility: Str, homes: [Home], month: Month) {
  visited = [0, 1].filter(i => month.homes[i].visit is :right | :garbled | :misread)
  is_swapped = month.is_swapped and visited.size == 2
  written = [0, 1].map(i => homes[i].written(month.homes[i].visit))
  uploaded = if is_swapped { written.reversed() } else { written }
  rows = visited.map(i => homes[i].row(utility, "reading", "{uploaded[i]}"))
  review = tower.reader.post("/rounds/{name}/readings", "\{\"readings\":[{rows.join(",")}]}")
  reported =
    List.filled_by(review.int_at("findings.size"), i => review.int_at("findings.{i}.apartment"))

  is_plain_swap = is_swapped
    and [0, 1].all(i => month.homes[i].visit is :right and homes[i].known + homes[i].turned < 1_000)
  decisions = [0, 1].filter_map(i => {
    is_reported = reported.has(homes[i].number)
    decision: Text = if is_plain_swap {
      json.object().put("type", "swap").put("apartment", homes[1 - i].number).finish()
    } else if visited.has(i) {
      try homes[i].decision(month.homes[i].visit, uploaded[i], is_reported)
    } else if is_reported {
      `{"type":"estimate"}`
    } else {
      return none
    }

    homes[i].row(utility, "decision", decision)
  })

  body = "\{\"revision\":{review.int_at("revision")},\"decisions\":[{decisions.join(",")}]}"
  expect tower.manager.post("/rounds/{name}/decisions", body).int_at("findings.size") == 0
}

// Plays these months from 2025-10 on, for one utility. The other is free. Each month's usage is
// multiplied by `scale`, and so is the `past` that the meters are registered with.
fn play(
  is_heating: Bool,
  starts: [Start; 2],
  months: [Month],
  scale: Int = 1,
  past: [Used] = [25],
  moves: [Move] = [],
) {
  (utility, other) = if is_heating { ("heating", "water") } else { ("water", "heating") }
  tower = open_office([])
  var homes = [0, 1].map(i => Home {
    number: 101 + i,
    history: past.map(used => used * scale),
    dial: starts[i],
    known: starts[i],
  })

  for home in homes {
    meter = Meter { digits: 3, reading: home.dial, history: home.history }
    expect tower.register(Apartment { number: home.number, water: meter, heating: meter }).status()
      == 200
  }

  for index, month in months {
    name = month_name(index)
    (tiered, free) = (tariff(500, [(0, 7), (20, F64(month.upper_price))]), tariff(0, [(0, 0)]))
    rates = Rates {
      water: if is_heating { free } else { tiered },
      heating: if is_heating { tiered } else { free },
    }

    expect tower.set_rates(name, rates).status() == 200
    move = moves.first_where(it => it.month == index)
    for i, edit home in homes {
      home.live(tower, month.homes[i], scale, utility, i == 0 and move is not none)
    }

    if move is some(it) {
      unused = "\"{other}\":\{\"reading\":{starts[0]},\"confirm\":true}"
      homes[0].hand_over(tower, utility, unused, min(it.day, month_length(index)), months)
      homes[0].use_up(it.used * scale)
      homes[0].unread.push(it.used * scale)
    }

    read_meters(tower, name, utility, homes, month)
    preview = tower.preview(name)
    expect tower.accept(name).status() == 204
    totals = homes.map(home => tower.bill(home.number, name).int_at("total"))
    expect [0, 1].map(i => preview.int_at("bills.{i}.total")) == totals
    expect preview.int_at("total") == totals.sum()
    for i, edit home in homes {
      bill = tower.bill(home.number, name)
      home.check_bill(bill, utility, month.homes[i].visit, months)
      home.check_last_year(tower, bill, utility)
      home.issued.push(bill.body)
      home.month += 1
    }
  }

  // Nothing that came later has changed what a bill shows.
  for home in homes {
    for index, body in home.issued {
      expect tower.bill(home.number, month_name(index)).body == body
    }
  }
}

test "the bills add up to what two real meters measured" (
  is_heating: Bool,
  starts: [Start; 2],
  months: Months,
) with scenarios {
  with_server(() => play(is_heating, starts, months))
}

test "the bills add up however often the dials go round" (
  is_heating: Bool,
  starts: [Start; 2],
  months: Months,
) with scenarios {
  with_server(() => play(is_heating, starts, months, scale: 37))
}

test "the bills follow heating's seasons" (year: [Used; 12], starts: [Start; 2], months: Months)
    with scenarios {
  with_server(() => play(true, starts, months, scale: 11, past: year))
}

test "across any moves, each household is billed for just what it used" (
  is_heating: Bool,
  is_heavy: Bool,
  year: [Used; 12],
  starts: [Start; 2],
  months: Months,
  moves: [Move; 5],
) with scenarios {
  scale = if is_heavy { 37 } else { 1 }
  with_server(() => play(is_heating, starts, months, scale, year, moves))
}

// Eighteen months reach the server's present one. The first home may go unread for its first year,
// so that a correction reaches back that far.
test "each bill of a second year has last year's usage as it then stood" (
  is_heating: Bool,
  is_long_unread: Bool,
  year: [Used; 12],
  drawn: [Month; 18],
  move: Move?,
) with scenarios {
  set_time_limit(120s)
  var months = copy drawn
  if is_long_unread {
    for i in 0..12 {
      months[i].homes[0].visit = :missed
      months[i].homes[0].new_meter = none
    }
  }

  moves: List<Move> = if move is some(it) { [it] } else { [] }
  with_server(() => play(is_heating, [0, 950], months, past: year, moves: moves))
}

test "a newcomer's slips are put right within their own days" with scenarios {
  set_time_limit(120s)
  visits: [Visit] = [
    :misread,
    each(:missed, :right, :misread),
    each(:overlooked, :right),
    :missed,
    :right,
  ]
  new_meter: Start? = each(none, 990)
  months = List.filled_by(visits.size, i => {
    home = HomeMonth {
      used: 13 + 9 * i,
      visit: visits[i],
      new_meter: if i is 1..=2 { new_meter } else { none },
      slip: 60,
      keeps_slip: true,
    }

    Month { homes: [home, home], is_swapped: false, upper_price: 10 + i }
  })

  moves = [
    Move { month: 1, day: each(12, 30), used: 30 },  // That month has 30 days.
    Move { month: each(3, 4), day: 1, used: 9 },
  ]
  with_server(() => play(false, [0, 950], months, moves: moves))
}

test "a reading that's retracted after further estimates is corrected along with them"
    with scenarios {
  new_meter: Start? = each(none, 990)
  visits: [Visit] = [
    :missed,
    :misread,
    :overlooked,
    :overlooked,
    each(:missed, :right, :misread),
    :right,
  ]
  months = List.filled_by(visits.size, i => {
    home = HomeMonth {
      used: 13 + 9 * i,
      visit: visits[i],
      new_meter: if i == 4 { new_meter } else { none },
    }

    Month { homes: [home, home], is_swapped: false, upper_price: 10 + i }
  })

  with_server(() => play(false, [0, 950], months))
}

test "a slip in either of two replacements is refunded, whatever was read around them"
    with scenarios {
  set_time_limit(120s)
  slips_at = each(1, 2)
  visits: [Visit] = [
    :right,
    each(:missed, :right, :misread),
    each(:missed, :right, :misread),
    :overlooked,
    each(:missed, :right),
    :right,
  ]
  months = List.filled_by(visits.size, i => {
    home = HomeMonth {
      used: 13 + 9 * i,
      visit: visits[i],
      new_meter: if i is 1..=2 { 990 } else { none },
      slip: 60,
      keeps_slip: i == slips_at,
    }

    Month { homes: [home, home], is_swapped: false, upper_price: 10 + i }
  })

  with_server(() => play(false, [0, 950], months))
}
