// A plain model of two neighbors' real meters, written from SPEC.md. It talks to the server as the
// office would, and calls none of the server's code.
import json
import server/scenarios { Reply }
import ./office { Office }

pub type Used = Int where 0 <= it <= 60
pub type Start = Int where 0 <= it <= 999

// `garbled` is corrected before it's billed. `misread` is billed, and retracted in the next month
// that isn't `overlooked`. That's like `missed`, but nobody looks at the last reading either,
// unless the meter is replaced.
pub type Visit = missed | right | garbled | misread | overlooked

// If there's a new meter, the old one's last reading is first typed too high by `slip`. That's put
// right at once, unless `keeps_slip` has it billed, and then retracted when a misreading would be.
pub data HomeMonth {
  used: Used,
  visit: Visit,
  new_meter: Start?,
  slip: Used = 0,
  keeps_slip: Bool = false,
}

pub data Month { homes: [HomeMonth; 2], is_swapped: Bool, upper_price: Used }
pub type Months = List<Month> where it.size <= 14

data Home {
  number: Int,
  history: List<Int>,  // as it was registered
  month: Int = 0,      // the one that's being played, from 0
  dial: Int,
  known: Int,                     // the dial at its last real reading, or as it was installed
  turned: Int = 0,                // the units that have passed through it since then
  unread: List<Int> = [],         // what was really used in each month since that reading
  replacements: List<Text> = [],  // those since that reading, as they really were
  removed: Int = 0,               // what their meters measured
  was_misread: Bool = false,
  was_mistyped: Bool = false,
  usage: List<Int> = [],  // each month's usage, as the bills so far have it
  paid: Int = 0,
}

fn month_name(index: Int) -> Text {
  "{2025 + (index + 9) / 12}-{((index + 9) % 12 + 1).zero_pad(2)}"
}

fn charge(usage: Int, month: Month) -> Int {
  var won = 500
  for unit in 1..=usage {
    won += if unit <= 20 { 7 } else { month.upper_price }
  }

  won
}

// What each month comes to once a reading has measured this much, dealt out a unit at a time.
fn catch_up(estimates: [Int], measured: Int) -> List<Int> {
  expected = estimates.sum()
  is_short = measured < expected
  var months = estimates.map(it => if is_short { it * measured / expected } else { it })
  takers = List.filled_by(months.size, i => i).filter(i => not is_short or estimates[i] != 0)
  for unit in 0..measured - months.sum() { months[takers[unit % takers.size]] += 1 }

  months
}

// How the dial moved, in JSON, if this many units have passed since it was last known.
fn Home.movement(self, units: Int) -> Text {
  if units >= 1_000 {
    return json.object().put("full_turns", units / 1_000).finish()
  }

  json.quote(if @known + units >= 1_000 { "rollover" } else { "forward" })
}

fn Home.use_up(edit self, units: Int) {
  @dial = (@dial + units) % 1_000
  @turned += units
}

fn Home.row(self, utility: Str, name: Str, value: Str) -> Text {
  "\{\"apartment\":{@number},\"utility\":\"{utility}\",\"{name}\":{value}}"
}

// The estimate for each month since the last real reading.
fn Home.estimates(self, utility: Str) -> List<Int> {
  var months = @history + @usage[..@month - (@unread.size - 1)]
  recent = months.last_items(3)
  mean = (2 * recent.sum() + recent.size) / (2 * recent.size)
  for _ in @unread {
    months.push(
      if utility == "heating" and months.size >= 12 { months[months.size - 12] } else { mean }
    )
  }

  copy months.last_items(@unread.size)
}

// The meter's replacement in JSON, with its last reading too high by `slip`.
fn Home.replacement(self, start: Start, slip: Int) -> Text {
  removed = "\"old_reading\":{(@dial + slip) % 1_000},\"old_movement\":{@movement(@turned + slip)}"
  "\{{removed},\"new_digits\":3,\"new_reading\":{start}}"
}

// Records an adjustment, by which removed meters have measured this much since the last real
// reading. It has to be refused until it's confirmed, if and only if that's above the usual range.
fn Home.adjust(
  self,
  tower: Office,
  utility: Str,
  retractions: Str,
  replacements: [Text],
  removed: Int,
) {
  path = "/rounds/{month_name(@month)}/adjustments"
  fields = "{retractions},\"replacements\":[{replacements.join(",")}]"
  body = "\{\"apartment\":{@number},\"utility\":\"{utility}\",{fields}"
  reply = tower.manager.post(path, body + "}")
  high = 2 * @estimates(utility).sum() + if utility == "water" { 5 } else { 300 }
  if not replacements.is_empty() and removed > high {
    expect reply.status() == 409 and reply.text_at("error") == "odd_replacement"
    expect tower.manager.post(path, body + `,"confirm":true}`).status() == 200
  } else {
    expect reply.status() == 200
  }
}

// Runs the month's usage through the meter, and has the manager record what happened to it. A
// replacement comes halfway.
fn Home.live(edit self, tower: Office, month: HomeMonth, scale: Int, utility: Str) {
  used = month.used * scale
  @use_up(used / 2)
  measured = @unread.sum() + used / 2
  @unread.push(used)
  is_looked_at = month.visit is not :overlooked or month.new_meter is not none
  mends = is_looked_at and @was_mistyped
  retractions =
    "\"retract_last_reading\":{is_looked_at and @was_misread},\"retract_replacements\":{mends}"
  if is_looked_at {
    @was_misread = false
    @was_mistyped = false
  }

  restated: List<Text> = if mends { @replacements } else { [] }
  if month.new_meter is some(start) {
    // One adjustment has room to restate ten replacements.
    @was_mistyped = month.keeps_slip and @replacements.size < 9
    slip = month.slip * scale
    @adjust(tower, utility, retractions, restated + [@replacement(start, slip)], measured + slip)
    if not @was_mistyped {
      @adjust(tower, utility, retractions, restated + [@replacement(start, 0)], measured)
    }

    @replacements.push(@replacement(start, 0))
    @removed = measured
    @dial = start
    @known = start
    @turned = 0
  } else {
    @adjust(tower, utility, retractions, restated, @removed)
  }

  @use_up(used - used / 2)
}

// The reading that the manager takes to be this meter's.
fn Home.believed(self, visit: Visit) -> Int {
  if visit is :misread { (@dial + 7) % 1_000 } else { @dial }
}

fn Home.written(self, visit: Visit) -> Int {
  if visit is :garbled { @dial * 10 + 1 } else { @believed(visit) }
}

// Returns the decision that puts the upload right, where it needs one.
fn Home.decision(self, visit: Visit, uploaded: Int, is_reported: Bool) -> Text? {
  reading = @believed(visit)
  units = @turned + if visit is :misread { 7 } else { 0 }
  if uploaded != reading or units >= 1_000 {
    return "\{\"type\":\"correct\",\"reading\":{reading},\"movement\":{@movement(units)}}"
  }

  if not is_reported { return none }
  if reading < @known { `{"type":"rollover"}` } else { `{"type":"confirm"}` }
}

fn Home.check_bill(edit self, bill: Reply, utility: Str, visit: Visit, months: [Month]) {
  @usage.push(bill.int_at("{utility}.usage"))
  @paid += bill.int_at("total")
  for i in 0..bill.int_at("{utility}.corrections.size") {
    name = bill.text_at("{utility}.corrections.{i}.month")
    index = List.filled_by(@usage.size, month_name).find(name) else panic("that month was billed")
    expect bill.int_at("{utility}.corrections.{i}.billed_usage") == @usage[index]
    @usage[index] = bill.int_at("{utility}.corrections.{i}.usage")
  }

  // All that has been paid is what each month costs, at its own rates.
  expect @paid == List.filled_by(@usage.size, i => charge(@usage[i], months[i])).sum()

  if visit is :misread { @was_misread = true }
  if visit is :right | :garbled and not @was_mistyped {
    billed = @usage.last_items(@unread.size)
    expect billed.sum() == @unread.sum()
    expect billed == catch_up(@estimates(utility), @unread.sum())
    if utility == "water" {
      expect billed.all(one => billed.all(other => one - other <= 1))
    }

    @unread = []
    @replacements = []
    @removed = 0
    @known = @dial
    @turned = 0
  }

  @month += 1
}

fn read_meters(tower: Office, name: Str, utility: Str, homes: [Home], month: Month) {
  visited = [0, 1].filter(i => month.homes[i].visit is :right | :garbled | :misread)
  is_swapped = month.is_swapped and visited.size == 2
  written = [0, 1].map(i => homes[i].written(month.homes[i].visit))
  uploaded = if is_swapped { written.reversed() } else { written }
  rows = visited.map(i => homes[i].row(utility, "reading", "{uploaded[i]}"))
  review = tower.reader.post("/rounds/{name}/readings", "\{\"readings\":[{rows.join(",")}]}")
  reported =
    List.filled_by(review.int_at("findings.size"), i => review.int_at("findings.{i}.apartment"))

  is_plain_swap = is_swapped
    and [0, 1].all(i => month.homes[i].visit is :right and homes[i].known + homes[i].turned < 1_000)
  decisions = [0, 1].filter_map(i => {
    is_reported = reported.has(homes[i].number)
    decision: Text = if is_plain_swap {
      json.object().put("type", "swap").put("apartment", homes[1 - i].number).finish()
    } else if visited.has(i) {
      try homes[i].decision(month.homes[i].visit, uploaded[i], is_reported)
    } else if is_reported {
      `{"type":"estimate"}`
    } else {
      return none
    }

    homes[i].row(utility, "decision", decision)
  })

  body = "\{\"revision\":{review.int_at("revision")},\"decisions\":[{decisions.join(",")}]}"
  expect tower.manager.post("/rounds/{name}/decisions", body).int_at("findings.size") == 0
}

// Plays these months from 2025-10 on, for one utility. The other is free. Each month's usage is
// multiplied by `scale`, and so is the `past` that the meters are registered with.
pub fn play(
  is_heating: Bool,
  starts: [Start; 2],
  months: [Month],
  scale: Int = 1,
  past: [Used] = [25],
) {
  (utility, other) = if is_heating { ("heating", "water") } else { ("water", "heating") }
  tower = office.open_office([])
  var homes = [0, 1].map(i => Home {
    number: 101 + i,
    history: past.map(used => used * scale),
    dial: starts[i],
    known: starts[i],
  })

  for home in homes {
    meter = "\{\"digits\":3,\"reading\":{home.dial},\"history\":{json.encode(home.history)}}"
    body = "\{\"water\":{meter},\"heating\":{meter}}"
    expect tower.manager.put("/apartments/{home.number}", body).status() == 200
  }

  for index, month in months {
    name = month_name(index)
    tiered = `{"base":500,"tiers":[{"above":0,"price":7},{"above":20,"price":PRICE}]}`
    free = `{"base":0,"tiers":[{"above":0,"price":0}]}`
    rates = "\{\"{utility}\":{tiered.replace("PRICE", "{month.upper_price}")},\"{other}\":{free}}"
    expect tower.manager.put("/rates/{name}", rates).status() == 200
    for i, edit home in homes { home.live(tower, month.homes[i], scale, utility) }

    read_meters(tower, name, utility, homes, month)
    expect tower.accept(name).status() == 204
    for i, edit home in homes {
      home.check_bill(tower.bill(home.number, name), utility, month.homes[i].visit, months)
    }
  }
}
