// A plain model of what an open round has to remember, written from the office's rules. It calls
// none of the server's code. Every reading here looks usual, so only a hold can be a finding.
import server/scenarios
import ./helpers/bodies { Replacement, apartment, move_on, taken_out_at }
import ./helpers/office { Office, open_office, with_server }
import ./helpers/replies { findings, refusal }

// The first home has been billed, and so can have a move. The others can be registered again.
type Home = Int where 0 <= it <= 2
type NewHome = Int where 1 <= it <= 2

// There are few figures to choose from, so that steps often repeat one.
type Choice = Int where 0 <= it <= 2

type Ruling = confirm | correct(Choice) | swap(Home) | estimate

type Step =
  | upload(Home, Choice)
  | adjust(Home, Choice)
  | decide(Home, Ruling)
  | withdraw(Home)
  | register(NewHome, Choice, Choice)  // with that reading and history
  | remove(NewHome)                    // and then register it afresh
  | move
  | discard

type Steps = List<Step> where it.size <= 12

const month = "2026-02"
const homes: List<Home> = [0, 1, 2]

// Where each new dial starts, and the closing reading.
const midway = 1_247

// A home's water meter. If it's been replaced, the old dial was `extra` past the new one's start.
data Water {
  start: Int = 1_240,
  reading: Int? = none,
  extra: Int = 0,
  ruling: Ruling? = none,
  is_held: Bool = false,
}

data Model { meters: [Water; 3], has_moved: Bool = false }

fn number(home: Home) -> Int { 101 + home }

fn corrected(choice: Choice) -> Int { 1_264 + choice }

fn Ruling.to_json(self) -> Text {
  match self {
    :confirm => `{"type":"confirm"}`
    :correct(choice) => {
      "\{\"type\":\"correct\",\"reading\":{corrected(choice)},\"movement\":\"forward\"}"
    }
    :swap(other) => "\{\"type\":\"swap\",\"apartment\":{number(other)}}"
    :estimate => `{"type":"estimate"}`
  }
}

// Ends the home's decision, if it has one, on both sides of a swap.
fn Model.end_ruling(edit self, home: Home, is_held: Bool) {
  ruling = @meters[home].ruling else return
  sides: List<Home> = if ruling is :swap(other) { [home, other] } else { [home] }
  for side in sides {
    @meters[side].ruling = none
    @meters[side].is_held = is_held
  }
}

fn Model.give_ruling(edit self, home: Home, ruling: Ruling) {
  @end_ruling(home, is_held: true)
  @meters[home].ruling = ruling
  @meters[home].is_held = false
}

fn Model.is_possible(self, home: Home, ruling: Ruling) -> Bool {
  match ruling {
    :confirm => @meters[home].reading is not none
    :swap(other) => other != home and [home, other].all(it => @meters[it].reading is not none)
    else => true
  }
}

fn Model.take_step(edit self, tower: Office, step: Step) {
  match step {
    :upload(home, choice) => {
      reading = 1_255 + 3 * choice + home
      expect tower.upload(month, [(number(home), reading)]).status() == 200
      if @meters[home].reading != reading { @end_ruling(home, is_held: true) }
      @meters[home].reading = reading
    }
    :adjust(home, extra) => {
      replacement = taken_out_at(midway + extra, new_reading: midway, new_digits: 4)
      replacements: List<Replacement> = if extra == 0 { [] } else { [replacement] }
      expect tower.adjust(month, number(home), replacements).status() == 200
      if @meters[home].extra != extra { @end_ruling(home, is_held: true) }
      @meters[home].extra = extra
    }
    :decide(home, ruling) => {
      status = tower.decide(month, [(number(home), ruling.to_json())]).status()
      expect status == if @is_possible(home, ruling) { 200 } else { 400 }
      if status == 400 { return }
      @give_ruling(home, ruling)
      if ruling is :swap(other) { @give_ruling(other, :swap(home)) }
    }
    :withdraw(home) => {
      expect tower.decide(month, [(number(home), "null")]).status() == 200
      @end_ruling(home, is_held: false)
      @meters[home].is_held = false
    }
    :register(home, further, more) => {
      start = 1_240 + further
      reply = tower.register(apartment(number(home), start, history: [15 + more]))
      if start != @meters[home].start and @meters[home].extra != 0 {
        expect refusal(reply) == "409 has_adjustment"
        return
      }

      expect reply.status() == 200
      if start != @meters[home].start { @end_ruling(home, is_held: true) }
      @meters[home].start = start
    }
    :remove(home) => {
      expect tower.manager.delete("/apartments/{number(home)}").status() == 204
      expect tower.register(apartment(number(home), 1_240)).status() == 200
      @end_ruling(home, is_held: true)
      @meters[home] = Water {}
    }
    :move => {
      status = tower.move(move_on("{month}-10", midway, 0), number(0)).status()
      expect status == if @has_moved { 409 } else { 201 }
      if @has_moved { return }
      @has_moved = true
      @end_ruling(0, is_held: true)
      @meters[0].start = midway
      @meters[0].extra = 0
    }
    :discard => {
      expect tower.manager.delete("/rounds/{month}").status() == 204
      expect tower.upload(month, []).status() == 200
      for edit meter in @meters { meter = Water { start: meter.start } }
    }
  }
}

fn Model.check_review(self, tower: Office) {
  review = tower.review(month)
  held = homes.filter(home => @meters[home].is_held)
  expect findings(review) == held.map(home => "{number(home)} water lapsed")

  decided = List.filled_by(review.int_at("decided.size"), i => {
    (review.int_at("decided.{i}.apartment"), review.json_at("decided.{i}.decision"))
  })

  expect decided == homes.filter_map(home => (number(home), (try @meters[home].ruling).to_json()))
}

// The reading that the home is billed by, or none if it's estimated.
fn Model.billed_reading(self, home: Home) -> Int? {
  match @meters[home].ruling {
    none | some(:confirm) => @meters[home].reading
    some(:correct(choice)) => corrected(choice)
    some(:swap(other)) => @meters[other].reading
    some(:estimate) => none
  }
}

// Uploads every reading and makes these rulings, takes the steps, and then bills the round.
fn play(rulings: [Ruling; 3], steps: [Step]) {
  tower = open_office([apartment(number(0), 1_225)])
  tower.bill_month("2026-01", [(number(0), 1_240)])
  for home in homes[1..] {
    expect tower.register(apartment(number(home), 1_240)).status() == 200
  }

  var model = Model { meters: [Water {}, Water {}, Water {}] }
  for home in homes { model.take_step(tower, :upload(home, 0)) }
  for home in homes { model.take_step(tower, :decide(home, rulings[home])) }
  for step in steps {
    model.take_step(tower, step)
    model.check_review(tower)
  }

  for home in homes {
    if not model.meters[home].is_held { continue }
    expect refusal(tower.accept(month)) == "409 open_findings"
    model.take_step(tower, :withdraw(home))
  }

  expect tower.accept(month).status() == 204
  for home in homes {
    (bill, meter) = (tower.bill(number(home), month), model.meters[home])
    if model.billed_reading(home) is some(reading) {
      expect bill.int_at("water.reading") == reading
      expect bill.int_at("water.usage") == reading - meter.start + meter.extra
    } else {
      expect bill.json_at("water.reading") == "null"
    }
  }
}

test "whatever happens to a round, a decided meter is billed as decided, or held" (
  rulings: [Ruling; 3],
  steps: Steps,
) with scenarios {
  set_time_limit(120s)
  with_server(() => { play(rulings, steps) })
}
