// Scenes in which the open round changes after the manager has looked at it.
import server/scenarios
import ./main as service
import ./office { Office, billed, findings, refusal, seasonal_at, swap_with_1204, taken_out_at }
import ./round_model

fn with_pair(scene: fn(Office)) {
  scenarios.run(service.main, settings: office.manager_settings, () => scene(office.open_pair()))
}

const confirm = `{"type":"confirm"}`
const both_lapsed: List<Text> = ["1203 water lapsed", "1204 water lapsed"]

test "a move holds both sides of a swap until it's approved again" with scenarios {
  with_pair(tower => {
    _ = tower.upload("2025-01", [(1203, 1_255), (1204, 1_255)])
    tower.bill_heating("2025-01", 1_500)
    _ = tower.upload("2025-02", [(1203, 1_283), (1204, 1_267)])
    _ = tower.decide("2025-02", [(1203, swap_with_1204)])
    expect tower.move(office.move_on("2025-02-10", 1_260, 1_920)).status() == 201
    for restarts in [false, true] {
      if restarts { scenarios.start([]) }
      expect findings(tower.review("2025-02")) == both_lapsed
      expect refusal(tower.accept("2025-02")) == "409 open_findings"
    }

    expect tower.review("2025-02").json_at("findings.0.suggestions.0.decision") == swap_with_1204
    expect findings(tower.decide("2025-02", [(1203, swap_with_1204)])).is_empty()
    expect tower.accept("2025-02").status() == 204
    expect billed(tower.bill(1203, "2025-02"), "water") == (7, 4_755)
    expect billed(tower.bill(1204, "2025-02"), "water") == (28, 17_320)
  })
}

// 1203's water meter is replaced at 1247, and the reader's 21 is corrected to 12.
fn correct_new_meter(tower: Office) {
  expect tower.adjust("2025-01", 1203, taken_out_at(1_247)).status() == 200
  _ = tower.upload("2025-01", [(1203, 21)])
  expect tower.decide("2025-01", [(1203, `{"type":"correct","reading":12}`)]).status() == 200
}

test "repeating an adjustment leaves its meter's decision alone" with scenarios {
  with_pair(tower => {
    correct_new_meter(tower)
    expect findings(tower.adjust("2025-01", 1203, taken_out_at(1_247))).is_empty()
    expect tower.accept("2025-01").status() == 204
    expect billed(tower.bill(1203, "2025-01"), "water") == (19, 12_100)
  })
}

test "another adjustment holds a decided meter, whatever is uploaded next" with scenarios {
  with_pair(tower => {
    correct_new_meter(tower)
    expect findings(tower.adjust("2025-01", 1203, taken_out_at(1_248))) == ["1203 water lapsed"]
    expect findings(tower.upload("2025-01", [(1203, 900)])) == ["1203 water too_high"]
    expect findings(tower.upload("2025-01", [(1203, 12)])) == ["1203 water lapsed"]
    expect findings(tower.decide("2025-01", [(1203, confirm)])).is_empty()
    expect tower.accept("2025-01").status() == 204
    expect billed(tower.bill(1203, "2025-01"), "water") == (20, 12_680)
  })
}

test "a meter with no reading is held too, and isn't estimated" with scenarios {
  with_pair(tower => {
    _ = tower.upload("2025-01", [])
    _ = tower.decide("2025-01", [(1203, `{"type":"correct","reading":1252}`)])
    review = tower.adjust("2025-01", 1203, taken_out_at(1_247))
    expect review.json_at("findings")
      == `[{"apartment":1203,"utility":"water","problem":"lapsed","last_reading":0,"expected":15,"suggestions":[]}]`
    expect review.int_at("estimates.size") == 3
    expect refusal(tower.accept("2025-01")) == "409 open_findings"
  })
}

fn swap_january(tower: Office) {
  _ = tower.upload("2025-01", [(1203, 1_268), (1204, 1_252)])
  expect tower.decide("2025-01", [(1203, swap_with_1204)]).status() == 200
}

test "another dial holds both sides of a swap, and each is released by itself" with scenarios {
  with_pair(tower => {
    swap_january(tower)
    expect tower.register(1203, seasonal_at(1_241)).status() == 200
    expect findings(tower.review("2025-01")) == both_lapsed
    expect refusal(tower.accept("2025-01")) == "409 open_findings"
    expect findings(tower.decide("2025-01", [(1203, "null")])) == ["1204 water lapsed"]
    expect findings(tower.decide("2025-01", [(1204, "null")])).is_empty()
    expect tower.accept("2025-01").status() == 204
    expect [1203, 1204].map(number => tower.bill(number, "2025-01").int_at("water.usage"))
      == [27, 12]
  })
}

test "a swap's partner is held if the other side is decided anew or removed" with scenarios {
  with_pair(tower => {
    expect tower.register(1205, seasonal_at(1_240)).status() == 200
    _ = tower.upload("2025-01", [(1205, 1_255)])
    swap_january(tower)
    _ = match each(0..4) {
      0 => tower.decide("2025-01", [(1203, confirm)])
      1 => tower.decide("2025-01", [(1203, `{"type":"swap","apartment":1205}`)])
      2 => tower.decide("2025-01", [(1205, `{"type":"swap","apartment":1203}`)])
      else => tower.manager.delete("/apartments/1203")
    }

    expect findings(tower.review("2025-01")) == ["1204 water lapsed"]
  })
}

test "withdrawing a swap holds neither side, even beside a new decision" with scenarios {
  batches: List<List<(Int, Str)>> = [
    [(1203, "null")],
    [(1203, "null"), (1204, confirm)],
    [(1204, confirm), (1203, "null")],
  ]
  batch = batches[each(0..batches.size)]
  with_pair(tower => {
    swap_january(tower)
    expect findings(tower.decide("2025-01", batch)).is_empty()
    expect tower.accept("2025-01").status() == 204
    expect tower.bill(1203, "2025-01").int_at("water.usage") == 28
  })
}

test "whatever happens to a round, a decided meter is billed as decided, or held" (
  rulings: [round_model.Ruling; 3],
  steps: round_model.Steps,
) with scenarios {
  set_time_limit(120s)
  scenarios.run(service.main, settings: office.manager_settings, () => {
    round_model.play(rulings, steps)
  })
}

// January is accepted unread, and February is open with 1203's heating. Returns its revision.
fn review_february(tower: Office) -> Int {
  tower.bill_month("2025-01", [])
  _ = tower.upload_heating("2025-02", [(1203, 2_750)])
  tower.review("2025-02").int_at("revision")
}

fn set_heating_price(tower: Office, price: Str, from: Str = "2025-02") {
  rates = office.readme_rates.replace("96.58", price)
  expect tower.manager.put("/rates/{from}", rates).status() == 200
}

test "setting any rates makes the open round's review stale" with scenarios {
  with_pair(tower => {
    reviewed = review_february(tower)
    set_heating_price(tower, each("9658", "96.58"), from: each("2025-02", "2025-09"))
    expect tower.accept_revision("2025-02", reviewed).contains("stale_review")
    expect tower.accept("2025-02").status() == 204
  })
}
