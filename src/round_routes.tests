// Scenes in which the open round changes after the manager has looked at it.
import tasks
import server/scenarios
import ./scenes/office {
  Office, billed, both_lapsed, confirm, findings, refusal, seasonal_at, swap_january,
  swap_with_1204, taken_out_at, with_pair, with_server,
}
import ./round_model

test "a move holds both sides of a swap until it's approved again" with scenarios {
  with_pair(tower => {
    _ = tower.upload("2025-01", [(1203, 1_255), (1204, 1_255)])
    tower.bill_heating("2025-01", 1_500)
    _ = tower.upload("2025-02", [(1203, 1_283), (1204, 1_267)])
    _ = tower.decide("2025-02", [(1203, swap_with_1204)])
    expect tower.move(office.move_on("2025-02-10", 1_260, 1_920)).status() == 201
    for restarts in [false, true] {
      if restarts { scenarios.start([]) }
      expect findings(tower.review("2025-02")) == both_lapsed
      expect refusal(tower.accept("2025-02")) == "409 open_findings"
    }

    expect tower.review("2025-02").json_at("findings.0.suggestions.0.decision") == swap_with_1204
    expect findings(tower.decide("2025-02", [(1203, swap_with_1204)])).is_empty()
    expect tower.accept("2025-02").status() == 204
    expect billed(tower.bill(1203, "2025-02"), "water") == (7, 4_755)
    expect billed(tower.bill(1204, "2025-02"), "water") == (28, 17_320)
  })
}

// 1203's water meter is replaced at 1247, and the reader's 21 is corrected to 12.
fn correct_new_meter(tower: Office) {
  expect tower.adjust("2025-01", 1203, taken_out_at(1_247)).status() == 200
  _ = tower.upload("2025-01", [(1203, 21)])
  expect tower.decide("2025-01", [(1203, `{"type":"correct","reading":12}`)]).status() == 200
}

test "repeating an adjustment leaves its meter's decision alone" with scenarios {
  with_pair(tower => {
    correct_new_meter(tower)
    expect findings(tower.adjust("2025-01", 1203, taken_out_at(1_247))).is_empty()
    expect tower.accept("2025-01").status() == 204
    expect billed(tower.bill(1203, "2025-01"), "water") == (19, 12_100)
  })
}

test "another adjustment holds a decided meter, whatever is uploaded next" with scenarios {
  with_pair(tower => {
    correct_new_meter(tower)
    expect findings(tower.adjust("2025-01", 1203, taken_out_at(1_248))) == ["1203 water lapsed"]
    expect findings(tower.upload("2025-01", [(1203, 900)])) == ["1203 water too_high"]
    expect findings(tower.upload("2025-01", [(1203, 12)])) == ["1203 water lapsed"]
    expect findings(tower.decide("2025-01", [(1203, confirm)])).is_empty()
    expect tower.accept("2025-01").status() == 204
    expect billed(tower.bill(1203, "2025-01"), "water") == (20, 12_680)
  })
}

test "a meter with no reading is held too, and isn't estimated" with scenarios {
  with_pair(tower => {
    _ = tower.upload("2025-01", [])
    _ = tower.decide("2025-01", [(1203, `{"type":"correct","reading":1252}`)])
    review = tower.adjust("2025-01", 1203, taken_out_at(1_247))
    expect review.json_at("findings")
      == `[{"apartment":1203,"utility":"water","problem":"lapsed","last_reading":0,"expected":15,"suggestions":[]}]`
    expect review.int_at("estimates.size") == 3
    expect refusal(tower.accept("2025-01")) == "409 open_findings"
  })
}

test "a swap's partner is held if the other side is decided anew or removed" with scenarios {
  with_pair(tower => {
    expect tower.register(1205, seasonal_at(1_240)).status() == 200
    _ = tower.upload("2025-01", [(1205, 1_255)])
    swap_january(tower)
    _ = match each(0..4) {
      0 => tower.decide("2025-01", [(1203, confirm)])
      1 => tower.decide("2025-01", [(1203, `{"type":"swap","apartment":1205}`)])
      2 => tower.decide("2025-01", [(1205, `{"type":"swap","apartment":1203}`)])
      else => tower.manager.delete("/apartments/1203")
    }

    expect findings(tower.review("2025-01")) == ["1204 water lapsed"]
  })
}

test "withdrawing a swap holds neither side, even beside a new decision" with scenarios {
  batches: List<List<(Int, Str)>> = [
    [(1203, "null")],
    [(1203, "null"), (1204, confirm)],
    [(1204, confirm), (1203, "null")],
  ]
  batch = batches[each(0..batches.size)]
  with_pair(tower => {
    swap_january(tower)
    expect findings(tower.decide("2025-01", batch)).is_empty()
    expect tower.accept("2025-01").status() == 204
    expect tower.bill(1203, "2025-01").int_at("water.usage") == 28
  })
}

test "whatever happens to a round, a decided meter is billed as decided, or held" (
  rulings: [round_model.Ruling; 3],
  steps: round_model.Steps,
) with scenarios {
  set_time_limit(120s)
  with_server(() => { round_model.play(rulings, steps) })
}

// January is accepted unread, and February is open with 1203's heating. Returns its revision.
fn review_february(tower: Office) -> Int {
  tower.bill_month("2025-01", [])
  _ = tower.upload_heating("2025-02", [(1203, 2_750)])
  tower.review("2025-02").int_at("revision")
}

fn set_heating_price(tower: Office, price: Str, from: Str = "2025-02") {
  rates = office.readme_rates.replace("96.58", price)
  expect tower.manager.put("/rates/{from}", rates).status() == 200
}

test "setting any rates makes the open round's review stale" with scenarios {
  with_pair(tower => {
    reviewed = review_february(tower)
    set_heating_price(tower, each("9658", "96.58"), from: each("2025-02", "2025-09"))
    expect tower.accept_revision("2025-02", reviewed).contains("stale_review")
    expect tower.accept("2025-02").status() == 204
  })
}

test "a preview shows a slip in the rates, and its revision then bills just that" with scenarios {
  with_pair(tower => {
    reviewed = review_february(tower)
    set_heating_price(tower, "9658")
    expect refusal(tower.preview_revision("2025-02", reviewed)) == "409 stale_review"
    expect tower.preview("2025-02").body
      == `{"bills":[{"apartment":1203,"total":12086680},{"apartment":1204,"total":12086680}],"total":24173360}`

    set_heating_price(tower, "96.58")
    before = (tower.manager.get("/apartments").body, tower.review("2025-02").body)
    revision = tower.review("2025-02").int_at("revision")
    preview = tower.preview_revision("2025-02", revision)
    expect preview.status() == 200
    expect preview.body
      == `{"bills":[{"apartment":1203,"total":134905},{"apartment":1204,"total":134905}],"total":269810}`
    expect tower.bill(1203, "2025-02").status() == 404
    expect (tower.manager.get("/apartments").body, tower.review("2025-02").body) == before

    for client in [tower.reader, office.add_resident(tower.manager, "ann", 1203)] {
      expect Office { ..tower, manager: client }.preview_revision("2025-02", revision).status()
        == 403
    }

    expect tower.accept_revision("2025-02", revision).status() == 204
    for number in [1203, 1204] {
      expect tower.bill(number, "2025-02").int_at("total") == 134_905
    }
  })
}

fn expect_both_refused(tower: Office, month: Str, revision: Int, status: Int, words: Str) {
  preview = tower.preview_revision(month, revision)
  expect preview.status() == status and preview.contains(words)
  acceptance = tower.accept_revision(month, revision)
  expect refusal(acceptance) == refusal(preview)
  expect acceptance.text_at("message") == preview.text_at("message")
}

test "a preview is refused just as accepting is" with scenarios {
  with_pair(tower => {
    expect_both_refused(tower, "2025-01", 0, 404, "not_found")
    early = tower.upload("2024-12", [(1204, 9_000)]).int_at("revision")
    expect_both_refused(tower, "2024-12", early, 409, "no_rates")
    expect tower.manager.delete("/rounds/2024-12").status() == 204

    odd = tower.upload("2025-01", [(1204, 9_000)]).int_at("revision")
    expect_both_refused(tower, "2025-01", early, 409, "stale_review")
    expect_both_refused(tower, "2025-01", odd, 409, "1204's water needs a decision")
    tower.bill_month("2025-01", [(1204, 1_255)])
    expect_both_refused(tower, "2025-01", odd, 409, "billed")
  })
}

test "a preview goes by number, and doesn't use up an idempotency key" with scenarios {
  with_pair(tower => {
    expect tower.register(901, office.apartment_at(0)).status() == 200
    _ = tower.upload("2025-01", [])
    keyed = Office { ..tower, manager: tower.manager.with_header("idempotency-key", "january") }
    preview = keyed.preview("2025-01")
    expect List.filled_by(3, i => preview.int_at("bills.{i}.apartment")) == [901, 1203, 1204]
    expect keyed.accept("2025-01").status() == 204
  })
}

test "when new rates race with a preview and its acceptance, only what was shown is billed"
    with scenarios {
  with_pair(tower => {
    revision = review_february(tower)
    slip = office.readme_rates.replace("96.58", "9658")
    replies = simulate(only: [], () => tasks.map_index(3, i => match i {
      0 => tower.preview_revision("2025-02", revision)
      1 => tower.manager.put("/rates/2025-02", slip)
      else => tower.accept_revision("2025-02", revision)
    }))

    expect replies[0].status() == 409 or replies[0].int_at("total") == 269_810
    if replies[1].status() == 200 {
      expect refusal(replies[2]) == "409 stale_review"
    } else {
      expect refusal(replies[1]) == "409 billed"
      expect tower.bill(1203, "2025-02").int_at("total") == 134_905
    }
  })
}
