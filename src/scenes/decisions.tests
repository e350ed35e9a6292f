// The manager's decisions, and the holds that they leave when they lapse. apartments.tests has what
// registering again does to them, and round_model.tests tries random sequences.
import server/scenarios
import ./helpers/bodies {
  apartment, confirm, decisions_body, move_on, seasons, swap_with, taken_out_at,
}
import ./helpers/office { Office, open_office, with_server }
import ./helpers/replies { billed, findings, refusal }
import ./helpers/starts { both_lapsed, swap_january, with_pair }

test "a swap is made only once the manager approves it" with scenarios {
  with_server(() => {
    tower = open_office([apartment(101, 100), apartment(102, 700)])
    revision = tower.upload("2026-01", [(101, 712), (102, 118)]).int_at("revision")
    review = tower.review("2026-01")
    expect review.json_at("findings.0.suggestions.0.decision") == swap_with(102)
    expect tower.accept("2026-01").status() == 409

    // Both findings suggest the swap, and the manager may send both back.
    approval = decisions_body(revision, [
      (101, review.json_at("findings.0.suggestions.0.decision")),
      (102, review.json_at("findings.1.suggestions.0.decision")),
    ])
    expect tower.reader.post("/rounds/2026-01/decisions", approval).status() == 403
    expect tower.manager.post("/rounds/2026-01/decisions", approval).int_at("findings.size") == 0
    expect tower.manager.post("/rounds/2026-01/decisions", approval).contains("stale_review")
    expect tower.accept("2026-01").status() == 204
    expect tower.bill(101, "2026-01").int_at("water.usage") == 18
    expect tower.bill(102, "2026-01").int_at("water.usage") == 12
  })
}

test "the manager may swap two apartments that aren't neighbors, though none is suggested"
    with scenarios {
  with_pair(tower => {
    expect tower.register(apartment(501, 3_810, heating: seasons)).status() == 200
    review = tower.upload("2025-01", [(1203, 3_831), (501, 1_256)])
    expect findings(review) == ["501 water backwards", "1203 water too_high"]
    for i in 0..2 { expect review.json_at("findings.{i}.suggestions") == "[]" }

    expect tower.decide("2025-01", [(1203, swap_with(501))]).status() == 200
    expect tower.accept("2025-01").status() == 204
    expect billed(tower.bill(1203, "2025-01"), "water") == (16, 10_360)
    expect billed(tower.bill(501, "2025-01"), "water") == (21, 13_260)
  })
}

test "each kind of decision is billed as the manager made it" with scenarios {
  with_server(() => {
    tower = open_office([
      apartment(101, 9_990),
      apartment(102, 100),
      apartment(103, 100),
      apartment(104, 100),
    ])
    _ = tower.upload("2026-01", [(101, 4), (102, 400), (103, 1_170), (104, 3)])
    review = tower.decide("2026-01", [
      (101, `{"type":"rollover"}`),
      (102, confirm),
      (103, `{"type":"correct","reading":117}`),
      (104, `{"type":"estimate"}`),
    ])
    expect review.int_at("decided.0.usage") == 14
    expect tower.accept("2026-01").status() == 204
    usages = [101, 102, 103, 104].map(number => tower.bill(number, "2026-01").int_at("water.usage"))
    expect usages == [14, 300, 17, 15]
  })
}

test "decisions that disagree or can't be carried out are refused" with scenarios {
  with_server(() => {
    tower = open_office([apartment(101, 100), apartment(102, 700), apartment(103, 100)])
    before = tower.upload("2026-01", [(101, 712), (102, 118)])
    for (number, decision) in [
      (101, `{"type":"rollover"}`),
      (102, confirm),
      (103, confirm),
      (103, swap_with(102)),
      (101, swap_with(101)),
      (101, swap_with(999)),
      (101, `{"type":"correct","reading":10000}`),
    ] {
      expect tower.decide("2026-01", [(number, decision)]).contains("impossible")
    }

    both = tower.decide("2026-01", [(101, swap_with(102)), (102, `{"type":"estimate"}`)])
    expect both.contains("contradictory")
    expect tower.review("2026-01").body == before.body
  })
}

test "decisions that name a meter twice, or one that isn't registered, are refused" with scenarios {
  with_pair(tower => {
    before = tower.upload("2025-01", [(1203, 1_255)])
    expect refusal(tower.decide("2025-01", [(1203, confirm), (1203, confirm)]))
      == "400 listed_twice"
    expect refusal(tower.decide("2025-01", [(1205, confirm)])) == "400 no_apartment"
    expect tower.review("2025-01").body == before.body
  })
}

test "an approval ends when it's withdrawn, or what it was about changes" with scenarios {
  with_server(() => {
    tower = open_office([apartment(101, 100), apartment(102, 700)])
    _ = tower.upload("2026-01", [(101, 712), (102, 118)])
    expect tower.decide("2026-01", [(101, swap_with(102))]).int_at("decided.size") == 2
    _ = match each(0..3) {
      0 => tower.decide("2026-01", [(102, "null")])
      1 => tower.upload("2026-01", [(102, 119)])
      else => tower.register(apartment(102, 701))
    }

    review = tower.review("2026-01")
    expect review.int_at("decided.size") == 0 and review.int_at("findings.size") == 2
  })
}

test "withdrawing a swap holds neither side, even beside a new decision" with scenarios {
  batches: List<List<(Int, Str)>> = [
    [(1203, "null")],
    [(1203, "null"), (1204, confirm)],
    [(1204, confirm), (1203, "null")],
  ]
  batch = batches[each(0..batches.size)]
  with_pair(tower => {
    swap_january(tower)
    expect findings(tower.decide("2025-01", batch)).is_empty()
    expect tower.accept("2025-01").status() == 204
    expect tower.bill(1203, "2025-01").int_at("water.usage") == 28
  })
}

test "a swap's partner is held if the other side is decided anew or removed" with scenarios {
  with_pair(tower => {
    expect tower.register(apartment(1205, 1_240, heating: seasons)).status() == 200
    _ = tower.upload("2025-01", [(1205, 1_255)])
    swap_january(tower)
    _ = match each(0..4) {
      0 => tower.decide("2025-01", [(1203, confirm)])
      1 => tower.decide("2025-01", [(1203, swap_with(1205))])
      2 => tower.decide("2025-01", [(1205, swap_with(1203))])
      else => tower.manager.delete("/apartments/1203")
    }

    expect findings(tower.review("2025-01")) == ["1204 water lapsed"]
  })
}

// 1203's water meter is replaced at 1247, and the reader's 21 is corrected to 12.
fn correct_new_meter(tower: Office) {
  expect tower.adjust("2025-01", 1203, [taken_out_at(1_247)]).status() == 200
  _ = tower.upload("2025-01", [(1203, 21)])
  expect tower.decide("2025-01", [(1203, `{"type":"correct","reading":12}`)]).status() == 200
}

test "repeating an adjustment leaves its meter's decision alone" with scenarios {
  with_pair(tower => {
    correct_new_meter(tower)
    expect findings(tower.adjust("2025-01", 1203, [taken_out_at(1_247)])).is_empty()
    expect tower.accept("2025-01").status() == 204
    expect billed(tower.bill(1203, "2025-01"), "water") == (19, 12_100)
  })
}

test "another adjustment holds a decided meter, whatever is uploaded next" with scenarios {
  with_pair(tower => {
    correct_new_meter(tower)
    expect findings(tower.adjust("2025-01", 1203, [taken_out_at(1_248)])) == ["1203 water lapsed"]
    expect findings(tower.upload("2025-01", [(1203, 900)])) == ["1203 water too_high"]
    expect findings(tower.upload("2025-01", [(1203, 12)])) == ["1203 water lapsed"]
    expect findings(tower.decide("2025-01", [(1203, confirm)])).is_empty()
    expect tower.accept("2025-01").status() == 204
    expect billed(tower.bill(1203, "2025-01"), "water") == (20, 12_680)
  })
}

test "a meter with no reading is held too, and isn't estimated" with scenarios {
  with_pair(tower => {
    _ = tower.upload("2025-01", [])
    _ = tower.decide("2025-01", [(1203, `{"type":"correct","reading":1252}`)])
    review = tower.adjust("2025-01", 1203, [taken_out_at(1_247)])
    expect review.json_at("findings")
      == `[{"apartment":1203,"utility":"water","problem":"lapsed","last_reading":0,"expected":15,"suggestions":[]}]`
    expect review.int_at("estimates.size") == 3
    expect refusal(tower.accept("2025-01")) == "409 open_findings"
  })
}

test "a move holds both sides of a swap until it's approved again" with scenarios {
  with_pair(tower => {
    tower.bill_month("2025-01", [(1203, 1_255), (1204, 1_255)], heating: [(1203, 1_500)])
    _ = tower.upload("2025-02", [(1203, 1_283), (1204, 1_267)])
    _ = tower.decide("2025-02", [(1203, swap_with(1204))])
    expect tower.move(move_on("2025-02-10", 1_260, 1_920)).status() == 201
    for restarts in [false, true] {
      if restarts { scenarios.start([]) }
      expect findings(tower.review("2025-02")) == both_lapsed
      expect refusal(tower.accept("2025-02")) == "409 open_findings"
    }

    expect tower.review("2025-02").json_at("findings.0.suggestions.0.decision") == swap_with(1204)
    expect findings(tower.decide("2025-02", [(1203, swap_with(1204))])).is_empty()
    expect tower.accept("2025-02").status() == 204
    expect billed(tower.bill(1203, "2025-02"), "water") == (7, 4_755)
    expect billed(tower.bill(1204, "2025-02"), "water") == (28, 17_320)
  })
}
