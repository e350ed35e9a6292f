// Which readings a review reports.
import server/scenarios
import ./helpers/bodies { apartment, confirm, seasons }
import ./helpers/office { open_office, with_server }
import ./helpers/replies { billed, findings }
import ./helpers/starts { with_pair }

test "a review reports odd readings, and what it will estimate" with scenarios {
  with_server(() => {
    tower = open_office(List.filled_by(7, i => apartment(101 + i, 500)))
    readings = [(101, 10_515), (102, 499), (103, 536), (104, 501), (105, 535), (106, 502)]
    review = tower.upload("2026-01", readings)
    expect review.int_at("findings.size") == 4
    for i, problem in ["off_dial", "backwards", "too_high", "too_low"] {
      expect review.int_at("findings.{i}.apartment") == 101 + i
      expect review.text_at("findings.{i}.problem") == problem
    }

    expect review.contains(`{"apartment":107,"utility":"water","usage":15}`)
    expect tower.manager.get("/rounds/2026-01/review").body == review.body
  })
}

test "a dial that went right round between readings is reported, and billed in full"
    with scenarios {
  with_server(() => {
    tower = open_office([apartment(101, 100, history: [350], digits: 3)])
    for month in ["2026-01", "2026-02", "2026-03"] { tower.bill_month(month, []) }

    // It has measured 1,750, and 750 would be usual too.
    review = tower.upload("2026-04", [(101, 850)])
    expect review.int_at("findings.size") == 1
    expect review.text_at("findings.0.problem") == "ambiguous"
    expect review.text_at("findings.0.suggestions.0.cause") == "rollover"
    decision = review.json_at("findings.0.suggestions.0.decision")
    expect tower.decide("2026-04", [(101, decision)]).int_at("decided.0.usage") == 1_750
    expect tower.accept("2026-04").status() == 204

    april = tower.bill(101, "2026-04")
    expect april.int_at("water.usage") == 437 and april.int_at("water.corrections.0.usage") == 438
  })
}

test "a stopped water meter is reported for as long as 3 m³ is expected" with scenarios {
  with_pair(tower => {
    expect tower.register(apartment(1203, 1_240, history: [11], heating: seasons)).status() == 200
    for (month, expected) in [("2025-01", 11), ("2025-02", 6), ("2025-03", 4)] {
      review = tower.upload(month, [(1203, 1_240)])
      expect findings(review) == ["1203 water too_low"]
      expect review.int_at("findings.0.expected") == expected
      _ = tower.decide(month, [(1203, confirm)])
      expect tower.accept(month).status() == 204
      expect billed(tower.bill(1203, month), "water") == (0, 1_080)
    }

    expect findings(tower.upload("2025-04", [(1203, 1_240)])).is_empty()
  })
}

test "a little water is usual, and so is none where under 3 m³ is expected, or no heat"
    with scenarios {
  (usual, used, is_reported) = each((11, 1, false), (2, 0, false), (3, 0, true))
  with_pair(tower => {
    expect tower.register(apartment(1203, 1_240, history: [usual], heating: [400])).status() == 200
    _ = tower.upload("2025-01", heating: [(1203, 0)])
    expect findings(tower.upload("2025-01", [(1203, 1_240 + used)]))
      == if is_reported { ["1203 water too_low"] } else { [] }
  })
}
