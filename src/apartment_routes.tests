// Scenes in which an apartment is registered again while its first round is open.
import server/scenarios
import ./scenes/office {
  Office, billed, findings, refusal, seasonal_at, swap_with_1204, taken_out_at, with_pair,
}

test "registering again keeps a replacement, and can't change the meter that has it"
    with scenarios {
  with_pair(tower => {
    replacement = `{"apartment":1203,"utility":"heating",` + taken_out_at(600) + "}"
    expect tower.manager.post("/rounds/2025-01/adjustments", replacement).status() == 200
    _ = tower.upload("2025-01", [(1203, 1_255)])
    _ = tower.upload_heating("2025-01", [(1203, 900)])
    expect tower.register(1203, seasonal_at(1_240)).status() == 200
    for water in [1_240, 1_241] {
      expect tower.register(1203, seasonal_at(water).replace("[15]", "[16]")).status() == 200
    }

    before = (tower.manager.get("/apartments").body, tower.review("2025-01").body)
    (from, to) = each((`"reading":0`, `"reading":10`), (`"digits":5`, `"digits":6`))
    expect refusal(tower.register(1203, seasonal_at(1_242).replace(from, to)))
      == "409 has_adjustment"
    expect (tower.manager.get("/apartments").body, tower.review("2025-01").body) == before

    expect tower.accept("2025-01").status() == 204
    bill = tower.bill(1203, "2025-01")
    expect billed(bill, "water") == (14, 9_200) and billed(bill, "heating") == (1_500, 149_270)
  })
}

fn approve_swap(tower: Office) {
  _ = tower.upload("2025-01", [(1203, 1_268), (1204, 1_252)])
  expect tower.decide("2025-01", [(1203, swap_with_1204)]).int_at("decided.size") == 2
}

fn water_usages(tower: Office) -> List<Int> {
  [1203, 1204].map(number => tower.bill(number, "2025-01").int_at("water.usage"))
}

test "registering the same dial again keeps an approved swap, whatever its history" with scenarios {
  with_pair(tower => {
    approve_swap(tower)
    body = seasonal_at(1_240).replace("[15]", each("[15]", "[90]"))
    expect tower.register(1203, body).status() == 200
    expect findings(tower.review("2025-01")).is_empty()
    expect tower.accept("2025-01").status() == 204
    expect water_usages(tower) == [12, 28]
  })
}
