// Registering an apartment, registering it again and removing it.
import server/scenarios
import ./office {
  Office, add_resident, apartment_at, billed, both_lapsed, findings, log_in, open_office, refusal,
  seasonal_at, swap_january, swap_with_102, taken_out_at, with_pair, with_server,
}

test "an apartment is registered with readings that fit its dials" with scenarios {
  with_server(() => {
    manager = log_in("manager")
    expect manager.put("/apartments/1203", apartment_at(9_999)).status() == 200
    expect manager.put("/apartments/1204", apartment_at(10_000)).status() == 400
    expect manager.put("/apartments/1204", apartment_at(5).replace("[15]", "[]")).status() == 400
    expect manager.put("/apartments/1200", apartment_at(5)).status() == 404

    listed = manager.get("/apartments")
    expect listed.int_at("apartments.size") == 1
    expect listed.int_at("apartments.0.water.reading") == 9_999
  })
}

test "registering again keeps a replacement, and can't change the meter that has it"
    with scenarios {
  with_pair(tower => {
    replacement = `{"apartment":1203,"utility":"heating",` + taken_out_at(600) + "}"
    expect tower.manager.post("/rounds/2025-01/adjustments", replacement).status() == 200
    _ = tower.upload("2025-01", [(1203, 1_255)])
    _ = tower.upload_heating("2025-01", [(1203, 900)])
    expect tower.register(1203, seasonal_at(1_240)).status() == 200
    for water in [1_240, 1_241] {
      expect tower.register(1203, seasonal_at(water).replace("[15]", "[16]")).status() == 200
    }

    before = (tower.manager.get("/apartments").body, tower.review("2025-01").body)
    (from, to) = each((`"reading":0`, `"reading":10`), (`"digits":5`, `"digits":6`))
    expect refusal(tower.register(1203, seasonal_at(1_242).replace(from, to)))
      == "409 has_adjustment"
    expect (tower.manager.get("/apartments").body, tower.review("2025-01").body) == before

    expect tower.accept("2025-01").status() == 204
    bill = tower.bill(1203, "2025-01")
    expect billed(bill, "water") == (14, 9_200) and billed(bill, "heating") == (1_500, 149_270)
  })
}

test "a meter is registered with another dial once its replacement is undone" with scenarios {
  with_server(() => {
    tower = open_office([(101, 500)])
    expect tower.replace("2026-01", 101, [(509, 0)]).status() == 200
    expect tower.manager.put("/apartments/101", apartment_at(600)).contains("has_adjustment")
    expect tower.replace("2026-01", 101, []).status() == 200
    expect tower.manager.put("/apartments/101", apartment_at(600)).status() == 200
    tower.bill_month("2026-01", [(101, 612)])
    expect tower.bill(101, "2026-01").int_at("water.usage") == 12
  })
}

fn water_usages(tower: Office) -> List<Int> {
  [1203, 1204].map(number => tower.bill(number, "2025-01").int_at("water.usage"))
}

test "registering the same dial again keeps an approved swap, whatever its history" with scenarios {
  with_pair(tower => {
    swap_january(tower)
    body = seasonal_at(1_240).replace("[15]", each("[15]", "[90]"))
    expect tower.register(1203, body).status() == 200
    expect findings(tower.review("2025-01")).is_empty()
    expect tower.accept("2025-01").status() == 204
    expect water_usages(tower) == [12, 28]
  })
}

test "another dial holds both sides of a swap, and each is released by itself" with scenarios {
  with_pair(tower => {
    swap_january(tower)
    expect tower.register(1203, seasonal_at(1_241)).status() == 200
    expect findings(tower.review("2025-01")) == both_lapsed
    expect refusal(tower.accept("2025-01")) == "409 open_findings"
    expect refusal(tower.preview("2025-01")) == "409 open_findings"
    expect findings(tower.decide("2025-01", [(1203, "null")])) == ["1204 water lapsed"]
    expect findings(tower.decide("2025-01", [(1204, "null")])).is_empty()
    expect tower.accept("2025-01").status() == 204
    expect [1203, 1204].map(number => tower.bill(number, "2025-01").int_at("water.usage"))
      == [27, 12]
  })
}

test "an apartment that was registered by mistake can be removed until it's billed" with scenarios {
  with_server(() => {
    tower = open_office([(101, 100), (102, 700)])
    _ = add_resident(tower.manager, "ann", 101)
    _ = tower.upload("2026-01", [(101, 712), (102, 118)])
    _ = tower.decide("2026-01", [(101, swap_with_102)])
    expect tower.manager.delete("/apartments/101").contains("has_residents")
    expect tower.manager.delete("/apartments/102").status() == 204
    expect tower.manager.delete("/apartments/102").status() == 404
    expect tower.review("2026-01").int_at("findings.0.suggestions.size") == 0

    expect office.findings(tower.upload("2026-01", [(101, 112)])) == ["101 water lapsed"]
    _ = tower.decide("2026-01", [(101, "null")])
    expect tower.accept("2026-01").status() == 204
    expect tower.bill(102, "2026-01").status() == 404
    expect tower.manager.delete("/apartments/101").contains("has been billed")
  })
}
