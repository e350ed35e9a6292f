// Registering an apartment, registering it again and removing it.
import server/scenarios
import ./helpers/bodies { Apartment, Meter, apartment, seasons, swap_with, taken_out_at }
import ./helpers/office { Office, add_resident, open_office, with_server }
import ./helpers/replies { billed, findings, refusal }
import ./helpers/starts { both_lapsed, swap_january, with_pair }

test "an apartment is registered with readings that fit its dials" with scenarios {
  with_server(() => {
    tower = open_office([])
    expect tower.register(apartment(1203, 9_999)).status() == 200
    expect tower.register(apartment(1204, 10_000)).status() == 400
    expect tower.register(apartment(1204, 5, history: [])).status() == 400
    expect tower.register(apartment(1200, 5)).status() == 404

    listed = tower.manager.get("/apartments")
    expect listed.int_at("apartments.size") == 1
    expect listed.int_at("apartments.0.water.reading") == 9_999
  })
}

test "an apartment's meters show real readings and their months, and no estimates" with scenarios {
  with_pair(tower => {
    registered = tower.manager.get("/apartments").body
    tower.bill_month("2025-01", [])
    expect tower.manager.get("/apartments").body == registered

    tower.bill_month("2025-02", [(1203, 1_275)], heating: [(1203, 2_850)])
    shown = tower.manager.get("/apartments")
    expect shown.json_at("apartments.0.water") == `{"digits":4,"reading":1275,"history":[15,18,17]}`
    expect shown.json_at("apartments.0.heating")
      == `{"digits":5,"reading":2850,"history":[800,350,80,10,0,0,20,250,750,1350,1550,1300]}`
  })
}

test "registering again keeps a replacement, and can't change the meter that has it"
    with scenarios {
  with_pair(tower => {
    expect tower.adjust("2025-01", 1203, [taken_out_at(600)], :heating).status() == 200
    _ = tower.upload("2025-01", [(1203, 1_255)])
    _ = tower.upload("2025-01", heating: [(1203, 900)])
    expect tower.register(apartment(1203, 1_240, heating: seasons)).status() == 200
    for water in [1_240, 1_241] {
      expect tower.register(apartment(1203, water, history: [16], heating: seasons)).status() == 200
    }

    before = (tower.manager.get("/apartments").body, tower.review("2025-01").body)
    (digits, reading) = each((5, 10), (6, 0))
    heating = Meter { digits, reading, history: seasons }
    expect refusal(tower.register(Apartment { ..apartment(1203, 1_242), heating }))
      == "409 has_adjustment"
    expect (tower.manager.get("/apartments").body, tower.review("2025-01").body) == before

    expect tower.accept("2025-01").status() == 204
    bill = tower.bill(1203, "2025-01")
    expect billed(bill, "water") == (14, 9_200) and billed(bill, "heating") == (1_500, 149_270)
  })
}

test "a meter is registered with another dial once its replacement is undone" with scenarios {
  with_server(() => {
    tower = open_office([apartment(101, 500)])
    expect tower.adjust("2026-01", 101, [taken_out_at(509)]).status() == 200
    expect tower.register(apartment(101, 600)).contains("has_adjustment")
    expect tower.adjust("2026-01", 101, []).status() == 200
    expect tower.register(apartment(101, 600)).status() == 200
    tower.bill_month("2026-01", [(101, 612)])
    expect tower.bill(101, "2026-01").int_at("water.usage") == 12
  })
}

fn water_usages(tower: Office) -> List<Int> {
  [1203, 1204].map(number => tower.bill(number, "2025-01").int_at("water.usage"))
}

test "registering the same dial again keeps an approved swap, whatever its history" with scenarios {
  with_pair(tower => {
    swap_january(tower)
    again = apartment(1203, 1_240, history: [each(15, 90)], heating: seasons)
    expect tower.register(again).status() == 200
    expect findings(tower.review("2025-01")).is_empty()
    expect tower.accept("2025-01").status() == 204
    expect water_usages(tower) == [12, 28]
  })
}

test "another dial holds both sides of a swap, and each is released by itself" with scenarios {
  with_pair(tower => {
    swap_january(tower)
    expect tower.register(apartment(1203, 1_241, heating: seasons)).status() == 200
    expect findings(tower.review("2025-01")) == both_lapsed
    expect refusal(tower.accept("2025-01")) == "409 open_findings"
    expect refusal(tower.preview("2025-01")) == "409 open_findings"
    expect findings(tower.decide("2025-01", [(1203, "null")])) == ["1204 water lapsed"]
    expect findings(tower.decide("2025-01", [(1204, "null")])).is_empty()
    expect tower.accept("2025-01").status() == 204
    expect [1203, 1204].map(number => tower.bill(number, "2025-01").int_at("water.usage"))
      == [27, 12]
  })
}

test "an apartment that was registered by mistake can be removed until it's billed" with scenarios {
  with_server(() => {
    tower = open_office([apartment(101, 100), apartment(102, 700)])
    _ = add_resident(tower.manager, "ann", 101)
    _ = tower.upload("2026-01", [(101, 712), (102, 118)])
    _ = tower.decide("2026-01", [(101, swap_with(102))])
    expect tower.manager.delete("/apartments/101").contains("has_residents")
    expect tower.manager.delete("/apartments/102").status() == 204
    expect tower.manager.delete("/apartments/102").status() == 404
    expect tower.review("2026-01").int_at("findings.0.suggestions.size") == 0

    expect findings(tower.upload("2026-01", [(101, 112)])) == ["101 water lapsed"]
    _ = tower.decide("2026-01", [(101, "null")])
    expect tower.accept("2026-01").status() == 204
    expect tower.bill(102, "2026-01").status() == 404
    expect tower.manager.delete("/apartments/101").contains("has been billed")
  })
}
