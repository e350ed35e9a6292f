// Setting the rates, and looking them up. accepting.tests has what new rates do to an open round.
import json
import server/scenarios { anonymous }
import ./helpers/bodies { Rates, apartment, readme_rates, tariff, usual_rates }
import ./helpers/office { add_resident, open_office, with_server }
import ./helpers/starts { with_pair }

test "the manager sets rates, whose tiers have to start at 0 and rise" with scenarios {
  with_server(() => {
    tower = open_office([])
    good = usual_rates()
    expect tower.set_rates("2026-01", good).status() == 200
    expect anonymous().put("/rates/2026-01", json.encode(good)).status() == 401
    for bad in [
      Rates { ..good, water: tariff(1_000, [(0, 100), (0, 300)]) },
      Rates { ..good, water: tariff(1_000, [(1, 100), (20, 300)]) },
      Rates { ..good, heating: tariff(0, [(1, 10.5)]) },
      Rates { ..good, heating: tariff(0, [(0, -1)]) },
    ] {
      expect tower.set_rates("2026-01", bad).status() == 400
    }
  })
}

test "a resident can look up the rates" with scenarios {
  with_server(() => {
    rates = add_resident(open_office([apartment(101, 100)]).manager, "ann", 101).get("/rates")
    expect rates.text_at("periods.0.from") == "2026-01"
    expect rates.int_at("periods.0.rates.water.base") == 1_000
  })
}

test "rates are listed by month, and each month is billed by the last that were set for it"
    with scenarios {
  with_pair(tower => {
    for (from, price) in [("2025-03", 120.0), ("2025-02", 110.0), ("2025-02", 100.0)] {
      expect tower.set_rates(from, readme_rates(heating_price: price)).status() == 200
    }

    schedule = tower.manager.get("/rates")
    periods = List.filled_by(schedule.int_at("periods.size"), i => {
      price = schedule.json_at("periods.{i}.rates.heating.tiers.0.price")
      "{schedule.text_at("periods.{i}.from")} {price}"
    })

    expect periods == ["2025-01 96.58", "2025-02 100.00", "2025-03 120.00"]
    for i, charge in [149_270, 129_400, 100_400, 46_400] {
      month = "2025-0{i + 1}"
      tower.bill_month(month, [])
      expect tower.bill(1203, month).int_at("heating.charge") == charge
    }
  })
}
