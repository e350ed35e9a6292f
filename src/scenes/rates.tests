// Setting the rates, and looking them up. accepting.tests has what new rates do to an open round.
import json
import server/scenarios { anonymous }
import ./helpers/bodies { Rates, apartment, tariff, usual_rates }
import ./helpers/office { add_resident, open_office, with_server }

test "the manager sets rates, whose tiers have to start at 0 and rise" with scenarios {
  with_server(() => {
    tower = open_office([])
    good = usual_rates()
    expect tower.set_rates("2026-01", good).status() == 200
    expect anonymous().put("/rates/2026-01", json.encode(good)).status() == 401
    for bad in [
      Rates { ..good, water: tariff(1_000, [(0, 100), (0, 300)]) },
      Rates { ..good, water: tariff(1_000, [(1, 100), (20, 300)]) },
      Rates { ..good, heating: tariff(0, [(1, 10.5)]) },
      Rates { ..good, heating: tariff(0, [(0, -1)]) },
    ] {
      expect tower.set_rates("2026-01", bad).status() == 400
    }
  })
}

test "a resident can look up the rates" with scenarios {
  with_server(() => {
    rates = add_resident(open_office([apartment(101, 100)]).manager, "ann", 101).get("/rates")
    expect rates.text_at("periods.0.from") == "2026-01"
    expect rates.int_at("periods.0.rates.water.base") == 1_000
  })
}
