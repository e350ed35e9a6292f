// Setting the rates, and looking them up. accepting.tests has what new rates do to an open round.
import server/scenarios { anonymous }
import ./office { add_resident, log_in, open_office, usual_rates, with_server }

test "the manager sets rates, whose tiers have to start at 0 and rise" with scenarios {
  with_server(() => {
    manager = log_in("manager")
    expect manager.put("/rates/2026-01", usual_rates).status() == 200
    expect anonymous().put("/rates/2026-01", usual_rates).status() == 401
    for (good, bad) in [(`"above":20`, `"above":0`), (`"above":0`, `"above":1`), ("10.5", "-1")] {
      expect manager.put("/rates/2026-01", usual_rates.replace(good, bad)).status() == 400
    }
  })
}

test "a resident can look up the rates" with scenarios {
  with_server(() => {
    rates = add_resident(open_office([(101, 100)]).manager, "ann", 101).get("/rates")
    expect rates.text_at("periods.0.from") == "2026-01"
    expect rates.int_at("periods.0.rates.water.base") == 1_000
  })
}
