// These tests run the real server on a simulated network, disk and clock. It starts on 2027-03-01.
import server/scenarios { anonymous }
import ./office { log_in, usual_rates }

fn with_server(scene: fn()) {
  scenarios.run(main, settings: office.manager_settings, scene)
}

test "the manager sets rates, whose tiers have to start at 0 and rise" with scenarios {
  with_server(() => {
    manager = log_in("manager")
    expect manager.put("/rates/2026-01", usual_rates).status() == 200
    expect anonymous().put("/rates/2026-01", usual_rates).status() == 401
    for (good, bad) in [(`"above":20`, `"above":0`), (`"above":0`, `"above":1`), ("10.5", "-1")] {
      expect manager.put("/rates/2026-01", usual_rates.replace(good, bad)).status() == 400
    }
  })
}
