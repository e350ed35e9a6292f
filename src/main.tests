// These tests run the real server on a simulated network, disk and clock. It starts on 2027-03-01.
import server/scenarios { anonymous }
import ./office { apartment_at, log_in, usual_rates }

fn with_server(scene: fn()) {
  scenarios.run(main, settings: office.manager_settings, scene)
}

test "the manager sets rates, whose tiers have to start at 0 and rise" with scenarios {
  with_server(() => {
    manager = log_in("manager")
    expect manager.put("/rates/2026-01", usual_rates).status() == 200
    expect anonymous().put("/rates/2026-01", usual_rates).status() == 401
    for (good, bad) in [(`"above":20`, `"above":0`), (`"above":0`, `"above":1`), ("10.5", "-1")] {
      expect manager.put("/rates/2026-01", usual_rates.replace(good, bad)).status() == 400
    }
  })
}

test "an apartment is registered with readings that fit its dials" with scenarios {
  with_server(() => {
    manager = log_in("manager")
    expect manager.put("/apartments/1203", apartment_at(9_999)).status() == 200
    expect manager.put("/apartments/1204", apartment_at(10_000)).status() == 400
    expect manager.put("/apartments/1204", apartment_at(5).replace("[15]", "[]")).status() == 400
    expect manager.put("/apartments/1200", apartment_at(5)).status() == 404

    listed = manager.get("/apartments")
    expect listed.int_at("apartments.size") == 1
    expect listed.int_at("apartments.0.water.reading") == 9_999
  })
}
