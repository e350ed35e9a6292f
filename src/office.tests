// Steps that the scenes in main.tests share.
import json
import server/scenarios { TestClient, anonymous, as_user }

pub const manager_settings: [Str] = ["MANAGER_NAME=manager", "MANAGER_PASSWORD=manager password"]

pub fn log_in(name: Str) -> TestClient {
  as_user(name)
    .with_login(anonymous().post("/login", "name={name}&password={name}+password", :form))
}

// Water costs 1,000 won a month, and 100 won a unit up to 20 units and 300 after that.
pub const usual_rates = `{"water":{"base":1000,"tiers":[{"above":0,"price":100},{"above":20,"price":300}]},"heating":{"base":0,"tiers":[{"above":0,"price":10.5}]}}`

// The water meter has four digits and has used 15 a month. The heating meter stands unused at 0.
pub fn apartment_at(water: Int) -> Text {
  `{"water":{"digits":4,"reading":WATER,"history":[15]},"heating":{"digits":5,"reading":0,"history":[0]}}`.replace(
    "WATER",
    "{water}",
  )
}

pub fn add_reader(manager: TestClient, name: Str) -> TestClient {
  body = json.object().put("name", name).put("password", "{name} password").finish()
  expect manager.post("/readers", body).status() == 201
  log_in(name)
}

pub fn add_resident(
  manager: TestClient,
  name: Str,
  apartment: Int,
  since: Str = "2026-01",
) -> TestClient {
  body = json.object()
    .put("name", name)
    .put("password", "{name} password")
    .put("apartment", apartment)
    .put("since", since)
    .finish()
  expect manager.post("/residents", body).status() == 201
  log_in(name)
}
