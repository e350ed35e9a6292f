// The steps that the scenes take. A scene runs the real server on a simulated network, disk and
// clock, which starts on 2027-03-01.
import json
import server/scenarios { Reply, TestClient, anonymous, as_user }
import ../../main as service
import ./bodies {
  Adjustment, Apartment, Move, Rates, Replacement, Utility, decisions_body, resident_body,
  upload_body, usual_rates,
}

pub const manager_settings: [Str] = ["MANAGER_NAME=manager", "MANAGER_PASSWORD=manager password"]

pub fn with_server(scene: fn()) {
  scenarios.run(service.main, settings: manager_settings, scene)
}

pub fn log_in(name: Str) -> TestClient {
  as_user(name)
    .with_login(anonymous().post("/login", "name={name}&password={name}+password", :form))
}

pub fn add_reader(manager: TestClient, name: Str) -> TestClient {
  body = json.object().put("name", name).put("password", "{name} password").finish()
  expect manager.post("/readers", body).status() == 201
  log_in(name)
}

pub fn add_resident(
  manager: TestClient,
  name: Str,
  number: Int,
  since: Str = "2026-01",
) -> TestClient {
  expect manager.post("/residents", resident_body(name, number, since)).status() == 201
  log_in(name)
}

pub fn user_id(manager: TestClient, name: Str) -> Text {
  users = manager.get("/users")
  at = List.filled_by(users.int_at("users.size"), i => users.text_at("users.{i}.name")).find(name)
    else panic("that user is listed")
  users.text_at("users.{at}.id")
}

pub data Office { manager: TestClient, reader: TestClient }

// Sets the rates, registers the apartments and adds a reader.
pub fn open_office(
  apartments: [Apartment],
  rates: Rates = usual_rates(),
  from: Str = "2026-01",
) -> Office {
  manager = log_in("manager")
  tower = Office { manager, reader: add_reader(manager, "reader") }
  expect tower.set_rates(from, rates).status() == 200
  for new in apartments { expect tower.register(new).status() == 200 }

  tower
}

pub fn Office.set_rates(self, month: Str, rates: Rates) -> Reply {
  @manager.put("/rates/{month}", json.encode(rates))
}

pub fn Office.register(self, new: Apartment) -> Reply {
  body = json.object().put("water", new.water).put("heating", new.heating).finish()
  @manager.put("/apartments/{new.number}", body)
}

// Each reading comes after its apartment's number.
pub fn Office.upload(
  self,
  month: Str,
  water: [(Int, Int)] = [],
  heating: [(Int, Int)] = [],
) -> Reply {
  @reader.post("/rounds/{month}/readings", upload_body(water, heating))
}

pub fn Office.review(self, month: Str) -> Reply { @manager.get("/rounds/{month}/review") }

// Sends a decision about each of these apartments' meters, with the latest revision.
pub fn Office.decide(
  self,
  month: Str,
  decisions: [(Int, Str)],
  utility: Utility = :water,
) -> Reply {
  body = decisions_body(@review(month).int_at("revision"), decisions, utility)
  @manager.post("/rounds/{month}/decisions", body)
}

// Sends an adjustment of one meter, with just the fields that are given.
pub fn Office.adjust(
  self,
  month: Str,
  number: Int,
  replacements: List<Replacement>? = none,
  utility: Utility = :water,
  retract_last_reading: Bool? = none,
  retract_replacements: Bool? = none,
  confirm: Bool? = none,
) -> Reply {
  adjustment = Adjustment {
    apartment: number,
    utility,
    retract_last_reading,
    retract_replacements,
    replacements,
    confirm,
  }

  @manager.post("/rounds/{month}/adjustments", json.encode(adjustment))
}

pub fn Office.preview_revision(self, month: Str, revision: Int) -> Reply {
  body = json.object().put("revision", revision).put("preview", true).finish()
  @manager.post("/rounds/{month}/accept", body)
}

pub fn Office.preview(self, month: Str) -> Reply {
  @preview_revision(month, @review(month).int_at("revision"))
}

pub fn Office.accept_revision(self, month: Str, revision: Int) -> Reply {
  @manager.post("/rounds/{month}/accept", json.object().put("revision", revision).finish())
}

pub fn Office.accept(self, month: Str) -> Reply {
  @accept_revision(month, @review(month).int_at("revision"))
}

// Uploads a round that has no findings, and accepts it.
pub fn Office.bill_month(self, month: Str, water: [(Int, Int)] = [], heating: [(Int, Int)] = []) {
  review = @upload(month, water, heating)
  expect review.int_at("findings.size") == 0
  expect @accept_revision(month, review.int_at("revision")).status() == 204
}

pub fn Office.bill(self, number: Int, month: Str) -> Reply {
  @manager.get("/apartments/{number}/bills/{month}")
}

pub fn Office.move(self, move: Move, number: Int = 1203) -> Reply {
  @manager.post("/apartments/{number}/moves", json.encode(move))
}
