// Steps that the scenes share. A scene runs the real server on a simulated network, disk and clock,
// which starts on 2027-03-01. Each file in this folder has the scenes on one subject.
import json
import server/scenarios { Reply, TestClient, anonymous, as_user }
import ../main as service
import ./bodies {
  Adjustment, Apartment, Move, Rates, Replacement, Utility, apartment, decisions_body, move_on,
  readme_rates, seasons, swap_with, upload_body, usual_rates,
}

pub const manager_settings: [Str] = ["MANAGER_NAME=manager", "MANAGER_PASSWORD=manager password"]

pub fn with_server(scene: fn()) {
  scenarios.run(service.main, settings: manager_settings, scene)
}

pub fn log_in(name: Str) -> TestClient {
  as_user(name)
    .with_login(anonymous().post("/login", "name={name}&password={name}+password", :form))
}

pub fn add_reader(manager: TestClient, name: Str) -> TestClient {
  body = json.object().put("name", name).put("password", "{name} password").finish()
  expect manager.post("/readers", body).status() == 201
  log_in(name)
}

pub fn add_resident(
  manager: TestClient,
  name: Str,
  number: Int,
  since: Str = "2026-01",
) -> TestClient {
  body = json.object()
    .put("name", name)
    .put("password", "{name} password")
    .put("apartment", number)
    .put("since", since)
    .finish()
  expect manager.post("/residents", body).status() == 201
  log_in(name)
}

pub data Office { manager: TestClient, reader: TestClient }

// Sets the rates, registers the apartments and adds a reader.
pub fn open_office(
  apartments: [Apartment],
  rates: Rates = usual_rates(),
  from: Str = "2026-01",
) -> Office {
  manager = log_in("manager")
  tower = Office { manager, reader: add_reader(manager, "reader") }
  expect tower.set_rates(from, rates).status() == 200
  for new in apartments { expect tower.register(new).status() == 200 }

  tower
}

// Runs the scene with README.md's rates from 2025-01, and with 1203 and 1204 registered alike.
pub fn with_pair(scene: fn(Office)) {
  pair = [apartment(1203, 1_240, heating: seasons), apartment(1204, 1_240, heating: seasons)]
  with_server(() => scene(open_office(pair, readme_rates(), from: "2025-01")))
}

pub fn Office.set_rates(self, month: Str, rates: Rates) -> Reply {
  @manager.put("/rates/{month}", json.encode(rates))
}

pub fn Office.register(self, new: Apartment) -> Reply {
  body = json.object().put("water", new.water).put("heating", new.heating).finish()
  @manager.put("/apartments/{new.number}", body)
}

// Each reading comes after its apartment's number.
pub fn Office.upload(
  self,
  month: Str,
  water: [(Int, Int)] = [],
  heating: [(Int, Int)] = [],
) -> Reply {
  @reader.post("/rounds/{month}/readings", upload_body(water, heating))
}

pub fn Office.review(self, month: Str) -> Reply { @manager.get("/rounds/{month}/review") }

pub fn Office.accept_revision(self, month: Str, revision: Int) -> Reply {
  @manager.post("/rounds/{month}/accept", json.object().put("revision", revision).finish())
}

pub fn Office.accept(self, month: Str) -> Reply {
  @accept_revision(month, @review(month).int_at("revision"))
}

pub fn Office.preview_revision(self, month: Str, revision: Int) -> Reply {
  body = json.object().put("revision", revision).put("preview", true).finish()
  @manager.post("/rounds/{month}/accept", body)
}

pub fn Office.preview(self, month: Str) -> Reply {
  @preview_revision(month, @review(month).int_at("revision"))
}

// Uploads a round that has no findings, and accepts it.
pub fn Office.bill_month(self, month: Str, water: [(Int, Int)] = [], heating: [(Int, Int)] = []) {
  review = @upload(month, water, heating)
  expect review.int_at("findings.size") == 0
  expect @accept_revision(month, review.int_at("revision")).status() == 204
}

pub fn Office.bill(self, number: Int, month: Str) -> Reply {
  @manager.get("/apartments/{number}/bills/{month}")
}

// Sends a decision about each of these apartments' meters, with the latest revision.
pub fn Office.decide(
  self,
  month: Str,
  decisions: [(Int, Str)],
  utility: Utility = :water,
) -> Reply {
  body = decisions_body(@review(month).int_at("revision"), decisions, utility)
  @manager.post("/rounds/{month}/decisions", body)
}

// Sends an adjustment of one meter, with just the fields that are given.
pub fn Office.adjust(
  self,
  month: Str,
  number: Int,
  replacements: List<Replacement>? = none,
  utility: Utility = :water,
  retract_last_reading: Bool? = none,
  retract_replacements: Bool? = none,
  confirm: Bool? = none,
) -> Reply {
  adjustment = Adjustment {
    apartment: number,
    utility,
    retract_last_reading,
    retract_replacements,
    replacements,
    confirm,
  }

  @manager.post("/rounds/{month}/adjustments", json.encode(adjustment))
}

// The usage of each month that a bill corrects, and then of its own.
pub fn months(bill: Reply, utility: Str) -> List<Int> {
  count = bill.int_at("{utility}.corrections.size")
  List.filled_by(count, i => bill.int_at("{utility}.corrections.{i}.usage"))
    + [bill.int_at("{utility}.usage")]
}

pub fn Office.heating_months(self, month: Str) -> List<Int> {
  months(@bill(1203, month), "heating")
}

pub fn user_id(manager: TestClient, name: Str) -> Text {
  users = manager.get("/users")
  at = List.filled_by(users.int_at("users.size"), i => users.text_at("users.{i}.name")).find(name)
    else panic("that user is listed")
  users.text_at("users.{at}.id")
}

pub fn Office.move(self, move: Move, number: Int = 1203) -> Reply {
  @manager.post("/apartments/{number}/moves", json.encode(move))
}

// Each of a review's findings, as in "1203 water too_low".
pub fn findings(review: Reply) -> List<Text> {
  List.filled_by(review.int_at("findings.size"), i => {
    ["apartment", "utility", "problem"].map(name => review.text_at("findings.{i}.{name}")).join(" ")
  })
}

// The usage and the charge of a bill's line, or of a correction.
pub fn billed(bill: Reply, path: Str) -> (Int, Int) {
  (bill.int_at("{path}.usage"), bill.int_at("{path}.charge"))
}

pub fn refusal(reply: Reply) -> Text { "{reply.status()} {reply.text_at("error")}" }

pub const both_lapsed: List<Text> = ["1203 water lapsed", "1204 water lapsed"]

// Uploads two usual readings for January 2025, and approves their swap.
pub fn swap_january(tower: Office) {
  _ = tower.upload("2025-01", [(1203, 1_268), (1204, 1_252)])
  expect tower.decide("2025-01", [(1203, swap_with(1204))]).int_at("decided.size") == 2
}

// Runs the scene once 1203 has read 1255 and 1500 in January 2025.
pub fn with_january_read(scene: fn(Office)) {
  with_pair(tower => {
    tower.bill_month("2025-01", [(1203, 1_255)], heating: [(1203, 1_500)])
    scene(tower)
  })
}

pub const moves_path = "/apartments/1203/moves"
pub const no_moves = `{"moves":[]}`

// Runs the scene once 1203's January and February have been estimated.
pub fn with_two_months_estimated(scene: fn(Office)) {
  with_server(() => {
    tower = open_office([apartment(1203, 1_240, heating: seasons)], readme_rates())
    for month in ["2026-01", "2026-02"] { tower.bill_month(month, []) }
    scene(tower)
  })
}

pub const the_move: Move = move_on("2026-03-10", 1_288, 3_008)
pub const second_move: Move = move_on("2026-04-15", 1_320, 3_725)

// The months of 1203's "bills" or "moves" that are listed for the client.
pub fn listed(client: TestClient, kind: Str) -> List<Text> {
  reply = client.get("/apartments/1203/{kind}")
  List.filled_by(reply.int_at("{kind}.size"), i => reply.text_at("{kind}.{i}.month"))
}
