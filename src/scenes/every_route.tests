// The tests that try every route: as each kind of caller, and with generated requests.
import json
import server/access_test { Customer }
import server/request_search
import server/scenarios { anonymous }
import ./helpers/bodies {
  Closing, Move, Replacement, apartment, confirm, swap_with, taken_out_at, until, usual_rates,
}
import ./helpers/office {
  Office, add_reader, add_resident, log_in, manager_settings, open_office, with_server,
}
import ./helpers/search_server

// The access tests and the request search find each route by themselves. Their households share
// this tower. Their readers are added here, since the access test can't have a reader try the
// request that adds them.
fn open_shared_tower() {
  tower = open_office([
    apartment(1101, 100),
    apartment(1102, 700),
    apartment(1103, 9_990),
    apartment(1104, 9_990),
  ])
  for number in [1101, 1102] { _ = add_reader(tower.manager, "reader-{number}") }
  expect tower.adjust("2026-01", 1104, [taken_out_at(0)], :heating).status() == 200
  tower.bill_month("2026-01", [(1101, 112), (1103, 9_995)])
}

fn with_shared_tower(scene: fn()) {
  with_server(() => {
    open_shared_tower()
    scene()
  })
}

// Leaves the month open with each kind of decision and adjustment.
fn work_on_round(tower: Office, open: Str) {
  expect tower.upload(open, []).status() == 200
  expect tower.manager.delete("/rounds/{open}").status() == 204
  expect tower.upload(open, [(1101, 730), (1102, 145), (1104, 20)]).status() == 200
  rolled_over = Replacement { ..taken_out_at(9, new_digits: 4), old_movement: :rollover }
  went_forward = Replacement { ..taken_out_at(3), old_movement: :forward }
  replies = [
    tower.adjust(
      open,
      1103,
      [rolled_over],
      retract_last_reading: true,
      retract_replacements: false,
      confirm: false,
    ),
    tower.adjust(open, 1104, utility: :heating, retract_replacements: true),
    tower.adjust(open, 1103, [went_forward], :heating, retract_last_reading: false, confirm: true),
  ]
  for reply in replies { expect reply.status() == 200 }

  decisions: List<(Int, Str)> = [
    (1101, confirm),
    (1104, `{"type":"rollover"}`),
    (1102, `{"type":"estimate"}`),
    (1101, swap_with(1102)),
    (1104, `{"type":"correct","reading":21,"movement":"rollover"}`),
  ]
  for decision in decisions { expect tower.decide(open, [decision]).status() == 200 }
}

// A move on the month's tenth day, with every field.
fn full_move(month: Str, water: Int, is_preview: Bool) -> Move {
  Move {
    date: "{month}-10",
    water: Closing { reading: water, movement: :full_turns(1), confirm: true },
    heating: Closing { reading: 0, movement: :forward, confirm: true },
    preview: is_preview,
  }
}

fn set_up_household(name: Str) -> Customer {
  manager = log_in("manager")
  number = if name == access_test.names[0] { 1101 } else { 1102 }
  tower = Office { manager, reader: log_in("reader-{number}") }
  billed = manager.get("/rounds").int_at("accepted.size")
  expect tower.move(full_move("2026-0{billed + 1}", 5, true), 1104).status() == 200
  expect tower.move(
    full_move("2026-0{billed + 1}", if number == 1101 { 117 } else { 123 }, false),
    number,
  ).status() == 201
  work_on_round(tower, "2026-0{billed + 1}")
  expect tower.set_rates("2026-09", usual_rates()).status() == 200
  expect tower.register(apartment(number + 100, 0)).status() == 200

  resident = add_resident(manager, name, number)
  id = anonymous().post("/login", "name={name}&password={name}+password", :form).text_at("id")
  expect manager.put("/residents/{id}/until", until("2026-12")).status() == 200
  expect resident.get("/apartments/{number}/bills").int_at("bills.size") == billed
  expect resident.get("/apartments/{number}/bills/2026-01").status() == 200
  expect resident.get("/apartments/{number}/moves").int_at("moves.size") == 1
  spare = log_in(name)

  // This only works once, so it comes last, when everyone who has to try it first can sign in.
  temporary = manager.post("/readers", `{"name":"temporary","password":"a long password"}`)
  expect manager.delete("/users/{temporary.text_at("id")}").status() == 204
  Customer {
    people: [resident],
    staff: [manager, tower.reader],
    staff_only: [
      "/rounds/*",
      "/users/*",
      "/readers",
      "/residents",
      "/residents/:id/until",
      "/apartments",
      "/apartments/:number",
      "PUT /rates/:month",
      "POST /apartments/:number/moves",
    ],
    refused: [
      (tower.reader, "POST PUT DELETE /* except /rounds/:month/readings /login /logout /password"),
    ],
    leavers: [(spare, spare.new_request("POST", "/logout", ""))],
  }
}

// This goes on to accept that month as estimates, and leaves the next one open.
fn set_up_billed_household(name: Str) -> Customer {
  household = set_up_household(name)
  manager = household.staff[0]
  tower = Office { manager, reader: manager }
  month = manager.get("/rounds").int_at("accepted.size") + 1
  expect manager.delete("/rounds/2026-0{month}").status() == 204
  tower.bill_month("2026-0{month}", [])
  expect tower.upload("2026-0{month + 1}", [(1101, 150)]).status() == 200
  household
}

test "each route keeps households apart, and the office's routes from residents" with scenarios {
  set_time_limit(5m)
  access_test.run(with_shared_tower, set_up_household, [
    :shared("GET /rates"),
    :untested("POST /rounds/:month/accept"),  // The next test has this.
  ])
}

// This is a test of its own, since accepting a round for one household rightly adds a bill to the
// other's list.
test "no resident or reader gets anywhere with accepting a round" with scenarios {
  set_time_limit(5m)
  access_test.run(with_shared_tower, set_up_billed_household, [
    :untested("/* except /rounds/:month/accept /apartments/:number/bills/:month"),
  ])
}

fn with_searched_tower(scene: fn()) {
  scenarios.run(search_server.main, settings: manager_settings, () => {
    open_shared_tower()
    scene()
  })
}

fn set_up_for_search(name: Str) -> Customer {
  household = set_up_billed_household(name)
  manager = household.staff[0]
  month = manager.get("/rounds").text_at("open")
  tower = Office { manager, reader: manager }
  expect tower.register(apartment(1301, 0)).status() == 200
  expect manager.delete("/apartments/1301").status() == 204
  expect tower.adjust(month, 1102, [taken_out_at(750)]).status() == 200
  leaving = if name == access_test.names[0] { 1201 } else { 1202 }
  move = json.encode(full_move(month, 5, false))
  expect manager.post("/apartments/{leaving}/move-next", move).status() == 201
  for decision in [confirm, `{"type":"correct","reading":151}`] {
    row = json.object().put("apartment", 1101).put("utility", "water").raw("decision", decision)
    body = json.object().raw_list("decisions", [row.finish()]).finish()
    expect manager.post("/rounds/{month}/decide-latest", body).status() == 200
  }

  household
}

// This sends generated requests, and fails if one breaks a rule in state_rules.stet, panics or gets
// a 500.
test "no sequence of requests breaks a rule" (seed: request_search.Seed) with scenarios {
  set_time_limit(120s)
  stood_in_for: List<Str> = [
    "POST /rounds/:month/decisions",
    "POST /rounds/:month/accept",
    "POST /apartments/:number/moves",
  ]
  request_search.run(
    with_searched_tower,
    seed,
    set_up_for_search,
    except: stood_in_for,
    requests: 200,
  )
}
