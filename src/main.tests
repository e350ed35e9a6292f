// These tests run the real server on a simulated network, disk and clock. It starts on 2027-03-01.
import server/access_test { Customer }
import server/request_search
import server/scenarios { anonymous, start }
import server/two_worlds
import ./scenes/office {
  Office, add_reader, add_resident, apartment_at, log_in, open_office, taken_out_at, usual_rates,
  with_server,
}
import ./search_server

test "a resident sees only their own apartment's bills, from when they moved in" with scenarios {
  with_server(() => {
    tower = open_office([(101, 100), (102, 100)])
    ann = add_resident(tower.manager, "ann", 101, since: "2026-02")
    for month in ["2026-01", "2026-02"] { tower.bill_month(month, []) }
    expect ann.get("/apartments/101/bills").body == `{"bills":[{"month":"2026-02","total":2500}]}`
    expect ann.get("/apartments/101/bills/2026-02").status() == 200
    expect ann.get("/apartments/101/bills/2026-01").status() == 404
    expect ann.get("/apartments/102/bills/2026-02").status() == 404
    expect ann.get("/apartments/102/bills").int_at("bills.size") == 0
    expect tower.reader.get("/apartments/101/bills/2026-02").status() == 404
  })
}

test "a leaver keeps their own bills, and sees none after their last month" with scenarios {
  with_server(() => {
    tower = office.open_readme_office()
    ann = add_resident(tower.manager, "ann", 1203)
    for month in ["2026-01", "2026-02", "2026-03"] { tower.bill_month(month, []) }
    id = office.user_id(tower.manager, "ann")
    residence = `{"apartment":1203,"since":"2026-01","until":"2026-02"}`
    user = tower.manager.put("/residents/{id}/until", office.until("2026-02"))
    expect user.status() == 200
    expect user.body
      == `{"id":"ID","name":"ann","role":0,"residence":`.replace("ID", id) + residence + "}"

    for restarts in [false, true] {
      if restarts { start([]) }
      expect tower.manager.get("/users").body.contains(residence)
      expect ann.get("/apartments/1203/bills").body
        == `{"bills":[{"month":"2026-02","total":14180},{"month":"2026-01","total":14180}]}`
      expect ann.get("/apartments/1203/bills/2026-03").status() == 404
      expect tower.bill(1203, "2026-03").status() == 200
    }

    cleared = tower.manager.put("/residents/{id}/until", office.until(none))
    expect cleared.json_at("residence") == `{"apartment":1203,"since":"2026-01"}`
    expect ann.get("/apartments/1203/bills/2026-03").status() == 200
  })
}

test "nothing that a leaver is sent depends on the next household's bills" with scenarios {
  two_worlds.run(with_server, worlds => {
    tower = open_office([(101, 100)])
    leaver = add_resident(tower.manager, "bo", 101)
    path = "/residents/{office.user_id(tower.manager, "bo")}/until"
    expect tower.manager.put(path, office.until("2026-01")).status() == 200
    tower.bill_month("2026-01", [])
    _ = worlds.secretly_either(
      owner: add_resident(tower.manager, "ann", 101, since: "2026-02"),
      outsiders: [leaver],
      () => tower.upload("2026-02", [(101, 125)]),
      () => tower.upload("2026-02", [(101, 140)]),
    )
    expect tower.accept("2026-02").status() == 204
    worlds.also_get([
      "/apartments/101/bills", "/apartments/101/bills/2026-01", "/apartments/101/bills/2026-02",
    ])
  })
}

test "after a move, nothing that the leaver is sent depends on the newcomer's usage"
    with scenarios {
  two_worlds.run(with_server, worlds => {
    tower = open_office([(101, 100)])
    leaver = add_resident(tower.manager, "bo", 101)
    tower.bill_month("2026-01", [])
    expect tower.move(office.move_on("2026-02-10", 120, 0), 101).status() == 201
    _ = worlds.secretly_either(
      owner: add_resident(tower.manager, "ann", 101, since: "2026-02"),
      outsiders: [leaver],
      () => tower.upload("2026-02", [(101, 125)]),
      () => tower.upload("2026-02", [(101, 140)]),
    )
    expect tower.accept("2026-02").status() == 204
    next_move = office.move_on("2026-03-20", 145, 0)
    _ = leaver.post("/apartments/101/moves", office.previewed(next_move))
    expect tower.move(next_move, 101).status() == 201
    worlds.also_get([
      "/apartments/101/bills", "/apartments/101/bills/2026-02", "/apartments/101/moves",
    ])
  })
}

test "nothing that a resident is sent depends on a neighbor's bills" with scenarios {
  two_worlds.run(with_server, worlds => {
    tower = open_office([(101, 100), (102, 100)])
    (ann, bo) = (add_resident(tower.manager, "ann", 101), add_resident(tower.manager, "bo", 102))
    _ = worlds.secretly_either(
      owner: bo,
      outsiders: [ann, anonymous()],
      () => tower.upload("2026-01", [(101, 112), (102, 130)]),
      () => tower.upload("2026-01", [(101, 112)]),
    )
    expect tower.accept("2026-01").status() == 204
    tower.bill_month("2026-02", [(102, 150)])
    worlds.also_get(["/apartments/102/bills", "/apartments/102/bills/2026-02"])
  })
}

test "after a move with real readings, a newcomer learns nothing of earlier bills" with scenarios {
  two_worlds.run(with_server, worlds => {
    tower = open_office([(101, 100)])
    newcomer = add_resident(tower.manager, "ann", 101, since: "2026-02")
    _ = worlds.secretly_either(
      owner: tower.manager,
      outsiders: [newcomer],
      () => tower.upload("2026-01", [(101, 115)]),
      () => tower.upload("2026-01", [(101, 120)]),
    )
    expect tower.accept("2026-01").status() == 204

    // The newcomer uses 15 in either world.
    moved_in_at = tower.bill(101, "2026-01").int_at("water.reading")
    _ = tower.replace("2026-02", 101, [(moved_in_at, 0)])
    tower.bill_month("2026-02", [(101, 15)])
    _ = newcomer.post(
      "/apartments/101/moves",
      office.previewed(office.move_on("2026-03-10", 20, 0)),
    )
    _ = newcomer.delete("/apartments/101")
    _ = newcomer.post("/rounds/2026-01/decisions", office.water_decisions(0, [(101, "null")]))
    worlds.also_get(["/apartments/101/bills", "/apartments/101/bills/2026-01"])
  })
}

test "last year's figure tells a newcomer nothing of the previous household" with scenarios {
  two_worlds.run(with_server, worlds => {
    tower = open_office([(101, 100)])
    newcomer = add_resident(tower.manager, "ann", 101, since: "2027-01")
    _ = worlds.secretly_either(
      owner: tower.manager,
      outsiders: [newcomer],
      () => tower.upload("2026-01", [(101, 115)]),
      () => tower.upload("2026-01", [(101, 120)]),
    )
    expect tower.accept("2026-01").status() == 204
    for month in 2..=12 { tower.bill_month("2026-{month.zero_pad(2)}", []) }

    // The closing bill corrects February by a different figure in each world.
    expect tower.move(office.move_on("2027-01-10", 292, 0), 101).status() == 201
    tower.bill_month("2027-01", [(101, 302)])
    tower.bill_month("2027-02", [(101, 317)])
    _ = newcomer.delete("/apartments/101")
    _ = newcomer.post("/rounds/2026-01/decisions", office.water_decisions(0, [(101, "null")]))
    _ = Office { manager: newcomer, reader: newcomer }.replace("2027-03", 101, [(320, 0)])
    worlds.also_get(["/apartments/101/bills/2027-01", "/apartments/101/bills/2027-02"])
  })
}

// This is where rule 10 in NOTES.md stops, if no move is recorded. README.md says so.
test "a newcomer sees the months that their bill corrects, as does a leaver with no last month"
    with scenarios {
  with_server(() => {
    tower = open_office([(101, 100)])
    leaver = add_resident(tower.manager, "bo", 101)
    newcomer = add_resident(tower.manager, "ann", 101, since: "2026-02")
    tower.bill_month("2026-01", [])
    tower.bill_month("2026-02", [(101, 140)])
    path = "/apartments/101/bills/2026-02"
    expect newcomer.get("/apartments/101/bills/2026-01").status() == 404
    expect newcomer.get(path).json_at("water.corrections.0")
      == `{"month":"2026-01","billed_usage":15,"billed_charge":2500,"usage":20,"charge":3000}`

    expect leaver.get(path).status() == 200
    expect tower.manager.delete("/users/{office.user_id(tower.manager, "bo")}").status() == 204
    expect leaver.get(path).status() == 401
  })
}

// The access tests and the request search find each route by themselves. Their households share
// this tower. Their readers are added here, since the access test can't have a reader try the
// request that adds them.
fn open_shared_tower() {
  tower = open_office([(1101, 100), (1102, 700), (1103, 9_990), (1104, 9_990)])
  for number in [1101, 1102] { _ = add_reader(tower.manager, "reader-{number}") }
  replacement = `{"apartment":1104,"utility":"heating",` + taken_out_at(0) + "}"
  expect tower.manager.post("/rounds/2026-01/adjustments", replacement).status() == 200
  tower.bill_month("2026-01", [(1101, 112), (1103, 9_995)])
}

fn with_shared_tower(scene: fn()) {
  with_server(() => {
    open_shared_tower()
    scene()
  })
}

// Leaves the month open with each kind of decision and adjustment.
fn work_on_round(tower: Office, open: Str) {
  expect tower.upload(open, []).status() == 200
  expect tower.manager.delete("/rounds/{open}").status() == 204
  expect tower.upload(open, [(1101, 730), (1102, 145), (1104, 20)]).status() == 200
  adjustments: List<Str> = [
    `{"apartment":1103,"utility":"water","retract_last_reading":true,"retract_replacements":false,"replacements":[{"old_reading":9,"old_movement":"rollover","new_digits":4,"new_reading":0}],"confirm":false}`,
    `{"apartment":1104,"utility":"heating","retract_replacements":true}`,
    `{"apartment":1103,"utility":"heating","retract_last_reading":false,"replacements":[{"old_reading":3,"old_movement":"forward","new_digits":5,"new_reading":0}],"confirm":true}`,
  ]
  for adjustment in adjustments {
    expect tower.manager.post("/rounds/{open}/adjustments", adjustment).status() == 200
  }

  decisions: List<(Int, Str)> = [
    (1101, `{"type":"confirm"}`),
    (1104, `{"type":"rollover"}`),
    (1102, `{"type":"estimate"}`),
    (1101, `{"type":"swap","apartment":1102}`),
    (1104, `{"type":"correct","reading":21,"movement":"rollover"}`),
  ]
  for decision in decisions { expect tower.decide(open, [decision]).status() == 200 }
}

// A move on the month's tenth day, with every field.
fn full_move(month: Str, water: Int, is_preview: Bool) -> Text {
  `{"date":"MONTH-10","water":{"reading":WATER,"movement":{"full_turns":1},"confirm":true},"heating":{"reading":0,"movement":"forward","confirm":true},"preview":PREVIEW}`
    .replace("MONTH", month)
    .replace("WATER", "{water}")
    .replace("PREVIEW", "{is_preview}")
}

fn set_up_household(name: Str) -> Customer {
  manager = log_in("manager")
  number = if name == access_test.names[0] { 1101 } else { 1102 }
  tower = Office { manager, reader: log_in("reader-{number}") }
  billed = manager.get("/rounds").int_at("accepted.size")
  expect tower.move(full_move("2026-0{billed + 1}", 5, true), 1104).status() == 200
  expect tower.move(
    full_move("2026-0{billed + 1}", if number == 1101 { 117 } else { 123 }, false),
    number,
  ).status() == 201
  work_on_round(tower, "2026-0{billed + 1}")
  expect manager.put("/rates/2026-09", usual_rates).status() == 200
  expect manager.put("/apartments/{number + 100}", apartment_at(0)).status() == 200

  resident = add_resident(manager, name, number)
  id = anonymous().post("/login", "name={name}&password={name}+password", :form).text_at("id")
  expect manager.put("/residents/{id}/until", office.until("2026-12")).status() == 200
  expect resident.get("/apartments/{number}/bills").int_at("bills.size") == billed
  expect resident.get("/apartments/{number}/bills/2026-01").status() == 200
  expect resident.get("/apartments/{number}/moves").int_at("moves.size") == 1
  spare = log_in(name)

  // This only works once, so it comes last, when everyone who has to try it first can sign in.
  temporary = manager.post("/readers", `{"name":"temporary","password":"a long password"}`)
  expect manager.delete("/users/{temporary.text_at("id")}").status() == 204
  Customer {
    people: [resident],
    staff: [manager, tower.reader],
    staff_only: [
      "/rounds/*",
      "/users/*",
      "/readers",
      "/residents",
      "/residents/:id/until",
      "/apartments",
      "/apartments/:number",
      "PUT /rates/:month",
      "POST /apartments/:number/moves",
    ],
    refused: [
      (tower.reader, "POST PUT DELETE /* except /rounds/:month/readings /login /logout /password"),
    ],
    leavers: [(spare, spare.new_request("POST", "/logout", ""))],
  }
}

// This goes on to accept that month as estimates, and leaves the next one open.
fn set_up_billed_household(name: Str) -> Customer {
  household = set_up_household(name)
  manager = household.staff[0]
  tower = Office { manager, reader: manager }
  month = manager.get("/rounds").int_at("accepted.size") + 1
  expect manager.delete("/rounds/2026-0{month}").status() == 204
  tower.bill_month("2026-0{month}", [])
  expect tower.upload("2026-0{month + 1}", [(1101, 150)]).status() == 200
  household
}

test "each route keeps households apart, and the office's routes from residents" with scenarios {
  set_time_limit(5m)
  access_test.run(with_shared_tower, set_up_household, [
    :shared("GET /rates"),
    :untested("POST /rounds/:month/accept"),  // The next test has this.
  ])
}

// This is a test of its own, since accepting a round for one household rightly adds a bill to the
// other's list.
test "no resident or reader gets anywhere with accepting a round" with scenarios {
  set_time_limit(5m)
  access_test.run(with_shared_tower, set_up_billed_household, [
    :untested("/* except /rounds/:month/accept /apartments/:number/bills/:month"),
  ])
}

fn with_searched_tower(scene: fn()) {
  scenarios.run(search_server.main, settings: office.manager_settings, () => {
    open_shared_tower()
    scene()
  })
}

fn set_up_for_search(name: Str) -> Customer {
  household = set_up_billed_household(name)
  manager = household.staff[0]
  month = manager.get("/rounds").text_at("open")
  expect manager.put("/apartments/1301", apartment_at(0)).status() == 200
  expect manager.delete("/apartments/1301").status() == 204
  expect Office { manager, reader: manager }.replace(month, 1102, [(750, 0)]).status() == 200
  leaving = if name == access_test.names[0] { 1201 } else { 1202 }
  expect manager.post("/apartments/{leaving}/move-next", full_move(month, 5, false)).status() == 201
  body = `{"decisions":[{"apartment":1101,"utility":"water","decision":DECISION}]}`
  for decision in [`{"type":"confirm"}`, `{"type":"correct","reading":151}`] {
    reply = manager.post("/rounds/{month}/decide-latest", body.replace("DECISION", decision))
    expect reply.status() == 200
  }

  household
}

// This sends generated requests, and fails if one breaks a rule in state.stet, panics or gets
// a 500.
test "no sequence of requests breaks a rule" (seed: request_search.Seed) with scenarios {
  set_time_limit(120s)
  stood_in_for: List<Str> = [
    "POST /rounds/:month/decisions",
    "POST /rounds/:month/accept",
    "POST /apartments/:number/moves",
  ]
  request_search.run(
    with_searched_tower,
    seed,
    set_up_for_search,
    except: stood_in_for,
    requests: 200,
  )
}
