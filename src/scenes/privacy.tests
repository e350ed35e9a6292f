// Who sees which bills. every_route.tests tries each route as each kind of caller.
import json
import server/scenarios { anonymous, start }
import server/two_worlds
import ./helpers/bodies { apartment, decisions_body, move_on, readme_rates, taken_out_at, until }
import ./helpers/office { Office, add_resident, open_office, user_id, with_server }
import ./helpers/starts {
  listed, moves_path, no_moves, second_move, the_move, with_two_months_estimated,
}

test "a resident sees only their own apartment's bills, from when they moved in" with scenarios {
  with_server(() => {
    tower = open_office([apartment(101, 100), apartment(102, 100)])
    ann = add_resident(tower.manager, "ann", 101, since: "2026-02")
    for month in ["2026-01", "2026-02"] { tower.bill_month(month, []) }
    expect ann.get("/apartments/101/bills").body == `{"bills":[{"month":"2026-02","total":2500}]}`
    expect ann.get("/apartments/101/bills/2026-02").status() == 200
    expect ann.get("/apartments/101/bills/2026-01").status() == 404
    expect ann.get("/apartments/102/bills/2026-02").status() == 404
    expect ann.get("/apartments/102/bills").int_at("bills.size") == 0
    expect tower.reader.get("/apartments/101/bills/2026-02").status() == 404
  })
}

test "a leaver keeps their own bills, and sees none after their last month" with scenarios {
  with_server(() => {
    tower = open_office([apartment(1203, 1_240)], readme_rates())
    ann = add_resident(tower.manager, "ann", 1203)
    for month in ["2026-01", "2026-02", "2026-03"] { tower.bill_month(month, []) }
    id = user_id(tower.manager, "ann")
    residence = `{"apartment":1203,"since":"2026-01","until":"2026-02"}`
    user = tower.manager.put("/residents/{id}/until", until("2026-02"))
    expect user.status() == 200
    expect user.body == `{"id":"` + id + `","name":"ann","role":0,"residence":` + residence + "}"

    for restarts in [false, true] {
      if restarts { start([]) }
      expect tower.manager.get("/users").body.contains(residence)
      expect ann.get("/apartments/1203/bills").body
        == `{"bills":[{"month":"2026-02","total":14180},{"month":"2026-01","total":14180}]}`
      expect ann.get("/apartments/1203/bills/2026-03").status() == 404
      expect tower.bill(1203, "2026-03").status() == 200
    }

    cleared = tower.manager.put("/residents/{id}/until", until(none))
    expect cleared.json_at("residence") == `{"apartment":1203,"since":"2026-01"}`
    expect ann.get("/apartments/1203/bills/2026-03").status() == 200
  })
}

fn move_twice(tower: Office) {
  expect tower.move(the_move).status() == 201
  tower.bill_month("2026-03", [])
  expect tower.move(second_move).status() == 201
  tower.bill_month("2026-04", [])
}

test "each of three households sees just its own bills, whenever its account was added"
    with scenarios {
  moves_first = each(false, true)
  with_two_months_estimated(tower => {
    if moves_first { move_twice(tower) }
    ann = add_resident(tower.manager, "ann", 1203, since: "2026-01")
    bo = add_resident(tower.manager, "bo", 1203, since: "2026-03")
    cy = add_resident(tower.manager, "cy", 1203, since: "2026-04")
    if not moves_first { move_twice(tower) }

    expect listed(bo, "bills") == ["2026-03"] and listed(bo, "moves") == ["2026-04"]
    expect listed(cy, "bills") == ["2026-04"] and listed(cy, "moves").is_empty()
    expect listed(tower.manager, "moves") == ["2026-04", "2026-03"]

    path = "/residents/{user_id(tower.manager, "ann")}/until"
    last_months: List<Str?> = [none, "2026-04", "2026-03", "2026-02"]
    for last in last_months {
      expect tower.manager.put(path, until(last)).status() == 200
      expect listed(ann, "bills") == ["2026-02", "2026-01"]
      expect ann.get("/apartments/1203/bills/2026-03").status() == 404
      expect listed(ann, "moves") == if last == "2026-02" { [] } else { ["2026-03"] }
    }
  })
}

test "only the manager sends a move, and a neighbor or a reader sees none" with scenarios {
  with_two_months_estimated(tower => {
    expect tower.register(apartment(1204, 0)).status() == 200
    neighbor = add_resident(tower.manager, "bo", 1204)
    for client in [add_resident(tower.manager, "ann", 1203), tower.reader] {
      for body in [the_move, the_move.previewed()] {
        expect client.post(moves_path, json.encode(body)).status() == 403
      }
    }

    // The neighbor's own move is in the same month as one of 1203's.
    expect tower.move(the_move).status() == 201
    tower.bill_month("2026-03", [])
    expect tower.move(second_move).status() == 201
    expect tower.move(move_on("2026-04-15", 22, 0), 1204).status() == 201
    for client in [neighbor, tower.reader] { expect client.get(moves_path).body == no_moves }
  })
}

test "nothing that a resident is sent depends on a neighbor's bills" with scenarios {
  two_worlds.run(with_server, worlds => {
    tower = open_office([apartment(101, 100), apartment(102, 100)])
    (ann, bo) = (add_resident(tower.manager, "ann", 101), add_resident(tower.manager, "bo", 102))
    _ = worlds.secretly_either(
      owner: bo,
      outsiders: [ann, anonymous()],
      () => tower.upload("2026-01", [(101, 112), (102, 130)]),
      () => tower.upload("2026-01", [(101, 112)]),
    )
    expect tower.accept("2026-01").status() == 204
    tower.bill_month("2026-02", [(102, 150)])
    worlds.also_get(["/apartments/102/bills", "/apartments/102/bills/2026-02"])
  })
}

test "nothing that a leaver is sent depends on the next household's bills" with scenarios {
  two_worlds.run(with_server, worlds => {
    tower = open_office([apartment(101, 100)])
    leaver = add_resident(tower.manager, "bo", 101)
    path = "/residents/{user_id(tower.manager, "bo")}/until"
    expect tower.manager.put(path, until("2026-01")).status() == 200
    tower.bill_month("2026-01", [])
    _ = worlds.secretly_either(
      owner: add_resident(tower.manager, "ann", 101, since: "2026-02"),
      outsiders: [leaver],
      () => tower.upload("2026-02", [(101, 125)]),
      () => tower.upload("2026-02", [(101, 140)]),
    )
    expect tower.accept("2026-02").status() == 204
    worlds.also_get([
      "/apartments/101/bills", "/apartments/101/bills/2026-01", "/apartments/101/bills/2026-02",
    ])
  })
}

test "after a move, nothing that the leaver is sent depends on the newcomer's usage"
    with scenarios {
  two_worlds.run(with_server, worlds => {
    tower = open_office([apartment(101, 100)])
    leaver = add_resident(tower.manager, "bo", 101)
    tower.bill_month("2026-01", [])
    expect tower.move(move_on("2026-02-10", 120, 0), 101).status() == 201
    _ = worlds.secretly_either(
      owner: add_resident(tower.manager, "ann", 101, since: "2026-02"),
      outsiders: [leaver],
      () => tower.upload("2026-02", [(101, 125)]),
      () => tower.upload("2026-02", [(101, 140)]),
    )
    expect tower.accept("2026-02").status() == 204
    next_move = move_on("2026-03-20", 145, 0)
    _ = leaver.post("/apartments/101/moves", json.encode(next_move.previewed()))
    expect tower.move(next_move, 101).status() == 201
    worlds.also_get([
      "/apartments/101/bills", "/apartments/101/bills/2026-02", "/apartments/101/moves",
    ])
  })
}

test "after a move with real readings, a newcomer learns nothing of earlier bills" with scenarios {
  two_worlds.run(with_server, worlds => {
    tower = open_office([apartment(101, 100)])
    newcomer = add_resident(tower.manager, "ann", 101, since: "2026-02")
    _ = worlds.secretly_either(
      owner: tower.manager,
      outsiders: [newcomer],
      () => tower.upload("2026-01", [(101, 115)]),
      () => tower.upload("2026-01", [(101, 120)]),
    )
    expect tower.accept("2026-01").status() == 204

    // The newcomer uses 15 in either world.
    moved_in_at = tower.bill(101, "2026-01").int_at("water.reading")
    _ = tower.adjust("2026-02", 101, [taken_out_at(moved_in_at)])
    tower.bill_month("2026-02", [(101, 15)])
    _ = newcomer.post(
      "/apartments/101/moves",
      json.encode(move_on("2026-03-10", 20, 0).previewed()),
    )
    _ = newcomer.delete("/apartments/101")
    _ = newcomer.post("/rounds/2026-01/decisions", decisions_body(0, [(101, "null")]))
    worlds.also_get(["/apartments/101/bills", "/apartments/101/bills/2026-01"])
  })
}

test "last year's figure tells a newcomer nothing of the previous household" with scenarios {
  two_worlds.run(with_server, worlds => {
    tower = open_office([apartment(101, 100)])
    newcomer = add_resident(tower.manager, "ann", 101, since: "2027-01")
    _ = worlds.secretly_either(
      owner: tower.manager,
      outsiders: [newcomer],
      () => tower.upload("2026-01", [(101, 115)]),
      () => tower.upload("2026-01", [(101, 120)]),
    )
    expect tower.accept("2026-01").status() == 204
    for month in 2..=12 { tower.bill_month("2026-{month.zero_pad(2)}", []) }

    // The closing bill corrects February by a different figure in each world.
    expect tower.move(move_on("2027-01-10", 292, 0), 101).status() == 201
    tower.bill_month("2027-01", [(101, 302)])
    tower.bill_month("2027-02", [(101, 317)])
    _ = newcomer.delete("/apartments/101")
    _ = newcomer.post("/rounds/2026-01/decisions", decisions_body(0, [(101, "null")]))
    _ = Office { manager: newcomer, reader: newcomer }.adjust("2027-03", 101, [taken_out_at(320)])
    worlds.also_get(["/apartments/101/bills/2027-01", "/apartments/101/bills/2027-02"])
  })
}

// This is where rule 10 in NOTES.md stops, if no move is recorded. README.md says so.
test "a newcomer sees the months that their bill corrects, as does a leaver with no last month"
    with scenarios {
  with_server(() => {
    tower = open_office([apartment(101, 100)])
    leaver = add_resident(tower.manager, "bo", 101)
    newcomer = add_resident(tower.manager, "ann", 101, since: "2026-02")
    tower.bill_month("2026-01", [])
    tower.bill_month("2026-02", [(101, 140)])
    path = "/apartments/101/bills/2026-02"
    expect newcomer.get("/apartments/101/bills/2026-01").status() == 404
    expect newcomer.get(path).json_at("water.corrections.0")
      == `{"month":"2026-01","billed_usage":15,"billed_charge":2500,"usage":20,"charge":3000}`

    expect leaver.get(path).status() == 200
    expect tower.manager.delete("/users/{user_id(tower.manager, "bo")}").status() == 204
    expect leaver.get(path).status() == 401
  })
}

// This is where rule 10 in NOTES.md needs the manager's help. README.md says so.
test "a household that leaves in its first month is taken for the newcomer until it's removed"
    with scenarios {
  with_two_months_estimated(tower => {
    ann = add_resident(tower.manager, "ann", 1203, since: "2026-03")
    expect tower.move(the_move).status() == 201
    tower.bill_month("2026-03", [])
    expect listed(ann, "bills") == ["2026-03"] and listed(ann, "moves").is_empty()

    expect tower.manager.delete("/users/{user_id(tower.manager, "ann")}").status() == 204
    expect ann.get("/apartments/1203/bills/2026-03").status() == 401
    expect listed(tower.manager, "moves") == ["2026-03"]
  })
}
