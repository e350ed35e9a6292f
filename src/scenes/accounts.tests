// Accounts for managers, readers and residents. privacy.tests has which bills each one sees.
import json
import server/scenarios { Reply, anonymous, start }
import ./helpers/bodies { apartment, resident_body, until, usual_rates }
import ./helpers/office {
  Office, add_reader, add_resident, log_in, open_office, user_id, with_server,
}
import ./helpers/replies { refusal }
import ./helpers/starts { with_pair }

test "only the manager adds and removes accounts" with scenarios {
  with_server(() => {
    manager = log_in("manager")
    tower = Office { manager, reader: add_reader(manager, "rex") }
    ann_in_101 = `{"name":"ann","password":"ann password","apartment":101,"since":"2026-01"}`
    expect manager.post("/residents", ann_in_101).status() == 400
    expect tower.register(apartment(101, 0)).status() == 200
    expect tower.reader.post("/residents", ann_in_101).status() == 403

    id = manager.post("/residents", ann_in_101).text_at("id")
    ann = log_in("ann")
    expect manager.get("/users").int_at("users.size") == 3
    expect ann.get("/users").status() == 403
    for client in [ann, tower.reader] {
      expect client.post("/readers", `{"name":"cy","password":"a long password"}`).status() == 403
    }

    expect manager.delete("/users/{id}").status() == 204
    expect ann.get("/users").status() == 401
    expect manager.delete("/users/{id}").status() == 404
  })
}

fn names_on(page: Reply) -> List<Text> {
  List.filled_by(page.int_at("users.size"), i => page.text_at("users.{i}.name"))
}

test "users are listed 200 at a time, in the order that they joined" with scenarios {
  with_server(() => {
    manager = log_in("manager")
    expect Office { manager, reader: manager }.register(apartment(1203, 1_240)).status() == 200
    residents = List.filled_by(205, i => "resident-{205 - i}")
    for name in residents {
      expect manager.post("/residents", resident_body(name, 1203)).status() == 201
    }

    first = manager.get("/users")
    expect names_on(first) == ["manager"] + residents[..199]
    rest = manager.get("/users?after={first.text_at("next")}")
    expect names_on(rest) == residents[199..] and not rest.body.contains("next")
  })
}

test "a reader can't have a resident's name" with scenarios {
  with_pair(tower => {
    _ = add_resident(tower.manager, "ann", 1203)
    expect refusal(tower.manager.post("/readers", `{"name":"ann","password":"a long password"}`))
      == "409 taken"
  })
}

test "a new manager can shut out the one who left" with scenarios {
  with_server(() => {
    former = log_in("manager")
    start(["MANAGER_NAME=next", "MANAGER_PASSWORD=next password"])
    next = log_in("next")
    expect next.delete("/users/{next.get("/users").text_at("users.0.id")}").status() == 204
    expect former.get("/apartments").status() == 401
  })
}

// The server is started under one of these names, and whoever has it may try to remove another.
type Manager = first | second | third

data Term { manager: Manager, removes: Manager? }
type Terms = List<Term> where it.size <= 6

test "a manager can remove just the earlier ones, and keeps the office until removed" (terms: Terms)
    with scenarios {
  with_server(() => {
    var ids = Map<Manager, Text>(), removed = Set<Manager>()  // in the order that they were added
    for Term { manager, removes } in terms {
      name = manager.name
      start(["MANAGER_NAME={name}", "MANAGER_PASSWORD={name} password"])
      if removed.has(manager) {
        expect anonymous().post("/login", "name={name}&password={name}+password", :form).status()
          == 401
        continue
      }

      client = log_in(name)
      expect client.put("/rates/2026-01", json.encode(usual_rates())).status() == 200
      users = client.get("/users")
      if not ids.has(manager) {
        ids[manager] = users.text_at("users.{users.int_at("users.size") - 1}.id")
      }

      other = removes else continue
      id = ids.get(other) else continue
      is_earlier = (ids.keys().find(other) else panic("it has an id"))
        < (ids.keys().find(manager) else panic("it has an id"))
      expected = if removed.has(other) { 404 } else if is_earlier { 204 } else { 403 }
      expect client.delete("/users/{id}").status() == expected
      if expected == 204 { removed.add(other) }
    }
  })
}

test "a resident replaces the password that the office gave them" with scenarios {
  with_server(() => {
    manager = open_office([apartment(101, 0)]).manager
    passwords = `{"old_password":"ann password","new_password":"my own secret"}`
    expect add_resident(manager, "ann", 101).post("/password", passwords).status() == 200
    expect anonymous().post("/login", `{"name":"ann","password":"ann password"}`).status() == 401
    expect anonymous().post("/login", `{"name":"ann","password":"my own secret"}`).status() == 200
  })
}

test "a password stays as it is if the old one is given wrongly" with scenarios {
  with_pair(tower => {
    ann = add_resident(tower.manager, "ann", 1203)
    passwords = `{"old_password":"not her password","new_password":"my own secret"}`
    expect refusal(ann.post("/password", passwords)) == "403 bad_password"
    expect anonymous().post("/login", `{"name":"ann","password":"ann password"}`).status() == 200
  })
}

test "only the manager sets a last month, for a resident, and not before their first"
    with scenarios {
  with_server(() => {
    tower = open_office([apartment(101, 100)])
    ann = add_resident(tower.manager, "ann", 101)
    path = "/residents/{user_id(tower.manager, "ann")}/until"
    expect tower.manager.put(path, until("2026-01")).status() == 200
    expect tower.manager.put(path, until("2025-12")).status() == 400
    expect tower.manager.put(path, "\{}").status() == 400
    for client in [ann, tower.reader] { expect client.put(path, until(none)).status() == 403 }

    expect tower.manager.get("/users").body.contains(`"until":"2026-01"`)

    for id in [user_id(tower.manager, "reader"), "nobody"] {
      expect tower.manager.put("/residents/{id}/until", until("2026-02")).status() == 404
    }
  })
}
