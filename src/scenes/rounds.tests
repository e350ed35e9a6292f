// Opening a round, uploading its readings and looking back at it.
import tasks
import server/scenarios
import ./helpers/bodies { apartment, move_on, readme_rates, seasons, swap_with, taken_out_at }
import ./helpers/office { open_office, with_server }
import ./helpers/starts { with_pair }

test "uploads add up to a round, and a bad one saves nothing" with scenarios {
  with_server(() => {
    tower = open_office([apartment(101, 100), apartment(102, 200)])
    expect tower.upload("2026-01", [(101, 114)]).status() == 200
    expect tower.upload("2026-01", [(102, 215), (101, 115)]).status() == 200
    expect tower.upload("2026-01", [(101, 1), (103, 1)]).contains("103 isn't registered")
    expect tower.upload("2026-01", [(101, 1), (101, 2)]).contains("101's water is listed twice")

    round = tower.reader.get("/rounds/2026-01")
    expect round.int_at("meters.size") == 2 and round.int_at("meters.0.reading") == 115
  })
}

test "one round is open at a time, and none for a month that hasn't begun" with scenarios {
  with_server(() => {
    tower = open_office([apartment(101, 100)])
    expect tower.upload("2027-04", []).status() == 409
    expect tower.upload("2027-03", []).status() == 200
    expect tower.upload("2026-01", []).status() == 409
    expect tower.reader.delete("/rounds/2027-03").status() == 403
    expect tower.manager.delete("/rounds/2027-03").status() == 204
    expect tower.upload("2026-01", []).status() == 200
  })
}

test "the revision counts every change but a discard, and new rates while no round is open"
    with scenarios {
  with_pair(tower => {
    for revision in [3, 4] {
      expect tower.upload("2025-01", []).int_at("revision") == revision
    }

    expect tower.set_rates("2025-02", readme_rates()).status() == 200
    expect tower.review("2025-01").int_at("revision") == 5
    expect tower.register(apartment(1203, 1_240, heating: seasons)).status() == 200
    expect tower.review("2025-01").int_at("revision") == 6

    expect tower.accept("2025-01").status() == 204
    expect tower.set_rates("2025-03", readme_rates()).status() == 200
    expect tower.upload("2025-02", []).int_at("revision") == 8

    expect tower.manager.delete("/rounds/2025-02").status() == 204
    expect tower.move(move_on("2025-02-14", 1_262, 2_125)).status() == 201
    expect tower.upload("2025-02", []).int_at("revision") == 10
  })
}

test "an accepted round keeps what the reader wrote beside what the manager decided"
    with scenarios {
  with_server(() => {
    tower = open_office([apartment(101, 100), apartment(102, 700), apartment(103, 100)])
    _ = tower.upload("2026-01", [(102, 118), (101, 712)])
    _ = tower.adjust("2026-01", 103, [taken_out_at(104)])
    _ = tower.decide("2026-01", [(101, swap_with(102))])
    expect tower.reader.get("/rounds").body == `{"accepted":[],"open":"2026-01"}`
    expect tower.accept("2026-01").status() == 204
    expect tower.reader.get("/rounds").body == `{"accepted":["2026-01"],"open":null}`

    round = tower.reader.get("/rounds/2026-01")
    expect round.text_at("accepted_at").starts_with("2027-03-01")
    expect round.int_at("meters.0.reading") == 712
      and round.json_at("meters.0.decision") == swap_with(102)
    expect round.int_at("meters.2.adjustment.replacements.0.removed.reading") == 104
  })
}

test "two readers who upload at once both have their readings kept" with scenarios {
  with_server(() => {
    tower = open_office([apartment(101, 100), apartment(102, 100)])
    _ = simulate(only: [], () => tasks.map_index(2, i => tower.upload("2026-01", [(101 + i, 112)])))
    expect tower.reader.get("/rounds/2026-01").int_at("meters.size") == 2
  })
}
