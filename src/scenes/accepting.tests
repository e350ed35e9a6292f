// Previewing a round's bills and accepting it, even in a race or a crash.
import json
import tasks
import server/scenarios
import ./helpers/bodies { apartment, readme_rates, usual_rates }
import ./helpers/office { Office, add_resident, open_office, with_server }
import ./helpers/replies { refusal }
import ./helpers/starts { with_pair }

test "a round is accepted once, as it was reviewed, with rates and no findings" with scenarios {
  with_server(() => {
    tower = open_office([apartment(101, 100), apartment(102, 100)])
    expect tower.upload("2025-12", []).status() == 200
    expect tower.accept("2025-12").contains("no_rates")
    expect tower.manager.delete("/rounds/2025-12").status() == 204

    reviewed = tower.upload("2026-01", [(101, 115), (102, 900)]).int_at("revision")
    expect tower.accept("2026-01").contains("102's water needs a decision")
    expect tower.bill(101, "2026-01").status() == 404

    latest = tower.upload("2026-01", [(102, 110)]).int_at("revision")
    expect tower.accept_revision("2026-01", reviewed).contains("stale_review")
    expect tower.accept_revision("2026-01", latest).status() == 204
    expect tower.accept_revision("2026-01", latest).status() == 409
  })
}

test "only the manager can accept a round" with scenarios {
  with_server(() => {
    tower = open_office([apartment(101, 100)])
    body = json.object().put("revision", tower.upload("2026-01", []).int_at("revision")).finish()
    for client in [tower.reader, add_resident(tower.manager, "ann", 101)] {
      expect client.post("/rounds/2026-01/accept", body).status() == 403
    }

    expect tower.manager.post("/rounds/2026-01/accept", body).status() == 204
  })
}

test "what has been billed is final, and no month is skipped" with scenarios {
  with_server(() => {
    tower = open_office([apartment(101, 100)])
    tower.bill_month("2026-01", [(101, 115)])
    for month in ["2025-12", "2026-01", "2026-03"] {
      expect tower.upload(month, []).status() == 409
    }

    expect tower.set_rates("2026-01", usual_rates()).status() == 409
    expect tower.register(apartment(101, 0)).status() == 409
    expect tower.manager.delete("/rounds/2026-01").status() == 404
  })
}

// January is accepted unread, and February is open with 1203's heating. Returns its revision.
fn review_february(tower: Office) -> Int {
  tower.bill_month("2025-01", [])
  _ = tower.upload("2025-02", heating: [(1203, 2_750)])
  tower.review("2025-02").int_at("revision")
}

fn set_heating_price(tower: Office, price: F64, from: Str = "2025-02") {
  expect tower.set_rates(from, readme_rates(heating_price: price)).status() == 200
}

test "setting any rates makes the open round's review stale" with scenarios {
  with_pair(tower => {
    reviewed = review_february(tower)
    set_heating_price(tower, each(9_658.0, 96.58), from: each("2025-02", "2025-09"))
    expect tower.accept_revision("2025-02", reviewed).contains("stale_review")
    expect tower.accept("2025-02").status() == 204
  })
}

test "a preview shows a slip in the rates, and its revision then bills just that" with scenarios {
  with_pair(tower => {
    reviewed = review_february(tower)
    set_heating_price(tower, 9_658)
    expect refusal(tower.preview_revision("2025-02", reviewed)) == "409 stale_review"
    expect tower.preview("2025-02").body
      == `{"bills":[{"apartment":1203,"total":12086680},{"apartment":1204,"total":12086680}],"total":24173360}`

    set_heating_price(tower, 96.58)
    before = (tower.manager.get("/apartments").body, tower.review("2025-02").body)
    revision = tower.review("2025-02").int_at("revision")
    preview = tower.preview_revision("2025-02", revision)
    expect preview.status() == 200
    expect preview.body
      == `{"bills":[{"apartment":1203,"total":134905},{"apartment":1204,"total":134905}],"total":269810}`
    expect tower.bill(1203, "2025-02").status() == 404
    expect (tower.manager.get("/apartments").body, tower.review("2025-02").body) == before

    for client in [tower.reader, add_resident(tower.manager, "ann", 1203)] {
      expect Office { ..tower, manager: client }.preview_revision("2025-02", revision).status()
        == 403
    }

    expect tower.accept_revision("2025-02", revision).status() == 204
    for number in [1203, 1204] {
      expect tower.bill(number, "2025-02").int_at("total") == 134_905
    }
  })
}

fn expect_both_refused(tower: Office, month: Str, revision: Int, status: Int, words: Str) {
  preview = tower.preview_revision(month, revision)
  expect preview.status() == status and preview.contains(words)
  acceptance = tower.accept_revision(month, revision)
  expect refusal(acceptance) == refusal(preview)
  expect acceptance.text_at("message") == preview.text_at("message")
}

test "a preview is refused just as accepting is" with scenarios {
  with_pair(tower => {
    expect_both_refused(tower, "2025-01", 0, 404, "not_found")
    early = tower.upload("2024-12", [(1204, 9_000)]).int_at("revision")
    expect_both_refused(tower, "2024-12", early, 409, "no_rates")
    expect tower.manager.delete("/rounds/2024-12").status() == 204

    odd = tower.upload("2025-01", [(1204, 9_000)]).int_at("revision")
    expect_both_refused(tower, "2025-01", early, 409, "stale_review")
    expect_both_refused(tower, "2025-01", odd, 409, "1204's water needs a decision")
    tower.bill_month("2025-01", [(1204, 1_255)])
    expect_both_refused(tower, "2025-01", odd, 409, "billed")
  })
}

test "a preview goes by number, and doesn't use up an idempotency key" with scenarios {
  with_pair(tower => {
    expect tower.register(apartment(901, 0)).status() == 200
    _ = tower.upload("2025-01", [])
    keyed = Office { ..tower, manager: tower.manager.with_header("idempotency-key", "january") }
    preview = keyed.preview("2025-01")
    expect List.filled_by(3, i => preview.int_at("bills.{i}.apartment")) == [901, 1203, 1204]
    expect keyed.accept("2025-01").status() == 204
  })
}

test "when two acceptances race with an upload, what's billed is what was reviewed, once"
    with scenarios {
  with_server(() => {
    tower = open_office([apartment(101, 100)])
    revision = tower.upload("2026-01", [(101, 112)]).int_at("revision")
    statuses = simulate(only: [], () => tasks.map_index(3, i => {
      if i == 1 { return tower.upload("2026-01", [(101, 130)]).status() }
      tower.accept_revision("2026-01", revision).status()
    }))

    if statuses[1] == 200 {
      expect statuses == [409, 200, 409] and tower.bill(101, "2026-01").status() == 404
    } else {
      expect statuses.sorted() == [204, 409, 409]
      expect tower.bill(101, "2026-01").int_at("water.usage") == 12
    }
  })
}

test "when new rates race with a preview and its acceptance, only what was shown is billed"
    with scenarios {
  with_pair(tower => {
    revision = review_february(tower)
    replies = simulate(only: [], () => tasks.map_index(3, i => match i {
      0 => tower.preview_revision("2025-02", revision)
      1 => tower.set_rates("2025-02", readme_rates(heating_price: 9_658))
      else => tower.accept_revision("2025-02", revision)
    }))

    expect replies[0].status() == 409 or replies[0].int_at("total") == 269_810
    if replies[1].status() == 200 {
      expect refusal(replies[2]) == "409 stale_review"
    } else {
      expect refusal(replies[1]) == "409 billed"
      expect tower.bill(1203, "2025-02").int_at("total") == 134_905
    }
  })
}

// This runs many times, with a crash, a power loss or a disk fault at each write and sync in turn.
test "whatever fails, a round bills every apartment or none, and a retry bills nobody twice"
    with scenarios {
  with_server(() => {
    tower = open_office([apartment(101, 100), apartment(102, 100)])
    tower.bill_month("2026-01", [])
    revision = tower.upload("2026-02", [(101, 120), (102, 120)]).int_at("revision")
    reply = simulate(() => tower.accept_revision("2026-02", revision))

    is_billed = tower.bill(101, "2026-02").status() == 200
    expect (tower.bill(102, "2026-02").status() == 200) == is_billed
    if reply.end is :status(204) { expect is_billed }

    expect tower.accept_revision("2026-02", revision).status() == if is_billed { 409 } else { 204 }
    for number in [101, 102] {
      expect tower.bill(number, "2026-02").int_at("total") == 1_500
    }
  })
}
