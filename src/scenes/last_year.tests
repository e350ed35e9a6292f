// Last year's usage on a monthly bill. privacy.tests has what it mustn't tell a newcomer.
import server/scenarios { Reply, TestClient }
import ./helpers/bodies { Move, apartment, move_on, readme_rates, seasons }
import ./helpers/office { Office, add_resident, open_office, with_server }

// The month that's this many after January 2025.
fn month(index: Int) -> Text { "{2025 + index / 12}-{(index % 12 + 1).zero_pad(2)}" }

fn estimate_months(tower: Office, from: Int, through: Int) {
  for index in from..=through { tower.bill_month(month(index), []) }
}

// Runs the scene with 1203's resident, once the months up to February 2026 have been billed. Only
// January and March 2025 were read.
fn with_fourteen_months_billed(scene: fn(Office, TestClient)) {
  with_server(() => {
    tower = open_office([apartment(1203, 1_240, heating: seasons)], readme_rates(), from: "2025-01")
    tower.bill_month("2025-01", [(1203, 1_257)], heating: [(1203, 1_600)])
    tower.bill_month("2025-02", [])
    tower.bill_month("2025-03", [(1203, 1_299)], heating: [(1203, 3_700)])
    estimate_months(tower, 3, 13)
    scene(tower, add_resident(tower.manager, "ann", 1203, since: "2025-01"))
  })
}

fn bill(client: TestClient, name: Str) -> Reply { client.get("/apartments/1203/bills/{name}") }

// The field's JSON for water, and then for heating.
fn both(reply: Reply, field: Str) -> Text {
  "{reply.json_at("water.{field}")} {reply.json_at("heating.{field}")}"
}

fn last_year(client: TestClient, name: Str) -> Text { both(bill(client, name), "last_year") }

test "a bill shows last year's usage, except in the apartment's first year" with scenarios {
  with_fourteen_months_billed((tower, ann) => {
    for client in [ann, tower.manager] {
      for index in 0..12 { expect last_year(client, month(index)) == "null null" }

      first = bill(client, "2025-01")
      expect both(first, "usage") == "17 1600" and first.int_at("total") == 169_868
      january = bill(client, "2026-01")
      expect january.json_at("water")
        == `{"reading":null,"usage":20,"charge":12680,"corrections":[],"last_year":17}`
      expect both(january, "usage") == "20 1600" and both(january, "last_year") == "17 1600"
      expect january.int_at("total") == 171_608
    }
  })
}

test "last year's figure goes by the corrections up to this bill, and no later ones"
    with scenarios {
  with_fourteen_months_billed((tower, ann) => {
    estimate_months(tower, 14, 15)
    tower.bill_month("2026-05", [(1203, 1_635)], heating: [(1203, 10_260)])
    expect tower.adjust("2026-06", 1203, retract_last_reading: true).status() == 200
    tower.bill_month("2026-06", [(1203, 1_629)])
    tower.bill_month("2026-07", [])

    for restarts in [false, true] {
      if restarts { scenarios.start([]) }
      for client in [ann, tower.manager] {
        expect both(bill(client, "2025-02"), "usage") == "16 1250"
        expect last_year(client, "2026-02") == "21 1275"

        // May's bill corrects April 2025, but April's was issued by then.
        expect last_year(client, "2026-04") == "20 350"
        may = bill(client, "2026-05")
        expect both(may, "corrections.1.month") == `"2025-05" "2025-05"`
        expect both(may, "corrections.1.billed_usage") == "20 80"
        expect both(may, "corrections.1.usage") == "24 76" and both(may, "last_year") == "24 76"
        expect both(may, "usage") == "24 75" and may.int_at("total") == 20_582

        june = bill(client, "2026-06")
        expect both(june, "last_year") == "22 10" and june.int_at("total") == 2_965
        expect last_year(client, "2026-07") == "22 0"
      }
    }
  })
}

const the_move: Move = move_on("2026-03-10", 1_525, 10_100)

test "closing bills and the list of bills have no figure for last year" with scenarios {
  with_fourteen_months_billed((tower, ann) => {
    preview = tower.move(the_move.previewed())
    closing = tower.move(the_move)
    expect preview.status() == 200 and closing.status() == 201
    expect not preview.contains("last_year") and not closing.contains("last_year")

    for client in [ann, tower.manager] {
      expect client.get("/apartments/1203/moves").json_at("moves") == "[{closing.body}]"
      expect last_year(client, "2026-02") == "21 1275"
      summaries = List
        .filled_by(14, i => month(13 - i))
        .map(name => "\{\"month\":\"{name}\",\"total\":{bill(client, name).int_at("total")}}")
      expect client.get("/apartments/1203/bills").json_at("bills") == "[{summaries.join(",")}]"
    }
  })
}

test "a closing bill's corrections count from its own month's bill on, for the manager alone"
    with scenarios {
  with_fourteen_months_billed((tower, _) => {
    estimate_months(tower, 14, 15)
    closing = tower.move(move_on("2026-05-31", 1_635, 10_260))
    expect both(closing, "corrections.0.usage") == "24 331"
    expect both(closing, "corrections.1.month") == `"2025-05" "2025-05"`
    expect both(closing, "corrections.1.usage") == "24 76"
    estimate_months(tower, 16, 17)
    expect last_year(tower.manager, "2026-04") == "20 350"
    expect last_year(tower.manager, "2026-05") == "24 76"
    expect last_year(tower.manager, "2026-06") == "24 10"

    bo = add_resident(tower.manager, "bo", 1203, since: "2026-05")
    for name in ["2026-05", "2026-06"] { expect last_year(bo, name) == "null null" }
  })
}

test "a newcomer's first figure is their own part of the move's month" with scenarios {
  with_fourteen_months_billed((tower, _) => {
    expect tower.move(the_move).status() == 201
    tower.bill_month("2026-03", [(1203, 1_539)], heating: [(1203, 10_600)])
    estimate_months(tower, 15, 26)
    bo = add_resident(tower.manager, "bo", 1203, since: "2026-03")
    for index in 14..26 { expect last_year(bo, month(index)) == "null null" }
    for client in [bo, tower.manager] { expect last_year(client, "2027-03") == "14 500" }
  })
}

test "a resident gets no figure for a month before their first, and the manager does"
    with scenarios {
  with_fourteen_months_billed((tower, _) => {
    bo = add_resident(tower.manager, "bo", 1203, since: "2025-02")
    expect last_year(bo, "2026-01") == "null null" and last_year(bo, "2026-02") == "21 1275"
    expect last_year(tower.manager, "2026-01") == "17 1600"
  })
}

test "an apartment that's registered later has a first year of its own" with scenarios {
  with_fourteen_months_billed((tower, _) => {
    expect tower.register(apartment(1204, 0)).status() == 200
    estimate_months(tower, 14, 26)
    expect both(tower.bill(1204, "2027-02"), "last_year") == "null null"
    expect both(tower.bill(1204, "2027-03"), "last_year") == "15 0"
  })
}

test "a bill in the calendar's first year has no figure" with scenarios {
  with_server(() => {
    tower = open_office([apartment(1203, 1_240)], readme_rates(), from: "0000-01")
    tower.bill_month("0000-01", [])
    expect last_year(tower.manager, "0000-01") == "null null"
  })
}
