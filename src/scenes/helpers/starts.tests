// The starting points that scenes on several subjects share.
import server/scenarios { TestClient }
import ./bodies { Move, apartment, move_on, readme_rates, seasons, swap_with }
import ./office { Office, open_office, with_server }

// Runs the scene with README.md's rates from 2025-01, and with 1203 and 1204 registered alike.
pub fn with_pair(scene: fn(Office)) {
  pair = [apartment(1203, 1_240, heating: seasons), apartment(1204, 1_240, heating: seasons)]
  with_server(() => scene(open_office(pair, readme_rates(), from: "2025-01")))
}

// Uploads two usual readings for January 2025, and approves their swap.
pub fn swap_january(tower: Office) {
  _ = tower.upload("2025-01", [(1203, 1_268), (1204, 1_252)])
  expect tower.decide("2025-01", [(1203, swap_with(1204))]).int_at("decided.size") == 2
}

pub const both_lapsed: List<Text> = ["1203 water lapsed", "1204 water lapsed"]

// Runs the scene once 1203 has read 1255 and 1500 in January 2025.
pub fn with_january_read(scene: fn(Office)) {
  with_pair(tower => {
    tower.bill_month("2025-01", [(1203, 1_255)], heating: [(1203, 1_500)])
    scene(tower)
  })
}

// Runs the scene once 1203's January and February have been estimated.
pub fn with_two_months_estimated(scene: fn(Office)) {
  with_server(() => {
    tower = open_office([apartment(1203, 1_240, heating: seasons)], readme_rates())
    for month in ["2026-01", "2026-02"] { tower.bill_month(month, []) }
    scene(tower)
  })
}

pub const the_move: Move = move_on("2026-03-10", 1_288, 3_008)

pub const second_move: Move = move_on("2026-04-15", 1_320, 3_725)

pub const moves_path = "/apartments/1203/moves"

pub const no_moves = `{"moves":[]}`

// The months of 1203's "bills" or "moves" that are listed for the client.
pub fn listed(client: TestClient, kind: Str) -> List<Text> {
  reply = client.get("/apartments/1203/{kind}")
  List.filled_by(reply.int_at("{kind}.size"), i => reply.text_at("{kind}.{i}.month"))
}
