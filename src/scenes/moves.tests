// Settling a move. privacy.tests has who sees its bills, and decisions.tests the holds that it
// leaves.
import tasks
import server/scenarios
import ./helpers/bodies {
  Closing, Move, apartment, confirm, move_on, readme_rates, swap_with, taken_out_at, usual_rates,
}
import ./helpers/office { open_office, with_server }
import ./helpers/replies { billed, months, refusal }
import ./helpers/starts {
  listed, moves_path, no_moves, second_move, the_move, with_january_read, with_two_months_estimated,
}

test "a move splits its month, and the closing bill has the leaver's corrections" with scenarios {
  with_two_months_estimated(tower => {
    preview = tower.move(the_move.previewed())
    expect tower.manager.get(moves_path).body == no_moves
    closing = tower.move(the_move)
    expect preview.status() == 200 and closing.status() == 201 and closing.body == preview.body
    expect closing.int_at("apartment") == 1203 and closing.text_at("month") == "2026-03"
    expect closing.text_at("date") == "2026-03-10" and closing.json_at("adjustments") == "[]"
    expect closing.json_at("water")
      == `{"reading":1288,"usage":6,"charge":3828,"corrections":[{"month":"2026-01","billed_usage":15,"billed_charge":9780,"usage":21,"charge":13260},{"month":"2026-02","billed_usage":15,"billed_charge":9780,"usage":21,"charge":13260}]}`
    expect months(closing, "heating") == [1_500, 1_250, 258]
    expect closing.int_at("heating.charge") == 26_336 and closing.int_at("total") == 37_124

    tower.bill_month("2026-03", [(1203, 1_312)], heating: [(1203, 3_550)])
    expect tower.bill(1203, "2026-03").body
      == `{"apartment":1203,"month":"2026-03","water":{"reading":1312,"usage":24,"charge":15282,"corrections":[],"last_year":null},"heating":{"reading":3550,"usage":542,"charge":55327,"corrections":[],"last_year":null},"total":70609}`

    tower.bill_month("2026-04", [])
    april = tower.bill(1203, "2026-04")
    expect months(april, "water") == [24] and months(april, "heating") == [350]

    for restarts in [false, true] {
      if restarts { scenarios.start([]) }
      expect tower.manager.get(moves_path).json_at("moves") == "[{closing.body}]"
    }
  })
}

test "an odd closing reading needs confirming, and an impossible one is refused first"
    with scenarios {
  with_two_months_estimated(tower => {
    expect tower.move(move_on("2026-03-10", 1_313, 3_008).previewed()).status() == 200
    high = move_on("2026-03-10", 1_314, 3_008)
    for body in [high, high.previewed(), high.confirmed(:heating)] {
      odd = tower.move(body)
      expect refusal(odd) == "409 odd_reading"
      expect [" water ", " 74 ", " 34 "].all(word => odd.text_at("message").contains(word))
    }

    expect tower.move(move_on("2026-03-10", 1_288, 1_203)).contains("heating meter measured 1203 ")
    for body in [
      move_on("2026-03-10", 1_239, 3_008).confirmed(:water),
      move_on("2026-03-10", 1_314, 100_000),
    ] {
      expect refusal(tower.move(body)) == "400 impossible"
    }

    closing = tower.move(move_on("2026-03-10", 1_330, 3_008).confirmed(:water))
    expect billed(closing, "water") == (12, 7_938) and closing.int_at("total") == 65_894
    for i in 0..2 {
      expect billed(closing, "water.corrections.{i}") == (39, 25_590)
    }
  })
}

test "two odd closing readings are each confirmed, and water is named first" with scenarios {
  with_january_read(tower => {
    move = move_on("2025-02-14", 1_295, 3_500)
    for (sent, words) in [
      (move, [" water ", " 40 ", " 7 "]),
      (move.confirmed(:water), [" heating ", " 2000 ", " 625 "]),
    ] {
      odd = tower.move(sent)
      expect refusal(odd) == "409 odd_reading"
      expect words.all(word => odd.text_at("message").contains(word))
    }

    closing = tower.move(move.confirmed(:water).confirmed(:heating))
    expect billed(closing, "water") == (40, 28_990)
      and billed(closing, "heating") == (2_000, 195_360)
    expect closing.int_at("total") == 224_350
  })
}

test "a closing reading that may hide a full turn needs confirming" with scenarios {
  with_two_months_estimated(tower => {
    expect tower.register(apartment(101, 100, history: [700], digits: 3)).status() == 200
    tower.bill_month("2026-03", [])

    // It has measured 1,750, and 750 would be usual too.
    body = move_on("2026-04-30", 850, 0)
    expect refusal(tower.move(body, 101)) == "409 odd_reading"
    turned = Move {
      ..body,
      water: Closing { reading: 850, movement: :full_turns(1), confirm: true },
    }

    expect months(tower.move(turned, 101), "water") == [875, 875]
  })
}

test "a leaver who used less than was estimated is refunded" with scenarios {
  with_two_months_estimated(tower => {
    closing = tower.move(move_on("2026-03-10", 1_257, 1_504))
    expect months(closing, "water") == [8, 7, 2] and months(closing, "heating") == [750, 625, 129]
    expect closing.int_at("total") == -126_113
  })
}

test "a second move corrects just the second household's part of the first's month" with scenarios {
  with_two_months_estimated(tower => {
    expect tower.move(the_move).status() == 201
    tower.bill_month("2026-03", [])
    march = tower.bill(1203, "2026-03")
    expect billed(march, "water") == (13, 8_272) and billed(march, "heating") == (542, 55_327)

    closing = tower.move(second_move)
    expect closing.json_at("water")
      == `{"reading":1320,"usage":13,"charge":8080,"corrections":[{"month":"2026-03","billed_usage":13,"billed_charge":8272,"usage":19,"charge":11752}]}`
    expect billed(closing, "heating") == (175, 19_101) and closing.int_at("total") == 30_661

    tower.bill_month("2026-04", [])
    april = tower.bill(1203, "2026-04")
    expect billed(april, "water") == (11, 6_920) and billed(april, "heating") == (175, 19_101)
  })
}

test "a move on a month's last day leaves the newcomer nothing to pay" with scenarios {
  with_two_months_estimated(tower => {
    closing = tower.move(move_on("2026-03-31", 1_285, 3_550))
    expect billed(closing, "water") == (15, 9_780) and billed(closing, "heating") == (800, 81_664)
    expect closing.int_at("total") == 91_444

    tower.bill_month("2026-03", [])
    march = tower.bill(1203, "2026-03")
    expect billed(march, "water") == (0, 0) and billed(march, "heating") == (0, 0)
    expect march.int_at("total") == 0
  })
}

test "a newcomer's part that has no days gets none of a catch-up" with scenarios {
  with_two_months_estimated(tower => {
    expect tower.move(move_on("2026-03-31", 1_285, 3_550)).status() == 201
    tower.bill_month("2026-03", [])
    tower.bill_month("2026-04", [(1203, 1_303)], heating: [(1203, 3_950)])
    april = tower.bill(1203, "2026-04")
    expect billed(april, "water") == (18, 11_520) and billed(april, "heating") == (400, 43_032)
    expect april.int_at("total") == 54_552
    for utility in ["water", "heating"] {
      expect april.json_at("{utility}.corrections")
        == `[{"month":"2026-03","billed_usage":0,"billed_charge":0,"usage":0,"charge":0}]`
    }
  })
}

test "a part that has no days is billed a reading of its own, until that's retracted"
    with scenarios {
  with_two_months_estimated(tower => {
    expect tower.move(move_on("2026-03-31", 1_285, 3_550)).status() == 201
    tower.bill_month("2026-03", [(1203, 1_287)], heating: [(1203, 3_550)])
    march = tower.bill(1203, "2026-03")
    expect billed(march, "water") == (2, 1_580) and billed(march, "heating") == (0, 0)
    expect march.int_at("total") == 1_580

    expect tower.adjust("2026-04", 1203, retract_last_reading: true).status() == 200
    tower.bill_month("2026-04", [(1203, 1_303)])
    april = tower.bill(1203, "2026-04")
    expect months(april, "water") == [0, 18] and billed(april, "water.corrections.0") == (0, 0)
  })
}

test "a move takes the round's adjustments, ends its decisions and leaves its readings"
    with scenarios {
  with_two_months_estimated(tower => {
    expect tower.adjust("2026-03", 1203, [taken_out_at(1_270)]).status() == 200
    _ = tower.upload("2026-03", heating: [(1203, 2_900)])
    before = tower.decide("2026-03", [(1203, confirm)], :heating)
    body = move_on("2026-03-10", 18, 3_008)
    expect tower.move(body.previewed()).status() == 200
    expect tower.move(move_on("2026-03-10", 18, 9_000)).status() == 409
    expect tower.review("2026-03").body == before.body

    closing = tower.move(body)
    expect months(closing, "water") == [21, 21, 6] and closing.int_at("total") == 37_124
    expect months(closing, "heating") == [1_500, 1_250, 258]
    expect closing.int_at("adjustments.size") == 1
      and closing.text_at("adjustments.0.utility") == "water"
    expect closing.int_at("adjustments.0.adjustment.replacements.0.removed.reading") == 1_270

    expect tower.manager.get("/rounds/2026-03").json_at("meters")
      == `[{"apartment":1203,"utility":"heating","reading":2900}]`
    expect refusal(tower.accept_revision("2026-03", before.int_at("revision")))
      == "409 stale_review"
    expect tower.adjust("2026-03", 1203, retract_replacements: true).status() == 400

    review = tower.upload("2026-03", [(1203, 30)])
    expect review.int_at("findings.size") == 1
      and review.text_at("findings.0.problem") == "backwards"
    _ = tower.decide("2026-03", [(1203, `{"type":"estimate"}`)], :heating)
    expect tower.accept("2026-03").status() == 204
    march = tower.bill(1203, "2026-03")
    expect billed(march, "water") == (12, 7_692) and march.int_at("total") == 63_019
  })
}

test "a move takes both meters' adjustments, water's first, and leaves the round open"
    with scenarios {
  with_january_read(tower => {
    expect tower.adjust("2025-02", 1203, [taken_out_at(1_800)], :heating).status() == 200
    expect tower.adjust("2025-02", 1203, [taken_out_at(1_258)]).status() == 200
    closing = tower.move(move_on("2025-02-14", 4, 325))
    expect billed(closing, "water") == (7, 4_600) and billed(closing, "heating") == (625, 62_562)
    expect closing.int_at("adjustments.size") == 2
    expect [0, 1].map(i => closing.text_at("adjustments.{i}.utility")) == ["water", "heating"]

    expect tower.manager.get("/rounds").text_at("open") == "2025-02"
    expect tower.manager.get("/rounds/2025-02").json_at("meters") == "[]"
  })
}

test "a move ends both halves of a swap" with scenarios {
  with_two_months_estimated(tower => {
    expect tower.register(apartment(1204, 700)).status() == 200
    _ = tower.upload("2026-03", [(1203, 715), (1204, 1_300)])
    swapped = tower.decide("2026-03", [(1203, swap_with(1204))])
    expect swapped.int_at("decided.size") == 2
    expect tower.move(the_move).status() == 201
    expect tower.review("2026-03").int_at("decided.size") == 0
  })
}

test "the newcomer's reading can be retracted, and the closing one can't" with scenarios {
  with_two_months_estimated(tower => {
    expect tower.move(the_move).status() == 201
    expect tower.adjust("2026-03", 1203, retract_last_reading: true).status() == 400
    tower.bill_month("2026-03", [(1203, 1_312)])
    expect tower.adjust("2026-04", 1203, retract_last_reading: true).status() == 200
    tower.bill_month("2026-04", [(1203, 1_317)])
    expect tower.bill(1203, "2026-04").json_at("water")
      == `{"reading":1317,"usage":17,"charge":10940,"corrections":[{"month":"2026-03","billed_usage":24,"billed_charge":15282,"usage":12,"charge":7692}],"last_year":null}`
  })
}

test "an apartment has one move, in the month after its latest bill" with scenarios {
  with_two_months_estimated(tower => {
    expect tower.move(move_on("2026-04-01", 0, 0), 1204).status() == 404
    expect tower.register(apartment(1204, 1_280)).status() == 200
    expect refusal(tower.move(the_move, 1204)) == "409 wrong_month"
    for date in ["2026-02-28", "2026-04-01", "2025-03-10", "9999-12-31"] {
      expect refusal(tower.move(move_on(date, 0, 0))) == "409 wrong_month"
    }

    expect tower.move(move_on("2026-03-32", 1_288, 3_008)).status() == 400
    no_heating = `{"date":"2026-03-10","water":{"reading":1288}}`
    expect tower.manager.post(moves_path, no_heating).status() == 400

    expect tower.move(the_move).status() == 201
    expect refusal(tower.move(move_on("2026-03-20", 0, 0))) == "409 moved"
    tower.bill_month("2026-03", [])
    expect refusal(tower.move(the_move)) == "409 wrong_month"
  })
}

test "a move can't be dated after today in Seoul" with scenarios {
  with_server(() => {
    tower = open_office([apartment(1203, 1_240)], readme_rates())
    tower.bill_month("2027-02", [])
    body = move_on("2027-03-02", 1_256, 0)
    scenarios.wait(5h)
    expect refusal(tower.move(body)) == "409 wrong_month"
    scenarios.wait(1h)
    expect tower.move(body).status() == 201
  })
}

test "a month's rates can't be set once it has a closing bill" with scenarios {
  with_two_months_estimated(tower => {
    expect tower.move(the_move.previewed()).status() == 200
    expect tower.set_rates("2026-03", usual_rates()).status() == 200
    expect billed(tower.move(the_move), "water") == (6, 322 + 600)
    expect refusal(tower.set_rates("2026-03", usual_rates())) == "409 billed"
    expect tower.set_rates("2026-04", usual_rates()).status() == 200
  })
}

test "when two moves race with an acceptance, just one of the three is made" with scenarios {
  with_two_months_estimated(tower => {
    revision = tower.upload("2026-03", []).int_at("revision")
    statuses = simulate(only: [], () => tasks.map_index(3, i => {
      if i == 1 { return tower.accept_revision("2026-03", revision).status() }
      tower.move(the_move).status()
    }))

    is_accepted = statuses[1] == 204
    expect statuses.sorted() == [if is_accepted { 204 } else { 201 }, 409, 409]
    expect listed(tower.manager, "moves").is_empty() == is_accepted
    expect listed(tower.manager, "bills").has("2026-03") == is_accepted
  })
}

// This runs many times, with a crash, a power loss or a disk fault at each write and sync in turn.
test "whatever fails, a move is saved whole or not at all, and a retry bills nobody twice"
    with scenarios {
  with_two_months_estimated(tower => {
    expect tower.adjust("2026-03", 1203, [taken_out_at(1_270)]).status() == 200
    body = move_on("2026-03-10", 18, 3_008)
    reply = simulate(() => tower.move(body))

    is_saved = not listed(tower.manager, "moves").is_empty()
    if reply.end is :status(201) { expect is_saved }
    expect tower.manager.get("/rounds/2026-03").contains("adjustment") == not is_saved
    expect tower.move(body).status() == if is_saved { 409 } else { 201 }
    expect tower.manager.get(moves_path).int_at("moves.0.total") == 37_124

    tower.bill_month("2026-03", [(1203, 30)])
    expect tower.bill(1203, "2026-03").int_at("total") == 63_019
  })
}

test "a leaver's stopped water meter needs confirming, once 3 m³ is expected" with scenarios {
  with_january_read(tower => {
    if each(false, true) {
      expect tower.move(move_on("2025-02-05", 1_255, 1_720)).int_at("total") == 22_224
      return
    }

    stopped = move_on("2025-02-10", 1_255, 1_920)
    odd = tower.move(stopped)
    expect odd.status() == 409 and odd.contains("odd_reading") and odd.contains("where 5 was")
    expect tower.move(stopped.confirmed(:water)).int_at("total") == 42_519
  })
}
