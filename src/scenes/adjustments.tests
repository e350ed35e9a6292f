// Replacing a meter, and retracting a reading or a replacement.
import server/scenarios
import ./helpers/bodies { apartment, confirm, readme_rates, taken_out_at }
import ./helpers/office { Office, open_office, with_server }
import ./helpers/replies { billed, refusal }
import ./helpers/starts { with_pair }

test "a month with two replacements is billed for all three meters" with scenarios {
  with_server(() => {
    tower = open_office([apartment(101, 5_000)])
    expect tower.upload("2026-01", [(101, 6)]).text_at("findings.0.problem") == "backwards"
    expect tower.adjust("2026-01", 101, [taken_out_at(4_999)]).contains("impossible")
    off_dial = taken_out_at(5_009, new_reading: 10_000, new_digits: 4)
    expect tower.adjust("2026-01", 101, [off_dial]).status() == 400
    both = [taken_out_at(5_009, new_digits: 4), taken_out_at(3, new_reading: 1, new_digits: 4)]
    expect tower.adjust("2026-01", 101, both).int_at("findings.size") == 0
    expect tower.accept("2026-01").status() == 204
    expect tower.bill(101, "2026-01").int_at("water.usage") == 9 + 3 + 5
  })
}

test "an adjustment is for a registered meter, and has up to ten replacements" with scenarios {
  with_pair(tower => {
    before = tower.upload("2025-01", [(1203, 1_255)])
    ten = [taken_out_at(1_241)] + List.filled(9, taken_out_at(1))
    expect refusal(tower.adjust("2025-01", 1205, [taken_out_at(1_241)])) == "400 no_apartment"
    expect tower.adjust("2025-01", 1203, ten + [taken_out_at(1)]).status() == 400
    expect tower.review("2025-01").body == before.body

    expect tower.adjust("2025-01", 1203, ten).status() == 200
    tower.bill_month("2025-01", [(1203, 5)])
    expect billed(tower.bill(1203, "2025-01"), "water") == (15, 9_780)
  })
}

test "a slip in a replacement is reported even without a reading, and can be undone"
    with scenarios {
  with_server(() => {
    tower = open_office([apartment(101, 500)])
    slip = tower.adjust("2026-01", 101, [taken_out_at(5_090)], confirm: true)
    expect slip.text_at("findings.0.problem") == "too_high"
    expect tower.adjust("2026-01", 101, []).int_at("findings.size") == 0
    expect tower.adjust("2026-01", 101, [taken_out_at(509)]).int_at("findings.size") == 0
    expect tower.accept("2026-01").status() == 204

    tower.bill_month("2026-02", [(101, 23)])
    february = tower.bill(101, "2026-02")
    expect february.int_at("water.corrections.0.usage") + february.int_at("water.usage") == 9 + 23
  })
}

test "an odd replacement is refused until it's confirmed" with scenarios {
  with_server(() => {
    tower = open_office([apartment(1203, 1_240)])
    before = tower.upload("2026-01", [(1203, 80)])
    refusal = tower.adjust("2026-01", 1203, [taken_out_at(1_427)])
    expect refusal.status() == 409 and refusal.text_at("error") == "odd_replacement"
    expect refusal.text_at("message").contains(" 187 ")
      and refusal.text_at("message").contains(" 15 ")
    expect tower.adjust("2026-01", 1203, [taken_out_at(1_276)]).status() == 409
    expect tower.review("2026-01").body == before.body

    expect tower.adjust("2026-01", 1203, [taken_out_at(1_275)]).status() == 200
    confirmed = tower.adjust("2026-01", 1203, [taken_out_at(1_427)], confirm: true)
    expect confirmed.text_at("findings.0.problem") == "too_high"
  })
}

test "an accepted reading that was too high is refunded once it's retracted" with scenarios {
  with_server(() => {
    tower = open_office([apartment(101, 100)])
    expect tower.adjust("2026-01", 101, retract_last_reading: true)
      .contains("no reading to retract")
    tower.bill_month("2026-01", [(101, 131)])

    expect tower.upload("2026-02", [(101, 126)]).text_at("findings.0.problem") == "backwards"
    expect tower.adjust("2026-02", 101, retract_last_reading: true).status() == 200
    expect tower.decide("2026-02", [(101, confirm)]).int_at("decided.0.usage") == 26
    expect tower.accept("2026-02").status() == 204
    expect tower.bill(101, "2026-01").int_at("total") == 6_300
    expect tower.bill(101, "2026-02").int_at("total") == 2 * 2_300 - 6_300
  })
}

test "a retracted reading isn't what the next one is judged by" with scenarios {
  with_server(() => {
    tower = open_office([apartment(101, 100), apartment(102, 100)])
    _ = tower.upload("2026-01", [(101, 1_150), (102, 1_150)])
    _ = tower.decide("2026-01", [(101, confirm), (102, confirm)])
    expect tower.accept("2026-01").status() == 204
    for number in [101, 102] {
      expect tower.adjust("2026-02", number, retract_last_reading: true).status() == 200
    }

    // Both dials are at 130, and the reader repeats January's slip for 102.
    review = tower.upload("2026-02", [(101, 130), (102, 1_300)])
    expect review.int_at("findings.size") == 1 and review.int_at("findings.0.apartment") == 102
    expect review.int_at("findings.0.expected") == 30
    expect review.int_at("findings.0.suggestions.0.decision.reading") == 130
  })
}

// 1203's water meter is taken out in January at 1247, which is billed as 1427.
fn bill_mistyped_replacement() -> Office {
  tower = open_office([apartment(1203, 1_240)], readme_rates())
  expect tower.adjust("2026-01", 1203, [taken_out_at(1_427)], confirm: true).status() == 200
  _ = tower.upload("2026-01", [(1203, 8)])
  _ = tower.decide("2026-01", [(1203, confirm)])
  expect tower.accept("2026-01").status() == 204
  expect tower.bill(1203, "2026-01").json_at("water")
    == `{"reading":8,"usage":195,"charge":148830,"corrections":[],"last_year":null}`
  tower
}

test "a mistyped replacement is refunded once it's retracted" with scenarios {
  also: Bool? = each(none, true)
  with_server(() => {
    tower = bill_mistyped_replacement()
    january = tower.bill(1203, "2026-01")
    mended = tower.adjust(
      "2026-02",
      1203,
      [taken_out_at(1_247)],
      retract_last_reading: also,
      retract_replacements: true,
    )
    expect mended.status() == 200
    tower.bill_month("2026-02", [(1203, 23)])
    expect tower.bill(1203, "2026-02").json_at("water")
      == `{"reading":23,"usage":15,"charge":9780,"corrections":[{"month":"2026-01","billed_usage":195,"billed_charge":148830,"usage":15,"charge":9780}],"last_year":null}`
    expect tower.bill(1203, "2026-01").body == january.body
  })
}

test "a retracted replacement's refund waits for the next real reading" with scenarios {
  with_server(() => {
    tower = bill_mistyped_replacement()
    mended = tower.adjust("2026-02", 1203, [taken_out_at(1_247)], retract_replacements: true)
    expect mended.status() == 200
    tower.bill_month("2026-02", [])
    expect tower.bill(1203, "2026-02").json_at("water")
      == `{"reading":null,"usage":15,"charge":9780,"corrections":[],"last_year":null}`

    tower.bill_month("2026-03", [(1203, 38)])
    expect tower.bill(1203, "2026-03").json_at("water")
      == `{"reading":38,"usage":15,"charge":9780,"corrections":[{"month":"2026-01","billed_usage":195,"billed_charge":148830,"usage":15,"charge":9780},{"month":"2026-02","billed_usage":15,"billed_charge":9780,"usage":15,"charge":9780}],"last_year":null}`
  })
}

test "replacements stand once a second reading has been accepted after them" with scenarios {
  with_server(() => {
    tower = bill_mistyped_replacement()
    _ = tower.upload("2026-02", [(1203, 23)])
    _ = tower.decide("2026-02", [(1203, confirm)])
    expect tower.accept("2026-02").status() == 204
    expect tower.adjust("2026-03", 1203, retract_replacements: true).status() == 400
    both = tower.adjust("2026-03", 1203, retract_last_reading: true, retract_replacements: true)
    expect both.status() == 400

    expect tower.adjust("2026-03", 1203, retract_last_reading: true).status() == 200
    expect tower.accept("2026-03").status() == 204
    expect tower.adjust("2026-04", 1203, retract_replacements: true).status() == 400
  })
}

test "a replacement is still retracted after the reading that followed it was taken again"
    with scenarios {
  with_server(() => {
    tower = bill_mistyped_replacement()
    expect tower.adjust("2026-02", 1203, retract_last_reading: true).status() == 200
    _ = tower.upload("2026-02", [(1203, 23)])
    _ = tower.decide("2026-02", [(1203, confirm)])
    expect tower.accept("2026-02").status() == 204

    mended = tower.adjust("2026-03", 1203, [taken_out_at(1_247)], retract_replacements: true)
    expect mended.status() == 200
    tower.bill_month("2026-03", [(1203, 38)])
    expect ["01", "02", "03"].sum(month => tower.bill(1203, "2026-{month}").int_at("total"))
      == 3 * (9_780 + 4_400)
  })
}

test "only an accepted replacement is retracted, and that goes back one step" with scenarios {
  with_server(() => {
    tower = open_office([apartment(101, 100)])
    expect tower.adjust("2026-01", 101, retract_replacements: true).status() == 400
    expect tower.adjust("2026-01", 101, [taken_out_at(107)]).status() == 200
    expect tower.adjust("2026-01", 101, retract_replacements: true).status() == 400
    tower.bill_month("2026-01", [(101, 8)])

    // This one never happened.
    expect tower.adjust("2026-02", 101, [taken_out_at(28, new_reading: 500)]).status() == 200
    tower.bill_month("2026-02", [])
    expect tower.adjust("2026-03", 101, retract_replacements: true).status() == 200
    tower.bill_month("2026-03", [])
    expect tower.adjust("2026-04", 101, retract_replacements: true).status() == 400
    expect tower.adjust("2026-04", 101, retract_last_reading: true).status() == 400

    tower.bill_month("2026-04", [(101, 53)])
    expect tower.bill(101, "2026-04").int_at("total") == 2_500
  })
}
