// Estimating a month that has no reading, and correcting it once there's a real one.
import server/scenarios
import ./helpers/bodies { apartment, readme_rates, seasons, usual_rates }
import ./helpers/office { Office, open_office, with_server }
import ./helpers/replies { months }

test "a real reading corrects the estimates before it, each at its own rates" with scenarios {
  with_server(() => {
    tower = open_office([apartment(101, 100)])
    expect tower.set_rates("2026-02", usual_rates(upper_price: 400)).status() == 200
    tower.bill_month("2026-01", [])
    tower.bill_month("2026-02", [])
    january = tower.bill(101, "2026-01")
    expect january.json_at("water")
      == `{"reading":null,"usage":15,"charge":2500,"corrections":[],"last_year":null}`

    tower.bill_month("2026-03", [(101, 164)])
    march = tower.bill(101, "2026-03")
    expect march.json_at("water.corrections.0")
      == `{"month":"2026-01","billed_usage":15,"billed_charge":2500,"usage":22,"charge":3600}`
    expect march.int_at("water.corrections.1.charge") == 3_400
    expect march.int_at("water.usage") == 21 and march.int_at("total") == 3_400 + 1_100 + 900
    expect tower.bill(101, "2026-01").body == january.body
  })
}

fn unread_until_july() -> Office {
  tower = open_office([apartment(1203, 1_240, heating: seasons)], readme_rates())
  for month in 1..=6 { tower.bill_month("2026-0{month}", []) }
  tower
}

test "a late heating reading leaves right estimates alone, and next winter is usual"
    with scenarios {
  with_server(() => {
    tower = unread_until_july()
    tower.bill_month("2026-07", heating: [(1203, 3_990)])
    expect months(tower.bill(1203, "2026-07"), "heating") == seasons[..7]
    expect tower.bill(1203, "2026-07").int_at("heating.charge") == 4_400

    for month in 8..=12 {
      tower.bill_month("2026-{month.zero_pad(2)}", heating: [(1203, seasons[..month].sum())])
    }

    tower.bill_month("2027-01", heating: [(1203, seasons.sum() + 1_500)])
  })
}

test "heating above its estimates is shared evenly, and below them in proportion" with scenarios {
  cases: List<(Int, List<Int>)> = [
    (4_000, [1_502, 1_252, 802, 351, 81, 11, 1]),
    (3_000, [1_128, 940, 602, 263, 60, 7, 0]),
  ]
  (reading, usages) = cases[each(0..cases.size)]
  with_server(() => {
    tower = unread_until_july()
    tower.bill_month("2026-07", heating: [(1203, reading)])
    expect months(tower.bill(1203, "2026-07"), "heating") == usages
  })
}

test "a month that's estimated at 0 gets units only if the estimates are too low" with scenarios {
  cases: List<(Int, List<Int>)> = [(200, [0, 0, 15, 185]), (5, [3, 2])]
  (reading, usages) = cases[each(0..cases.size)]
  with_server(() => {
    tower =
      open_office([apartment(1203, 1_240, heating: seasons[6..] + seasons[..6])], readme_rates())
    names = List.filled_by(usages.size, i => "2026-{(7 + i).zero_pad(2)}")
    for name in names[..names.size - 1] { tower.bill_month(name, []) }
    tower.bill_month(names[names.size - 1], heating: [(1203, reading)])
    expect months(tower.bill(1203, names[names.size - 1]), "heating") == usages
  })
}
