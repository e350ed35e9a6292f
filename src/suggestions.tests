import ./dial { Dial }
import ./tower { Number }

fn water(apartment: Number) -> MeterId { MeterId { apartment, utility: :water } }

// Each row is an apartment, its last reading and this month's. They all usually use 15 units.
fn round_of(rows: [(Number, Reading, Reading)]) -> (Map<MeterId, Meter>, Round) {
  var meters = Map<MeterId, Meter>(), round = Round()
  for (apartment, last, reading) in rows {
    meters[water(apartment)] = Meter(Dial { digits: 4, reading: last }, [15])
    round.upload(water(apartment), reading)
  }

  (meters, round)
}

// What's suggested for the first row.
fn suggested(rows: [(Number, Reading, Reading)]) -> List<Suggestion> {
  (meters, round) = round_of(rows)
  for_meter(water(rows[0].0), meters, round)
}

fn corrected(last: Reading, written: Reading) -> List<Reading> {
  suggested([(101, last, written)]).filter_map(it => {
    if it.decision is some(:correct(to)) { to.reading } else { none }
  })
}

fn partners(rows: [(Number, Reading, Reading)]) -> List<Number> {
  suggested(rows).filter_map(it => if it.decision is some(:swap(to)) { to.apartment } else { none })
}

expect suggested([(101, 9_990, 4)])[0]
  == Suggestion { cause: :rollover, decision: :rollover, usage: 14 }

expect suggested([(101, 5_000, 4)]) == [Suggestion { cause: :replacement }]
expect suggested([(101, 5_000, 7_777)]).is_empty()

expect corrected(1_240, 1_526) == [1_256]                 // Two digits changed places.
expect corrected(240, 2_056) == [256]                     // One of them was the leading zero.
expect corrected(1_040, 156) == [1_056]                   // It became the leading zero.
expect corrected(1_240, 12_567) == [1_256, 1_257, 1_267]  // One digit too many.
expect corrected(1_240, 125) == [1_250]                   // The last digit was left out.
expect corrected(9_990, 1_200).is_empty()

test "a swap is suggested along the floor, and with the apartments above and below" {
  neighbor = each(501, 509, 403, 603)
  expect partners([(503, 100, 712), (neighbor, 700, 118)]) == [neighbor]
}

test "no swap is suggested with an apartment that's farther away" {
  expect partners([(503, 100, 712), (each(604, 703), 700, 118)]).is_empty()
}

test "a swap has to make both readings look right" {
  expect partners([(503, 100, 712), (504, 300, 118)]).is_empty()
  expect partners([(503, 100, 712), (504, 700, 300)]).is_empty()
}

test "the swap that's nearest to the usual usage comes first" {
  expect partners([(503, 100, 712), (501, 700, 130), (502, 700, 116)]) == [502, 501]
}

test "no swap is suggested with a meter that the manager has decided about" {
  var (meters, round) = round_of([(503, 100, 712), (504, 700, 118)])
  round.decide(water(504), :estimate)
  expect for_meter(water(503), meters, round).all(it => it.cause is not :swap)
}

test "the number of turns that's nearest to the usual usage comes first" {
  var (meters, round) = round_of([(503, 900, 100)])
  meters[water(503)] = Meter(Dial { digits: 3, reading: 900 }, [2_100])
  rollovers = for_meter(water(503), meters, round).filter(it => it.cause is :rollover)
  expect rollovers.filter_map(it => it.usage) == [2_200, 1_200, 3_200]
  expect rollovers[0].decision == :correct(Corrected { reading: 100, movement: :full_turns(2) })
}

type Little = Int where 0 <= it <= 14

// Each way that the first meter's reading could be explained as no usage at all, or the second's.
const leads_to_nothing: List<List<(Number, Reading, Reading)>> = [
  [(503, 1_240, 1_420)],
  [(503, 1_240, 12_407)],
  [(503, 1_240, 124)],
  [(503, 100, 702), (504, 700, 100)],
  [(503, 100, 700), (504, 700, 102)],
]

test "a suggestion leads to no water being used only where under 3 m³ is expected" (usual: Little) {
  rows = leads_to_nothing[each(0..leads_to_nothing.size)]
  var (meters, round) = round_of(rows)
  for _, edit meter in meters { meter = Meter(meter.dial, [usual]) }
  found = for_meter(water(503), meters, round)
  expect found.any(it => it.usage == 0 or it.cause is :swap) == (usual < 3)
}
