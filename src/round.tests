fn water(apartment: Number) -> MeterId { MeterId { apartment, utility: :water } }

fn swapped_round() -> Round {
  var round = Round()
  for apartment in [101, 102, 103] { round.upload(water(apartment), apartment) }
  round.decide(water(101), :swap(Partner { apartment: 102 }))
  round
}

test "a swap lapses when either reading changes, but not when it's sent again" {
  apartment = each(101, 102)
  var round = swapped_round()
  round.upload(water(apartment), apartment)
  expect round.decisions.size == 2
  round.upload(water(apartment), 7)
  expect round.decisions.is_empty()
}

test "a new swap holds the old partner" {
  var round = swapped_round()
  round.decide(water(103), :swap(Partner { apartment: 102 }))
  expect round.decisions.size == 2 and not round.decisions.has(water(101))
  expect round.lapsed.keys() == [water(101)]
}
