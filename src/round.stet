// A month's round: what the reader uploaded, and what the manager decided about it. A decision
// never overwrites a reading, so the round keeps both.
import json { Json }
import server/store
import ./books
import ./dial { Movement, Reading }
import ./meter { Meter, Observation, Replacement }
import ./tower { MeterId, Number }

pub data Corrected { reading: Reading, movement: Movement = :forward }
pub data Partner { apartment: Number }

pub type Decision =
  | confirm             // The reading is right, however odd.
  | rollover            // The reading is right, and the dial passed zero.
  | correct(Corrected)  // This reading is right instead.
  | swap(Partner)       // The two apartments have each other's readings.
  | estimate            // The reading can't be used.

pub Decision is Json { tag = :member("type") }

// What happened to a meter before this month's reading. Its replacements are in the order made.
pub data Adjustment {
  retract_last_reading: Bool = false,
  retract_replacements: Bool = false,
  replacements: List<Replacement> = [],
}

pub Adjustment is Json

pub type Misfit = no_reading | no_replacement | impossible_removal

pub fn Adjustment.applied_to(self, take meter: Meter) -> Meter {
  claim if succeeds { books.of(old meter).adjusted(self) == books.of(result) }

  if @retract_replacements {
    if not meter.retract_replacements() { fail Misfit.no_replacement }
  } else if @retract_last_reading and not meter.retract_reading() {
    fail Misfit.no_reading
  }

  spec first = books.of(meter)
  for i, replacement in @replacements {
    invariant first.replaced(@replacements[..i]) == books.of(meter)

    if not meter.replace(replacement) { fail Misfit.impossible_removal }
  }

  meter
}

pub type Round {
  pub readonly readings: Map<MeterId, Reading> = Map(),
  pub readonly decisions: Map<MeterId, Decision> = Map(),
  pub readonly adjustments: Map<MeterId, Adjustment> = Map(),
  pub readonly lapsed: Set<MeterId> = Set(),  // held, since their decisions have lapsed
}
  // A swap is never half made, which would bill one reading twice.
  claim every id, decision in @decisions {
    if decision is :swap(partner) {
      @decisions.get(id.at(partner.apartment)) == :swap(Partner { apartment: id.apartment })
    }
  }

  claim every id in @lapsed { not @decisions.has(id) }
  claim every method except [adjust, start_over, forget] {
    identical(@adjustments, old @adjustments)
  }

  // A reading that the manager has overruled is never billed just because their decision ended.
  claim every method except [withdraw, forget] {
    every id: MeterId {
      if (old self).is_decided_or_held(id) { @is_decided_or_held(id) }
    }
  }

pub Round is store.Row

pub fn Round.new() -> Round { Round {} }

fn Round.is_decided_or_held(self, id: MeterId) -> Bool { @decisions.has(id) or @lapsed.has(id) }

// Whether a bill may go by `seen` for this meter, or by an estimate if that's none. Only the
// manager's decision allows anything but the meter's own uploaded reading, and one that has lapsed
// allows nothing.
pub spec fn Round.calls_for(self, id: MeterId, seen: Observation?) -> Bool {
  if @lapsed.has(id) { return false }
  own = @readings.get(id)
  decision = @decisions.get(id) else return seen == own.map(reading => Observation { reading })
  Observation { reading, movement } = seen else return decision is :estimate
  match decision {
    :confirm => own == reading and movement is :forward
    :rollover => own == reading and movement is :rollover
    :correct(corrected) => corrected.reading == reading and corrected.movement == movement
    :swap(partner) => movement is :forward
      and @readings.get(MeterId { apartment: partner.apartment, utility: id.utility }) == reading
    :estimate => false
  }
}

// A dial is taken to have passed zero, or gone right round, only if the manager says so.
pub spec fn Round.movement(self, id: MeterId) -> Movement {
  match @decisions.get(id) {
    some(:rollover) => :rollover
    some(:correct(corrected)) => corrected.movement
    else => :forward
  }
}

// Whether every decision here was already made in `earlier`, about the same reading and meter, and
// none has been withdrawn.
pub fn Round.decides_nothing_new(self, earlier: Round) -> Bool {
  @adjustments == earlier.adjustments
    and earlier.decisions.all((id, _) => @is_decided_or_held(id))
    and @lapsed.has_all(earlier.lapsed)
    and @decisions.all((id, decision) => {
      earlier.decisions.get(id) == decision and earlier.readings.get(id) == @readings.get(id)
    })
}

// Records a reader's figure, in place of any earlier one for that meter. A decision about a
// different figure lapses.
pub fn Round.upload(edit self, id: MeterId, reading: Reading) {
  claim @readings.get(id) == reading
  claim every other: MeterId {
    other == id or @readings.get(other) == (old @readings).get(other)
  }

  claim @decides_nothing_new(old self)

  if @readings.get(id) == reading { return }
  @lapse(id)
  @readings[id] = reading
}

// Ends any decision about this meter, and holds the meter until the manager says what to do. For a
// swap, that's both sides.
pub fn Round.lapse(edit self, id: MeterId) {
  claim not @decisions.has(id)

  decision = @decisions.swap_remove(id) else return
  @lapsed.add(id)
  if decision is :swap(partner) {
    _ = @decisions.swap_remove(id.at(partner.apartment))
    @lapsed.add(id.at(partner.apartment))
  }
}

// Withdraws the decision about this meter, even one that has lapsed. The other half of a swap goes
// too, if it still stands.
pub fn Round.withdraw(edit self, id: MeterId) {
  claim every other: MeterId {
    is_partner =
      (old @decisions).get(id) is some(:swap(partner)) and other == id.at(partner.apartment)
    @is_decided_or_held(other)
      == ((old self).is_decided_or_held(other) and other != id and not is_partner)
  }

  @lapsed.swap_remove(id)
  if @decisions.swap_remove(id) is some(:swap(partner)) {
    _ = @decisions.swap_remove(id.at(partner.apartment))
  }
}

// Records a decision in place of any earlier one. A swap decides both of its meters, and the
// partner in a swap that it replaces is held.
pub fn Round.decide(edit self, id: MeterId, decision: Decision) {
  claim @decisions.get(id) == decision and identical(@readings, old @readings)

  @lapse(id)
  if decision is :swap(partner) {
    other = id.at(partner.apartment)
    @lapse(other)
    @lapsed.swap_remove(other)
    @decisions[other] = :swap(Partner { apartment: id.apartment })
  }

  @lapsed.swap_remove(id)
  @decisions[id] = decision
}

// Records what the manager knows about one meter this month. If that's new, a decision about its
// reading lapses.
pub fn Round.adjust(edit self, id: MeterId, take adjustment: Adjustment) {
  claim @adjustments.has(id) == (old adjustment != Adjustment {})
  claim every other: MeterId {
    other == id or @adjustments.get(other) == (old @adjustments).get(other)
  }

  claim if (old self).adjustment(id) == old adjustment {
    identical(@decisions, old @decisions) and identical(@lapsed, old @lapsed)
  }

  if adjustment != (@adjustments.get(id) else Adjustment {}) { @lapse(id) }
  if adjustment == Adjustment {} {
    _ = @adjustments.swap_remove(id)
  } else {
    @adjustments[id] = adjustment
  }
}

// Drops the meter's adjustment, and has any decision about it lapse.
pub fn Round.start_over(edit self, id: MeterId) {
  claim not @adjustments.has(id) and not @decisions.has(id)
  claim every other: MeterId {
    other == id or @adjustments.get(other) == (old @adjustments).get(other)
  }

  @adjust(id, Adjustment {})
  @lapse(id)
}

// Removes all mention of a meter that's no longer registered. Its partner in a swap is held.
pub fn Round.forget(edit self, id: MeterId) {
  claim every other: MeterId {
    @is_decided_or_held(other) == ((old self).is_decided_or_held(other) and other != id)
  }

  @start_over(id)
  @lapsed.swap_remove(id)
  _ = @readings.swap_remove(id)
}

pub spec fn Round.adjustment(self, id: MeterId) -> Adjustment {
  @adjustments.get(id) else Adjustment {}
}

// Returns the meter as this month's reading is measured from.
pub fn Round.adjusted(self, id: MeterId, take meter: Meter) -> Meter {
  claim books.of(old meter).adjusted(@adjustment(id)) == books.of(result)

  adjustment = @adjustments.get(id) else return meter
  adjustment.applied_to(meter) catch _ { panic("an adjustment is checked when it's recorded") }
}
