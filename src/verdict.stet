// Decides what a round means for one meter. Both the review and the bills go by this.
import ./books
import ./dial { Movement, Reading }
import ./meter { Meter, Observation }
import ./month_part { Part }
import ./outlook
import ./round { Round }
import ./tower { MeterId, Utility }

// An `ambiguous` reading is usual, but would also be if the dial had gone right round once more. A
// meter is `lapsed` if its decision has, and nothing else is wrong.
pub type Problem = off_dial | backwards | too_high | too_low | ambiguous | impossible | lapsed

// A meter that's held keeps the round from being accepted.
pub type Verdict = estimated | observed(Observation) | held(Problem)

// Returns what's wrong with taking this as the meter's reading at the end of that part of the
// month, if anything.
pub fn problem_with(meter: Meter, utility: Utility, part: Part, seen: Observation) -> Problem? {
  claim (result is none)
    == (meter.measured(seen) is some(usage)
      and outlook.of_part(meter, utility, part).allows(usage)
      and usage + meter.dial.turn() > outlook.of_part(meter, utility, part).high)

  spec standing = books.of(meter).now
  claim if result is none and meter.measured(seen) is some(usage) {
    standing.is_usual(utility, part, usage)
      and usage + meter.dial.turn() > standing.usual_high(utility, part)
  }

  if seen.reading >= meter.dial.turn() { return :off_dial }
  usage = meter.measured(seen) else return :backwards
  usual = outlook.of_part(meter, utility, part)
  if usage > usual.high { return :too_high }
  if usage < usual.low { return :too_low }
  if usual.allows(usage + meter.dial.turn()) { :ambiguous } else { none }
}

// `meter` has had the round's adjustments.
pub fn of(meter: Meter, id: MeterId, round: Round) -> Verdict {
  claim match result {
    :estimated => round.calls_for(id, none)
    :observed(seen) => round.calls_for(id, seen)
    :held(_) => true
  }

  uploaded = round.readings.get(id)
  decision = round.decisions.get(id) else {
    outcome = undecided(meter, id, round)
    return if round.lapsed.has(id) and outcome is not :held(_) { :held(:lapsed) } else { outcome }
  }

  match decision {
    :confirm => approved(meter, uploaded, :forward)
    :rollover => approved(meter, uploaded, :rollover)
    :correct(corrected) => approved(meter, corrected.reading, corrected.movement)
    :swap(partner) => approved(meter, round.readings.get(id.at(partner.apartment)), :forward)
    :estimate => :estimated
  }
}

fn undecided(meter: Meter, id: MeterId, round: Round) -> Verdict {
  reading = round.readings.get(id) else {
    // An odd replacement is held like an odd reading, even though the manager has confirmed it.
    is_suspect = round.adjustments.has(id) and meter.carried > outlook.of(meter, id.utility).high
    return if is_suspect { :held(:too_high) } else { :estimated }
  }

  seen = Observation { reading }
  if problem_with(meter, id.utility, meter.part_to_bill(), seen) is some(problem) {
    :held(problem)
  } else {
    :observed(seen)
  }
}

// The manager may approve an unusual reading, but not one that the dial can't have reached.
fn approved(meter: Meter, reading: Reading?, movement: Movement) -> Verdict {
  seen = Observation { reading: reading else return :held(:impossible), movement }
  if meter.measured(seen) is none { :held(:impossible) } else { :observed(seen) }
}
