// Decides what a round means for one meter. Both the review and the bills go by this.
import ./dial { Movement, Reading }
import ./meter { Meter, Observation }
import ./outlook
import ./round { Round }
import ./tower { MeterId, Utility }

pub type Problem = off_dial | backwards | too_high | too_low | impossible

// A meter that's held keeps the round from being accepted.
pub type Verdict = estimated | observed(Observation) | held(Problem)

// Returns what's wrong with taking this as the meter's reading, if anything.
pub fn problem_with(meter: Meter, utility: Utility, seen: Observation) -> Problem? {
  claim (result is none)
    == (meter.measured(seen) is some(usage) and outlook.of(meter, utility).allows(usage))

  if seen.reading >= dial.full_turn(meter.dial.digits) { return :off_dial }
  usage = meter.measured(seen) else return :backwards
  usual = outlook.of(meter, utility)
  if usage > usual.high { :too_high } else if usage < usual.low { :too_low } else { none }
}

pub fn of(meter: Meter, id: MeterId, round: Round) -> Verdict {
  uploaded = round.readings.get(id)
  decision = round.decisions.get(id) else return undecided(meter, id.utility, uploaded)
  match decision {
    :confirm => approved(meter, uploaded, :forward)
    :rollover => approved(meter, uploaded, :rollover)
    :correct(corrected) => approved(meter, corrected.reading, corrected.movement)
    :swap(partner) => approved(meter, round.readings.get(id.at(partner.apartment)), :forward)
    :estimate => :estimated
  }
}

fn undecided(meter: Meter, utility: Utility, uploaded: Reading?) -> Verdict {
  seen = Observation { reading: uploaded else return :estimated }
  if problem_with(meter, utility, seen) is some(problem) { :held(problem) } else { :observed(seen) }
}

// The manager may approve an unusual reading, but not one that the dial can't have reached.
fn approved(meter: Meter, reading: Reading?, movement: Movement) -> Verdict {
  seen = Observation { reading: reading else return :held(:impossible), movement }
  if meter.measured(seen) is none { :held(:impossible) } else { :observed(seen) }
}
