// Decides what a round means for one meter. Both the review and the bills go by this.
import ./dial
import ./meter { Meter, Observation }
import ./outlook
import ./round { Round }
import ./tower { MeterId, Utility }

pub type Problem = off_dial | backwards | too_high | too_low

// A meter that's held keeps the round from being accepted.
pub type Verdict = estimated | observed(Observation) | held(Problem)

// Returns what's wrong with taking this as the meter's reading, if anything.
pub fn problem_with(meter: Meter, utility: Utility, seen: Observation) -> Problem? {
  claim (result is none)
    == (meter.measured(seen) is some(usage) and outlook.of(meter, utility).allows(usage))

  if seen.reading >= dial.full_turn(meter.dial.digits) { return :off_dial }
  usage = meter.measured(seen) else return :backwards
  usual = outlook.of(meter, utility)
  if usage > usual.high { :too_high } else if usage < usual.low { :too_low } else { none }
}

pub fn of(meter: Meter, id: MeterId, round: Round) -> Verdict {
  reading = round.readings.get(id) else return :estimated
  seen = Observation { reading }
  if problem_with(meter, id.utility, seen) is some(problem) {
    :held(problem)
  } else {
    :observed(seen)
  }
}
