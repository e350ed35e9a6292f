// Guesses at why a reading looks wrong. Nothing here changes a round: a suggestion has no effect
// until the manager sends its decision back.
import ./dial { Movement, Reading }
import ./meter { Meter, Observation }
import ./outlook { Outlook }
import ./rates { Usage }
import ./round { Corrected, Decision, Partner, Round }
import ./tower { MeterId }
import ./verdict

pub type Cause = swap | rollover | misplaced_digits | replacement

// `usage` is what the decision would make of the time since the last real reading. A replacement
// has neither, since it takes the old meter's last reading.
pub data Suggestion { cause: Cause, decision: Decision? = none, usage: Usage? = none }

// Returns the explanations that would make this meter's reading look right, likeliest first.
pub fn for_meter(id: MeterId, meters: Map<MeterId, Meter>, round: Round) -> List<Suggestion> {
  reading = round.readings.get(id) else return []
  meter = meters[id]
  usual = outlook.of(meter, id.utility)

  var found = closest(swaps(id, reading, usual, meters, round), usual)
  found.append(closest(rollovers(meter, reading, usual), usual))
  found.append(closest(digit_slips(meter, reading, usual), usual))

  // A new meter starts near zero, so it shows no more than the usage since it was installed.
  if reading < meter.dial.reading and reading <= usual.high {
    found.push(Suggestion { cause: :replacement })
  }

  found
}

data Candidate { cause: Cause, decision: Decision, usage: Usage }

// Keeps the three that are nearest to the expected usage.
fn closest(candidates: [Candidate], usual: Outlook) -> List<Suggestion> {
  ranked = candidates.sorted_by(candidate => (candidate.usage - usual.expected).abs())
  ranked.first_items(3)
    .map(it => Suggestion { cause: it.cause, decision: it.decision, usage: it.usage })
}

fn usual_usage(meter: Meter, usual: Outlook, seen: Observation) -> Usage? {
  usage = try meter.measured(seen)
  if usual.allows(usage) { usage } else { none }
}

// A swap has to make both readings look right, and mustn't undo what the manager has decided.
fn swaps(
  id: MeterId,
  reading: Reading,
  usual: Outlook,
  meters: Map<MeterId, Meter>,
  round: Round,
) -> List<Candidate> {
  meter = meters[id]
  tower.neighbors(id.apartment).filter_map(apartment => {
    other = id.at(apartment)
    usage = try usual_usage(meter, usual, Observation { reading: try round.readings.get(other) })
    if round.decisions.has(other) { return none }
    theirs = meters[other]
    problem =
      verdict.problem_with(theirs, id.utility, theirs.part_to_bill(), Observation { reading })
    if problem is not none and problem != :ambiguous { return none }

    Candidate { cause: :swap, decision: :swap(Partner { apartment }), usage }
  })
}

// The dial may have passed zero, or gone right round any number of times.
fn rollovers(meter: Meter, reading: Reading, usual: Outlook) -> List<Candidate> {
  most_turns = min(usual.high / meter.dial.turn(), dial.max_turns)
  movements = [Movement.rollover] + List.filled_by(most_turns, i => Movement.full_turns(i + 1))
  movements.filter_map(movement => {
    usage = try usual_usage(meter, usual, Observation { reading, movement })
    decision: Decision = if movement is :rollover {
      :rollover
    } else {
      :correct(Corrected { reading, movement })
    }

    Candidate { cause: :rollover, decision, usage }
  })
}

fn digit_slips(meter: Meter, written: Reading, usual: Outlook) -> List<Candidate> {
  meant_readings(written).filter_map(reading => {
    movement: Movement = if reading < meter.dial.reading { :rollover } else { :forward }
    usage = try usual_usage(meter, usual, Observation { reading, movement })
    Candidate {
      cause: :misplaced_digits,
      decision: :correct(Corrected { reading, movement }),
      usage,
    }
  })
}

// The readings that become `written` if two digits next to each other change places, one digit too
// many is written (often the dial's tenths), or the last is left out. That one is taken to be 0.
fn meant_readings(written: Reading) -> List<Reading> {
  var meant: List<Int> = [written * 10], place = 1
  while place <= written {
    (digit, next) = (written / place % 10, written / (place * 10) % 10)
    meant.push_unique(written + (next - digit) * place + (digit - next) * place * 10)
    meant.push_unique(written / (place * 10) * place + written % place)
    place *= 10
  }

  meant.filter(reading => reading != written).filter_map(reading => Reading.of(reading))
}
