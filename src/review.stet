// What the manager looks at before accepting a round.
import json { Json }
import ./dial { Reading }
import ./meter { Meter }
import ./outlook
import ./rates { Usage }
import ./round { Decision, Round }
import ./suggestions { Suggestion }
import ./tower { MeterId, Number, Utility }
import ./verdict { Problem }

// `expected` is the usage since `last_reading` that the meter's history points to.
pub data Finding {
  apartment: Number,
  utility: Utility,
  problem: Problem,
  reading: Reading?,
  last_reading: Reading,
  expected: Usage,
  suggestions: List<Suggestion>,
}

pub data Estimate { apartment: Number, utility: Utility, usage: Usage }

// `usage` is what the decision makes of the time since the last real reading.
pub data Decided { apartment: Number, utility: Utility, decision: Decision, usage: Usage? }

// The round can be accepted once it has no findings.
pub data Review {
  revision: Int,
  findings: List<Finding> = [],
  decided: List<Decided> = [],
  estimates: List<Estimate> = [],
}

pub Review is Json

pub fn of(meters: Map<MeterId, Meter>, round: Round, revision: Int) -> Review {
  var review = Review { revision }
  for id, meter in meters {
    MeterId { apartment, utility } = id
    outcome = verdict.of(meter, id, round)
    if round.decisions.get(id) is some(decision) {
      usage = if outcome is :observed(seen) { meter.measured(seen) } else { none }
      review.decided.push(Decided { apartment, utility, decision, usage })
    }

    match outcome {
      :observed(_) => {}
      :estimated => {
        review.estimates.push(Estimate {
          apartment,
          utility,
          usage: outlook.estimate(meter, utility),
        })
      }
      :held(problem) => review.findings.push(Finding {
        apartment,
        utility,
        problem,
        reading: round.readings.get(id),
        last_reading: meter.dial.reading,
        expected: outlook.of(meter, utility).expected,
        suggestions: suggestions.for_meter(id, meters, round),
      })
    }
  }

  review
}
