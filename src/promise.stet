// The office's main promise, proved of Meter's own methods. The server never calls this.
// statement.stet proves it of the bills that the server stores.
import time { Date, YearMonth }
import ./meter { Meter, Observation, Replacement }
import ./rates { Tariff, Usage }
import ./tower { Utility }

// What can happen to a meter between two real readings.
pub type Event =
  | estimated(YearMonth, Tariff, Usage)
  | replaced(Replacement)
  | misread(YearMonth, Tariff, Observation)  // billed, and then retracted
  | moved(Date, Tariff, Observation)

pub data RealReading { month: YearMonth, tariff: Tariff, seen: Observation }

// Between two real readings, net billed usage equals what the dials measured, whatever was
// estimated and however often the meter was replaced or changed hands. It's none if a dial can't
// have moved that way.
pub fn bills_what_was_measured(
  take meter: Meter,
  utility: Utility,
  first: RealReading,
  between: [Event],
  second: RealReading,
) -> ProofOnly<Bool>? {
  claim if result is some(holds) { holds }

  _ = try meter.measured(first.seen)
  _ = meter.bill_reading(utility, first.month, first.tariff, first.seen)

  spec var billed = 0
  spec var measured = 0
  for event in between {
    // The account always knows how far the bills are ahead of the dials, and a reading settles
    // that.
    invariant meter.billed_ahead() == billed - measured

    match event {
      :estimated(month, tariff, usage) => {
        line = meter.bill_estimate(month, tariff, usage)
        spec billed += line.net_usage()
      }
      :replaced(replacement) => {
        units = try meter.dial.units_to(replacement.removed.reading, replacement.removed.movement)
        _ = meter.replace(replacement)
        spec measured += units
      }
      :misread(month, tariff, seen) => {
        _ = try meter.measured(seen)
        line = meter.bill_reading(utility, month, tariff, seen)
        _ = meter.retract_reading()
        spec billed += line.net_usage()
      }
      :moved(date, tariff, seen) => {
        units = try meter.dial.units_to(seen.reading, seen.movement)
        line = meter.bill_reading(utility, date.year_month(), tariff, seen, date)
        spec billed += line.net_usage()
        spec measured += units
      }
    }
  }

  last_units = try meter.dial.units_to(second.seen.reading, second.seen.movement)
  last_line = meter.bill_reading(utility, second.month, second.tariff, second.seen)
  proof_only(billed + last_line.net_usage() == measured + last_units)
}
