// A household's move out of an apartment, and the bill that it settles on the day.
import time { Date }
import ./bill { Bill }
import ./dial { Movement, Reading }
import ./meter { Observation }
import ./round { Adjustment }
import ./tower { Utility }

pub data ClosingReading {
  reading: Reading,
  movement: Movement = :forward,
  confirm: Bool = false,  // The reading is right, however odd.
}

pub fn ClosingReading.seen(self) -> Observation {
  Observation { reading: @reading, movement: @movement }
}

// `date` is the leaver's last day.
pub data Move { date: Date, water: ClosingReading, heating: ClosingReading }

// An adjustment that a move took from the open round.
pub data Applied { utility: Utility, adjustment: Adjustment }

pub data ClosingBill { move: Move, bill: Bill, adjustments: List<Applied> }
