// What a resident is billed.
import json { Json }
import time { YearMonth }
import ./dial { Reading }
import ./rates { Usage, Won }
import ./tower { Utility }

// An earlier month, as it was billed and as it's now known to have been.
pub data Correction {
  month: YearMonth,
  billed_usage: Usage,
  billed_charge: Won,
  usage: Usage,
  charge: Won,
}

// One meter's part of a bill. `usage` and `charge` are for the bill's own month.
pub data Line {
  reading: Reading?,  // none if the month is estimated
  usage: Usage,
  charge: Won,
  corrections: List<Correction> = [],
}

pub Line is Json { writes_null = true }

// What the line adds to the usage that has been billed so far. It's negative for a net refund.
pub spec fn Line.net_usage(self) -> Int {
  @usage + @corrections.sum(correction => correction.usage - correction.billed_usage)
}

// The same for the money that has been charged so far.
pub spec fn Line.net_won(self) -> Int {
  @charge + @corrections.sum(correction => correction.charge - correction.billed_charge)
}

fn Line.net_charge(self) -> Won {
  claim result == @net_won()

  @charge + @corrections.sum(correction => correction.charge - correction.billed_charge)
}

// The usage that the line corrects an earlier month to, or none if it doesn't name that month.
pub fn Line.corrected_usage(self, month: YearMonth) -> Usage? {
  @corrections.first_where(correction => correction.month == month)?.usage
}

pub data Bill { water: Line, heating: Line }

pub fn Bill.line(self, utility: Utility) -> read Line {
  match utility {
    :water => @water
    :heating => @heating
  }
}

// This is negative if more is refunded than charged.
pub fn Bill.total(self) -> Won {
  claim result == @water.net_won() + @heating.net_won()

  @water.net_charge() + @heating.net_charge()
}
