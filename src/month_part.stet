// The part of a month that one household is billed for.
import time { Date }
import ./books
import ./catch_up { Weight }

// The date is the leaver's last day.
pub type Part = whole | leaver(Date) | newcomer(Date)

pub fn Part.unless_whole(self) -> Part? {
  if self is :whole { none } else { self }
}

type Figure = Int where it >= 0

spec fn leavers_share(date: Date, figure: Int) -> Int {
  claim if figure >= 0 { 0 <= result <= figure }

  figure * date.day / time.days_in_month(date.year, date.month)
}

// The leaver's part of a whole month's figure is rounded down, and the newcomer has the rest.
pub spec fn Part.share_of(self, figure: Int) -> Int {
  match self {
    :whole => figure
    :leaver(date) => leavers_share(date, figure)
    :newcomer(date) => figure - leavers_share(date, figure)
  }
}

pub fn Part.of(self, figure: Figure) -> Figure {
  claim result == @share_of(figure)

  match self {
    :whole => figure
    :leaver(date) => figure * date.day / month_length(date)
    :newcomer(date) => figure - figure * date.day / month_length(date)
  }
}

// How much the part counts for when a catch-up's surplus is shared.
pub fn Part.days(self) -> Weight {
  claim result == books.days_of(self) and 0 <= result <= 31

  match self {
    :whole => 30
    :leaver(date) => date.day
    :newcomer(date) => month_length(date) - date.day
  }
}

fn month_length(date: Date) -> Int { time.days_in_month(date.year, date.month) }
