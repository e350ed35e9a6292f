// One apartment's account for water or for heating.
import server/store
import ./dial { Dial }
import ./rates { Usage }

pub type History = List<Usage> where 1 <= it.size <= 12, "must have 1 to 12 months"

pub type Meter {
  pub readonly dial: Dial,        // as it was last really read
  pub readonly history: History,  // each month's usage up to that reading, oldest first
}

pub Meter is store.Row

pub fn Meter.new(dial: Dial, take history: History) -> Meter { Meter { dial, history } }
