// A month's round of readings.
import server/store
import ./dial { Reading }
import ./tower { MeterId }

pub type Round { pub readonly readings: Map<MeterId, Reading> = Map() }

pub Round is store.Row

pub fn Round.new() -> Round { Round {} }

// Records a reader's figure, in place of any earlier one for that meter.
pub fn Round.upload(edit self, id: MeterId, reading: Reading) { @readings[id] = reading }
