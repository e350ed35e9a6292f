// The open round, of which there's at most one, and its revision. Every change to either is here.
//
// The revision goes up with each change to what the round shows or would bill. The manager sends it
// back, so as never to approve something that they haven't seen.
part of state

pub fn State.open_month(self) -> YearMonth? {
  claim every month: YearMonth { (result == month) == (@open_rounds.row(month) is not none) }

  months = @open_rounds.all().keys()
  if months.size > 1 { panic("`State.rules` lets only one round be open") }
  months.first()
}

// Whether the open round has an adjustment of this meter.
pub fn State.is_adjusted(self, id: MeterId) -> Bool {
  month = @open_month() else return false
  @open_rounds.get(month) is some(round) and round.adjustments.has(id)
}

// Opens the month's round, or saves an edit of it.
pub fn State.save_round(edit self, month: YearMonth, take round: Round) {
  @open_rounds.put(month, round)
  @revise()
}

// Follows a change to the apartment's meters, by making the same edit to each of them in the open
// round, if there is one.
pub fn State.revise_for_meters(edit self, number: Number, change: fn(edit Round, MeterId)) {
  if @open_month() is some(month) {
    _ = @open_rounds.update(month, round => {
      change(edit round, MeterId { apartment: number, utility: :water })
      change(edit round, MeterId { apartment: number, utility: :heating })
    })
  }

  @revise()
}

// Follows a change to the rates. They can only make a review stale while its round is open, since
// opening one takes a new revision anyway. A change to the meters needn't count then either, but
// it does, and callers see the numbers.
pub fn State.revise_for_rates(edit self) {
  if @open_month() is not none { @revise() }
}

// Moves the open round to the accepted ones, once its bills have been issued.
pub fn State.close_round(edit self, month: YearMonth, take accepted: AcceptedRound) {
  @accepted_rounds.insert(month, accepted)
  @open_rounds.remove(month)
  @revise()
}

// This needs no new revision, since there's nothing to approve until a round is opened again.
pub fn State.discard_round(edit self, month: YearMonth) { @open_rounds.remove(month) }

fn State.revise(edit self) { @revision += 1 }
