// Canceling a proposed placement, which applicants, registrars and corrections all do.
import server/backend { Tx }
import ./history
import ./state { State, registrars }

// Does nothing if the inquiry has no proposal. Either way, its applicant sees no sign of this.
pub fn cancel(edit db: State, edit tx: Tx, inquiry_id: Str, why: Str) {
  if not db.proposals.has(inquiry_id) { return }
  db.proposals.remove(inquiry_id)
  history.record(edit db, edit tx, inquiry_id, registrars, why)
}
