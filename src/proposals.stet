// Canceling a proposed placement, which applicants, registrars and corrections all do.
import server/backend { Tx }
import ./history
import ./readers
import ./state { State, registrars }

// Does nothing if the inquiry has no proposal. Either way, its applicant sees no sign of this.
pub fn cancel(edit db: State, edit tx: Tx, inquiry_id: Str, why: Str) {
  if not db.proposals.has(inquiry_id) { return }
  db.proposals.remove(inquiry_id)
  history.record(edit db, edit tx, inquiry_id, registrars, why)
}

// Apart from the proposals, nothing has changed but for new events that belong to the registrars.
spec fn only_adds_private_events(was: State, now: State) -> Bool {
  identical(now, State { ..was, proposals: now.proposals, history: now.history })
    and every key: (Text, Text) {
      identical(now.history.row(key), was.history.row(key))
        or (was.history.row(key) is none and now.history.row(key)?.owner == registrars)
    }
}

// Only `State.add_to_change` may call this, since it looks inside every proposal.
pub fn cancel_unfitting(edit db: State, edit tx: Tx) {
  claim every id: Text { db.proposals.row(id) is none or readers.stands(db, id) }
  claim every id: Text {
    identical(
      db.proposals.row(id),
      if readers.stands(old db, id) { old db.proposals.row(id) } else { none },
    )
  }

  claim only_adds_private_events(old db, db)
  claim identical(tx.members, old tx.members)

  unfitting = readers.unfitting_proposals(db)
  for done, id in unfitting {
    invariant only_adds_private_events(old db, db)
    invariant identical(tx.members, old tx.members)
    invariant every other: Text {
      identical(
        db.proposals.row(other),
        if unfitting[..done].has(other) { none } else { old db.proposals.row(other) },
      )
    }

    cancel(edit db, edit tx, id, "A correction to the register canceled the proposal")
  }
}
