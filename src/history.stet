// What has happened to each inquiry. An event belongs either to the applicant or to the registrars.
import server/backend { Tx }
import server/private_rows { Private }
import ./account
import ./inquiry { Event }
import ./state { State }

pub fn record(edit db: State, edit tx: Tx, id: Str, owner: Str, summary: Str, detail: Str = "") {
  event = Event { at: tx.now, author_id: tx.user_id, summary, detail }
  db.history.insert((id, tx.new_id()), Private(owner, event))
}

pub data ShownEvent { at: Moment, author: Text, summary: Text, detail: Text, is_private: Bool }

pub fn shown(db: State, event: Event, is_private: Bool) -> ShownEvent {
  Event { at, author_id, summary, detail } = event
  ShownEvent { at, author: account.name_of(db, author_id), summary, detail, is_private }
}
