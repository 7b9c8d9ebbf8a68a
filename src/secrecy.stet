// A proof that applicants can't see candidate lines. Nothing calls it.
import server/backend { User }
import ./inquiries
import ./state { State }

// Putting any other register and any other proposals in place of the real ones makes no difference
// to what the applicant's three queries return, or to how they're refused.
pub fn register_is_hidden(edit db: State, other: State, user: User, id: Text) -> ProofOnly<Bool>
    fails nothing {
  claim result

  my_list = reply(() => inquiries.mine(user, db))
  my_inquiry = reply(() => inquiries.one(user, db, id))
  my_events = reply(() => inquiries.events(user, db, id))

  db.register = copy other.register
  db.surnames = other.surnames
  db.proposals = copy other.proposals

  list_now = reply(() => inquiries.mine(user, db))
  inquiry_now = reply(() => inquiries.one(user, db, id))
  events_now = reply(() => inquiries.events(user, db, id))
  proof_only(identical((my_list, my_inquiry, my_events), (list_now, inquiry_now, events_now)))
}

type Reply<T, E> = sent(T) | refused(E)

fn reply<T, E>(query: fn() -> T fails E) -> Reply<T, E> {
  :sent(query() catch refusal { return :refused(refusal) })
}
