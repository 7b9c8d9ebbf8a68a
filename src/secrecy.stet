// Proofs that an applicant learns nothing of candidate lines, or of anyone else's inquiry. Nothing
// calls them. Each makes the same call on two servers that hold different secrets, and there's one
// for every export in inquiries.stet.
import calls { Edit, Seen }
import server/backend { Tx, User }
import server/private_rows { Private }
import ./access
import ./inquiries { Version }
import ./inquiry { Answers }
import ./person { GivenName }
import ./state { State, registrars }

// The two have the same names for accounts, and the same inquiries and events of this user's own.
// All else may differ: the register, the surnames, the proposals, the seen lines, the registrars'
// events, and other people's inquiries and events. So may any table that's added later.
spec fn look_alike(a: State, b: State, user_id: Text) -> Bool {
  identical(a.names, b.names)
    and every id: Text { agree(a.inquiries.row(id), b.inquiries.row(id), user_id) }
    and every key: (Text, Text) { agree(a.history.row(key), b.history.row(key), user_id) }
}

spec fn agree<T>(a: Private<T>?, b: Private<T>?, user_id: Text) -> Bool {
  if a?.owner == user_id or b?.owner == user_id { identical(a, b) }
}

// ## Each query gives the same reply, or is refused in the same way

pub fn mine_keeps_secrets(a: State, b: State, user: User) -> ProofOnly<Bool> fails nothing {
  proved require look_alike(a, b, user.id)

  claim result

  ids = (access.own_inquiry_ids(a, user), access.own_inquiry_ids(b, user))
  proof same_members_sorted(ids.0, ids.1, (x, y) => x < y)

  from_a = outcome(() => inquiries.mine(user, a))
  from_b = outcome(() => inquiries.mine(user, b))
  proof_only(identical(from_a, from_b))
}

pub fn one_keeps_secrets(a: State, b: State, user: User, id: Text) -> ProofOnly<Bool>
    fails nothing {
  proved require look_alike(a, b, user.id)

  claim result

  from_a = outcome(() => inquiries.one(user, a, id))
  from_b = outcome(() => inquiries.one(user, b, id))
  proof_only(identical(from_a, from_b))
}

pub fn events_keep_secrets(a: State, b: State, user: User, id: Text) -> ProofOnly<Bool>
    fails nothing {
  proved require look_alike(a, b, user.id)

  claim result

  keys = (access.own_event_keys(a, user, id), access.own_event_keys(b, user, id))
  proof same_members_sorted(keys.0, keys.1, (x, y) => x < y)

  from_a = outcome(() => inquiries.events(user, a, id))
  from_b = outcome(() => inquiries.events(user, b, id))
  proof_only(identical(from_a, from_b))
}

// ## So does each mutation, and the servers still look alike, so no series of calls tells them apart

// A server at the start of a change.
pub data Server { db: State, tx: Tx }

// The change has the same caller on both, and comes at the same time and draws the same new ids.
spec fn are_twins(a: Server, b: Server, user: User) -> Bool {
  look_alike(a.db, b.db, user.id) and identical(a.tx, b.tx) and user.id != registrars
}

pub fn send_keeps_secrets(
  edit a: Server,
  edit b: Server,
  user: User,
  typed: Answers,
) -> ProofOnly<Bool> fails nothing {
  proved require are_twins(a, b, user)

  claim result

  ids = (access.own_inquiry_ids(a.db, user), access.own_inquiry_ids(b.db, user))
  proof same_members_sorted(ids.0, ids.1, (x, y) => x < y)

  from_a = outcome(() => inquiries.send(user, edit a.db, edit a.tx, typed))
  from_b = outcome(() => inquiries.send(user, edit b.db, edit b.tx, typed))
  proof_only(identical(from_a, from_b) and look_alike(a.db, b.db, user.id))
}

pub fn change_keeps_secrets(
  edit a: Server,
  edit b: Server,
  user: User,
  id: Text,
  typed: Edit<Answers>,
) -> ProofOnly<Bool> fails nothing {
  proved require are_twins(a, b, user)

  claim result

  from_a = outcome(() => inquiries.change(user, edit a.db, edit a.tx, id, typed))
  from_b = outcome(() => inquiries.change(user, edit b.db, edit b.tx, id, typed))
  proof_only(identical(from_a, from_b) and look_alike(a.db, b.db, user.id))
}

pub fn undo_keeps_secrets(
  edit a: Server,
  edit b: Server,
  user: User,
  seen: Seen<Version>,
) -> ProofOnly<Bool> fails nothing {
  proved require are_twins(a, b, user)

  claim result

  from_a = outcome(() => inquiries.undo(user, edit a.db, edit a.tx, seen))
  from_b = outcome(() => inquiries.undo(user, edit b.db, edit b.tx, seen))
  proof_only(identical(from_a, from_b) and look_alike(a.db, b.db, user.id))
}

pub fn reply_keeps_secrets(
  edit a: Server,
  edit b: Server,
  user: User,
  seen: Seen<Version>,
  name: GivenName,
) -> ProofOnly<Bool> fails nothing {
  proved require are_twins(a, b, user)

  claim result

  from_a = outcome(() => inquiries.reply(user, edit a.db, edit a.tx, seen, name))
  from_b = outcome(() => inquiries.reply(user, edit b.db, edit b.tx, seen, name))
  proof_only(identical(from_a, from_b) and look_alike(a.db, b.db, user.id))
}

pub fn cannot_say_keeps_secrets(
  edit a: Server,
  edit b: Server,
  user: User,
  seen: Seen<Version>,
) -> ProofOnly<Bool> fails nothing {
  proved require are_twins(a, b, user)

  claim result

  from_a = outcome(() => inquiries.cannot_say(user, edit a.db, edit a.tx, seen))
  from_b = outcome(() => inquiries.cannot_say(user, edit b.db, edit b.tx, seen))
  proof_only(identical(from_a, from_b) and look_alike(a.db, b.db, user.id))
}

pub fn say_yes_keeps_secrets(
  edit a: Server,
  edit b: Server,
  user: User,
  seen: Seen<Version>,
  name: GivenName?,
) -> ProofOnly<Bool> fails nothing {
  proved require are_twins(a, b, user)

  claim result

  from_a = outcome(() => inquiries.say_yes(user, edit a.db, edit a.tx, seen, name))
  from_b = outcome(() => inquiries.say_yes(user, edit b.db, edit b.tx, seen, name))
  proof_only(identical(from_a, from_b) and look_alike(a.db, b.db, user.id))
}

pub fn say_no_keeps_secrets(
  edit a: Server,
  edit b: Server,
  user: User,
  seen: Seen<Version>,
) -> ProofOnly<Bool> fails nothing {
  proved require are_twins(a, b, user)

  claim result

  from_a = outcome(() => inquiries.say_no(user, edit a.db, edit a.tx, seen))
  from_b = outcome(() => inquiries.say_no(user, edit b.db, edit b.tx, seen))
  proof_only(identical(from_a, from_b) and look_alike(a.db, b.db, user.id))
}

pub fn withdraw_keeps_secrets(
  edit a: Server,
  edit b: Server,
  user: User,
  seen: Seen<Version>,
) -> ProofOnly<Bool> fails nothing {
  proved require are_twins(a, b, user)

  claim result

  from_a = outcome(() => inquiries.withdraw(user, edit a.db, edit a.tx, seen))
  from_b = outcome(() => inquiries.withdraw(user, edit b.db, edit b.tx, seen))
  proof_only(identical(from_a, from_b) and look_alike(a.db, b.db, user.id))
}

type Outcome<T, E> = sent(T) | refused(E)

inline fn outcome<T, E>(export_call: fn() -> T fails E) -> Outcome<T, E> {
  :sent(export_call() catch refusal { return :refused(refusal) })
}
