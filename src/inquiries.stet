// What applicants do with their own inquiries. Nothing here reads the register, so no reply or
// refusal can give away a line.
import calls { Edit, Seen }
import unicode
import server/backend { Tx, User }
import server/private_rows { Private }
import ../share/kin { Back, Denial, Doubt, Topic, Wanted, most_forebears }
import ../share/stage { Stage, registrars_cant_inquire }
import ./access
import ./history { ShownEvent }
import ./inquiry { Answers, Earlier, Inquiry, most_revisions, name_at, recite }
import ./names
import ./news
import ./person { GivenName }
import ./proposals
import ./readers
import ./roles
import ./state { State }

// Enough for someone who asks on behalf of relatives, and too few to flood the desk.
const most_inquiries = 20

pub data Version { id: Text, revision: Int }

pub data OwnInquiry {
  version: Version,
  answers: Answers,
  stage: Stage,
  sent_at: Moment,
  before_change: Answers?,  // what an undo would bring back, if there's a change to undo
}

fn OwnInquiry.new(id: Str, saved: Inquiry) -> OwnInquiry {
  Inquiry { answers, stage, sent_at, revision, .. } = saved
  before_change = saved.before_change?.answers
  OwnInquiry { version: Version { id, revision }, answers, stage, sent_at, before_change }
}

// Gives the newest first.
export query mine(user: User, db: State) -> List<OwnInquiry> {
  ids = access.own_inquiry_ids(db, user)
  ids.reversed().map(id => OwnInquiry(id, access.own_inquiry(db, user, id)))
}

export query one(user: User, db: State, id: Text) -> OwnInquiry {
  OwnInquiry(id, access.own_inquiry(db, user, id))
}

export query events(user: User, db: State, id: Text) -> List<ShownEvent> {
  access.own_events(db, user, id).map(event => history.shown(db, event, is_private: false))
}

export mutation send(user: User, edit db: State, edit tx: Tx, typed: Answers) -> Text {
  check_may_inquire(user, tx)
  if access.own_inquiry_ids(db, user).size >= most_inquiries {
    fail calls.invalid(
      "An account can send {most_inquiries} inquiries. Change one of yours instead."
    )
  }

  (id, answers) = (tx.new_id(), tidied(typed))
  sent = Inquiry { answers, sent_at: tx.now, changed_at: tx.now }
  db.inquiries.insert(id, Private(user.id, sent))
  history.record(edit db, edit tx, id, user.id, "Sent the inquiry", recite(answers.forebears))
  id
}

export mutation change(
  user: User,
  edit db: State,
  edit tx: Tx,
  id: Text,
  typed: Edit<Answers>,
) -> Answers {
  saved = access.own_inquiry(db, user, id)
  if saved.stage is :placed(_) {
    fail calls.invalid(
      "Your placement has been confirmed, so these answers can't be changed. If something is wrong, ask a registrar to reopen the inquiry."
    )
  }

  answers = tidied(typed.over(saved.answers))
  if answers == saved.answers { return answers }
  if saved.stage.is_closed() { check_may_inquire(user, tx) }
  check_may_change(saved)

  (changed, detail) = (saved.with_answers(answers, tx.now), recite(answers.forebears))
  take_step(edit db, edit tx, user, id, saved, changed, "Changed the answers", detail)
  answers
}

export mutation undo(user: User, edit db: State, edit tx: Tx, seen: Seen<Version>) {
  spec stored = old db.inquiries.row(seen.value.id)

  claim succeeds
    == (stored?.owner == user.id
      and readers.opened(stored) is some(was)
      and was.before_change is not none
      and was.revision == seen.value.revision
      and was.revision < most_revisions)

  // `State.rules` says that `before_change` is what the latest step replaced.
  claim if succeeds {
    readers.opened(stored) is some(was)
      and readers.opened(db.inquiries.row(seen.value.id)) is some(now)
      and was.before_change
        == Earlier { answers: now.answers, forgotten: now.forgotten, denied: now.denied }
      and now.before_change is none
      and now.revision == was.revision + 1
      and now.stage == was.stage
      and not now.stage.is_closed()
  }

  claim news.tell never called

  (id, saved) = (seen.value.id, inquiry_as_seen(db, user, seen))
  undone = saved.undone(tx.now) else fail calls.invalid("There's no change to undo.")
  check_may_change(saved)

  detail = recite(undone.answers.forebears)
  take_step(edit db, edit tx, user, id, saved, undone, "Undid the last change", detail)
}

// Puts the name that a registrar asked for in its place among the answers. Hanja go beside a name
// that the family has already given, and a name beside its hanja.
export mutation reply(
  user: User,
  edit db: State,
  edit tx: Tx,
  seen: Seen<Version>,
  name: GivenName,
) {
  (id, saved) = (seen.value.id, inquiry_as_seen(db, user, seen))
  :name(wanted) = topic_of(saved) else fail calls.invalid("This question takes a yes or a no.")
  if as_name(name) is none {
    fail calls.invalid("Enter the name, or say that you don't know it.", field: "name")
  }

  earlier = name_at(saved.answers.forebears, wanted.back) else ""
  whole = GivenName.of(names.combined(earlier, unicode.trim(name))) else fail calls.invalid(
    "That's too long to go beside “{earlier}”. Please change your answers instead.",
    field: "name",
  )

  answers = tidied(with_name(saved.answers, wanted.back, whole))
  answered = Inquiry { ..saved.with_answers(answers, tx.now), stage: :open }
  take_step(edit db, edit tx, user, id, saved, answered, "Gave the {wanted.words()}", name)
}

export mutation cannot_say(user: User, edit db: State, edit tx: Tx, seen: Seen<Version>) {
  (id, saved) = (seen.value.id, inquiry_as_seen(db, user, seen))
  (answered, summary) = match topic_of(saved) {
    :name(wanted) => (saved.forgetting(wanted, tx.now), Text("Didn't know the {wanted.words()}"))
    :doubt(doubt) =>
      (saved.denying(doubt, :unknown, tx.now), replied(Denial.unknown.words, doubt, saved))
  }

  take_step(edit db, edit tx, user, id, saved, answered, summary)
}

// Agrees that they miscounted. `name` is for a generation that was left out, and none is a blank.
export mutation say_yes(
  user: User,
  edit db: State,
  edit tx: Tx,
  seen: Seen<Version>,
  name: GivenName? = none,
) {
  (id, saved) = (seen.value.id, inquiry_as_seen(db, user, seen))
  doubt = doubt_in(saved)
  recounted = saved.recounted(doubt, as_name(name else ""), tx.now)
  (summary, detail) = (replied("Yes", doubt, saved), recite(recounted.answers.forebears))
  take_step(edit db, edit tx, user, id, saved, recounted, summary, detail)
}

export mutation say_no(user: User, edit db: State, edit tx: Tx, seen: Seen<Version>) {
  (id, saved) = (seen.value.id, inquiry_as_seen(db, user, seen))
  doubt = doubt_in(saved)
  (answered, summary) = (saved.denying(doubt, :no, tx.now), replied(Denial.no.words, doubt, saved))
  take_step(edit db, edit tx, user, id, saved, answered, summary)
}

fn replied(words: Str, doubt: Doubt, saved: Inquiry) -> Text {
  "Replied “{words}” to “{doubt.question(saved.answers.forebears)}”"
}

export mutation withdraw(user: User, edit db: State, edit tx: Tx, seen: Seen<Version>) {
  (id, saved) = (seen.value.id, inquiry_as_seen(db, user, seen))
  if saved.stage.is_closed() { fail calls.invalid("This inquiry is already closed.") }

  withdrawn = Inquiry { ..saved.revised(tx.now), stage: :withdrawn }
  take_step(edit db, edit tx, user, id, saved, withdrawn, "Withdrew the inquiry")
}

// Every step after sending ends here. This puts `next` in place of `saved`, writes the step in the
// history, and ends any proposal that it has overtaken.
fn take_step(
  edit db: State,
  edit tx: Tx,
  user: User,
  id: Str,
  saved: Inquiry,
  next: Inquiry,
  summary: Str,
  detail: Str = "",
) {
  db.save_inquiry(id, user.id, next)
  history.record(edit db, edit tx, id, user.id, summary, detail)
  if next.answers != saved.answers {
    proposals.cancel(edit db, edit tx, id, "The new answers canceled the proposal")
  }

  if next.stage.is_closed() { db.proposals.remove(id) }
}

fn check_may_inquire(user: User, tx: Tx) {
  if roles.is_registrar(tx.members, user.id) { fail calls.invalid(registrars_cant_inquire) }
}

fn check_may_change(saved: Inquiry) {
  if saved.revision >= most_revisions {
    fail calls.invalid("This inquiry has been changed too many times. Please send a new one.")
  }
}

fn inquiry_as_seen(db: State, user: User, seen: Seen<Version>) -> Inquiry {
  saved = access.own_inquiry(db, user, seen.value.id)
  seen.check_unchanged(Version { id: seen.value.id, revision: saved.revision })
  saved
}

fn topic_of(saved: Inquiry) -> Topic {
  :asked(question) = saved.stage else fail calls.invalid("There's no question waiting for you.")
  question.topic
}

fn doubt_in(saved: Inquiry) -> Doubt {
  :doubt(doubt) = topic_of(saved) else fail calls.invalid("This question asks for a name.")
  doubt
}

// Fills any gap before that generation with blanks.
fn with_name(answers: Answers, back: Back, name: GivenName) -> Answers {
  claim every i in 0..most_forebears {
    (result.forebears.get(i) else none)
      == if i == back - 1 { some(name) } else { answers.forebears.get(i) else none }
  }

  var typed = copy answers
  while typed.forebears.size < back { typed.forebears.push(none) }
  typed.forebears[back - 1] = name
  typed
}

// A mark such as "?" is a blank too. Blanks after the oldest name say nothing, so they're dropped.
fn tidied(typed: Answers) -> Answers {
  // No name is lost, or moves to another generation.
  claim if succeeds {
    every i in 0..most_forebears {
      (result.forebears.get(i) else none) == as_name((typed.forebears.get(i) else none) else "")
    }
  }

  forebears = typed.forebears.map(name => as_name(name else ""))
  oldest = forebears.find_last_where(name => name is not none)
    else fail calls.invalid("Give at least one name, so that there's something to look for.")
  Answers { ..typed, forebears: forebears[..=oldest] }
}

fn as_name(typed: Str) -> GivenName? {
  if names.key(typed).is_empty() { none } else { GivenName.of(Text(unicode.trim(typed))) }
}
