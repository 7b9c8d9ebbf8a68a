// Who may see what. The tables are private, so queries and mutations have to get their rows from
// these functions.
import calls
import server/backend { Staff, Tx, User }
import server/private_rows { Private, Reader }
import ./inquiry { Event, Inquiry, Proposal }
import ./lineage { Register }
import ./person { Person }
import ./readers
import ./state { State, registrars }

// ## Applicants

// Returns none if the row is someone else's.
pub fn own<T>(user: User, stored: Private<T>) -> read T? {
  from stored

  claim if result is not none { stored.owner == user.id }

  stored.read(private_rows.read_as(user.id))
}

pub fn own_inquiry(db: State, user: User, id: Str) -> Inquiry {
  stored = db.inquiries.get(id) else fail calls.not_found()
  own(user, stored) else fail calls.not_found()
}

// Gives the oldest first.
pub fn own_inquiry_ids(db: State, user: User) -> List<Text> {
  claim every id: Text { result.has(id) == (db.inquiries.row(id)?.owner == user.id) }
  claim result.strictly_sorted((a, b) => a < b)

  db.inquiries.all_with_key(it => it.applicant, user.id).keys()
}

// The order is claimed so that secrecy.stet can show that two servers give the same list.
pub fn own_event_keys(db: State, user: User, id: Str) -> List<(Text, Text)> {
  claim every key: (Text, Text) {
    result.has(key) == (key.0 == id and db.history.row(key)?.owner == user.id)
  }

  claim result.strictly_sorted((a, b) => a < b)

  db.history.all().under(id).keys().filter(key => db.history.get(key)?.owner == user.id)
}

// This leaves out the events that belong to the registrars.
pub fn own_events(db: State, user: User, id: Str) -> List<Event> {
  _ = own_inquiry(db, user, id)
  own_event_keys(db, user, id).map(key => {
    stored = db.history.get(key) else panic("that key was just found")
    own(user, stored) else panic("the event is theirs")
  })
}

// ## Registrars

// A caller who may read the registrars' rows. It takes a `Staff` to make one, and the server only
// supplies that for a registrar or an admin.
pub check Registrar { pub readonly id: Text, reader: Reader } where reader.owner == registrars

pub fn registrar(staff: Staff) -> Registrar {
  claim result.id == staff.id and result.reader.owner == registrars

  Registrar { id: staff.id, reader: private_rows.read_as(registrars) }
}

// The same, by the id that `State.rules` judges the change by.
pub fn acting_registrar(staff: Staff, tx: Tx) -> Registrar {
  Registrar { id: tx.user_id, reader: registrar(staff).reader }
}

pub fn Registrar.register(self, db: State) -> Register {
  state.read_register(db.register, db.surnames, @reader)
}

pub fn Registrar.person(self, db: State, id: Str) -> Person {
  row = db.register.get(id) else fail calls.not_found("That person is no longer in the register.")
  row.read(@reader) else panic("the registrars own the whole register")
}

// An inquiry that a registrar may work on.
pub check Case {
  pub readonly id: Text,
  pub readonly applicant_id: Text,
  pub readonly inquiry: Inquiry,
}

// Returns none for the registrar's own inquiry, in which they're just an applicant.
pub fn Registrar.open(self, id: Str, stored: Private<Inquiry>) -> Case? {
  claim (result is none) == (stored.owner == @id)

  if stored.owner == @id { return none }
  inquiry = stored.read(private_rows.read_as(stored.owner)) else panic("that's its owner")
  Case { id, applicant_id: stored.owner, inquiry }
}

pub fn Registrar.case(self, db: State, id: Str) -> Case {
  stored = db.inquiries.get(id) else fail calls.not_found()
  @open(id, stored)
    else fail calls.forbidden("This inquiry is your own, so another registrar has to handle it.")
}

pub spec fn is_someone_elses(db: State, inquiry_id: Text, user_id: Text) -> Bool {
  db.inquiries.row(inquiry_id) is some(stored) and stored.owner != user_id
}

pub fn Registrar.cases(self, db: State) -> List<Case> {
  claim every id: Text {
    result.any(case => case.id == id) == is_someone_elses(db, id, @id)
  }

  claim every case in result { readers.opened(db.inquiries.row(case.id)) == case.inquiry }

  var cases = List<Case>()
  for row in db.inquiries.all() {
    if @open(row.key(), row.value()) is some(case) { cases.push(case) }
  }

  cases
}

// Asking takes a registrar, since this looks at other people's inquiries.
pub fn Registrar.finds_open_inquiry(self, db: State, applicant_id: Str) -> Bool {
  claim if succeeds { result == readers.is_inquiring(db, applicant_id) }

  ids = db.inquiries.all_with_key(it => it.applicant, applicant_id).keys()
  ids.any(id => not @case(db, id).inquiry.stage.is_closed())
}

pub fn Registrar.proposal(self, db: State, case: Case) -> Proposal? {
  stored = try db.proposals.get(case.id)
  stored.read(@reader)
}

pub spec fn has_seen(db: State, inquiry_id: Text, line: Text) -> Bool {
  db.seen_lines.row(inquiry_id)?.read(private_rows.read_as(registrars)) is some(seen)
    and seen.ids.has(line)
}

pub fn Registrar.seen_lines(self, db: State, case: Case) -> Set<Text> {
  claim every line: Text { result.has(line) == has_seen(db, case.id, line) }

  db.seen_lines.get(case.id)?.read(@reader)?.ids else Set()
}

// Gives each event of a case, and whether it's hidden from the applicant.
pub fn Case.events(self, db: State) -> List<(Event, Bool)> {
  db.history.all().under(@id).values().map(stored => {
    event = stored.read(private_rows.read_as(stored.owner)) else panic("that's its owner")
    (event, stored.owner != @applicant_id)
  })
}
