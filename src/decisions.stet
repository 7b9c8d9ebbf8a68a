// What registrars do about an inquiry.
import calls { Seen }
import server/backend { Staff, Tx }
import server/private_rows { Private }
import ../share/kin { Back, Doubt, Wanted }
import ../share/stage { Question, Stage }
import ./access { Case }
import ./desk { Basis }
import ./history
import ./inquiry { Inquiry, Proposal, SeenLines }
import ./lineage { Register }
import ./misfits
import ./news
import ./person { LongText }
import ./placement
import ./proposals
import ./roles
import ./slips
import ./state { State, registrars }

// A new question takes the place of one that's unanswered.
export mutation ask(
  staff: Staff,
  edit db: State,
  edit tx: Tx,
  seen: Seen<Basis>,
  back: Back,
  in_hanja: Bool,
  message: LongText,
) {
  (case, register) = open_case(db, staff, tx, seen)
  check_names_nobody(message, register, case)
  wanted = Wanted { back, in_hanja }
  question = Question { topic: :name(wanted), message }
  move_on(edit db, edit tx, case, :asked(question), "Asked for the {wanted.words()}", message)
}

// Asks whether the family has miscounted. That needs no near line, or being asked would tell them
// that there is one.
export mutation ask_about(
  staff: Staff,
  edit db: State,
  edit tx: Tx,
  seen: Seen<Basis>,
  doubt: Doubt,
  message: LongText,
) {
  (case, register) = open_case(db, staff, tx, seen)
  forebears = case.inquiry.answers.forebears
  if not doubt.applies_to(forebears) {
    fail calls.invalid(match doubt {
      :left_out(_) => "A generation can only be put in just before a name, other than the parent's, and within 12 generations."
      :one_too_many(_) => "Only an answer between the first and the last can be one too many."
    })
  }

  check_names_nobody(message, register, case)
  question = Question { topic: :doubt(doubt), message }
  move_on(edit db, edit tx, case, :asked(question), "Asked “{doubt.question(forebears)}”", message)
}

// Chooses a line, in place of any that was proposed before. The applicant isn't told.
export mutation propose(
  staff: Staff,
  edit db: State,
  edit tx: Tx,
  seen: Seen<Basis>,
  parent_id: Text,
  reason: LongText = "",
) {
  (case, register) = open_case(db, staff, tx, seen)
  check_fits(register, case, parent_id)
  forebears = case.inquiry.answers.forebears
  rivals = Set.of(register.lines_for(forebears).filter(id => id != parent_id))
  if reason.is_blank() and misfits.another_agrees(register, forebears, parent_id) {
    others = if rivals.is_empty() {
      "Another line agrees with every answer"
    } else {
      "Other lines fit"
    }

    fail calls.invalid("{others} too, so say why it's this one.", field: "reason")
  }

  db.proposals.put(case.id, Private(registrars, Proposal { parent_id, reason, rivals }))
  line = register.line(parent_id, most: 3).map(entry => copy entry.person.details.name)
  summary = "Proposed the line of {line.join(", ")}"
  history.record(edit db, edit tx, case.id, registrars, summary, reason)
}

export mutation drop_proposal(staff: Staff, edit db: State, edit tx: Tx, seen: Seen<Basis>) {
  (case, _) = open_case(db, staff, tx, seen)
  proposals.cancel(edit db, edit tx, case.id, "Dropped the proposal")
}

export mutation confirm(staff: Staff, edit db: State, edit tx: Tx, seen: Seen<Basis>) {
  (case, register) = open_case(db, staff, tx, seen)
  proposal = access.registrar(staff).proposal(db, case)
    else fail calls.invalid("There's no proposed placement to confirm.")
  forebears = case.inquiry.answers.forebears
  if not proposal.has_weighed(register.lines_for(forebears)) {
    fail calls.invalid(
      "Another line fits now too. Drop this proposal, then choose again and say why."
    )
  }

  if proposal.reason.is_blank()
      and misfits.another_agrees(register, forebears, proposal.parent_id) {
    fail calls.invalid(
      "Another line agrees with every answer too. Drop this proposal, then choose again and say why."
    )
  }

  place(edit db, edit tx, case, register, proposal.parent_id, "Confirmed the placement")
}

// Gives the family their line as it is after a correction to the register.
export mutation update_placement(staff: Staff, edit db: State, edit tx: Tx, seen: Seen<Basis>) {
  (case, register) = case_as_seen(db, staff, tx, seen)
  :placed(told) = case.inquiry.stage else fail calls.invalid("This family hasn't been placed.")
  if placement.is_current(register, told, desk.clues(register, case)) {
    fail calls.invalid("The family's copy is already up to date.")
  }

  place(edit db, edit tx, case, register, told.parent_id, "Brought the placement up to date")
}

export mutation close_unproven(
  staff: Staff,
  edit db: State,
  edit tx: Tx,
  seen: Seen<Basis>,
  message: LongText,
) {
  (case, register) = open_case(db, staff, tx, seen)
  check_explains(message)
  check_names_nobody(message, register, case)
  count_as_seen(edit db, register, case)
  move_on(edit db, edit tx, case, :unproven(message), "Closed the inquiry as unproven", message)
}

// Puts an unproven inquiry that a new line has brought back under Closed again.
export mutation leave_closed(staff: Staff, edit db: State, edit tx: Tx, seen: Seen<Basis>) {
  // Nothing changes that the family can read, and they get no mail.
  claim identical(db, State { ..old db, seen_lines: db.seen_lines, history: db.history })
  claim news.tell never called

  (case, register) = case_as_seen(db, staff, tx, seen)
  if desk.new_lines(db, access.registrar(staff), register, case).is_empty() {
    fail calls.invalid("No new line has brought this inquiry back.")
  }

  count_as_seen(edit db, register, case)
  history.record(edit db, edit tx, case.id, registrars, "Left the inquiry closed")
}

// Takes back a placement or a finding of unproven.
export mutation reopen(
  staff: Staff,
  edit db: State,
  edit tx: Tx,
  seen: Seen<Basis>,
  message: LongText,
) {
  (case, register) = case_as_seen(db, staff, tx, seen)
  if case.inquiry.stage is not (:placed(_) | :unproven(_)) {
    fail calls.invalid("Only an inquiry that a registrar has closed can be reopened.")
  }

  if roles.is_registrar(tx.members, case.applicant_id) {
    fail calls.invalid(
      "The applicant is now a registrar or an admin, so this inquiry can't be reopened."
    )
  }

  check_explains(message)
  check_names_nobody(message, register, case)
  move_on(edit db, edit tx, case, :open, "Reopened the inquiry", message)
}

export mutation add_note(staff: Staff, edit db: State, edit tx: Tx, id: Text, note: LongText) {
  case = access.registrar(staff).case(db, id)
  if note.is_blank() { fail calls.invalid("Write the note first.", field: "note") }
  history.record(edit db, edit tx, case.id, registrars, "Added a note", note)
}

fn place(
  edit db: State,
  edit tx: Tx,
  case: Case,
  register: Register,
  parent_id: Text,
  summary: Str,
) {
  check_fits(register, case, parent_id)
  move_on(edit db, edit tx, case, :placed(placement.under(register, parent_id)), summary, "")
}

fn count_as_seen(edit db: State, register: Register, case: Case) {
  ids = Set.of(register.lines_for(case.inquiry.answers.forebears))
  db.seen_lines.put(case.id, Private(registrars, SeenLines { ids }))
}

fn check_explains(message: Str) {
  if message.is_blank() { fail calls.invalid("Tell the family why.", field: "message") }
}

fn check_names_nobody(message: Str, register: Register, case: Case) {
  word = slips.first_in(message, register, case.inquiry.answers.forebears) else return
  fail calls.invalid(
    "“{word}” names someone or a branch in a line that the family mustn't see. Please leave it out.",
    field: "message",
  )
}

fn check_fits(register: Register, case: Case, parent_id: Text) {
  claim succeeds == register.is_remembered(parent_id, case.inquiry.answers.forebears)

  if not register.fits(parent_id, desk.clues(register, case)) {
    fail calls.invalid("That line doesn't fit the family's answers.")
  }
}

fn case_as_seen(db: State, staff: Staff, tx: Tx, seen: Seen<Basis>) -> (Case, Register) {
  registrar = access.acting_registrar(staff, tx)
  (case, register) = (registrar.case(db, seen.value.id), registrar.register(db))
  seen.check_unchanged(
    Basis(register, case, registrar.proposal(db, case)),
    message: "This inquiry or its lines have changed since you saw them. Look again before you decide.",
  )
  (case, register)
}

fn open_case(db: State, staff: Staff, tx: Tx, seen: Seen<Basis>) -> (Case, Register) {
  (case, register) = case_as_seen(db, staff, tx, seen)
  if case.inquiry.stage.is_closed() { fail calls.invalid("This inquiry is closed.") }
  (case, register)
}

// Takes the inquiry to a new stage, and tells its applicant.
fn move_on(edit db: State, edit tx: Tx, case: Case, stage: Stage, summary: Str, detail: Str) {
  db.save_inquiry(case.id, case.applicant_id, Inquiry { ..case.inquiry.revised(tx.now), stage })
  history.record(edit db, edit tx, case.id, case.applicant_id, summary, detail)
  if stage.is_closed() { db.proposals.remove(case.id) }
  news.tell(edit tx, case.applicant_id, case.id)
}
