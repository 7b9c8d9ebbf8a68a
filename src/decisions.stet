// What registrars do about an inquiry.
import calls { Seen }
import server/backend { Staff, Tx }
import server/private_rows { Private }
import ../share/kin { Back, Wanted }
import ../share/stage { Question, Stage }
import ./access { Case }
import ./desk { Basis }
import ./history
import ./inquiry { Inquiry, Proposal }
import ./lineage { Register }
import ./person { LongText }
import ./proposals
import ./state { State, registrars }

// A new question takes the place of one that's unanswered.
export mutation ask(
  staff: Staff,
  edit db: State,
  edit tx: Tx,
  seen: Seen<Basis>,
  back: Back,
  in_hanja: Bool,
  message: LongText,
) {
  (case, _) = open_case(db, staff, tx, seen)
  wanted = Wanted { back, in_hanja }
  move_on(
    edit db,
    edit tx,
    case,
    :asked(Question { wanted, message }),
    "Asked for the {wanted.words()}",
    message,
  )
}

// Chooses a line, in place of any that was proposed before. The applicant isn't told.
export mutation propose(
  staff: Staff,
  edit db: State,
  edit tx: Tx,
  seen: Seen<Basis>,
  parent_id: Text,
  reason: LongText = "",
) {
  (case, register) = open_case(db, staff, tx, seen)
  check_fits(register, case, parent_id)
  if seen.value.line_count > 1 and reason.is_blank() {
    fail calls.invalid("Other lines fit too, so say why it's this one.", field: "reason")
  }

  db.proposals.put(case.id, Private(registrars, Proposal { parent_id, reason }))
  line = register.line(parent_id, most: 3).map(entry => copy entry.person.details.name)
  history.record(
    edit db,
    edit tx,
    case.id,
    registrars,
    "Proposed the line of {line.join(", ")}",
    reason,
  )
}

export mutation drop_proposal(staff: Staff, edit db: State, edit tx: Tx, seen: Seen<Basis>) {
  (case, _) = open_case(db, staff, tx, seen)
  proposals.cancel(edit db, edit tx, case.id, "Dropped the proposal")
}

fn check_fits(register: Register, case: Case, parent_id: Text) {
  if not register.fits(parent_id, register.clues(case.inquiry.answers.forebears)) {
    fail calls.invalid("That line doesn't fit the family's answers.")
  }
}

fn case_as_seen(db: State, staff: Staff, tx: Tx, seen: Seen<Basis>) -> (Case, Register) {
  registrar = access.acting_registrar(staff, tx)
  (case, register) = (registrar.case(db, seen.value.id), registrar.register(db))
  seen.check_unchanged(
    Basis(register, case, registrar.proposal(db, case)),
    message: "This inquiry or its lines have changed since you saw them. Look again before you decide.",
  )
  (case, register)
}

fn open_case(db: State, staff: Staff, tx: Tx, seen: Seen<Basis>) -> (Case, Register) {
  (case, register) = case_as_seen(db, staff, tx, seen)
  if case.inquiry.stage.is_closed() { fail calls.invalid("This inquiry is closed.") }
  (case, register)
}

// Takes the inquiry to a new stage, which its applicant can see.
fn move_on(edit db: State, edit tx: Tx, case: Case, stage: Stage, summary: Str, detail: Str) {
  db.save_inquiry(case.id, case.applicant_id, Inquiry { ..case.inquiry.revised(tx.now), stage })
  history.record(edit db, edit tx, case.id, case.applicant_id, summary, detail)
}
