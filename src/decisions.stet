// What registrars do about an inquiry.
import calls { Seen }
import server/backend { Staff, Tx }
import ../share/kin { Back, Wanted }
import ../share/stage { Question, Stage }
import ./access { Case }
import ./desk { Basis }
import ./history
import ./inquiry { Inquiry }
import ./lineage { Register }
import ./person { LongText }
import ./state { State }

// A new question takes the place of one that's unanswered.
export mutation ask(
  staff: Staff,
  edit db: State,
  edit tx: Tx,
  seen: Seen<Basis>,
  back: Back,
  in_hanja: Bool,
  message: LongText,
) {
  (case, _) = open_case(db, staff, seen)
  wanted = Wanted { back, in_hanja }
  move_on(
    edit db,
    edit tx,
    case,
    :asked(Question { wanted, message }),
    "Asked for the {wanted.words()}",
    message,
  )
}

fn case_as_seen(db: State, staff: Staff, seen: Seen<Basis>) -> (Case, Register) {
  registrar = access.registrar(staff)
  (case, register) = (registrar.case(db, seen.value.id), registrar.register(db))
  seen.check_unchanged(
    Basis(register, case),
    message: "This inquiry or its lines have changed since you saw them. Look again before you decide.",
  )
  (case, register)
}

fn open_case(db: State, staff: Staff, seen: Seen<Basis>) -> (Case, Register) {
  (case, register) = case_as_seen(db, staff, seen)
  if case.inquiry.stage.is_closed() { fail calls.invalid("This inquiry is closed.") }
  (case, register)
}

// Takes the inquiry to a new stage, which its applicant can see.
fn move_on(edit db: State, edit tx: Tx, case: Case, stage: Stage, summary: Str, detail: Str) {
  db.save_inquiry(case.id, case.applicant_id, Inquiry { ..case.inquiry.revised(tx.now), stage })
  history.record(edit db, edit tx, case.id, case.applicant_id, summary, detail)
}
