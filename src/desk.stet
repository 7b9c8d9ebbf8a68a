// What registrars see of the inquiries.
import codec
import fields
import sha256
import server/backend { Staff }
import ../share/stage { Placement, Stage }
import ./access { Case, Registrar }
import ./account
import ./cards { CardPage }
import ./comparison { Comparison }
import ./history { ShownEvent }
import ./index { Index }
import ./inquiry { Answers, Proposal, recite }
import ./lineage { Clue, Register }
import ./names { Scripts }
import ./placement
import ./readers
import ./state { State }

pub type Tray = to_review | waiting | closed

// Where an inquiry stands, from the registrars' side.
pub table Standing | label: Str             | tray: Tray {
  outdated         | "Register has changed" | :to_review
  new_line         | "A new line fits"      | :to_review
  proposed         | "Ready to confirm"     | :to_review
  one_line         | "One line fits"        | :to_review
  several_lines    | "Several lines fit"    | :to_review
  no_line          | "No line fits"         | :to_review
  asked            | "Question sent"        | :waiting
  placed           | "Placed"               | :closed
  unproven         | "Unproven"             | :closed
  withdrawn        | "Withdrawn"            | :closed
}

pub fn clues(register: Register, case: Case) -> List<Clue> {
  register.clues(case.inquiry.answers.forebears)
}

fn lines(register: Register, case: Case) -> List<Text> {
  claim result == register.remembered_lines(case.inquiry.answers.forebears)

  register.lines_for(case.inquiry.answers.forebears)
}

// Gives the numbers on the board of the lines that have brought an unproven inquiry back.
pub fn new_lines(db: State, registrar: Registrar, register: Register, case: Case) -> List<Int> {
  if case.inquiry.stage is not :unproven(_) { return [] }
  seen = registrar.seen_lines(db, case)
  var numbers = List<Int>()
  for i, id in lines(register, case) {
    if not seen.has(id) { numbers.push(i + 1) }
  }

  numbers
}

spec fn has_unseen_line(db: State, register: Register, id: Text, answers: Answers) -> Bool {
  any line: Text {
    register.is_remembered(line, answers.forebears) and not access.has_seen(db, id, line)
  }
}

fn standing(db: State, registrar: Registrar, index: Index, case: Case) -> Standing {
  claim (result is :new_line | :unproven) == (case.inquiry.stage is :unproven(_))
  claim if case.inquiry.stage is :unproven(_) {
    (result is :new_line) == has_unseen_line(db, index.register, case.id, case.inquiry.answers)
  }

  (register, forebears) = (index.register, case.inquiry.answers.forebears)
  match case.inquiry.stage {
    :asked(_) => :asked
    :placed(told) if not placement.is_current(register, told, clues(register, case)) => :outdated
    :placed(_) => :placed
    :unproven(_) if index.has_line_besides(registrar.seen_lines(db, case), forebears) => :new_line
    :unproven(_) => :unproven
    :withdrawn => :withdrawn
    :open if db.proposals.has(case.id) => :proposed
    :open => match index.count_lines(forebears) {
      :no_line => :no_line
      :one_line => :one_line
      :several_lines => :several_lines
    }
  }
}

pub data Summary {
  id: Text,
  applicant: Text,
  remembered: Text,
  hometown: Text,
  standing: Standing,
  changed_at: Moment,
}

pub Summary is fields.Fields

export query list(staff: Staff, db: State) -> List<Summary> {
  claim succeeds and every id: Text {
    result.any(summary => summary.id == id) == access.is_someone_elses(db, id, staff.id)
  }

  claim succeeds and every summary in result {
    if readers.opened(db.inquiries.row(summary.id)) is some(saved) and saved.stage is :unproven(_) {
      summary.standing.tray
        == if has_unseen_line(db, readers.whole_register(db), summary.id, saved.answers) {
          :to_review
        } else {
          :closed
        }
    } else {
      summary.standing is not :new_line
    }
  }

  registrar = access.registrar(staff)
  index = Index(registrar.register(db))
  registrar.cases(db).map(case => Summary {
    id: case.id,
    applicant: case.inquiry.answers.applicant,
    remembered: recite(case.inquiry.answers.forebears),
    hometown: case.inquiry.answers.hometown,
    standing: standing(db, registrar, index, case),
    changed_at: case.inquiry.changed_at,
  })
}

// The placement that confirming would save.
pub data Pending { placement: Placement, reason: Text }

// What a registrar's decision rests on. It's refused if any of this has changed since they saw it.
// `lines_hash` changes when one line takes another's place.
pub data Basis { id: Text, revision: Int, line_count: Int, lines_hash: Text, pending: Pending? }

pub fn Basis.new(register: Register, case: Case, proposal: Proposal?) -> Basis {
  fitting = lines(register, case)
  Basis {
    id: case.id,
    revision: case.inquiry.revision,
    line_count: fitting.size,
    lines_hash: codec.hex(sha256.sha256(fitting.join(" "))),
    pending: pending(register, case, proposal),
  }
}

// That's either a proposal, or a confirmed placement as the register now has it.
fn pending(register: Register, case: Case, proposal: Proposal?) -> Pending? {
  if case.inquiry.stage is :placed(told) {
    remembered = clues(register, case)
    if placement.is_current(register, told, remembered) { return none }
    if not register.fits(told.parent_id, remembered) { return none }
    return Pending { placement: placement.under(register, told.parent_id), reason: "" }
  }

  Proposal { parent_id, reason, .. } = try proposal
  Pending { placement: placement.under(register, parent_id), reason }
}

pub data Review {
  basis: Basis,
  sender: Text,
  sent_at: Moment,
  answers: Answers,
  stage: Stage,
  standing: Standing,
  comparison: Comparison,
  near: CardPage?,
  lookalikes: CardPage?,
  new_lines: List<Int>,
  events: List<ShownEvent>,
}

export query review(
  staff: Staff,
  db: State,
  id: Text,
  page: Int = 1,
  lookalike_page: Int = 1,
) -> Review {
  // Nobody is shown the lines for their own inquiry.
  claim succeeds == access.is_someone_elses(db, id, staff.id)

  // The lines come from the whole register, and from this inquiry's answers.
  claim if succeeds {
    readers.opened(db.inquiries.row(id)) is some(saved)
      and result.answers == saved.answers
      and result.comparison == comparison.compare(readers.whole_register(db), saved, page)
      and result.near == cards.near_page(readers.whole_register(db), saved, page)
      and result.lookalikes
        == cards.lookalike_page(readers.whole_register(db), saved, lookalike_page)
  }

  registrar = access.registrar(staff)
  (case, index) = (registrar.case(db, id), Index(registrar.register(db)))
  register = index.register
  Review {
    basis: Basis(register, case, registrar.proposal(db, case)),
    sender: account.name_of(db, case.applicant_id),
    sent_at: case.inquiry.sent_at,
    answers: case.inquiry.answers,
    stage: case.inquiry.stage,
    standing: standing(db, registrar, index, case),
    comparison: comparison.compare(register, case.inquiry, page),
    near: cards.near_page(register, case.inquiry, page),
    lookalikes: cards.lookalike_page(register, case.inquiry, lookalike_page),
    new_lines: new_lines(db, registrar, register, case),
    events: case.events(db).map(((event, is_private)) => history.shown(db, event, is_private)),
  }
}

// Gives the names that the form for a near line's missing generations starts with.
export query not_entered(staff: Staff, db: State, id: Text, parent_id: Text) -> List<Scripts> {
  registrar = access.registrar(staff)
  cards.not_entered(registrar.register(db), registrar.case(db, id).inquiry, parent_id)
}
