// What the server saves, and the rules that it follows. Rows are held in memory, and each change is
// synced to a log on disk before the reply is sent.
import server/members
import server/private_rows { Private, Reader }
import server/saved_state
import server/store
import ./inquiry { Event, Inquiry, Proposal, SeenLines }
import ./lineage { Entry, Register }
import ./names { listed }
import ./person { Person, ShortText }
import ./proposals
import ./roles { Role }
import ./rules

pub type UserName = Text
  where not it.is_blank() and it.char_count() <= 100, "Enter a name of up to 100 characters."

// The owner of the private rows that only registrars may read. No account has this id.
pub const registrars = "registrars"

pub type People = store.Table<Text, Private<Person>, store.InMemory, RegisterIndexes>  // by id

pub type State {
  // By user id. Show these to others, and not email addresses.
  pub names: store.Table<Text, UserName> = store.Table(),

  pub register: People = store.Table(),
  pub surnames: ShortText = "",  // the ways of writing the lineage's surname, separated by commas

  // Each is owned by its applicant.
  pub inquiries: store.Table<Text, Private<Inquiry>, store.InMemory, InquiryIndexes> =
    store.Table(),

  pub proposals: store.Table<Text, Private<Proposal>> = store.Table(),     // by inquiry
  pub history: store.Table<(Text, Text), Private<Event>> = store.Table(),  // by inquiry, in order

  // By inquiry. One that an earlier release closed has no row, and so has seen no line.
  pub seen_lines: store.Table<Text, Private<SeenLines>> = store.Table(),
}

pub State is store.Tables

// Those who have no parent in the register are under "".
pub data RegisterIndexes { parent: store.Index<Text> }

pub RegisterIndexes is store.Indexes<Text, Private<Person>> {
  fn add_keys(edit self, _id: Text, row: Private<Person>) {
    @parent.add(row.read_for_index(@parent).parent_id else "")
  }
}

pub data InquiryIndexes { applicant: store.Index<Text> }

pub InquiryIndexes is store.Indexes<Text, Private<Inquiry>> {
  fn add_keys(edit self, _id: Text, row: Private<Inquiry>) { @applicant.add(row.owner) }
}

pub fn State.children_of(self, parent_id: Str?) -> List<Text> {
  @register.all_with_key(it => it.parent, parent_id else "").keys()
}

// Gives the part of the register that `reader` may see, which is all of it or none.
pub fn read_register(people: People, surnames: Str, reader: Reader) -> Register {
  claim result.surnames == listed(surnames)
  claim every id: Text {
    result.entries.get(id)?.person == people.row(id)?.read(reader)
  }

  claim every id, entry in result.entries { entry.id == id }
  claim every _, entry in result.entries {
    entry.spellings == names.spellings(entry.person.details, result.surnames)
  }

  surname_list = listed(surnames)
  var entries = Map<Text, Entry>()
  for row in people.all() {
    (id, stored) = (row.key(), row.value())
    if stored.read(reader) is some(saved) { entries[id] = Entry(id, saved, surname_list) }
  }

  Register { entries, surnames: surname_list }
}

pub fn State.save_person(edit self, id: Str, take saved: Person) {
  @register.put(id, Private(registrars, saved))
}

pub fn State.save_inquiry(edit self, id: Str, applicant_id: Str, take saved: Inquiry) {
  @inquiries.put(id, Private(applicant_id, saved))
}

pub const database = saved_state.Database<State>.new()

// Users sign in with an email address that they've shown is theirs. Their session is in a cookie.
pub const store_options: saved_state.Options = saved_state.Options {
  members: members.Options {
    token_transport: :cookie,
    names: :confirmed_emails,
    top_role: Role.admin.rank(),  // so that an admin who leaves can be removed by another
  },
}

pub State is saved_state.Stored {
  keeps_members = true
  keeps_jobs = true
  staff_role = Role.registrar.rank()  // The lowest rank for an export that takes `Staff`.

  // This runs as part of every change, so no way of correcting the register can skip it.
  fn add_to_change(before: State, edit after: State, edit tx: saved_state.Tx) {
    if not rules.leaves_register(before, after) { proposals.cancel_unfitting(edit after, edit tx) }

    // Proving this once here saves proving it again for each kind of correction.
    prove rules.proposals_still_fit(before, after)
  }

  // This runs after every change, whichever mutation, job or sign-up made it. If a rule is broken,
  // nothing is saved. state.tests breaks each one on purpose. The groups can't be functions of
  // their own, since only a `proved require` that stands here is proved of every mutation.
  fn rules(before: State, after: State, edit tx: saved_state.Tx) {
    // A new table won't compile until it's listed here.
    State { names, register: _, surnames: _, inquiries: _, proposals: _, history, seen_lines: _ } =
      after
    is_registrar = tx.role >= Role.registrar.rank()

    // ## Accounts' names

    only_own_name = names.all_changes(before.names, (member_id, _, _) => member_id == tx.user_id)
    tx.guard_rule("only a registrar can set someone else's name", only_own_name or is_registrar)

    // ## The register

    same_register = rules.leaves_register(before, after)
    kept_register =
      tx.keeps_rule("only registrars change the register", is_registrar or same_register)
    proved require kept_register

    tx.guard_rule("nobody is given the name of a sibling", rules.makes_no_twins(before, after))

    // ## Who may do what to an inquiry

    kept_inquiries = tx.keeps_rule(
      "an inquiry is never deleted or given to someone else",
      rules.inquiries_stay_with_applicants(before, after),
    )
    proved require kept_inquiries

    kept_closed = tx.keeps_rule(
      "no inquiry is sent or opened again while its applicant is a registrar",
      rules.nothing_opens_for_registrars(before, after, tx.members),
    )
    proved require kept_closed

    // No proof was found for this as a rule, so `people.give_role` claims it instead.
    tx.guard_rule(
      "nobody is made a registrar or an admin while an inquiry of theirs is open",
      rules.roles_wait_for_inquiries(after, tx.members),
    )

    kept_own_answers = tx.keeps_rule(
      "only the applicant changes their answers",
      rules.answers_are_own(before, after, tx.user_id),
    )
    proved require kept_own_answers

    kept_decisions = tx.keeps_rule(
      "only a registrar who isn't the applicant asks, confirms, closes or takes back a placement",
      rules.decisions_are_registrars(before, after, tx.user_id, is_registrar),
    )
    proved require kept_decisions

    // ## Proposals and placements

    kept_proposals = tx.keeps_rule(
      "a placement is only proposed on a line that fits, by a registrar who isn't the applicant",
      rules.proposals_are_sound(before, after, tx.user_id, is_registrar),
    )
    proved require kept_proposals

    kept_canceling = tx.keeps_rule(
      "changing the answers or closing the inquiry cancels a placement that isn't confirmed",
      rules.changes_cancel_proposals(before, after),
    )
    proved require kept_canceling

    kept_fitting = tx.keeps_rule(
      "every proposal still fits after the register or the surname has changed",
      rules.proposals_still_fit(before, after),
    )
    proved require kept_fitting

    kept_placements = tx.keeps_rule(
      "a placement is only confirmed after it was proposed, while it fits, and as the register has it",
      rules.placements_are_sound(before, after),
    )
    proved require kept_placements

    kept_weighing = tx.keeps_rule(
      "a placement isn't confirmed while a line fits that its proposal didn't weigh",
      rules.rivals_are_weighed(before, after),
    )
    proved require kept_weighing

    kept_reasons = tx.keeps_rule(
      "no line is proposed or confirmed without a reason while another agrees with every answer",
      rules.choices_have_reasons(before, after),
    )
    proved require kept_reasons

    kept_placed_answers = tx.keeps_rule(
      "the answers behind a confirmed placement can't be changed",
      rules.placed_answers_are_fixed(before, after),
    )
    proved require kept_placed_answers

    // ## What's kept of an inquiry's past

    kept_history =
      tx.keeps_rule("history is never rewritten", history.all_old_rows(before.history, _ => false))
    proved require kept_history

    kept_seen = tx.keeps_rule(
      "the lines that count as seen are those that fitted when a registrar closed or left it closed",
      rules.seen_lines_are_sound(before, after, tx.user_id, is_registrar),
    )
    proved require kept_seen

    kept_limit = tx.keeps_rule(
      "an applicant can't go on changing an inquiry for ever",
      rules.applicants_changes_run_out(before, after, tx.user_id),
    )
    proved require kept_limit

    kept_undoing = tx.keeps_rule(
      "only the latest change can be undone, and that puts back just what it replaced",
      rules.only_the_latest_change_is_undone(before, after),
    )
    proved require kept_undoing

    // ## What a family can tell

    kept_events = tx.keeps_rule(
      "a family only reads of the changes to their own inquiry",
      rules.family_events_follow_changes(before, after),
    )
    proved require kept_events

    kept_quiet = tx.keeps_rule(
      "proposing a line or changing the register leaves no mark on an inquiry",
      rules.desk_work_leaves_inquiries(before, after),
    )
    proved require kept_quiet
  }

  // This runs after every change too, and on all the rows when a new release starts.
  fn invariants(before: State, after: State, edit checks: saved_state.Checks) {
    in_order = rules.generations_are_in_order(before, after)
    checks.guard_rule("everyone's parent is in the register, one generation above", in_order)
  }
}
